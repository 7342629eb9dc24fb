// Walking speeds, measured at every tick by watching the actor's footprint move over the floor. It
// shares no sums with pace.stet, and must be kept apart from it.
import ../testing/builders { actor_at, floor_under, hold, steady, turning, walk }
import ../testing/drawn { DrawnCues, DrawnRevolve }
import ./blocking { Blocking }
import ./pace
import ./revolve { Floor, Revolve }
import ./route { Leg, Move }
import ./schedule { Cue, Tick }
import ./spot { Spot }
import ./turn { Turn }

fn radians(angle: Int) -> F64 { (F64(angle) / 1e6).to_radians() }

// In meters, once the spot has been turned by this many radians.
fn point(spot: Spot, turned: F64) -> (F64, F64) {
  (radius, angle) = (F64(spot.radius) / 1000.0, radians(spot.bearing) + turned)
  (radius * angle.cos(), radius * angle.sin())
}

fn meters_between(a: (F64, F64), b: (F64, F64)) -> F64 { (a.0 - b.0).hypot(a.1 - b.1) }

// Where the actor is on this floor, a fraction of a tick after `tick`.
fn footprint(revolve: Revolve, leg: Leg, floor: Floor, tick: Tick, fraction: F64) -> (F64, F64) {
  now = revolve.angle(leg.frame, tick) - revolve.angle(floor, tick)
  next = revolve.angle(leg.frame, tick + 1) - revolve.angle(floor, tick + 1)
  turned = radians(now) + radians(next - now) * fraction
  share = (F64(tick - leg.start) + fraction) / F64(leg.end - leg.start)
  (from, to) = (point(leg.from, turned), point(leg.to, turned))
  (from.0 + (to.0 - from.0) * share, from.1 + (to.1 - from.1) * share)
}

fn speed(revolve: Revolve, leg: Leg, floor: Floor, tick: Tick) -> F64 {
  instant = 1e-4
  before = footprint(revolve, leg, floor, tick, -instant)
  after = footprint(revolve, leg, floor, tick, instant)
  meters_between(before, after) / (2.0 * instant) * 100.0
}

// A tenth of the last digit that the sheet prints.
const tolerance = 0.001

fn compare(revolve: Revolve, opening: Spot, moves: [Cue<Move>]) {
  blocking = Blocking(actor_at("Ann", opening, moves), revolve, 50)
  for move, leg in blocking.route.legs {
    var reached = leg.start
    for stretch in blocking.stretches[move] {
      expect stretch.start == reached
      reached = stretch.end

      var fastest = 0.0, meters = 0.0
      for tick in stretch.start..stretch.end {
        spot = blocking.route.spot_at(tick)
        expect floor_under(spot, revolve.rims) == stretch.floor
        expect meters_between(point(spot, 0.0), footprint(revolve, leg, :stage, tick, 0.0)) < 0.001
        now = speed(revolve, leg, stretch.floor, tick)
        fastest = max(fastest, now)
        meters += now / 100.0

        // The timeline's reading places the actor to the nearest millimeter.
        spin = radians(revolve.rate(leg.frame, tick) - revolve.rate(stretch.floor, tick)) * 100.0
        expect pace.velocity_on(blocking.route, tick)
          .length()
          .is_near(now, tolerance + 0.0005 * spin.abs())
      }

      expect stretch.samples.all(it => it.velocity == pace.velocity_on(blocking.route, it.tick))
      expect stretch.top_speed.is_near(fastest, tolerance)
      expect stretch.distance.is_near(meters, tolerance)
      expect stretch.average_speed()
        .is_near(meters * 100.0 / F64(stretch.end - stretch.start), tolerance)
    }

    expect reached == leg.end
  }
}

test "the sheet's speeds are those of the actor's footprints, in drawn scenes" (
  drawn: DrawnRevolve,
  opening: Spot,
  moves: DrawnCues<Move>,
) {
  compare(drawn.revolve(), opening, moves.schedule().cues)
}

test "the sheet's speeds are those of the actor's footprints, at the extremes of gentleness" {
  eases = [0, 10, 30, 200, 1990, 2000]
  moves = [hold(0, 5, :stage), hold(0, 5, :ring), walk(0, 1, :stage, Spot.at(6500, 170))]
  for ease_in in eases {
    for ease_out in eases {
      for length in [50, 70, 130, 400] {
        turn = Turn { direction: :clockwise, degrees: 30, ease_in, ease_out }
        revolve = turning(disk: [Cue { start: 10, length, what: turn }])
        for move in moves { compare(revolve, Spot.at(3000, 0), [move]) }
      }
    }
  }
}

test "the sheet's speeds are those of the actor's footprints, over the longest walk" {
  set_time_limit(120s)
  revolve = turning(disk: [steady(0, 600, 3600)], ring: [steady(0, 90, 7), steady(300, 600, -3600)])
  compare(revolve, Spot.at(6500, 0), [walk(0, 600, :ring, Spot.at(4000, 170))])
}
