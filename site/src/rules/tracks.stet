// Where the floors and the actors are at every tick. Asking for one tick looks through every cue,
// so these go through the scene once instead, and stop when the last cue has ended.
import ./bodies { Bounds, against }
import ./revolve { Floor, Revolve }
import ./route { Route, standing_rides_the_floor }
import ./schedule { Schedule, Tick, last_tick }
import ./spot { Vector }
import ./turn { Turn, angle_after, rates_between, rests_between_turns }

// A vector for each tick. The last one goes on to the end of the scene. A browser is far quicker
// with two lists of numbers than with one of records.
pub type Track { xs: List<F64>, ys: List<F64> }
  where 1 <= xs.size <= last_tick + 1 and ys.size == xs.size

pub fn Track.last_change(self) -> Tick { @xs.size - 1 }

pub inline fn Track.at(self, tick: Tick) -> Vector {
  i = min(tick, @xs.size - 1)
  Vector { x: @xs[i], y: @ys[i] }
}

// The ticks in each run.
const run_length = 32

// An actor's track over one floor, and the bounds of each run of it. Most runs are nowhere near a
// given piece, so their ticks needn't be looked at one by one.
pub type Trail { pub readonly marks: Track, runs: List<Bounds> }
  claim @runs.size * run_length > @marks.last_change()
  claim every tick in 0..=@marks.last_change() {
    (mark, run) = (@marks.at(tick), @runs[tick / run_length])
    not (mark.x < run.low.x or mark.x > run.high.x or mark.y < run.low.y or mark.y > run.high.y)
  }

pub fn Trail.new(places: Track, notches: Track) -> Trail {
  claim every tick: Tick {
    identical(result.marks.at(tick), against(places.at(tick), notches.at(tick)))
  }

  ticks = max(places.last_change(), notches.last_change()) + 1
  var xs = List.filled(ticks, 0.0), ys = List.filled(ticks, 0.0)
  for tick in 0..ticks {
    mark = against(places.at(tick), notches.at(tick))
    (xs[tick], ys[tick]) = (mark.x, mark.y)
  }

  runs = List.filled_by(ticks.ceil_div(run_length), run => {
    (start, end) = (run * run_length, min((run + 1) * run_length, ticks))
    (left, right) = extremes(xs[start..end])
    (top, bottom) = extremes(ys[start..end])
    Bounds { low: Vector { x: left, y: top }, high: Vector { x: right, y: bottom } }
  })

  Trail { marks: Track { xs, ys }, runs }
}

// The next tick at which they might be within these bounds.
pub inline fn Trail.next_chance(self, bounds: Bounds, tick: Tick) -> Int {
  claim result > tick
  claim every later in tick + 1..min(result, @marks.last_change() + 1) {
    not bounds.holds(@marks.at(later))
  }

  is_clear = tick % run_length == 0 and @runs[tick / run_length].is_clear_of(bounds)
  if is_clear { tick + run_length } else { tick + 1 }
}

fn extremes(numbers: [F64]) -> (F64, F64) {
  claim every number in numbers { not (number < result.0 or number > result.1) }

  var least = F64.infinity(), most = -F64.infinity()
  for number in numbers {
    if number < least { least = number }
    if number > most { most = number }
  }

  (least, most)
}

// How far clockwise each floor has gone.
pub type Angles { pub readonly revolve: Revolve, disk: List<Int>, ring: List<Int> }
  claim follows(@disk, @revolve.disk_turns) and follows(@ring, @revolve.ring_turns)

pub fn Angles.new(revolve: Revolve) -> Angles {
  claim result.revolve == revolve

  Angles { revolve, disk: angles_of(revolve.disk_turns), ring: angles_of(revolve.ring_turns) }
}

pub fn Angles.at(self, floor: Floor, tick: Tick) -> Int {
  claim result == @revolve.angle(floor, tick)

  match floor {
    :disk => @disk[min(tick, @disk.size - 1)]
    :ring => @ring[min(tick, @ring.size - 1)]
    :stage => 0
  }
}

fn angles_of(turns: Schedule<Turn>) -> List<Int> {
  claim follows(result, turns)

  var angles: List<Int> = [0]
  for tick, rate in rates_between(turns, 0, turns.end()) { angles.push(angles[tick] + rate) }
  angles
}

spec fn follows(angles: [Int], turns: Schedule<Turn>) -> Bool {
  angles.size > 0 and every tick: Tick {
    angles[min(tick, angles.size - 1)] == angle_after(turns, tick)
  }
}

// Which way a floor's notch points.
pub fn notches(angles: Angles, floor: Floor) -> Track {
  claim every tick: Tick {
    identical(result.at(tick), bodies.notch_at(angles.revolve.angle(floor, tick)))
  }

  stop = angles.revolve.last_turn_end()
  var xs = List.filled(stop + 1, 0.0), ys = List.filled(stop + 1, 0.0)
  for tick in 0..=stop {
    notch = bodies.notch_at(angles.at(floor, tick))
    (xs[tick], ys[tick]) = (notch.x, notch.y)
  }

  Track { xs, ys }
}

// Where the audience sees an actor.
pub fn places(angles: Angles, route: Route) -> Track {
  require route.revolve == angles.revolve
  claim every tick: Tick { identical(result.at(tick), route.spot_at(tick).vector()) }

  (revolve, legs) = (route.revolve, route.legs)
  stop = max(revolve.last_turn_end(), legs.last()?.end else 0)
  var xs = List.filled(stop + 1, 0.0), ys = List.filled(stop + 1, 0.0)
  var begun: Size = 0

  // Between moves, they stand on this mark of this floor.
  var floor = revolve.rims.floor_at(route.opening.radius)
  var mark = route.opening
  for tick in 0..=stop {
    invariant xs.size == stop + 1 and ys.size == stop + 1 and begun <= legs.size
    invariant every i, leg in legs { (i < begun) == (leg.start < tick - 1) }
    invariant if begun == 0 {
      floor == revolve.rims.floor_at(route.opening.radius) and mark == route.opening
    } else {
      leg = legs[begun - 1]
      floor == revolve.rims.floor_at(leg.to.radius)
        and mark == revolve.mark_under(revolve.seen(leg.to, leg.frame, leg.end), floor, leg.end)
    }

    invariant every i in 0..tick {
      identical(Vector { x: xs[i], y: ys[i] }, route.spot_at(i).vector())
    }

    if begun < legs.size and legs[begun].start < tick {
      leg = legs[begun]
      floor = revolve.rims.floor_at(leg.to.radius)
      mark = revolve.mark_under(revolve.seen(leg.to, leg.frame, leg.end), floor, leg.end)
      begun += 1
    }

    spot = if begun > 0 and tick < legs[begun - 1].end {
      legs[begun - 1].mark_at(tick).turned(angles.at(legs[begun - 1].frame, tick))
    } else {
      mark.turned(angles.at(floor, tick))
    }

    prove legs.last_where(it => it.start < tick)
      == (if begun == 0 { none } else { some(legs[begun - 1]) })
    prove spot == route.spot_at(tick)
    place = spot.vector()
    (xs[tick], ys[tick]) = (place.x, place.y)
  }

  prove every tick in stop..=last_tick { route.spot_at(tick) == route.spot_at(stop) } by {
    rests_between_turns(revolve.disk_turns, stop, tick)
    rests_between_turns(revolve.ring_turns, stop, tick)
    standing_rides_the_floor(route, stop, tick)
  }

  Track { xs, ys }
}
