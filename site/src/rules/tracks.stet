// Where the floors and the actors are at every tick. Asking for one tick looks through every cue,
// so these go through the scene once instead, and stop when the last cue has ended.
import ./bodies
import ./revolve { Floor, Revolve }
import ./route { Leg, Route }
import ./schedule { Schedule, Tick, last_tick }
import ./spot { Spot, Vector }
import ./turn { Turn, angle_after, rates_between }

// A value for each tick. The last one goes on to the end of the scene.
pub data Track<T> { values: List<T> } where 1 <= values.size <= last_tick + 1

pub fn Track.last_change(self) -> Tick { @values.size - 1 }
pub fn Track.at<T>(self, tick: Tick) -> read T { @values[min(tick, @last_change())] }

// How far clockwise each floor has gone.
pub type Angles { pub readonly revolve: Revolve, disk: Track<Int>, ring: Track<Int> }
  claim follows(@disk, @revolve.disk_turns) and follows(@ring, @revolve.ring_turns)

pub fn Angles.new(revolve: Revolve) -> Angles {
  claim result.revolve == revolve

  Angles { revolve, disk: angles_of(revolve.disk_turns), ring: angles_of(revolve.ring_turns) }
}

pub fn Angles.at(self, floor: Floor, tick: Tick) -> Int {
  claim result == @revolve.angle(floor, tick)

  match floor {
    :disk => @disk.at(tick)
    :ring => @ring.at(tick)
    :stage => 0
  }
}

fn angles_of(turns: Schedule<Turn>) -> Track<Int> {
  claim follows(result, turns)

  var values: List<Int> = [0]
  for tick, rate in rates_between(turns, 0, turns.end()) { values.push(values[tick] + rate) }
  Track { values }
}

spec fn follows(angles: Track<Int>, turns: Schedule<Turn>) -> Bool {
  every tick: Tick { angles.at(tick) == angle_after(turns, tick) }
}

// Which way a floor's notch points.
pub fn notches(angles: Angles, floor: Floor) -> Track<Vector> {
  claim every tick: Tick {
    identical(result.at(tick), bodies.notch_at(angles.revolve.angle(floor, tick)))
  }

  stop = max(angles.revolve.disk_turns.end(), angles.revolve.ring_turns.end())
  Track { values: List.filled_by(stop + 1, tick => bodies.notch_at(angles.at(floor, tick))) }
}

// Where the audience sees an actor.
pub fn places(angles: Angles, route: Route) -> Track<Vector> {
  require route.revolve == angles.revolve
  claim every tick: Tick { identical(result.at(tick), route.spot_at(tick).vector()) }

  (revolve, legs) = (route.revolve, route.legs)
  stop = max(max(revolve.disk_turns.end(), revolve.ring_turns.end()), legs.last()?.end else 0)
  var values = List<Vector>()
  var begun: Size = 0

  // Between moves, they stand on this mark of this floor.
  var floor = revolve.rims.floor_at(route.opening.radius)
  var mark = route.opening
  for tick in 0..=stop {
    if begun < legs.size and legs[begun].start < tick {
      leg = legs[begun]
      floor = revolve.rims.floor_at(leg.to.radius)
      mark = revolve.mark_under(revolve.seen(leg.to, leg.frame, leg.end), floor, leg.end)
      begun += 1
    }

    spot = if begun > 0 and tick < legs[begun - 1].end {
      legs[begun - 1].mark_at(tick).turned(angles.at(legs[begun - 1].frame, tick))
    } else {
      mark.turned(angles.at(floor, tick))
    }

    values.push(spot.vector())
  }

  Track { values }
}
