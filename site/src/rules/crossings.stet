// Finds every step from one floor to another, and flags those over an edge that's moving too fast.
import ./revolve { Drive, Floor, Revolve }
import ./route { Leg, Route }
import ./schedule { Tick, last_tick, second }
import ./spot { full_circle }

// Edges' speeds are in centimeters a second.
pub const highest_limit = 300
pub type Limit = Int where 0 <= it <= highest_limit

// A step begins this long before the tick in which it crosses, and goes on for as long after it.
const half_step = second / 4

// The step crosses the outer edge of `edge` between `tick` and the next one. `speed` is that edge's
// fastest during the step.
pub data Crossing { tick: Tick, edge: Drive, is_inward: Bool, speed: Int, is_flagged: Bool }

pub fn Crossing.landing(self) -> Tick { @tick + 1 }

pub fn Crossing.from(self) -> Floor {
  if @is_inward { outside(@edge) } else { @edge.floor }
}

pub fn Crossing.onto(self) -> Floor {
  if @is_inward { @edge.floor } else { outside(@edge) }
}

table outside(edge: Drive) -> Floor {
  :disk => :ring
  :ring => :stage
}

// How fast the two sides of an edge slide past each other, at each tick from `start` until `end`.
// It's rounded up, and 710/113 is a shade over 2π, so an edge that's barely over a limit isn't let
// off.
pub fn edge_speeds(revolve: Revolve, edge: Drive, start: Tick, end: Tick) -> List<Int> {
  require start <= end
  claim result.size == end - start
  claim every tick in start..end { is_speed_of(revolve, edge, tick, result[tick - start]) }

  inner = revolve.rates(edge.floor, start, end)
  outer = revolve.rates(outside(edge), start, end)
  radius = revolve.rims.radius(edge)
  List.filled_by(
    end - start,
    i => ((inner[i] - outer[i]).abs() * radius * 710).ceil_div(113 * 10 * full_circle / second),
  )
}

// The edge's fastest while a step is being taken. The floors are still outside the scene, so that
// part of a step can't be its fastest.
fn step_speed(revolve: Revolve, edge: Drive, crossed: Tick) -> Int {
  require crossed < last_tick
  claim is_step_speed(revolve, edge, crossed, result)

  (start, end) = (max(crossed - half_step, 0), min(crossed + 1 + half_step, last_tick))
  edge_speeds(revolve, edge, start, end).max()
    else panic("a step includes the tick that it crosses")
}

pub fn find(route: Route, limit: Limit) -> List<Crossing> {
  // No step over an edge is missed, at any moment of the scene. Each one really happens, has its
  // true direction and speed, and is listed once, in order of time. It's flagged exactly when its
  // edge is over the limit at any moment of its half second.
  claim are_steps_of(route, limit, result)

  var found = List<Crossing>()
  for done, leg in route.legs {
    invariant every i in 0..done { has_every_step(found, route.revolve, route.legs[i]) }
    invariant every crossing in found { is_step_of(route, limit, crossing) }
    invariant every crossing in found { done > 0 and crossing.tick < route.legs[done - 1].end }
    invariant is_in_order(found)

    on_leg = find_on_leg(route.revolve, leg, limit)
    prove every crossing in on_leg { is_step_of(route, limit, crossing) } by {
      leg_sets_the_radius(route, done, crossing.tick)
    }

    found.append(on_leg)
  }

  prove every tick in 0..last_tick {
    every edge: Drive {
      not steps_over(route, edge, tick) or is_listed(found, edge, tick)
    }
  } by {
    only_legs_cross(route, tick)
  }

  prove misses_no_step(route, found)
  prove every crossing in found { is_step_of(route, limit, crossing) }
  found
}

// Every floor turns about the same center, so a leg's distance from it is all that matters here.
pub fn find_on_leg(revolve: Revolve, leg: Leg, limit: Limit) -> List<Crossing> {
  claim has_every_step(result, revolve, leg)
  claim every crossing in result { leg_steps_over(revolve, leg, crossing.edge, crossing.tick) }
  claim every crossing in result {
    crossing.is_flagged == is_ever_over_limit(revolve, crossing.edge, crossing.tick, limit)
  }

  claim every crossing in result {
    is_step_speed(revolve, crossing.edge, crossing.tick, crossing.speed)
      and crossing.is_inward
        == (leg.mark_at(crossing.tick).radius > revolve.rims.radius(crossing.edge))
  }

  claim is_in_order(result)

  var found = List<Crossing>()
  var before = leg.from.radius
  for tick in leg.start..leg.end {
    after = leg.mark_at(tick + 1).radius
    for edge in Drive.all {
      rim = revolve.rims.radius(edge)
      if (before <= rim) == (after <= rim) { continue }
      speed = step_speed(revolve, edge, tick)
      found.push(Crossing {
        tick,
        edge,
        is_inward: after < before,
        speed,
        is_flagged: speed > limit,
      })
    }

    before = after
  }

  found
}

// These are all of the route's steps and no others, and all that each says of itself is true.
pub spec fn are_steps_of(route: Route, limit: Limit, crossings: [Crossing]) -> Bool {
  is_in_order(crossings)
    and misses_no_step(route, crossings)
    and every crossing in crossings { is_step_of(route, limit, crossing) }
}

spec fn misses_no_step(route: Route, crossings: [Crossing]) -> Bool {
  every tick in 0..last_tick {
    every edge: Drive {
      not steps_over(route, edge, tick) or is_listed(crossings, edge, tick)
    }
  }
}

spec fn is_step_of(route: Route, limit: Limit, it: Crossing) -> Bool {
  opaque

  steps_over(route, it.edge, it.tick)
    and it.is_inward == (route.spot_at(it.tick + 1).radius < route.spot_at(it.tick).radius)
    and is_step_speed(route.revolve, it.edge, it.tick, it.speed)
    and it.is_flagged == is_ever_over_limit(route.revolve, it.edge, it.tick, limit)
    and any leg in route.legs { leg.start <= it.tick < leg.end }
}

// This is what the brief says must be flagged.
pub spec fn is_fast_step(route: Route, edge: Drive, tick: Tick, limit: Limit) -> Bool {
  steps_over(route, edge, tick) and is_ever_over_limit(route.revolve, edge, tick, limit)
}

spec fn is_in_order(crossings: [Crossing]) -> Bool {
  every j, later in crossings {
    every i in 0..j {
      earlier = crossings[i]
      earlier.tick < later.tick
        or (earlier.tick == later.tick and earlier.edge == :disk and later.edge == :ring)
    }
  }
}

spec fn is_listed(crossings: [Crossing], edge: Drive, tick: Int) -> Bool {
  any crossing in crossings { crossing.edge == edge and crossing.tick == tick }
}

spec fn steps_over(route: Route, edge: Drive, tick: Tick) -> Bool {
  if tick == last_tick { return false }
  (before, after) = (route.floor_at(tick), route.floor_at(tick + 1))
  match edge {
    :disk => (before == :disk) != (after == :disk)
    :ring => (before == :stage) != (after == :stage)
  }
}

spec fn leg_steps_over(revolve: Revolve, leg: Leg, edge: Drive, tick: Tick) -> Bool {
  rim = revolve.rims.radius(edge)
  leg.start <= tick < leg.end
    and (leg.mark_at(tick).radius <= rim) != (leg.mark_at(tick + 1).radius <= rim)
}

// A step takes the hundredth of a second in which it crosses, and 25 more on each side.
spec fn is_ever_over_limit(revolve: Revolve, edge: Drive, crossed: Tick, limit: Limit) -> Bool {
  any tick in crossed - 25..=crossed + 25 { is_over_limit(revolve, edge, tick, limit) }
}

spec fn is_step_speed(revolve: Revolve, edge: Drive, crossed: Tick, speed: Int) -> Bool {
  is_top_speed(revolve, edge, crossed - 25, crossed + 26, speed)
}

// It's the edge's fastest from `start` until `end`, rounded up to a whole centimeter a second.
pub spec fn is_top_speed(revolve: Revolve, edge: Drive, start: Int, end: Int, speed: Int) -> Bool {
  (every tick in start..end { not is_over_limit(revolve, edge, tick, speed) })
    and any tick in start..end { is_over_limit(revolve, edge, tick, speed - 1) }
}

pub spec fn is_over_limit(revolve: Revolve, edge: Drive, tick: Int, limit: Int) -> Bool {
  exact_speed(revolve, edge, tick) > limit * 10 * 113 * full_circle
}

// It's the edge's speed, rounded up to a whole centimeter a second.
spec fn is_speed_of(revolve: Revolve, edge: Drive, tick: Tick, speed: Int) -> Bool {
  centimeter = 10 * 113 * full_circle
  (speed - 1) * centimeter < exact_speed(revolve, edge, tick) <= speed * centimeter
}

// Millimeters a second, as circles a second times 2πr. It's 113 × `full_circle` times too large, so
// that nothing is rounded. Before the scene and after it, the floors are still.
spec fn exact_speed(revolve: Revolve, edge: Drive, tick: Int) -> Int {
  if not (0 <= tick < last_tick) { return 0 }
  disk = revolve.angle(:disk, tick + 1) - revolve.angle(:disk, tick)
  ring = revolve.angle(:ring, tick + 1) - revolve.angle(:ring, tick)
  (slip, radius) = match edge {
    :disk => (disk - ring, revolve.rims.disk)
    :ring => (ring, revolve.rims.ring)
  }

  max(slip, -slip) * radius * 710 * second
}

spec fn has_every_step(crossings: [Crossing], revolve: Revolve, leg: Leg) -> Bool {
  every tick in leg.start..leg.end {
    every edge: Drive {
      not leg_steps_over(revolve, leg, edge, tick) or is_listed(crossings, edge, tick)
    }
  }
}

// A step is named by the floors that the actor really leaves and lands on, so long as they don't
// leap the whole ring in one tick. A test shows that no walk is fast enough for that.
pub proof fn names_its_floors(route: Route, limit: Limit, crossings: [Crossing]) {
  require are_steps_of(route, limit, crossings)
  claim every it in crossings {
    (before, after) = (route.floor_at(it.tick), route.floor_at(it.tick + 1))
    if before == :ring or after == :ring { it.from() == before and it.onto() == after }
  }
}

pub proof fn only_legs_cross(route: Route, tick: Tick) {
  require tick < last_tick

  spec before = route.spot_at(tick).radius
  spec after = route.spot_at(tick + 1).radius
  claim before == after or any leg in route.legs {
    leg.start <= tick < leg.end
      and leg.mark_at(tick).radius == before
      and leg.mark_at(tick + 1).radius == after
  }
}

// While a leg is under way, it alone says how far the actor is from the center.
pub proof fn leg_sets_the_radius(route: Route, position: Size, tick: Tick) {
  require position < route.legs.size

  spec leg = route.legs[position]

  require leg.start <= tick < leg.end

  claim route.spot_at(tick).radius == leg.mark_at(tick).radius
  claim route.spot_at(tick + 1).radius == leg.mark_at(tick + 1).radius
}
