// Finds every step from one floor to another, and flags those over an edge that's moving too fast.
import ./revolve { Drive, Floor, Revolve }
import ./route { Leg, Route }
import ./schedule { Tick, last_tick, second }
import ./spot { full_circle }

// Edges' speeds are in centimeters a second.
pub const highest_limit = 300
pub type Limit = Int where 0 <= it <= highest_limit

// The step is taken between `tick` and the next one, over the outer edge of `edge`.
pub data Crossing { tick: Tick, edge: Drive, is_inward: Bool, speed: Int, is_flagged: Bool }

pub fn Crossing.landing(self) -> Tick { @tick + 1 }

pub fn Crossing.from(self) -> Floor {
  if @is_inward { outside(@edge) } else { @edge.floor }
}

pub fn Crossing.onto(self) -> Floor {
  if @is_inward { @edge.floor } else { outside(@edge) }
}

table outside(edge: Drive) -> Floor {
  :disk => :ring
  :ring => :stage
}

// How fast the two sides of an edge slide past each other. It's rounded up, and 710/113 is a shade
// over 2π, so an edge that's barely over a limit isn't let off.
pub fn edge_speed(revolve: Revolve, edge: Drive, tick: Tick) -> Int {
  slip = (revolve.rate(edge.floor, tick) - revolve.rate(outside(edge), tick)).abs()
  (slip * revolve.rims.radius(edge) * 710).ceil_div(113 * 10 * full_circle / second)
}

pub fn find(route: Route, limit: Limit) -> List<Crossing> {
  // No step over an edge is missed, at any moment of the scene.
  claim every tick in 0..last_tick {
    every edge: Drive {
      not steps_over(route, edge, tick) or is_listed(result, edge, tick)
    }
  }

  // Each one really happens, and is flagged exactly when its edge is over the limit.
  claim every crossing in result { steps_over(route, crossing.edge, crossing.tick) }
  claim every crossing in result {
    crossing.is_flagged == is_over_limit(route.revolve, crossing.edge, crossing.tick, limit)
  }

  var found = List<Crossing>()
  for done, leg in route.legs {
    invariant every i in 0..done { has_every_step(found, route.revolve, route.legs[i]) }

    found.append(find_on_leg(route.revolve, leg, limit))
  }

  prove every tick in 0..last_tick {
    every edge: Drive {
      not steps_over(route, edge, tick) or is_listed(found, edge, tick)
    }
  } by {
    only_legs_cross(route, tick)
  }

  found
}

// Every floor turns about the same center, so a leg's distance from it is all that matters here.
pub fn find_on_leg(revolve: Revolve, leg: Leg, limit: Limit) -> List<Crossing> {
  claim has_every_step(result, revolve, leg)
  claim every crossing in result { leg_steps_over(revolve, leg, crossing.edge, crossing.tick) }
  claim every crossing in result {
    crossing.is_flagged == is_over_limit(revolve, crossing.edge, crossing.tick, limit)
  }

  var found = List<Crossing>()
  var before = leg.from.radius
  for tick in leg.start..leg.end {
    after = leg.mark_at(tick + 1).radius
    for edge in Drive.all {
      rim = revolve.rims.radius(edge)
      if (before <= rim) == (after <= rim) { continue }
      speed = edge_speed(revolve, edge, tick)
      found.push(Crossing {
        tick,
        edge,
        is_inward: after < before,
        speed,
        is_flagged: speed > limit,
      })
    }

    before = after
  }

  found
}

spec fn is_listed(crossings: [Crossing], edge: Drive, tick: Int) -> Bool {
  any crossing in crossings { crossing.edge == edge and crossing.tick == tick }
}

spec fn steps_over(route: Route, edge: Drive, tick: Tick) -> Bool {
  if tick == last_tick { return false }
  (before, after) = (route.floor_at(tick), route.floor_at(tick + 1))
  match edge {
    :disk => (before == :disk) != (after == :disk)
    :ring => (before == :stage) != (after == :stage)
  }
}

spec fn leg_steps_over(revolve: Revolve, leg: Leg, edge: Drive, tick: Tick) -> Bool {
  rim = revolve.rims.radius(edge)
  leg.start <= tick < leg.end
    and (leg.mark_at(tick).radius <= rim) != (leg.mark_at(tick + 1).radius <= rim)
}

// This compares millimeters a second, as circles a second times 2πr, with nothing rounded.
spec fn is_over_limit(revolve: Revolve, edge: Drive, tick: Tick, limit: Limit) -> Bool {
  if tick == last_tick { return false }
  disk = revolve.angle(:disk, tick + 1) - revolve.angle(:disk, tick)
  ring = revolve.angle(:ring, tick + 1) - revolve.angle(:ring, tick)
  (slip, radius) = match edge {
    :disk => (disk - ring, revolve.rims.disk)
    :ring => (ring, revolve.rims.ring)
  }

  max(slip, -slip) * radius * 710 * second > limit * 10 * 113 * full_circle
}

spec fn has_every_step(crossings: [Crossing], revolve: Revolve, leg: Leg) -> Bool {
  every tick in leg.start..leg.end {
    every edge: Drive {
      not leg_steps_over(revolve, leg, edge, tick) or is_listed(crossings, edge, tick)
    }
  }
}

proof fn only_legs_cross(route: Route, tick: Tick) {
  require tick < last_tick

  spec before = route.spot_at(tick).radius
  spec after = route.spot_at(tick + 1).radius
  claim before == after or any leg in route.legs {
    leg.start <= tick < leg.end
      and leg.mark_at(tick).radius == before
      and leg.mark_at(tick + 1).radius == after
  }
}
