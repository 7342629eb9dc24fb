// Follows an actor through a scene. Between moves they stand still, and the floor carries them.
import json { Json }
import ./revolve { Floor, Revolve, turned_under }
import ./schedule { Schedule, Tick }
import ./spot { Spot, Vector, full_circle }

// A move is a straight line at an even pace, to someone who's standing on `frame`. So one that's
// fixed to the stage is fixed to the audience's view. It ends at a mark that goes round with that
// floor. With no mark, the actor holds their place against it. A walk that
// `means_contact` ends with the actor sitting or embracing.
pub data Move { frame: Floor, mark: Spot? = none, means_contact: Bool = false }
pub Move is Json

// A move, once it's known where it starts. Both of its ends are marks on `frame`.
pub data Leg { start: Tick, end: Tick, frame: Floor, from: Spot, to: Spot } where start < end

// Where on its frame the leg has got to.
pub fn Leg.mark_at(self, tick: Tick) -> Spot {
  claim if tick <= @start { result == @from }
  claim if tick >= @end or @from == @to { result == @to }

  if tick <= @start { return @from }
  if tick >= @end or @from == @to { return @to }
  (@from.vector() + @stride() * F64(tick - @start)).spot()
}

// How far the leg goes over its frame in each tick.
pub fn Leg.stride(self) -> Vector { (@to.vector() - @from.vector()) / F64(@end - @start) }

// There's a leg for each move.
pub type Route {
  pub readonly revolve: Revolve,
  pub readonly opening: Spot,
  pub readonly legs: List<Leg>,
}
  claim every later in 0..@legs.size {
    every earlier in 0..later { @legs[earlier].end <= @legs[later].start }
  }
  claim every i, leg in @legs {
    leg.from.radius == if i == 0 { @opening.radius } else { @legs[i - 1].to.radius }
  }

pub fn Route.new(revolve: Revolve, opening: Spot, moves: Schedule<Move>) -> Route {
  claim result.revolve == revolve and result.opening == opening
  claim result.legs.size == moves.cues.size

  // Nobody jumps. Each move begins just where the floor has brought them.
  claim result.spot_at(0) == opening
  claim every leg in result.legs {
    revolve.seen(leg.from, leg.frame, leg.start) == result.spot_at(leg.start)
  }

  claim result.follows(opening, moves)

  var legs = List<Leg>()
  for cue in moves.cues {
    frame = cue.what.frame
    standing = standing_after(revolve, opening, legs.last(), cue.start)
    from = revolve.mark_under(standing, frame, cue.start)
    legs.push(Leg { start: cue.start, end: cue.end(), frame, from, to: cue.what.mark else from })
  }

  Route { revolve, opening, legs }
}

// It starts at this spot, and has a leg for each of these moves, just as it was planned.
pub spec fn Route.follows(self, opening: Spot, moves: Schedule<Move>) -> Bool {
  @opening == opening and @legs.size == moves.cues.size and every i, leg in @legs {
    cue = moves.cues[i]
    leg.start == cue.start
      and leg.end == cue.end()
      and leg.frame == cue.what.frame
      and leg.to == (cue.what.mark else leg.from)
  }
}

// Where the audience sees the actor.
pub fn Route.spot_at(self, tick: Tick) -> Spot {
  claim never panics

  latest = @legs.last_where(leg => leg.start < tick)
  if latest is some(leg) and tick < leg.end {
    return @revolve.seen(leg.mark_at(tick), leg.frame, tick)
  }

  standing_after(@revolve, @opening, latest, tick)
}

pub fn Route.floor_at(self, tick: Tick) -> Floor { @revolve.rims.floor_at(@spot_at(tick).radius) }

// The leg that's walked between this tick and the next.
pub fn Route.leg_at(self, tick: Tick) -> Leg? {
  @legs.first_where(leg => leg.start <= tick < leg.end)
}

fn standing_after(revolve: Revolve, opening: Spot, latest: Leg?, tick: Tick) -> Spot {
  leg = latest else return revolve.carried(opening, 0, tick)
  revolve.carried(revolve.seen(leg.to, leg.frame, leg.end), leg.end, tick)
}

// Anyone who makes no move between two ticks goes round by just as much as the floor beneath them.
pub proof fn standing_rides_the_floor(route: Route, since: Tick, until: Tick) {
  require since <= until, every leg in route.legs { leg.end <= since or until <= leg.start }

  spec floor = route.floor_at(since)
  spec floor_turned = route.revolve.angle(floor, until) - route.revolve.angle(floor, since)
  spec before = route.spot_at(since)
  spec after = route.spot_at(until)
  claim after.radius == before.radius
  claim after.bearing == (before.bearing + floor_turned).floor_mod(full_circle)
  claim floor_turned == turned_under(route.revolve, before, since, until)
}

// A move goes round with the floor that it's fixed to, and with no other, and ends on its mark.
pub proof fn keeps_to_its_frame(route: Route, position: Size, tick: Tick) {
  require position < route.legs.size

  spec leg = route.legs[position]

  require leg.start < tick <= leg.end

  spec mark = if tick == leg.end { leg.to } else { leg.mark_at(tick) }
  claim route.spot_at(tick).radius == mark.radius
  claim route.spot_at(tick).bearing
    == (mark.bearing + route.revolve.angle(leg.frame, tick)).floor_mod(full_circle)
}

// To the audience, someone who holds their place against the stage doesn't move at all.
pub proof fn holding_looks_still(route: Route, position: Size, tick: Tick) {
  require position < route.legs.size

  spec leg = route.legs[position]

  require leg.frame == :stage, leg.from == leg.to, leg.start < tick <= leg.end

  claim route.spot_at(tick) == leg.from
}
