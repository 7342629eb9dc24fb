import ./crossings { Crossing, Limit }
import ./pace { Stretch }
import ./revolve { Revolve }
import ./route { Route }
import ./scene { Actor }

// All that's worked out about one actor. `stretches` has a list for each of their moves.
pub data Blocking {
  actor: Actor,
  route: Route,
  crossings: List<Crossing>,
  stretches: List<List<Stretch>>,
}

pub fn Blocking.new(actor: Actor, revolve: Revolve, limit: Limit) -> Blocking {
  route = Route(revolve, actor.opening, actor.moves)
  found = crossings.find(route, limit)
  stretches = route.legs.map(leg => pace.stretches(revolve, leg, found))
  Blocking { actor, route, crossings: found, stretches }
}

pub fn Blocking.flag_count(self) -> Int { @crossings.count(it => it.is_flagged) }

pub fn Blocking.crossings_in(self, move: Size) -> List<Crossing> {
  leg = @route.legs[move]
  @crossings.filter(it => leg.start <= it.tick < leg.end)
}
