import ./crossings { Crossing, Limit }
import ./pace { Stretch }
import ./revolve { Revolve }
import ./route { Route }
import ./scene { Actor }
import ./schedule { Tick }

// All that's worked out about one actor. `stretches` has a list for each of their moves.
pub data Blocking {
  actor: Actor,
  route: Route,
  crossings: List<Crossing>,
  stretches: List<List<Stretch>>,
}

pub fn Blocking.new(actor: Actor, revolve: Revolve, limit: Limit) -> Blocking {
  route = Route(revolve, actor.opening, actor.moves)
  found = crossings.find(route, limit)
  stretches = route.legs.map(leg => pace.stretches(revolve, leg, found))
  Blocking { actor, route, crossings: found, stretches }
}

pub fn Blocking.flag_count(self) -> Int { @crossings.count(it => it.is_flagged) }

pub fn Blocking.crossings_in(self, move: Size) -> List<Crossing> {
  leg = @route.legs[move]
  @crossings.filter(it => leg.start <= it.tick < leg.end)
}

// A flagged step, and the move that it's part of.
pub data Flag { tick: Tick, actor: Size, move: Size }

// The whole cast's flags, in order of time.
pub fn flags(blockings: [Blocking]) -> List<Flag> {
  var found = List<Flag>()
  for actor, blocking in blockings {
    for move in 0..blocking.route.legs.size {
      for crossing in blocking.crossings_in(move) {
        if crossing.is_flagged { found.push(Flag { tick: crossing.landing(), actor, move }) }
      }
    }
  }

  found.sorted_by(flag => flag.tick)
}
