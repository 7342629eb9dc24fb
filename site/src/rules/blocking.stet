import ./crossings { Crossing, Limit, are_steps_of, is_fast_step }
import ./pace { Stretch }
import ./revolve { Drive, Revolve }
import ./route { Route }
import ./scene { Actor }
import ./schedule { Tick }

// All that's worked out about one actor. `stretches` has a list for each of their moves. Other
// files can't make or change one, so every Blocking on the page has all of its route's steps.
pub type Blocking {
  pub readonly actor: Actor,
  pub readonly limit: Limit,
  pub readonly route: Route,
  pub readonly crossings: List<Crossing>,
  pub readonly stretches: List<List<Stretch>>,
}
  claim @route.follows(@actor.opening, @actor.moves)
  claim are_steps_of(@route, @limit, @crossings)
  claim @stretches.size == @route.legs.size

pub fn Blocking.new(actor: Actor, revolve: Revolve, limit: Limit) -> Blocking {
  claim result.actor == actor and result.limit == limit and result.route.revolve == revolve
  claim result.route == Route(revolve, actor.opening, actor.moves)
  claim result.crossings == crossings.find(result.route, limit)

  route = Route(revolve, actor.opening, actor.moves)
  found = crossings.find(route, limit)
  stretches = route.legs.map(leg => pace.stretches(revolve, leg, found))
  Blocking { actor, limit, route, crossings: found, stretches }
}

pub fn Blocking.flag_count(self) -> Int { @crossings.count(it => it.is_flagged) }

pub fn Blocking.crossings_in(self, move: Size) -> List<Crossing> {
  require move < @route.legs.size

  spec cue = @actor.moves.cues[move]
  claim result == @crossings.filter(it => cue.start <= it.tick < cue.end())

  leg = @route.legs[move]
  @crossings.filter(it => leg.start <= it.tick < leg.end)
}

// A flagged step, and the move that it's part of.
pub data Flag { tick: Tick, actor: Size, move: Size }

// The whole cast's flags, in order of time.
pub fn flags(blockings: [Blocking]) -> List<Flag> {
  // Whoever steps over an edge that's too fast, at whatever moment, gets a flag as they land.
  claim every actor, blocking in blockings {
    every tick: Tick {
      every edge: Drive {
        if is_fast_step(blocking.route, edge, tick, blocking.limit) {
          any flag in result { flag.actor == actor and flag.tick == tick + 1 }
        }
      }
    }
  }

  // There's one for each such step and no more, and it leads to the move that has the step.
  claim every flag in result { is_true_flag(flag, blockings) }
  claim result.size == blockings.sum(blocking => blocking.crossings.count(it => it.is_flagged))

  // The button that visits them in turn relies on this order.
  claim every i in 1..result.size {
    (result[i - 1].tick, result[i - 1].actor) <= (result[i].tick, result[i].actor)
  }

  var found = List<Flag>()
  for actor, blocking in blockings {
    invariant every i in 0..actor { has_flags_of(found, blockings[i], i) }

    found.append(flags_of(blocking, actor))
  }

  found.sorted_by(flag => (flag.tick, flag.actor))
}

fn flags_of(blocking: Blocking, actor: Size) -> List<Flag> {
  claim has_flags_of(result, blocking, actor)
  claim every flag in result { flag.actor == actor and is_flag_of(flag, blocking) }
  claim result.size == blocking.crossings.count(it => it.is_flagged)

  blocking.crossings
    .filter(it => it.is_flagged)
    .map(it => Flag { tick: it.landing(), actor, move: blocking.move_at(it.tick) })
}

fn Blocking.move_at(self, tick: Tick) -> Size {
  proved require any leg in @route.legs { leg.start <= tick < leg.end }
  claim never panics

  @route.legs.find_where(leg => leg.start <= tick < leg.end) else panic("every step is on a leg")
}

spec fn has_flags_of(flags: [Flag], blocking: Blocking, actor: Int) -> Bool {
  every it in blocking.crossings {
    if it.is_flagged {
      any flag in flags { flag.actor == actor and flag.tick == it.tick + 1 }
    }
  }
}

spec fn is_true_flag(flag: Flag, blockings: [Blocking]) -> Bool {
  flag.actor < blockings.size and is_flag_of(flag, blockings[flag.actor])
}

spec fn is_flag_of(flag: Flag, blocking: Blocking) -> Bool {
  cue = blocking.actor.moves.cues.get(flag.move) else return false
  cue.start < flag.tick <= cue.end() and any edge: Drive {
    is_fast_step(blocking.route, edge, flag.tick - 1, blocking.limit)
  }
}
