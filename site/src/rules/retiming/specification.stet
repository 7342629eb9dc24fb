// The words that the claims about a start use. None of this runs, and it must be kept apart from
// the code that it checks.
part of retiming

// This move has this start, and nothing else about the actor has changed.
spec fn is_retimed(actor: Actor, move: Size, start: Tick, retimed: Actor) -> Bool {
  cue = actor.moves.cues.get(move) else return false
  retimed.moves.cues == actor.moves.cues.with_item_at(move, Cue { ..cue, start })
    and identical(retimed, Actor { ..actor, moves: retimed.moves })
}

// In `moves`, `cue` has been given this start. It has no flags, the other moves have no more
// between them than they had, and no move has become too fast.
spec fn moves_are_walkable(
  blocking: Blocking,
  moves: Schedule<Move>,
  cue: Cue<Move>,
  start: Tick,
) -> Bool {
  actor = Actor { ..blocking.actor, moves }
  if Blocking(actor, blocking.route.revolve, blocking.limit) returns after {
    (every it in after.crossings {
      not (it.is_flagged and start <= it.tick < start + cue.length)
    })
      and after.crossings.count(it => it.is_flagged) <= flags_outside(blocking, cue)
      and spoils_no_move(blocking, after)
  }
}

// `moves_are_walkable`, where all that changes is this move's start.
spec fn start_is_walkable(blocking: Blocking, move: Size, start: Tick) -> Bool {
  cues = blocking.actor.moves.cues
  cue = cues.get(move) else return false
  every moves: Schedule<Move> {
    if moves.cues == cues.with_item_at(move, Cue { ..cue, start }) {
      moves_are_walkable(blocking, moves, cue, start)
    }
  }
}

// Any move that the sheet calls "Too fast" afterward, on any floor, was called that before.
spec fn spoils_no_move(before: Blocking, after: Blocking) -> Bool {
  every move, stretches in after.stretches {
    every now in stretches {
      if Gait.at(now.top_speed) == :impossible {
        any earlier in before.stretches[move] { Gait.at(earlier.top_speed) == :impossible }
      }
    }
  }
}

spec fn flags_outside(blocking: Blocking, cue: Cue<Move>) -> Int {
  blocking.crossings.count(it => it.is_flagged and not (cue.start <= it.tick < cue.end()))
}

// These are one pair's contacts, before and after `cue` is retimed as `moved`. The pair is spared
// if the walk has no collision, there are no more than there were outside it, and no fewer contacts
// are meant.
spec fn spares_pair(
  before: [Contact],
  after: [Contact],
  actor: Size,
  cue: Cue<Move>,
  moved: Cue<Move>,
) -> Bool {
  (every it in after { not it.spoils(actor, moved) })
    and after.count(it => not it.is_meant)
      <= before.count(it => not it.is_meant and not it.spoils(actor, cue))
    and after.count(it => it.is_meant) >= before.count(it => it.is_meant)
}

// That goes for the actor with each piece and each other actor, in the whole scene's lists.
spec fn spares_all_pairs(
  before: [Contact],
  after: [Contact],
  actor: Size,
  cue: Cue<Move>,
  moved: Cue<Move>,
) -> Bool {
  every pair: Pair {
    if pair.has(:actor(actor)) {
      spares_pair(
        before.filter(it => it.pair == pair),
        after.filter(it => it.pair == pair),
        actor,
        cue,
        moved,
      )
    }
  }
}

// `spares_pair`, of the contacts that this pair has once the staging has changed.
spec fn restaging_spares_pair(
  pairing: Pairing,
  changed: Staging,
  actor: Size,
  cue: Cue<Move>,
  moved: Cue<Move>,
) -> Bool {
  every after: List<Contact> {
    if are_contacts(after, changed) {
      spares_pair(pairing.contacts, after.filter(it => it.pair == pairing.pair), actor, cue, moved)
    }
  }
}

// `spares_all_pairs`, of the contacts that two stagings have.
spec fn restaging_spares_all_pairs(
  staging: Staging,
  changed: Staging,
  actor: Size,
  cue: Cue<Move>,
  moved: Cue<Move>,
) -> Bool {
  every before: List<Contact> {
    every after: List<Contact> {
      if are_contacts(before, staging) and are_contacts(after, changed) {
        spares_all_pairs(before, after, actor, cue, moved)
      }
    }
  }
}

// `restaging_spares_all_pairs`, where all that changes is this move's start.
spec fn start_spares_all_pairs(staging: Staging, actor: Size, move: Size, start: Tick) -> Bool {
  who = staging.actors.get(actor) else return false
  revolve = staging.routes.get(actor)?.revolve else return false
  cue = who.moves.cues.get(move) else return false
  moved = Cue { ..cue, start }
  every moves: Schedule<Move> {
    if moves.cues == who.moves.cues.with_item_at(move, moved)
        and Route(revolve, who.opening, moves) returns route {
      restaging_spares_all_pairs(
        staging,
        staging.recast(actor, Actor { ..who, moves }, route),
        actor,
        cue,
        moved,
      )
    }
  }
}

// The actor doesn't run into anyone or anything that they didn't already.
spec fn meets_nothing_new(before: [Contact], after: [Contact], actor: Size) -> Bool {
  every now in after {
    if not now.is_meant and now.pair.has(:actor(actor)) {
      any earlier in before { earlier.pair == now.pair and not earlier.is_meant }
    }
  }
}

// Each pair that the actor is in is here, with its true contacts.
spec fn are_pairings(pairings: [Pairing], staging: Staging, actor: Size) -> Bool {
  (every it in pairings {
    staging.has(it.pair) and are_contacts_of(it.contacts, staging, it.pair)
  })
    and every pair: Pair {
      if staging.has(pair) and pair.has(:actor(actor)) {
        any it in pairings { it.pair == pair }
      }
    }
}

spec fn differs_only_in(changed: Staging, staging: Staging, actor: Size) -> Bool {
  who = changed.actors.get(actor) else return false
  route = changed.routes.get(actor) else return false
  identical(changed, staging.recast(actor, who, route))
}
