// The proofs that go with the search. The last two say what it does for someone who presses the
// button.
part of retiming

// A start that passes the search's checks of flags and pace is all that `start_is_walkable` asks.
proof fn checks_suffice(before: Blocking, after: Blocking, move: Size, start: Tick) {
  require is_retimed(before.actor, move, start, after.actor)
  require identical(after, Blocking(after.actor, before.route.revolve, before.limit))
  require not has_a_flag(after.route, move, before.limit)
  require not adds_flags(before, after, move), spoils_no_move(before, after)
  claim start_is_walkable(before, move, start)

  // The leg has no flags by itself, so it has none as a part of the whole route.
  cue = before.actor.moves.cues[move]
  prove after.flag_count() <= flags_outside(before, cue)
  prove after.route.legs[move].start == start and after.route.legs[move].end == start + cue.length
  prove every it in after.crossings {
    if start <= it.tick < start + cue.length { not it.is_flagged }
  } by {
    crossings.leg_sets_the_radius(after.route, move, it.tick)
  }

  prove moves_are_walkable(before, after.actor.moves, cue, start)
  prove every other: Schedule<Move> {
    if other.cues == after.actor.moves.cues { identical(other, after.actor.moves) }
  }
}

// It's enough to try the actor's own pairs, one at a time.
proof fn pairs_suffice(
  pairings: [Pairing],
  staging: Staging,
  changed: Staging,
  actor: Size,
  cue: Cue<Move>,
  moved: Cue<Move>,
) {
  require are_pairings(pairings, staging, actor), differs_only_in(changed, staging, actor)
  require every it in pairings { restaging_spares_pair(it, changed, actor, cue, moved) }
  claim restaging_spares_all_pairs(staging, changed, actor, cue, moved)

  prove every before: List<Contact> {
    every it in pairings {
      if are_contacts(before, staging) {
        identical(before.filter(one => one.pair == it.pair), it.contacts)
      }
    }
  } by {
    lists_agree(before, it.contacts, staging, it.pair)
  }
}

// This follows the button from the search, through the edit, to the steps that the page then has.
pub proof fn clears_the_move(
  work: Work,
  actor: Size,
  move: Size,
  cast: [Blocking],
  start: Tick,
  now: Tick,
) {
  require actor < cast.size

  spec before = cast[actor]

  require work.selection == :move(actor, move), work.scene.actors.get(actor) == before.actor
  require before.route.revolve == work.scene.revolve, before.limit == work.scene.limit
  require move < before.actor.moves.cues.size
  require clear_start(cast, work.scene.scenery, actor, move) == start

  spec cues = before.actor.moves.cues
  spec length = cues[move].length
  claim if work.after(:set_timing(Timing { start, length }), now) returns changed {
    changed.scene.actors[actor].moves.cues == cues.with_item_at(move, Cue { ..cues[move], start })
  }

  claim if work.after(:set_timing(Timing { start, length }), now) returns changed
      and Blocking(
        changed.scene.actors[actor],
        changed.scene.revolve,
        changed.scene.limit,
      ) returns after {
    spoils_no_move(before, after)
      and every it in after.crossings { not (it.is_flagged and start <= it.tick < start + length) }
  }
}

// This follows it likewise to the contacts that the page has, before the edit and after it.
pub proof fn clears_the_collisions(
  work: Work,
  actor: Size,
  move: Size,
  cast: [Blocking],
  start: Tick,
  now: Tick,
  changed: Work,
  after: Blocking,
) {
  require actor < cast.size, move < cast[actor].actor.moves.cues.size
  require work.selection == :move(actor, move), work.scene.actors.get(actor) == cast[actor].actor
  require every blocking in cast { blocking.route.revolve == work.scene.revolve }
  require clear_start(cast, work.scene.scenery, actor, move) == start

  spec cue = cast[actor].actor.moves.cues[move]
  spec moved = Cue { ..cue, start }

  require work.after(:set_timing(Timing { start, length: cue.length }), now) == changed
  require changed.scene.actors.get(actor) == after.actor
  require after.route == Route(changed.scene.revolve, after.actor.opening, after.actor.moves)

  claim if contacts.find(work.scene.revolve, cast, work.scene.scenery) returns had
      and contacts.find(
        changed.scene.revolve,
        cast.with_item_at(actor, after),
        changed.scene.scenery,
      ) returns has {
    spares_all_pairs(had, has, actor, cue, moved) and meets_nothing_new(had, has, actor)
  }

  spec staging = staging_of(cast, work.scene.scenery)
  spec restaged = staging_of(cast.with_item_at(actor, after), changed.scene.scenery)
  prove changed.scene.scenery == work.scene.scenery and changed.scene.revolve == work.scene.revolve
  prove after.actor.moves.cues == cast[actor].actor.moves.cues.with_item_at(move, moved)
  prove identical(restaged, staging.recast(actor, after.actor, after.route))
  prove restaging_spares_all_pairs(staging, restaged, actor, cue, moved)
}
