// Looks for another time at which to make a walk that has a flagged step or a collision.
import ./blocking { Blocking }
import ./changes { Timing, Work }
import ./contacts {
  Contact, Pair, Staging, Survey, are_contacts, are_contacts_of, lists_agree, staging_of,
}
import ./crossings
import ./pace { Gait, Stretch }
import ./route { Move, Route }
import ./scene { Actor }
import ./scenery { Piece }
import ./schedule { Cue, Schedule, Tick, last_tick, second }

const farthest_shift = 60 * second
const shift_step = second / 2

// A pair that the actor is in, and its contacts as things stand.
data Pairing { pair: Pair, contacts: List<Contact> }

// The nearest start that clears this move's flags and collisions, without disturbing the actor's
// other moves, adding to their flags or collisions, losing a meant contact or making any move too
// fast.
pub fn clear_start(cast: [Blocking], scenery: [Piece], actor: Size, move: Size) -> Tick? {
  require actor < cast.size, move < cast[actor].actor.moves.cues.size

  spec moves = cast[actor].actor.moves
  claim if result is some(start) {
    moves.has_room(move, start, moves.cues[move].length) and is_clear_from(cast[actor], move, start)
  }

  claim if result is some(start) {
    keeps_apart_from(staging_of(cast, scenery), actor, move, start)
  }

  blocking = cast[actor]
  cues = blocking.actor.moves.cues
  var survey = Survey(blocking.route.revolve, cast, scenery)
  var pairings = pairings_of(survey, actor)
  spec staging = staging_of(cast, scenery)
  earliest = if move == 0 { 0 } else { cues[move - 1].end() }
  latest = (cues.get(move + 1)?.start else last_tick) - cues[move].length
  for shift in shift_step..=farthest_shift by shift_step {
    invariant are_pairings(pairings, staging, actor)
      and differs_only_in(survey.staging(), staging, actor)

    for start in [cues[move].start + shift, cues[move].start - shift] {
      invariant are_pairings(pairings, staging, actor)
        and differs_only_in(survey.staging(), staging, actor)

      if not (earliest <= start <= latest) or not clears_flags(blocking, move, start) { continue }
      moved = Cue { ..cues[move], start }
      var retimed = copy blocking.actor
      _ = retimed.moves.replace(move, moved) catch _ { continue }
      survey.recast(actor, retimed, Route(blocking.route.revolve, retimed.opening, retimed.moves))
      worse = first_worse(pairings, survey, actor, cues[move], moved) else {
        proof pairs_suffice(pairings, staging, survey.staging(), actor, cues[move], moved)

        return start
      }

      // What was in the way of this start is likely to be in the way of the next.
      pairings.swap(0, worse)
    }
  }

  none
}

fn pairings_of(survey: Survey, actor: Size) -> List<Pairing> {
  claim are_pairings(result, survey.staging(), actor)

  var found = List<Pairing>()
  for pair in survey.pairs() {
    if pair.has(:actor(actor)) { found.push(Pairing { pair, contacts: survey.between(pair) }) }
  }

  found
}

// The position of a pair that rules out this start.
fn first_worse(
  pairings: [Pairing],
  survey: Survey,
  actor: Size,
  cue: Cue<Move>,
  moved: Cue<Move>,
) -> Size? {
  proved require every it in pairings { survey.staging().has(it.pair) }
  claim if result is none {
    every it in pairings { stays_no_worse(it, survey.staging(), actor, cue, moved) }
  }

  for i, pairing in pairings {
    invariant every j in 0..i {
      stays_no_worse(pairings[j], survey.staging(), actor, cue, moved)
    }

    (before, after) = (pairing.contacts, survey.between(pairing.pair))
    elsewhere = before.count(it => not it.is_meant and not it.spoils(actor, cue))
    if after.any(it => it.spoils(actor, moved)) { return i }
    if after.count(it => not it.is_meant) > elsewhere { return i }
    if after.count(it => it.is_meant) < before.count(it => it.is_meant) { return i }
    prove every whole: List<Contact> {
      if are_contacts(whole, survey.staging()) {
        identical(whole.filter(it => it.pair == pairing.pair), after)
      }
    } by {
      lists_agree(whole, after, survey.staging(), pairing.pair)
    }
  }

  none
}

fn clears_flags(blocking: Blocking, move: Size, start: Tick) -> Bool {
  require move < blocking.actor.moves.cues.size
  proved require blocking.actor.moves.has_room(move, start, blocking.actor.moves.cues[move].length)
  claim if result { is_clear_from(blocking, move, start) }

  limit = blocking.limit
  var moves = copy blocking.actor.moves
  moved = Cue { ..moves.cues[move], start }
  _ = moves.replace(move, moved) catch _ { return false }
  route = Route(blocking.route.revolve, blocking.actor.opening, moves)
  if crossings.find_on_leg(route.revolve, route.legs[move], limit).any(it => it.is_flagged) {
    return false
  }

  // Most starts fail on a walk that they alter, which is far quicker to check than every move.
  for i, leg in route.legs {
    if leg.from == leg.to or leg == blocking.route.legs[i] { continue }
    steps = crossings.find_on_leg(route.revolve, leg, limit)
    if becomes_too_fast(blocking.stretches[i], pace.stretches(route.revolve, leg, steps)) {
      return false
    }
  }

  after = Blocking(Actor { ..blocking.actor, moves: copy moves }, route.revolve, limit)
  for i, stretches in after.stretches {
    if becomes_too_fast(blocking.stretches[i], stretches) { return false }
  }

  other_flags = blocking.flag_count() - blocking.crossings_in(move).count(it => it.is_flagged)
  found = after.crossings

  // The leg has no flags by itself, so it has none as a part of the whole route.
  spec cue = blocking.actor.moves.cues[move]
  prove other_flags == flags_outside(blocking, cue)
  prove moves.cues == blocking.actor.moves.cues.with_item_at(move, moved)
  prove route.legs[move].start == start and route.legs[move].end == start + cue.length
  prove every it in found {
    if start <= it.tick < start + cue.length { not it.is_flagged }
  } by {
    crossings.leg_sets_the_radius(route, move, it.tick)
  }

  prove if found.count(it => it.is_flagged) <= other_flags {
    is_clear_with(blocking, moves, cue, start)
  }

  prove every other: Schedule<Move> {
    if other.cues == moves.cues { identical(other, moves) }
  }

  found.count(it => it.is_flagged) <= other_flags
}

fn becomes_too_fast(before: [Stretch], after: [Stretch]) -> Bool {
  is_too_fast(after) and not is_too_fast(before)
}

fn is_too_fast(stretches: [Stretch]) -> Bool {
  stretches.any(it => Gait.at(it.top_speed) == :impossible)
}

// With this start, and nothing else changed, the move has no flags, the others have no more between
// them than they had, and no move has become too fast.
spec fn is_clear_from(blocking: Blocking, move: Size, start: Tick) -> Bool {
  cues = blocking.actor.moves.cues
  cue = cues.get(move) else return false
  every moves: Schedule<Move> {
    if moves.cues == cues.with_item_at(move, Cue { ..cue, start }) {
      is_clear_with(blocking, moves, cue, start)
    }
  }
}

spec fn is_clear_with(
  blocking: Blocking,
  moves: Schedule<Move>,
  cue: Cue<Move>,
  start: Tick,
) -> Bool {
  actor = Actor { ..blocking.actor, moves }
  if Blocking(actor, blocking.route.revolve, blocking.limit) returns after {
    (every it in after.crossings {
      not (it.is_flagged and start <= it.tick < start + cue.length)
    })
      and after.crossings.count(it => it.is_flagged) <= flags_outside(blocking, cue)
      and spoils_no_move(blocking, after)
  }
}

// Any move that the sheet calls "Too fast" afterward, on any floor, was called that before.
spec fn spoils_no_move(before: Blocking, after: Blocking) -> Bool {
  every move, stretches in after.stretches {
    every now in stretches {
      if Gait.at(now.top_speed) == :impossible {
        any earlier in before.stretches[move] { Gait.at(earlier.top_speed) == :impossible }
      }
    }
  }
}

spec fn flags_outside(blocking: Blocking, cue: Cue<Move>) -> Int {
  blocking.crossings.count(it => it.is_flagged and not (cue.start <= it.tick < cue.end()))
}

// These are one pair's contacts, before and after `cue` is retimed as `moved`. The walk has no
// collision, there are no more than there were outside it, and no fewer contacts are meant.
spec fn is_no_worse(
  before: [Contact],
  after: [Contact],
  actor: Size,
  cue: Cue<Move>,
  moved: Cue<Move>,
) -> Bool {
  (every it in after { not it.spoils(actor, moved) })
    and after.count(it => not it.is_meant)
      <= before.count(it => not it.is_meant and not it.spoils(actor, cue))
    and after.count(it => it.is_meant) >= before.count(it => it.is_meant)
}

// That goes for the actor with each piece and each other actor, in the whole scene's lists.
spec fn keeps_apart(
  before: [Contact],
  after: [Contact],
  actor: Size,
  cue: Cue<Move>,
  moved: Cue<Move>,
) -> Bool {
  every pair: Pair {
    if pair.has(:actor(actor)) {
      is_no_worse(
        before.filter(it => it.pair == pair),
        after.filter(it => it.pair == pair),
        actor,
        cue,
        moved,
      )
    }
  }
}

// The actor doesn't run into anyone or anything that they didn't already.
spec fn meets_nothing_new(before: [Contact], after: [Contact], actor: Size) -> Bool {
  every now in after {
    if not now.is_meant and now.pair.has(:actor(actor)) {
      any earlier in before { earlier.pair == now.pair and not earlier.is_meant }
    }
  }
}

spec fn keeps_apart_from(staging: Staging, actor: Size, move: Size, start: Tick) -> Bool {
  who = staging.actors.get(actor) else return false
  revolve = staging.routes.get(actor)?.revolve else return false
  cue = who.moves.cues.get(move) else return false
  moved = Cue { ..cue, start }
  every moves: Schedule<Move> {
    if moves.cues == who.moves.cues.with_item_at(move, moved)
        and Route(revolve, who.opening, moves) returns route {
      keeps_apart_in(
        staging,
        staging.recast(actor, Actor { ..who, moves }, route),
        actor,
        cue,
        moved,
      )
    }
  }
}

spec fn keeps_apart_in(
  staging: Staging,
  changed: Staging,
  actor: Size,
  cue: Cue<Move>,
  moved: Cue<Move>,
) -> Bool {
  every before: List<Contact> {
    every after: List<Contact> {
      if are_contacts(before, staging) and are_contacts(after, changed) {
        keeps_apart(before, after, actor, cue, moved)
      }
    }
  }
}

spec fn stays_no_worse(
  pairing: Pairing,
  changed: Staging,
  actor: Size,
  cue: Cue<Move>,
  moved: Cue<Move>,
) -> Bool {
  every after: List<Contact> {
    if are_contacts(after, changed) {
      is_no_worse(pairing.contacts, after.filter(it => it.pair == pairing.pair), actor, cue, moved)
    }
  }
}

spec fn are_pairings(pairings: [Pairing], staging: Staging, actor: Size) -> Bool {
  (every it in pairings {
    staging.has(it.pair) and are_contacts_of(it.contacts, staging, it.pair)
  })
    and every pair: Pair {
      if staging.has(pair) and pair.has(:actor(actor)) {
        any it in pairings { it.pair == pair }
      }
    }
}

spec fn differs_only_in(changed: Staging, staging: Staging, actor: Size) -> Bool {
  who = changed.actors.get(actor) else return false
  route = changed.routes.get(actor) else return false
  identical(changed, staging.recast(actor, who, route))
}

proof fn pairs_suffice(
  pairings: [Pairing],
  staging: Staging,
  changed: Staging,
  actor: Size,
  cue: Cue<Move>,
  moved: Cue<Move>,
) {
  require are_pairings(pairings, staging, actor), differs_only_in(changed, staging, actor)
  require every it in pairings { stays_no_worse(it, changed, actor, cue, moved) }
  claim keeps_apart_in(staging, changed, actor, cue, moved)

  prove every before: List<Contact> {
    every it in pairings {
      if are_contacts(before, staging) {
        identical(before.filter(one => one.pair == it.pair), it.contacts)
      }
    }
  } by {
    lists_agree(before, it.contacts, staging, it.pair)
  }
}

// This follows the button from the search, through the edit, to the steps that the page then has.
pub proof fn clears_the_move(
  work: Work,
  actor: Size,
  move: Size,
  cast: [Blocking],
  start: Tick,
  now: Tick,
) {
  require actor < cast.size

  spec before = cast[actor]

  require work.selection == :move(actor, move), work.scene.actors.get(actor) == before.actor
  require before.route.revolve == work.scene.revolve, before.limit == work.scene.limit
  require move < before.actor.moves.cues.size
  require clear_start(cast, work.scene.scenery, actor, move) == start

  spec cues = before.actor.moves.cues
  spec length = cues[move].length
  claim if work.after(:set_timing(Timing { start, length }), now) returns changed {
    changed.scene.actors[actor].moves.cues == cues.with_item_at(move, Cue { ..cues[move], start })
  }

  claim if work.after(:set_timing(Timing { start, length }), now) returns changed
      and Blocking(
        changed.scene.actors[actor],
        changed.scene.revolve,
        changed.scene.limit,
      ) returns after {
    spoils_no_move(before, after)
      and every it in after.crossings { not (it.is_flagged and start <= it.tick < start + length) }
  }
}

// This follows it likewise to the contacts that the page has, before the edit and after it.
pub proof fn clears_the_collisions(
  work: Work,
  actor: Size,
  move: Size,
  cast: [Blocking],
  start: Tick,
  now: Tick,
  changed: Work,
  after: Blocking,
) {
  require actor < cast.size, move < cast[actor].actor.moves.cues.size
  require work.selection == :move(actor, move), work.scene.actors.get(actor) == cast[actor].actor
  require every blocking in cast { blocking.route.revolve == work.scene.revolve }
  require clear_start(cast, work.scene.scenery, actor, move) == start

  spec cue = cast[actor].actor.moves.cues[move]
  spec moved = Cue { ..cue, start }

  require work.after(:set_timing(Timing { start, length: cue.length }), now) == changed
  require changed.scene.actors.get(actor) == after.actor
  require after.route == Route(changed.scene.revolve, after.actor.opening, after.actor.moves)

  claim if contacts.find(work.scene.revolve, cast, work.scene.scenery) returns had
      and contacts.find(
        changed.scene.revolve,
        cast.with_item_at(actor, after),
        changed.scene.scenery,
      ) returns has {
    keeps_apart(had, has, actor, cue, moved) and meets_nothing_new(had, has, actor)
  }

  spec staging = staging_of(cast, work.scene.scenery)
  spec restaged = staging_of(cast.with_item_at(actor, after), changed.scene.scenery)
  prove changed.scene.scenery == work.scene.scenery and changed.scene.revolve == work.scene.revolve
  prove after.actor.moves.cues == cast[actor].actor.moves.cues.with_item_at(move, moved)
  prove identical(restaged, staging.recast(actor, after.actor, after.route))
  prove keeps_apart_in(staging, restaged, actor, cue, moved)
}
