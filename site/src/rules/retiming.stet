// Looks for another time at which to make a walk that has a flagged step or a collision.
import ./blocking { Blocking }
import ./changes { Timing, Work }
import ./contacts {
  Contact, Pair, Staging, Survey, are_contacts, are_contacts_of, lists_agree, staging_of,
}
import ./crossings { Limit }
import ./pace { Gait, Stretch }
import ./route { Move, Route }
import ./scene { Actor }
import ./scenery { Piece }
import ./schedule { Cue, Schedule, Tick, last_tick, second }

part retiming/specification, retiming/lemmas

const farthest_shift = 60 * second
const shift_step = second / 2

// A pair that the actor is in, and its contacts as things stand.
data Pairing { pair: Pair, contacts: List<Contact> }

// The nearest start that clears this move's flags and collisions, without disturbing the actor's
// other moves, adding to their flags or collisions, losing a meant contact or making any move too
// fast.
pub fn clear_start(cast: [Blocking], scenery: [Piece], actor: Size, move: Size) -> Tick? {
  require actor < cast.size, move < cast[actor].actor.moves.cues.size

  spec moves = cast[actor].actor.moves
  claim if result is some(start) {
    moves.has_room(move, start, moves.cues[move].length)
      and start_is_walkable(cast[actor], move, start)
  }

  claim if result is some(start) {
    start_spares_all_pairs(staging_of(cast, scenery), actor, move, start)
  }

  blocking = cast[actor]
  cues = blocking.actor.moves.cues
  var survey = Survey(blocking.route.revolve, cast, scenery)
  var pairings = pairings_of(survey, actor)
  spec staging = staging_of(cast, scenery)
  earliest = if move == 0 { 0 } else { cues[move - 1].end() }
  latest = (cues.get(move + 1)?.start else last_tick) - cues[move].length
  for shift in shift_step..=farthest_shift by shift_step {
    invariant are_pairings(pairings, staging, actor)
      and differs_only_in(survey.staging(), staging, actor)

    for start in [cues[move].start + shift, cues[move].start - shift] {
      invariant are_pairings(pairings, staging, actor)
        and differs_only_in(survey.staging(), staging, actor)

      if not (earliest <= start <= latest) { continue }
      moved = Cue { ..cues[move], start }
      var retimed = copy blocking.actor
      _ = retimed.moves.replace(move, moved) catch _ { continue }
      route = Route(blocking.route.revolve, retimed.opening, retimed.moves)
      if not is_walkable(blocking, move, start, retimed, route) { continue }
      survey.recast(actor, retimed, route)
      worse = first_worse(pairings, survey, actor, cues[move], moved) else {
        proof pairs_suffice(pairings, staging, survey.staging(), actor, cues[move], moved)

        return start
      }

      // What was in the way of this start is likely to be in the way of the next.
      pairings.swap(0, worse)
    }
  }

  none
}

// Whether a start will do as far as flags and pace go. `retimed` is the actor with that start, and
// `route` is theirs.
fn is_walkable(before: Blocking, move: Size, start: Tick, retimed: Actor, route: Route) -> Bool {
  proved require is_retimed(before.actor, move, start, retimed)
  proved require route == Route(before.route.revolve, retimed.opening, retimed.moves)
  claim if result { start_is_walkable(before, move, start) }

  // Most starts fail on a walk that they alter, which is far quicker to check than every move.
  if has_a_flag(route, move, before.limit) or rushes_an_altered_walk(before, route) { return false }
  after = Blocking(retimed, route.revolve, before.limit)
  if rushes_any_move(before, after) or adds_flags(before, after, move) { return false }
  proof checks_suffice(before, after, move, start)
  true
}

fn has_a_flag(route: Route, move: Size, limit: Limit) -> Bool {
  require move < route.legs.size

  crossings.find_on_leg(route.revolve, route.legs[move], limit).any(it => it.is_flagged)
}

// Whether there are more flags than there were outside this move.
fn adds_flags(before: Blocking, after: Blocking, move: Size) -> Bool {
  require move < before.actor.moves.cues.size

  after.flag_count() > before.flag_count() - before.crossings_in(move).count(it => it.is_flagged)
}

fn rushes_an_altered_walk(before: Blocking, route: Route) -> Bool {
  for i, leg in route.legs {
    if leg.from == leg.to or leg == before.route.legs[i] { continue }
    steps = crossings.find_on_leg(route.revolve, leg, before.limit)
    if becomes_too_fast(before.stretches[i], pace.stretches(route.revolve, leg, steps)) {
      return true
    }
  }

  false
}

fn rushes_any_move(before: Blocking, after: Blocking) -> Bool {
  claim if not result { spoils_no_move(before, after) }

  for i, stretches in after.stretches {
    if becomes_too_fast(before.stretches[i], stretches) { return true }
  }

  false
}

fn becomes_too_fast(before: [Stretch], after: [Stretch]) -> Bool {
  is_too_fast(after) and not is_too_fast(before)
}

fn is_too_fast(stretches: [Stretch]) -> Bool {
  stretches.any(it => Gait.at(it.top_speed) == :impossible)
}

fn pairings_of(survey: Survey, actor: Size) -> List<Pairing> {
  claim are_pairings(result, survey.staging(), actor)

  var found = List<Pairing>()
  for pair in survey.pairs() {
    if pair.has(:actor(actor)) { found.push(Pairing { pair, contacts: survey.between(pair) }) }
  }

  found
}

// The position of a pair that rules out this start.
fn first_worse(
  pairings: [Pairing],
  survey: Survey,
  actor: Size,
  cue: Cue<Move>,
  moved: Cue<Move>,
) -> Size? {
  proved require every it in pairings { survey.staging().has(it.pair) }
  claim if result is none {
    every it in pairings {
      restaging_spares_pair(it, survey.staging(), actor, cue, moved)
    }
  }

  for i, pairing in pairings {
    invariant every j in 0..i {
      restaging_spares_pair(pairings[j], survey.staging(), actor, cue, moved)
    }

    (before, after) = (pairing.contacts, survey.between(pairing.pair))
    elsewhere = before.count(it => not it.is_meant and not it.spoils(actor, cue))
    if after.any(it => it.spoils(actor, moved)) { return i }
    if after.count(it => not it.is_meant) > elsewhere { return i }
    if after.count(it => it.is_meant) < before.count(it => it.is_meant) { return i }
    prove every whole: List<Contact> {
      if are_contacts(whole, survey.staging()) {
        identical(whole.filter(it => it.pair == pairing.pair), after)
      }
    } by {
      lists_agree(whole, after, survey.staging(), pairing.pair)
    }
  }

  none
}
