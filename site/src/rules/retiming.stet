// Looks for another time at which to make a walk that has a flagged step or a collision.
import ./blocking { Blocking }
import ./changes { Timing, Work }
import ./contacts { Contact, Pair, Survey }
import ./crossings
import ./pace { Gait, Stretch }
import ./route { Move, Route }
import ./scene { Actor }
import ./scenery { Piece }
import ./schedule { Cue, Schedule, Tick, last_tick, second }

const farthest_shift = 60 * second
const shift_step = second / 2

// The most collisions that a pair may be left with, and the fewest meant contacts.
data Quota { pair: Pair, collisions: Size, meant: Size }

// The nearest start that clears this move's flags and collisions, without disturbing the actor's
// other moves, adding to their flags or collisions, losing a meant contact or making any move too
// fast.
pub fn clear_start(cast: [Blocking], scenery: [Piece], actor: Size, move: Size) -> Tick? {
  require actor < cast.size, move < cast[actor].actor.moves.cues.size

  spec moves = cast[actor].actor.moves
  claim if result is some(start) {
    moves.has_room(move, start, moves.cues[move].length) and is_clear_from(cast[actor], move, start)
  }

  blocking = cast[actor]
  cues = blocking.actor.moves.cues
  var survey = Survey(blocking.route.revolve, cast, scenery)
  var quotas = quotas_of(survey, actor, cues[move])
  earliest = if move == 0 { 0 } else { cues[move - 1].end() }
  latest = (cues.get(move + 1)?.start else last_tick) - cues[move].length
  for shift in shift_step..=farthest_shift by shift_step {
    for start in [cues[move].start + shift, cues[move].start - shift] {
      if not (earliest <= start <= latest) or not clears_flags(blocking, move, start) { continue }
      moved = Cue { ..cues[move], start }
      var retimed = copy blocking.actor
      _ = retimed.moves.replace(move, moved) catch _ { continue }
      survey.recast(actor, retimed, Route(blocking.route.revolve, retimed.opening, retimed.moves))
      missed = quotas.find_where(it => not it.is_met(survey.between(it.pair), actor, moved))
        else return start

      // What was in the way of this start is likely to be in the way of the next.
      quotas.swap(0, missed)
    }
  }

  none
}

fn quotas_of(survey: Survey, actor: Size, move: Cue<Move>) -> List<Quota> {
  survey.pairs().filter(pair => pair.has(:actor(actor))).map(pair => {
    found = survey.between(pair)
    Quota {
      pair,
      collisions: found.count(it => not it.is_meant and not it.spoils(actor, move)),
      meant: found.count(it => it.is_meant),
    }
  })
}

fn Quota.is_met(self, found: [Contact], actor: Size, move: Cue<Move>) -> Bool {
  not found.any(it => it.spoils(actor, move))
    and found.count(it => not it.is_meant) <= @collisions
    and found.count(it => it.is_meant) >= @meant
}

fn clears_flags(blocking: Blocking, move: Size, start: Tick) -> Bool {
  require move < blocking.actor.moves.cues.size
  proved require blocking.actor.moves.has_room(move, start, blocking.actor.moves.cues[move].length)
  claim if result { is_clear_from(blocking, move, start) }

  limit = blocking.limit
  var moves = copy blocking.actor.moves
  moved = Cue { ..moves.cues[move], start }
  _ = moves.replace(move, moved) catch _ { return false }
  route = Route(blocking.route.revolve, blocking.actor.opening, moves)
  if crossings.find_on_leg(route.revolve, route.legs[move], limit).any(it => it.is_flagged) {
    return false
  }

  // Most starts fail on a walk that they alter, which is far quicker to check than every move.
  for i, leg in route.legs {
    if leg.from == leg.to or leg == blocking.route.legs[i] { continue }
    steps = crossings.find_on_leg(route.revolve, leg, limit)
    if becomes_too_fast(blocking.stretches[i], pace.stretches(route.revolve, leg, steps)) {
      return false
    }
  }

  after = Blocking(Actor { ..blocking.actor, moves: copy moves }, route.revolve, limit)
  for i, stretches in after.stretches {
    if becomes_too_fast(blocking.stretches[i], stretches) { return false }
  }

  other_flags = blocking.flag_count() - blocking.crossings_in(move).count(it => it.is_flagged)
  found = after.crossings

  // The leg has no flags by itself, so it has none as a part of the whole route.
  spec cue = blocking.actor.moves.cues[move]
  prove other_flags == flags_outside(blocking, cue)
  prove moves.cues == blocking.actor.moves.cues.with_item_at(move, moved)
  prove route.legs[move].start == start and route.legs[move].end == start + cue.length
  prove every it in found {
    if start <= it.tick < start + cue.length { not it.is_flagged }
  } by {
    crossings.leg_sets_the_radius(route, move, it.tick)
  }

  prove if found.count(it => it.is_flagged) <= other_flags {
    is_clear_with(blocking, moves, cue, start)
  }

  prove every other: Schedule<Move> {
    if other.cues == moves.cues { identical(other, moves) }
  }

  found.count(it => it.is_flagged) <= other_flags
}

fn becomes_too_fast(before: [Stretch], after: [Stretch]) -> Bool {
  is_too_fast(after) and not is_too_fast(before)
}

fn is_too_fast(stretches: [Stretch]) -> Bool {
  stretches.any(it => Gait.at(it.top_speed) == :impossible)
}

// With this start, and nothing else changed, the move has no flags, the others have no more between
// them than they had, and no move has become too fast.
spec fn is_clear_from(blocking: Blocking, move: Size, start: Tick) -> Bool {
  cues = blocking.actor.moves.cues
  cue = cues.get(move) else return false
  every moves: Schedule<Move> {
    if moves.cues == cues.with_item_at(move, Cue { ..cue, start }) {
      is_clear_with(blocking, moves, cue, start)
    }
  }
}

spec fn is_clear_with(
  blocking: Blocking,
  moves: Schedule<Move>,
  cue: Cue<Move>,
  start: Tick,
) -> Bool {
  actor = Actor { ..blocking.actor, moves }
  if Blocking(actor, blocking.route.revolve, blocking.limit) returns after {
    (every it in after.crossings {
      not (it.is_flagged and start <= it.tick < start + cue.length)
    })
      and after.crossings.count(it => it.is_flagged) <= flags_outside(blocking, cue)
      and spoils_no_move(blocking, after)
  }
}

// Any move that the sheet calls "Too fast" afterward, on any floor, was called that before.
spec fn spoils_no_move(before: Blocking, after: Blocking) -> Bool {
  every move, stretches in after.stretches {
    every now in stretches {
      if Gait.at(now.top_speed) == :impossible {
        any earlier in before.stretches[move] { Gait.at(earlier.top_speed) == :impossible }
      }
    }
  }
}

spec fn flags_outside(blocking: Blocking, cue: Cue<Move>) -> Int {
  blocking.crossings.count(it => it.is_flagged and not (cue.start <= it.tick < cue.end()))
}

// This follows the button from the search, through the edit, to the steps that the page then has.
pub proof fn clears_the_move(
  work: Work,
  actor: Size,
  move: Size,
  cast: [Blocking],
  start: Tick,
  now: Tick,
) {
  require actor < cast.size

  spec before = cast[actor]

  require work.selection == :move(actor, move), work.scene.actors.get(actor) == before.actor
  require before.route.revolve == work.scene.revolve, before.limit == work.scene.limit
  require move < before.actor.moves.cues.size
  require clear_start(cast, work.scene.scenery, actor, move) == start

  spec cues = before.actor.moves.cues
  spec length = cues[move].length
  claim if work.after(:set_timing(Timing { start, length }), now) returns changed {
    changed.scene.actors[actor].moves.cues == cues.with_item_at(move, Cue { ..cues[move], start })
  }

  claim if work.after(:set_timing(Timing { start, length }), now) returns changed
      and Blocking(
        changed.scene.actors[actor],
        changed.scene.revolve,
        changed.scene.limit,
      ) returns after {
    spoils_no_move(before, after)
      and every it in after.crossings { not (it.is_flagged and start <= it.tick < start + length) }
  }
}
