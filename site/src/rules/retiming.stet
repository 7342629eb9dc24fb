// Looks for another time at which a flagged walk could be made.
import ./blocking { Blocking }
import ./changes { Timing, Work }
import ./crossings
import ./pace { Gait, Stretch }
import ./route { Move, Route }
import ./scene { Actor }
import ./schedule { Cue, Schedule, Tick, last_tick, second }

const farthest_shift = 60 * second
const shift_step = second / 2

// The nearest start that clears this move's flags, without disturbing the actor's other moves,
// adding to their flags or making any move too fast.
pub fn unflagged_start(blocking: Blocking, move: Size) -> Tick? {
  require move < blocking.actor.moves.cues.size

  spec moves = blocking.actor.moves
  claim if result is some(start) {
    moves.has_room(move, start, moves.cues[move].length) and is_clear_from(blocking, move, start)
  }

  cues = blocking.actor.moves.cues
  earliest = if move == 0 { 0 } else { cues[move - 1].end() }
  latest = (cues.get(move + 1)?.start else last_tick) - cues[move].length
  for shift in shift_step..=farthest_shift by shift_step {
    for start in [cues[move].start + shift, cues[move].start - shift] {
      if earliest <= start <= latest and clears_flags(blocking, move, start) { return start }
    }
  }

  none
}

fn clears_flags(blocking: Blocking, move: Size, start: Tick) -> Bool {
  require move < blocking.actor.moves.cues.size
  proved require blocking.actor.moves.has_room(move, start, blocking.actor.moves.cues[move].length)
  claim if result { is_clear_from(blocking, move, start) }

  limit = blocking.limit
  var moves = copy blocking.actor.moves
  moved = Cue { ..moves.cues[move], start }
  _ = moves.replace(move, moved) catch _ { return false }
  route = Route(blocking.route.revolve, blocking.actor.opening, moves)
  if crossings.find_on_leg(route.revolve, route.legs[move], limit).any(it => it.is_flagged) {
    return false
  }

  // Most starts fail on a walk that they alter, which is far quicker to check than every move.
  for i, leg in route.legs {
    if leg.from == leg.to or leg == blocking.route.legs[i] { continue }
    steps = crossings.find_on_leg(route.revolve, leg, limit)
    if becomes_too_fast(blocking.stretches[i], pace.stretches(route.revolve, leg, steps)) {
      return false
    }
  }

  after = Blocking(Actor { ..blocking.actor, moves: copy moves }, route.revolve, limit)
  for i, stretches in after.stretches {
    if becomes_too_fast(blocking.stretches[i], stretches) { return false }
  }

  other_flags = blocking.flag_count() - blocking.crossings_in(move).count(it => it.is_flagged)
  found = after.crossings

  // The leg has no flags by itself, so it has none as a part of the whole route.
  spec cue = blocking.actor.moves.cues[move]
  prove other_flags == flags_outside(blocking, cue)
  prove moves.cues == blocking.actor.moves.cues.with_item_at(move, moved)
  prove route.legs[move].start == start and route.legs[move].end == start + cue.length
  prove every it in found {
    if start <= it.tick < start + cue.length { not it.is_flagged }
  } by {
    crossings.leg_sets_the_radius(route, move, it.tick)
  }

  prove if found.count(it => it.is_flagged) <= other_flags {
    is_clear_with(blocking, moves, cue, start)
  }

  prove every other: Schedule<Move> {
    if other.cues == moves.cues { identical(other, moves) }
  }

  found.count(it => it.is_flagged) <= other_flags
}

fn becomes_too_fast(before: [Stretch], after: [Stretch]) -> Bool {
  is_too_fast(after) and not is_too_fast(before)
}

fn is_too_fast(stretches: [Stretch]) -> Bool {
  stretches.any(it => Gait.at(it.top_speed) == :impossible)
}

// With this start, and nothing else changed, the move has no flags, the others have no more between
// them than they had, and no move has become too fast.
spec fn is_clear_from(blocking: Blocking, move: Size, start: Tick) -> Bool {
  cues = blocking.actor.moves.cues
  cue = cues.get(move) else return false
  every moves: Schedule<Move> {
    if moves.cues == cues.with_item_at(move, Cue { ..cue, start }) {
      is_clear_with(blocking, moves, cue, start)
    }
  }
}

spec fn is_clear_with(
  blocking: Blocking,
  moves: Schedule<Move>,
  cue: Cue<Move>,
  start: Tick,
) -> Bool {
  actor = Actor { ..blocking.actor, moves }
  if Blocking(actor, blocking.route.revolve, blocking.limit) returns after {
    (every it in after.crossings {
      not (it.is_flagged and start <= it.tick < start + cue.length)
    })
      and after.crossings.count(it => it.is_flagged) <= flags_outside(blocking, cue)
      and spoils_no_move(blocking, after)
  }
}

// Any move that the sheet calls "Too fast" afterward, on any floor, was called that before.
spec fn spoils_no_move(before: Blocking, after: Blocking) -> Bool {
  every move, stretches in after.stretches {
    every now in stretches {
      if Gait.at(now.top_speed) == :impossible {
        any earlier in before.stretches[move] { Gait.at(earlier.top_speed) == :impossible }
      }
    }
  }
}

spec fn flags_outside(blocking: Blocking, cue: Cue<Move>) -> Int {
  blocking.crossings.count(it => it.is_flagged and not (cue.start <= it.tick < cue.end()))
}

// This follows the button from the search, through the edit, to the steps that the page then has.
pub proof fn clears_the_move(
  work: Work,
  actor: Size,
  move: Size,
  before: Blocking,
  start: Tick,
  now: Tick,
) {
  require work.selection == :move(actor, move), work.scene.actors.get(actor) == before.actor
  require before.route.revolve == work.scene.revolve, before.limit == work.scene.limit
  require move < before.actor.moves.cues.size
  require unflagged_start(before, move) == start

  spec cues = before.actor.moves.cues
  spec length = cues[move].length
  claim if work.after(:set_timing(Timing { start, length }), now) returns changed {
    changed.scene.actors[actor].moves.cues == cues.with_item_at(move, Cue { ..cues[move], start })
  }

  claim if work.after(:set_timing(Timing { start, length }), now) returns changed
      and Blocking(
        changed.scene.actors[actor],
        changed.scene.revolve,
        changed.scene.limit,
      ) returns after {
    spoils_no_move(before, after)
      and every it in after.crossings { not (it.is_flagged and start <= it.tick < start + length) }
  }
}
