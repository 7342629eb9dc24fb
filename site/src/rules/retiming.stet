// Looks for another time at which a flagged walk could be made.
import ./blocking { Blocking }
import ./crossings { Limit }
import ./route { Route }
import ./schedule { Cue, Tick, last_tick, second }

const farthest_shift = 60 * second
const shift_step = second / 2

// The nearest start that clears this move's flags, without disturbing the actor's other moves or
// adding to theirs.
pub fn unflagged_start(blocking: Blocking, move: Size, limit: Limit) -> Tick? {
  cues = blocking.actor.moves.cues
  earliest = if move == 0 { 0 } else { cues[move - 1].end() }
  latest = (cues.get(move + 1)?.start else last_tick) - cues[move].length
  for shift in shift_step..=farthest_shift by shift_step {
    for start in [cues[move].start + shift, cues[move].start - shift] {
      if earliest <= start <= latest and clears_flags(blocking, move, start, limit) { return start }
    }
  }

  none
}

fn clears_flags(blocking: Blocking, move: Size, start: Tick, limit: Limit) -> Bool {
  var moves = copy blocking.actor.moves
  moved = Cue { ..moves.cues[move], start }
  _ = moves.replace(move, moved) catch _ { return false }
  route = Route(blocking.route.revolve, blocking.actor.opening, moves)
  if crossings.find_on_leg(route.revolve, route.legs[move], limit).any(it => it.is_flagged) {
    return false
  }

  other_flags = blocking.flag_count() - blocking.crossings_in(move).count(it => it.is_flagged)
  crossings.find(route, limit).count(it => it.is_flagged) <= other_flags
}
