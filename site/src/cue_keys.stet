// The rules know a cue by its position, which changes when it's retimed past another. Its key stays
// the same, so its block and its form keep the focus, and any press that's begun on them.
import ./rules/changes { Selection }

// A position is its own key until a cue has passed it.
pub type CueKeys { swapped: Map<Selection, Selection> }

pub fn CueKeys.new() -> CueKeys { CueKeys { swapped: Map() } }

pub fn CueKeys.at(self, position: Selection) -> Selection { @swapped.get(position) else position }

// A cue has moved along its lane, and those that it passed have closed up behind it.
pub fn CueKeys.follow(edit self, from: Selection, to: Selection) {
  passed: List<Selection> = match (from, to) {
    (:turn(drive, first), :turn(_, last)) => way(first, last).map(it => Selection.turn(drive, it))
    (:move(actor, first), :move(_, last)) => way(first, last).map(it => Selection.move(actor, it))
    else => return
  }

  keys = passed.map(it => @at(it))
  for i, position in passed { @swapped[position] = keys[(i + 1) % keys.size] }
}

fn way(first: Size, last: Size) -> List<Size> {
  List.filled_by((last - first).abs() + 1, i => if first < last { first + i } else { first - i })
}

type Position = Int where 0 <= it < 5

test "each cue keeps its key through any run of retimings" (sent: List<(Position, Position)>) {
  var keys = CueKeys(), lane = List.filled_by(5, i => Selection.move(1, i))
  for (from, to) in sent {
    keys.follow(:move(1, from), :move(1, to))
    cue = lane.remove(from)
    lane.insert(to, cue)
  }

  expect List.filled_by(5, i => keys.at(:move(1, i))) == lane
  expect keys.at(:move(0, 0)) == :move(0, 0)
}
