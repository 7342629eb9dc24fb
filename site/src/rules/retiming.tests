import ../sheet_rows
import ./changes { Change }
import ./crossings { Limit }
import ./revolve { Floor }
import ./samples { DrawnCues, DrawnRevolve, hold, steady, turning, walk }
import ./scene { Scene }
import ./spot { Spot }

fn ann(opening: Spot, moves: Schedule<Move>) -> Actor {
  Actor { name: "Ann", costume: :sky, opening, moves }
}

fn blocking_of(scene: Scene) -> Blocking { Blocking(scene.actors[0], scene.revolve, scene.limit) }

// The position of each move that has a row marked "Too fast" on the sheet.
fn too_fast_moves(scene: Scene) -> List<Int> {
  sheet_rows.walk_rows([blocking_of(scene)])
    .filter(row => row.gait.label == "Too fast")
    .map(row => scene.actors[0].moves.cues.count(cue => cue.end() <= row.tick))
}

// Makes the edit as a person would, and looks at what comes of it.
fn is_good_start(scene: Scene, move: Size, start: Tick) -> Bool {
  cues = scene.actors[0].moves.cues
  change: Change = :set_timing(Timing { start, length: cues[move].length })
  changed = Work { scene, selection: :move(0, move) }.after(change, 0) catch _ { return false }
  var wanted = copy cues
  wanted[move].start = start
  if changed.scene.actors[0].moves.cues != wanted { return false }
  before = blocking.flags([blocking_of(scene)])
  after = blocking.flags([blocking_of(changed.scene)])
  after.all(it => it.move != move)
    and after.size <= before.count(it => it.move != move)
    and too_fast_moves(changed.scene).all(it => too_fast_moves(scene).has(it))
}

test "the search gives the nearest good half second, and the later of two that tie" (
  drawn: DrawnRevolve,
  others: DrawnCues<Move>,
  sets_off: u8,
  frame: Floor,
  limit: Limit,
) {
  // This walk makes sure that there are edges to cross.
  var moves = others.schedule()
  _ = moves.add(walk(sets_off % 8, sets_off % 8 + 2, frame, Spot.at(0, 0)))
  scene = Scene {
    title: "Drawn",
    revolve: drawn.revolve(),
    limit,
    actors: [ann(Spot.at(6500, 0), moves)],
  }

  for move in Set.of(blocking.flags([blocking_of(scene)]).map(it => it.move)) {
    planned = moves.cues[move].start
    starts = List
      .filled_by(241, i => planned + (i - 120) * 50)
      .filter_map(it => Tick.of(it))
      .sorted_by(it => ((it - planned).abs(), -it))
    expect unflagged_start(blocking_of(scene), move)
      == starts.first_where(it => is_good_start(scene, move, it))
  }
}

test "the search reaches a minute either way, and right up to the next move" {
  // She lands on the ring a second after she sets off, and her step lasts a quarter of a second
  // more.
  (from, until, next_move, start) = each(
    (0, 16050, 162, Tick.of(16000)),
    (0, 16100, 300, none),
    (0, 16050, 161, none),
    (4150, 30050, 300, Tick.of(4000)),
    (4100, 30050, 300, none),
  )
  revolve = turning(ring: [Cue { ..steady(0, 1, 3600), start: from, length: until - from }])
  moves =
    Schedule.in_order([walk(100, 102, :stage, Spot.at(4000, 0)), hold(next_move, 400, :stage)])
  expect unflagged_start(Blocking(ann(Spot.at(6000, 0), moves), revolve, 50), 0) == start
}

test "a move that was too fast already doesn't stand in the way of a start" {
  // Either the flagged walk or the one after it is a dash.
  dash = Cue { ..walk(9, 10, :stage, Spot.at(4000, 0)), length: 50 }
  moves: List<Cue<Move>> = if each(true, false) {
    [dash]
  } else {
    [walk(9, 11, :stage, Spot.at(4000, 0)), walk(30, 31, :stage, Spot.at(4000, 270))]
  }

  before = Blocking(
    ann(Spot.at(6000, 0), Schedule.in_order(moves)),
    turning(ring: [steady(0, 20, 180)]),
    50,
  )
  expect is_too_fast(before.stretches[moves.size - 1])
  expect unflagged_start(before, 0) == if moves.size == 1 { 2050 } else { 1950 }
}

test "a start that's found gives no other move more flags than it had" (
  drawn: DrawnRevolve,
  opening: Spot,
  moves: DrawnCues<Move>,
  limit: Limit,
) {
  before = Blocking(ann(opening, moves.schedule()), drawn.revolve(), limit)
  for move, cue in before.actor.moves.cues {
    start = unflagged_start(before, move) else continue
    var retimed = copy before.actor.moves
    _ = retimed.replace(move, Cue { ..cue, start })
    after = Blocking(ann(opening, retimed), drawn.revolve(), limit)
    for other in 0..retimed.cues.size {
      expect after.crossings_in(other).count(it => it.is_flagged)
        <= before.crossings_in(other).count(it => it.is_flagged)
    }
  }
}
