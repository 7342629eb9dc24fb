import ../sheet_rows
import ../testing/builders {
  actor, actor_at, cast_of, contacts_in, hold, piece, staged, steady, ticked, turning, walk,
}
import ../testing/drawn { DrawnCues, DrawnRevolve, DrawnScene }
import ../testing/scenes { lamp_in_the_way }
import ./changes { Change }
import ./contacts { Party }
import ./revolve { Floor }
import ./scene { Scene }
import ./spot { Spot }

fn blocking_of(scene: Scene) -> Blocking { Blocking(scene.actors[0], scene.revolve, scene.limit) }

// The position of each move that has a row marked "Too fast" on the sheet.
fn too_fast_moves(scene: Scene) -> List<Int> {
  sheet_rows.walk_rows([blocking_of(scene)])
    .filter(row => row.gait.label == "Too fast")
    .map(row => scene.actors[0].moves.cues.count(cue => cue.end() <= row.tick))
}

// Makes the edit as a person would, and looks at what comes of it.
fn is_good_start(scene: Scene, move: Size, start: Tick) -> Bool {
  cues = scene.actors[0].moves.cues
  change: Change = :set_timing(Timing { start, length: cues[move].length })
  changed = Work { scene, selection: :move(0, move) }.after(change, 0) catch _ { return false }
  var wanted = copy cues
  wanted[move].start = start
  if changed.scene.actors[0].moves.cues != wanted { return false }
  before = blocking.flags([blocking_of(scene)])
  after = blocking.flags([blocking_of(changed.scene)])
  after.all(it => it.move != move)
    and after.size <= before.count(it => it.move != move)
    and too_fast_moves(changed.scene).all(it => too_fast_moves(scene).has(it))
    and keeps_clear(scene, cues[move], changed.scene, wanted[move])
}

// For each of the first actor's contacts, who or what it's with, and how it stands to this walk.
type Verdict = meant | in_the_walk | elsewhere

fn verdicts(scene: Scene, cue: Cue<Move>) -> List<(Party, Verdict)> {
  ticks = List.filled_by(cue.length + 1, i => cue.start + i)
  contacts_in(scene).filter(it => it.pair.actor == 0).map(it => {
    is_in_walk = ticks.any(tick => it.spell.start <= tick and tick < (it.spell.end else (tick + 1)))
    verdict: Verdict = if it.is_meant {
      :meant
    } else if is_in_walk {
      :in_the_walk
    } else {
      :elsewhere
    }

    (it.pair.other, verdict)
  })
}

fn keeps_clear(scene: Scene, cue: Cue<Move>, changed: Scene, moved: Cue<Move>) -> Bool {
  (before, after) = (verdicts(scene, cue), verdicts(changed, moved))
  (before + after).all(kind => {
    (had, has) = (before.count(it => it == kind), after.count(it => it == kind))
    match kind.1 {
      :meant => has >= had
      :in_the_walk => has == 0
      :elsewhere => has <= had
    }
  })
}

fn nearest_good_start(scene: Scene, move: Size) -> Tick? {
  planned = scene.actors[0].moves.cues[move].start
  List
    .filled_by(241, i => planned + (i - 120) * 50)
    .filter_map(it => Tick.of(it))
    .filter(it => it != planned)
    .sorted_by(it => ((it - planned).abs(), -it))
    .first_where(it => is_good_start(scene, move, it))
}

test "the search gives the nearest good half second, and the later of two that tie" (
  drawn: DrawnRevolve,
  others: DrawnCues<Move>,
  sets_off: u8,
  frame: Floor,
  limit: Limit,
) {
  // This walk makes sure that there are edges to cross.
  var moves = others.schedule()
  _ = moves.add(walk(sets_off % 8, sets_off % 8 + 2, frame, Spot.at(0, 0)))
  scene = Scene { ..staged([actor("Ann", 6500, 0, moves.cues)], revolve: drawn.revolve()), limit }
  for move in Set.of(blocking.flags([blocking_of(scene)]).map(it => it.move)) {
    expect clear_start(cast_of(scene), [], 0, move) == nearest_good_start(scene, move)
  }
}

test "it's the nearest good one among scenery and other actors too, wherever the actor is in the cast" (
  drawn: DrawnScene,
  sets_off: u8,
  mark: Spot,
  means_contact: Bool,
) {
  set_time_limit(120s)

  // The hold keeps the search short, and with this limit few steps are flagged.
  var scene = Scene { ..drawn.scene(), limit: 300 }
  var cue = walk(sets_off % 8, sets_off % 8 + 4, :stage, mark)
  cue.what.means_contact = means_contact
  walker = actor("Ann", 2500, 0, [cue, hold(14, 15, :stage)])
  last = Scene { ..scene, actors: scene.actors + [walker] }
  scene.actors.insert(0, walker)
  wanted = nearest_good_start(scene, 0)
  expect clear_start(cast_of(scene), scene.scenery, 0, 0) == wanted
  expect clear_start(cast_of(last), last.scenery, last.actors.size - 1, 0) == wanted
}

fn start_for(scene: Scene) -> Tick? { clear_start(cast_of(scene), scene.scenery, 0, 0) }

test "a start isn't taken if someone would run into the actor while they waited for it" {
  var scene = lamp_in_the_way()
  expect start_for(scene) == 1000
  passing = Cue { ..walk(0, 1, :stage, Spot.at(6000, 10)), start: 840, length: 160 }
  scene.actors.push(actor("Bob", 6000, 350, [passing]))
  expect start_for(scene) == 600
}

test "a start isn't taken if it would miss an embrace" {
  var scene = lamp_in_the_way()
  scene.actors[0].moves = Schedule.in_order([ticked(scene.actors[0].moves.cues[0])])
  leaving = Cue { ..walk(0, 1, :stage, Spot.at(0, 0)), start: 1250, length: 150 }
  scene.actors.push(actor("Bob", 1600, 0, [leaving]))
  expect start_for(scene) == 600
}

test "a collision elsewhere may stay, but isn't traded for one with someone else" {
  // Wyn's next walk ends in a table, whenever she makes the first.
  var scene = lamp_in_the_way()
  _ = scene.actors[0].moves.add(walk(30, 32, :stage, Spot.at(0, 0)))
  scene.scenery.push(piece(:table, 1000, 0, 0))
  expect contacts_in(scene).size == 2 and start_for(scene) == 1000

  // Setting off at 10 s, she would no longer be hit by Cal as she stood at 12.4 s, but by Bob at 9
  // s.
  passing = Cue { ..walk(0, 1, :stage, Spot.at(6000, 10)), start: 840, length: 160 }
  crossing = Cue { ..walk(0, 1, :stage, Spot.at(2000, 30)), start: 1200, length: 80 }
  scene.actors += [actor("Bob", 6000, 350, [passing]), actor("Cal", 2000, 330, [crossing])]
  expect contacts_in(scene).size == 3 and start_for(scene) == 600
}

test "the search reaches a minute either way, and right up to the next move" {
  // She lands on the ring a second after she sets off, and her step lasts a quarter of a second
  // more.
  (from, until, next_move, start) = each(
    (0, 16050, 162, Tick.of(16000)),
    (0, 16100, 300, none),
    (0, 16050, 161, none),
    (4150, 30050, 300, Tick.of(4000)),
    (4100, 30050, 300, none),
  )
  revolve = turning(ring: [Cue { ..steady(0, 1, 3600), start: from, length: until - from }])
  ann = actor("Ann", 6000, 0, [
    walk(100, 102, :stage, Spot.at(4000, 0)),
    hold(next_move, 400, :stage),
  ])
  expect start_for(staged([ann], revolve: revolve)) == start
}

test "a move that was too fast already doesn't stand in the way of a start" {
  // Either the flagged walk or the one after it is a dash.
  dash = Cue { ..walk(9, 10, :stage, Spot.at(4000, 0)), length: 50 }
  moves: List<Cue<Move>> = if each(true, false) {
    [dash]
  } else {
    [walk(9, 11, :stage, Spot.at(4000, 0)), walk(30, 31, :stage, Spot.at(4000, 270))]
  }

  before = Blocking(actor("Ann", 6000, 0, moves), turning(ring: [steady(0, 20, 180)]), 50)
  expect is_too_fast(before.stretches[moves.size - 1])
  expect clear_start([before], [], 0, 0) == if moves.size == 1 { 2050 } else { 1950 }
}

test "a start that's found gives no other move more flags than it had" (
  drawn: DrawnRevolve,
  opening: Spot,
  moves: DrawnCues<Move>,
  limit: Limit,
) {
  before = Blocking(actor_at("Ann", opening, moves.schedule().cues), drawn.revolve(), limit)
  for move, cue in before.actor.moves.cues {
    start = clear_start([before], [], 0, move) else continue
    var retimed = copy before.actor.moves
    _ = retimed.replace(move, Cue { ..cue, start })
    after = Blocking(actor_at("Ann", opening, retimed.cues), drawn.revolve(), limit)
    for other in 0..retimed.cues.size {
      expect after.crossings_in(other).count(it => it.is_flagged)
        <= before.crossings_in(other).count(it => it.is_flagged)
    }
  }
}
