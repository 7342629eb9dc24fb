import json
import ../testing/builders { staged, steady, turning }
import ./additions { NoRoom }
import ./examples
import ./route { Route }

// The disk goes clockwise at 9° a second, for 40 s.
fn after_all(changes: [Change], now: Tick) -> Work {
  var work = Work { scene: staged([], revolve: turning(disk: [steady(0, 40, 360)])) }
  for change in changes { work = work.after(change, now) }
  work
}

fn spot_at(work: Work, tick: Tick) -> Spot {
  actor = work.scene.actors[0]
  Route(work.scene.revolve, actor.opening, actor.moves).spot_at(tick)
}

test "a piece that's dropped in the middle of a turn lands on the floor that's there then" {
  (radius, degrees) = each((2000, 270), (3000, 270), (4000, 0))
  work = after_all([:add_piece(:table), :drop_at(Spot.at(radius + 10, 0))], 1000)
  expect work.scene.scenery[0].spot == Spot.at(radius, degrees)
}

test "fixing a walk to another floor changes its path, but not its ends" {
  on_disk = after_all([:add_actor, :add_walk(0)], 1000)
  in_view = on_disk.after(:set_frame(:stage), 0)
  for tick in [1000, 1300] { expect spot_at(in_view, tick) == spot_at(on_disk, tick) }
  expect spot_at(in_view, 1150) != spot_at(on_disk, 1150)
  expect in_view.after(:set_frame(:disk), 0) == on_disk
}

test "a new hold lasts out the turn, unless another move comes first" {
  expect after_all([:add_actor, :add_hold(0)], 1003).move().map(it => (it.start, it.end()))
    == some((1000, 4000))
  expect after_all([:add_actor, :add_walk(0)], 2000).after(:add_hold(0), 0).move()?.end() == 2000
}

test "the selection follows a cue that's moved past another" {
  work = after_all(
    [:add_turn(:ring), :add_turn(:ring), :set_timing(Timing { start: 0, length: 50 })],
    500,
  )
  expect work.selection == :turn(:ring, 0) and work.turn()?.length == 50
}

test "a full cast all have their own names and colors" {
  work = after_all(List.filled(8, Change.add_actor), 0)
  expect Set.of(work.scene.actors.map(it => "{it.name}")).size == 8
  expect Set.of(work.scene.actors.map(it => it.costume)).size == 8
  expect work.after(:add_actor, 0) fails NoRoom.for_actors
}

test "any run of changes leaves a scene that can be saved and read back" (
  steps: List<(Change, Tick)>,
) {
  var work = Work { scene: examples.night_visitor() }
  for (change, now) in steps {
    // The page only offers a move to an actor who's there.
    if change is :add_walk(actor) | :add_hold(actor) and actor >= work.scene.actors.size {
      continue
    }

    work = work.after(change, now) catch _ { continue }
  }

  expect json.try_decode<Scene>(json.encode(work.scene)) == work.scene
}
