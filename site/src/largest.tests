import test_tabs { css, open_tab, role, wait }
import ./rules/revolve { Floor }
import ./rules/scene { Costume, Scene, most_pieces }
import ./rules/scenery { Kind, Piece }
import ./rules/schedule { Schedule }
import ./rules/spot { Spot }
import ./testing/builders { actor, hold, staged, steady, turning, walk }
import ./testing/page_steps { enter, open_scene }

with test_tabs

// A full cast goes on and off a full stage for ten minutes. Each makes 20 walks, over two edges.
fn largest() -> Scene {
  disk = List.filled_by(20, i => steady(30 * i, 30 * i + 30, 400))
  ring = List.filled_by(20, i => steady(30 * i, 30 * i + 30, -300))
  scenery = List.filled_by(
    most_pieces,
    i => Piece("Piece {i}", Kind.all[i % 6], Spot.at(1000 + 130 * i, 47 * i)),
  )
  actors = Costume.all.map(costume => {
    walks = List.filled_by(20, i => {
      mark = if i % 2 == 0 { Spot.at(0, 0) } else { Spot.at(6000, 45 * Int(costume)) }
      walk(30 * i, 30 * i + 10, Floor.all[i % 3], mark)
    })

    actor(costume.name, 6000, 0, walks)
  })

  staged(actors, scenery: scenery, revolve: turning(disk: disk, ring: ring))
}

test "the largest scene plays, and can be edited" {
  set_time_limit(120s)
  tab = open_scene(largest())
  expect tab.texts(css(".flags")) == ["320 flagged steps"]
  tab.click("Play")
  wait(1s)
  tab.click("Pause")
  enter(tab, "Edge limit", "1")
  expect tab.texts(css(".flags")) == ["160 flagged steps"]
}

test "a full stage has no room for another actor or another piece" {
  set_time_limit(120s)
  tab = open_scene(largest())
  tab.click("Add an actor")
  expect tab.is_visible("There's room for 8 actors.")
  tab.click("Add scenery")
  tab.click(role(:menuitem, "Tree"))
  expect tab.is_visible("There's room for 40 pieces of scenery.") and tab.is_disabled("Undo")
}

test "the last turn of the largest scene can bring a piece to the front" {
  set_time_limit(120s)
  tab = open_scene(largest())
  tab.click("Edit Q40")
  tab.click("Bring to the front")
  expect tab.count(role(:menuitem)) == 15

  // It opens at 330°, and the ring's 19 earlier turns leave it at 30°.
  tab.click(role(:menuitem, "Piece 30"))
  expect tab.value("Turns by") == "30"
}

test "the largest scene is warned about with the whole cast waiting on edges" {
  set_time_limit(120s)

  // Between every other pair of walks, each actor now waits for 20 s on the ring's edge.
  var scene = largest()
  scene.revolve.rims.ring = 6000
  tab = open_scene(scene)
  tab.click("80 standing warnings")
  expect tab.value("Name") == "sky" and tab.texts(css(".clock")) == ["0:40.0"]
}

// The ring takes 40 lamps past each of the 8 actors, 35 times.
fn gauntlet() -> Scene {
  var scene = largest()
  scene.revolve.ring_turns =
    Schedule.in_order(List.filled_by(20, i => steady(30 * i, 30 * i + 30, 630)))
  scene.scenery = List.filled_by(most_pieces, i => Piece("Lamp {i}", :lamp, Spot.at(4000, 9 * i)))
  for i in 0..scene.actors.size {
    scene.actors[i].opening = Spot.at(4400, 45 * i + 4)
    scene.actors[i].moves = Schedule.in_order([hold(0, 600, :stage)])
  }

  scene
}

test "the largest scene lists thousands of collisions, and lays them all out for printing" {
  set_time_limit(300s)
  tab = open_scene(gauntlet())
  tab.click("11,200 collisions")
  expect tab.is_visible("sky holds") and 0 < tab.count(css(".inspector .danger")) < 1400
  tab.set_printing(true)
  expect tab.count(css(".sheet-contacts .badge")) == 11200
}

test "clicking and typing at random breaks nothing" {
  set_time_limit(120s)
  open_tab("/").run_random_steps(80)
}
