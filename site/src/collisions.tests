import json
import test_tabs { BrowserTab, becomes_true, css }
import ./rules/scene { Actor, Scene }
import ./rules/spot { Spot }
import ./testing/builders { actor, hold, piece, staged, steady, turning, walk }
import ./testing/page_steps { counts, open_scene, rows, rows_drawn }
import ./testing/scenes { changing_places, lamp_comes_round, side_by_side, taking_a_seat }

with test_tabs

fn named(tab: BrowserTab, move: Str) -> List<Text> {
  tab.press_in("Edit {move}", "enter")
  tab.texts(css(".inspector .danger"))
}

test "ticking an opening place makes its contact meant" {
  set_time_limit(120s)
  tab = open_scene(side_by_side(1490))
  expect rows(tab, :contacts) == ["0:00.0 The end Ann Bob Collision"]
  expect counts(tab) == ["1 collision", "No flagged steps"]
  tab.click("Edit Bob")
  tab.click("Sits or embraces here")
  expect rows(tab, :contacts) == ["0:00.0 The end Ann Bob Meant"]
    and counts(tab) == ["No flagged steps"]
}

test "ticking a walk makes its contact meant, also after a reload" {
  set_time_limit(120s)
  tab = open_scene(taking_a_seat(:bench, walk(2, 4, :stage, Spot.at(4200, 0))))
  expect rows(tab, :contacts) == ["0:03.7 The end Wyn Bench Collision"]
  expect named(tab, "Wyn's move 1") == ["Collides with Bench from 0:03.7 until the end."]
  tab.click("Sits or embraces here")
  tab.reload()
  expect rows(tab, :contacts) == ["0:03.7 The end Wyn Bench Meant"]
    and named(tab, "Wyn's move 1") == []
}

test "the layout for printing draws every contact, whichever sheet is on the screen" {
  set_time_limit(120s)
  revolve = turning(ring: List.filled_by(12, i => steady(36 * i, 36 * i + 36, 3600)))
  tab = open_scene(Scene { ..lamp_comes_round(moves: [hold(0, 432, :stage)]), revolve })
  tab.set_printing(true)
  printed = rows_drawn(tab, :contacts)
  expect printed.size == 120 and printed[119] == "7:09.3 7:09.5 Hal Lamp Collision"
}

test "two who run into each other are counted once, and both walks' settings name it" {
  set_time_limit(120s)
  tab = open_scene(changing_places())
  expect rows(tab, :contacts) == ["0:02.2 0:02.8 Ann Bob Collision"]
  expect counts(tab) == ["1 collision", "No flagged steps"]
  expect named(tab, "Ann's move 1") == ["Collides with Bob from 0:02.2 until 0:02.8."]
  expect named(tab, "Bob's move 1") == ["Collides with Ann from 0:02.2 until 0:02.8."]
}

test "each press of the count goes to the next collision, and selects the move or else the actor" {
  set_time_limit(120s)

  // Ivy and Joe stand in the tree. Ann brushes the lamp and runs into Bob, who then hits the lamp.
  var scene = changing_places()
  scene.actors = staged(scene.actors + [actor("Ivy", 4400, 0), actor("Joe", 3600, 0)]).actors
  scene.scenery = [piece(:tree, 1000, 4000, 0), piece(:lamp, 400, 2000, 80)]
  scene.actors[0].opening.radius = 2700
  tab = open_scene(scene)
  for (clock, heading, lane) in [
    ("0:00.0", "Actor", "Ivy"),
    ("0:00.0", "Actor", "Joe"),
    ("0:00.5", "Ann walks", "Ann"),
    ("0:02.4", "Ann walks", "Ann"),
    ("0:04.6", "Bob walks", "Bob"),
    ("0:00.0", "Actor", "Ivy"),
  ] {
    tab.click("5 collisions")
    expect tab.texts(css(".clock, .inspector h2")) == [clock, heading]
    expect tab.count(css(".lane[data-name={lane}] [aria-pressed=true]")) == 1
  }
}

test "a collision that begins as a walk ends leads to that walk" {
  set_time_limit(120s)
  tab = open_scene(taking_a_seat(:bench, walk(2, 4, :stage, Spot.at(4494, 0))))
  tab.click("1 collision")
  expect tab.texts(css(".clock, .inspector h2")) == ["0:04.0", "Wyn walks"]
  expect tab.texts(css(".inspector .danger")) == ["Collides with Bench from 0:04.0 until the end."]
}

fn marks(tab: BrowserTab, name: Str) -> Text? {
  path = css(".lane[data-name={name}] .collision-marks path")
  if tab.count(path) == 0 { none } else { tab.attribute(path, "d") }
}

// Ann runs into Bob, and the lamp into Hal. Sam sits on the bench, and Tom stands in it.
fn busy_stage() -> Scene {
  lamp = lamp_comes_round()
  others = [Actor { ..actor("Sam", 6000, 85), means_contact: true }, actor("Tom", 6000, 95)]
  staged(
    changing_places().actors + lamp.actors + others,
    scenery: [piece(:bench, 1400, 6000, 90)] + lamp.scenery,
    revolve: lamp.revolve,
  )
}

test "each collision is marked in the lane of each actor in it, and a meant contact isn't" {
  set_time_limit(120s)
  tab = open_scene(busy_stage())
  expect marks(tab, "Ann") == "M220 0H281" and marks(tab, "Bob") == "M220 0H281"
  expect marks(tab, "Hal") == "M469 0H532M2269 0H2332"
  expect marks(tab, "Tom") == "M0 0H4000" and marks(tab, "Sam") is none
  expect tab.attribute(css(".lane[data-name=Tom] .collision-marks"), "viewBox") == "0 -1 4000 2"
}

test "both parties stand out on both plans while the playhead is in their collision" {
  set_time_limit(120s)
  tab = open_scene(busy_stage())
  for (tick, names) in [
    (210, "Bench Tom"),
    (220, "Bench Ann Bob Tom"),
    (290, "Bench Tom"),
    (500, "Bench Lamp Hal Tom"),
  ] {
    tab.type("Time", "{tick}")
    for plan in [".from-stage", ".from-disk"] {
      lit = ["Bench", "Lamp", "Ann", "Bob", "Hal", "Sam", "Tom"].filter(
        it => tab.count(css("{plan} .colliding[data-name={it}]")) == 1
      )
      expect lit.join(" ") == names
    }
  }
}

test "Help explains collisions and meant contacts" {
  tab = test_tabs.open_tab("/")
  tab.click("Help")
  for words in ["by more than 5 mm is a collision", "Sits or embraces here", "Find a clear start"] {
    expect tab.has_text(css(".help"), words)
  }
}

test "the collisions follow the scenery and the cast as they're deleted and brought back" {
  set_time_limit(120s)
  tab = open_scene(busy_stage())
  for (target, left) in [("Edit Bench", "3 collisions"), ("Edit Ann", "2 collisions")] {
    tab.click(target)
    tab.click("Delete")
    expect counts(tab) == [left, "No flagged steps"]
  }

  hits: List<Text> = [
    "Collides with Lamp from 0:04.7 until 0:05.3.",
    "Collides with Lamp from 0:22.7 until 0:23.3.",
  ]
  expect named(tab, "Hal's move 1") == hits
  for _ in 0..2 { tab.click("Undo") }
  expect named(tab, "Hal's move 1") == hits and rows(tab, :contacts).size == 5

  // Another tab takes away all that the open settings name.
  tab.store(:local, "scene", json.encode(side_by_side(1500)))
  expect becomes_true(5s, () => counts(tab) == ["No flagged steps"])
}
