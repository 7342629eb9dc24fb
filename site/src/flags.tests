import test_tabs { css, role }
import ./rules/scene { Actor, Scene }
import ./rules/schedule { Cue, Schedule }
import ./rules/spot { Spot }
import ./testing/builders { solo, steady, turning, walk }
import ./testing/page_steps { open_scene, rows }
import ./testing/scenes { drill, onto_the_ring }

with test_tabs

test "a step lasts for 25 hundredths on each side of the one in which it crosses" {
  set_time_limit(120s)
  (start, verdict) = each(
    (1124, "1.58 m/s Over the limit"),
    (1125, "0.00 m/s Within the limit"),
    (75, "1.58 m/s Over the limit"),
    (74, "0.00 m/s Within the limit"),
  )
  revolve = turning(ring: [Cue { ..steady(0, 10, 180), start }])
  expect rows(open_scene(solo(revolve, [onto_the_ring(10, 12)])), :steps)
    == ["0:11.0 Wyn stage → ring {verdict}"]
}

test "a step during a gentle start has the speed that its edge reaches before it's over" {
  var turn = steady(0, 10, 180)
  turn.what.ease_in = 400
  tab = open_scene(solo(turning(ring: [turn]), [onto_the_ring(0, 2)]))
  expect rows(tab, :steps) == ["0:01.0 Wyn stage → ring 0.62 m/s Over the limit"]
  expect tab.has_text(css(".sheet-steps .note"), "A step takes about half a second")
}

test "flags at the same moment are visited in turn" {
  var scene = drill()
  scene.actors.push(Actor { ..scene.actors[2], name: "Twin" })
  tab = open_scene(scene)
  for name in ["Wyn", "Twin", "Wyn"] {
    tab.click("2 flagged steps")
    expect tab.is_visible("{name} walks")
  }
}

// Wyn walks out again from 18 s, and Sam steps off the disk at 8 s and off the ring at 10 s.
fn busy_drill() -> Scene {
  var scene = Scene { ..drill(), limit: 80 }
  _ = scene.actors[2].moves.add(walk(18, 22, :disk, Spot.at(6000, 108)))
  _ = scene.actors[0].moves.add(walk(6, 11, :disk, Spot.at(6000, 0)))
  scene
}

test "each flag is on the sheet, the timeline and the plan, and in its own move's settings" {
  // The disk's edge moves at 0.942 m/s, and the ring adds 0.471 to that. Its own moves at 0.785.
  tab = open_scene(busy_drill())
  expect rows(tab, :steps) == [
    "0:08.0 Sam disk → ring 1.42 m/s Over the limit",
    "0:10.0 Sam ring → stage 0.79 m/s Within the limit",
    "0:11.0 Wyn stage → ring 0.79 m/s Within the limit",
    "0:13.0 Wyn ring → disk 1.42 m/s Over the limit",
    "0:19.0 Wyn disk → ring 0.95 m/s Over the limit",
    "0:21.0 Wyn ring → stage 0.00 m/s Within the limit",
  ]
  for (name, count) in [("Sam", 1), ("Hal", 0), ("Wyn", 2)] {
    expect tab.count(css(".lane[data-name='{name}'] .flagged")) == count
    expect tab.count(css(".from-stage .paths[data-name='{name}'] .flag")) == count
  }

  for (start, note) in [
    ("6", "At 0:08.0, the step onto the ring is over an edge moving at 1.42 m/s."),
    ("10", "At 0:13.0, the step onto the disk is over an edge moving at 1.42 m/s."),
    ("18", "At 0:19.0, the step onto the ring is over an edge moving at 0.95 m/s."),
  ] {
    tab.click("3 flagged steps")
    expect tab.value("Starts at") == start and tab.texts(css(".inspector .danger")) == [note]
  }
}

test "the layout for printing draws every flag, though the screen only draws the rows in view" {
  set_time_limit(120s)
  var scene = Scene { ..drill(), revolve: turning(ring: [steady(0, 120, 1440)]) }
  scene.actors[0].moves = Schedule.in_order(
    List.filled_by(
      120,
      i => walk(i, i + 1, :ring, Spot.at(if i % 2 == 0 { 4000 } else { 2000 }, 0)),
    )
  )
  scene.actors.truncate(1)
  scene.limit = 50
  tab = open_scene(scene)
  tab.click(role(:tab, "Steps across edges"))
  expect 0 < tab.count(css(".sheet-steps .badge")) < 120
  tab.set_printing(true)
  expect tab.texts(css(".sheet-steps .badge")) == List.filled(120, "Over the limit")
}
