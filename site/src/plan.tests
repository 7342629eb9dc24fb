import test_tabs { BrowserTab, css }
import ./testing/builders { piece, staged }
import ./testing/page_steps { open_scene, place, seek }
import ./testing/scenes { drill }

with test_tabs

// The points are in centimeters from the center of the plan.
fn drag(tab: BrowserTab, frame: Str, from: (F64, F64), to: (F64, F64)) {
  tab.point_at(css(".from-{frame}"), from.0, from.1)
  tab.pointer_down()
  tab.point_at(css(".from-{frame}"), to.0, to.1)
  tab.pointer_up()
}

fn door(tab: BrowserTab) -> Text? {
  tab.attribute(css(".from-stage .piece[data-name=Door]"), "transform")
}

test "scenery that's dragged onto the ring in mid-turn stays under the pointer, and then rides the ring" {
  tab = open_scene(drill())
  seek(tab, 10)
  drag(tab, "stage", (-200.0, 0.0), (0.0, 400.0))
  expect door(tab) == "rotate(0) translate(0 400) rotate(0)"
  expect tab.value("Bearing") == "45"
  seek(tab, 20)
  expect door(tab) == "rotate(315) translate(0 400) rotate(0)"
  tab.click("Undo")
  expect door(tab) == "rotate(270) translate(0 200) rotate(0)" and tab.is_disabled("Undo")
}

test "a new walk is aimed by dragging its mark, in the plan that rides the disk" {
  tab = open_scene(drill())
  seek(tab, 2)
  tab.click("Add a walk for Sam")
  drag(tab, "disk", (0.0, -150.0), (250.0, 0.0))
  seek(tab, 5)
  expect place(tab, "Sam") == "translate(0 250)"
}

test "an actor can't be dragged off the stage, and a click moves nothing" {
  tab = open_scene(drill())
  drag(tab, "stage", (10.0, 110.0), (12.0, 110.0))
  expect tab.value("Name") == "Sam" and tab.is_disabled("Undo")
  drag(tab, "stage", (0.0, 100.0), (900.0, 0.0))
  expect place(tab, "Sam") == "translate(650 0)"
}

test "a second finger doesn't take over a drag" {
  tab = open_scene(drill())
  plan = css(".from-stage")
  tab.finger_down(plan, 0.0, 100.0)
  tab.finger_move(plan, 0.0, -100.0)
  tab.finger_down(plan, 200.0, 0.0, finger: 2)
  tab.finger_move(plan, 400.0, 0.0, finger: 2)
  tab.finger_up(finger: 2)
  tab.finger_up()
  expect place(tab, "Sam") == "translate(0 -100)"
  expect door(tab) == "rotate(270) translate(0 200) rotate(0)"
}

test "a doorway of 1 m has a halo of 1.44 m by 0.64 m" {
  tab = open_scene(staged([], scenery: [piece(:doorway, 1000, 2000, 0)]))
  sizes = ["width", "height"].map(it => tab.attribute(css(".from-stage .piece .halo"), it) else "")
  expect sizes == ["144", "64"]
}

test "a piece that's dropped near the center goes to it, and otherwise to the nearest 5 cm" {
  set_time_limit(120s)
  (dropped_at, from_center) = each((12.0, "0"), (18.0, "0.2"))
  tab = open_scene(staged([], scenery: [piece(:doorway, 1000, 2000, 0)]))
  drag(tab, "stage", (0.0, 200.0), (0.0, dropped_at))
  expect tab.value("From center") == from_center
}
