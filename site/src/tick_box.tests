import test_tabs { css }
import ./testing/page_steps { enter, open_scene, place }
import ./testing/scenes { drill }

with test_tabs

const box = "Sits or embraces here"

test "the box starts unticked, can be undone, and is saved" {
  set_time_limit(120s)
  owner = each("Edit Wyn", "Edit Wyn's move 1")
  tab = open_scene(drill())
  tab.click(owner)
  expect not tab.is_checked(box)
  tab.click(box)
  tab.click("Undo")
  expect not tab.is_checked(box)
  tab.click("Redo")
  expect tab.is_checked(box)
  tab.reload()
  for target in ["Edit Sam", "Edit Wyn", "Edit Wyn's move 1"] {
    tab.click(target)
    expect tab.is_checked(box) == (target == owner)
  }
}

test "a walk's box stays ticked through its other edits, and a hold has no box" {
  tab = open_scene(drill())
  tab.click("Edit Wyn's move 1")
  tab.click(box)
  tab.click("Fix to the disk")
  enter(tab, "Starts at", "3")
  enter(tab, "From center", "1")
  expect tab.is_checked(box)
  tab.click("Edit Hal's move 1")
  expect tab.is_visible("Hal holds") and not tab.is_visible(box)
}

test "a box that has the focus takes the space bar, and leaves the other keys and a finger alone" {
  tab = open_scene(drill())
  tab.click("Edit Sam")
  tab.press_in(box, "space")
  expect tab.is_checked(box) and tab.is_visible("Play")
  tab.press("right")
  expect tab.texts(css(".clock")) == ["0:01.0"]
  tab.press("0")
  tab.press("control+z")
  expect not tab.is_checked(box) and tab.is_focused(box)
  tab.finger_down(css(".from-stage"), 0.0, 100.0)
  tab.finger_move(css(".from-stage"), 0.0, -100.0)
  tab.finger_up()
  expect place(tab, "Sam") == "translate(0 -100)"
}
