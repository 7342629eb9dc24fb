import test_tabs { BrowserTab, becomes_true, css, open_tab, role }
import ./rules/scene { Scene }
import ./testing/builders { steady, turning }
import ./testing/page_steps { open_scene, place }
import ./testing/scenes { drill }

with test_tabs

test "a cue is nudged, deleted and brought back by the keys" {
  tab = open_scene(drill())
  tab.press_in("Edit Q2", "enter")
  for key in ["]", "]", "]", "["] { tab.press(key) }
  expect tab.value("Starts at") == "5.2"
  tab.press(each("delete", "backspace"))
  expect not tab.is_visible("Edit Q2")
  tab.press("ctrl+z")
  expect tab.is_visible("Edit Q2")
}

test "a field and a button keep their own keys" {
  tab = open_scene(drill())
  tab.press("right")
  tab.press_in("Edit Sam", "space")
  for key in ["delete", "left", "0"] { tab.press_in("Name", key) }
  expect tab.is_visible("Edit Sam") and tab.is_visible("Play")
  expect tab.texts(css(".clock")) == ["0:01.0"]
  tab.press_in("Time", "space")
  expect tab.is_visible("Pause")
}

test "the time's slider keeps the arrow keys as a field does, but doesn't stop a finger's drag" {
  tab = open_scene(drill())
  tab.press_in("Time", "right")
  expect tab.texts(css(".clock")) == ["0:00.1"]
  tab.press("left")
  tab.finger_down(css(".from-stage"), 0.0, 100.0)
  tab.finger_move(css(".from-stage"), 0.0, -100.0)
  tab.finger_up()
  expect place(tab, "Sam") == "translate(0 -100)"
}

test "Escape puts back what's being dragged, for good" {
  tab = open_scene(drill())
  plan = css(".from-stage")
  tab.point_at(plan, 0.0, 100.0)
  tab.pointer_down()
  tab.point_at(plan, 0.0, -100.0)
  expect place(tab, "Sam") == "translate(0 -100)"
  tab.press("escape")
  tab.point_at(plan, 0.0, -200.0)
  tab.pointer_up()
  expect place(tab, "Sam") == "translate(0 100)" and tab.is_disabled("Undo")
}

test "the help lists the keys" {
  tab = open_scene(drill())
  tab.click("Help")
  expect tab.is_visible("Play or pause")
  tab.click("Close")
  expect not tab.is_visible("Play or pause")
}

fn right_edge(tab: BrowserTab, selector: Str) -> F64 {
  box = tab.bounding_box(css(selector))
  box.x + box.width
}

test "the arrow keys bring the last column of a sheet into a narrow window" {
  tab = open_tab("/")
  tab.resize(780, 800)
  tab.click(role(:tab, "Walking speeds"))
  expect right_edge(tab, ".sheet-walks th:last-child") > 780.0
  tab.focus(css(".sheet-walks .rows"))
  for _ in 0..6 { tab.press("right") }
  expect becomes_true(2s, () => right_edge(tab, ".sheet-walks th:last-child") <= 780.0)
}

fn is_within(tab: BrowserTab, part: Str, whole: Str) -> Bool {
  tab.bounding_box(css(whole)).x - 1.0 <= tab.bounding_box(css(part)).x
    and right_edge(tab, part) <= right_edge(tab, whole) + 1.0
}

test "the arrow keys reach both ends of all that scrolls sideways, and skip where it fits" {
  set_time_limit(120s)
  turns = [steady(0, 3, 90), steady(3, 9, 90)]
  tab = open_scene(Scene { ..drill(), revolve: turning(disk: turns, ring: turns) })
  tab.click(role(:tab, "Walking speeds"))
  for (width, box, parts, control) in [
    (390, ".lights", ".cue-light", ".lights"),
    (700, ".previews", ".preview", ".previews button:last-child"),
    (780, ".sheet-walks .rows", ".sheet-walks th", ".sheet-walks .rows"),
    (780, ".sheet-walks .rows", ".sheet-walks th", ".sheet-walks [aria-label='Show 0:05.0']"),
  ] {
    tab.resize(width, 800)
    tab.focus(css(control))
    expect not is_within(tab, "{parts}:last-child", box)
    for (key, end) in [("right", "last"), ("left", "first")] {
      for _ in 0..8 { tab.press(key) }
      expect becomes_true(2s, () => is_within(tab, "{parts}:{end}-child", box))
      expect tab.texts(css(".clock")) == ["0:00.0"]
    }
  }

  tab.resize(1440, 1000)
  tab.press("right")
  tab.press_in("Ride the ring", "right")
  expect tab.texts(css(".clock")) == ["0:02.0"]
}
