// A start that's typed in can take a cue past others in its lane.
import test_tabs { BrowserTab, css }
import ./rules/scene { Scene }
import ./rules/schedule { Schedule }
import ./testing/builders { hold, steady, turning }
import ./testing/page_steps { enter, open_scene, seek }
import ./testing/scenes { drill }

with test_tabs

// The ring's new turn goes from 20 s to 1 s, which is before the one that it had.
fn typing_an_earlier_start() -> BrowserTab {
  tab = open_scene(drill())
  seek(tab, 20)
  tab.click("Add a turn of the ring")
  tab.type("Starts at", "1")
  tab
}

test "Tab goes on to the next field, where Backspace deletes no cue" {
  tab = typing_an_earlier_start()
  for key in ["tab", "backspace"] { tab.press(key) }
  expect tab.texts(css(".lane.ring .block")) == ["Q2 ↻ 90°", "Q3 ↺ 90°"]
  expect tab.is_focused("Lasts")
}

test "a click that ends the entry selects the cue that was clicked" {
  tab = typing_an_earlier_start()
  tab.click("Edit Q2")
  expect tab.texts(css(".block[aria-pressed=true]")) == ["Q3 ↺ 90°"]
}

test "a cue that's dragged past another keeps the focus" {
  tab = typing_an_earlier_start()
  tab.press("enter")
  tab.point_at("Edit Q2", 10.0, 10.0)
  tab.pointer_down()
  for pixels in [200.0, 400.0] { tab.point_at(css(".lane.ring .track"), pixels, 20.0) }
  tab.pointer_up()
  expect tab.texts(css(".lane.ring .block")) == ["Q2 ↺ 90°", "Q3 ↻ 90°"]
  expect tab.is_focused("Edit Q3")
}

// A cue is known here by its length, which is 2, 3 or 4 s. Any of them fits in any gap.
fn three_in_each_lane() -> Scene {
  times = [(5, 7), (12, 15), (19, 23)]
  var scene = Scene { ..drill(), revolve: turning(ring: times.map(it => steady(it.0, it.1, 9))) }
  scene.actors[0].moves = Schedule.in_order(times.map(it => hold(it.0, it.1, :stage)))
  scene
}

test "wherever a cue is sent, the focus and the pointer stay with what they were on" {
  set_time_limit(180s)
  tab = open_scene(three_in_each_lane())
  label = each("Edit Q", "Edit Sam's move ")
  for sent in 1..=3 {
    for start in ["0", "8", "15", "24"] {
      tab.click("{label}{sent}")
      enter(tab, "Starts at", start)
      expect tab.is_focused("Starts at") and tab.value("Lasts") == "{sent + 1}"
      tab.click("Undo")

      clicked = sent % 3 + 1
      tab.type("Starts at", start)
      tab.click("{label}{clicked}")
      expect tab.value("Lasts") == "{clicked + 1}"
      tab.click("Undo")
    }
  }
}
