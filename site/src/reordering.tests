// A start that's typed in can take a cue past others in its lane.
import test_tabs { BrowserTab, css }
import ./rehearsal { drill, open_scene, seek }

with test_tabs

// The ring's new turn goes from 20 s to 1 s, which is before the one that it had.
fn typing_an_earlier_start() -> BrowserTab {
  tab = open_scene(drill())
  seek(tab, 20)
  tab.click("Add a turn of the ring")
  tab.type("Starts at", "1")
  tab
}

test "Tab goes on to the next field, where Backspace deletes no cue" {
  tab = typing_an_earlier_start()
  for key in ["tab", "backspace"] { tab.press(key) }
  expect tab.texts(css(".lane.ring .block")) == ["Q2 ↻ 90°", "Q3 ↺ 90°"]
  expect tab.is_focused("Lasts")
}

test "a click that ends the entry selects the cue that was clicked" {
  tab = typing_an_earlier_start()
  tab.click("Edit Q2")
  expect tab.texts(css(".block[aria-pressed=true]")) == ["Q3 ↺ 90°"]
}
