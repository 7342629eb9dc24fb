import test_tabs { css, wait }
import ./rehearsal { drill, open_scene, place }

with test_tabs

test "the scene plays to its end, stops there, and plays again from the start" {
  tab = open_scene(drill())
  tab.set_frame_rate(4)
  expect place(tab, "Sam") == "translate(0 100)"
  tab.click("2×")
  tab.click("Play")
  wait(14s)
  expect tab.is_visible("Pause")
  wait(2s)
  expect tab.texts(css(".clock")) == ["0:30.0"]
  expect place(tab, "Sam") == "translate(-100 0)"
  expect place(tab, "Sam", frame: "disk") == "translate(0 100)"
  tab.click("Play")
  tab.click("Pause")
  wait(5s)
  expect tab.texts(css(".clock")) == ["0:00.0"]
}
