import test_tabs { css }
import ./rules/examples
import ./testing/page_steps { counts, enter, open_scene, rows }
import ./testing/scenes { lamp_comes_round, lamp_in_the_way, walk_through }

with test_tabs

const button = "Find a clear start"

test "a walk that has a collision but no flag is given a start that's clear" {
  set_time_limit(120s)
  tab = open_scene(lamp_in_the_way())
  expect rows(tab, :contacts) == ["0:09.5 0:10.5 Wyn Lamp Collision"]
    and tab.is_visible("No flagged steps")
  tab.click("1 collision")
  tab.click(button)
  expect tab.has_text(css(".toasts"), "Wyn now sets off at 0:10.0.")
  expect counts(tab) == ["No flagged steps"] and not tab.is_visible(button)
}

test "no start will take a walk through a wall, so nothing changes" {
  set_time_limit(120s)
  tab = open_scene(walk_through(:wall, 1000))
  tab.click("1 collision")
  tab.click(button)
  expect tab.has_text(css(".toasts"), "No free start was found") and tab.is_disabled("Undo")
}

test "a hold that has a collision isn't offered a start" {
  tab = open_scene(lamp_comes_round())
  tab.click("2 collisions")
  expect tab.is_visible("Hal holds") and not tab.is_visible(button)
}

test "Cleo is no longer sent into the wall and Ben" {
  set_time_limit(120s)
  tab = open_scene(examples.night_visitor())
  expect counts(tab) == ["1 flagged step"]
  tab.click("1 flagged step")
  tab.click(button)
  expect tab.value("Starts at") == "34" and counts(tab) == ["No flagged steps"]
  enter(tab, "Starts at", "26")
  expect rows(tab, :contacts)
    == ["0:30.0 0:30.1 Cleo Right wall Collision", "0:30.6 0:39.4 Ben Cleo Collision"]
}
