// The button “Find a clear start”. rules/retiming.tests has the search behind it.
import test_tabs { css }
import ./rules/examples
import ./rules/scene { Scene }
import ./rules/spot { Spot }
import ./testing/builders { solo, steady, turning, walk }
import ./testing/page_steps { counts, enter, open_scene, rows }
import ./testing/scenes { drill, lamp_comes_round, lamp_in_the_way, onto_the_ring, walk_through }

with test_tabs

const button = "Find a clear start"

test "a flag leads to its walk, which can be moved to the nearest time that's clear" {
  tab = open_scene(drill())
  tab.click("1 flagged step")
  expect tab.texts(css(".clock")) == ["0:13.0"] and tab.is_visible("Wyn walks")

  // She reaches the disk 3 s after she sets off, and the ring stops adding to its edge at 15 s. But
  // setting off at 12.5 s, she would meet one of the gate's posts.
  tab.click(button)
  expect tab.value("Starts at") == "13" and tab.is_visible("No flagged steps")
}

test "a walk stays where it is if no time is clear" {
  tab = open_scene(Scene { ..drill(), revolve: turning(ring: [steady(0, 100, 3600)]) })
  tab.click("2 flagged steps")
  tab.click(button)
  expect tab.has_text(css(".toasts"), "No free start was found") and tab.is_disabled("Undo")
}

test "a step onto a floor that's just starting is flagged, and isn't offered as a start" {
  tab = open_scene(solo(turning(ring: [steady(2, 40, 720)]), [onto_the_ring(3, 5)]))
  tab.click("1 flagged step")
  tab.click(button)
  expect tab.value("Starts at") == "0.5" and tab.is_visible("No flagged steps")
  enter(tab, "Starts at", "1")
  expect rows(tab, :steps) == ["0:02.0 Wyn stage → ring 1.66 m/s Over the limit"]
  expect tab.texts(css(".inspector .danger"))
    == ["At 0:02.0, the step onto the ring is over an edge moving at 1.66 m/s."]
}

test "the search passes over a start that would make the walk too fast" {
  revolve = turning(ring: [steady(14, 18, 360), steady(18, 26, 80)])
  tab = open_scene(solo(revolve, [onto_the_ring(17, 21)]))
  tab.click("1 flagged step")
  tab.click(button)
  expect tab.value("Starts at") == "10"
  expect tab.has_text(css(".result"), "Stroll: up to 0.50 m/s")
}

test "the search passes over a start that would make the next walk too fast" {
  moves = [onto_the_ring(9, 11), walk(30, 31, :stage, Spot.at(4000, 90))]
  tab = open_scene(solo(turning(ring: [steady(0, 20, 180)]), moves))
  tab.click("1 flagged step")
  tab.click(button)
  expect tab.value("Starts at") == "9" and tab.is_disabled("Undo")
  expect tab.has_text(css(".toasts"), "No free start was found")
}

test "a start is found even if it leaves the actor standing on a moving edge" {
  moves = [walk(10, 12, :stage, Spot.at(4900, 0))]
  tab = open_scene(solo(turning(ring: [steady(11, 30, 342)]), moves))
  tab.click("1 flagged step")
  tab.click(button)
  expect tab.value("Starts at") == "8.5"
  expect rows(tab, :warnings) == ["0:11.0 0:30.0 Wyn the ring's edge 1.58 m/s"]
}

test "a walk that has a collision but no flag is given a start that's clear" {
  set_time_limit(120s)
  tab = open_scene(lamp_in_the_way())
  expect rows(tab, :contacts) == ["0:09.5 0:10.5 Wyn Lamp Collision"]
    and tab.is_visible("No flagged steps")
  tab.click("1 collision")
  tab.click(button)
  expect tab.has_text(css(".toasts"), "Wyn now sets off at 0:10.0.")
  expect counts(tab) == ["No flagged steps"] and not tab.is_visible(button)
}

test "no start will take a walk through a wall, so nothing changes" {
  set_time_limit(120s)
  tab = open_scene(walk_through(:wall, 1000))
  tab.click("1 collision")
  tab.click(button)
  expect tab.has_text(css(".toasts"), "No free start was found") and tab.is_disabled("Undo")
}

test "a hold that has a collision isn't offered a start" {
  tab = open_scene(lamp_comes_round())
  tab.click("2 collisions")
  expect tab.is_visible("Hal holds") and not tab.is_visible(button)
}

test "Cleo is no longer sent into the wall and Ben" {
  set_time_limit(120s)
  tab = open_scene(examples.night_visitor())
  expect counts(tab) == ["1 flagged step"]
  tab.click("1 flagged step")
  tab.click(button)
  expect tab.value("Starts at") == "34" and counts(tab) == ["No flagged steps"]
  enter(tab, "Starts at", "26")
  expect rows(tab, :contacts)
    == ["0:30.0 0:30.1 Cleo Right wall Collision", "0:30.6 0:39.4 Ben Cleo Collision"]
}
