import json
import test_tabs { BrowserTab, css }
import ./testing/builders { steady }
import ./testing/page_steps { enter, open_scene, place, seek }
import ./testing/scenes { drill }

with test_tabs

// Moves the pointer to a time on a lane, in a scene of 30 s.
fn point_at_time(tab: BrowserTab, lane: Str, seconds: F64) {
  track = css(".lane{lane} .track")
  tab.point_at(track, tab.bounding_box(track).width * seconds / 30.0, 20.0)
}

fn ring_angle_at(tab: BrowserTab, seconds: Int) -> Text {
  seek(tab, seconds)
  tab.texts(css(".lane.ring .reading"))[0]
}

test "each lane shows its cues, and its angle or pace at the playhead" {
  tab = open_scene(drill())
  expect tab.texts(css(".block")) == ["Q1 ↻ 450°", "Q2 ↺ 90°", "Look still", "Walk (view)"]
  seek(tab, 8)
  expect tab.texts(css(".reading")) == ["↻ 144°", "↺ 27°", "0.00 m/s", "0.63 m/s", "0.00 m/s"]
  expect place(tab, "Hal") == "translate(0 -200)"
  expect tab.attribute(css(".from-stage .arrow"), "transform") == "rotate(90)"
  seek(tab, 26)
  expect tab.texts(css(".reading"))[0] == "↻ 450°"
  expect tab.count(css(".step")) == 2 and tab.count(css(".step.flagged")) == 1
}

test "a doorway's bar goes to the moment when light shines through" {
  tab = open_scene(drill())
  expect tab.count(css(".from-stage .beam")) == 0
  tab.click("Door and the audience at 0:05.0")
  expect tab.attribute(css(".from-stage .beam"), "d") == "M0 200L0 650"
}

test "adding twice puts one turn after the other, and each can be undone" {
  tab = open_scene(drill())
  seek(tab, 8)
  for _ in 0..2 { tab.click("Add a turn of the ring") }
  expect [15, 23, 31].map(it => ring_angle_at(tab, it)) == ["↺ 90°", "0°", "↻ 90°"]
  for _ in 0..2 { tab.click("Undo") }
  expect tab.is_disabled("Undo") and tab.texts(css(".clock")) == ["0:30.0"]
  tab.click("Redo")
  tab.reload()
  expect tab.texts(css(".lane.ring .block")) == ["Q2 ↺ 90°", "Q3 ↻ 90°"]
}

test "a cue is dragged to a new time, and stretched by its end, in one step each" {
  tab = open_scene(drill())
  point_at_time(tab, ".ring", 10.0)
  tab.pointer_down()
  for seconds in [12.0, 20.0, 15.0] { point_at_time(tab, ".ring", seconds) }
  tab.pointer_up()
  expect ring_angle_at(tab, 15) == "↺ 45°"

  point_at_time(tab, ".ring", 19.9)
  tab.pointer_down()
  point_at_time(tab, ".ring", 24.9)
  tab.pointer_up()
  expect ring_angle_at(tab, 15) == "↺ 30°"
  for _ in 0..2 { tab.click("Undo") }
  expect ring_angle_at(tab, 15) == "↺ 90°" and tab.is_disabled("Undo")
}

test "a drag that the browser interrupts changes nothing" {
  tab = open_scene(drill())
  seek(tab, 15)
  tab.finger_down("Edit Q2", 20.0, 10.0)
  tab.finger_move("Edit Q2", 120.0, 10.0)
  expect tab.texts(css(".lane.ring .reading")) != ["↺ 90°"]
  tab.cancel_touch()
  expect tab.texts(css(".lane.ring .reading")) == ["↺ 90°"] and tab.is_disabled("Undo")
}

// Where something is along the timeline, in seconds.
fn span_of(tab: BrowserTab, target: Str) -> (F64, F64) {
  (track, box) = (tab.bounding_box(css(".ruler .track")), tab.bounding_box(target))
  ((box.x - track.x) * 30.0 / track.width, (box.x + box.width - track.x) * 30.0 / track.width)
}

test "moves, flags, doorways and the playhead are drawn at their times" {
  tab = open_scene(drill())
  seek(tab, 21)
  for (target, middle) in [
    (css(".lane[data-name=Hal] .block"), 7.5),
    (css(".step.flagged"), 13.0),
    (css(".window:first-child"), 5.0),
    (css(".playhead"), 21.0),
  ] {
    (from, until) = span_of(tab, target)
    expect ((from + until) / 2.0).is_near(middle, 0.05)
  }

  // Hal's 0.63 m/s is three tenths of the way to a run.
  graph = tab.attribute(css(".lane[data-name=Hal] .block path"), "d") else ""
  expect graph.starts_with("M0 0L0 -30L") and graph.ends_with("L99.8 -30L100 0")
}

test "adding a turn leaves the playhead where a deletion brought it" {
  tab = open_scene(drill())
  seek(tab, 30)
  tab.click("Add a turn of the ring")
  seek(tab, 38)
  tab.click("Delete")
  expect tab.texts(css(".clock")) == ["0:30.0"]
  tab.click("Add a turn of the disk")
  expect tab.texts(css(".clock")) == ["0:30.0"]
}

test "however the scene shrinks and grows again, the playhead only moves to stay inside it" {
  set_time_limit(120s)
  tab = open_scene(drill())
  var longer = drill()
  _ = longer.revolve.ring_turns.add(steady(50, 58, 90))
  for way in ["undo", "retime", "another tab"] {
    tab.store(:local, "scene", json.encode(if way == "undo" { drill() } else { longer }))
    tab.click("Edit Q2")
    if way == "undo" { enter(tab, "Lasts", "53") }
    if way == "retime" { tab.click("Edit Q3") }
    seek(tab, 55)
    for (is_long, length) in [(false, "3000"), (true, "6000")] {
      match way {
        "undo" => tab.click(if is_long { "Redo" } else { "Undo" })
        "retime" => enter(tab, "Starts at", if is_long { "50" } else { "20" })
        else => tab.store(:local, "scene", json.encode(if is_long { longer } else { drill() }))
      }

      expect tab.attribute("Time", "max") == length and tab.texts(css(".clock")) == ["0:30.0"]
    }
  }
}
