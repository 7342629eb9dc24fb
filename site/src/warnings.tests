import test_tabs { css }
import ./rules/scene { Scene }
import ./rules/spot { Spot }
import ./testing/builders { actor, hold, solo, staged, steady, turning, walk }
import ./testing/page_steps { counts, enter, open_scene, rows, rows_drawn }

with test_tabs

// The disk turns 180° in the first 10 s. Hal opens near its edge, and holds for part of that time.
fn astride(radius: Int, ring_degrees: Int = -180) -> Scene {
  revolve = turning(disk: [steady(0, 10, 180)], ring: [steady(0, 10, ring_degrees)])
  staged([actor("Hal", radius, 0, [hold(2, 6, :stage)])], revolve: revolve)
}

test "someone who stands and holds on a moving edge gets one warning" {
  set_time_limit(120s)
  tab = open_scene(astride(each(3000, 2850, 3150)))
  expect rows(tab, :warnings) == ["0:00.0 0:10.0 Hal the disk's edge 1.89 m/s"]
  expect counts(tab) == ["1 standing warning", "No flagged steps"]
}

test "there's no warning farther from the edge, or if its two sides turn together" {
  set_time_limit(120s)
  tab = open_scene(each(astride(2800), astride(3200), astride(3000, ring_degrees: 180)))
  expect rows(tab, :warnings) == [] and counts(tab) == ["No flagged steps"]
}

test "the layout for printing draws every warning, whichever sheet is on the screen" {
  set_time_limit(120s)
  turns = List.filled_by(120, i => steady(2 * i, 2 * i + 1, 18))
  tab = open_scene(Scene { ..astride(3000), revolve: turning(disk: turns) })
  tab.set_printing(true)
  expect rows_drawn(tab, :warnings) == List.filled_by(120, i => {
    (minute, second) = (i / 30, 2 * i % 60)
    "{minute}:{second.zero_pad(2)}.0 {minute}:{(second + 1).zero_pad(2)}.0 Hal the disk's edge 0.95 m/s"
  })
}

test "someone who stops just short of a moving edge is warned from when they arrive" {
  tab = open_scene(solo(turning(ring: [steady(0, 10, 180)]), [
    walk(2, 4, :stage, Spot.at(5100, 0)),
  ]))
  expect rows(tab, :warnings) == ["0:04.0 0:10.0 Wyn the ring's edge 1.58 m/s"]
  expect tab.has_text(css(".sheet-steps"), "Nobody steps") and tab.is_visible("No flagged steps")
}

// Hal and Ivy are on the disk's edge as the scene opens, and Wyn steps just onto the ring at 3.8 s.
// The ring carries Ivy into Hal as he holds.
fn crowded() -> Scene {
  scene = astride(3000)
  others = [actor("Wyn", 6000, 0, [walk(2, 4, :stage, Spot.at(4900, 0))]), actor("Ivy", 3100, 90)]
  staged(scene.actors + others, revolve: scene.revolve)
}

test "each press of the count goes to the next warning, and selects its actor" {
  tab = open_scene(crowded())
  expect counts(tab) == ["3 standing warnings", "1 collision", "1 flagged step"]
  for (name, clock) in [
    ("Hal", "0:00.0"), ("Ivy", "0:00.0"), ("Wyn", "0:04.0"), ("Hal", "0:00.0"),
  ] {
    tab.click("3 standing warnings")
    expect tab.value("Name") == name and tab.texts(css(".clock")) == [clock]
  }
}

test "the warnings follow the limit, the size of the revolve and the cast" {
  tab = open_scene(crowded())
  for (limit, expected) in [
    ("1.57", "3 standing warnings, 1 collision, 1 flagged step"),
    ("1.58", "2 standing warnings, 1 collision, No flagged steps"),
    ("1.89", "1 collision, No flagged steps"),
    ("1.88", "2 standing warnings, 1 collision, No flagged steps"),
  ] {
    enter(tab, "Edge limit", limit)
    expect counts(tab).join(", ") == expected
  }

  enter(tab, "Disk diameter", "6.4")
  expect rows(tab, :warnings) == ["0:00.0 0:10.0 Ivy the disk's edge 2.02 m/s"]
  tab.click("1 standing warning")
  tab.click("Delete")
  expect rows(tab, :warnings) == [] and counts(tab) == ["No flagged steps"]
}
