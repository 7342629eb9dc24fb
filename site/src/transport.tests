// The bar above the timeline, with its cue lights and its counts.
import test_tabs { BrowserTab, css, open_tab, wait }
import ./rules/examples
import ./rules/spot { Spot }
import ./testing/builders { actor, hold, piece, staged, steady, turning, walk }
import ./testing/page_steps { open_scene, seek }

with test_tabs

test "the cue lights count down to each turn" {
  tab = open_tab("/")
  seek(tab, 3)
  expect tab.texts(css(".cue-light")) == ["Q1 ring: go", "Q2 disk: stand by, 3"]
  seek(tab, 11)
  expect tab.texts(css(".cue-light")) == ["Q1 ring: slow down", "Q2 disk: go"]
  seek(tab, 30)
  expect tab.count(css(".cue-light")) == 0
}

// Presses a count, and gives the playhead's time and the actor who's then selected.
fn visit(tab: BrowserTab, count: Str) -> Text {
  tab.click(count)
  name = tab.attribute(css(".lane.actor:has([aria-pressed=true])"), "data-name") else "nobody"
  "{tab.texts(css(".clock"))[0]} {name}"
}

test "with nothing selected, the flags' count passes over the first actor's flag at the playhead" {
  set_time_limit(120s)
  cast = [
    actor("Ann", 6000, 0, [walk(2, 4, :stage, Spot.at(4000, 0))]),
    actor("Bob", 6000, 90, [walk(2, 4, :stage, Spot.at(4000, 90))]),
  ]
  tab = open_scene(staged(cast, revolve: turning(ring: [steady(0, 10, 180)])))
  seek(tab, 3)
  for name in ["Bob", "Ann"] {
    expect visit(tab, "2 flagged steps") == "0:03.0 {name}" and tab.is_visible("{name} walks")
  }
}

test "with a move selected, the warnings' count still visits its actor's warning at the playhead" {
  set_time_limit(120s)
  cast = [actor("Ann", 3000, 0, [hold(2, 4, :disk)]), actor("Bob", 3000, 180)]
  tab = open_scene(staged(cast, revolve: turning(disk: [steady(0, 10, 180)])))
  tab.click("Edit Ann's move 1")
  for name in ["Ann", "Bob"] {
    expect visit(tab, "2 standing warnings") == "0:00.0 {name}" and tab.value("Name") == name
  }
}

test "with a move selected, the collisions' count passes over its actor's collision at the playhead" {
  set_time_limit(120s)
  cast = [actor("Ann", 800, 0, [hold(2, 4, :disk)]), actor("Bob", 800, 180)]
  tab = open_scene(staged(cast, scenery: [piece(:table, 2000, 0, 0)]))
  tab.click("Edit Ann's move 1")
  for name in ["Bob", "Ann"] {
    expect visit(tab, "2 collisions") == "0:00.0 {name}" and tab.value("Name") == name
  }
}

test "a count, a time on a sheet and a new scene each pause the playing, but a doorway's bar doesn't" {
  set_time_limit(120s)
  tab = open_scene(examples.night_visitor())
  tab.set_frame_rate(4)
  for (target, clock) in [("1 flagged step", "0:20.3"), ("Show 0:06.0", "0:06.0")] {
    tab.click("Play")
    wait(1s)
    tab.click(target)
    wait(1s)
    expect tab.texts(css(".play, .clock")) == ["Play", clock]
  }

  tab.click("Play")
  tab.click(css(".lane.doorways .window:first-child"))
  wait(1s)
  expect tab.is_visible("Pause")
  tab.click("New")
  tab.click("An empty stage")
  wait(1s)
  expect tab.texts(css(".play, .clock")) == ["Play", "0:00.0"]
}
