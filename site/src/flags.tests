import test_tabs { css }
import ./rehearsal { drill, open_scene, seek }
import ./rules/samples { steady, turning }
import ./rules/scene { Actor, Scene }

with test_tabs

test "a flag leads to its walk, which can be moved to the nearest time that's clear" {
  tab = open_scene(drill())
  tab.click("1 flagged step")
  expect tab.texts(css(".clock")) == ["0:13.0"] and tab.is_visible("Wyn walks")

  // She reaches the disk 3 s after she sets off, and the ring stops adding to its edge at 15 s.
  tab.click("Find a start with no flags")
  expect tab.value("Starts at") == "12.5" and tab.is_visible("No flagged steps")
}

test "a walk stays where it is if no time is clear" {
  tab = open_scene(Scene { ..drill(), revolve: turning(ring: [steady(0, 100, 3600)]) })
  tab.click("2 flagged steps")
  tab.click("Find a start with no flags")
  expect tab.has_text(css(".toasts"), "No free start was found") and tab.is_disabled("Undo")
}

test "flags at the same moment are visited in turn" {
  var scene = drill()
  scene.actors.push(Actor { ..scene.actors[2], name: "Twin" })
  tab = open_scene(scene)
  for name in ["Wyn", "Twin", "Wyn"] {
    tab.click("2 flagged steps")
    expect tab.is_visible("{name} walks")
  }
}

test "the cue lights count down to each turn" {
  tab = test_tabs.open_tab("/")
  seek(tab, 3)
  expect tab.texts(css(".cue-light")) == ["Q1 ring: go", "Q2 disk: stand by, 3"]
  seek(tab, 11)
  expect tab.texts(css(".cue-light")) == ["Q1 ring: slow down", "Q2 disk: go"]
  seek(tab, 30)
  expect tab.count(css(".cue-light")) == 0
}
