import test_tabs { css }
import ./rules/scenery { Kind, Piece, narrowest }
import ./rules/spot { Spot }
import ./testing/page_steps { enter, open_scene, place, seek }
import ./testing/scenes { drill }

with test_tabs

test "a turn of more than a circle goes the whole way, in the direction that's chosen" {
  tab = open_scene(drill())
  tab.press_in("Edit Q1", "enter")
  enter(tab, "Turns by", "900")
  tab.click("Counterclockwise")
  expect tab.texts(css(".inspector .note"))
    == ["2 circles + 180°", "Top speed is 6.00 rpm, or 1.88 m/s at the rim."]
  seek(tab, 15)
  expect tab.texts(css(".lane.disk .reading")) == ["↺ 540°"]
  expect place(tab, "Sam") == "translate(0 -100)"
}

test "a gentle start begins slowly, and shrinks if the turn is too short for it" {
  tab = open_scene(drill())
  tab.press_in("Edit Q1", "enter")
  enter(tab, "Gentle start", "10")
  seek(tab, 4)
  expect tab.texts(css(".lane.disk .reading")) == ["↻ 18°"]
  expect tab.attribute(css(".lane.disk .block path"), "d") == "M0 0L40 -100L100 -100L100 0"
  enter(tab, "Gentle stop", "5")
  enter(tab, "Lasts", "6")
  expect tab.is_visible("The turn only has time for 4.0 s and 2.0 s of those.")
}

test "a number that's out of range, or missing, is turned down" {
  tab = open_scene(drill())
  tab.press_in("Edit Q1", "enter")
  enter(tab, "Turns by", "3601")
  expect tab.is_visible("“Turns by” takes a number from 1 to 3600.")
  enter(tab, "Lasts", "")
  enter(tab, "Starts at", "590")
  expect tab.is_visible("That would take the scene past ten minutes.")
  expect ["Turns by", "Lasts", "Starts at"].map(it => tab.value(it)) == ["450", "25", "0"]
  expect tab.is_disabled("Undo")
}

test "an entry that's left half made goes to its own cue, and not to the next one that's clicked" {
  tab = open_scene(drill())
  tab.click("Edit Q1")
  tab.type("Turns by", "30")
  if each(true, false) { tab.click("Edit Q2") } else { tab.tap("Edit Q2") }
  expect tab.texts(css(".block"))[..2] == ["Q1 ↻ 30°", "Q2 ↺ 90°"] and tab.value("Turns by") == "90"
}

test "the flags follow the limit, and the size of the revolve" {
  // The ring's edge is at 0.785 m/s as Wyn crosses it, and the disk's at 1.414.
  tab = open_scene(drill())
  for (limit, flags) in [("0.78", 2), ("0.79", 1), ("1.41", 1), ("1.42", 0)] {
    enter(tab, "Edge limit", limit)
    expect tab.count(css(".step.flagged")) == flags and tab.count(css(".from-disk .flag")) == flags
  }

  enter(tab, "Disk diameter", "6.2")
  expect tab.count(css(".step.flagged")) == 1
  enter(tab, "Ring diameter", "7")
  expect tab.is_visible("“Ring diameter” takes a number from 7.2 to 12.")
}

test "a new actor is named, placed on the ring, and made to look still" {
  tab = open_scene(drill())
  tab.click("Add an actor")
  enter(tab, "Name", "  ")
  expect tab.is_visible("“Name” takes from 1 to 40 characters.") and tab.value("Name") == "Actor 1"
  enter(tab, "Name", " Zoe ")
  enter(tab, "From center", "4")
  enter(tab, "Bearing", "-90")
  seek(tab, 15)
  expect place(tab, "Zoe") == "translate(0 -400)"
  seek(tab, 0)
  tab.click("Add a hold for Zoe")
  expect tab.texts(css(".result")) == ["Stroll: up to 0.63 m/s, on the ring."]
  seek(tab, 15)
  expect place(tab, "Zoe") == "translate(400 0)"
  tab.click("Fix to the ring")
  expect tab.texts(css(".result")) == ["No walking is needed."]
}

test "a walk says what it demands, and ends in the same place whatever it's fixed to" {
  tab = open_scene(drill())
  tab.press_in("Edit Wyn's move 1", "enter")
  expect tab.texts(css(".result, .danger")) == [
    "Walk: up to 1.37 m/s, on the disk.",
    "At 0:13.0, the step onto the disk is over an edge moving at 1.42 m/s.",
  ]
  tab.click("Fix to the disk")
  seek(tab, 14)
  expect place(tab, "Wyn") == "translate(0 200)" and tab.value("Bearing") == "108"
  tab.click("Delete")
  expect place(tab, "Wyn") == "translate(0 600)" and tab.count(css(".step")) == 0
}

test "scenery that stands across an edge gets a warning" {
  tab = open_scene(drill())
  tab.click("Add scenery")
  tab.click("Wall")
  expect tab.count(css(".inspector .warning")) == 0
  enter(tab, "Width", "3")
  enter(tab, "Swivel", "90")
  expect tab.is_visible("It stands across an edge, so a turn would drag it apart.")
}

test "a doorway is warned about, and outlined, just when a post is off its floor" {
  set_time_limit(120s)
  tab = open_scene(drill())
  tab.click("Edit Door")
  for (width, out, is_across) in [
    ("1", "2.75", false),
    ("1", "2.8", true),
    ("1", "2.85", true),
    ("1", "3.1", true),
    ("1", "3.15", false),
    ("1", "4.75", false),
    ("1", "4.85", true),
    ("2", "3.05", false),
    ("3", "2.9", true),
  ] {
    enter(tab, "Width", width)
    enter(tab, "From center", out)
    is_warned = tab.is_visible("It stands across an edge, so a turn would drag it apart.")
    expect "{width} m at {out} m: {is_warned}" == "{width} m at {out} m: {is_across}"
    expect tab.count(css(".straddling[data-name=Door]")) == if is_across { 2 } else { 0 }
  }
}

const too_narrow = "It's under 0.5 m wide, so it's too narrow to line up with another doorway."

test "a doorway under 0.5 m says that it can't line up with another" {
  tab = open_scene(drill())
  tab.click("Edit Door")
  enter(tab, "Width", "0.45")
  expect tab.texts(css(".inspector .warning")) == [too_narrow]
  enter(tab, "Width", "0.5")
  expect tab.count(css(".inspector .warning")) == 0
}

test "the settings explain each doorway that passes another without lining up, and no other piece" {
  set_time_limit(120s)
  widths = [narrowest, 499, 500, 501, 2000]
  var scene = drill()
  scene.scenery = [Piece("Gate", :doorway, Spot.at(4000, 90))]
  for width in widths {
    scene.scenery.push(Piece {
      name: "Door {width}",
      kind: :doorway,
      spot: Spot.at(2000, 270),
      width,
    })
  }

  for kind in Kind.all.filter(it => it != :doorway) {
    scene.scenery.push(Piece { name: kind.label, kind, spot: Spot.at(0, 0), width: narrowest })
  }

  tab = open_scene(scene)
  for piece in scene.scenery[1..] {
    lines_up = tab.count(css(".window[aria-label^='Gate and {piece.name} at']")) > 0
    tab.click("Edit {piece.name}")
    expect tab.is_visible(too_narrow) == (piece.kind == :doorway and not lines_up)
    tab.click("Done")
  }
}

test "a deleted actor comes back with their moves" {
  tab = open_scene(drill())
  tab.click("Edit Hal")
  tab.click("Delete")
  expect tab.texts(css(".lane.actor .name")) == ["Sam", "Wyn"]
  tab.click("Undo")
  expect tab.value("Name") == "Hal" and tab.is_visible("Edit Hal's move 1")
}
