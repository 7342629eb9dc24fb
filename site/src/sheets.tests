import test_tabs { css, role }
import ./rules/examples
import ./rules/scene { Scene }
import ./rules/scenery { Piece }
import ./rules/spot { Spot }
import ./testing/builders { actor, hold, piece, staged, steady, turning, walk }
import ./testing/page_steps { Listing, enter, open_scene, place, rows }
import ./testing/scenes { drill }

with test_tabs

test "the operator gets every turn in order, with its circles" {
  tab = open_scene(drill())
  tab.press_in("Edit Q2", "enter")
  enter(tab, "Gentle start", "2")
  enter(tab, "Gentle stop", "3")
  expect rows(tab, :cues) == [
    "Q1 0:00.0 Disk Clockwise 450° (1 circle + 90°) At once 3.00 rpm Dead stop 0:25.0 90°",
    "Q2 0:05.0 Ring Counterclockwise 90° 2.0 s 2.00 rpm 0:12.0 0:15.0 270°",
  ]
}

test "the actors get a pace for each floor that they cross" {
  // On the ring, Wyn's speed is √(1 + (0.157 r)²) from r = 5 to 3. On the disk it's
  // √(1 + (0.314 r)²) from r = 3 to 2.
  expect rows(open_scene(drill()), :walks) == [
    "0:05.0 Hal Look still disk stage right 3.1 m in 5.0 s 0.63 m/s 0.63 m/s Stroll",
    "0:10.0 Wyn Walk (view) stage upstage 1.0 m in 1.0 s 1.00 m/s 1.00 m/s Walk",
    "0:11.0 Wyn Walk (view) ring up right 2.4 m in 2.0 s 1.18 m/s 1.27 m/s Walk",
    "0:13.0 Wyn Walk (view) disk up left 1.3 m in 1.0 s 1.27 m/s 1.37 m/s Walk",
  ]
}

// Zoe crosses the disk as it makes a whole circle, and Abe keeps his place on it.
fn zoe_and_abe() -> Scene {
  cast = [
    actor("Zoe", 2000, 0, [walk(0, 10, :disk, Spot.at(2000, 180))]),
    actor("Abe", 1000, 90, [hold(1, 3, :disk)]),
  ]
  staged(cast, revolve: turning(disk: [steady(0, 10, 360)]))
}

test "a long run of headings is cut short, and someone who only rides may face any way" {
  expect rows(open_scene(zoe_and_abe()), :walks) == [
    "0:00.0 Zoe Walk (disk) disk upstage → up left … upstage 4.0 m in 10.0 s 0.40 m/s 0.40 m/s Stroll",
    "0:01.0 Abe Keep up with disk disk any way 0.0 m in 2.0 s 0.00 m/s 0.00 m/s Standing",
  ]
}

test "a heading sorts its sheet, which stays so in the layout for printing" {
  tab = open_scene(zoe_and_abe())
  names = css(".sheet-walks td[data-label=Actor]")
  tab.click(role(:tab, "Walking speeds"))
  expect tab.texts(names) == ["Zoe", "Abe"]
  tab.click(css(".sheet-walks th button", text: "Actor"))
  expect tab.texts(names) == ["Abe", "Zoe"]
  tab.set_printing(true)
  expect tab.texts(names) == ["Abe", "Zoe"]
}

test "only the headings of times and names sort, and none of the operator's does" {
  set_time_limit(120s)

  // Sam stands in a table on the disk's edge, so that there's a warning and a contact.
  var scene = Scene { ..drill(), limit: 50 }
  scene.actors[0].opening.radius = 3000
  scene.scenery.push(piece(:table, 1000, 3000, 0))
  tab = open_scene(scene)
  for (listing, headings) in [
    (Listing.cues, ""),
    (:walks, "From, Actor"),
    (:steps, "At, Actor, From, Actor"),
    (:warnings, "From, Actor"),
    (:doorways, "Best at, In line"),
    (:contacts, "From, Who, With"),
  ] {
    expect not rows(tab, listing).is_empty()
    expect tab.texts(css("{listing.selector} th button")).join(", ") == headings
  }
}

test "every step across an edge is listed, and its time shows it" {
  tab = open_scene(drill())
  expect rows(tab, :steps) == [
    "0:11.0 Wyn stage → ring 0.79 m/s Within the limit",
    "0:13.0 Wyn ring → disk 1.42 m/s Over the limit",
  ]
  tab.click("Show 0:13.0")
  expect place(tab, "Wyn") == "translate(0 300)"
}

test "the doorways' moments are listed" {
  // The door has 7.07° of play, and the gate 3.57°. They're 90° apart at 5 s, and close at 27° a
  // second. The gate stops at the front at 15 s, and the door at 25 s.
  expect rows(open_scene(drill()), :doorways) == [
    "0:05.0 Door and the audience 0:04.6 0:05.4 0.8 s",
    "0:08.3 Door and Gate 0:07.9 0:08.7 0.8 s",
    "0:15.0 Gate and the audience 0:14.6 The end They stay in line",
    "0:25.0 Door and Gate 0:24.4 The end They stay in line",
    "0:25.0 Door and the audience 0:24.6 The end They stay in line",
  ]
}

test "a narrow doorway faces the audience for half a degree each way, and a wide one for longer" {
  set_time_limit(120s)
  (width, degrees, expected) = each(
    (400, 90, "0:45.0 Hatch and the audience 0:44.5 0:45.5 1.0 s"),
    (1000, 90, "0:45.0 Hatch and the audience 0:37.9 0:52.1 14.1 s"),
    (400, 44, ""),
  )
  hatch = Piece { name: "Hatch", kind: :doorway, spot: Spot.at(2000, 315), width }
  tab = open_scene(staged([], scenery: [hatch], revolve: turning(disk: [steady(0, 90, degrees)])))
  expect rows(tab, :doorways).join("\n") == expected
}

test "an empty sheet says why" {
  tab = open_scene(examples.empty())
  for (sheet, reason) in [
    ("Operator cues", "Nothing turns yet."),
    ("Walking speeds", "Nobody moves yet."),
    ("Steps across edges", "Nobody steps"),
    ("Doorways", "No doorways line up."),
    ("Collisions", "Nobody touches"),
  ] {
    tab.click(role(:tab, sheet))
    expect tab.has_text(css(".sheets"), reason)
  }
}
