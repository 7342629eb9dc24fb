import test_tabs { BrowserTab, css, open_tab, role }
import ./rules/scene { Scene, most_pieces }
import ./rules/scenery { Piece, longest_name }
import ./rules/schedule { Cue }
import ./rules/spot { Spot }
import ./rules/turn { Turn }
import ./testing/builders { piece, solo, staged, steady, turning, walk }
import ./testing/page_steps { enter, open_scene, rows, seek }

with test_tabs

const menu = "Bring to the front"

fn with_door(turns: [Cue<Turn>], bearing: Int = 100) -> Scene {
  door = Piece("Door", :doorway, Spot.at(2000, bearing))
  staged([], scenery: [door], revolve: turning(disk: turns))
}

fn choose(tab: BrowserTab, cue: Str, name: Str) {
  tab.click("Edit {cue}")
  tab.click(menu)
  tab.click(role(:menuitem, name))
}

fn listed(tab: BrowserTab, cue: Str) -> List<Text> {
  tab.click("Edit {cue}")
  tab.click(menu)
  names = tab.texts(role(:menuitem))
  tab.press("escape")
  names
}

fn values(tab: BrowserTab, fields: [Str]) -> List<Text> { fields.map(it => tab.value(it)) }

fn notches(tab: BrowserTab) -> List<Text> { tab.texts(css(".sheet tbody td:last-child")) }

test "a choice sets the degrees in one edit, in the turn's own direction" {
  set_time_limit(120s)
  tab = open_scene(with_door([steady(0, 20, 90)]))
  choose(tab, "Q1", "Door")
  expect values(tab, ["Turns by", "Starts at", "Lasts"]) == ["260", "0", "20"]
  expect notches(tab) == ["260°"]
  tab.click("Undo")
  expect tab.value("Turns by") == "90" and tab.is_disabled("Undo")
  tab.click("Counterclockwise")
  choose(tab, "Q1", "Door")
  expect tab.texts(css(".block")) == ["Q1 ↺ 100°"]
}

test "no needless circle is added, and none that a long turn had is lost" {
  set_time_limit(120s)
  (before, bearing, after) = each((350, 350, "10"), (350, 0, "360"), (450, 100, "620"))
  tab = open_scene(with_door([steady(0, 20, before)], bearing: bearing))
  choose(tab, "Q1", "Door")
  expect tab.value("Turns by") == after
}

test "earlier turns are allowed for, and later ones keep their degrees" {
  tab = open_scene(with_door([steady(0, 10, 90), steady(12, 22, -45), steady(24, 34, 30)]))
  choose(tab, "Q2", "Door")
  expect tab.texts(css(".block")) == ["Q1 ↻ 90°", "Q2 ↺ 190°", "Q3 ↻ 30°"]
  expect notches(tab) == ["90°", "260°", "290°"]
}

test "in the example, a choice that changes nothing leaves nothing to undo" {
  set_time_limit(120s)
  tab = open_tab("/")
  expect listed(tab, "Q1")
    == ["Garden gate", "Park bench", "Street lamp", "Gate lamp", "Birch", "Rowan"]
  choose(tab, "Q1", "Garden gate")
  expect tab.value("Turns by") == "150" and tab.is_disabled("Undo")
  choose(tab, "Q4", "Street lamp")
  expect values(tab, ["Turns by", "Gentle start", "Gentle stop"]) == ["240", "3", "3"]
}

test "only the pieces on a turn's own floor are listed, and with none there's no menu" {
  revolve = turning(disk: [steady(0, 20, 90)], ring: [steady(5, 20, 90)])
  scenery = [piece(:lamp, 400, 3000, 0), piece(:tree, 1000, 5500, 0)]
  tab = open_scene(staged([], scenery: scenery, revolve: revolve))
  expect listed(tab, "Q1") == ["Lamp"] and tab.is_visible(menu)
  tab.click("Edit Q2")
  expect tab.is_visible("Q2 · Ring turn") and not tab.is_visible(menu)
}

test "the flags and the doorways follow a choice" {
  scene = solo(turning(ring: [steady(0, 20, 90)]), [walk(4, 6, :stage, Spot.at(4000, 0))])
  tab = open_scene(Scene { ..scene, scenery: [Piece("Gate", :doorway, Spot.at(4500, 180))] })
  expect rows(tab, :steps) == ["0:05.0 Wyn stage → ring 0.40 m/s Within the limit"]
  choose(tab, "Q1", "Gate")
  expect tab.value("Turns by") == "180"
  expect rows(tab, :steps) == ["0:05.0 Wyn stage → ring 0.79 m/s Over the limit"]

  // The gate has 3.18° of play, which takes 0.35 s.
  expect rows(tab, :doorways) == ["0:20.0 Gate and the audience 0:19.7 The end They stay in line"]
}

test "a narrow doorway that's brought to the front stays in line with the audience" {
  set_time_limit(120s)
  (added_at, degrees, best) = each((10, "261", "0:48.0"), (8, "166", "0:47.7"))
  tab = open_tab("/")
  seek(tab, added_at)
  tab.click("Add scenery")
  tab.click(role(:menuitem, "Doorway"))
  enter(tab, "Width", "0.5")
  choose(tab, "Q3", "Doorway 1")
  expect tab.value("Turns by") == degrees
  last = rows(tab, :doorways).last_where(it => it.contains("Doorway 1 and the audience")) else ""
  expect last.starts_with(best) and last.ends_with("The end They stay in line")
}

test "moving the piece afterward changes no turn, until it's chosen again" {
  tab = open_scene(with_door([steady(0, 20, 90)]))
  choose(tab, "Q1", "Door")
  tab.click("Done")
  tab.click("Edit Door")
  enter(tab, "Bearing", "200")
  expect notches(tab) == ["260°"]
  choose(tab, "Q1", "Door")
  expect notches(tab) == ["160°"]
}

test "a number that's left half typed is entered before the choice, and not after it" {
  tab = open_scene(with_door([steady(0, 20, 450)]))
  tab.click("Edit Q1")
  tab.type("Turns by", "30")
  tab.tap(menu)
  tab.tap(role(:menuitem, "Door"))
  tab.click("Done")
  expect tab.texts(css(".block")) == ["Q1 ↻ 260°"]
}

test "it works by keyboard, and the page's own keys do nothing while it's open" {
  set_time_limit(120s)
  tab = open_tab("/")
  tab.press_in("Edit Q1", "enter")
  tab.press_in(menu, "enter")
  for key in ["right", "]", "backspace", "delete", "escape"] { tab.press(key) }
  expect tab.is_focused(menu) and tab.count(role(:menuitem)) == 0
  expect tab.texts(css(".clock")) == ["0:00.0"] and tab.is_disabled("Undo")
  for key in ["space", "down", "enter"] { tab.press(key) }
  expect tab.value("Turns by") == "60" and tab.is_focused(menu) and tab.is_visible("Play")
  tab.press("ctrl+z")
  expect tab.value("Turns by") == "150"
}

test "on a phone, the last of 40 pieces with the widest name can be chosen" {
  set_time_limit(120s)
  name = "W".repeat(longest_name)
  scenery = List.filled_by(most_pieces, i => Piece(name, :lamp, Spot.at(2000, 9 * i)))
  tab = open_scene(staged([], scenery: scenery, revolve: turning(disk: [steady(0, 20, 90)])))
  tab.resize(390, 800)
  tab.tap("Edit Q1")
  tab.tap(menu)
  box = tab.bounding_box(role(:menu))
  expect box.x >= 0.0
    and box.x + box.width <= 390.0
    and box.y >= 0.0
    and box.y + box.height <= 800.0
  expect not tab.overflows_horizontally(role(:menu))
  tab.tap(css("[role=menuitem]:last-child"))
  expect tab.value("Turns by") == "9"
}

test "Help mentions it" {
  tab = open_tab("/")
  tab.click("Help")
  expect tab.has_text(css(".help"), menu)
}
