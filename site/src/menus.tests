import test_tabs { BrowserTab, css, open_tab, role }
import ./keys
import ./testing/page_steps { enter }

with test_tabs

test "a slip in a menu deletes nothing" {
  tab = open_tab("/")
  tab.click("Edit Ada")
  tab.click("Add scenery")
  for key in ["t", "backspace", "escape"] { tab.press(key) }
  expect ["Ada", "Ada's move 1", "Ada's move 2"].all(it => tab.is_visible("Edit {it}"))
  expect tab.is_disabled("Undo")

  tab.click("Edit Q2")
  tab.click("New")
  tab.press("delete")
  expect tab.count(css(".lane:is(.disk, .ring) .block")) == 4
  tab.press("escape")
  expect tab.count(role(:menu)) == 0
  tab.press("delete")
  expect tab.texts(css(".lane.disk .block")) == ["Q2 ↻ 120°"]
}

// The scene, the selection and the playhead.
fn state(tab: BrowserTab) -> (List<Text>, Text?) {
  (tab.texts(css(".inspector h2, .play, .clock")), tab.stored(:local, "scene"))
}

test "none of the page's keys does anything while any of its menus is open" {
  set_time_limit(120s)
  tab = open_tab("/")

  // Each key has something to do, and the browser has typing that it could undo.
  tab.click("Edit Q1")
  for length in ["14", "15"] { enter(tab, "Lasts", length) }
  tab.click("Undo")
  tab.press("right")
  enter(tab, "Turns by", "150")
  before = state(tab)

  menus = tab.texts(css("[aria-haspopup]"))
  expect menus.size >= 3
  for menu in menus {
    // Space picks an item.
    for command in keys.commands.filter(it => it.keys != "space") {
      if tab.count(role(:menu)) == 0 { tab.click(css("[aria-haspopup]", text: menu)) }
      tab.press(command.keys.replace("mod", "ctrl"))
      expect (menu, command.keys, state(tab)) == (menu, command.keys, before)
      expect tab.value("Turns by") == "150"
    }

    expect tab.count(role(:menu)) == 1
    tab.press("escape")
  }
}
