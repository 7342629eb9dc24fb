import test_tabs { css, open_tab, role }

with test_tabs

test "a slip in a menu deletes nothing" {
  tab = open_tab("/")
  tab.click("Edit Ada")
  tab.click("Add scenery")
  for key in ["t", "backspace", "escape"] { tab.press(key) }
  expect ["Ada", "Ada's move 1", "Ada's move 2"].all(it => tab.is_visible("Edit {it}"))
  expect tab.is_disabled("Undo")

  tab.click("Edit Q2")
  tab.click("New")
  tab.press("delete")
  expect tab.count(css(".lane:is(.disk, .ring) .block")) == 4
  tab.press("escape")
  expect tab.count(role(:menu)) == 0
  tab.press("delete")
  expect tab.texts(css(".lane.disk .block")) == ["Q2 ↻ 120°"]
}
