import test_tabs { BrowserTab, css, open_tab }
import ./rehearsal { enter }

with test_tabs

// When Q1 stops and Q4 goes, by the operator's sheet.
fn times(tab: BrowserTab) -> (Text, Text) {
  stops = tab.texts(css(".sheet-cues td[data-label='Stop at']"))
  goes = tab.texts(css(".sheet-cues td[data-label=Go]"))
  (stops[0], goes[3])
}

test "Ctrl+Z in a field is Undo, unless there's typing to put back" {
  tab = open_tab("/")
  tab.click("Edit Q1")
  enter(tab, "Lasts", "45")
  expect times(tab) == ("0:46.0", "0:46.0")
  tab.press("ctrl+z")
  expect tab.value("Lasts") == "13" and times(tab) == ("0:14.0", "0:36.0")
  expect tab.is_disabled("Undo") and tab.is_focused("Lasts")
  tab.press("ctrl+shift+z")
  expect tab.value("Lasts") == "45" and times(tab) == ("0:46.0", "0:46.0")
  tab.type("Lasts", "20")
  tab.press("ctrl+z")
  tab.press("tab")
  expect tab.value("Lasts") == "45" and times(tab) == ("0:46.0", "0:46.0")
}

test "an emptied field gets its value back" {
  tab = open_tab("/")
  tab.click("Edit Q1")
  enter(tab, "Turns by", "")
  expect tab.value("Turns by") == "150" and tab.is_focused("Turns by") and tab.is_disabled("Undo")
}
