import test_tabs { BrowserTab, css, open_tab }
import ./rules/examples
import ./testing/page_steps { enter, open_scene }

with test_tabs

// When Q1 stops and Q4 goes, by the operator's sheet.
fn times(tab: BrowserTab) -> (Text, Text) {
  stops = tab.texts(css(".sheet-cues td[data-label='Stop at']"))
  goes = tab.texts(css(".sheet-cues td[data-label=Go]"))
  (stops[0], goes[3])
}

test "Ctrl+Z in a field is Undo, unless there's typing to put back" {
  tab = open_tab("/")
  tab.click("Edit Q1")
  enter(tab, "Lasts", "45")
  expect times(tab) == ("0:46.0", "0:46.0")
  tab.press("ctrl+z")
  expect tab.value("Lasts") == "13" and times(tab) == ("0:14.0", "0:36.0")
  expect tab.is_disabled("Undo") and tab.is_focused("Lasts")
  tab.press("ctrl+shift+z")
  expect tab.value("Lasts") == "45" and times(tab) == ("0:46.0", "0:46.0")
  tab.type("Lasts", "20")
  tab.press("ctrl+z")
  tab.press("tab")
  expect tab.value("Lasts") == "45" and times(tab) == ("0:46.0", "0:46.0")
}

test "an emptied field gets its value back" {
  tab = open_tab("/")
  tab.click("Edit Q1")
  enter(tab, "Turns by", "")
  expect tab.value("Turns by") == "150" and tab.is_focused("Turns by") and tab.is_disabled("Undo")
  expect tab.is_visible("“Turns by” takes a number from 1 to 3600.")
}

test "a key that's meant for a field changes nothing once Ctrl+Z has taken that field away" {
  tab = open_tab("/")
  tab.click("Edit Q1")
  enter(tab, "Lasts", "45")
  tab.click("Edit Ada")
  tab.press_in("Name", "ctrl+z")
  for key in ["backspace", "delete", "[", "]"] { tab.press(key) }
  expect tab.value("Lasts") == "13" and tab.is_disabled("Undo")
  tab.press("ctrl+shift+z")
  expect times(tab) == ("0:46.0", "0:46.0")
}

type Step = write | rewrite | empty | press_enter | leave | undo | redo

// What the field showed and what was saved after each edit, and which of those is in force.
type Model { entries: List<(Text, Text?)>, at: Size = 0, typed: Text? = none }

fn Model.take_step(edit self, step: Step, tab: BrowserTab, field: Str, choices: [Str]) {
  shown: Text = copy @entries[@at].0
  match step {
    :write => @write(tab, field, choices.first_where(it => it != shown) else panic("two differ"))
    :rewrite => @write(tab, field, shown)
    :empty => @write(tab, field, "")
    :press_enter | :leave => {
      tab.press(if step == :leave { "tab" } else { "enter" })
      if step == :leave { tab.focus(field) }
      if @typed.take() is some(typed) and typed != "" and typed != shown {
        @entries.truncate(@at + 1)
        @entries.push((typed, tab.stored(:local, "scene")))
        @at += 1
      }
    }
    :undo => {
      tab.press("ctrl+z")
      if @typed.take() is none and @at > 0 { @at -= 1 }
    }
    :redo => {
      tab.press("ctrl+shift+z")
      if @typed.take() is none and @at < @entries.size - 1 { @at += 1 }
    }
  }
}

fn Model.write(edit self, tab: BrowserTab, field: Str, text: Str) {
  tab.type(field, text)
  @typed = text
}

test "a field shows the scene's value or what's being typed, after any two steps in a row" {
  set_time_limit(240s)

  // These push a later cue, pass one, and change things that have no time.
  (control, field, choices) = each(
    ("Edit Q1", "Lasts", ["45", "20"]),
    ("Edit Q1", "Starts at", ["50", "2"]),
    ("Edit Ada", "Name", ["Eve", "Ida"]),
  )
  tab = open_scene(examples.night_visitor())
  tab.click(control)
  tab.focus(field)
  var model = Model { entries: [(tab.value(field), tab.stored(:local, "scene"))] }
  for first in Step.all {
    for second in Step.all {
      for step in [first, second] {
        model.take_step(step, tab, field, choices)
        (shown, saved) = model.entries[model.at]
        expect (first, second, tab.value(field)) == (first, second, model.typed else shown)
        expect tab.stored(:local, "scene") == saved and tab.is_focused(field)
        expect tab.is_enabled("Undo") == (model.at > 0)
        expect tab.is_enabled("Redo") == (model.at < model.entries.size - 1)
      }
    }
  }
}
