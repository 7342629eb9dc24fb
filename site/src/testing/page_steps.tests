// How a test opens a scene on the page, works the controls and reads what they show.
import json
import test_tabs { BrowserTab, css, open_tab, role }
import ../rules/scene { Scene }

pub fn open_scene(scene: Scene) -> BrowserTab {
  tab = open_tab("/")
  tab.resize(1440, 1000)
  tab.store(:local, "scene", json.encode(scene))
  tab.reload()
  tab
}

// Where an actor is drawn, in the plan that holds this floor still.
pub fn place(tab: BrowserTab, name: Str, frame: Str = "stage") -> Text? {
  tab.attribute(css(".from-{frame} .token[data-name='{name}']"), "transform")
}

pub fn seek(tab: BrowserTab, seconds: Int) { tab.type("Time", "{seconds * 100}") }

pub fn enter(tab: BrowserTab, field: Str, text: Str) {
  tab.type(field, text)
  tab.press("enter")
}

// The counts of standing warnings, collisions and flagged steps.
pub fn counts(tab: BrowserTab) -> List<Text> { tab.texts(css(".counts > *")) }

// The sheets' tables. The warnings are on the steps' sheet, whose rows include theirs.
pub table Listing | sheet: Str           | selector: Str {
  cues            | "Operator cues"      | ".sheet-cues"
  walks           | "Walking speeds"     | ".sheet-walks"
  steps           | "Steps across edges" | ".sheet-steps"
  warnings        | "Steps across edges" | ".sheet-steps .standing"
  doorways        | "Doorways"           | ".sheet-doorways"
  contacts        | "Collisions"         | ".sheet-contacts"
}

// Opens a table's sheet, and reads the rows that are in view.
pub fn rows(tab: BrowserTab, listing: Listing) -> List<Text> {
  tab.click(role(:tab, listing.sheet))
  rows_drawn(tab, listing)
}

// This opens no sheet, so it also serves once `set_printing` has laid the page out for printing.
// That can't see the paper, which is left to the scripts in test/.
pub fn rows_drawn(tab: BrowserTab, listing: Listing) -> List<Text> {
  tab.texts(css("{listing.selector} tbody tr"))
}
