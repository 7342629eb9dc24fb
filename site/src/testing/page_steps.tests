// How a test opens a scene on the page, works the controls and reads what they show.
import json
import test_tabs { BrowserTab, css, open_tab }
import ../rules/scene { Scene }

pub fn open_scene(scene: Scene) -> BrowserTab {
  tab = open_tab("/")
  tab.resize(1440, 1000)
  tab.store(:local, "scene", json.encode(scene))
  tab.reload()
  tab
}

// Where an actor is drawn, in the plan that holds this floor still.
pub fn place(tab: BrowserTab, name: Str, frame: Str = "stage") -> Text? {
  tab.attribute(css(".from-{frame} .token[data-name='{name}']"), "transform")
}

pub fn seek(tab: BrowserTab, seconds: Int) { tab.type("Time", "{seconds * 100}") }

pub fn enter(tab: BrowserTab, field: Str, text: Str) {
  tab.type(field, text)
  tab.press("enter")
}
