import test_tabs { css, open_tab, wait }
import ./testing/page_steps { enter, open_scene }
import ./testing/scenes { drill }

with test_tabs

test "a scene is saved as a file, and opened in another browser" {
  tab = open_scene(drill())
  tab.click("Save file")
  file = tab.downloads()[0]
  expect file.name == "Drill.json"

  friend = open_tab("/", browser: "friend")
  friend.add_file(file.name, "application/json", file.body)
  friend.type(css("input[type=file]"), file.name)
  expect friend.texts(css(".block")) == tab.texts(css(".block"))
}

test "a file that breaks the rules is refused" {
  tab = open_scene(drill())
  tab.click("Save file")
  good = tab.downloads()[0].text()
  overlapping =
    `"cues":[{"start":0,"length":600,"what":{"frame":"disk","direction":"clockwise","degrees":1}},{`
  bad = each(
    "hello",
    good.replace(`"degrees":450`, `"degrees":-1`),
    good.replace(`"cues":[{`, overlapping),
  )
  tab.add_file("bad.json", "application/json", bad.bytes)
  tab.type(css("input[type=file]"), "bad.json")
  expect tab.is_visible("That file isn't a scene from this page.") and tab.is_disabled("Undo")
}

test "only a scene that's been worked on is asked about before it's replaced" {
  tab = open_tab("/")
  tab.click("New")
  tab.click("An empty stage")
  enter(tab, "Title", "Act Two")
  for (answer, title) in [("Cancel", "Act Two"), ("Replace", "A Chase on the Spot")] {
    tab.click("New")
    tab.click("Example: A Chase on the Spot")
    tab.click(answer)
    expect tab.texts(css("h1")) == [title]
  }

  tab.click("Undo")
  expect tab.texts(css("h1")) == ["Act Two"]
}

test "two tabs share a scene, and neither can undo the other's work" {
  first = open_scene(drill())
  second = open_tab("/")
  first.click("Add a walk for Wyn")
  second.click("Edit Wyn")
  second.click("Delete")
  wait(1s)
  expect first.is_disabled("Undo") and first.is_visible("The scene")
  first.click("Add an actor")
  wait(1s)
  expect second.texts(css(".lane.actor .name")) == ["Sam", "Hal", "Actor 1"]
}

test "a saved scene that can't be read is reported" {
  tab = open_tab("/")
  tab.store(:local, "scene", "\{")
  tab.reload()
  expect tab.has_text(css("header .alert"), "couldn't be read")
}

test "editing goes on when the browser can't save" {
  tab = open_scene(drill())
  tab.set_storage_full(true)
  tab.click("Add an actor")
  enter(tab, "Name", "Zoe")
  expect tab.texts(css(".lane.actor .name")) == ["Sam", "Hal", "Wyn", "Zoe"]
}
