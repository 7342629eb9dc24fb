import test_tabs { css }
import ./rehearsal { drill, enter, open_scene }

with test_tabs

test "an actor with a long name can be given a walk" {
  tab = open_scene(drill())
  tab.click("Edit Sam")
  enter(tab, "Name", "Ghost of Christmas Past")
  tab.click("Add a walk for Ghost of Christmas Past")
  expect tab.texts(css(".inspector h2")) == ["Ghost of Christmas Past walks"]
}
