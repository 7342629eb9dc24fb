import test_tabs { BrowserTab, css }
import ./rules/scenery { Piece, longest_name }
import ./rules/spot { Spot }
import ./testing/page_steps { enter, open_scene }
import ./testing/scenes { drill }

with test_tabs

test "an actor with a long name can be given a walk" {
  tab = open_scene(drill())
  tab.click("Edit Sam")
  enter(tab, "Name", "Ghost of Christmas Past")
  tab.click("Add a walk for Ghost of Christmas Past")
  expect tab.texts(css(".inspector h2")) == ["Ghost of Christmas Past walks"]
}

fn spills(tab: BrowserTab) -> List<Str> {
  ["html", ".lane .heading", ".inspector"].filter(it => tab.overflows_horizontally(css(it)))
}

test "the widest names leave everything in its place, on a laptop, a phone and in the layout for printing" {
  set_time_limit(120s)
  name = "W".repeat(longest_name)
  var scene = drill()
  scene.title = name
  scene.scenery[0].name = name
  scene.actors[2].name = name

  // She waits on the ring's edge, so that her name is among the warnings too.
  scene.actors[2].opening.radius = 5100
  scene.limit = 50

  // She stands in this table, so that both names are among the collisions.
  scene.scenery.push(Piece(name, :table, Spot.at(5500, 0)))
  tab = open_scene(scene)
  for width in [1440, 390] {
    tab.resize(width, 1000)
    for target in [
      ".chips :first-child",
      ".lane[data-name^=W] .name",
      ".lane[data-name^=W] .block",
    ] {
      expect spills(tab) == []
      tab.click(css(target))
      expect spills(tab) == []
      tab.click("Done")
    }
  }

  // That's the width of A4 inside its margins.
  tab.resize(700, 1000)
  tab.set_printing(true)
  expect not tab.overflows_horizontally(css("html"))
}
