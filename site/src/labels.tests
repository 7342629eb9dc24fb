import test_tabs { BrowserTab, css }
import ./rules/scenery { longest_name }
import ./testing/builders { actor, staged, steady, turning }
import ./testing/page_steps { open_scene, seek }
import ./testing/scenes { changing_places }

with test_tabs

// The previews in which one of two names covers the other, or is cut off at the top or the bottom.
fn spoiled(tab: BrowserTab) -> List<Str> {
  [".from-stage", ".from-disk", ".house"].filter(preview => {
    picture = tab.bounding_box(css(preview))
    names = tab.bounding_boxes(css("{preview} :is(.token, .figure) text"))
    names[0].overlaps(names[1])
      or names.any(it => it.y < picture.y or it.y + it.height > picture.y + picture.height)
  })
}

fn heights(tab: BrowserTab, name: Str) -> List<Text> {
  [".from-stage", ".from-disk", ".house"].map(
    preview => tab.attribute(css("{preview} :is(.token, .figure)[data-name={name}] text"), "y")
      else ""
  )
}

test "two who walk through each other keep their names apart, on a laptop and a phone" {
  set_time_limit(120s)
  var scene = changing_places()
  scene.actors[0].name = "Romeo"
  scene.actors[1].name = "Juliet"
  tab = open_scene(scene)
  for width in [1440, 390] {
    tab.resize(width, 1000)
    for tick in [230, 250, 270] {
      tab.type("Time", "{tick}")
      expect spoiled(tab) == []
    }
  }

  // Once they've parted, each name is back in its usual place.
  seek(tab, 3)
  for name in ["Romeo", "Juliet"] { expect heights(tab, name) == ["-42", "-42", "-188"] }
}

test "an embrace keeps the widest names apart and in view, all the way round the stage" {
  set_time_limit(120s)
  name = "W".repeat(longest_name)
  var scene = staged(
    [actor(name, 6000, 0), actor(name, each(5510, 5990), 0)],
    revolve: turning(disk: [steady(0, 8, 720)], ring: [steady(0, 8, 360)]),
  )
  scene.revolve.rims.ring = 6000
  scene.actors[0].means_contact = true
  tab = open_scene(scene)
  for seconds in 0..8 {
    seek(tab, seconds)
    expect spoiled(tab) == []
  }
}

test "two couples each keep their own names apart, and a bystander's stays where it was" {
  tab = open_scene(staged([
    actor("Ann", 2000, 90),
    actor("Bob", 2000, 270),
    actor("Cy", 4000, 0),
    actor("Di", 2300, 270),
    actor("Eve", 2300, 90),
  ]))
  for name in ["Ann", "Bob"] { expect heights(tab, name) == ["-98", "-98", "-226"] }
  for name in ["Cy", "Di", "Eve"] { expect heights(tab, name) == ["-42", "-42", "-188"] }
}
