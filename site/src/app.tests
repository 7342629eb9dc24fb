import test_tabs { BrowserTab, css, wait }
import ./testing/page_steps { open_scene, place, seek }
import ./testing/scenes { drill }

with test_tabs

test "the scene plays to its end, stops there, and plays again from the start" {
  tab = open_scene(drill())
  tab.set_frame_rate(4)
  expect place(tab, "Sam") == "translate(0 100)"
  tab.click("2×")
  tab.click("Play")
  wait(14s)
  expect tab.is_visible("Pause")
  wait(2s)
  expect tab.texts(css(".clock")) == ["0:30.0"]
  expect place(tab, "Sam") == "translate(-100 0)"
  expect place(tab, "Sam", frame: "disk") == "translate(0 100)"
  tab.click("Play")
  tab.click("Pause")
  wait(5s)
  expect tab.texts(css(".clock")) == ["0:00.0"]
}

fn drawn(tab: BrowserTab, selector: Str) -> Text { tab.attribute(css(selector), "d") else "" }

test "a walk in the audience's view is straight from above, and curves over the disk" {
  tab = open_scene(drill())
  from_above = drawn(tab, ".from-stage .paths[data-name=Wyn] .leg")
  expect from_above.starts_with("M0 600L") and from_above.ends_with("L0 200")
  expect from_above[1..].split('L').list().all(point => point.starts_with("0 "))

  // The disk is at 180° as Wyn sets off, and at 252° as she arrives.
  on_disk = drawn(tab, ".from-disk .paths[data-name=Wyn] .leg")
  expect on_disk.starts_with("M0 -600L") and on_disk.ends_with("L-190.2 -61.8")
  expect tab.attribute(css(".from-stage .flag"), "transform") == "translate(0 300)"

  tab.click("Ride the ring")
  expect drawn(tab, ".from-ring .paths[data-name=Wyn] .leg").starts_with("M-424.3 424.3L")
}

test "someone who looks still leaves footprints round the floor, and someone who stands leaves none" {
  tab = open_scene(drill())
  expect drawn(tab, ".from-stage .on-disk .footprints[data-name=Sam]") == ""
  expect drawn(tab, ".from-stage .on-ring .footprints[data-name=Hal]") == ""

  // A quarter of a circle at 2 m is seven steps, from the disk's left side round to its front.
  steps = drawn(tab, ".from-stage .on-disk .footprints[data-name=Hal]")[1..]
    .split('M')
    .list()
    .map(it => "{it}")
  expect steps.size == 7 and steps.all(step => step.starts_with("-") and not step.contains(" -"))
}

test "from the seats, someone who holds is seen to walk on the spot" {
  tab = open_scene(drill())
  hal = ".figure[data-name=Hal]"
  tab.set_frame_rate(4)
  tab.click("Play")
  wait(6s)
  (legs, still_legs) = (drawn(tab, "{hal} .limbs"), drawn(tab, ".figure[data-name=Sam] .limbs"))
  for _ in 0..3 {
    wait(1s)

    // He's 2 m upstage of the center, and so 19 m from an eye that's 17 m from it.
    expect tab.attribute(css(hal), "transform") == "translate(0 -57.9) scale(0.895)"
    expect drawn(tab, "{hal} .limbs") != legs
    expect drawn(tab, ".figure[data-name=Sam] .limbs") == still_legs
  }

  expect tab.texts(css(".figure")) == ["Hal", "Sam", "Wyn"]
}

test "it fits a phone, and the layout for printing has all five sheets" {
  tab = open_scene(drill())
  tab.resize(390, 800)
  expect not tab.overflows_horizontally(css("html"))
  tab.set_printing(true)
  expect tab.texts(css("h2"))
    == ["Operator cues", "Walking speeds", "Steps across edges", "Doorways", "Collisions"]
}

test "the plan that rides the disk turns the other floors, and the arrows, back by the disk's angle" {
  tab = open_scene(drill())
  seek(tab, 8)
  for (floor, degrees) in [("disk", 0), ("ring", -171), ("stage", -144)] {
    // One layer has the boards, and the other has the footprints.
    expect tab.count(css(".from-disk .on-{floor}[transform='rotate({degrees})']")) == 2
  }

  expect tab.attribute(css(".from-disk .arrow"), "transform") == "rotate(306)"
}

test "from the seats, the door comes round to face the audience" {
  tab = open_scene(drill())

  // It's 1 m by 2.3 m, and at 15 m from the eye it's drawn at 17/15 of that.
  head_on = css(".paint-trim[d='M-56.7 73.3L-56.7 -187.3L56.7 -187.3L56.7 73.3']")
  expect tab.count(head_on) == 0
  seek(tab, 5)
  expect tab.count(head_on) == 1
}
