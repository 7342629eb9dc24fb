import test_tabs { BrowserTab, css, role }
import ./encounters { lamp_comes_round, side_by_side, taking_a_seat }
import ./rehearsal { open_scene }
import ./rules/samples { steady, turning, walk, hold }
import ./rules/scene { Scene }
import ./rules/spot { Spot }

with test_tabs

fn rows(tab: BrowserTab) -> List<Text> {
  tab.click(role(:tab, "Collisions"))
  tab.texts(css(".sheet-contacts tbody tr"))
}

test "ticking an opening place makes its contact meant" {
  tab = open_scene(side_by_side(1490))
  expect rows(tab) == ["0:00.0 The end Ann Bob Collision"]
  tab.click("Edit Bob")
  tab.click("Sits or embraces here")
  expect rows(tab) == ["0:00.0 The end Ann Bob Meant"]
}

test "ticking a walk makes its contact meant, also after a reload" {
  tab = open_scene(taking_a_seat(:bench, walk(2, 4, :stage, Spot.at(4200, 0))))
  expect rows(tab) == ["0:03.7 The end Wyn Bench Collision"]
  tab.click("Edit Wyn's move 1")
  tab.click("Sits or embraces here")
  tab.reload()
  expect rows(tab) == ["0:03.7 The end Wyn Bench Meant"]
}

test "a printout has every contact, whichever sheet is on the screen" {
  set_time_limit(120s)
  revolve = turning(ring: List.filled_by(12, i => steady(36 * i, 36 * i + 36, 3600)))
  tab = open_scene(Scene { ..lamp_comes_round(moves: [hold(0, 432, :stage)]), revolve })
  tab.set_printing(true)
  printed = tab.texts(css(".sheet-contacts tbody tr"))
  expect printed.size == 120 and printed[119] == "7:09.3 7:09.5 Hal Lamp Collision"
}
