// The worked example in README.md. Keep the two in step.
import test_tabs { css, open_tab }
import ./testing/page_steps { counts, enter, rows_drawn }

test "a turn and a walk are planned, their flag is cleared, and the sheets are ready to print"
    with test_tabs {
  set_time_limit(120s)
  tab = open_tab("/")
  tab.click("New")
  tab.click("An empty stage")

  tab.click("Add a turn of the ring")
  enter(tab, "Turns by", "180")
  enter(tab, "Lasts", "12")
  expect tab.is_visible("Top speed is 3.00 rpm, or 1.57 m/s at the rim.")

  tab.click("Add an actor")
  enter(tab, "Name", "Ann")
  enter(tab, "From center", "6")

  tab.click("Add a walk for Ann")
  enter(tab, "Starts at", "8")
  expect [tab.value("Lasts"), tab.value("From center")] == ["3", "3.5"]

  tab.click("1 flagged step")
  expect tab.texts(css(".inspector .danger"))
    == ["At 0:09.2, the step onto the ring is over an edge moving at 1.58 m/s."]

  tab.click("Find a clear start")
  expect tab.is_visible("Ann now sets off at 0:10.5.") and counts(tab) == ["No flagged steps"]

  tab.set_printing(true)
  expect rows_drawn(tab, :cues)
    == ["Q1 0:00.0 Ring Clockwise 180° 2.0 s 3.00 rpm 0:10.0 0:12.0 180°"]
  expect rows_drawn(tab, :steps) == ["0:11.7 Ann stage → ring 0.44 m/s Within the limit"]
  expect rows_drawn(tab, :walks) == [
    "0:10.5 Ann Walk (view) stage upstage 1.0 m in 1.2 s 0.83 m/s 0.83 m/s Stroll",
    "0:11.7 Ann Walk (view) ring upstage 1.5 m in 1.8 s 0.84 m/s 0.86 m/s Stroll",
  ]
}
