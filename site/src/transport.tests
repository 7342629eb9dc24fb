// The bar above the timeline, with its cue lights and its counts.
import test_tabs { css, open_tab }
import ./testing/page_steps { seek }

with test_tabs

test "the cue lights count down to each turn" {
  tab = open_tab("/")
  seek(tab, 3)
  expect tab.texts(css(".cue-light")) == ["Q1 ring: go", "Q2 disk: stand by, 3"]
  seek(tab, 11)
  expect tab.texts(css(".cue-light")) == ["Q1 ring: slow down", "Q2 disk: go"]
  seek(tab, 30)
  expect tab.count(css(".cue-light")) == 0
}
