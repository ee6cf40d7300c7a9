import test_tabs { css }
import ./page_steps { enter, open_one_stop_trip }

with test_tabs

test "the table has every speed, fastest first, and marks those that are impossible" {
  tab = open_one_stop_trip()
  tab.click("Show the table")
  expect tab.texts(css(".speeds td"))[..7] == ["Best 100", "237", "192", "38", "7", "1", "64"]

  enter(tab, "Speed limit", "176")
  expect tab.texts(css(".speeds td"))[..8] == ["176", "Impossible", "", "", "", "", "", "175"]
}
