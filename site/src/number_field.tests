import test_tabs { css }
import ./page_steps { open_with_touch, swipe }

with test_tabs

test "a typed limit counts once a finger has gone on to a slider" {
  tab = open_with_touch()
  tab.type("Speed limit", "90")
  swipe(tab, "Reserve slider", 0.22, 0.5)
  expect tab.value("Reserve") == "25" and tab.texts(css(".verdict h2")) == ["Cruise at 90 km/h"]
}

test "a typed limit doesn't come back over a lower one that's slid to afterward" {
  tab = open_with_touch()
  tab.type("Speed limit", "150")
  swipe(tab, "Speed limit slider", 0.72, 0.2)
  tab.tap("Copy link")
  expect tab.value("Speed limit") == "75" and tab.texts(css(".verdict h2")) == ["Cruise at 75 km/h"]
}
