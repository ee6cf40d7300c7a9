import test_tabs { css, open_tab }
import ./page_steps { enter, open_list, open_one_stop_trip, sum }
import ./samples { shuffled_mill_trip }

with test_tabs

test "README.md's example gives the answer that's printed there" {
  tab = open_tab("/")
  enter(tab, "Trip length", "600")
  enter(tab, "Charger spacing", "100")
  enter(tab, "Speed limit", "150")
  tab.click("Car and curve")
  tab.type("Start from a typical car", "Family crossover")
  expect tab.texts(css(".verdict h2, .verdict .advice, .verdict li")) == [
    "Cruise at 132 km/h",
    "Charge to 55% at each of 4 stops, and arrive in 6 h 22 min.",
    "At your limit of 150 km/h, you'd gain 33 min on the road and lose 38 min at chargers.",
    "In no hurry? At 124 km/h you'd arrive 9 min later and save 15 kWh.",
  ]
  expect sum(tab) == "273 min | 69 min | 40 min | 382 min 6 h 22 min"
  expect tab.texts(css(".itinerary td:nth-child(2)"))
    == ["200 km", "300 km", "400 km", "500 km", "600 km"]
}

test "the page fits a phone, and keeps the answer beside the settings" {
  tab = open_one_stop_trip()
  tab.resize(360, 740)
  expect tab.texts(css(".reminder")) == ["100 km/h · 1 stop · 3 h 57 min"]
  expect not tab.overflows_horizontally(css("html"))
  tab.click("Car and curve")
  tab.click("Show the table")
  expect not tab.overflows_horizontally(css("html"))
}

test "no run of clicks and keys breaks the page" {
  set_time_limit(120s)
  open_tab("/").run_random_steps(80)
}

test "nor does any that starts on a list of chargers" {
  set_time_limit(120s)
  open_list(shuffled_mill_trip).run_random_steps(80)
}
