import test_tabs { css, open_tab }
import ./page_steps { open_list, open_one_stop_trip }
import ./samples { shuffled_mill_trip }

with test_tabs

test "the page fits a phone, and keeps the answer beside the settings" {
  tab = open_one_stop_trip()
  tab.resize(360, 740)
  expect tab.texts(css(".reminder")) == ["100 km/h · 1 stop · 3 h 57 min"]
  expect not tab.overflows_horizontally(css("html"))
  tab.click("Car and curve")
  tab.click("Show the table")
  expect not tab.overflows_horizontally(css("html"))
}

test "no run of clicks and keys breaks the page" {
  set_time_limit(120s)
  open_tab("/").run_random_steps(80)
}

test "nor does any that starts on a list of chargers" {
  set_time_limit(120s)
  open_list(shuffled_mill_trip).run_random_steps(80)
}
