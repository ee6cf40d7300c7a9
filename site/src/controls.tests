import test_tabs { css }
import ./page_steps { enter, headline, open_curve, open_short_trip }

with test_tabs

test "an entry that's off the scale is turned down, and the box shows the value in use" {
  tab = open_short_trip()
  before = headline(tab)
  for text in ["5000", "", "far", "-3", "20.5"] {
    enter(tab, "Trip length", text)
    expect tab.is_visible("Trip length has to be a whole number from 10 to 3000.")
    tab.click("Dismiss")
    expect tab.value("Trip length") == "200" and headline(tab) == before
  }

  enter(tab, "Trip length", "150")
  expect tab.count(css(".toast")) == 0 and headline(tab) != before
}

test "a typical car replaces one's own, which Undo brings back even in other units" {
  tab = open_curve()
  expect tab.value("Start from a typical car") == ""
  tab.type("Start from a typical car", "Pickup truck")
  expect tab.value("Usable battery") == "130.0" and tab.value("Point 1's power") == "165"
  tab.click("miles")
  expect tab.value("Start from a typical car") == "pickup"
  tab.click("Undo")
  expect tab.value("Usable battery") == "50.0" and tab.value("Consumption") == "322"
}
