import test_tabs { css, open_tab }
import ./page_steps { enter, headline, open_curve, open_short_trip }

with test_tabs

test "an entry that's off the scale is turned down, and the box shows the value in use" {
  tab = open_short_trip()
  before = headline(tab)
  for text in ["5000", "", "far", "-3", "20.5"] {
    enter(tab, "Trip length", text)
    expect tab.is_visible("Trip length has to be a whole number from 10 to 3000.")
    tab.click("Dismiss")
    expect tab.value("Trip length") == "200" and headline(tab) == before
  }

  enter(tab, "Trip length", "150")
  expect tab.count(css(".toast")) == 0 and headline(tab) != before
}

test "a wind may be below 0, and the heating may have one decimal place, after a comma too" {
  tab = open_tab("/")
  enter(tab, "Headwind", "-20")
  enter(tab, "Cabin heating", "3,5")
  answer = headline(tab)
  expect tab.is_visible("That's a tailwind") and tab.value("Cabin heating") == "3.5"
  expect answer.starts_with("Cruise at 133 km/h.") and answer.ends_with("5 h 15 min.")

  enter(tab, "Cabin heating", "3.55")
  expect tab.is_visible("Cabin heating has to be a number from 0.0 to 8.0, to one decimal place.")
  expect tab.value("Cabin heating") == "3.5" and headline(tab) == answer
}

test "a typical car replaces another with no offer of Undo" {
  tab = open_tab("/")
  tab.click("Car and curve")
  tab.type("Start from a typical car", "City car")
  expect tab.value("Usable battery") == "36.0" and tab.value("Consumption") == "155"
  expect headline(tab).starts_with("Cruise at 121 km/h.") and headline(tab).ends_with("7 h 13 min.")

  // The destination has a row too.
  expect tab.count(css(".itinerary tbody tr")) == 5 + 1 and not tab.is_visible("Undo")
}

test "a typical car replaces one's own, which Undo brings back even in other units" {
  tab = open_curve()
  expect tab.value("Start from a typical car") == ""
  tab.type("Start from a typical car", "Pickup truck")
  expect tab.value("Usable battery") == "130.0" and tab.value("Point 1's power") == "165"
  tab.click("miles")
  expect tab.value("Start from a typical car") == "pickup"
  tab.click("Undo")
  expect tab.value("Usable battery") == "50.0" and tab.value("Consumption") == "322"
}
