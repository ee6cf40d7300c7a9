import test_tabs { BrowserTab, css, open_tab }

with test_tabs

fn enter(tab: BrowserTab, label: Str, text: Str) {
  tab.type(label, text)
  tab.press("enter")
}

fn headline(tab: BrowserTab) -> Text { tab.texts(css(".verdict h2, .verdict .advice")).join(". ") }

// The car uses 200 Wh/km at 100 km/h, and has 45 kWh above its reserve.
fn open_short_trip() -> BrowserTab {
  tab = open_tab("/")
  enter(tab, "Trip length", "200")
  enter(tab, "Charger spacing", "200")
  enter(tab, "Headwind", "0")
  enter(tab, "Cabin heating", "0")
  tab.click("Car")
  enter(tab, "Consumption", "200")
  tab.click("Trip")
  tab
}

test "the best speed is the fastest that gets there, unless the limit is lower" {
  tab = open_short_trip()
  expect headline(tab) == "Cruise at 109 km/h. Don't stop to charge, and arrive in 1 h 50 min."
  tab.type("Speed limit slider", "80")
  expect tab.value("Speed limit") == "80"
  expect headline(tab) == "Cruise at 80 km/h. Don't stop to charge, and arrive in 2 h 30 min."
}

test "wind, heating, the reserve and the starting charge each slow the car down" {
  // The first three leave just 200 Wh/km for driving. The wind takes its own speed off the 109.
  for (label, text, speed) in [
    ("Reserve", "20", 100), ("Starting charge", "90", 100), ("Cabin heating", "2.5", 100),
    ("Headwind", "20", 89),
  ] {
    tab = open_short_trip()
    enter(tab, label, text)
    expect tab.texts(css(".verdict h2")) == ["Cruise at {speed} km/h"]
  }
}

test "a trip that no speed can make says why" {
  tab = open_short_trip()
  enter(tab, "Starting charge", "40")
  expect headline(tab)
    == "Impossible at any speed. At 50 km/h it takes 44% of the battery to cover the 200 km to the "
      + "end, and you start with 30% above your reserve."
}

test "an entry that's off the scale is turned down, and the box shows the value in use" {
  tab = open_short_trip()
  before = headline(tab)
  for text in ["5000", "", "far", "-3", "20.5"] {
    enter(tab, "Trip length", text)
    expect tab.texts(css(".dial [role=alert]"))
      == ["Trip length has to be a whole number from 10 to 3000."]
    expect tab.value("Trip length") == "200" and headline(tab) == before
  }

  enter(tab, "Trip length", "150")
  expect tab.count(css(".dial [role=alert]")) == 0
}
