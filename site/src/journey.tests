import test_tabs { css }
import ./page_steps { open_short_trip, open_steady_trip }

with test_tabs

test "driving, charging and stopping add up to the total" {
  tab = open_steady_trip()
  expect tab.texts(css(".journey h2")) == ["The journey at 100 km/h Best"]
  expect tab.texts(css(".sum dt")) == ["Driving", "Charging", "Stopping", "Total"]
  expect tab.texts(css(".sum dd")) == ["192 min", "38 min", "7 min", "237 min 3 h 57 min"]
  for (part, minutes) in [("driving", 192), ("charging", 38), ("stopping", 7)] {
    expect (tab.attribute(css(".bar .{part}"), "style") else "").contains("flex-grow: {minutes}")
  }
}

test "the battery's chart falls along each leg, and climbs at the stop" {
  tab = open_steady_trip()
  expect tab.attribute(css("polyline.charge"), "points") == "0,0 62.5,80 62.5,42 100,90"
  expect tab.texts(css(".stop text")) == ["58%"]
  climb = ["x1", "y1", "y2"].map(name => tab.attribute(css(".stop line"), name) else "")
  expect climb == ["62.5%", "80%", "42%"]
  expect tab.attribute(css("rect.reserve"), "y") == "90%"
  expect tab.count(css("circle.charger")) == 3
}

test "the journey follows a picked speed, while the answer stays the best" {
  tab = open_short_trip()
  tab.type("Speed to look at", "100")
  expect tab.texts(css(".journey h2")) == ["The journey at 100 km/h Arrives 10 min later"]
  expect tab.texts(css(".sum dd")) == ["120 min", "0 min", "0 min", "120 min 2 h 00 min"]
  expect tab.texts(css(".sign b, .verdict h2")) == ["109", "Cruise at 109 km/h"]

  tab.type("Speed to look at", "150")
  expect tab.texts(css(".journey h2, .shortfall")) == [
    "The journey at 150 km/h Impossible",
    "At 150 km/h it takes 140% of the battery to cover the 200 km to the end, and you start with "
      + "90% above your reserve.",
  ]

  tab.click("Back to the best")
  expect tab.texts(css(".journey h2")) == ["The journey at 109 km/h Best"]
}

test "the itinerary lists each stop, and ends at the total" {
  tab = open_steady_trip()
  expect tab.texts(css(".itinerary td")).join(" | ")
    == "Stop 1 | 200 km | 20% | 58% | 120 min | 38 min | 7 min | 2 h 45 min | "
      + "Destination | 320 km | 10% | – | 72 min | – | – | 3 h 57 min"
}
