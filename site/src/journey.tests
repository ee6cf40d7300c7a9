import test_tabs { css }
import ./page_steps { enter, open_list, open_one_stop_trip, open_short_trip }
import ./samples { charger, shuffled_mill_trip }
import ./trip { Trip, in_km }

with test_tabs

test "driving, charging and stopping add up to the total" {
  tab = open_one_stop_trip()
  expect tab.texts(css(".journey h2")) == ["The journey at 100 km/h Best"]
  expect tab.texts(css(".sum dt")) == ["Driving", "Charging", "Stopping", "Total"]
  expect tab.texts(css(".sum dd")) == ["192 min", "38 min", "7 min", "237 min 3 h 57 min"]
  for (part, minutes) in [("driving", 192), ("charging", 38), ("stopping", 7)] {
    expect (tab.attribute(css(".bar .{part}"), "style") else "").contains("flex-grow: {minutes}")
  }
}

test "the battery's chart falls along each leg, and climbs at the stop" {
  tab = open_one_stop_trip()
  expect tab.attribute(css("polyline.charge"), "points") == "0,0 62.5,80 62.5,42 100,90"
  expect tab.texts(css(".stop text")) == ["58%"]
  climb = ["x1", "y1", "y2"].map(name => tab.attribute(css(".stop line"), name) else "")
  expect climb == ["62.5%", "80%", "42%"]
  expect tab.attribute(css("rect.reserve"), "y") == "90%"
  expect tab.count(css("circle.charger")) == 3
}

test "the journey follows a picked speed, while the answer stays the best" {
  tab = open_short_trip()
  tab.type("Speed to look at", "100")
  expect tab.texts(css(".journey h2")) == ["The journey at 100 km/h Arrives 10 min later"]
  expect tab.texts(css(".sum dd")) == ["120 min", "0 min", "0 min", "120 min 2 h 00 min"]
  expect tab.texts(css(".sign b, .verdict h2")) == ["109", "Cruise at 109 km/h"]

  tab.type("Speed to look at", "150")
  expect tab.texts(css(".journey h2, .shortfall")) == [
    "The journey at 150 km/h Impossible",
    "At 150 km/h it takes 140% of the battery to cover the 200 km to the end, and you start with "
      + "90% above your reserve.",
  ]

  tab.click("Back to the best")
  expect tab.texts(css(".journey h2")) == ["The journey at 109 km/h Best"]
}

test "the itinerary lists each stop, and ends at the total" {
  tab = open_one_stop_trip()
  expect tab.texts(css(".itinerary td")).join(" | ")
    == "Stop 1 | 200 km | 20% | 58% | 120 min | 38 min | 7 min | 2 h 45 min | "
      + "Destination | 320 km | 10% | – | 72 min | – | – | 3 h 57 min"
}

test "with a list, the itinerary has each stop's name, power and own minutes" {
  tab = open_list(shuffled_mill_trip)
  enter(tab, "Charger 1's extra time", "5")
  expect tab.texts(css(".itinerary td")).join(" | ")
    == "Mill | 100 km | 150 kW | 60% | 100% | 60 min | 8 min | 5 min | 1 h 13 min | "
      + "Heath | 300 km | 60 kW | 20% | 50% | 120 min | 15 min | 10 min | 3 h 38 min | "
      + "Destination | 400 km | – | 10% | – | 60 min | – | – | 4 h 38 min"

  names = css(".itinerary td:first-child")
  enter(tab, "Charger 1's name", "Mill")
  expect tab.texts(names) == ["Mill", "Mill", "Destination"]
  enter(tab, "Charger 1's name", " ")
  expect tab.texts(names) == ["Mill", "Stop 2", "Destination"]
}

test "the battery's chart marks the chargers on the way, and those out of service differently" {
  var given = shuffled_mill_trip
  given.chargers.push(charger("Beyond", 400, 50))
  tab = open_list(given)
  expect tab.count(css("circle.charger")) == 3 and tab.count(css("circle.out, .key.out")) == 0

  for number in [1, 3, 4] { tab.click("Charger {number} out of service") }
  expect tab.attribute(css("circle.charger"), "cx") == "25%" and tab.count(css("circle.out")) == 2
  tab.click("Charger 1 out of service")
  expect tab.attribute(css("circle.out"), "cx") == "50%" and tab.count(css(".key.out")) == 1

  tab.click("Evenly spaced")
  expect tab.count(css("circle.out")) == 0
}

test "on a phone, the itinerary and the list fit without scrolling sideways" {
  wide = "W".repeat(40)
  far_apart = List.filled_by(15, i => charger(wide, 200 * (i + 1), 10, 120))
  tab = open_list(Trip { ..shuffled_mill_trip, distance: in_km(3000), chargers: far_apart })
  tab.resize(390, 800)
  tab.click("miles")
  for road in ["Listed", "Evenly spaced"] {
    tab.click(road)
    for part in ["html", ".controls", ".verdict", ".itinerary"] {
      expect not tab.overflows_horizontally(css(part))
    }

    for column in 1..=4 {
      cell = css(".itinerary tbody tr:nth-last-child(2) td:nth-last-child({column})")
      box = tab.bounding_box(cell)
      expect box.x >= 0.0 and box.x + box.width <= 390.0 and box.height < 60.0
    }
  }

  tab.click("Listed")
  tab.click("km")
  for box in ["distance", "extra time"] {
    expect not tab.overflows_horizontally("Charger 15's {box}")
  }

  // The gap's ends are named in the answer and the journey.
  tab.click("Charger 2 out of service")
  tab.click("Charger 3 out of service")
  expect tab.texts(css(".shortfall"))[0].contains(wide)
  for part in ["html", ".verdict", ".journey"] { expect not tab.overflows_horizontally(css(part)) }
}
