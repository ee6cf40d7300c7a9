import test_tabs { css }
import ./page_steps { enter, headline, open_on, open_one_stop_trip, open_short_trip }
import ./samples { asking, mill_trip }
import ./trip { Car, Trip, in_km }

with test_tabs

test "the best speed is the fastest that gets there, unless the limit is lower" {
  tab = open_short_trip()
  expect headline(tab) == "Cruise at 109 km/h. Don't stop to charge, and arrive in 1 h 50 min."
  tab.type("Speed limit slider", "80")
  expect tab.value("Speed limit") == "80"
  expect headline(tab) == "Cruise at 80 km/h. Don't stop to charge, and arrive in 2 h 30 min."
}

test "wind, heating, the reserve and the starting charge each slow the car down" {
  tab = open_short_trip()

  // The first three leave just 200 Wh/km for driving. The wind takes its own speed off the 109.
  for (label, text, speed) in [
    ("Reserve", "20", 100), ("Starting charge", "90", 100), ("Cabin heating", "2.5", 100),
    ("Headwind", "20", 89),
  ] {
    usual = tab.value(label)
    enter(tab, label, text)
    expect tab.texts(css(".verdict h2")) == ["Cruise at {speed} km/h"]
    enter(tab, label, usual)
  }
}

test "the answer says what a faster or a slower speed would do" {
  // At 87 km/h it's 221 minutes of driving and 19 of charging, and takes 54.7 kWh in place of 64.
  tab = open_one_stop_trip()
  expect tab.texts(css(".verdict li")) == [
    "That's your limit. Nothing from 50 to 100 km/h arrives sooner.",
    "In no hurry? At 87 km/h you'd arrive 10 min later and save 9 kWh.",
  ]
}

test "the answer says nothing of speeds that weren't tried" {
  // At 47 km/h, the 200 km would take 42.6% of the battery, and there's 43% to spare.
  tab = open_short_trip()
  enter(tab, "Starting charge", "53")
  expect tab.texts(css(".verdict h2")) == ["Impossible from 50 to 160 km/h"]

  // It would take 4 h 15 min, too, which is less than 52 km/h does with a stop.
  enter(tab, "Charger spacing", "100")
  enter(tab, "Speed limit", "52")
  tab.click("Stops")
  enter(tab, "Time lost per stop", "30")
  expect tab.texts(css(".verdict .time, .verdict li"))[..2]
    == ["4 h 22 min", "That's your limit. Nothing from 50 to 52 km/h arrives sooner."]
}

test "a trip that no speed can make says why" {
  tab = open_short_trip()
  enter(tab, "Starting charge", "40")
  expect headline(tab)
    == "Impossible from 50 to 160 km/h. At 50 km/h it takes 44% of the battery to cover the 200 km "
      + "to the end, and you start with 30% above your reserve."
  tab.resize(360, 740)
  expect tab.texts(css(".reminder")) == ["Impossible from 50 to 160 km/h"]
}

test "one speed can fall short at the destination, and a faster one at a gap" {
  tab = open_on(
    asking(Trip { ..mill_trip, road: :even, spacing: in_km(200), limit: in_km(120) }, 30)
  )
  expect headline(tab).starts_with("Cruise at 88 km/h.")
  expect headline(tab).ends_with("arrive in 4 h 52 min with 30%.")
  expect tab.texts(css(".verdict li"))[0]
    == "At your limit of 120 km/h, the car can't bridge the 200 km to a charger and keep its reserve."

  tab.type("Speed to look at", "105")
  expect tab.texts(css(".shortfall"))
    == ["At 105 km/h the car could arrive with 15% at most, where 30% was asked for."]
  tab.type("Speed to look at", "120")
  expect tab.texts(css(".shortfall")) == [
    "At 120 km/h it takes 102% of the battery to bridge the 200 km to a charger, and you start with "
      + "90% above your reserve.",
  ]
}

test "the advice for an impossible trip has a fuller start just where that's what it lacks" {
  small_car = Car { ..mill_trip.car, battery: 200 }
  (given, advice) = each(
    (
      Trip { ..mill_trip, start_charge: 20 },
      "Try a fuller start, a charger in that gap, a smaller reserve or less heating.",
    ),
    (Trip { ..mill_trip, start_charge: 8 }, "Try a fuller start or a smaller reserve."),
    (
      Trip {
        ..mill_trip,
        distance: in_km(30),
        chargers: [],
        start_charge: 40,
        destination_charge: 60,
      },
      "Try a fuller start, a smaller charge at destination, less heating or a charger nearer the end.",
    ),
    (
      Trip {
        ..mill_trip,
        distance: in_km(600),
        chargers: [mill_trip.chargers[0]],
        start_charge: 80,
      },
      "Try a charger in that gap, a smaller reserve or less heating.",
    ),
    (
      Trip { ..mill_trip, distance: in_km(600), road: :even, spacing: in_km(300), car: small_car },
      "Try a smaller reserve, less heating or closer chargers.",
    ),
    (
      Trip { ..mill_trip, road: :even, start_charge: 20 },
      "Try a fuller start, a smaller reserve, less heating or closer chargers.",
    ),
    (
      Trip { ..mill_trip, road: :even, start_charge: 10 },
      "Try a fuller start or a smaller reserve.",
    ),
  )

  tab = open_on(given)
  expect tab.texts(css(".verdict h2, .verdict .muted"))
    == ["Impossible from 50 to 100 km/h", advice]
}
