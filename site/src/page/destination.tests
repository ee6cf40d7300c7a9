// Entering the charge at destination, and what the page then shows.
import test_tabs { BrowserTab, css, open_tab }
import ../page_steps { destination_box, enter, headline, open_on, open_with_touch, sum, swipe }
import ../samples { asking, no_chargers, shuffled_mill_trip }
import ../trip { Trip, example, in_km }

with test_tabs

// Each row's place, and its percents on arriving and leaving.
fn stops(tab: BrowserTab) -> List<Text> {
  columns = tab.count(css(".itinerary th"))
  rows = tab.texts(css(".itinerary td"))
  rows.chunks(columns).map(row => "{row[1]}: {row[columns - 6]} {row[columns - 5]}")
}

test "the charge is asked of the destination, and not of the stops" {
  expect stops(open_on(asking(example, 30))) == [
    "160 km: 10% 55%", "240 km: 10% 55%", "320 km: 10% 55%", "400 km: 10% 55%", "480 km: 10% 42%",
    "500 km: 30% –",
  ]
}

test "with a list, the last stop charges just enough more" {
  for (asked, charged, minutes) in [
    (40, 80, "240 min | 38 min | 10 min | 288 min 4 h 48 min"),
    (60, 100, "240 min | 48 min | 10 min | 298 min 4 h 58 min"),
  ] {
    tab = open_on(asking(shuffled_mill_trip, asked))
    expect headline(tab).starts_with("Cruise at 100 km/h.") and sum(tab) == minutes
    expect stops(tab) == ["100 km: 60% 100%", "300 km: 20% {charged}%", "400 km: {asked}% –"]
  }
}

test "a speed that can't arrive with enough is impossible, and the page says how near it comes" {
  tab = open_on(asking(shuffled_mill_trip, 61))
  expect stops(tab) == ["100 km: 61% 100%", "300 km: 22% 100%", "400 km: 61% –"]

  reason = "the car could arrive with 60% at most, where 61% was asked for."
  expect tab.texts(css(".verdict li"))[0] == "At your limit of 100 km/h, {reason}"

  // At 98 km/h it could be 60.95%, which is rounded down.
  for speed in [98, 100] {
    tab.type("Speed to look at", "{speed}")
    expect tab.texts(css(".shortfall")) == ["At {speed} km/h {reason}"]
  }
}

test "if no speed arrives with enough, the page says how near the thriftiest comes" {
  tab = open_on(asking(shuffled_mill_trip, 79))
  expect tab.texts(css(".verdict h2, .verdict p")) == [
    "Impossible from 50 to 100 km/h",
    "At 50 km/h the car could arrive with 78% at most, where 79% was asked for.",
    "Try a smaller charge at destination, less heating or a charger nearer the end.",
  ]

  // With the heater on full, the car uses least at 69 km/h, where 100 km takes 50.6%.
  cold = open_on(asking(Trip { ..shuffled_mill_trip, heating: 80 }, 50))
  expect cold.is_visible(
    "At 69 km/h the car could arrive with 49% at most, where 50% was asked for."
  )
}

test "a gap that would fail anyway is named as if nothing had been asked for" {
  low = Trip { ..shuffled_mill_trip, start_charge: 20 }
  tab = open_on(asking(low, 79))
  expect headline(tab).contains("At 50 km/h the gap from the start to Mill (100 km) takes 22% ")

  // That goes for the last gap too, where the car would arrive with 1% at 50 km/h.
  given =
    each(low, Trip { ..shuffled_mill_trip, distance: in_km(750) }, Trip { ..low, road: :even })
  words = css(".verdict, .shortfall")
  expect open_on(asking(given, 79)).texts(words) == open_on(given).texts(words)
}

test "with no chargers, the most that the car could arrive with comes of its starting charge" {
  tab = open_on(asking(Trip { ..no_chargers, start_charge: 70 }, 41))
  expect tab.is_visible(
    "At 50 km/h the car could arrive with 37% at most, where 41% was asked for."
  )
}

test "on an even road, the car makes a stop that the reserve alone wouldn't need" {
  even = Trip { ..shuffled_mill_trip, road: :even, distance: in_km(200) }
  tab = open_on(asking(even, 50))
  expect stops(tab) == ["100 km: 60% 90%", "200 km: 50% –"]
  expect sum(tab) == "120 min | 6 min | 5 min | 131 min 2 h 11 min"

  expect stops(open_on(asking(even, 70))) == ["100 km: 70% 100%", "200 km: 70% –"]
}

test "it starts unset, and emptying its box puts the page back as it was" {
  tab = open_tab("/")
  before = tab.screen()
  expect tab.value(destination_box) == ""
  enter(tab, destination_box, "30")
  expect headline(tab)
    == "Cruise at 124 km/h. Charge to 55% at 4 stops, then to 42% at 1 more, and arrive in "
      + "6 h 23 min with 30%."

  enter(tab, destination_box, each("", "  "))
  expect headline(tab).starts_with("Cruise at 124 km/h.") and stops(tab).size == 4 + 1
  expect headline(tab).ends_with("arrive in 6 h 09 min.")
  expect tab.screen() == before and tab.value(destination_box) == "" and tab.is_disabled("Reset")
}

test "the answer says what the car arrives with, rounded down, and not what was asked for" {
  tab = open_on(no_chargers)
  for (asked, arrival) in [
    ("30", "1 h 30 min with 40%."),
    ("0", "1 h 30 min with 40%."),
    ("41", "1 h 32 min with 41%."),
  ] {
    enter(tab, destination_box, asked)
    expect headline(tab).ends_with("Don't stop to charge, and arrive in {arrival}")
  }

  // That leaves 40.7%.
  enter(tab, destination_box, "30")
  enter(tab, "Speed limit", "99")
  expect headline(tab).ends_with("with 40%.") and stops(tab) == ["150 km: 40% –"]
}

test "asking for less than the reserve arrives with the reserve, and the hint says why" {
  (tab, hint) = (open_on(shuffled_mill_trip), "Your reserve still holds")
  expect not tab.is_visible(hint)
  enter(tab, destination_box, "5")
  expect headline(tab).ends_with("4 h 33 min with 10%.") and tab.is_visible(hint)
  enter(tab, "Reserve", "5")
  expect headline(tab).ends_with("with 5%.") and not tab.is_visible(hint)
}

test "a bad entry is turned down, whether or not it's set" {
  (tab, in_force) = (open_on(shuffled_mill_trip), each("40", "90", ""))
  enter(tab, destination_box, in_force)
  before = headline(tab)
  for text in ["91", "-1", "12.5", "lots"] {
    enter(tab, destination_box, text)
    expect tab.is_visible("Charge at destination has to be a whole number from 0 to 90.")
    tab.click("Dismiss")
    expect tab.value(destination_box) == in_force and headline(tab) == before
  }
}

test "typing it or emptying it counts once a finger has gone on to a slider" {
  tab = open_with_touch()
  for text in ["30", ""] {
    tab.type(destination_box, text)
    swipe(tab, "Speed to look at", 0.5, 0.2)
    expect headline(tab).ends_with("with 30%.") == (text == "30")
  }
}
