// Switching between km and miles changes nothing that was entered. The limit is in limit.tests.
import test_tabs { BrowserTab, css, open_tab }
import ../page_steps { enter, headline, listed, open_list, open_short_trip, use_real_browser }
import ../samples { mill_trip }

with test_tabs

test "switching to miles converts the trip, and switching straight back loses nothing" {
  tab = open_short_trip()
  enter(tab, "Speed limit", "120")
  tab.click("miles")
  tab.click("miles")
  expect tab.value("Trip length") == "124" and tab.value("Speed limit") == "74"

  // 109.9 km/h, the fastest that gets there, is 68.3 mph. At 68, 200 km takes 109.7 minutes.
  expect headline(tab) == "Cruise at 68 mph. Don't stop to charge, and arrive in 1 h 50 min."
  tab.click("km")
  expect tab.value("Trip length") == "200" and tab.value("Speed limit") == "120"

  // 500 km is 311 miles, which is 501 km.
  enter(tab, "Trip length", "500")
  tab.click("miles")
  tab.click("km")
  expect tab.value("Trip length") == "500"
}

test "switching to miles doesn't bring the chargers any closer" {
  // There's 2.12 kWh above the reserve. At 30 mph, 20 km takes 2.16 kWh, though 12 miles takes
  // 2.09.
  tab = open_short_trip()
  enter(tab, "Charger spacing", "20")
  enter(tab, "Starting charge", "14")
  tab.click("Car and curve")
  enter(tab, "Usable battery", "53")
  expect headline(tab).starts_with("Impossible")
  tab.click("miles")
  expect headline(tab).starts_with("Impossible")
}

test "a change to something else, in miles, leaves the length and the wind as they were entered" {
  tab = open_tab("/")
  tab.click("miles")
  enter(tab, "Reserve", "15")
  tab.click("km")
  expect tab.value("Trip length") == "500" and tab.value("Headwind") == "15"
}

test "a figure that's shown in other units says what it's rounded from, until it's typed" {
  tab = open_tab("/")
  expect tab.count(css(".entered")) == 0
  enter(tab, "Headwind", "0")
  tab.click("miles")
  expect tab.texts(css(".entered"))
    == ["Rounded from 500 km", "Rounded from 40 km", "Rounded from 160 km/h"]
  enter(tab, "Charger spacing", "25")
  expect tab.texts(css(".entered")) == ["Rounded from 500 km", "Rounded from 160 km/h"]
}

test "a change that's made in miles is kept on switching back" {
  tab = open_short_trip()
  tab.click("miles")
  enter(tab, "Trip length", "100")
  tab.click("km")
  expect tab.value("Trip length") == "161"
}

test "a charger that's added in miles is in miles, and the others stay in km" {
  tab = open_list(mill_trip)
  tab.click("miles")
  tab.click("Add a charger")
  expect listed(tab)[3] == "|236|150|0"
  expect tab.texts(css(".chargers .entered"))
    == ["Rounded from 100 km", "Rounded from 200 km", "Rounded from 300 km"]

  tab.click("km")
  expect listed(tab)[3] == "|380|150|0"
  expect tab.texts(css(".chargers .entered")) == ["Rounded from 236 mi"]
  expect headline(tab).starts_with("Cruise at 100 km/h.") and headline(tab).ends_with("4 h 33 min.")
}

test "the sliders keep up when a change of units moves their ends" {
  // Only a real browser holds a slider between its ends.
  tab = open_tab("/")
  use_real_browser(tab)
  tab.click("miles")
  expect tab.value("Speed limit slider") == "100"
  tab.click("km")
  expect tab.value("Speed limit slider") == "160" and tab.value("Speed to look at") == "124"
}

// What follows enters a trip in a mix of km and miles, and drives what the page then advises along
// the road that was entered. The sums are README.md's, and use none of the page's own.

type Unit = km | miles

fn Unit.in_km(self) -> F64 {
  if self == :miles { 1.609344 } else { 1.0 }
}

// The boxes take each of these numbers in either unit.
type Distance = Int where 100 <= it <= 500
type Spacing = Int where 20 <= it <= 300
type Headwind = Int where -37 <= it <= 37
type Consumption = Int where 161 <= it <= 450

data Entries {
  distance: (Distance, Unit),
  spacing: (Spacing, Unit),
  headwind: (Headwind, Unit),
  consumption: (Consumption, Unit),
}

fn in_km(entry: (Int, Unit)) -> F64 { F64(entry.0) * entry.1.in_km() }

// The rest of the trip is the example's: 50 kWh and full, 2 kW of heating, and a reserve of 10%.
fn Entries.percent_per_km(self, km_h: F64) -> F64 {
  (wh, unit) = @consumption
  through_air =
    max(km_h + in_km(@headwind), 0.0) / in_km((if unit == :km { 100 } else { 62 }, unit))
  (F64(wh) / unit.in_km() * (0.4 + 0.6 * through_air * through_air) + 2000.0 / km_h) / 500.0
}

// The page rounds the energy for each km up, by less than 2 mWh, which over a leg is less than this
// percent of the battery.
const rounding = 0.004

fn number_in(text: Str) -> F64 {
  text.replace("%", " ").cut(' ').0.to_float() else panic("no number")
}

fn expect_true_itinerary(tab: BrowserTab, entries: Entries, unit: Unit) {
  km_h = number_in(tab.texts(css(".sign b"))[0]) * unit.in_km()
  (distance, spacing) = (in_km(entries.distance), in_km(entries.spacing))
  var place = 0.0, percent = 100.0
  for row in tab.texts(css(".itinerary td")).chunks(8) {
    shown = number_in(row[1]) * unit.in_km()
    is_stop = row[0] != "Destination"
    next = if is_stop { (shown / spacing).round() * spacing } else { distance }
    expect (shown - next).abs() <= 0.5 * unit.in_km()

    percent -= (next - place) * entries.percent_per_km(km_h)
    expect 10.0 <= number_in(row[2]) and -0.000001 < percent - number_in(row[2]) < 1.0 + rounding
    place = next
    if is_stop { percent = number_in(row[3]) }
  }

  expect place == distance
  driving = number_in(tab.texts(css(".sum .driving dd"))[0])
  expect (driving - 60.0 * distance / km_h).abs() < 0.5001
}

test "whichever units it's entered and shown in, the plan is for the trip that was entered" (
  entries: Entries,
  shown_in: Unit,
) {
  boxes = [
    ("Trip", "Trip length", entries.distance),
    ("Trip", "Charger spacing", entries.spacing),
    ("Trip", "Headwind", entries.headwind),
    ("Car and curve", "Consumption", entries.consumption),
  ]

  // In miles, this limit allows 62 mph.
  tab = open_tab("/")
  enter(tab, "Speed limit", "100")
  for (section, label, (amount, unit)) in boxes {
    tab.click(section)
    tab.click(unit.name)
    enter(tab, label, "{amount}")
  }

  tab.click(shown_in.name)
  tab.reload()
  if headline(tab).starts_with("Impossible") {
    gap = min(in_km(entries.spacing), in_km(entries.distance))
    (slowest, fastest) = if shown_in == :km { (50, 100) } else { (30, 62) }
    for speed in slowest..=fastest {
      expect gap * entries.percent_per_km(in_km((speed, shown_in))) > 90.0 - rounding
    }
  } else {
    expect_true_itinerary(tab, entries, shown_in)
  }

  for (section, label, (amount, unit)) in boxes {
    tab.click(section)
    tab.click(unit.name)
    expect tab.value(label) == "{amount}"
  }
}
