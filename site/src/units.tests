// Enters a trip in a mix of km and miles, and drives what the page then advises along the road that
// was entered. The sums here are README.md's, and use none of the page's own.
import test_tabs { BrowserTab, css, open_tab }
import ./page_steps { enter, headline }

with test_tabs

type Unit = km | miles

fn Unit.in_km(self) -> F64 {
  if self == :miles { 1.609344 } else { 1.0 }
}

// The boxes take each of these numbers in either unit.
type Distance = Int where 100 <= it <= 500
type Spacing = Int where 20 <= it <= 300
type Headwind = Int where -37 <= it <= 37
type Consumption = Int where 161 <= it <= 450

data Entries {
  distance: (Distance, Unit),
  spacing: (Spacing, Unit),
  headwind: (Headwind, Unit),
  consumption: (Consumption, Unit),
}

fn in_km(entry: (Int, Unit)) -> F64 { F64(entry.0) * entry.1.in_km() }

// The rest of the trip is the example's: 50 kWh and full, 2 kW of heating, and a reserve of 10%.
fn Entries.percent_per_km(self, km_h: F64) -> F64 {
  (wh, unit) = @consumption
  through_air =
    max(km_h + in_km(@headwind), 0.0) / in_km((if unit == :km { 100 } else { 62 }, unit))
  (F64(wh) / unit.in_km() * (0.4 + 0.6 * through_air * through_air) + 2000.0 / km_h) / 500.0
}

// The page rounds the energy for each km up, by less than 2 mWh, which over a leg is less than this
// percent of the battery.
const rounding = 0.004

fn number_in(text: Str) -> F64 {
  text.replace("%", " ").cut(' ').0.to_float() else panic("no number")
}

fn expect_true_itinerary(tab: BrowserTab, entries: Entries, unit: Unit) {
  km_h = number_in(tab.texts(css(".sign b"))[0]) * unit.in_km()
  (distance, spacing) = (in_km(entries.distance), in_km(entries.spacing))
  var place = 0.0, percent = 100.0
  for row in tab.texts(css(".itinerary td")).chunks(8) {
    shown = number_in(row[1]) * unit.in_km()
    is_stop = row[0] != "Destination"
    next = if is_stop { (shown / spacing).round() * spacing } else { distance }
    expect (shown - next).abs() <= 0.5 * unit.in_km()

    percent -= (next - place) * entries.percent_per_km(km_h)
    expect 10.0 <= number_in(row[2]) and -0.000001 < percent - number_in(row[2]) < 1.0 + rounding
    place = next
    if is_stop { percent = number_in(row[3]) }
  }

  expect place == distance
  driving = number_in(tab.texts(css(".sum .driving dd"))[0])
  expect (driving - 60.0 * distance / km_h).abs() < 0.5001
}

test "whichever units it's entered and shown in, the plan is for the trip that was entered" (
  entries: Entries,
  shown_in: Unit,
) {
  boxes = [
    ("Trip", "Trip length", entries.distance),
    ("Trip", "Charger spacing", entries.spacing),
    ("Trip", "Headwind", entries.headwind),
    ("Car and curve", "Consumption", entries.consumption),
  ]

  // In miles, this limit allows 62 mph.
  tab = open_tab("/")
  enter(tab, "Speed limit", "100")
  for (section, label, (amount, unit)) in boxes {
    tab.click(section)
    tab.click(unit.name)
    enter(tab, label, "{amount}")
  }

  tab.click(shown_in.name)
  tab.reload()
  if headline(tab).starts_with("Impossible") {
    gap = min(in_km(entries.spacing), in_km(entries.distance))
    (slowest, fastest) = if shown_in == :km { (50, 100) } else { (30, 62) }
    for speed in slowest..=fastest {
      expect gap * entries.percent_per_km(in_km((speed, shown_in))) > 90.0 - rounding
    }
  } else {
    expect_true_itinerary(tab, entries, shown_in)
  }

  for (section, label, (amount, unit)) in boxes {
    tab.click(section)
    tab.click(unit.name)
    expect tab.value(label) == "{amount}"
  }
}
