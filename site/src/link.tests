import ./samples { on_scales, simple_trip }
import ./trip { in_miles }

// Links that have been shared have to go on working, so this text mustn't change.
const shared = "distance=450&spacing=100&limit=100&headwind=0&heating=0.0&start_charge=100&reserve=10&battery=50.0&consumption=200&charger_power=150&stop_minutes=5&curve=50-100_50-25_100-25&units=km"

test "a link names each setting" {
  expect write(simple_trip) == shared
  expect read("{shared}&utm_source=chat") == simple_trip
}

// Its spacing is 62 miles and its limit 70 mph, though the rest is in km.
const mixed = shared.replace("spacing=100", "spacing=62miles").replace("limit=100", "limit=70miles")

test "a link keeps each figure in the units that it was entered in" {
  given = Trip { ..simple_trip, spacing: in_miles(62), limit: in_miles(70) }
  expect write(given) == mixed
  expect read(mixed) == given
}

const older = shared.replace("limit=100", "limit=70").replace("&units", "&limit_units=miles&units")

test "an older link that gives the limit's units apart still reads" {
  expect read(older) == Trip { ..simple_trip, limit: in_miles(70) }
}

test "any trip that can be entered reads back" (given: Trip) {
  entered = on_scales(given)
  expect read(write(entered)) == entered
}

test "a link that's cut short is never taken for another trip" {
  for whole in [shared, mixed, older] {
    for size in 0..whole.size { expect read(whole.first_bytes(size)) is none }
  }
}

test "a link with a value that the page wouldn't take is refused" {
  for (good, bad) in [
    ("spacing=100", "spacing=0"),
    ("limit=100", "limit=900"),
    ("units=km", "limit_units=leagues&units=km"),
    ("limit=100", "limit=125&limit_units=miles"),
    ("limit=100", "limit=125miles"),
    ("limit=100", "limit=100km&limit_units=miles"),
    ("spacing=100", "spacing=12km"),
    ("spacing=100", "spacing=100leagues"),
    ("50-25", "50-0"),
    ("50-25", "50"),
    ("50-25", "1-9_2-9_3-9_4-9_5-9_6-9_7-9"),
    ("units=km", "units=leagues"),
  ] {
    expect read(shared.replace(good, bad)) is none
  }
}
