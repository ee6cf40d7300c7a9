import ./samples { simple_trip }

// Links that have been shared have to go on working, so this text mustn't change.
const shared = "distance=450&spacing=100&limit=100&headwind=0&heating=0.0&start_charge=100&reserve=10&battery=50.0&consumption=200&charger_power=150&stop_minutes=5&curve=50-100_50-25_100-25&units=km"

test "a link names each setting" {
  expect write(simple_trip) == shared
  expect read("{shared}&utm_source=chat") == simple_trip
}

// Its limit is 70 mph, though the rest is in km.
const mixed = shared.replace("limit=100", "limit=70").replace("&units", "&limit_units=miles&units")

test "a link keeps the limit in the units that it was entered in" {
  given = Trip { ..simple_trip, limit: Limit { speed: 70, units: :miles } }
  expect write(given) == mixed
  expect read(mixed) == given
}

test "any trip that can be entered reads back" (given: Trip) {
  // This moves each number onto its field's scale.
  entered = settings.in_units(given, given.units)
  expect read(write(entered)) == entered
}

test "a link that's cut short is never taken for another trip" {
  for whole in [shared, mixed] {
    for size in 0..whole.size { expect read(whole.first_bytes(size)) is none }
  }
}

test "a link with a value that the page wouldn't take is refused" {
  for (good, bad) in [
    ("spacing=100", "spacing=0"),
    ("limit=100", "limit=900"),
    ("units=km", "limit_units=leagues&units=km"),
    ("limit=100", "limit=125&limit_units=miles"),
    ("50-25", "50-0"),
    ("50-25", "50"),
    ("50-25", "1-9_2-9_3-9_4-9_5-9_6-9_7-9"),
    ("units=km", "units=leagues"),
  ] {
    expect read(shared.replace(good, bad)) is none
  }
}
