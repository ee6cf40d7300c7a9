import ./samples { simple_trip }

// Links that have been shared have to go on working, so this text mustn't change.
const shared = "distance=450&spacing=100&limit=100&headwind=0&heating=0.0&start_charge=100&reserve=10&battery=50.0&consumption=200&charger_power=150&stop_minutes=5&curve=50-100_50-25_100-25&units=km"

test "a link names each setting" {
  expect write(simple_trip) == shared
  expect read("{shared}&utm_source=chat") == simple_trip
}

test "any trip that can be entered reads back" (given: Trip) {
  // This moves each number onto its field's scale.
  entered = settings.in_units(given, given.units)
  expect read(write(entered)) == entered
}

test "a link that's cut short is never taken for another trip" {
  for size in 0..shared.size { expect read(shared.first_bytes(size)) is none }
}

test "a link with a value that the page wouldn't take is refused" {
  for (good, bad) in [
    ("spacing=100", "spacing=0"),
    ("limit=100", "limit=900"),
    ("50-25", "50-0"),
    ("50-25", "50"),
    ("50-25", "1-9_2-9_3-9_4-9_5-9_6-9_7-9"),
    ("units=km", "units=leagues"),
  ] {
    expect read(shared.replace(good, bad)) is none
  }
}
