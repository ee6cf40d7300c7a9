import ./route { Route }
import ./samples { charger, on_scales, shuffled_mill_trip, simple_trip }
import ./trip { in_km }

fn about(given: Trip, say: fn(Sweep, Plan) -> Text?) -> Text? {
  swept = Sweep(given)
  say(swept, try swept.best())
}

test "a duration has hours only when it needs them" {
  expect [0, 59, 60, 305].map(duration) == ["0 min", "59 min", "1 h 00 min", "5 h 05 min"]
}

test "how full to charge is said stop by stop, or as a range if that would be long" {
  expect how_full([]) == "Don't stop to charge"
  expect how_full([50]) == "Charge to 50% at 1 stop"
  expect how_full([50, 50]) == "Charge to 50% at each of 2 stops"
  expect how_full([50, 50, 30]) == "Charge to 50% at 2 stops, then to 30% at 1 more"
  expect how_full([30, 30, 30, 30, 50, 50, 50]) == "Charge to 30% at 4 stops, then to 50% at 3 more"
  expect how_full([50, 30, 50]) == "Charge to between 30% and 50% at 3 stops"
  expect how_full([50, 70, 30, 50]) == "Charge to between 30% and 70% at 4 stops"
}

// With no stop, 200 km can be driven at up to 109 km/h, in 110 minutes. At 120 it takes 100 minutes
// and 50.56 kWh, so it has to charge from 49.44% to 61%, which takes 13 minutes and a stop.
const one_jump = Trip { ..simple_trip, distance: in_km(200), limit: in_km(120) }

test "flat out is compared with the best speed" {
  expect about(Trip { ..one_jump, stop_minutes: 15 }, (sweep, best) => why_not_faster(sweep, best))
    == "At your limit of 120 km/h, you'd gain 10 min on the road and lose 28 min at chargers."
}

test "a limit that's impossible, or that's the best, is called so" {
  expect about(
    Trip { ..one_jump, spacing: in_km(200) },
    (sweep, best) => why_not_faster(sweep, best),
  ) == "At your limit of 120 km/h, the car can't cover the 200 km to the end and keep its reserve."
  expect about(simple_trip, (sweep, best) => why_not_faster(sweep, best))
    == "That's your limit. Nothing from 50 to 100 km/h arrives sooner."
}

test "an easier pace is suggested only if it saves energy" {
  // 100 km/h takes 120 minutes and 40 kWh, and 109 takes 110 minutes and 44.5 kWh.
  expect about(Trip { ..one_jump, limit: in_km(109) }, (sweep, best) => easier_pace(sweep, best))
    == "In no hurry? At 100 km/h you'd arrive 10 min later and save 4 kWh."
  cold_crawl = Trip { ..simple_trip, distance: in_km(100), limit: in_km(60), heating: 80 }
  expect about(cold_crawl, (sweep, best) => easier_pace(sweep, best)) is none
}

test "an impossible trip is explained by its thriftiest speed" {
  // The car uses least at 69 km/h, where 200 km takes 50.6 kWh.
  expect why_impossible(Sweep(Trip { ..simple_trip, heating: 80, spacing: in_km(200) }))
    == "At 69 km/h it takes 102% of the battery to bridge the 200 km to a charger, and you start "
      + "with 90% above your reserve."
  expect why_impossible(Sweep(Trip { ..simple_trip, start_charge: 10 }))
    == "The battery starts at 10%, which leaves nothing above your 10% reserve."
}

test "with a list, a later gap that fails is named by its ends" {
  var given = shuffled_mill_trip
  given.chargers[0].is_out_of_service = true
  given.chargers[2].is_out_of_service = true
  expect shortfall(given, 100)
    == "At 100 km/h the gap from Mill (100 km) to the destination takes 120% of the battery, and a "
      + "full one has 90% above your reserve."
  expect about(given, (sweep, best) => why_not_faster(sweep, best))
    == "At your limit of 100 km/h, the car can't bridge the gap from Mill (100 km) to the "
      + "destination and keep its reserve."

  given.chargers[2].is_out_of_service = false
  given.distance = in_km(700)
  expect why_impossible(Sweep(given))
    == "At 50 km/h the gap from Ford (200 km) to the destination takes 110% of the battery, and a "
      + "full one has 90% above your reserve."
}

test "the gap that's named is the first to fail, though a later one is longer" {
  given = Trip {
    ..shuffled_mill_trip,
    distance: in_km(900),
    start_charge: 49,
    chargers: [charger("Far", 326, 50), charger("", 100, 50)],
  }

  expect shortfall(given, 100)
    == "At 100 km/h the gap from the start to the charger at 100 km takes 40% of the battery, and "
      + "you start with 39% above your reserve."
  expect shortfall(Trip { ..given, start_charge: 50 }, 100)
    == "At 100 km/h the gap from the charger at 100 km to Far (326 km) takes 91% of the battery, "
      + "and a full one has 90% above your reserve."
  expect shortfall(Trip { ..given, start_charge: 5, units: :miles }, 62)
    == "At 62 mph the gap from the start to the charger at 62 mi takes 40% of the battery, and you "
      + "start at 5%, which leaves nothing above your 10% reserve."
}

test "a fuller start is advised just when it would bring the trip nearer to working" (drawn: Trip) {
  var given = on_scales(drawn)
  given.start_charge = each(given.start_charge, given.reserve, given.reserve + 20, 99, 100)
  given.distance = each(given.distance, in_km(30))
  given.destination_charge = each(given.destination_charge, some(90))
  for speed in slowest_tried(given)..=given.top_speed() {
    if Route(given, speed).is_possible() { return }
  }

  swept = Sweep(given)
  (full, speed) = (Trip { ..given, start_charge: 100 }, thriftiest(swept))
  would_help = Route(full, speed).is_possible() or shortfall(full, speed) != why_impossible(swept)
  expect remedies(swept).contains("a fuller start") == would_help

  // With nothing to spend, no charger is near enough and no heater low enough.
  expect (remedies(swept) == "Try a fuller start or a smaller reserve.")
    == (given.start_charge <= given.reserve)
}
