// Plans for roads with a list of chargers.
import ./charging { Timetable }
import ./energy
import ./minutes { Minutes }
import ./samples { charger, shuffled_mill_trip }
import ./sweep { Sweep }
import ./trip { Car, Curve, DestinationCharge, Figure, Units, example, in_km }

// The best speed, each stop's charger and percents, and the sum.
fn answer(given: Trip) -> Text {
  best = Sweep(given).best() else return "impossible"
  stops = List.filled_by(best.stops(), i => {
    (site, stage) = (best.route.sites[best.legs[i + 1].charger], best.stages()[i])
    "{site.name} {stage.arrives_with}-{stage.charges_to else 0}, "
  })

  Minutes { driving, charging, stopping } = best.minutes
  "{best.speed}: {stops.join("")}{driving}+{charging}+{stopping}"
}

fn impossible_speeds(given: Trip) -> List<Int> {
  Sweep(given).trials.filter(trial => trial.plan is none).map(trial => Int(trial.speed))
}

test "each stop is held to its own charger's power" {
  expect answer(shuffled_mill_trip) == "100: Mill 60-100, Heath 20-50, 240+23+10"
}

test "extra minutes count as stopping, and only where the car stops" {
  var given = shuffled_mill_trip
  given.chargers[0].extra_minutes = 5
  expect answer(given) == "100: Mill 60-100, Heath 20-50, 240+23+15"
  given.chargers[0].extra_minutes = 20
  expect answer(given) == "100: Mill 60-100, Ford 60-90, 240+38+10"
}

test "a charger that's out of service isn't used" {
  var given = shuffled_mill_trip
  given.chargers[1].is_out_of_service = true
  expect answer(given) == "100: Ford 20-50, Heath 10-50, 240+50+10"
}

test "a later gap can make a speed impossible" {
  var given = shuffled_mill_trip
  given.chargers[0].is_out_of_service = true
  given.chargers[2].is_out_of_service = true
  expect answer(given) == "76: Mill 70-100, 316+6+5"
  expect impossible_speeds(given) == List.filled_by(24, i => 77 + i)
}

test "of two chargers at one place the quicker is used, and one at the destination is ignored" {
  var given = Trip {
    ..shuffled_mill_trip,
    distance: in_km(300),
    chargers: [charger("Slow", 150, 30), charger("Fast", 150, 150, 20), charger("End", 300, 400)],
  }

  expect sites_of(given).map(site => site.name) == ["Slow", "Fast"]
  expect answer(given) == "100: Fast 40-70, 180+6+25"
  given.chargers[1].extra_minutes = 30
  expect answer(given) == "100: Slow 40-70, 180+30+5"
}

test "an empty list is a road with no chargers" {
  given = Trip { ..shuffled_mill_trip, distance: in_km(250), chargers: [] }
  expect answer(given) == "91: 165+0+0"
  expect impossible_speeds(given) == List.filled_by(9, i => 92 + i)
}

test "listing an even road's chargers gives the same plans, and an even road ignores the list" {
  twelve = List.filled_by(12, i => charger("", 480 - 40 * i, 150))
  expect Sweep(Trip { ..example, road: :listed, chargers: twelve }).trials == Sweep(example).trials
  expect Sweep(Trip { ..example, chargers: shuffled_mill_trip.chargers }).trials
    == Sweep(example).trials
}

// Chargers are at multiples of 40 km or miles, so they often share a place, and some are too far.
data Entry {
  place: Int where 1 <= it <= 9,
  units: Units,
  power: Int where 10 <= it <= 120,
  extra_minutes: Int where 0 <= it <= 20,
  is_out_of_service: Bool,
}

type Entries = List<Entry> where it.size <= 7

// The ticket's rules, in a plain form. From each way of setting off, it tries each listed charger
// and each percent, and returns the least time that's lost.
fn least_lost(given: Trip, speed: Int) -> Int? {
  (percent_holds, drain) = (given.car.battery * 1_000_000_000, energy.drain(given, speed))
  reserve = given.reserve * percent_holds
  var departures: List<(Int, Int, Int)> = [(0, given.start_charge, 0)]
  for it in given.chargers.sorted_by(it => it.distance.mm()) {
    place = it.distance.mm()
    if it.is_out_of_service or place >= given.distance.mm() { continue }
    timetable = Timetable(given.car, it.power)
    var least = List.filled(101, Int.max_value())
    for (from, percent, lost) in departures {
      charge = percent * percent_holds - (place - from) * drain
      if from == place or charge < reserve { continue }
      arrived =
        lost + (given.stop_minutes + it.extra_minutes) * 60_000 - timetable.to_charge(charge)
      for to in charge / percent_holds + 1..=100 {
        least[to] = min(least[to], arrived + timetable.to_percent(to))
      }
    }

    for to, lost in least {
      if lost < Int.max_value() { departures.push((place, to, lost)) }
    }
  }

  at_the_end = max(reserve, (given.destination_charge else 0) * percent_holds)
  departures
    .filter(it => it.1 * percent_holds - (given.distance.mm() - it.0) * drain >= at_the_end)
    .map(it => it.2)
    .min()
}

test "any list gives the times that trying every stop does" (
  entries: Entries,
  curve: Curve,
  missing_at_start: u8,
  destination_charge: DestinationCharge?,
) {
  given = Trip {
    ..shuffled_mill_trip,
    car: Car { ..shuffled_mill_trip.car, battery: 300, curve },
    distance: in_km(320),
    limit: in_km(51),
    start_charge: 100 - Int(missing_at_start) / 3,
    destination_charge,
    chargers: entries.map(it => Charger {
      distance: Figure { amount: 40 * it.place, units: it.units },
      power: it.power,
      extra_minutes: it.extra_minutes,
      is_out_of_service: it.is_out_of_service,
    }),
  }

  for trial in Sweep(given).trials {
    driving_ms = 320 * 3_600_000 / trial.speed
    expect trial.plan.map(plan => plan.total_ms - driving_ms) == least_lost(given, trial.speed)
  }
}
