// Whole plans, first on an even road and then with a list of chargers.
import ./energy
import ./minutes { Minutes }
import ./samples { charger, shuffled_mill_trip, simple_trip }
import ./trip { Car, Charger, Curve, DestinationCharge, Figure, Point, Units, example, in_km }

fn best_speed(given: Trip) -> Int? { Sweep(given).best()?.speed }

// It charges at a steady 30 kW, and stops cost nothing.
const slow_charger = Trip {
  ..simple_trip,
  car: Car { ..simple_trip.car, curve: [Point { percent: 100, power: 30 }] },
  distance: in_km(1000),
  limit: in_km(160),
  stop_minutes: 0,
}

test "the best speed is where calculus puts it" {
  // Each km takes 1 / v hours to drive and (80 + 0.012 v²) / 30,000 to charge for, and that sum is
  // least where v³ is 1,250,000, at 107.7 km/h. Charging by whole percents may move it a little.
  expect best_speed(slow_charger) is some(107..=109)
}

test "the limit is recommended when going faster would still pay" {
  expect best_speed(Trip { ..slow_charger, limit: in_km(90) }) == 90
}

test "of two speeds that take exactly as long, the slower is recommended" {
  // At 100 km/h, the fastest that needs no stop, 200 km takes two hours. At 150 it takes 80
  // minutes, 22 for a stop, and 18 to charge from 30% to 90% at a steady 100 kW.
  tied = Trip {
    ..simple_trip,
    car: Car { ..simple_trip.car, curve: [Point { percent: 100, power: 100 }] },
    distance: in_km(200),
    limit: in_km(150),
    reserve: 20,
    stop_minutes: 22,
  }

  quickest = Sweep(tied).plans().filter(plan => plan.total_ms <= 120 * 60_000)
  expect quickest.map(plan => (Int(plan.speed), Int(plan.total_ms)))
    == [(100, 7_200_000), (150, 7_200_000)]
  expect best_speed(tied) == 100
  expect best_speed(Trip { ..tied, stop_minutes: 21 }) == 150
}

test "speeds that arrive in the same minute aren't a tie" {
  // 10 km takes six minutes, to the nearest, at any speed from 93 km/h to 109.
  expect best_speed(Trip { ..simple_trip, distance: in_km(10) }) == 100
}

test "the speeds that can't bridge the gap are impossible, and no others" {
  trials = Sweep(Trip { ..simple_trip, limit: in_km(178) }).trials
  expect trials.filter(it => it.plan is none).map(it => Int(it.speed)) == [176, 177, 178]
}

test "with the heater on full, a speed can be too slow to be possible" {
  // The gap may take 225 Wh/km. It takes 270 at 50 km/h, and least, 253, at 69.
  cold = Trip { ..simple_trip, heating: 80, spacing: in_km(200) }
  expect best_speed(cold) is none

  // Now it may take 264.71. It takes 264.65 at 53 km/h, and 264.94 at 89.
  speeds = Sweep(Trip { ..cold, spacing: in_km(170) }).plans().map(plan => plan.speed)
  expect speeds.first() == 53 and speeds.last() == 88 and speeds.size == 36
}

test "a battery that starts below the reserve makes every speed impossible" {
  expect best_speed(Trip { ..simple_trip, start_charge: 9, distance: in_km(6) }) is none
}

test "the slowest speed within a time is found" {
  // 100 km takes 70.6 minutes at 85 km/h, and 69.8 at 86.
  sweep = Sweep(Trip { ..simple_trip, distance: in_km(100) })
  expect sweep.slowest_within(70)?.speed == 86
  expect sweep.slowest_within(59) is none
}

test "a speed is looked up only if it was tried" {
  sweep = Sweep(simple_trip)
  expect [49, 50, 100, 101].map(speed => sweep.at(speed) is not none) == [false, true, true, false]
}

// The best speed, each stop's charger and percents, and the sum.
fn answer(given: Trip) -> Text {
  best = Sweep(given).best() else return "impossible"
  stops = List.filled_by(best.stops(), i => {
    (site, stage) = (best.route.sites[best.legs[i + 1].charger], best.stages()[i])
    "{site.name} {stage.arrives_with}-{stage.charges_to else 0}, "
  })

  Minutes { driving, charging, stopping } = best.minutes
  "{best.speed}: {stops.join("")}{driving}+{charging}+{stopping}"
}

fn impossible_speeds(given: Trip) -> List<Int> {
  Sweep(given).trials.filter(trial => trial.plan is none).map(trial => Int(trial.speed))
}

test "each stop is held to its own charger's power" {
  expect answer(shuffled_mill_trip) == "100: Mill 60-100, Heath 20-50, 240+23+10"
}

test "extra minutes count as stopping, and only where the car stops" {
  var given = shuffled_mill_trip
  given.chargers[0].extra_minutes = 5
  expect answer(given) == "100: Mill 60-100, Heath 20-50, 240+23+15"
  given.chargers[0].extra_minutes = 20
  expect answer(given) == "100: Mill 60-100, Ford 60-90, 240+38+10"
}

test "a charger that's out of service isn't used" {
  var given = shuffled_mill_trip
  given.chargers[1].is_out_of_service = true
  expect answer(given) == "100: Ford 20-50, Heath 10-50, 240+50+10"
}

test "a later gap can make a speed impossible" {
  var given = shuffled_mill_trip
  given.chargers[0].is_out_of_service = true
  given.chargers[2].is_out_of_service = true
  expect answer(given) == "76: Mill 70-100, 316+6+5"
  expect impossible_speeds(given) == List.filled_by(24, i => 77 + i)
}

test "of two chargers at one place the quicker is used, and one at the destination is ignored" {
  var given = Trip {
    ..shuffled_mill_trip,
    distance: in_km(300),
    chargers: [charger("Slow", 150, 30), charger("Fast", 150, 150, 20), charger("End", 300, 400)],
  }

  expect answer(given) == "100: Fast 40-70, 180+6+25"
  given.chargers[1].extra_minutes = 30
  expect answer(given) == "100: Slow 40-70, 180+30+5"
}

test "an empty list is a road with no chargers" {
  given = Trip { ..shuffled_mill_trip, distance: in_km(250), chargers: [] }
  expect answer(given) == "91: 165+0+0"
  expect impossible_speeds(given) == List.filled_by(9, i => 92 + i)
}

test "listing an even road's chargers gives the same plans, and an even road ignores the list" {
  twelve = List.filled_by(12, i => charger("", 480 - 40 * i, 150))
  expect Sweep(Trip { ..example, road: :listed, chargers: twelve }).trials == Sweep(example).trials
  expect Sweep(Trip { ..example, chargers: shuffled_mill_trip.chargers }).trials
    == Sweep(example).trials
}

// Chargers are at multiples of 40 km or miles, so they often share a place, and some are too far.
data Entry {
  place: Int where 1 <= it <= 9,
  units: Units,
  power: Int where 10 <= it <= 120,
  extra_minutes: Int where 0 <= it <= 20,
  is_out_of_service: Bool,
}

type Entries = List<Entry> where it.size <= 7

// A plain search, which is kept apart from the real one on purpose. From each way of setting off,
// it tries each listed charger and each percent, and returns the least time that's lost.
fn least_lost(given: Trip, speed: Int) -> Int? {
  (percent_holds, drain) = (given.car.battery * 1_000_000_000, energy.drain(given, speed))
  reserve = given.reserve * percent_holds
  var departures: List<(Int, Int, Int)> = [(0, given.start_charge, 0)]
  for it in given.chargers.sorted_by(it => it.distance.mm()) {
    place = it.distance.mm()
    if it.is_out_of_service or place >= given.distance.mm() { continue }
    timetable = Timetable(given.car, it.power)
    var least = List.filled(101, Int.max_value())
    for (from, percent, lost) in departures {
      charge = percent * percent_holds - (place - from) * drain
      if from == place or charge < reserve { continue }
      arrived =
        lost + (given.stop_minutes + it.extra_minutes) * 60_000 - timetable.to_charge(charge)
      for to in charge / percent_holds + 1..=100 {
        least[to] = min(least[to], arrived + timetable.to_percent(to))
      }
    }

    for to, lost in least {
      if lost < Int.max_value() { departures.push((place, to, lost)) }
    }
  }

  at_the_end = max(reserve, (given.destination_charge else 0) * percent_holds)
  departures
    .filter(it => it.1 * percent_holds - (given.distance.mm() - it.0) * drain >= at_the_end)
    .map(it => it.2)
    .min()
}

test "any list gives the times that trying every stop does" (
  entries: Entries,
  curve: Curve,
  missing_at_start: u8,
  destination_charge: DestinationCharge?,
) {
  given = Trip {
    ..shuffled_mill_trip,
    car: Car { ..shuffled_mill_trip.car, battery: 300, curve },
    distance: in_km(320),
    limit: in_km(51),
    start_charge: 100 - Int(missing_at_start) / 3,
    destination_charge,
    chargers: entries.map(it => Charger {
      distance: Figure { amount: 40 * it.place, units: it.units },
      power: it.power,
      extra_minutes: it.extra_minutes,
      is_out_of_service: it.is_out_of_service,
    }),
  }

  for trial in Sweep(given).trials {
    driving_ms = 320 * 3_600_000 / trial.speed
    expect trial.plan.map(plan => plan.total_ms - driving_ms) == least_lost(given, trial.speed)
  }
}
