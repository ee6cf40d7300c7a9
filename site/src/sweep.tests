import ./samples { simple_trip }
import ./trip { Car, Point, in_km }

fn best_speed(given: Trip) -> Int? { Sweep(given).best()?.speed }

// It charges at a steady 30 kW, and stops cost nothing.
const slow_charger = Trip {
  ..simple_trip,
  car: Car { ..simple_trip.car, curve: [Point { percent: 100, power: 30 }] },
  distance: in_km(1000),
  limit: in_km(160),
  stop_minutes: 0,
}

test "the best speed is where calculus puts it" {
  // Each km takes 1 / v hours to drive and (80 + 0.012 v²) / 30,000 to charge for, and that sum is
  // least where v³ is 1,250,000, at 107.7 km/h. Charging by whole percents may move it a little.
  expect best_speed(slow_charger) is some(107..=109)
}

test "the limit is recommended when going faster would still pay" {
  expect best_speed(Trip { ..slow_charger, limit: in_km(90) }) == 90
}

test "of two speeds that take exactly as long, the slower is recommended" {
  // At 100 km/h, the fastest that needs no stop, 200 km takes two hours. At 150 it takes 80
  // minutes, 22 for a stop, and 18 to charge from 30% to 90% at a steady 100 kW.
  tied = Trip {
    ..simple_trip,
    car: Car { ..simple_trip.car, curve: [Point { percent: 100, power: 100 }] },
    distance: in_km(200),
    limit: in_km(150),
    reserve: 20,
    stop_minutes: 22,
  }

  quickest = Sweep(tied).plans().filter(plan => plan.total_ms <= 120 * 60_000)
  expect quickest.map(plan => (Int(plan.speed), Int(plan.total_ms)))
    == [(100, 7_200_000), (150, 7_200_000)]
  expect best_speed(tied) == 100
  expect best_speed(Trip { ..tied, stop_minutes: 21 }) == 150
}

test "speeds that arrive in the same minute aren't a tie" {
  // 10 km takes six minutes, to the nearest, at any speed from 93 km/h to 109.
  expect best_speed(Trip { ..simple_trip, distance: in_km(10) }) == 100
}

test "the speeds that can't bridge the gap are impossible, and no others" {
  trials = Sweep(Trip { ..simple_trip, limit: in_km(178) }).trials
  expect trials.filter(it => it.plan is none).map(it => Int(it.speed)) == [176, 177, 178]
}

test "with the heater on full, a speed can be too slow to be possible" {
  // The gap may take 225 Wh/km. It takes 270 at 50 km/h, and least, 253, at 69.
  cold = Trip { ..simple_trip, heating: 80, spacing: in_km(200) }
  expect best_speed(cold) is none

  // Now it may take 264.71. It takes 264.65 at 53 km/h, and 264.94 at 89.
  speeds = Sweep(Trip { ..cold, spacing: in_km(170) }).plans().map(plan => plan.speed)
  expect speeds.first() == 53 and speeds.last() == 88 and speeds.size == 36
}

test "a battery that starts below the reserve makes every speed impossible" {
  expect best_speed(Trip { ..simple_trip, start_charge: 9, distance: in_km(6) }) is none
}

test "the slowest speed within a time is found" {
  // 100 km takes 70.6 minutes at 85 km/h, and 69.8 at 86.
  sweep = Sweep(Trip { ..simple_trip, distance: in_km(100) })
  expect sweep.slowest_within(70)?.speed == 86
  expect sweep.slowest_within(59) is none
}

test "a speed is looked up only if it was tried" {
  sweep = Sweep(simple_trip)
  expect [49, 50, 100, 101].map(speed => sweep.at(speed) is not none) == [false, true, true, false]
}
