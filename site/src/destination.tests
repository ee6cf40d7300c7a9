// What asking for a charge at destination does to the plans. page/destination.tests has its box and
// its words.
import ./samples { asking, no_chargers, shuffled_mill_trip }
import ./sweep { Sweep }
import ./trip { example, in_km }

// The best speed, its total minutes, and the fastest that works. Those below that all work too.
fn outcome(given: Trip) -> (Int, Int, Int)? {
  swept = Sweep(given)
  best = try swept.best()
  fastest = 49 + swept.plans().size
  expect swept.trials.all(trial => (trial.plan is none) == (trial.speed > fastest))
  (best.speed, best.minutes.total(), fastest)
}

test "asking for a charge costs time, and rules out the speeds that can't arrive with it" {
  expect outcome(asking(example, 30)) == (124, 6 * 60 + 23, 160)
  expect outcome(asking(shuffled_mill_trip, 61)) == (97, 5 * 60 + 4, 97)
  expect outcome(asking(shuffled_mill_trip, 78)) == (50, 8 * 60 + 36, 50)

  even = Trip { ..shuffled_mill_trip, road: :even, distance: in_km(200) }
  expect outcome(asking(even, 50)) == (100, 131, 100)
  expect outcome(asking(even, 70)) == (76, 2 * 60 + 49, 76)
}

test "with no chargers, the car slows down to arrive with enough" {
  expect outcome(asking(no_chargers, 30)) == (100, 90, 100)
  expect outcome(asking(no_chargers, 41)) == (98, 92, 98)
}

test "asking for no more than the reserve changes no plan" {
  given = each(example, shuffled_mill_trip, Trip { ..no_chargers, distance: in_km(250) })
  expect Sweep(asking(given, each(0, 5, 10))).trials.map(trial => trial.plan?.legs)
    == Sweep(given).trials.map(trial => trial.plan?.legs)
}
