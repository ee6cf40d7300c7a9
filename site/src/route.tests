import ./samples { km }

// Each km takes half a percent, so a gap takes 40%.
const road = Route {
  distance: 300 * km,
  spacing: 80 * km,
  start_charge: 90,
  reserve: 10,
  one_percent: 500_000_000_000,
  drain: 250_000,
}

fn driven(advice: [(Int, Percent)]) -> List<(Int, Int, Int)> {
  road.drive(Map.of(advice, it => (it.0 * km, it.1)))
    .map(leg => (leg.from / km, leg.to / km, leg.percent))
}

test "arriving with exactly the reserve is possible, and with any less isn't" {
  expect Route { ..road, start_charge: 50 }.is_possible()
  expect not Route { ..road, start_charge: 50, drain: 250_001 }.is_possible()
}

test "a trip that ends before the first charger only has to cover its own length" {
  expect Route { ..road, distance: 20 * km, start_charge: 20 }.is_possible()
  expect not Route { ..road, distance: 21 * km, start_charge: 20 }.is_possible()
}

test "good advice is followed" {
  expect driven([(160, 50), (240, 40)]) == [(0, 160, 90), (160, 240, 50), (240, 300, 40)]
}

test "advice that would strand the car, or take charge out of it, isn't followed" {
  filling_up = [(0, 160, 90), (160, 300, 100)]
  expect driven([]) == filling_up
  expect driven([(160, 49)]) == filling_up
  expect driven([(80, 50)]) == filling_up
  expect driven([(100, 95)]) == filling_up
}
