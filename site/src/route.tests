import ./samples { km, sites_every }

// The battery holds 50 kWh, and at the usual drain each km takes half a percent.
pub fn sample_route(
  distance: Length,
  sites: List<Site>,
  start_charge: Percent = 90,
  reserve: Percent = 10,
  destination_charge: Percent = 0,
  drain: Drain = 250_000,
) -> Route {
  Route {
    distance,
    sites,
    start_charge,
    reserve,
    destination_charge,
    one_percent: 500_000_000_000,
    drain,
  }
}

// A gap takes 40%.
const usual_route = sample_route(300 * km, sites_every(80, 300))

fn driven(advice: [(Int, Percent)]) -> List<(Int, Int, Int)> {
  usual_route.drive(
    Map.of(advice, it => (it.0 * km, TopUp { charger: it.0 / 80 - 1, percent: it.1 }))
  ).map(leg => (leg.from / km, leg.to / km, leg.percent))
}

test "arriving with exactly the reserve is possible, and with any less isn't" {
  expect Route { ..usual_route, start_charge: 50 }.is_possible()
  expect not Route { ..usual_route, start_charge: 50, drain: 250_001 }.is_possible()
}

test "a trip that ends before the first charger only has to cover its own length" {
  expect Route { ..usual_route, distance: 20 * km, sites: [], start_charge: 20 }.is_possible()
  expect not Route { ..usual_route, distance: 21 * km, sites: [], start_charge: 20 }.is_possible()
}

test "good advice is followed" {
  expect driven([(160, 50), (240, 40)]) == [(0, 160, 90), (160, 240, 50), (240, 300, 40)]
}

test "advice that would strand the car, or take charge out of it, isn't followed" {
  filling_up = [(0, 160, 90), (160, 300, 100)]
  expect driven([]) == filling_up
  expect driven([(160, 49)]) == filling_up
  expect driven([(80, 50)]) == filling_up
  expect driven([(100, 95)]) == filling_up
}

test "advice that would arrive with less than was asked for isn't followed" {
  // The last 60 km take 30%.
  for (advised, charged) in [(79, 100), (80, 80)] {
    advice = Map.of([240 * km], place => (place, TopUp { charger: 2, percent: advised }))
    legs = Route { ..usual_route, destination_charge: 50 }.drive(advice)
    expect legs.map(leg => (leg.from / km, Int(leg.percent)))
      == [(0, 90), (160, 100), (240, charged)]
  }
}

test "advice to use a charger that's somewhere else isn't followed" {
  for charger in [-1, 0, 2, 3] {
    legs = usual_route.drive(Map.of([160 * km], place => (place, TopUp { charger, percent: 90 })))
    expect legs.map(leg => (leg.charger, Int(leg.percent))) == [(start, 90), (1, 100)]
  }
}

fn failing(places: [Int]) -> (Int, Int, Int)? {
  sites = places.map(place => Site { place: place * km, power: 50 })
  gap = try Route { ..usual_route, distance: 600 * km, sites }.failing_gap()
  (gap.from / km, gap.to / km, gap.percent)
}

test "the first gap is driven on the starting charge, and the later ones on a full battery" {
  expect failing([160, 340, 340, 420]) is none
  expect failing([161, 340, 420]) == (0, 161, 90)
  expect failing([160, 160, 341, 420]) == (160, 341, 100)
  expect failing([160, 340, 419]) == (419, 600, 100)
  expect failing([10, 200]) == (10, 200, 100)
  expect failing([]) == (0, 600, 90)
}
