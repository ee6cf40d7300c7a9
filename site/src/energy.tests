import ./trip { example }

const calm = Trip {
  ..example,
  car: Car { ..example.car, battery: 774, consumption: 200 },
  headwind: 0,
  heating: 0,
}

test "one percent of 77.4 kWh is 774 Wh" { expect one_percent(calm.car) == 774_000 }

test "at the rated speed in still air, the car uses what its owner entered" {
  expect drain(calm, 100) == 200_000
  expect drain(Trip { ..calm, units: :miles }, 62) == 200_000
}

test "drag grows with the square of the speed through the air" {
  // That's 80 Wh of rolling, and 120 Wh of drag times 1.5 squared.
  expect drain(calm, 150) == 350_000
  expect drain(Trip { ..calm, headwind: 50 }, 100) == 350_000
  expect drain(Trip { ..calm, headwind: -50 }, 100) == 110_000
}

test "a tailwind that outruns the car doesn't count as drag" {
  expect drain(Trip { ..calm, headwind: -60 }, 50) == 80_000
}

test "a 3 kW heater adds 30 Wh to each km at 100 km/h, and 60 Wh at 50" {
  heated = Trip { ..calm, heating: 30 }
  expect drain(heated, 100) == 230_000
  expect drain(heated, 50) == 170_000
}

test "more wind or heat never saves energy" (any_trip: Trip, speed: Speed) {
  expect drain(Trip { ..any_trip, headwind: 60 }, speed) >= drain(any_trip, speed)
  expect drain(Trip { ..any_trip, heating: 80 }, speed) >= drain(any_trip, speed)
}

test "any trip's drain is the formula's, rounded up" (given: Trip, speed: Speed) {
  through_air = F64(max(speed + given.headwind, 0)) / if given.units == :km { 100.0 } else { 62.0 }
  driving_wh = F64(given.car.consumption) * (0.4 + 0.6 * through_air * through_air)
  heating_wh = F64(given.heating) * 100.0 / F64(speed)
  over = F64(drain(given, speed)) - (driving_wh + heating_wh) * 1000.0

  // The millionth is for the floats here.
  expect -0.000001 < over < 2.0
}
