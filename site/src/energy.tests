import ./trip { Figure, Units, example, in_km, in_miles }

const calm = Trip {
  ..example,
  car: Car { ..example.car, battery: 774, consumption: in_km(200) },
  headwind: in_km(0),
  heating: 0,
}

test "one percent of 77.4 kWh is 774 Wh" { expect one_percent(calm.car) == 774_000_000_000 }

test "at the rated speed in still air, the car uses what its owner entered" {
  expect drain(calm, 100) == 200_000

  // 200 Wh for each mile is 124,274.2 mWh for each km.
  imperial = Trip { ..calm, units: :miles, car: Car { ..calm.car, consumption: in_miles(200) } }
  expect drain(imperial, 62) == 124_275
}

test "drag grows with the square of the speed through the air" {
  // That's 80 Wh of rolling, and 120 Wh of drag times 1.5 squared.
  expect drain(calm, 150) == 350_000
  expect drain(Trip { ..calm, headwind: in_km(50) }, 100) == 350_000
  expect drain(Trip { ..calm, headwind: in_km(-50) }, 100) == 110_000
}

test "a tailwind that outruns the car doesn't count as drag" {
  expect drain(Trip { ..calm, headwind: in_km(-60) }, 50) == 80_000
}

test "a 3 kW heater adds 30 Wh to each km at 100 km/h, and 60 Wh at 50" {
  heated = Trip { ..calm, heating: 30 }
  expect drain(heated, 100) == 230_000
  expect drain(heated, 50) == 170_000
}

test "more wind or heat never saves energy" (any_trip: Trip, speed: Speed) {
  expect drain(Trip { ..any_trip, headwind: Figure { ..any_trip.headwind, amount: 60 } }, speed)
    >= drain(any_trip, speed)
  expect drain(Trip { ..any_trip, heating: 80 }, speed) >= drain(any_trip, speed)
}

fn km_in(amount: Int, units: Units) -> F64 {
  F64(amount) * if units == :km { 1.0 } else { 1.609344 }
}

test "any trip's drain is the formula's, rounded up" (given: Trip, speed: Speed) {
  (km_h, consumption) = (km_in(speed, given.units), given.car.consumption)
  rated = km_in(if consumption.units == :km { 100 } else { 62 }, consumption.units)
  through_air = max(km_h + km_in(given.headwind.amount, given.headwind.units), 0.0) / rated
  rated_wh = F64(consumption.amount) / km_in(1, consumption.units)
  driving_wh = rated_wh * (0.4 + 0.6 * through_air * through_air)
  heating_wh = F64(given.heating) * 100.0 / km_h
  over = F64(drain(given, speed)) - (driving_wh + heating_wh) * 1000.0

  // The millionth is for the floats here.
  expect -0.000001 < over < 2.0
}
