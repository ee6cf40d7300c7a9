import ./trip { Car, Limit, Point, Trip }

// A trip with round numbers, for answers that can be worked out by hand.
//
// At 100 km/h the car uses 200 Wh/km, so a gap of 100 km takes 40% of its 50 kWh. It charges at
// 100 kW up to 50% and at 25 kW above that, so a percent takes 18 seconds or 72.
pub const simple_trip = Trip {
  units: :km,
  car: Car {
    battery: 500,
    consumption: 200,
    curve: [
      Point { percent: 50, power: 100 },
      Point { percent: 50, power: 25 },
      Point { percent: 100, power: 25 },
    ],
  },
  distance: 450,
  spacing: 100,
  limit: Limit.km_h(100),
  headwind: 0,
  heating: 0,
  start_charge: 100,
  reserve: 10,
  charger_power: 150,
  stop_minutes: 5,
}
