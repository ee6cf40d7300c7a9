// How fast the battery drains. Energy is counted in nanowatt-hours and lengths in mm, as whole
// numbers, so that a comparison with the reserve is exact.
import ./trip { Car, Consumption, Speed, Trip, exact_mm }

pub const per_wh = 1_000_000_000
pub const per_kwh = 1000 * per_wh

// At the rated speed, this many thousandths of the consumption go on pushing air aside. The rest
// goes on the tires and the drivetrain, which cost much the same for each km at any speed.
const air_share = 600

// Nanowatt-hours for each mm, which is the same as milliwatt-hours for each km.
pub type Drain = Int where 1 <= it <= 100_000_000
pub type OnePercent = Int where 100 * per_wh <= it <= 2000 * per_wh

// The energy in one percent of the battery.
pub fn one_percent(car: Car) -> OnePercent { car.battery * per_wh }

// The energy that each mm takes. Fractions are rounded up, to err on the safe side.
pub fn drain(trip: Trip, speed: Speed) -> Drain {
  // It's never less than the formula's exact answer, and is over by less than 2 mWh for each km.
  // Both sides are multiplied by `scale`, to clear the fractions.
  spec given = trip.car.consumption
  spec rated = if given.units == :km { 100_000_000 } else { 62 * 1_609_344 }
  spec over_road = exact_mm(speed, trip.units)
  spec through_air = max(over_road + exact_mm(trip.headwind.amount, trip.headwind.units), 0)
  spec scale = exact_mm(1, given.units) * rated * rated * over_road
  spec exact = given.amount * 1_000_000 * (400 * rated * rated + 600 * through_air * through_air)
      * over_road
    + trip.heating * 100_000_000_000 * exact_mm(1, given.units) * rated * rated
  claim exact <= result * scale < exact + 2 * scale

  road_speed = speed * trip.units.in_mm
  driving = driving_drain(trip.car.consumption, max(road_speed + trip.headwind.mm(), 0))

  // The heater runs by the hour, so it takes more from each km at a lower speed.
  heating = (trip.heating * per_kwh / 10).ceil_div(road_speed)

  proof sum_of_ceilings(
    driving,
    given.amount * 1_000_000 * (400 * rated * rated + 600 * through_air * through_air),
    exact_mm(1, given.units) * rated * rated,
    heating,
    trip.heating * 100_000_000_000,
    over_road,
  )
  driving + heating
}

// In mm an hour. The most is 200 mph into a wind of 60.
type AirSpeed = Int where 0 <= it <= 260 * 1_609_344

fn driving_drain(consumption: Consumption, air_speed: AirSpeed) -> Int {
  claim 1 <= result <= 10_000_000

  rated_speed = i128(consumption.units.rated_speed) * consumption.units.in_mm
  shares = (1000 - air_share) * rated_speed * rated_speed + air_share * i128(air_speed) * air_speed
  whole = consumption.units.in_mm * rated_speed * rated_speed
  Int((consumption.amount * (per_wh / 1000) * shares + whole - 1) / whole)
}

// Two fractions that are each rounded up are over their sum by less than 2.
proof fn sum_of_ceilings(a: Int, a_top: Int, a_bottom: Int, b: Int, b_top: Int, b_bottom: Int) {
  require a_top <= a * a_bottom < a_top + a_bottom and b_top <= b * b_bottom < b_top + b_bottom

  spec (top, bottom) = (a_top * b_bottom + b_top * a_bottom, a_bottom * b_bottom)
  claim top <= (a + b) * bottom < top + 2 * bottom
}
