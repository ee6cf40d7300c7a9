// How fast the battery drains. Energy is counted in milliwatt-hours, as whole numbers, so that a
// comparison with the reserve is exact.
import ./trip { Car, Speed, Trip }

pub const per_wh = 1000
pub const per_kwh = 1_000_000

// At the rated speed, this many thousandths of the consumption go on pushing air aside. The rest
// goes on the tires and the drivetrain, which cost much the same for each km at any speed.
const air_share = 600

pub type Drain = Int where 1 <= it <= 100_000_000
pub type OnePercent = Int where 100_000 <= it <= 2_000_000

// The energy in one percent of the battery.
pub fn one_percent(car: Car) -> OnePercent { car.battery * per_kwh / 1000 }

// The energy that each km or mile takes. Fractions are rounded up, to err on the safe side.
pub fn drain(trip: Trip, speed: Speed) -> Drain {
  // It's never less than the formula's exact answer, and is over by less than 2 mWh. Both sides are
  // multiplied by `scale`, to clear the fractions.
  spec rated = if trip.units == :km { 100 } else { 62 }
  spec through_air = max(speed + trip.headwind, 0)
  spec scale = rated * rated * speed
  spec exact = trip.car.consumption * (400 * rated * rated + 600 * through_air * through_air)
      * speed
    + trip.heating * 100_000 * rated * rated
  claim exact <= result * scale < exact + 2 * scale

  rated_speed = trip.units.rated_speed
  air_speed = max(speed + trip.headwind, 0)

  rolling = trip.car.consumption * (per_wh - air_share)
  air = (trip.car.consumption * air_share * air_speed * air_speed).ceil_div(
    rated_speed * rated_speed
  )

  // The heater runs by the hour, so it takes more from each km at a lower speed.
  heating = (trip.heating * per_kwh / 10).ceil_div(speed)

  rolling + air + heating
}
