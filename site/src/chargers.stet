// What can be entered for a listed charger.
import ./settings { Scale, Setting }
import ./trip { Charger, Figure, Trip, Units }

pub fn distance_scale(units: Units) -> Scale { Scale { ..Setting.distance.scale(units), low: 1 } }

pub const power_scale = Setting.charger_power.scale(:km)
pub const extra_scale = Scale { low: 0, high: 120, unit: "min" }

// A charger to add and then edit, which starts out a little beyond the last to be added.
pub fn new_charger(trip: Trip) -> Charger {
  last = trip.chargers.last().map(charger => trip.units.nearest(charger.distance.mm())) else 0
  amount = min(last + 50, distance_scale(trip.units).high)
  Charger { distance: Figure { amount, units: trip.units }, power: 150 }
}
