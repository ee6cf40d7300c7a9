// What can be entered for a listed charger.
import ./settings { Scale, Setting }
import ./trip { Units }

pub fn distance_scale(units: Units) -> Scale { Scale { ..Setting.distance.scale(units), low: 1 } }

pub const power_scale = Setting.charger_power.scale(:km)
pub const extra_scale = Scale { low: 0, high: 120, unit: "min" }
