// The numbers in a trip that the owner can set, with their labels, units and bounds.
import ./trip { Figure, Trip, Units }

// A setting's unit, which for the first three depends on whether the trip is in km or miles.
pub type Measure =
  | length
  | speed
  | consumption
  | percent
  | power
  | tenths_of_kw
  | tenths_of_kwh
  | time

// The bounds are for a trip in km, and `step` is for the slider.
pub table Setting | label: Str           | measure: Measure | low: Int | high: Int | step: Int {
  distance        | "Trip length"        | :length          | 10       | 3000      | 10
  spacing         | "Charger spacing"    | :length          | 20       | 500       | 5
  limit           | "Speed limit"        | :speed           | 50       | 200       | 5
  headwind        | "Headwind"           | :speed           | -60      | 60        | 1
  heating         | "Cabin heating"      | :tenths_of_kw    | 0        | 80        | 1
  start_charge    | "Starting charge"    | :percent         | 0        | 100       | 1
  reserve         | "Reserve"            | :percent         | 0        | 50        | 1
  battery         | "Usable battery"     | :tenths_of_kwh   | 100      | 2000      | 10
  consumption     | "Consumption"        | :consumption     | 100      | 450       | 5
  charger_power   | "Charger power"      | :power           | 10       | 400       | 10
  stop_minutes    | "Time lost per stop" | :time            | 0        | 30        | 1
}

// The setting as it was entered. One that's the same in km and miles is in the trip's units.
pub fn Setting.entered(self, trip: Trip) -> Figure {
  amount = match self {
    :distance => return trip.distance
    :spacing => return trip.spacing
    :limit => return trip.limit
    :headwind => return trip.headwind
    :consumption => return trip.car.consumption
    :heating => Int(trip.heating)
    :start_charge => trip.start_charge
    :reserve => trip.reserve
    :battery => trip.car.battery
    :charger_power => trip.charger_power
    :stop_minutes => trip.stop_minutes
  }

  Figure { amount, units: trip.units }
}

// What the setting's box shows, in the trip's units. A limit is rounded down.
pub fn Setting.of(self, trip: Trip) -> Int {
  if self == :limit { return trip.top_speed() }
  figure = @entered(trip)
  @measure.convert(figure.amount, figure.units, trip.units)
}

// The value is in the trip's units, and has to be within the setting's scale.
pub fn Setting.set(self, edit trip: Trip, value: Int) {
  claim @of(trip) == value and @entered(trip) == Figure { amount: value, units: trip.units }
  claim every other: Setting {
    other == self or other.entered(trip) == other.entered(old trip)
  }

  claim trip.units == old trip.units and trip.car.curve == old trip.car.curve
  claim trip.road == old trip.road and trip.chargers == old trip.chargers
  claim trip.destination_charge == old trip.destination_charge
  claim trip.limit
    == if self == :limit { Figure { amount: value, units: trip.units } } else { old trip.limit }

  figure = Figure { amount: value, units: trip.units }
  match self {
    :distance => trip.distance = figure
    :spacing => trip.spacing = figure
    :limit => trip.limit = figure
    :headwind => trip.headwind = figure
    :consumption => trip.car.consumption = figure
    :heating => trip.heating = value
    :start_charge => trip.start_charge = value
    :reserve => trip.reserve = value
    :battery => trip.car.battery = value
    :charger_power => trip.charger_power = value
    :stop_minutes => trip.stop_minutes = value
  }
}

// The values that a field takes, and how they're written.
pub data Scale { low: Int, high: Int, unit: Text, is_in_tenths: Bool = false }

pub fn Setting.scale(self, units: Units) -> Scale {
  Scale {
    low: @measure.convert(@low, :km, units),
    high: @measure.convert(@high, :km, units),
    unit: @measure.unit(units),
    is_in_tenths: @measure is :tenths_of_kw | :tenths_of_kwh,
  }
}

// The charge at destination isn't a Setting, since those always have a value.
pub const destination_scale = Scale { low: 0, high: 90, unit: "%" }

// Nor are a curve's points, since their number varies.
pub const point_percent_scale = Scale { low: 0, high: 100, unit: "%" }
pub const point_power_scale = Scale { low: 5, high: 500, unit: "kW" }

fn Measure.unit(self, units: Units) -> Text {
  match self {
    :length => units.distance
    :speed => units.speed
    :consumption => "Wh/{units.distance}"
    :percent => "%"
    :power | :tenths_of_kw => "kW"
    :tenths_of_kwh => "kWh"
    :time => "min"
  }
}

// Converts to the nearest whole number, which will do for showing but not for planning.
fn Measure.convert(self, value: Int, from: Units, to: Units) -> Int {
  if from == to { return value }
  factor = match self {
    :length | :speed => F64(from.in_mm) / F64(to.in_mm)
    :consumption => F64(to.in_mm) / F64(from.in_mm)
    else => return value
  }

  (F64(value) * factor).round().to_int_clamped()
}

type Tenths = Decimal(1)

pub fn Scale.write(self, value: Int) -> Text {
  if @is_in_tenths { "{Tenths.units(value)}" } else { "{value}" }
}

// Returns none unless the text is a number on this scale. A comma will do for a decimal point.
pub fn Scale.read(self, text: Str) -> Int? {
  claim if result is some(value) { @low <= value <= @high }

  value = if @is_in_tenths {
    Int((try Tenths.read(text.trim().replace(",", "."))).units)
  } else {
    try text.trim().to_int()
  }

  if @low <= value <= @high { value } else { none }
}

pub fn Scale.describe(self) -> Text {
  range = "from {@write(@low)} to {@write(@high)}"
  if @is_in_tenths { "a number {range}, to one decimal place" } else { "a whole number {range}" }
}
