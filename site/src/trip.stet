// Everything that the owner tells the page about a trip.
//
// Each figure stays in the units that it was entered in, since rounding it to others would make it
// a different trip. The trip's own units are those that it's shown in, and that speeds are tried
// in.

// A car's consumption is given at the `rated_speed`, and the search starts at the `slowest_speed`.
pub table Units | distance: Str | speed: Str | in_mm: Int | rated_speed: Speed
    | slowest_speed: Speed {
  km    | "km" | "km/h" | 1_000_000 | 100 | 50
  miles | "mi" | "mph"  | 1_609_344 | 62  | 30
}

// A length in mm, to the nearest whole km or mile.
pub fn Units.nearest(self, mm: Int) -> Int { (mm + @in_mm / 2) / @in_mm }

// A length, a speed or a consumption, as it was entered.
pub data Figure { amount: Int, units: Units }

pub fn in_km(amount: Int) -> Figure { Figure { amount, units: :km } }

pub fn in_miles(amount: Int) -> Figure { Figure { amount, units: :miles } }

// A length in mm, or a speed in mm an hour, both of which are exact for km and for miles.
pub fn Figure.mm(self) -> Int {
  claim result == exact_mm(@amount, @units)

  @amount * @units.in_mm
}

// A mile is exactly 1,609,344 mm. The claims spell that out, so as not to trust the table above.
pub spec fn exact_mm(amount: Int, units: Units) -> Int {
  if units == :miles { amount * 1_609_344 } else { amount * 1_000_000 }
}

pub type Speed = Int where 30 <= it <= 200
pub type Percent = Int where 0 <= it <= 100
pub type DestinationCharge = Int where 0 <= it <= 90
pub type Kilowatts = Int where 5 <= it <= 500

pub type Distance = Figure where 6 <= it.amount <= 3000
pub type Spacing = Figure where 12 <= it.amount <= 800
pub type Headwind = Figure where -60 <= it.amount <= 60
pub type Consumption = Figure where 100 <= it.amount <= 800

pub type Limit = Figure
  where if it.units == :km { 50 <= it.amount <= 200 } else { 31 <= it.amount <= 124 }

pub const max_points = 8

// The car takes `power` when its battery is `percent` full.
pub data Point { percent: Percent, power: Kilowatts }

// The points stay in the order that they were entered, so no row moves while it's being edited.
pub type Curve = List<Point> where 1 <= it.size <= max_points

pub data Car {
  // The usable capacity, in tenths of a kWh.
  battery: Int where 100 <= it <= 2000,
  // In Wh for each km or mile, at the rated speed in still air with the heating off.
  consumption: Consumption,
  curve: Curve,
}

pub const max_chargers = 60
pub const max_name_length = 40

pub type Name = Text where it.char_count() <= max_name_length

// A distance from the start.
pub type Milestone = Figure
  where if it.units == :km { 1 <= it.amount <= 3000 } else { 1 <= it.amount <= 1864 }

pub data Charger {
  name: Name = "",
  distance: Milestone,
  power: Int where 10 <= it <= 400,
  // For a queue or a slow exit, on top of what any stop costs.
  extra_minutes: Int where 0 <= it <= 120 = 0,
  is_out_of_service: Bool = false,
}

// The chargers stay in the order that they were entered, like the curve's points.
pub type Chargers = List<Charger> where it.size <= max_chargers

// Which chargers the road has. A trip keeps the figures for both, so switching loses neither.
pub table Road | label: Str {
  even         | "Evenly spaced"
  listed       | "Listed"
}

pub data Trip {
  units: Units,
  car: Car,
  distance: Distance,
  road: Road = :even,
  chargers: Chargers = [],
  // An even road has a charger of `charger_power` at every multiple of this, but none at the start.
  spacing: Spacing,
  limit: Limit,
  // A tailwind is negative.
  headwind: Headwind,
  // In tenths of a kW.
  heating: Int where 0 <= it <= 80,
  start_charge: Percent,
  reserve: Percent,
  // The least to arrive with. The reserve holds at the destination too, whatever this is.
  destination_charge: DestinationCharge? = none,
  charger_power: Kilowatts,
  // What a stop costs apart from charging: leaving the road, plugging in and paying.
  stop_minutes: Int where 0 <= it <= 30,
}

// A charger at or past the destination is unused.
pub fn Trip.passes(self, charger: Charger) -> Bool { charger.distance.mm() < @distance.mm() }

// Whether a speed, in the trip's units, is within the limit.
pub spec fn Trip.allows(self, speed: Int) -> Bool {
  exact_mm(speed, @units) <= exact_mm(@limit.amount, @limit.units)
}

// The fastest whole speed, in the trip's units, that isn't over the limit.
pub fn Trip.top_speed(self) -> Speed {
  claim @allows(result) and not @allows(result + 1)

  @limit.mm() / @units.in_mm
}

// The trip that a first visit shows.
pub const example = Trip {
  units: :km,
  car: Car {
    battery: 500,
    consumption: in_km(170),
    curve: [
      Point { percent: 10, power: 85 },
      Point { percent: 30, power: 75 },
      Point { percent: 55, power: 50 },
      Point { percent: 80, power: 28 },
    ],
  },
  distance: in_km(500),
  spacing: in_km(40),
  limit: in_km(160),
  headwind: in_km(15),
  heating: 20,
  start_charge: 100,
  reserve: 10,
  charger_power: 150,
  stop_minutes: 10,
}
