// Everything that the owner tells the page about a trip.
//
// Distances and speeds are whole numbers in the trip's own units. The limit alone stays in the
// units that it was entered in, since rounding it to others could raise it.

// A car's consumption is given at the `rated_speed`, and the search starts at the `slowest_speed`.
pub table Units | distance: Str | speed: Str | in_mm: Int | rated_speed: Speed
    | slowest_speed: Speed {
  km    | "km" | "km/h" | 1_000_000 | 100 | 50
  miles | "mi" | "mph"  | 1_609_344 | 62  | 30
}

pub type Speed = Int where 30 <= it <= 200
pub type Distance = Int where 6 <= it <= 3000
pub type Spacing = Int where 12 <= it <= 800
pub type Percent = Int where 0 <= it <= 100
pub type Kilowatts = Int where 5 <= it <= 500

pub data Limit { speed: Int, units: Units }
  where if units == :km { 50 <= speed <= 200 } else { 31 <= speed <= 124 }

pub fn Limit.km_h(speed: Int) -> Limit { Limit { speed, units: :km } }

// A mile is exactly 1,609,344 mm. The claims spell that out, so as not to trust the table above.
spec fn mm_an_hour(speed: Int, units: Units) -> Int {
  speed * if units == :miles { 1_609_344 } else { 1_000_000 }
}

pub spec fn Limit.allows(self, speed: Int, units: Units) -> Bool {
  mm_an_hour(speed, units) <= mm_an_hour(@speed, @units)
}

pub const max_points = 8

// The car takes `power` when its battery is `percent` full.
pub data Point { percent: Percent, power: Kilowatts }

// The points stay in the order that they were entered, so no row moves while it's being edited.
pub type Curve = List<Point> where 1 <= it.size <= max_points

pub data Car {
  // The usable capacity, in tenths of a kWh.
  battery: Int where 100 <= it <= 2000,
  // In Wh for each km or mile, at the rated speed in still air with the heating off.
  consumption: Int where 100 <= it <= 800,
  curve: Curve,
}

pub data Trip {
  units: Units,
  car: Car,
  distance: Distance,
  // There's a charger at every multiple of this distance, but none at the start.
  spacing: Spacing,
  limit: Limit,
  // A tailwind is negative.
  headwind: Int where -60 <= it <= 60,
  // In tenths of a kW.
  heating: Int where 0 <= it <= 80,
  start_charge: Percent,
  reserve: Percent,
  charger_power: Kilowatts,
  // What a stop costs apart from charging: leaving the road, plugging in and paying.
  stop_minutes: Int where 0 <= it <= 30,
}

// The fastest whole speed, in the trip's units, that isn't over the limit.
pub fn Trip.top_speed(self) -> Speed {
  claim @limit.allows(result, @units) and not @limit.allows(result + 1, @units)

  @limit.speed * @limit.units.in_mm / @units.in_mm
}

// The trip that a first visit shows.
pub const example = Trip {
  units: :km,
  car: Car {
    battery: 500,
    consumption: 170,
    curve: [
      Point { percent: 10, power: 85 },
      Point { percent: 30, power: 75 },
      Point { percent: 55, power: 50 },
      Point { percent: 80, power: 28 },
    ],
  },
  distance: 500,
  spacing: 40,
  limit: Limit.km_h(160),
  headwind: 15,
  heating: 20,
  start_charge: 100,
  reserve: 10,
  charger_power: 150,
  stop_minutes: 10,
}
