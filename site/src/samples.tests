import ./settings { Setting }
import ./sites { Site }
import ./trip { Car, Charger, DestinationCharge, Point, Trip, example, in_km }

// A km, in the mm that a route is measured in.
pub const km = 1_000_000

// Chargers of 500 kW along a road. Both lengths are in km.
pub fn sites_every(spacing: Int, distance: Int) -> List<Site> {
  List.filled_by((distance - 1) / spacing, i => Site { place: (i + 1) * spacing * km, power: 500 })
}

// A trip with round numbers, for answers that can be worked out by hand.
//
// At 100 km/h the car uses 200 Wh/km, so a gap of 100 km takes 40% of its 50 kWh. It charges at
// 100 kW up to 50% and at 25 kW above that, so a percent takes 18 seconds or 72.
pub const simple_trip = Trip {
  units: :km,
  car: Car {
    battery: 500,
    consumption: in_km(200),
    curve: [
      Point { percent: 50, power: 100 },
      Point { percent: 50, power: 25 },
      Point { percent: 100, power: 25 },
    ],
  },
  distance: in_km(450),
  spacing: in_km(100),
  limit: in_km(100),
  headwind: in_km(0),
  heating: 0,
  start_charge: 100,
  reserve: 10,
  charger_power: 150,
  stop_minutes: 5,
}

// Its link, as the page wrote it before there were lists or a charge at destination. Links that
// have been shared have to go on working, so this text mustn't change.
pub const simple_link = "distance=450&spacing=100&limit=100&headwind=0&heating=0.0&start_charge=100&reserve=10&battery=50.0&consumption=200&charger_power=150&stop_minutes=5&curve=50-100_50-25_100-25&units=km"

// The example trip, made this many km long so that it can be told from others.
pub fn example_of(length: Int) -> Trip { Trip { ..example, distance: in_km(length) } }

pub fn charger(name: Str, at_km: Int, power: Int, extra_minutes: Int = 0) -> Charger {
  Charger { name, distance: in_km(at_km), power, extra_minutes }
}

// Mill, Ford and Heath are listed in the order that the car comes to them. It would take 150 kW at
// any charge, and at 100 km/h uses 40% for each 100 km.
pub const mill_trip = Trip {
  ..simple_trip,
  car: Car { ..simple_trip.car, curve: [Point { percent: 100, power: 150 }] },
  distance: in_km(400),
  road: :listed,
  chargers: [charger("Mill", 100, 150), charger("Ford", 200, 30), charger("Heath", 300, 60)],
}

// The same trip, with its list out of order: Heath, Mill and Ford.
pub const shuffled_mill_trip = Trip {
  ..mill_trip,
  chargers: mill_trip.chargers[2..] + mill_trip.chargers[..2],
}

// The same car, with 150 km to go and an empty list.
pub const no_chargers = Trip { ..mill_trip, distance: in_km(150), chargers: [] }

pub fn asking(given: Trip, percent: DestinationCharge) -> Trip {
  Trip { ..given, destination_charge: percent }
}

// Moves each number onto its box's scale, to make a trip that could have been entered.
pub fn on_scales(given: Trip) -> Trip {
  var entered = copy given
  for setting in Setting.all {
    figure = setting.entered(given)
    scale = setting.scale(figure.units)
    entered.units = figure.units
    setting.set(edit entered, figure.amount.clamp(scale.low, scale.high))
  }

  Trip { ..entered, units: given.units }
}
