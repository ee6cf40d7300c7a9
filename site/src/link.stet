// A trip as a query string, which is how it's both shared and saved.
import url
import ./curve_plot { percent_scale, power_scale }
import ./settings { Setting }
import ./trip { Curve, Limit, Point, Trip, Units, example }

// The units come last, so that a link that's been cut short anywhere can't be read.
pub fn write(trip: Trip) -> Text {
  curve = trip.car.curve.map(point => "{point.percent}-{point.power}").join("_")
  numbers = Setting.all.map(it => "{it.name}={write_setting(it, trip)}")
  limit_units = if trip.limit.units == trip.units {
    ""
  } else {
    "&limit_units={trip.limit.units.name}"
  }

  "{numbers.join("&")}&curve={curve}{limit_units}&units={trip.units.name}"
}

fn write_setting(setting: Setting, trip: Trip) -> Text {
  if setting == :limit { return "{trip.limit.speed}" }
  setting.scale(trip.units).write(setting.of(trip))
}

// Returns none unless the query has a whole trip, which could have been entered on the page.
pub fn read(query: Str) -> Trip? {
  units = try Units.from_name(try url.find_param(query, "units"))
  var trip = Trip { ..example, units, limit: try read_limit(query, units) }
  for setting in Setting.all {
    if setting == :limit { continue }
    text = try url.find_param(query, setting.name)
    setting.set(edit trip, try setting.scale(units).read(text))
  }

  trip.car.curve = try read_curve(try url.find_param(query, "curve"))
  trip
}

// Other sites add parameters of their own to a link, and those alone aren't a damaged trip.
pub fn mentions_trip(query: Str) -> Bool {
  Setting.all.any(setting => url.find_param(query, setting.name) is not none)
}

// The limit is in the trip's units, unless the link gives it others.
fn read_limit(query: Str, trip_units: Units) -> Limit? {
  units = try Units.from_name(url.find_param(query, "limit_units") else trip_units.name)
  speed = try Setting.limit.scale(units).read(try url.find_param(query, "limit"))
  Limit { speed, units }
}

fn read_curve(text: Str) -> Curve? {
  var points = List<Point>()
  for pair in text.split('_') {
    (percent, power) = pair.cut('-')
    points.push(Point {
      percent: try percent_scale.read(percent),
      power: try power_scale.read(try power),
    })
  }

  Curve.of(points)
}
