// A trip as a query string, which is how it's both shared and saved.
import url
import ./curve_plot { percent_scale, power_scale }
import ./settings { Setting }
import ./trip { Curve, Point, Trip, Units, example }

// The units come last, so that a link that's been cut short anywhere can't be read.
pub fn write(trip: Trip) -> Text {
  curve = trip.car.curve.map(point => "{point.percent}-{point.power}").join("_")
  numbers = Setting.all.map(it => "{it.name}={it.scale(trip.units).write(it.of(trip))}")
  "{numbers.join("&")}&curve={curve}&units={trip.units.name}"
}

// Returns none unless the query has a whole trip, which could have been entered on the page.
pub fn read(query: Str) -> Trip? {
  units = try Units.from_name(try url.find_param(query, "units"))
  var trip = Trip { ..example, units }
  for setting in Setting.all {
    text = try url.find_param(query, setting.name)
    setting.set(edit trip, try setting.scale(units).read(text))
  }

  trip.car.curve = try read_curve(try url.find_param(query, "curve"))
  trip
}

// Other sites add parameters of their own to a link, and those alone aren't a damaged trip.
pub fn mentions_trip(query: Str) -> Bool {
  Setting.all.any(setting => url.find_param(query, setting.name) is not none)
}

fn read_curve(text: Str) -> Curve? {
  var points = List<Point>()
  for pair in text.split('_') {
    (percent, power) = pair.cut('-')
    points.push(Point {
      percent: try percent_scale.read(percent),
      power: try power_scale.read(try power),
    })
  }

  Curve.of(points)
}
