// A trip as a query string, which is how it's both shared and saved.
import url
import ./curve_plot { percent_scale, power_scale }
import ./settings { Setting }
import ./trip { Curve, Figure, Point, Trip, Units, example }

// The units come last, so that a link that's been cut short anywhere can't be read.
pub fn write(trip: Trip) -> Text {
  curve = trip.car.curve.map(point => "{point.percent}-{point.power}").join("_")
  numbers = Setting.all.map(it => "{it.name}={write_setting(it, trip)}")
  "{numbers.join("&")}&curve={curve}&units={trip.units.name}"
}

// A figure that wasn't entered in the trip's units ends with its own, as in "spacing=40km".
fn write_setting(setting: Setting, trip: Trip) -> Text {
  Figure { amount, units } = setting.entered(trip)
  setting.scale(units).write(amount) + if units == trip.units { "" } else { units.name }
}

// Returns none unless the query has a whole trip, which could have been entered on the page.
pub fn read(query: Str) -> Trip? {
  units = try Units.from_name(try url.find_param(query, "units"))
  var trip = example
  for setting in Setting.all {
    figure = try read_setting(setting, query, units)
    trip.units = figure.units
    setting.set(edit trip, figure.amount)
  }

  trip.car.curve = try read_curve(try url.find_param(query, "curve"))
  Trip { ..trip, units }
}

// Other sites add parameters of their own to a link, and those alone aren't a damaged trip.
pub fn mentions_trip(query: Str) -> Bool {
  Setting.all.any(setting => url.find_param(query, setting.name) is not none)
}

fn read_setting(setting: Setting, query: Str, trip_units: Units) -> Figure? {
  var text = try url.find_param(query, setting.name)

  // Older links give the limit's units apart from its number.
  if setting == :limit and url.find_param(query, "limit_units") is some(name) {
    text += (try Units.from_name(name)).name
  }

  units = Units.all.first_where(it => text.ends_with(it.name)) else trip_units
  Figure { amount: try setting.scale(units).read(text.strip_suffix(units.name) else text), units }
}

fn read_curve(text: Str) -> Curve? {
  var points = List<Point>()
  for pair in text.split('_') {
    (percent, power) = pair.cut('-')
    points.push(Point {
      percent: try percent_scale.read(percent),
      power: try power_scale.read(try power),
    })
  }

  Curve.of(points)
}
