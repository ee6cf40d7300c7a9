// A trip as a query string, which is how it's both shared and saved. A list of chargers follows as
// a fragment, which a browser keeps to itself, since it can be longer than a web server would take.
import crc
import url
import ./chargers
import ./settings { Setting, destination_scale, point_percent_scale, point_power_scale }
import ./trip { Charger, Chargers, Curve, Figure, Name, Point, Road, Trip, Units, example }

// The units come last, or else the list's checksum, so that a link that's been cut short anywhere
// can't be read.
pub fn write(trip: Trip) -> Text {
  curve = trip.car.curve.map(point => "{point.percent}-{point.power}").join("_")
  var numbers = Setting.all.map(it => "{it.name}={write_setting(it, trip)}")
  if trip.destination_charge is some(percent) { numbers.push("destination_charge={percent}") }
  rest = "curve={curve}&units={trip.units.name}"
  if trip.road == :even and trip.chargers.is_empty() { return "{numbers.join("&")}&{rest}" }

  // The query names the road, so that a link which has lost its list isn't taken for an older one.
  entries = trip.chargers.map(write_charger)
  list = entries.map(entry => "charger={entry.percent_encode()}&").join("")
  "{numbers.join("&")}&road={trip.road.name}&{rest}#{list}check={checksum(trip.road, entries)}"
}

// As in "100km-150-5-on-Mill". The name comes last, since it may have dashes of its own.
fn write_charger(charger: Charger) -> Text {
  Charger { name, distance, power, extra_minutes, is_out_of_service } = charger
  service = if is_out_of_service { "off" } else { "on" }
  "{distance.amount}{distance.units.name}-{power}-{extra_minutes}-{service}-{name}"
}

// A list with a piece missing, or a name that's garbled, would still look like a list.
fn checksum(road: Road, entries: [Text]) -> Text {
  crc.crc32(0, "{road.name}&{entries.join("&")}").hex(8)
}

// A figure that wasn't entered in the trip's units ends with its own, as in "spacing=40km".
fn write_setting(setting: Setting, trip: Trip) -> Text {
  Figure { amount, units } = setting.entered(trip)
  setting.scale(units).write(amount) + if units == trip.units { "" } else { units.name }
}

// Returns none unless the link has a whole trip, which could have been entered on the page.
pub fn read(link: Str) -> Trip? {
  (query, fragment) = link.cut('#')
  units = try Units.from_name(try url.find_param(query, "units"))
  var trip = example
  for setting in Setting.all {
    figure = try read_setting(setting, query, units)
    trip.units = figure.units
    setting.set(edit trip, figure.amount)
  }

  if url.find_param(query, "destination_charge") is some(text) {
    trip.destination_charge = try destination_scale.read(text)
  }

  trip.car.curve = try read_curve(try url.find_param(query, "curve"))
  (trip.road, trip.chargers) = try read_road(query, fragment else "")
  Trip { ..trip, units }
}

// Other sites add parameters of their own to a link, and those alone aren't a damaged trip.
pub fn mentions_trip(query: Str) -> Bool {
  Setting.all.any(setting => url.find_param(query, setting.name) is not none)
}

fn read_setting(setting: Setting, query: Str, trip_units: Units) -> Figure? {
  var text = try url.find_param(query, setting.name)

  // Older links give the limit's units apart from its number.
  if setting == :limit and url.find_param(query, "limit_units") is some(name) {
    text += (try Units.from_name(name)).name
  }

  units = units_ending(text) else trip_units
  Figure { amount: try setting.scale(units).read(text.strip_suffix(units.name) else text), units }
}

fn units_ending(text: Str) -> Units? { Units.all.first_where(it => text.ends_with(it.name)) }

fn read_road(query: Str, fragment: Str) -> (Road, Chargers)? {
  entries = url.parse_query(fragment).filter(it => it.name == "charger").map(it => it.value)
  check = url.find_param(fragment, "check")
  road_name = url.find_param(query, "road")
  if road_name is none and check is none and entries.is_empty() { return (:even, []) }

  road = try Road.from_name(try road_name)
  if check != checksum(road, entries) { return none }
  var listed = List<Charger>()
  for entry in entries { listed.push(try read_charger(entry)) }
  (road, try Chargers.of(listed))
}

fn read_charger(entry: Str) -> Charger? {
  parts = entry.split('-').list()
  [distance, power, extra, service, _, ..] = parts else return none
  units = try units_ending(distance)
  amount = try chargers.distance_scale(units).read(try distance.strip_suffix(units.name))
  if service is not "on" | "off" { return none }
  Charger {
    name: try Name.of(parts[4..].join("-")),
    distance: Figure { amount, units },
    power: try chargers.power_scale.read(power),
    extra_minutes: try chargers.extra_scale.read(extra),
    is_out_of_service: service == "off",
  }
}

fn read_curve(text: Str) -> Curve? {
  var points = List<Point>()
  for pair in text.split('_') {
    (percent, power) = pair.cut('-')
    points.push(Point {
      percent: try point_percent_scale.read(percent),
      power: try point_power_scale.read(try power),
    })
  }

  Curve.of(points)
}
