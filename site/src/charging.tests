import ./trip { Car, example }

fn trip_with(points: [(Int, Int)], charger_power: Int = 500) -> Trip {
  curve = points.map(((percent, power)) => Point { percent, power })
  Trip { ..example, car: Car { ..example.car, battery: 600, curve }, charger_power }
}

fn seconds(given: Trip, from: Percent, to: Percent) -> Int {
  timetable = Timetable(given.car, given.charger_power)
  (timetable.to_percent(to) - timetable.to_percent(from) + 500) / 1000
}

test "60 kWh at a steady 60 kW takes an hour" {
  steady = trip_with([(100, 60)])
  expect seconds(steady, 0, 100) == 3600
  expect Timetable(steady.car, 500).to_charge(1_500_000_000_000) == 90_000
}

test "a weaker charger holds the car back" {
  expect seconds(trip_with([(100, 120)], charger_power: 30), 0, 50) == 3600
}

test "a sloping curve takes as long as calculus says" {
  // From 120 kW down to 40 kW over 36 kWh is 36 / 80 * ln(3) hours, or 1,779.8 seconds.
  expect seconds(trip_with([(20, 120), (80, 40)]), 20, 80) == 1780
}

test "the curve is level before its first point, and tapers after its last" {
  corners = outline(trip_with([(80, 40), (20, 120)]).car.curve)
  expect corners.map(it => (it.percent, it.watts / 1000))
    == [(0, 120), (20, 120), (80, 40), (100, 8)]
}

test "two points at one percent are a step down, in whichever order they come" {
  for points in [[(50, 60), (50, 30), (100, 30)], [(100, 30), (50, 30), (50, 60)]] {
    expect seconds(trip_with(points), 0, 50) == 1800
    expect seconds(trip_with(points), 50, 100) == 3600
  }
}

test "on any curve, each percent takes time, and no less than the charger allows" (given: Trip) {
  timetable = Timetable(given.car, given.charger_power)
  least = given.car.battery * 3600 / given.charger_power
  for percent in 0..100 {
    expect timetable.to_percent(percent + 1) - timetable.to_percent(percent) >= least > 0
  }
}

// The curve's kW at a charge that's between two whole percents, as README.md describes it.
fn plain_power(curve: Curve, charge: F64) -> F64 {
  before = curve.filter(it => F64(it.percent) < charge).max_by(it => (it.percent, -it.power))
  after = curve.filter(it => F64(it.percent) > charge).min_by(it => (it.percent, -it.power))
  left = before else return F64(after?.power else panic("no points"))
  (end, end_power) =
    after.map(it => (F64(it.percent), F64(it.power))) else (100.0, F64(left.power) / 5.0)
  along = (charge - F64(left.percent)) / (end - F64(left.percent))
  F64(left.power) * (1.0 - along) + end_power * along
}

test "on any curve, each percent takes as long as its power says" (given: Trip) {
  timetable = Timetable(given.car, given.charger_power)
  kwh = F64(given.car.battery) / 1000.0
  for percent in 0..100 {
    kw = min(plain_power(given.car.curve, F64(percent) + 0.5), F64(given.charger_power))
    ms = F64(timetable.to_percent(percent + 1) - timetable.to_percent(percent))

    // The code counts in whole watts and whole milliseconds.
    expect kwh / (kw + 0.001) * 3_600_000.0 - 1.0 <= ms <= kwh / (kw - 0.001) * 3_600_000.0
  }
}

test "a part of a percent takes its share of the time, rounded down" (
  given: Trip,
  percent: Percent,
  share: u32,
) {
  timetable = Timetable(given.car, given.charger_power)
  whole = timetable.one_percent
  (below, above) = (timetable.to_percent(percent % 100), timetable.to_percent(percent % 100 + 1))
  for part in [Int(share) * 499 % whole, whole - 1] {
    expect timetable.to_charge(percent % 100 * whole + part)
      == below + Int(i128(above - below) * part / whole)
  }
}
