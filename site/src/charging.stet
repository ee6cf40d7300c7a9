// How long charging takes, from a few points on the car's charging curve.
import ./energy { OnePercent }
import ./route { Leg, Route }
import ./trip { Curve, Percent, Point, Trip }

// Unless the owner says otherwise, a full battery takes a fifth of the last point's power.
const taper = 5

// A corner of the whole curve. Its power is in watts.
pub data Corner { percent: Percent, watts: Int where 1000 <= it <= 500_000 }

fn corner_of(point: Point) -> Corner {
  Corner { percent: point.percent, watts: point.power * 1000 }
}

// The curve from empty to full. It's level before the first point, and tapers after the last. Two
// points at the same percent make a step down.
pub fn outline(curve: Curve) -> List<Corner> {
  var corners = curve.map(corner_of).sorted_by(corner => (corner.percent, -corner.watts))
  first = corners[0]
  last = corners[corners.size - 1]
  if first.percent > 0 { corners.insert(0, Corner { percent: 0, watts: first.watts }) }
  if last.percent < 100 {
    corners.push(Corner { percent: 100, watts: last.watts / taper })
  }

  corners
}

// The curve's power halfway between `percent` and the next percent up.
fn watts_above(corners: [Corner], percent: Int) -> Int {
  claim 1000 <= result <= 500_000

  next = corners.find_where(corner => corner.percent > percent) else panic("past 100%")
  (left, right) = (corners[next - 1], corners[next])
  halves_in = 2 * (percent - left.percent) + 1
  halves = 2 * (right.percent - left.percent)
  left.watts + (right.watts - left.watts) * halves_in / halves
}

// The time that it takes to charge from empty to each whole percent, in milliseconds.
pub type Timetable { pub readonly one_percent: OnePercent, times: List<Size> }
  claim @times.size == 101 and @times[0] == 0
  // More charge always takes longer.
  claim every later in 0..=100 {
    every earlier in 0..later { @times[earlier] < @times[later] }
  }

pub fn Timetable.new(trip: Trip) -> Timetable {
  claim result.one_percent == trip.car.battery * 1_000_000_000

  // No plan counts on more power than the charger has. A percent of the battery takes 3,600 ms for
  // each tenth of a kWh, at 1 kW.
  claim every percent in 0..100 {
    result.times[percent + 1] - result.times[percent]
      >= trip.car.battery * 3600 / trip.charger_power
  }

  one_percent = energy.one_percent(trip.car)
  corners = outline(trip.car.curve)
  var times: List<Size> = [0]
  spec least_ms = trip.car.battery * 3600 / trip.charger_power
  for percent in 0..100 {
    invariant times.size == percent + 1 and times[0] == 0

    watts = min(watts_above(corners, percent), trip.charger_power * 1000)
    ms = one_percent / energy.per_wh * 3_600_000 / watts
    prove ms >= least_ms > 0
    times.push(times[percent] + ms)
  }

  Timetable { one_percent, times }
}

// Milliseconds from empty to `percent`.
pub fn Timetable.to_percent(self, percent: Percent) -> Int { @times[percent] }

// Milliseconds from empty until the battery holds `charge`, in nanowatt-hours.
pub fn Timetable.to_charge(self, charge: Int) -> Int {
  require 0 <= charge <= 100 * @one_percent
  claim result == @ms_to(charge)

  (percent, part) = (charge / @one_percent, charge % @one_percent)
  if part == 0 { return @times[percent] }
  @times[percent] + Int(i128(@times[percent + 1] - @times[percent]) * part / @one_percent)
}

// Within each percent, the charge goes in at a steady rate.
pub spec fn Timetable.ms_to(self, charge: Int) -> Int {
  claim every percent in 0..=100 {
    if charge < percent * @one_percent {
      result <= @times[percent]
    } else {
      result >= @times[percent]
    }
  }

  if charge <= 0 { return 0 }
  percent = charge / @one_percent
  if percent >= 100 { return @times[100] }
  (below, above) = (@times[percent], @times[percent + 1])
  below + (above - below) * (charge - percent * @one_percent) / @one_percent
}

// How long the car charges for, between two legs.
pub spec fn Timetable.ms_between(self, route: Route, before: Leg, after: Leg) -> Int {
  @to_percent(after.percent) - @ms_to(route.charge_at_end(before))
}

// All the time that a journey loses at chargers, if each stop costs `stop_time` besides charging.
pub spec fn Timetable.ms_lost(self, route: Route, legs: [Leg], stop_time: Int) -> Int {
  if legs.size <= 1 { return 0 }
  stop_time + @ms_between(route, legs[0], legs[1]) + @ms_lost(route, legs[1..], stop_time)
}
