// How long charging takes, from a few points on the car's charging curve.
import ./energy { OnePercent }
import ./route { Leg, Route }
import ./sites { sites_of }
import ./trip { Car, Curve, Kilowatts, Percent, Point, Trip }

// Unless the owner says otherwise, a full battery takes a fifth of the last point's power.
const taper = 5

// A corner of the whole curve. Its power is in watts.
pub data Corner { percent: Percent, watts: Int where 1000 <= it <= 500_000 }

fn corner_of(point: Point) -> Corner {
  Corner { percent: point.percent, watts: point.power * 1000 }
}

// The curve from empty to full. It's level before the first point, and tapers after the last. Two
// points at the same percent make a step down.
pub fn outline(curve: Curve) -> List<Corner> {
  var corners = curve.map(corner_of).sorted_by(corner => (corner.percent, -corner.watts))
  first = corners[0]
  last = corners[corners.size - 1]
  if first.percent > 0 { corners.insert(0, Corner { percent: 0, watts: first.watts }) }
  if last.percent < 100 {
    corners.push(Corner { percent: 100, watts: last.watts / taper })
  }

  corners
}

// The curve's power halfway between `percent` and the next percent up.
fn watts_above(corners: [Corner], percent: Int) -> Int {
  claim 1000 <= result <= 500_000

  next = corners.find_where(corner => corner.percent > percent) else panic("past 100%")
  (left, right) = (corners[next - 1], corners[next])
  halves_in = 2 * (percent - left.percent) + 1
  halves = 2 * (right.percent - left.percent)
  left.watts + (right.watts - left.watts) * halves_in / halves
}

// The time that it takes to charge from empty to each whole percent, in milliseconds.
pub type Timetable { pub readonly one_percent: OnePercent, times: List<Size> }
  claim @times.size == 101 and @times[0] == 0 and @one_percent % million == 0
  // More charge always takes longer.
  claim every later in 0..=100 {
    every earlier in 0..later { @times[earlier] < @times[later] }
  }

pub fn Timetable.new(car: Car, power: Kilowatts) -> Timetable {
  claim result.one_percent == car.battery * 1_000_000_000

  // No plan counts on more power than the charger has. A percent of the battery takes 3,600 ms for
  // each tenth of a kWh, at 1 kW.
  claim every percent in 0..100 {
    result.times[percent + 1] - result.times[percent] >= car.battery * 3600 / power
  }

  // Each percent goes in at the curve's power, or the charger's if that's less.
  claim every percent in 0..100 {
    result.times[percent + 1] - result.times[percent]
      == car.battery * 3_600_000 / min(watts_above(outline(car.curve), percent), power * 1000)
  }

  one_percent = energy.one_percent(car)
  corners = outline(car.curve)
  var times: List<Size> = [0]
  spec least_ms = car.battery * 3600 / power
  for percent in 0..100 {
    invariant times.size == percent + 1 and times[0] == 0

    watts = min(watts_above(corners, percent), power * 1000)
    ms = one_percent / energy.per_wh * 3_600_000 / watts
    prove ms >= least_ms > 0
    times.push(times[percent] + ms)
  }

  Timetable { one_percent, times }
}

// The timetable at each of the trip's sites.
pub fn timetables_of(trip: Trip) -> List<Timetable> {
  claim result.size == sites_of(trip).size
  claim every i, site in sites_of(trip) { result[i] == Timetable(trip.car, site.power) }

  sites_of(trip).map(site => Timetable(trip.car, site.power))
}

// There's a timetable for each of the route's chargers, and they're for its battery. Chargers of
// one power have the same.
pub spec fn fit(timetables: [Timetable], route: Route) -> Bool {
  timetables.size == route.sites.size
    and (every timetable in timetables { timetable.one_percent == route.one_percent })
    and (every i, one in route.sites {
      every j, other in route.sites { one.power != other.power or timetables[i] == timetables[j] }
    })
}

// Milliseconds from empty to `percent`.
pub fn Timetable.to_percent(self, percent: Percent) -> Int { @times[percent] }

// Milliseconds from empty until the battery holds `charge`, in nanowatt-hours.
pub fn Timetable.to_charge(self, charge: Int) -> Int {
  require 0 <= charge <= 100 * @one_percent
  claim result == @ms_to(charge)

  (percent, part) = (charge / @one_percent, charge % @one_percent)
  if part == 0 { @times[percent] } else { @to_part(percent, part) }
}

// Less than a percent of the battery, in nanowatt-hours.
pub type Part = Int where 0 <= it < 2000 * energy.per_wh

const million = 1_000_000

// The same, for a charge that's `part` over a whole percent.
//
// The search calls this millions of times, and a browser is slow with numbers over 2^53. So the
// part is multiplied in two halves, which gives just the same answer.
pub fn Timetable.to_part(self, percent: Percent, part: Part) -> Int {
  proved require percent < 100 and part < @one_percent
  claim result == @ms_to(percent * @one_percent + part)

  step = @times[percent + 1] - @times[percent]
  high = part / million
  @times[percent]
    + (step * high + step * (part - high * million) / million) / (@one_percent / million)
}

// Within each percent, the charge goes in at a steady rate.
pub spec fn Timetable.ms_to(self, charge: Int) -> Int {
  claim every percent in 0..=100 {
    if charge < percent * @one_percent {
      result <= @times[percent]
    } else {
      result >= @times[percent]
    }
  }

  if charge <= 0 { return 0 }
  percent = charge / @one_percent
  if percent >= 100 { return @times[100] }
  (below, above) = (@times[percent], @times[percent + 1])
  below + (above - below) * (charge - percent * @one_percent) / @one_percent
}

// How long the car charges for, between two legs.
pub spec fn ms_between(route: Route, timetables: [Timetable], before: Leg, after: Leg) -> Int {
  timetable = timetables.get(after.charger) else return 0
  timetable.to_percent(after.percent) - timetable.ms_to(route.charge_at_end(before))
}

// All that a stop takes: `stop_time`, the charger's own extra minutes, and the charging.
pub spec fn ms_of_stop(
  route: Route,
  timetables: [Timetable],
  before: Leg,
  after: Leg,
  stop_time: Int,
) -> Int {
  stop_time + route.extra_minutes(after) * 60_000 + ms_between(route, timetables, before, after)
}

// All the time that a journey loses at chargers.
pub spec fn ms_lost(route: Route, timetables: [Timetable], legs: [Leg], stop_time: Int) -> Int {
  if legs.size <= 1 { return 0 }
  ms_of_stop(route, timetables, legs[0], legs[1], stop_time)
    + ms_lost(route, timetables, legs[1..], stop_time)
}

// That holds to the millisecond, however the times were rounded.
pub proof fn more_power_is_no_slower(
  car: Car,
  less: Kilowatts,
  more: Kilowatts,
  charge: Int,
  percent: Percent,
) {
  spec (slow, fast) = (Timetable(car, less), Timetable(car, more))

  require less <= more and 0 <= charge < percent * slow.one_percent

  claim fast.to_percent(percent) - fast.ms_to(charge)
    <= slow.to_percent(percent) - slow.ms_to(charge)

  spec first = charge / slow.one_percent
  quicker_steps_add_up(slow, fast, first + 1, percent)
  rest_grows(
    fast.times[first + 1] - fast.times[first],
    slow.times[first + 1] - slow.times[first],
    charge - first * slow.one_percent,
    slow.one_percent,
  )
}

proof fn quicker_steps_add_up(slow: Timetable, fast: Timetable, from: Int, to: Int) {
  require 0 <= from <= to <= 100
  require every at in 0..100 {
    fast.times[at + 1] - fast.times[at] <= slow.times[at + 1] - slow.times[at]
  }

  claim fast.times[to] - fast.times[from] <= slow.times[to] - slow.times[from]
  decreases to - from

  if from < to { quicker_steps_add_up(slow, fast, from, to - 1) }
}

// What's left of a step, after `part` of it, is no less for a longer step.
proof fn rest_grows(short: Int, long: Int, part: Int, whole: Int) {
  require 0 <= short <= long and 0 <= part < whole
  claim short - short * part / whole <= long - long * part / whole
}
