// How long charging takes, from a few points on the car's charging curve.
import ./energy { OnePercent }
import ./trip { Curve, Percent, Point, Trip }

// Unless the owner says otherwise, a full battery takes a fifth of the last point's power.
const taper = 5

// A corner of the whole curve. Its power is in watts.
pub data Corner { percent: Percent, watts: Int where 1000 <= it <= 500_000 }

fn corner_of(point: Point) -> Corner {
  Corner { percent: point.percent, watts: point.power * 1000 }
}

// The curve from empty to full. It's level before the first point, and tapers after the last. Two
// points at the same percent make a step down.
pub fn outline(curve: Curve) -> List<Corner> {
  var corners = curve.map(corner_of).sorted_by(corner => (corner.percent, -corner.watts))
  first = corners[0]
  last = corners[corners.size - 1]
  if first.percent > 0 { corners.insert(0, Corner { percent: 0, watts: first.watts }) }
  if last.percent < 100 {
    corners.push(Corner { percent: 100, watts: last.watts / taper })
  }

  corners
}

// The curve's power halfway between `percent` and the next percent up.
fn watts_above(corners: [Corner], percent: Int) -> Int {
  next = corners.find_where(corner => corner.percent > percent) else panic("past 100%")
  (left, right) = (corners[next - 1], corners[next])
  halves_in = 2 * (percent - left.percent) + 1
  halves = 2 * (right.percent - left.percent)
  left.watts + (right.watts - left.watts) * halves_in / halves
}

// The time that it takes to charge from empty to each whole percent, in milliseconds.
pub type Timetable { one_percent: OnePercent, times: List<Int> }

pub fn Timetable.new(trip: Trip) -> Timetable {
  one_percent = energy.one_percent(trip.car)
  corners = outline(trip.car.curve)
  var times: List<Int> = [0]
  for percent in 0..100 {
    watts = min(watts_above(corners, percent), trip.charger_power * 1000)
    times.push(times[percent] + one_percent * 3600 / watts)
  }

  Timetable { one_percent, times }
}

// Milliseconds from empty to `percent`.
pub fn Timetable.to_percent(self, percent: Percent) -> Int { @times[percent] }

// Milliseconds from empty until the battery holds `charge`, in milliwatt-hours.
pub fn Timetable.to_charge(self, charge: Int) -> Int {
  (percent, part) = (charge / @one_percent, charge % @one_percent)
  if part == 0 { return @times[percent] }
  @times[percent] + (@times[percent + 1] - @times[percent]) * part / @one_percent
}
