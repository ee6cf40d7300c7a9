// What the page knows: the trip as it's been entered, and what follows from it.
import ./settings { Setting }
import ./sweep { Sweep, Trial }
import ./trip { Car, Curve, Point, Trip, example }

pub var trip = example

pub live sweep = Sweep(@trip)
pub live best = @sweep.best()

// The speed that's been picked for a closer look. Until there is one, the page follows the best.
var picked: Int? = none

pub live shown: Trial =
  @sweep.at(@picked else @best?.speed else @trip.limit) else panic("not tried")

pub live is_exploring = @picked is not none and @picked != @best?.speed

pub fn pick(speed: Int) { @picked = speed }

pub fn show_best() { @picked = none }

// A pick belongs to the trip that it was made for, and may be over the next one's limit.
fn change_to(changed: Trip) {
  @picked = none
  @trip = changed
}

pub fn set(setting: Setting, value: Int) {
  var changed = copy @trip
  setting.set(edit changed, value)
  change_to(changed)
}

fn set_curve(curve: Curve) { change_to(Trip { ..@trip, car: Car { ..@trip.car, curve } }) }

// A drag can outlast its point, if the curve is replaced while the point is held.
pub fn set_point(index: Int, point: Point) {
  var points: List<Point> = copy @trip.car.curve
  if index >= points.size { return }
  points[index] = point
  set_curve(points)
}

pub fn add_point(point: Point) { set_curve(@trip.car.curve + [point]) }

pub fn remove_point(index: Int) {
  var points: List<Point> = copy @trip.car.curve
  _ = points.remove(index)
  set_curve(points)
}
