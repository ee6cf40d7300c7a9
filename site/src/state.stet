// What the page knows: the trip as it's been entered, and what follows from it.
import ./cars
import ./settings { Setting }
import ./sweep { Sweep, Trial }
import ./trip { Car, Curve, Point, Trip, Units, example }

pub var trip = example

pub live sweep = Sweep(@trip)
pub live best = @sweep.best()

// The speed that's been picked for a closer look. Until there is one, the page follows the best.
var picked: Int? = none

pub live shown: Trial =
  @sweep.at(@picked else @best?.speed else @trip.limit) else panic("not tried")

pub live is_exploring = @picked is not none and @picked != @best?.speed

pub fn pick(speed: Int) { @picked = speed }

pub fn show_best() { @picked = none }

// The trip as it was before its units were switched, until something else changes. Converting
// rounds, so without this a limit of 120 km/h would come back from miles as 121.
var unconverted: Trip? = none

// A pick belongs to the trip that it was made for, and may be over the next one's limit.
fn change_to(changed: Trip) {
  @picked = none
  @unconverted = none
  @trip = changed
}

pub fn set(setting: Setting, value: Int) {
  var changed = copy @trip
  setting.set(edit changed, value)
  change_to(changed)
}

pub fn set_units(units: Units) {
  if units == @trip.units { return }
  before = @trip
  change_to(@unconverted else settings.in_units(before, units))
  @unconverted = before
}

// The car's consumption is for each of `units`, which needn't be the trip's.
pub fn set_car(car: Car, units: Units) {
  change_to(Trip { ..@trip, car: cars.in_units(car, units, @trip.units) })
}

fn set_curve(curve: Curve) { change_to(Trip { ..@trip, car: Car { ..@trip.car, curve } }) }

// A drag can outlast its point, if the curve is replaced while the point is held.
pub fn set_point(index: Int, point: Point) {
  var points: List<Point> = copy @trip.car.curve
  if index >= points.size { return }
  points[index] = point
  set_curve(points)
}

pub fn add_point(point: Point) { set_curve(@trip.car.curve + [point]) }

pub fn remove_point(index: Int) {
  var points: List<Point> = copy @trip.car.curve
  _ = points.remove(index)
  set_curve(points)
}
