// What the page knows: the trip as it's been entered, and what follows from it.
import router
import widgets/toasts
import ./link
import ./settings { Setting }
import ./sweep { Sweep, Trial }
import ./trip { Car, Curve, Point, Trip, Units, example }

const storage_key = "trip"

// Each tab has a trip of its own, so two can be compared. The last to be changed is remembered.
pub var trip = link.read(address_query()) else saved_trip() else example

fn address_query() -> Text { router.url.cut('#').0.cut('?').1 else "" }

fn saved_trip() -> Trip? { link.read(try Storage.get(:local, storage_key)) }

task report_damaged_link {
  query = address_query()
  if link.mentions_trip(query) and link.read(query) is none {
    toasts.show(
      "That link is incomplete or damaged, so this isn't its trip.",
      kind: :error,
      duration: 0s,
    )
  }
}

pub live sweep = Sweep(@trip)
pub live best = @sweep.best()

// The speed that's been picked for a closer look. Until there is one, the page follows the best.
var picked: Int? = none

pub live shown: Trial =
  @sweep.at(@picked else @best?.speed else @trip.top_speed()) else panic("not tried")

pub live is_exploring = @picked is not none and @picked != @best?.speed

pub fn pick(speed: Int) { @picked = speed }

pub fn show_best() { @picked = none }

pub fn change_to(changed: Trip) {
  // A pick belongs to the trip that it was made for, and may be over the next one's limit.
  @picked = none
  @trip = changed

  // If the browser won't save it, the page still works, and only forgets the trip when it's closed.
  _ = Storage.set(:local, storage_key, link.write(changed))

  // A link that was followed no longer describes the trip, and would undo this change on a reload.
  if not address_query().is_empty() { router.replace("/") }
}

pub fn set(setting: Setting, value: Int) {
  var changed = copy @trip
  setting.set(edit changed, value)
  change_to(changed)
}

pub fn set_units(units: Units) {
  if units != @trip.units { change_to(Trip { ..@trip, units }) }
}

pub fn set_car(car: Car) { change_to(Trip { ..@trip, car }) }

fn set_curve(curve: Curve) { set_car(Car { ..@trip.car, curve }) }

// A drag can outlast its point, if the curve is replaced while the point is held.
pub fn set_point(index: Int, point: Point) {
  var points: List<Point> = copy @trip.car.curve
  if index >= points.size { return }
  points[index] = point
  set_curve(points)
}

pub fn add_point(point: Point) { set_curve(@trip.car.curve + [point]) }

pub fn remove_point(index: Int) {
  var points: List<Point> = copy @trip.car.curve
  _ = points.remove(index)
  set_curve(points)
}
