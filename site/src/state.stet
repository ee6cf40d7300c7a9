// What the page knows: the trip as it's been entered, and what follows from it.
import page
import router
import widgets/toasts
import ./link
import ./settings { Setting }
import ./sweep { Sweep, Trial }
import ./trip {
  Car, Charger, Chargers, Curve, DestinationCharge, Point, Road, Trip, Units, example,
}

const storage_key = "trip"

// Each tab has a trip of its own, so two can be compared. A new tab starts with the one that's
// remembered, which is the last to be changed.
pub var trip =
  link.read(address_query()) else saved_trip(:session) else saved_trip(:local) else example

// This includes any fragment, where a link has its chargers.
fn address_query() -> Text { router.url.cut('?').1 else "" }

fn saved_trip(area: page.StorageArea) -> Trip? { link.read(try Storage.get(area, storage_key)) }

// If the browser won't save it, the page still works, and only forgets the trip when it's left.
fn save_trip(area: page.StorageArea) -> Bool { Storage.set(area, storage_key, link.write(@trip)) }

// The page isn't loaded again for a link that differs only in its fragment, or for Back and Forward
// between such addresses. What it shows still has to be what a reload would find.
task follow_address {
  restart on router.url

  query = address_query()
  linked = link.read(query)
  if router.arrival == :back_forward {
    found = linked else saved_trip(:session) else @trip
    if found != @trip { (@trip, @picked) = (found, none) }
  }

  if linked is not none { return }
  if link.mentions_trip(query) {
    toasts.show(
      "That link is incomplete or damaged, so this isn't its trip.",
      kind: :error,
      duration: 0s,
    )
  }

  // With no trip in the address, the one that's showing is the tab's own. Back can also restore
  // this page as it was left, after a later one has saved over that.
  _ = save_trip(:session)
  loop {
    await Window.wait_for(["pageshow", "visibilitychange"])
    if Window.is_visible() { _ = save_trip(:session) }
  }
}

pub live sweep = Sweep(@trip)
pub live best = @sweep.best()

// The speed that's been picked for a closer look. Until there is one, the page follows the best.
var picked: Int? = none

pub live shown: Trial =
  @sweep.at(@picked else @best?.speed else @trip.top_speed()) else panic("not tried")

pub live is_exploring = @picked is not none and @picked != @best?.speed

pub fn pick(speed: Int) { @picked = speed }

pub fn show_best() { @picked = none }

fn change_to(changed: Trip) {
  displaced = saved_trip(:local) else example
  is_lost = displaced != @trip and displaced != changed and displaced != example

  // A pick belongs to the trip that it was made for, and may be over the next one's limit.
  @picked = none
  @trip = changed

  _ = save_trip(:session)
  if save_trip(:local) and is_lost { offer_back(displaced) }

  // A link that was followed no longer describes the trip, and would undo this change on a reload.
  if not address_query().is_empty() { router.replace("/") }
}

// The trips that are on offer, oldest first.
var offered: List<Trip> = []

// The first change to a link's trip, or to one in an older tab, saves over a trip that isn't on the
// screen. Nobody asked for that, so the offer stays until it's answered. But two tabs that are used
// in turn would pile them up, so the second gives way to the next.
fn offer_back(displaced: Trip) {
  if @offered.has(displaced) { return }
  if @offered.size == 2 { show_offer.stop_for(@offered.remove(1)) }
  @offered.push(displaced)
  show_offer(displaced)
}

action show_offer(displaced: Trip) {
  skip if running for displaced

  length = "{Setting.distance.of(displaced)} {displaced.units.distance}"
  notice = "This trip is now saved in place of your {length} trip."
  is_taken = await toasts.show_with_button(notice, "Bring it back", duration: 0s)
  @offered.retain(it => it != displaced)
  if is_taken { replace_trip(displaced, "Back to your last trip.") }
}

// A whole trip would be tiresome to enter again, so replacing it can be undone.
pub action replace_trip(other: Trip, notice: Text) {
  overlap if running

  before = @trip
  change_to(other)
  if await toasts.show_with_button(notice, "Undo") { change_to(before) }
}

pub fn set(setting: Setting, value: Int) {
  var changed = copy @trip
  setting.set(edit changed, value)
  change_to(changed)
}

pub fn set_destination_charge(destination_charge: DestinationCharge?) {
  change_to(Trip { ..@trip, destination_charge })
}

pub fn set_units(units: Units) {
  if units != @trip.units { change_to(Trip { ..@trip, units }) }
}

pub fn set_car(car: Car) { change_to(Trip { ..@trip, car }) }

fn set_curve(curve: Curve) { set_car(Car { ..@trip.car, curve }) }

// A drag can outlast its point, if the curve is replaced while the point is held.
pub fn set_point(index: Int, point: Point) {
  var points: List<Point> = copy @trip.car.curve
  if index >= points.size { return }
  points[index] = point
  set_curve(points)
}

pub fn add_point(point: Point) { set_curve(@trip.car.curve + [point]) }

pub fn remove_point(index: Int) {
  var points: List<Point> = copy @trip.car.curve
  _ = points.remove(index)
  set_curve(points)
}

pub fn set_road(road: Road) {
  if road != @trip.road { change_to(Trip { ..@trip, road }) }
}

fn set_chargers(chargers: Chargers) { change_to(Trip { ..@trip, chargers }) }

pub fn set_charger(index: Int, charger: Charger) {
  var chargers: List<Charger> = copy @trip.chargers
  chargers[index] = charger
  set_chargers(chargers)
}

pub fn add_chargers(take added: List<Charger>) { set_chargers(@trip.chargers + added) }

pub fn remove_charger(index: Int) {
  var chargers: List<Charger> = copy @trip.chargers
  _ = chargers.remove(index)
  set_chargers(chargers)
}
