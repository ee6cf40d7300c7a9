// The changes that the page's controls make to the trip.
import ./settings { Setting }
import ./state
import ./trip { Car, Charger, DestinationCharge, Point, Road, Trip, Units }

fn change(apply: fn(edit Trip)) {
  var changed = copy state.trip
  apply(edit changed)
  state.change_to(changed)
}

pub fn set(setting: Setting, value: Int) { change(it => setting.set(edit it, value)) }

pub fn set_destination_charge(percent: DestinationCharge?) {
  change(it => it.destination_charge = percent)
}

// Pressing what's chosen already isn't a change, so it saves nothing and keeps the picked speed.
pub fn set_units(units: Units) {
  if units != state.trip.units { change(it => it.units = units) }
}

pub fn set_road(road: Road) {
  if road != state.trip.road { change(it => it.road = road) }
}

pub fn set_car(car: Car) { change(it => it.car = car) }

pub fn add_point(point: Point) { change(it => it.car.curve.push(point)) }

// A drag can outlast its point, if the curve is replaced while the point is held.
pub fn set_point(index: Int, point: Point) {
  if index < state.trip.car.curve.size { change(it => it.car.curve[index] = point) }
}

pub fn remove_point(index: Int) { change(it => _ = it.car.curve.remove(index)) }

pub fn add_chargers(added: [Charger]) { change(it => it.chargers.extend(added)) }

pub fn set_charger(index: Int, charger: Charger) { change(it => it.chargers[index] = charger) }

pub fn remove_charger(index: Int) { change(it => _ = it.chargers.remove(index)) }
