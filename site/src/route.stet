// The road at one cruising speed, and what makes a way of driving it safe.
import ./energy { Drain, OnePercent }
import ./trip { Percent, Speed, Trip }

// A distance from the start, in mm.
pub type Place = Int where 0 <= it <= 5_000_000_000
pub type Length = Int where 6_000_000 <= it <= 5_000_000_000

pub data Route {
  distance: Length,
  spacing: Length,
  start_charge: Percent,
  reserve: Percent,
  one_percent: OnePercent,
  drain: Drain,
}

pub fn Route.new(trip: Trip, speed: Speed) -> Route {
  claim result.distance == trip.distance.mm() and result.spacing == trip.spacing.mm()

  // In the owner's terms, a speed is possible just when the first gap takes no more than what the
  // battery starts with above the reserve.
  claim result.is_possible()
    == (min(trip.spacing.mm(), trip.distance.mm()) * energy.drain(trip, speed)
      <= (trip.start_charge - trip.reserve) * trip.car.battery * 1_000_000_000)

  Route {
    distance: trip.distance.mm(),
    spacing: trip.spacing.mm(),
    start_charge: trip.start_charge,
    reserve: trip.reserve,
    one_percent: energy.one_percent(trip.car),
    drain: energy.drain(trip, speed),
  }
}

// A stretch that's driven without stopping, which begins with the battery `percent` full.
pub data Leg { from: Place, to: Place, percent: Percent }

// What's left after setting off `percent` full and driving `distance`. It may be less than nothing.
pub fn Route.charge_after(self, percent: Percent, distance: Int) -> Int {
  percent * @one_percent - distance * @drain
}

pub fn Route.charge_at_end(self, leg: Leg) -> Int { @charge_after(leg.percent, leg.to - leg.from) }

pub fn Route.can_cover(self, percent: Percent, distance: Int) -> Bool {
  @charge_after(percent, distance) >= @reserve * @one_percent
}

// No gap is longer than the first, and no charger sends the car off with less than it could have
// started with. So a car that gets across the first gap can get across them all.
pub fn Route.first_gap(self) -> Int { min(@spacing, @distance) }

pub fn Route.is_possible(self) -> Bool { @can_cover(@start_charge, @first_gap()) }

// The legs run from the start to the end, and meet at chargers, where some charge is added. None of
// them ends below the reserve.
pub spec fn is_safe(route: Route, legs: [Leg]) -> Bool { leads_to(route, legs, route.distance) }

pub spec fn leads_to(route: Route, legs: [Leg], place: Int) -> Bool {
  legs.size > 0
    and legs[0].from == 0
    and legs[0].percent == route.start_charge
    and legs[legs.size - 1].to == place
    and is_chain(route, legs)
}

pub spec fn is_chain(route: Route, legs: [Leg]) -> Bool {
  (every leg in legs { is_safe_leg(route, leg) })
    and (every i in 1..legs.size { is_stop(route, legs[i - 1], legs[i]) })
}

spec fn is_safe_leg(route: Route, leg: Leg) -> Bool {
  leg.from < leg.to and route.charge_at_end(leg) >= route.reserve * route.one_percent
}

spec fn is_stop(route: Route, before: Leg, after: Leg) -> Bool {
  before.to == after.from
    and after.from % route.spacing == 0
    and after.percent * route.one_percent > route.charge_at_end(before)
}

// The advice is to make the stops between these legs, and no others.
pub spec fn describes(advice: Map<Int, Percent>, legs: [Leg]) -> Bool {
  (every i in 1..legs.size { advice.get(legs[i].from) == some(legs[i].percent) })
    and (every leg in legs {
      every place in leg.from + 1..leg.to { not advice.has(place) }
    })
}

// Drives the route, and at each place in `advice` charges to the percent that's given there.
//
// The advice needn't be any good. Where following it would leave the car short of the next charger,
// the car fills up instead, so the search that gives the advice needs no proof to be safe.
pub fn Route.drive(self, advice: Map<Int, Percent>) -> List<Leg> {
  proved require @is_possible()
  claim is_safe(self, result)

  // Advice that's safe is followed exactly.
  claim every wanted: List<Leg> {
    if is_safe(self, wanted) and describes(advice, wanted) { result == wanted }
  }

  var legs: List<Leg> = [Leg { from: 0, to: @first_gap(), percent: @start_charge }]
  var chargers_seen = 1
  prove every wanted: List<Leg> {
    if is_safe(self, wanted) { is_start_of(legs, wanted) }
  } by {
    reaches_next_charger(self, wanted, 0, 0)
  }

  while legs[legs.size - 1].to < @distance {
    invariant legs.size > 0 and leads_to(self, legs, min(chargers_seen * @spacing, @distance))
    invariant every wanted: List<Leg> {
      if is_safe(self, wanted) and describes(advice, wanted) { is_start_of(legs, wanted) }
    }

    spec before = legs
    leg = legs[legs.size - 1]
    next = min(leg.to + @spacing, @distance)
    if @top_up(leg, next, advice.get(leg.to)) is some(percent) {
      legs.push(Leg { from: leg.to, to: next, percent })
    } else {
      legs[legs.size - 1].to = next
    }

    prove every wanted: List<Leg> {
      if is_safe(self, wanted) and describes(advice, wanted) { is_start_of(legs, wanted) }
    } by {
      prove is_start_of(before, wanted)
      prove leg.to % @spacing == 0
      if leg.to < wanted[before.size - 1].to {
        reaches_next_charger(self, wanted, before.size - 1, leg.to)
      } else {
        prove is_stop(self, wanted[before.size - 1], wanted[before.size])
        reaches_next_charger(self, wanted, before.size, leg.to)
      }
    }

    chargers_seen += 1
  }

  prove every wanted: List<Leg> {
    if is_safe(self, wanted) and describes(advice, wanted) { legs == wanted }
  } by {
    ends_in_order(self, wanted, legs.size - 1)
  }

  legs
}

// How full to charge at the end of `leg` so as to get to `next`, or none to drive on.
fn Route.top_up(self, leg: Leg, next: Place, advised: Percent?) -> Percent? {
  if advised is some(percent) {
    adds_charge = percent * @one_percent > @charge_at_end(leg)
    if adds_charge and @can_cover(percent, next - leg.to) { return percent }
  }

  if @can_cover(leg.percent, next - leg.from) { none } else { 100 }
}

// Nobody is stranded: all along a safe journey, the battery holds at least the reserve.
pub proof fn never_below_reserve(route: Route, legs: [Leg], leg: Leg, place: Place) {
  require is_safe(route, legs) and legs.has(leg) and leg.from <= place <= leg.to
  claim leg.percent * route.one_percent - (place - leg.from) * route.drain
    >= route.reserve * route.one_percent
}

// Nobody is turned away needlessly: if there's any safe way to drive a route, it counts as
// possible.
pub proof fn possible_if_any_way_is_safe(route: Route, legs: [Leg]) {
  require is_safe(route, legs)
  claim route.is_possible()
}

// The legs are the first of those that are `wanted`, though the last may have further to go.
spec fn is_start_of(legs: [Leg], wanted: [Leg]) -> Bool {
  last = legs.size - 1
  0 <= last < wanted.size
    and (every i in 0..last { legs[i] == wanted[i] })
    and legs[last].from == wanted[last].from
    and legs[last].percent == wanted[last].percent
    and legs[last].to <= wanted[last].to
}

// Each leg but the last ends before the last does.
proof fn ends_in_order(route: Route, legs: [Leg], index: Int) {
  require is_chain(route, legs) and 0 <= index < legs.size
  claim index == legs.size - 1 or legs[index].to < legs[legs.size - 1].to
  decreases legs.size - index

  if index < legs.size - 1 { ends_in_order(route, legs, index + 1) }
}

// A safe leg that goes on from a charger gets at least as far as the next, or to the destination.
proof fn reaches_next_charger(route: Route, legs: [Leg], index: Int, place: Int) {
  require is_safe(route, legs) and 0 <= index < legs.size
  require legs[index].from <= place < legs[index].to and place % route.spacing == 0

  spec next = min(place + route.spacing, route.distance)
  claim next <= legs[index].to and route.can_cover(legs[index].percent, next - legs[index].from)

  prove next <= legs[index].to
}
