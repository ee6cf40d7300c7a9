// The road at one cruising speed, and what makes a way of driving it safe.
import ./energy { Drain, OnePercent }
import ./sites { Place, Site, are_in_order, is_usable, sites_of }
import ./trip { Percent, Speed, Trip }

part route/proof

pub type Length = Int where 6_000_000 <= it <= 5_000_000_000

pub type Route {
  pub readonly distance: Length,
  pub readonly sites: List<Site>,
  pub readonly start_charge: Percent,
  pub readonly reserve: Percent,
  // This is 0 if none was asked for, which leaves just the reserve.
  pub readonly destination_charge: Percent,
  pub readonly one_percent: OnePercent,
  pub readonly drain: Drain,
}
  claim are_in_order(@sites, @distance)

pub fn Route.new(trip: Trip, speed: Speed) -> Route {
  claim result.distance == trip.distance.mm() and result.sites == sites_of(trip)
  claim result.destination_charge == (trip.destination_charge else 0)

  // In the owner's terms, an even road's gaps can be bridged just when the first takes no more than
  // what the battery starts with above the reserve. With a list, any gap can fail.
  claim result.bridges_every_gap() == match trip.road {
    :even => is_in_range(trip, speed, trip.start_charge, min(trip.spacing.mm(), trip.distance.mm()))
    :listed => can_bridge_all(trip, speed)
  }

  route = Route {
    distance: trip.distance.mm(),
    sites: sites_of(trip),
    start_charge: trip.start_charge,
    reserve: trip.reserve,
    destination_charge: trip.destination_charge else 0,
    one_percent: energy.one_percent(trip.car),
    drain: energy.drain(trip, speed),
  }

  proof if trip.road == :even {
    first_gap_is_hardest(route, trip.spacing.mm())
  } else {
    listed_gaps_are_the_routes(trip, speed, route)
  }

  route
}

spec fn is_in_range(trip: Trip, speed: Speed, percent: Int, length: Int) -> Bool {
  length * energy.drain(trip, speed) <= (percent - trip.reserve) * trip.car.battery * 1_000_000_000
}

// With a list, the car can go on from the start on its starting charge, and from each charger on a
// full battery.
spec fn can_bridge_all(trip: Trip, speed: Speed) -> Bool {
  can_go_on(trip, speed, trip.start_charge, 0) and every charger in trip.chargers {
    if is_usable(trip, charger) { can_go_on(trip, speed, 100, charger.distance.mm()) }
  }
}

// From this place, the destination is in range, or else a listed charger further on.
spec fn can_go_on(trip: Trip, speed: Speed, percent: Int, from: Int) -> Bool {
  is_in_range(trip, speed, percent, trip.distance.mm() - from) or any charger in trip.chargers {
    is_usable(trip, charger)
      and from < charger.distance.mm()
      and is_in_range(trip, speed, percent, charger.distance.mm() - from)
  }
}

// A charger is known by its index among the route's sites, and the start comes before them all.
pub const start = -1

pub fn Route.place_of(self, charger: Int) -> Place {
  if charger == start { 0 } else { @sites[charger].place }
}

pub spec fn Route.is_at(self, charger: Int, place: Int) -> Bool {
  0 <= charger < @sites.size and @sites[charger].place == place
}

// The first place beyond this one that has a charger, or else the destination.
pub fn Route.place_after(self, place: Place) -> Place {
  claim result == @distance or any site in @sites { site.place == result }
  claim result <= @distance and if place < @distance { place < result }
  claim every site in @sites { site.place <= place or result <= site.place }

  @sites.first_where(site => site.place > place)?.place else @distance
}

// A stretch that's driven without stopping. It begins at `charger`, with the battery `percent`
// full.
pub data Leg { charger: Int, from: Place, to: Place, percent: Percent }

// The extra minutes of the charger that a leg begins at.
pub spec fn Route.extra_minutes(self, leg: Leg) -> Int {
  if 0 <= leg.charger < @sites.size { @sites[leg.charger].extra_minutes } else { 0 }
}

// What's left after setting off `percent` full and driving `distance`. It may be less than nothing.
pub fn Route.charge_after(self, percent: Percent, distance: Int) -> Int {
  percent * @one_percent - distance * @drain
}

pub fn Route.charge_at_end(self, leg: Leg) -> Int { @charge_after(leg.percent, leg.to - leg.from) }

pub fn Route.can_cover(self, percent: Percent, distance: Int) -> Bool {
  @charge_after(percent, distance) >= @reserve * @one_percent
}

// The car keeps its reserve, and if `to` is the destination, gets there with what was asked for.
pub fn Route.can_drive(self, percent: Percent, from: Place, to: Place) -> Bool {
  @can_cover(percent, to - from)
    and (to < @distance or @charge_after(percent, to - from) >= @destination_charge * @one_percent)
}

// The gap that follows the start or a charger, with the most charge that the car can take into it.
pub fn Route.gap_after(self, charger: Int) -> Leg {
  from = @place_of(charger)
  percent = if charger == start { @start_charge } else { 100 }
  Leg { charger, from, to: @place_after(from), percent }
}

pub spec fn Route.can_bridge(self, charger: Int) -> Bool {
  require start <= charger < @sites.size

  if charger == start { return @can_cover(@start_charge, @place_after(0)) }
  @can_cover(100, @place_after(@sites[charger].place) - @sites[charger].place)
}

// The first gap that the car can't get across and keep its reserve.
pub fn Route.failing_gap(self) -> Leg? {
  claim match result {
    some(gap) => start <= gap.charger < @sites.size
      and gap == @gap_after(gap.charger)
      and not @can_bridge(gap.charger)
      and (every earlier in start..gap.charger { @can_bridge(earlier) })
    none => every charger in start..@sites.size { @can_bridge(charger) }
  }

  for charger in start..@sites.size {
    gap = @gap_after(charger)
    if not @can_cover(gap.percent, gap.to - gap.from) { return gap }
  }

  none
}

// The most that the car could arrive with, in whole percents, rounded down. It fills up at the last
// charger, if there are any.
pub fn Route.most_on_arrival(self) -> Int {
  @charge_at_end(@gap_after(@sites.size - 1)).floor_div(@one_percent)
}

pub spec fn Route.bridges_every_gap(self) -> Bool {
  every charger in start..@sites.size { @can_bridge(charger) }
}

pub fn Route.is_possible(self) -> Bool {
  claim result == (@bridges_every_gap() and @most_on_arrival() >= @destination_charge)

  // Unless more than the reserve is asked for, only a gap can stand in the way.
  claim if @destination_charge <= @reserve { result == @bridges_every_gap() }

  @failing_gap() is none and @most_on_arrival() >= @destination_charge
}

// The legs run from the start to the end, and meet at chargers, where some charge is added. None of
// them ends below the reserve, nor the last below the charge at destination. Each goes some way, so
// no two stops share a place.
pub spec fn is_safe(route: Route, legs: [Leg]) -> Bool { leads_to(route, legs, route.distance) }

pub spec fn leads_to(route: Route, legs: [Leg], place: Int) -> Bool {
  legs.size > 0
    and legs[0].charger == start
    and legs[0].from == 0
    and legs[0].percent == route.start_charge
    and legs[legs.size - 1].to == place
    and is_chain(route, legs)
}

pub spec fn is_chain(route: Route, legs: [Leg]) -> Bool {
  (every leg in legs { is_safe_leg(route, leg) })
    and (every i in 1..legs.size { is_stop(route, legs[i - 1], legs[i]) })
}

spec fn is_safe_leg(route: Route, leg: Leg) -> Bool {
  leg.from < leg.to
    and route.charge_at_end(leg) >= route.reserve * route.one_percent
    and (leg.to < route.distance
      or route.charge_at_end(leg) >= route.destination_charge * route.one_percent)
}

spec fn is_stop(route: Route, before: Leg, after: Leg) -> Bool {
  before.to == after.from
    and route.is_at(after.charger, after.from)
    and after.percent * route.one_percent > route.charge_at_end(before)
}

// Which charger to use, since several may share a place, and how full to charge.
pub data TopUp { charger: Int, percent: Percent }

// The advice is to make the stops between these legs, and no others.
pub spec fn describes(advice: Map<Int, TopUp>, legs: [Leg]) -> Bool {
  (every i in 1..legs.size {
    advice.get(legs[i].from) == some(TopUp { charger: legs[i].charger, percent: legs[i].percent })
  })
    and (every leg in legs {
      every place in leg.from + 1..leg.to { not advice.has(place) }
    })
}

// Drives the route, and at each place in `advice` charges as it says there.
//
// The advice needn't be any good. Where following it would leave the car short at the next charger
// or the destination, the car fills up instead, so the search that gives the advice needs no proof
// to be safe.
pub fn Route.drive(self, advice: Map<Int, TopUp>) -> List<Leg> {
  proved require @is_possible()
  claim is_safe(self, result)

  // Advice that's safe is followed exactly.
  claim every wanted: List<Leg> {
    if is_safe(self, wanted) and describes(advice, wanted) { result == wanted }
  }

  var legs: List<Leg> = [@gap_after(start)]
  prove every wanted: List<Leg> {
    if is_safe(self, wanted) { is_start_of(legs, wanted) }
  } by {
    reaches_next_charger(self, wanted, 0, 0)
  }

  while legs[legs.size - 1].to < @distance {
    invariant legs.size > 0 and leads_to(self, legs, legs[legs.size - 1].to)
    invariant legs[legs.size - 1].to == @distance
      or any site in @sites { site.place == legs[legs.size - 1].to }
    invariant every wanted: List<Leg> {
      if is_safe(self, wanted) and describes(advice, wanted) { is_start_of(legs, wanted) }
    }

    spec before = legs
    leg = legs[legs.size - 1]
    next = @place_after(leg.to)
    proof a_full_battery_gets_on(self, leg.to)
    if @top_up(leg, next, advice.get(leg.to)) is some(stop) {
      legs.push(Leg { charger: stop.charger, from: leg.to, to: next, percent: stop.percent })
    } else {
      legs[legs.size - 1].to = next
    }

    prove every wanted: List<Leg> {
      if is_safe(self, wanted) and describes(advice, wanted) { is_start_of(legs, wanted) }
    } by {
      prove is_start_of(before, wanted)
      if leg.to < wanted[before.size - 1].to {
        reaches_next_charger(self, wanted, before.size - 1, leg.to)
      } else {
        prove is_stop(self, wanted[before.size - 1], wanted[before.size])
        reaches_next_charger(self, wanted, before.size, leg.to)
      }
    }
  }

  prove every wanted: List<Leg> {
    if is_safe(self, wanted) and describes(advice, wanted) { legs == wanted }
  } by {
    ends_in_order(self, wanted, legs.size - 1)
  }

  legs
}

// How to charge at the end of `leg` so as to get to `next`, or none to drive on.
fn Route.top_up(self, leg: Leg, next: Place, advised: TopUp?) -> TopUp? {
  proved require @can_drive(100, leg.to, next)

  if advised is some(stop) and @sites.get(stop.charger)?.place == leg.to {
    adds_charge = stop.percent * @one_percent > @charge_at_end(leg)
    if adds_charge and @can_drive(stop.percent, leg.to, next) { return stop }
  }

  if @can_drive(leg.percent, leg.from, next) { return none }
  charger = @sites.find_where(site => site.place == leg.to) else panic("not at a charger")
  TopUp { charger, percent: 100 }
}

// Nobody is stranded: all along a safe journey, the battery holds at least the reserve.
pub proof fn never_below_reserve(route: Route, legs: [Leg], leg: Leg, place: Place) {
  require is_safe(route, legs) and legs.has(leg) and leg.from <= place <= leg.to
  claim leg.percent * route.one_percent - (place - leg.from) * route.drain
    >= route.reserve * route.one_percent
}

// Nobody is turned away needlessly: if there's any safe way to drive a route, it counts as
// possible.
pub proof fn possible_if_any_way_is_safe(route: Route, legs: [Leg]) {
  require is_safe(route, legs)
  claim route.is_possible()

  prove every charger in 0..route.sites.size { route.can_bridge(charger) } by {
    crosses_gap(route, legs, 0, route.sites[charger].place)
  }

  no_way_arrives_with_more(route, legs)
}

// Nobody is told less than they could have: no safe journey ends with a whole percent more.
pub proof fn no_way_arrives_with_more(route: Route, legs: [Leg]) {
  require is_safe(route, legs)
  claim route.charge_at_end(legs[legs.size - 1]) < (route.most_on_arrival() + 1) * route.one_percent
}
