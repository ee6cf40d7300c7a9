part of route

// Why a route is possible just when it's said to be, and why safe advice is followed.

// One of the legs from `index` on crosses the gap after `place`, so a full battery would too.
proof fn crosses_gap(route: Route, legs: [Leg], index: Int, place: Place) {
  require is_safe(route, legs) and 0 <= index < legs.size
  require legs[index].from <= place < route.distance
  claim route.can_cover(100, route.place_after(place) - place)
  decreases legs.size - index

  if place < legs[index].to {
    reaches_next_charger(route, legs, index, place)
  } else {
    crosses_gap(route, legs, index + 1, place)
  }
}

// Where chargers are evenly spaced, no gap is longer than the first, and no charger sends the car
// off with less than it could have started with.
proof fn first_gap_is_hardest(route: Route, spacing: Int) {
  require spacing > 0 and route.distance <= (route.sites.size + 1) * spacing
  require every i, site in route.sites { site.place == (i + 1) * spacing }
  claim route.bridges_every_gap()
    == route.can_cover(route.start_charge, min(spacing, route.distance))

  prove route.place_after(0) == min(spacing, route.distance)

  prove every i in 0..route.sites.size {
    if route.can_bridge(start) { route.can_bridge(i) }
  } by {
    if i + 1 < route.sites.size {
      prove route.sites[i + 1].place == route.sites[i].place + spacing
    }
  }
}

spec fn is_route_of(trip: Trip, speed: Speed, route: Route) -> Bool {
  trip.road == :listed
    and route.distance == trip.distance.mm()
    and route.sites == sites_of(trip)
    and route.start_charge == trip.start_charge
    and route.reserve == trip.reserve
    and route.one_percent == trip.car.battery * 1_000_000_000
    and route.drain == energy.drain(trip, speed)
}

proof fn listed_gaps_are_the_routes(trip: Trip, speed: Speed, route: Route) {
  require is_route_of(trip, speed, route)
  claim route.bridges_every_gap() == can_bridge_all(trip, speed)

  nearest_is_in_range(trip, speed, route, trip.start_charge, 0)
  prove route.can_bridge(start) == can_go_on(trip, speed, trip.start_charge, 0)
  prove every i, site in route.sites {
    route.can_bridge(i) == can_go_on(trip, speed, 100, site.place)
  }

  prove if route.bridges_every_gap() { can_bridge_all(trip, speed) }
  prove every i, site in route.sites {
    if can_bridge_all(trip, speed) { route.can_bridge(i) }
  } by {
    prove sites.was_entered(trip, site)
  }
}

// If any charger further on is in range, the nearest is.
proof fn nearest_is_in_range(
  trip: Trip,
  speed: Speed,
  route: Route,
  percent: Percent,
  from: Place,
) {
  require is_route_of(trip, speed, route) and from < route.distance

  spec next = route.place_after(from)
  claim route.can_cover(percent, next - from) == can_go_on(trip, speed, percent, from)

  prove route.can_cover(percent, next - from) == is_in_range(trip, speed, percent, next - from)
  prove every charger in trip.chargers {
    if is_usable(trip, charger) and from < charger.distance.mm() { next <= charger.distance.mm() }
  }

  prove next == route.distance
    or any charger in trip.chargers { is_usable(trip, charger) and charger.distance.mm() == next }
}

// From any charger on a possible route, a full battery gets to the next, or to the destination with
// enough.
proof fn a_full_battery_gets_on(route: Route, place: Place) {
  require route.is_possible() and any site in route.sites { site.place == place }
  claim route.can_drive(100, place, route.place_after(place))
}

// The legs are the first of those that are `wanted`, though the last may have further to go.
spec fn is_start_of(legs: [Leg], wanted: [Leg]) -> Bool {
  last = legs.size - 1
  0 <= last < wanted.size
    and (every i in 0..last { legs[i] == wanted[i] })
    and legs[last].charger == wanted[last].charger
    and legs[last].from == wanted[last].from
    and legs[last].percent == wanted[last].percent
    and legs[last].to <= wanted[last].to
}

// Each leg but the last ends before the last does.
proof fn ends_in_order(route: Route, legs: [Leg], index: Int) {
  require is_chain(route, legs) and 0 <= index < legs.size
  claim index == legs.size - 1 or legs[index].to < legs[legs.size - 1].to
  decreases legs.size - index

  if index < legs.size - 1 { ends_in_order(route, legs, index + 1) }
}

// A safe leg that goes on from a place gets at least as far as the next charger, or to the
// destination.
proof fn reaches_next_charger(route: Route, legs: [Leg], index: Int, place: Place) {
  require is_safe(route, legs) and 0 <= index < legs.size
  require legs[index].from <= place < legs[index].to

  spec next = route.place_after(place)
  claim next <= legs[index].to and route.can_drive(legs[index].percent, legs[index].from, next)
}
