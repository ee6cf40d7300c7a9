part of search

// Why the search finds the quickest stops.
//
// A charger is solved when each of its best stops has a cost that can be met, and that no other
// choice there can beat, given the costs at later chargers. Once they're all solved, no journey at
// all can beat the first cost, and following the best stops meets it.

// There's an arrival for each charger that the car can reach, however many that is.
spec fn are_arrivals(
  route: Route,
  timetable: Timetable,
  percent: Percent,
  arrivals: [Arrival],
) -> Bool {
  beyond = arrivals.size + 1
  (beyond * route.spacing >= route.distance
      or charge_left(route, percent, beyond) < route.reserve * route.one_percent)
    and (every i, arrival in arrivals { is_arrival(route, timetable, percent, i + 1, arrival) })
}

spec fn charge_left(route: Route, percent: Percent, gaps: Int) -> Int {
  percent * route.one_percent - gaps * route.spacing * route.drain
}

spec fn is_arrival(
  route: Route,
  timetable: Timetable,
  percent: Percent,
  gaps: Int,
  arrival: Arrival,
) -> Bool {
  charge = charge_left(route, percent, gaps)
  charge >= route.reserve * route.one_percent
    and (arrival.least_percent - 1) * route.one_percent
      <= charge
      < arrival.least_percent * route.one_percent
    and arrival.credit == timetable.ms_to(charge)
}

spec fn Search.cost_at(self, charger: Int, percent: Percent) -> Int {
  if 0 <= charger < @best_stops.size and percent < @best_stops[charger].size {
    @best_stops[charger][percent].cost
  } else {
    0
  }
}

// The time that's lost by crossing `gaps`, making the best stop there, and doing the best after it.
spec fn Search.lost_by_hop(self, charger: Int, percent: Percent, gaps: Int) -> Int {
  require 1 <= gaps <= @arrivals[percent].size

  arrival = @arrivals[percent][gaps - 1]
  @stop_time + @cost_at(charger + gaps, arrival.least_percent) - arrival.credit
}

spec fn Search.reaches_end(self, charger: Int, percent: Percent) -> Bool {
  percent * @route.one_percent - (@route.distance - charger * @route.spacing) * @route.drain
    >= @route.reserve * @route.one_percent
}

// After leaving `charger` with `percent`, every choice loses `time` or more.
spec fn Search.loses_at_least(self, charger: Int, percent: Percent, time: Int) -> Bool {
  if @reaches_end(charger, percent) { return time <= 0 }
  every gaps in 1..=@arrivals[percent].size { time <= @lost_by_hop(charger, percent, gaps) }
}

// After leaving `charger` with `percent`, some choice loses no more than `time`.
spec fn Search.can_lose_only(self, charger: Int, percent: Percent, time: Int) -> Bool {
  if @reaches_end(charger, percent) { return time >= 0 }
  any gaps in 1..=@arrivals[percent].size { time >= @lost_by_hop(charger, percent, gaps) }
}

spec fn Search.can_be_met(self, stop: Stop) -> Bool {
  @can_lose_only(stop.charger, stop.percent, stop.cost - @timetable.to_percent(stop.percent))
}

spec fn Search.is_best_stop(self, charger: Int, least: Int, stop: Stop) -> Bool {
  require least >= 0

  stop.charger == charger
    and stop.percent >= least
    and @can_be_met(stop)
    and (every percent in least..=100 {
      @loses_at_least(charger, percent, stop.cost - @timetable.to_percent(percent))
    })
}

spec fn Search.are_best_stops(self, charger: Int, stops: [Stop]) -> Bool {
  stops.size == 101 and every least in 0..=100 { @is_best_stop(charger, least, stops[least]) }
}

spec fn Search.is_solved_from(self, first: Int) -> Bool {
  every charger in max(first, 0)..@best_stops.size {
    @are_best_stops(charger, @best_stops[charger])
  }
}

// Where a leg ends, if `next` is the stop after it.
spec fn Search.place_of(self, next: Stop?) -> Int {
  match next {
    some(stop) => stop.charger * @route.spacing
    none => @route.distance
  }
}

// After leaving `charger` with `percent`, the car can get to `next`, or to the end if that's none.
spec fn Search.can_go_on(self, charger: Int, percent: Percent, next: Stop?) -> Bool {
  stop = next else return @reaches_end(charger, percent)
  charge = charge_left(@route, percent, stop.charger - charger)
  charger < stop.charger < @best_stops.size
    and @route.reserve * @route.one_percent <= charge < stop.percent * @route.one_percent
    and @can_be_met(stop)
}

spec fn Search.lost_by(self, charger: Int, percent: Percent, next: Stop?) -> Int {
  stop = next else return 0
  @stop_time + stop.cost - @timetable.ms_to(charge_left(@route, percent, stop.charger - charger))
}

proof fn adds_a_stop(search: Search, legs: [Leg], leg: Leg) {
  require legs.size > 0

  spec (route, timetable, stop_time) = (search.route, search.timetable, search.stop_time)
  claim timetable.ms_lost(route, legs + [leg], stop_time)
    == timetable.ms_lost(route, legs, stop_time)
      + stop_time
      + timetable.ms_between(route, legs[legs.size - 1], leg)

  if legs.size > 1 { adds_a_stop(search, legs[1..], leg) }
}

// What holds for every first choice holds for every safe way of going on to the end.
proof fn no_way_loses_less(search: Search, legs: [Leg], charger: Int, time: Int) {
  spec (route, timetable, stop_time) = (search.route, search.timetable, search.stop_time)

  require search.is_solved_from(1) and charger >= 0
  require legs.size > 0 and is_chain(route, legs)
  require legs[0].from == charger * route.spacing and legs[legs.size - 1].to == route.distance
  require search.loses_at_least(charger, legs[0].percent, time)

  claim timetable.ms_lost(route, legs, stop_time) >= time

  if search.reaches_end(charger, legs[0].percent) {
    stops_save_no_time(search, legs)
  } else {
    spec next = legs[1].from / route.spacing
    spec gaps = next - charger
    prove legs[0].to == legs[1].from == next * route.spacing
    prove route.charge_at_end(legs[0]) == charge_left(route, legs[0].percent, gaps)
    prove 1 <= gaps <= search.arrivals[legs[0].percent].size
    spec arrival = search.arrivals[legs[0].percent][gaps - 1]
    prove is_arrival(route, timetable, legs[0].percent, gaps, arrival)
    prove arrival.least_percent <= legs[1].percent
    spec stop = search.best_stops[next][arrival.least_percent]
    no_way_loses_less(search, legs[1..], next, stop.cost - timetable.to_percent(legs[1].percent))
  }
}

proof fn stops_save_no_time(search: Search, legs: [Leg]) {
  require is_chain(search.route, legs)
  claim search.timetable.ms_lost(search.route, legs, search.stop_time) >= 0

  if legs.size > 1 { stops_save_no_time(search, legs[1..]) }
}

proof fn is_on_the_road(search: Search, charger: Int) {
  require charger < search.best_stops.size
  claim charger * search.route.spacing < search.route.distance
}
