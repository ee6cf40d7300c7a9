part of search

// Why the search finds the quickest stops.
//
// A charger is solved when each of its best stops has a cost that can be met, and that no other
// choice there can beat, given the costs at later chargers. Once they're all solved, no journey at
// all can beat the first cost, and following the best stops meets it.

spec fn Search.place_at(self, charger: Int) -> Int {
  if 0 <= charger < @route.sites.size { @route.sites[charger].place } else { 0 }
}

// What the car gets to `next` with, after leaving `charger` with `percent`.
spec fn Search.charge_left(self, charger: Int, percent: Percent, next: Int) -> Int {
  percent * @route.one_percent - (@place_at(next) - @place_at(charger)) * @route.drain
}

spec fn Search.can_reach(self, charger: Int, percent: Percent, next: Int) -> Bool {
  charger < next < @route.sites.size
    and @place_at(charger) < @place_at(next)
    and @charge_left(charger, percent, next) >= @route.reserve * @route.one_percent
}

spec fn Search.reaches_end(self, charger: Int, percent: Percent) -> Bool {
  left = percent * @route.one_percent - (@route.distance - @place_at(charger)) * @route.drain
  left >= @route.reserve * @route.one_percent
    and left >= @route.destination_charge * @route.one_percent
}

spec fn Search.can_get_somewhere(self, charger: Int, percent: Percent) -> Bool {
  @reaches_end(charger, percent)
    or any next in 0..@best_stops.size { @can_reach(charger, percent, next) }
}

// There's a hop to each charger that the car can reach, however many that is.
spec fn Search.are_hops(self, charger: Int, hops: [Hop]) -> Bool {
  beyond = charger + 1 + hops.size
  beyond <= @route.sites.size
    and (beyond == @route.sites.size
      or @charge_left(charger, 100, beyond) < @route.reserve * @route.one_percent)
    and (every i, hop in hops { @leads_to(charger, charger + 1 + i, hop) and @is_true(hop) })
}

spec fn Search.leads_to(self, charger: Int, next: Int, hop: Hop) -> Bool {
  0 <= next < @route.sites.size
    and hop.length == @place_at(next) - @place_at(charger)
    and hop.power == @route.sites[next].power
}

// A hop's figures are right for its length, at any charger of its power.
spec fn Search.is_true(self, hop: Hop) -> Bool {
  part = hop.percents * @route.one_percent - hop.length * @route.drain
  0 <= part < @route.one_percent
    and hop.credits.size == (if hop.length == 0 { 0 } else { 101 - hop.percents })
    and (every next, site in @route.sites {
      if site.power == hop.power {
        every left, credit in hop.credits {
          credit == @credit(next, left * @route.one_percent + part)
        }
      }
    })
}

spec fn Search.cost_at(self, charger: Int, percent: Int) -> Int {
  if 0 <= charger < @best_stops.size and 0 <= percent < @best_stops[charger].size {
    @best_stops[charger][percent].cost
  } else {
    0
  }
}

// The time that it would have taken at `charger` to put in the charge that the car brings there.
spec fn Search.credit(self, charger: Int, charge: Int) -> Int {
  if 0 <= charger < @timetables.size { @timetables[charger].ms_to(charge) } else { 0 }
}

// The time that a stop would take, if the car came to it empty.
spec fn Search.ms_from_empty(self, charger: Int, percent: Percent) -> Int {
  if not (0 <= charger < @timetables.size) { return 0 }
  @stop_time
    + @route.sites[charger].extra_minutes * 60_000
    + @timetables[charger].to_percent(percent)
}

// The time that's lost by going to `next`, making the best stop there, and doing the best after it.
spec fn Search.lost_by_hop(self, charger: Int, percent: Percent, next: Int) -> Int {
  charge = @charge_left(charger, percent, next)
  @cost_at(next, charge / @route.one_percent + 1) - @credit(next, charge)
}

// After leaving `charger` with `percent`, every choice loses `time` or more.
spec fn Search.loses_at_least(self, charger: Int, percent: Percent, time: Int) -> Bool {
  if @reaches_end(charger, percent) { return time <= 0 }
  every next in 0..@best_stops.size {
    if @can_reach(charger, percent, next) { time <= @lost_by_hop(charger, percent, next) }
  }
}

// After leaving `charger` with `percent`, some choice loses no more than `time`.
spec fn Search.can_lose_only(self, charger: Int, percent: Percent, time: Int) -> Bool {
  if @reaches_end(charger, percent) { return time >= 0 }
  any next in 0..@best_stops.size {
    @can_reach(charger, percent, next) and time >= @lost_by_hop(charger, percent, next)
  }
}

spec fn Search.can_be_met(self, stop: Stop) -> Bool {
  @can_lose_only(stop.charger, stop.percent, stop.cost - @ms_from_empty(stop.charger, stop.percent))
}

spec fn Search.is_best_stop(self, charger: Int, least: Int, stop: Stop) -> Bool {
  require least >= 0

  stop.charger == charger
    and stop.percent >= least
    and @can_be_met(stop)
    and (every percent in least..=100 {
      @loses_at_least(charger, percent, stop.cost - @ms_from_empty(charger, percent))
    })
}

spec fn Search.are_best_stops(self, charger: Int, stops: [Stop]) -> Bool {
  stops.size == 101 and every least in 0..=100 { @is_best_stop(charger, least, stops[least]) }
}

spec fn Search.is_solved_from(self, first: Int) -> Bool {
  every charger in max(first, 0)..@best_stops.size {
    @are_best_stops(charger, @best_stops[charger])
  }
}

// Where a leg ends, if `next` is the stop after it.
spec fn Search.place_of(self, next: Stop?) -> Int {
  match next {
    some(stop) => @place_at(stop.charger)
    none => @route.distance
  }
}

// After leaving `charger` with `percent`, the car can get to `next`, or to the end if that's none.
spec fn Search.can_go_on(self, charger: Int, percent: Percent, next: Stop?) -> Bool {
  stop = next else return @reaches_end(charger, percent)
  @can_reach(charger, percent, stop.charger)
    and @charge_left(charger, percent, stop.charger) < stop.percent * @route.one_percent
    and @can_be_met(stop)
}

spec fn Search.lost_by(self, charger: Int, percent: Percent, next: Stop?) -> Int {
  stop = next else return 0
  stop.cost - @credit(stop.charger, @charge_left(charger, percent, stop.charger))
}

// A hop's whole percents say what the car arrives with, and so whether it keeps its reserve.
proof fn hop_arrives(search: Search, charger: Int, percent: Percent, next: Int, hop: Hop) {
  require search.leads_to(charger, next, hop) and search.is_true(hop)

  spec (route, left) = (search.route, percent - hop.percents)
  spec charge = search.charge_left(charger, percent, next)
  claim (charge >= route.reserve * route.one_percent) == (left >= route.reserve)
  claim if left >= 0 { charge / route.one_percent == left }
  claim if 0 <= left < hop.credits.size { hop.credits[left] == search.credit(next, charge) }
}

proof fn further_is_out_of_reach(search: Search, charger: Int, percent: Percent, first: Int) {
  require 0 <= first < search.route.sites.size
  require search.charge_left(charger, percent, first)
    < search.route.reserve * search.route.one_percent
  claim every next in first..search.route.sites.size {
    not search.can_reach(charger, percent, next)
  }
}

proof fn adds_a_stop(search: Search, legs: [Leg], leg: Leg) {
  require legs.size > 0

  spec (route, timetables, stop_time) = (search.route, search.timetables, search.stop_time)
  claim ms_lost(route, timetables, legs + [leg], stop_time)
    == ms_lost(route, timetables, legs, stop_time)
      + ms_of_stop(route, timetables, legs[legs.size - 1], leg, stop_time)

  if legs.size > 1 { adds_a_stop(search, legs[1..], leg) }
}

// What holds for every first choice holds for every safe way of going on to the end.
proof fn no_way_loses_less(search: Search, legs: [Leg], charger: Int, time: Int) {
  spec (route, timetables, stop_time) = (search.route, search.timetables, search.stop_time)

  require search.is_solved_from(0) and start <= charger < route.sites.size
  require legs.size > 0 and is_chain(route, legs)
  require legs[0].from == search.place_at(charger) and legs[legs.size - 1].to == route.distance
  require search.loses_at_least(charger, legs[0].percent, time)

  claim ms_lost(route, timetables, legs, stop_time) >= time

  if search.reaches_end(charger, legs[0].percent) {
    stops_save_no_time(search, legs)
  } else {
    spec next = legs[1].charger
    spec charge = search.charge_left(charger, legs[0].percent, next)
    prove route.charge_at_end(legs[0]) == charge
    prove charge / route.one_percent + 1 <= legs[1].percent
    spec stop = search.best_stops[next][charge / route.one_percent + 1]
    no_way_loses_less(
      search,
      legs[1..],
      next,
      stop.cost - search.ms_from_empty(next, legs[1].percent),
    )
  }
}

proof fn stops_save_no_time(search: Search, legs: [Leg]) {
  require is_chain(search.route, legs)
  claim ms_lost(search.route, search.timetables, legs, search.stop_time) >= 0

  if legs.size > 1 { stops_save_no_time(search, legs[1..]) }
}
