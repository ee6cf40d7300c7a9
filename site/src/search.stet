// Finds where to stop and how full to charge, so as to lose the least time at chargers.
//
// It works back from the last charger to the start. For each charger and each percent that the car
// could leave it with, it finds the best next stop, from what it already knows of those further on.
import ./charging { Timetable }
import ./route { Leg, Route, describes, is_chain, is_safe, leads_to }
import ./trip { Percent }

part search/proof

// One way of stopping at a charger. Its `cost` is the time to charge from empty to `percent`, plus
// all the time that's lost at later chargers, in milliseconds. Counting from empty lets one table
// serve every arrival, since the charge that the car brings is taken off afterward.
data Stop { charger: Int, percent: Percent, cost: Int }

// The state of the battery on reaching a charger. `least_percent` is the next whole percent up, and
// `credit` is the time that it would have taken to put in the charge that's left.
data Arrival { least_percent: Percent, credit: Int }

type Search {
  route: Route,
  timetable: Timetable,
  stop_time: Size,
  // For each percent that the car sets off with, how it arrives at each charger that it can reach.
  arrivals: List<List<Arrival>>,
  // For each charger and each percent, the best stop there that charges to that percent or more.
  best_stops: List<List<Stop>>,
}
  claim @timetable.one_percent == @route.one_percent
  // The car can get across the first gap.
  claim min(@route.spacing, @route.distance) * @route.drain
    <= (@route.start_charge - @route.reserve) * @route.one_percent
  claim @best_stops.size == @route.distance.ceil_div(@route.spacing)
  claim @arrivals.size == 101
  claim every percent in 0..=100 {
    are_arrivals(@route, @timetable, percent, @arrivals[percent])
  }

// No safe way of driving the route loses less time at chargers than these legs do.
pub spec fn is_quickest(route: Route, timetable: Timetable, stop_time: Int, legs: [Leg]) -> Bool {
  every other: List<Leg> {
    if is_safe(route, other) {
      timetable.ms_lost(route, legs, stop_time) <= timetable.ms_lost(route, other, stop_time)
    }
  }
}

// The percent to charge to, at each place where it's worth stopping. `stop_time` is in
// milliseconds.
pub fn advise(route: Route, timetable: Timetable, stop_time: Size) -> Map<Int, Percent> {
  proved require route.is_possible() and timetable.one_percent == route.one_percent
  claim any legs: List<Leg> {
    is_safe(route, legs)
      and describes(result, legs)
      and is_quickest(route, timetable, stop_time, legs)
  }

  // The start counts as charger 0, though there's no stopping there.
  chargers = route.distance.ceil_div(route.spacing)
  var search = Search {
    route,
    timetable,
    stop_time,
    arrivals: List.filled_by(101, percent => arrivals_from(route, timetable, percent)),
    best_stops: List.filled(chargers, List<Stop>()),
  }

  for charger in reverse 1..chargers {
    // A charger's best stops depend only on later chargers, so filling in one unsettles none.
    invariant search.is_solved_from(charger)

    search.best_stops[charger] = search.best_stops_at(charger)
  }

  search.read_off()
}

// Follows the best stops from the start.
fn Search.read_off(self) -> Map<Int, Percent> {
  proved require @is_solved_from(1)
  claim any legs: List<Leg> {
    is_safe(@route, legs)
      and describes(result, legs)
      and is_quickest(@route, @timetable, @stop_time, legs)
  }

  var advice = Map<Int, Percent>()
  var next = @next_stop(0, @route.start_charge)

  // The proof follows the journey as `legs`, whose last sets off from charger `at`. What they lose,
  // and what's left to lose, never comes to more than the `least` that any journey can.
  spec least = @lost_by(0, @route.start_charge, next)
  spec var at = 0
  spec var legs: List<Leg> = [Leg { from: 0, to: @place_of(next), percent: @route.start_charge }]
  while next is some(stop) {
    invariant 0 <= at < @best_stops.size and 0 < legs.size <= at + 1
    invariant leads_to(@route, legs, @place_of(next))
      and legs[legs.size - 1].from == at * @route.spacing
    invariant describes(advice, legs)
    invariant every place, _ in advice { place <= at * @route.spacing }
    invariant @can_go_on(at, legs[legs.size - 1].percent, next)
    invariant @timetable.ms_lost(@route, legs, @stop_time)
        + @lost_by(at, legs[legs.size - 1].percent, next)
      <= least

    advice[stop.charger * @route.spacing] = stop.percent
    next = @next_stop(stop.charger, stop.percent)

    prove 0 < stop.charger * @route.spacing < @place_of(next) <= @route.distance by {
      is_on_the_road(self, stop.charger)
      if next is some(after) { is_on_the_road(self, after.charger) }
    }

    spec leg = Leg {
      from: stop.charger * @route.spacing,
      to: @place_of(next),
      percent: stop.percent,
    }

    proof adds_a_stop(self, legs, leg)
    prove @lost_by(stop.charger, stop.percent, next)
      <= stop.cost - @timetable.to_percent(stop.percent)
    prove leads_to(@route, legs + [leg], @place_of(next)) by {
      prove @route.charge_at_end(legs[legs.size - 1])
        == charge_left(@route, legs[legs.size - 1].percent, stop.charger - at)
      prove @route.charge_at_end(leg) >= @route.reserve * @route.one_percent
      prove leg.from % @route.spacing == 0
    }

    spec legs = legs + [leg]
    spec at = stop.charger
  }

  prove every other: List<Leg> {
    if is_safe(@route, other) { least <= @timetable.ms_lost(@route, other, @stop_time) }
  } by {
    no_way_loses_less(self, other, 0, least)
  }

  advice
}

fn arrivals_from(route: Route, timetable: Timetable, percent: Percent) -> List<Arrival> {
  proved require timetable.one_percent == route.one_percent
  claim are_arrivals(route, timetable, percent, result)

  var arrivals = List<Arrival>()
  for distance in route.spacing..route.distance by route.spacing {
    invariant distance == (arrivals.size + 1) * route.spacing

    if not route.can_cover(percent, distance) { break }
    charge = route.charge_after(percent, distance)
    arrivals.push(Arrival {
      least_percent: charge / route.one_percent + 1,
      credit: timetable.to_charge(charge),
    })
  }

  arrivals
}

// Of stops that are equally good, it takes the fullest, which leaves the driver the most in hand.
fn Search.best_stops_at(self, charger: Int) -> List<Stop> {
  proved require 1 <= charger < @best_stops.size and @is_solved_from(charger + 1)
  claim @are_best_stops(charger, result)

  var best = Stop { charger, percent: 100, cost: Int.max_value() }
  var stops = List.filled(101, best)
  for percent in reverse 0..101 {
    invariant if percent == 101 {
      best == Stop { charger, percent: 100, cost: Int.max_value() }
    } else {
      best == stops[percent]
    }

    invariant every least in percent..101 { @is_best_stop(charger, least, stops[least]) }

    if @time_lost_after(charger, percent) is some(lost) {
      cost = @timetable.to_percent(percent) + lost
      if cost < best.cost { best = Stop { charger, percent, cost } }
    }

    prove @is_best_stop(charger, percent, best)
    stops[percent] = best
  }

  stops
}

fn Search.can_finish(self, charger: Int, percent: Percent) -> Bool {
  @route.can_cover(percent, @route.distance - charger * @route.spacing)
}

// The least time that's lost after leaving `charger` with `percent`, or none if that isn't enough.
fn Search.time_lost_after(self, charger: Int, percent: Percent) -> Int? {
  proved require 0 <= charger < @best_stops.size and @is_solved_from(charger + 1)
  claim match result {
    some(lost) => @loses_at_least(charger, percent, lost) and @can_lose_only(charger, percent, lost)
    none => percent < 100 and not @can_finish(charger, percent) and @arrivals[percent].is_empty()
  }

  if @can_finish(charger, percent) { return 0 }
  (_, lost) = try @best_hop(charger, percent)
  lost
}

fn Search.next_stop(self, charger: Int, percent: Percent) -> Stop? {
  proved require 0 <= charger < @best_stops.size and @is_solved_from(charger + 1)
  proved require @can_finish(charger, percent) or not @arrivals[percent].is_empty()
  claim @can_go_on(charger, percent, result)
  claim @loses_at_least(charger, percent, @lost_by(charger, percent, result))

  if @can_finish(charger, percent) { return none }
  (gaps, _) = try @best_hop(charger, percent)
  @best_stops[charger + gaps][@arrivals[percent][gaps - 1].least_percent]
}

// How many gaps to cross before the next stop, and the time that's lost from there on. Of hops that
// are equally good, it takes the longest.
fn Search.best_hop(self, charger: Int, percent: Percent) -> (Int, Int)? {
  claim (result is none) == @arrivals[percent].is_empty()
  claim if result is some((gaps, lost)) {
    1 <= gaps <= @arrivals[percent].size
      and lost == @lost_by_hop(charger, percent, gaps)
      and (every other in 1..=@arrivals[percent].size {
        lost <= @lost_by_hop(charger, percent, other)
      })
      and charger + gaps < @best_stops.size
  }

  var best_gaps = 0, least_lost = Int.max_value()
  for index, arrival in @arrivals[percent] {
    invariant if index == 0 {
      best_gaps == 0 and least_lost == Int.max_value()
    } else {
      1 <= best_gaps <= index
        and least_lost == @lost_by_hop(charger, percent, best_gaps)
        and charger + best_gaps < @best_stops.size
    }

    // No hop so far loses less.
    invariant every other in 1..=index { least_lost <= @lost_by_hop(charger, percent, other) }

    gaps = index + 1
    lost = @stop_time + @best_stops[charger + gaps][arrival.least_percent].cost - arrival.credit
    if lost <= least_lost { (best_gaps, least_lost) = (gaps, lost) }
  }

  if best_gaps > 0 { (best_gaps, least_lost) } else { none }
}
