// Finds where to stop and how full to charge, so as to lose the least time at chargers.
//
// It works back from the last charger to the start. For each charger and each percent that the car
// could leave it with, it finds the best next stop, from what it already knows of those further on.
import ./charging { Timetable, fit, ms_lost, ms_of_stop }
import ./minutes { ms_per_minute }
import ./route { Leg, Route, TopUp, describes, is_chain, is_safe, leads_to, start }
import ./trip { Kilowatts, Percent }

part search/proof

// One way of stopping at a charger. Its `cost` is the stop's own time, plus the time to charge from
// empty to `percent`, plus all the time that's lost at later chargers, in milliseconds. Counting
// from empty lets one table serve every arrival, since the charge that the car brings is taken off
// afterward.
data Stop { charger: Int, percent: Percent, cost: Int }

// The drive to a later charger, which takes `percents` of the battery, rounded up. For each whole
// percent that the car could arrive with, its `credits` have the time that a charger of that
// `power` would have taken to put in the charge that's left.
data Hop { length: Int, power: Kilowatts, percents: Percent, credits: List<Size> }

type Search {
  route: Route,
  timetables: List<Timetable>,
  stop_time: Size,
  // For each charger and each percent, the best stop there that charges to that percent or more.
  best_stops: List<List<Stop>>,
}
  claim fit(@timetables, @route) and @route.is_possible()
  claim @best_stops.size == @route.sites.size

// No safe way of driving the route loses less time at chargers than these legs do.
pub spec fn is_quickest(
  route: Route,
  timetables: [Timetable],
  stop_time: Int,
  legs: [Leg],
) -> Bool {
  every other: List<Leg> {
    if is_safe(route, other) {
      ms_lost(route, timetables, legs, stop_time) <= ms_lost(route, timetables, other, stop_time)
    }
  }
}

// How to charge, at each place where it's worth stopping. `stop_time` is in milliseconds.
pub fn advise(route: Route, timetables: [Timetable], stop_time: Size) -> Map<Int, TopUp> {
  proved require route.is_possible() and fit(timetables, route)
  claim any legs: List<Leg> {
    is_safe(route, legs)
      and describes(result, legs)
      and is_quickest(route, timetables, stop_time, legs)
  }

  best_stops = List.filled(route.sites.size, List<Stop>())
  var search = Search { route, timetables, stop_time, best_stops }
  var hops = List<Hop>()
  for charger in reverse 0..route.sites.size {
    // A charger's best stops depend only on later chargers, so filling in one unsettles none.
    invariant search.is_solved_from(charger)

    // The hops that are carried over from the last charger are still right for their own lengths.
    invariant every hop in hops { search.is_true(hop) }

    search.set_hops(edit hops, charger)
    search.best_stops[charger] = search.best_stops_at(charger, hops)
  }

  search.read_off()
}

// Follows the best stops from the start.
fn Search.read_off(self) -> Map<Int, TopUp> {
  proved require @is_solved_from(0)
  claim any legs: List<Leg> {
    is_safe(@route, legs)
      and describes(result, legs)
      and is_quickest(@route, @timetables, @stop_time, legs)
  }

  var advice = Map<Int, TopUp>()
  var next = @next_stop(start, @route.start_charge)

  // The proof follows the journey as `legs`, whose last sets off from charger `at`. What they lose,
  // and what's left to lose, never comes to more than the `least` that any journey can.
  spec least = @lost_by(start, @route.start_charge, next)
  spec var at = start
  spec var legs: List<Leg> = [
    Leg { charger: start, from: 0, to: @place_of(next), percent: @route.start_charge },
  ]
  while next is some(stop) {
    invariant start <= at < @best_stops.size and 0 < legs.size <= @place_at(at) + 1
    invariant leads_to(@route, legs, @place_of(next)) and legs[legs.size - 1].from == @place_at(at)
    invariant describes(advice, legs)
    invariant every place, _ in advice { place <= @place_at(at) }
    invariant @can_go_on(at, legs[legs.size - 1].percent, next)
    invariant ms_lost(@route, @timetables, legs, @stop_time)
        + @lost_by(at, legs[legs.size - 1].percent, next)
      <= least

    advice[@route.place_of(stop.charger)] = TopUp { charger: stop.charger, percent: stop.percent }
    next = @next_stop(stop.charger, stop.percent)

    spec leg = Leg {
      charger: stop.charger,
      from: @place_at(stop.charger),
      to: @place_of(next),
      percent: stop.percent,
    }

    proof adds_a_stop(self, legs, leg)
    prove @lost_by(stop.charger, stop.percent, next)
      <= stop.cost - @ms_from_empty(stop.charger, stop.percent)
    prove leads_to(@route, legs + [leg], @place_of(next)) by {
      prove @route.charge_at_end(legs[legs.size - 1])
        == @charge_left(at, legs[legs.size - 1].percent, stop.charger)
      prove @route.charge_at_end(leg) >= @route.reserve * @route.one_percent
    }

    spec legs = legs + [leg]
    spec at = stop.charger
  }

  prove every other: List<Leg> {
    if is_safe(@route, other) { least <= ms_lost(@route, @timetables, other, @stop_time) }
  } by {
    no_way_loses_less(self, other, start, least)
  }

  advice
}

// Makes `hops` lead to each of the next chargers in turn, as far as a full battery could reach.
//
// Working out the credits is the slow part, so a hop that's already right is kept. Where the
// chargers are evenly spaced, they all are.
fn Search.set_hops(self, edit hops: List<Hop>, charger: Int) {
  proved require start <= charger < @best_stops.size and every hop in hops { @is_true(hop) }
  claim @are_hops(charger, hops)

  var count = 0
  for next in charger + 1..@route.sites.size {
    invariant count == next - charger - 1 and count <= hops.size
    invariant every hop in hops { @is_true(hop) }

    length = @route.place_of(next) - @route.place_of(charger)
    if not @route.can_cover(100, length) { break }
    if count == hops.size {
      hops.push(@hop_to(next, length))
    } else if hops[count].length != length or hops[count].power != @route.sites[next].power {
      hops[count] = @hop_to(next, length)
    }

    count += 1
  }

  hops.truncate(count)
}

fn Search.hop_to(self, next: Int, length: Int) -> Hop {
  proved require 0 <= next < @best_stops.size and length >= 0 and @route.can_cover(100, length)
  claim result.length == length and result.power == @route.sites[next].power and @is_true(result)

  used = length * @route.drain
  percents = used.ceil_div(@route.one_percent)
  part = percents * @route.one_percent - used

  // A plan uses at most one of the chargers at a place, so there's no arriving from another there.
  arrivals = if length == 0 { 0 } else { 101 - percents }
  credits = List.filled_by(arrivals, left => Size(@timetables[next].to_part(left, part)))
  Hop { length, power: @route.sites[next].power, percents, credits }
}

// Of stops that are equally good, it takes the fullest, which leaves the driver the most in hand.
fn Search.best_stops_at(self, charger: Int, hops: [Hop]) -> List<Stop> {
  proved require 0 <= charger < @best_stops.size and @is_solved_from(charger + 1)
  proved require @are_hops(charger, hops)
  claim @are_best_stops(charger, result)

  own_time = @stop_time + @route.sites[charger].extra_minutes * ms_per_minute
  var best = Stop { charger, percent: 100, cost: Int.max_value() }
  var stops = List.filled(101, best)
  for percent in reverse 0..101 {
    invariant if percent == 101 {
      best == Stop { charger, percent: 100, cost: Int.max_value() }
    } else {
      best == stops[percent]
    }

    invariant every least in percent..101 { @is_best_stop(charger, least, stops[least]) }

    if @time_lost_after(charger, percent, hops) is some(lost) {
      cost = own_time + @timetables[charger].to_percent(percent) + lost
      if cost < best.cost { best = Stop { charger, percent, cost } }
    }

    prove @is_best_stop(charger, percent, best)
    stops[percent] = best
  }

  stops
}

fn Search.can_finish(self, charger: Int, percent: Percent) -> Bool {
  @route.can_drive(percent, @route.place_of(charger), @route.distance)
}

// The least time that's lost after leaving `charger` with `percent`, or none if that isn't enough.
fn Search.time_lost_after(self, charger: Int, percent: Percent, hops: [Hop]) -> Int? {
  proved require 0 <= charger < @best_stops.size and @are_hops(charger, hops)
  proved require @is_solved_from(charger + 1)
  claim match result {
    some(lost) => @loses_at_least(charger, percent, lost) and @can_lose_only(charger, percent, lost)
    none => percent < 100 and not @can_get_somewhere(charger, percent)
  }

  if @can_finish(charger, percent) { return 0 }
  (_, lost) = try @best_hop(charger, percent, hops)
  lost
}

fn Search.next_stop(self, charger: Int, percent: Percent) -> Stop? {
  proved require start <= charger < @best_stops.size and @is_solved_from(charger + 1)
  proved require @can_get_somewhere(charger, percent)
  claim @can_go_on(charger, percent, result)
  claim @loses_at_least(charger, percent, @lost_by(charger, percent, result))

  if @can_finish(charger, percent) { return none }
  var hops = List<Hop>()
  @set_hops(edit hops, charger)
  (index, _) = try @best_hop(charger, percent, hops)
  (next, left) = (charger + 1 + index, percent - hops[index].percents)
  proof hop_arrives(self, charger, percent, next, hops[index])
  @best_stops[next][left + 1]
}

// Which of the hops to make, and the time that's lost from there on. Of hops that are equally good,
// it takes the longest.
fn Search.best_hop(self, charger: Int, percent: Percent, hops: [Hop]) -> (Int, Int)? {
  proved require start <= charger < @best_stops.size and @are_hops(charger, hops)
  claim match result {
    some((index, lost)) => 0 <= index < hops.size
      and @can_reach(charger, percent, charger + 1 + index)
      and lost == @lost_by_hop(charger, percent, charger + 1 + index)
      and (every next in 0..@best_stops.size {
        if @can_reach(charger, percent, next) { lost <= @lost_by_hop(charger, percent, next) }
      })
    none => every next in 0..@best_stops.size { not @can_reach(charger, percent, next) }
  }

  proof if charger + 1 + hops.size < @best_stops.size {
    further_is_out_of_reach(self, charger, percent, charger + 1 + hops.size)
  }

  var best = -1, least_lost = Int.max_value()
  for index, hop in hops {
    invariant if best < 0 {
      least_lost == Int.max_value()
    } else {
      best < index
        and @can_reach(charger, percent, charger + 1 + best)
        and least_lost == @lost_by_hop(charger, percent, charger + 1 + best)
    }

    // No hop so far loses less.
    invariant every next in 0..charger + 1 + index {
      if @can_reach(charger, percent, next) {
        best >= 0 and least_lost <= @lost_by_hop(charger, percent, next)
      }
    }

    proof hop_arrives(self, charger, percent, charger + 1 + index, hop)
    left = percent - hop.percents
    if left < @route.reserve { break }

    credit = hop.credits.get(left) else continue
    lost = @best_stops[charger + 1 + index][left + 1].cost - credit
    if lost <= least_lost { (best, least_lost) = (index, lost) }
  }

  if best >= 0 { (best, least_lost) } else { none }
}
