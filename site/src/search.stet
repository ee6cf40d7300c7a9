// Finds where to stop and how full to charge, so as to lose the least time at chargers.
//
// It works back from the last charger to the start. For each charger and each percent that the car
// could leave it with, it finds the best next stop, from what it already knows of those further on.
import ./charging { Timetable }
import ./route { Route }
import ./trip { Percent }

// One way of stopping at a charger. Its `cost` is the time to charge from empty to `percent`, plus
// all the time that's lost at later chargers, in milliseconds. Counting from empty lets one table
// serve every arrival, since the charge that the car brings is taken off afterward.
data Stop { charger: Int, percent: Percent, cost: Int }

// The state of the battery on reaching a charger. `least_percent` is the next whole percent up, and
// `credit` is the time that it would have taken to put in the charge that's left.
data Arrival { least_percent: Percent, credit: Int }

type Search {
  route: Route,
  stop_time: Int,
  // For each percent that the car sets off with, how it arrives at each charger that it can reach.
  arrivals: List<List<Arrival>>,
  // For each charger and each percent, the best stop there that charges to that percent or more.
  best_stops: List<List<Stop>>,
}

// The percent to charge to, at each place where it's worth stopping. `stop_time` is in
// milliseconds.
pub fn advise(route: Route, timetable: Timetable, stop_time: Int) -> Map<Int, Percent> {
  // The start counts as charger 0, though there's no stopping there.
  chargers = route.distance.ceil_div(route.spacing)
  var search = Search {
    route,
    stop_time,
    arrivals: List.filled_by(101, percent => arrivals_from(route, timetable, percent)),
    best_stops: List.filled(chargers, List<Stop>()),
  }

  for charger in reverse 1..chargers {
    search.best_stops[charger] = search.best_stops_at(charger, timetable)
  }

  var advice = Map<Int, Percent>()
  var next = search.next_stop(0, route.start_charge)
  while next is some(stop) {
    advice[stop.charger * route.spacing] = stop.percent
    next = search.next_stop(stop.charger, stop.percent)
  }

  advice
}

fn arrivals_from(route: Route, timetable: Timetable, percent: Percent) -> List<Arrival> {
  var arrivals = List<Arrival>()
  for distance in route.spacing..route.distance by route.spacing {
    if not route.can_cover(percent, distance) { break }
    charge = route.charge_after(percent, distance)
    arrivals.push(Arrival {
      least_percent: charge / route.one_percent + 1,
      credit: timetable.to_charge(charge),
    })
  }

  arrivals
}

// Of stops that are equally good, it takes the fullest, which leaves the driver the most in hand.
fn Search.best_stops_at(self, charger: Int, timetable: Timetable) -> List<Stop> {
  var best = Stop { charger, percent: 100, cost: Int.max_value() }
  var stops = List.filled(101, best)
  for percent in reverse 0..=100 {
    if @time_lost_after(charger, percent) is some(lost) {
      cost = timetable.to_percent(percent) + lost
      if cost < best.cost { best = Stop { charger, percent, cost } }
    }

    stops[percent] = best
  }

  stops
}

fn Search.can_finish(self, charger: Int, percent: Percent) -> Bool {
  @route.can_cover(percent, @route.distance - charger * @route.spacing)
}

// The least time that's lost after leaving `charger` with `percent`, or none if that isn't enough.
fn Search.time_lost_after(self, charger: Int, percent: Percent) -> Int? {
  if @can_finish(charger, percent) { return 0 }
  (_, lost) = try @best_hop(charger, percent)
  lost
}

fn Search.next_stop(self, charger: Int, percent: Percent) -> Stop? {
  if @can_finish(charger, percent) { return none }
  (gaps, _) = try @best_hop(charger, percent)
  @best_stops[charger + gaps][@arrivals[percent][gaps - 1].least_percent]
}

// How many gaps to cross before the next stop, and the time that's lost from there on. Of hops that
// are equally good, it takes the longest.
fn Search.best_hop(self, charger: Int, percent: Percent) -> (Int, Int)? {
  var best_gaps = 0, least_lost = Int.max_value()
  for index, arrival in @arrivals[percent] {
    gaps = index + 1
    lost = @stop_time + @best_stops[charger + gaps][arrival.least_percent].cost - arrival.credit
    if lost <= least_lost { (best_gaps, least_lost) = (gaps, lost) }
  }

  if best_gaps > 0 { (best_gaps, least_lost) } else { none }
}
