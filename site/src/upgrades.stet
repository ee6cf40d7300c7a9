// A better list of chargers never makes for a worse trip.
//
// Any safe journey can be made again with the better chargers, in no more time, and nothing beats
// the recommendation.
import ./charging { Timetable, ms_lost, ms_of_stop, timetables_of }
import ./plan { journey_ms }
import ./route { Leg, Route, is_safe, start }
import ./sites { Site, sites_of }
import ./sweep { Sweep }
import ./trip { Speed, Trip }

// The trips differ only in their lists, and each charger that was in service still is, at the same
// place, with no less power and no more extra minutes. So `after` may have more chargers, more of
// them in service, more power or fewer minutes, or any mix of those.
pub spec fn is_upgrade(before: Trip, after: Trip) -> Bool {
  before.road == :listed
    and after == Trip { ..before, chargers: after.chargers }
    and every was in before.chargers {
      was.is_out_of_service or any now in after.chargers {
        not now.is_out_of_service
          and now.distance == was.distance
          and now.power >= was.power
          and now.extra_minutes <= was.extra_minutes
      }
    }
}

// Each speed that was possible still is, and takes no longer.
pub proof fn no_speed_is_worse(before: Sweep, after: Sweep, index: Int) {
  require is_upgrade(before.trip, after.trip) and 0 <= index < before.trials.size

  spec trial = before.trials[index]
  claim after.trials.size == before.trials.size and after.trials[index].speed == trial.speed
  claim if trial.plan is some(was) {
    after.trials[index].plan is some(now) and now.total_ms <= was.total_ms
  }

  if trial.plan is some(was) {
    spec better = Route(after.trip, trial.speed)
    spec again = with_chargers_of(was.route, better, was.legs)
    can_be_repeated(before.trip, after.trip, trial.speed, was.legs)
    sweep.nothing_beats_a_trial(after, index, again)
  }
}

pub proof fn the_best_journey_is_no_longer(before: Sweep, after: Sweep) {
  require is_upgrade(before.trip, after.trip)
  claim if before.best() is some(was) {
    after.best() is some(now)
      and now.total_ms <= was.total_ms
      and now.minutes.total() <= was.minutes.total()
  }

  if before.best() is some(was)
      and before.trials.find_where(trial => trial.plan == some(was)) is some(index) {
    no_speed_is_worse(before, after, index)
  }
}

spec fn is_as_good(now: Site, was: Site) -> Bool {
  now.place == was.place and now.power >= was.power and now.extra_minutes <= was.extra_minutes
}

// The index in `after` of a charger that's as good as this one in `before`.
spec fn counterpart(before: Route, after: Route, charger: Int) -> Int {
  was = before.sites.get(charger) else return start
  after.sites.find_where(now => is_as_good(now, was)) else start
}

spec fn with_chargers_of(before: Route, after: Route, legs: [Leg]) -> [Leg] {
  legs.map(leg => Leg { ..leg, charger: counterpart(before, after, leg.charger) })
}

spec fn has_counterparts(route: Route, better: Route) -> Bool {
  every i, was in route.sites {
    better.sites.get(counterpart(route, better, i)) is some(now) and is_as_good(now, was)
  }
}

proof fn can_be_repeated(before: Trip, after: Trip, speed: Speed, legs: List<Leg>) {
  spec (route, better) = (Route(before, speed), Route(after, speed))

  require is_upgrade(before, after) and is_safe(route, legs)

  spec again = with_chargers_of(route, better, legs)
  claim is_safe(better, again)
  claim journey_ms(after, speed, timetables_of(after), again)
    <= journey_ms(before, speed, timetables_of(before), legs)

  prove better.drain == route.drain
  prove every i, was in route.sites {
    better.sites.get(counterpart(route, better, i)) is some(now) and is_as_good(now, was)
  } by {
    prove sites.was_entered(before, was)
    prove any now in better.sites { is_as_good(now, was) }
  }

  stays_safe(route, better, legs, again)

  spec (slow, fast) = (timetables_of(before), timetables_of(after))
  spec stop_time = before.stop_minutes * 60_000
  prove every i in 1..legs.size {
    ms_of_stop(better, fast, again[i - 1], again[i], stop_time)
      <= ms_of_stop(route, slow, legs[i - 1], legs[i], stop_time)
  } by {
    spec (was, now) = (legs[i].charger, again[i].charger)
    spec charge = route.charge_at_end(legs[i - 1])
    prove route.is_at(was, legs[i].from) and better.is_at(now, legs[i].from)
    prove is_as_good(better.sites[now], route.sites[was])
    prove 0 <= charge < legs[i].percent * route.one_percent
    charging.more_power_is_no_slower(
      before.car,
      route.sites[was].power,
      better.sites[now].power,
      charge,
      legs[i].percent,
    )
  }

  quicker_stops_lose_less(route, slow, legs, better, fast, again, stop_time)
}

proof fn stays_safe(route: Route, better: Route, legs: [Leg], again: [Leg]) {
  require is_safe(route, legs) and has_counterparts(route, better)
  require again == with_chargers_of(route, better, legs)
  require (better.distance, better.start_charge, better.reserve, better.one_percent, better.drain)
    == (route.distance, route.start_charge, route.reserve, route.one_percent, route.drain)
  require better.destination_charge == route.destination_charge
  claim is_safe(better, again)

  prove every i, leg in legs {
    again[i] == Leg { ..leg, charger: counterpart(route, better, leg.charger) }
  }

  prove every i in 1..legs.size { better.is_at(again[i].charger, again[i].from) }
}

proof fn quicker_stops_lose_less(
  route: Route,
  timetables: [Timetable],
  legs: [Leg],
  better: Route,
  quicker: [Timetable],
  again: [Leg],
  stop_time: Int,
) {
  require again.size == legs.size
  require every i in 1..legs.size {
    ms_of_stop(better, quicker, again[i - 1], again[i], stop_time)
      <= ms_of_stop(route, timetables, legs[i - 1], legs[i], stop_time)
  }

  claim ms_lost(better, quicker, again, stop_time) <= ms_lost(route, timetables, legs, stop_time)

  if legs.size > 1 {
    quicker_stops_lose_less(route, timetables, legs[1..], better, quicker, again[1..], stop_time)
  }
}
