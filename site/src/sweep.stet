// Tries each cruising speed up to the limit, and picks the one to recommend.
import ./charging { Timetable, timetables_of }
import ./energy
import ./plan { Plan, journey_ms, plan_at }
import ./route { Leg, Route }
import ./search
import ./sites { was_entered }
import ./trip { Speed, Trip }

// A speed with no plan is impossible.
pub data Trial { key speed: Speed, plan: Plan? }

pub fn slowest_tried(trip: Trip) -> Speed {
  claim result == min(if trip.units == :km { 50 } else { 30 }, trip.top_speed())

  min(trip.units.slowest_speed, trip.top_speed())
}

pub type Sweep {
  pub readonly trip: Trip,
  pub readonly timetables: List<Timetable>,
  pub readonly trials: List<Trial>,
}
  claim @timetables == timetables_of(@trip)
  // Each whole speed is tried, in order, and the last is the limit.
  claim @trials.size == @trip.top_speed() - slowest_tried(@trip) + 1
  claim every i, trial in @trials { trial.speed == slowest_tried(@trip) + i }
  claim every trial in @trials { is_fair(@trip, @timetables, trial) }

// A speed is impossible just when it can't bridge some gap or arrive with what was asked for, and
// otherwise its plan is for this trip.
spec fn is_fair(trip: Trip, timetables: [Timetable], trial: Trial) -> Bool {
  route = Route(trip, trial.speed)
  match trial.plan {
    some(plan) => route.is_possible()
      and plan.speed == trial.speed
      and plan.route == route
      and plan.is_timed_by(trip, timetables)
      and search.is_quickest(route, timetables, trip.stop_minutes * 60_000, plan.legs)
    none => not route.is_possible()
  }
}

pub fn Sweep.new(trip: Trip) -> Sweep {
  claim result.trip == trip and result.timetables == timetables_of(trip)

  timetables = timetables_of(trip)
  var trials = List<Trial>()
  for speed in slowest_tried(trip)..=trip.top_speed() {
    trials.push(Trial { speed, plan: plan_at(trip, speed, timetables) })
  }

  Sweep { trip, timetables, trials }
}

pub fn Sweep.at(self, speed: Int) -> read Trial? {
  claim (result is not none) == (slowest_tried(@trip) <= speed <= @trip.top_speed())
  claim if result is some(trial) { trial.speed == speed and @trials.has(trial) }

  @trials.get(speed - slowest_tried(@trip))
}

spec fn Sweep.has_plan(self, plan: Plan) -> Bool {
  any trial in @trials { trial.plan == some(plan) }
}

// The plan that arrives soonest. In a tie, it's the slower speed.
pub fn Sweep.best(self) -> Plan? {
  claim if result is some(best) { is_fit_to_recommend(@trip, best) and @has_plan(best) }
  claim every trial in @trials {
    if trial.plan is some(plan) {
      result is some(best)
        and best.total_ms <= plan.total_ms
        and best.minutes.total() <= plan.minutes.total()
        and (best.total_ms < plan.total_ms or best.speed <= plan.speed)
    }
  }

  @plans().min_by(plan => plan.total_ms)
}

// The slowest plan that takes no more than `minutes`.
pub fn Sweep.slowest_within(self, minutes: Int) -> Plan? {
  claim if result is some(plan) {
    is_fit_to_recommend(@trip, plan) and @has_plan(plan) and plan.minutes.total() <= minutes
  }

  claim every trial in @trials {
    if trial.plan is some(plan) and plan.minutes.total() <= minutes {
      result is some(slowest) and slowest.speed <= plan.speed
    }
  }

  prove every plan in @plans() { is_fit_to_recommend(@trip, plan) } by {
    any_plan_is_fit(@trip, plan)
  }

  @plans().first_where(plan => plan.minutes.total() <= minutes)
}

// The plans for the speeds that are possible, slowest first.
pub fn Sweep.plans(self) -> List<Plan> {
  claim every plan in result { @has_plan(plan) }
  claim every trial in @trials {
    if trial.plan is some(plan) { result.has(plan) }
  }

  claim every later in 0..result.size {
    every earlier in 0..later { result[earlier].speed < result[later].speed }
  }

  @trials.filter_map(trial => trial.plan)
}

// What the driver relies on, in the terms that they entered: no speeding, no stop where there's no
// working charger, no leg that ends below the reserve, and no less at the destination than they
// asked for. A tenth of a kWh of battery is 1 Wh for each percent.
spec fn is_fit_to_recommend(trip: Trip, plan: Plan) -> Bool {
  last = plan.legs[plan.legs.size - 1]
  trip.allows(plan.speed)
    and route.is_safe(Route(trip, plan.speed), plan.legs)
    and plan.legs[0].percent == trip.start_charge
    and last.to == trip.distance.mm()
    and (every i in 1..plan.legs.size {
      plan.route.sites.get(plan.legs[i].charger) is some(site)
        and site.place == plan.legs[i].from
        and was_entered(trip, site)
    })
    and (every leg in plan.legs {
      (leg.to - leg.from) * energy.drain(trip, plan.speed)
        <= (leg.percent - trip.reserve) * trip.car.battery * 1_000_000_000
    })
    and (last.to - last.from) * energy.drain(trip, plan.speed)
      <= (last.percent - (trip.destination_charge else 0)) * trip.car.battery * 1_000_000_000
}

proof fn any_plan_is_fit(trip: Trip, plan: Plan) {
  require trip.allows(plan.speed) and plan.route == Route(trip, plan.speed)
  claim is_fit_to_recommend(trip, plan)
}

// Nobody could do better: take any speed that's in range, and any safe way of stopping and charging
// at it. Then there's a recommendation, and it arrives no later.
pub proof fn nothing_beats_the_best(sweep: Sweep, speed: Speed, legs: List<Leg>) {
  spec (trip, timetables) = (sweep.trip, sweep.timetables)

  require speed >= slowest_tried(trip) and trip.allows(speed)
  require route.is_safe(Route(trip, speed), legs)

  claim sweep.best() is some(best)
    and best.total_ms == journey_ms(trip, best.speed, timetables, best.legs)
    and best.total_ms <= journey_ms(trip, speed, timetables, legs)

  nothing_beats_a_trial(sweep, speed - slowest_tried(trip), legs)
}

// The same goes for each speed by itself.
pub proof fn nothing_beats_a_trial(sweep: Sweep, index: Int, legs: List<Leg>) {
  require 0 <= index < sweep.trials.size

  spec (trip, timetables, trial) = (sweep.trip, sweep.timetables, sweep.trials[index])

  require route.is_safe(Route(trip, trial.speed), legs)

  claim trial.plan is some(plan)
    and plan.total_ms <= journey_ms(trip, trial.speed, timetables, legs)

  route.possible_if_any_way_is_safe(Route(trip, trial.speed), legs)
  prove is_fair(trip, timetables, trial)
}
