// The quickest way to make the trip at one cruising speed.
import ./charging { Timetable }
import ./minutes { Minutes, ms_per_minute }
import ./route { Leg, Route }
import ./search
import ./trip { Percent, Speed, Trip }

const ms_per_hour = 3_600_000

pub type Plan {
  pub readonly speed: Speed,
  pub readonly route: Route,
  pub readonly legs: List<Leg>,
  // The time spent charging at the end of each leg, which is 0 for the last.
  pub readonly charging_ms: List<Size>,
  // Plans are compared by this, since several speeds may round to the same minute.
  pub readonly total_ms: Size,
  pub readonly minutes: Minutes,
}
  claim route.is_safe(@route, @legs)
  claim @charging_ms.size == @legs.size and @charging_ms[@legs.size - 1] == 0
  // The three kinds of minutes add up to the journey's true length, to the nearest minute.
  claim -30_000 < @minutes.total() * 60_000 - @total_ms <= 30_000
  // Each of them is its own true length, but for rounding.
  claim (@minutes.driving * 60_000 - @route.distance * 3_600_000 / @speed).abs() <= 30_000
  claim (@minutes.charging * 60_000 - @charging_ms.sum()).abs() < 60_000

// How long `legs` take at `speed`: the driving, each stop's charging, and each stop's own minutes.
pub spec fn journey_ms(trip: Trip, speed: Speed, timetable: Timetable, legs: [Leg]) -> Int {
  trip.distance * 3_600_000 / speed
    + timetable.ms_lost(Route(trip, speed), legs, trip.stop_minutes * 60_000)
}

// The plan's times are those of its own legs and stops.
pub spec fn Plan.is_timed_by(self, trip: Trip, timetable: Timetable) -> Bool {
  @total_ms == journey_ms(trip, @speed, timetable, @legs)
    and @minutes.stopping == (@legs.size - 1) * trip.stop_minutes
    and (every i in 1..@legs.size {
      @charging_ms[i - 1] == timetable.ms_between(@route, @legs[i - 1], @legs[i])
    })
}

// Returns none if the speed is impossible.
pub fn plan_at(trip: Trip, speed: Speed, timetable: Timetable) -> Plan? {
  claim if result is some(plan) { plan.is_timed_by(trip, timetable) }
  claim (result is none) == not Route(trip, speed).is_possible()
  claim if result is some(plan) { plan.speed == speed and plan.route == Route(trip, speed) }
  claim if result is some(plan) {
    plan.minutes.stopping == plan.stops() * trip.stop_minutes
      and (plan.minutes.driving * 60_000 - trip.distance * 3_600_000 / speed).abs() <= 30_000
  }

  road = Route(trip, speed)
  if not road.is_possible() { return none }

  legs = road.drive(search.advise(road, timetable, trip.stop_minutes * ms_per_minute))
  driving_ms = trip.distance * ms_per_hour / speed
  charging_ms = List.filled_by(legs.size, i => charging_after(road, legs, i, timetable))
  stopping = (legs.size - 1) * trip.stop_minutes
  proof charging_adds_up(timetable, road, legs, trip.stop_minutes * 60_000, charging_ms)
  Plan {
    speed,
    route: road,
    legs,
    total_ms: driving_ms + charging_ms.sum() + stopping * ms_per_minute,
    minutes: minutes.rounded(driving_ms, charging_ms.sum(), stopping),
    charging_ms,
  }
}

proof fn charging_adds_up(
  timetable: Timetable,
  road: Route,
  legs: [Leg],
  stop_time: Int,
  charging_ms: [Size],
) {
  require charging_ms.size == legs.size > 0 and charging_ms[legs.size - 1] == 0
  require every i in 1..legs.size {
    charging_ms[i - 1] == timetable.ms_between(road, legs[i - 1], legs[i])
  }

  claim timetable.ms_lost(road, legs, stop_time) == charging_ms.sum() + (legs.size - 1) * stop_time

  if legs.size > 1 {
    charging_adds_up(timetable, road, legs[1..], stop_time, charging_ms[1..])
  }
}

fn charging_after(road: Route, legs: [Leg], index: Int, timetable: Timetable) -> Size {
  next = legs.get(index + 1) else return 0
  timetable.to_percent(next.percent) - timetable.to_charge(road.charge_at_end(legs[index]))
}

pub fn Plan.stops(self) -> Int { @legs.size - 1 }

// The percent that each stop charges to.
pub fn Plan.charge_levels(self) -> List<Int> { @legs[1..].map(leg => Int(leg.percent)) }

// In milliwatt-hours.
pub fn Plan.energy_used(self) -> Int { @route.distance * @route.drain }

// A leg and the stop that ends it, as a line of the itinerary.
pub data Stage {
  leg: Leg,
  // This is rounded down, so it never promises more than there is.
  arrives_with: Int,
  // This is none at the destination.
  charges_to: Percent?,
  minutes: Minutes,
}

pub fn Plan.stages(self) -> List<Stage> {
  claim result.map(stage => stage.leg) == @legs
  claim result.sum(stage => stage.minutes.total()) == @minutes.total()
  claim result.sum(stage => stage.minutes.driving) == @minutes.driving
  claim result.sum(stage => stage.minutes.charging) == @minutes.charging
  claim result.sum(stage => stage.minutes.stopping) == @minutes.stopping
  claim every stage in result { stage.arrives_with >= @route.reserve }

  driving = minutes.share_out(@minutes.driving, @legs.map(leg => Size(leg.to - leg.from)))
  charging = minutes.share_out(@minutes.charging, @charging_ms)
  stopping = minutes.share_out(@minutes.stopping, List.filled(@stops(), Size(1)) + [0])

  var stages = List<Stage>()
  for i, leg in @legs {
    stages.push(Stage {
      leg,
      arrives_with: @route.charge_at_end(leg) / @route.one_percent,
      charges_to: @legs.get(i + 1)?.percent,
      minutes: Minutes { driving: driving[i], charging: charging[i], stopping: stopping[i] },
    })
  }

  stages
}
