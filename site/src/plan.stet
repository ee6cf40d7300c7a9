// The quickest way to make the trip at one cruising speed.
import ./charging { Timetable, fit, ms_between, ms_lost }
import ./minutes { Minutes, ms_per_minute }
import ./route { Leg, Route, is_safe }
import ./search
import ./sites { Site }
import ./trip { Percent, Speed, Trip, Units, exact_mm }

const ms_per_hour = 3_600_000

pub type Plan {
  pub readonly speed: Speed,
  pub readonly units: Units,
  pub readonly route: Route,
  pub readonly legs: List<Leg>,
  // The time spent charging at the end of each leg, which is 0 for the last.
  pub readonly charging_ms: List<Size>,
  // The minutes that each of those stops costs apart from charging.
  pub readonly stopping_minutes: List<Size>,
  // Plans are compared by this, since several speeds may round to the same minute.
  pub readonly total_ms: Size,
  pub readonly minutes: Minutes,
}
  claim is_safe(@route, @legs)
  claim @charging_ms.size == @legs.size and @charging_ms[@legs.size - 1] == 0
  claim @stopping_minutes.size == @legs.size and @stopping_minutes[@legs.size - 1] == 0
  // The three kinds of minutes add up to the journey's true length, to the nearest minute.
  claim -30_000 < @minutes.total() * 60_000 - @total_ms <= 30_000
  // Each of them is its own true length, but for rounding.
  claim (@minutes.driving * 60_000 - @route.distance * 3_600_000 / @mm_an_hour()).abs() <= 30_000
  claim (@minutes.charging * 60_000 - @charging_ms.sum()).abs() < 60_000
  claim @minutes.stopping == @stopping_minutes.sum()

spec fn Plan.mm_an_hour(self) -> Int { exact_mm(@speed, @units) }

// How long `legs` take at `speed`: the driving, each stop's charging, and each stop's own minutes.
pub spec fn journey_ms(trip: Trip, speed: Speed, timetables: [Timetable], legs: [Leg]) -> Int {
  trip.distance.mm() * 3_600_000 / exact_mm(speed, trip.units)
    + ms_lost(Route(trip, speed), timetables, legs, trip.stop_minutes * 60_000)
}

// The plan's times are those of its own legs and stops.
pub spec fn Plan.is_timed_by(self, trip: Trip, timetables: [Timetable]) -> Bool {
  @total_ms == journey_ms(trip, @speed, timetables, @legs)
    and @units == trip.units
    and (every i in 1..@legs.size {
      @charging_ms[i - 1] == ms_between(@route, timetables, @legs[i - 1], @legs[i])
        and @stopping_minutes[i - 1] == trip.stop_minutes + @route.extra_minutes(@legs[i])
    })
}

// Returns none if the speed is impossible.
pub fn plan_at(trip: Trip, speed: Speed, timetables: [Timetable]) -> Plan? {
  proved require fit(timetables, Route(trip, speed))
  claim if result is some(plan) { plan.is_timed_by(trip, timetables) }
  claim if result is some(plan) {
    search.is_quickest(plan.route, timetables, trip.stop_minutes * 60_000, plan.legs)
  }

  claim (result is none) == not Route(trip, speed).is_possible()
  claim if result is some(plan) { plan.speed == speed and plan.route == Route(trip, speed) }
  claim if result is some(plan) {
    plan.minutes.stopping
        == plan.stops() * trip.stop_minutes + plan.legs.sum(leg => plan.route.extra_minutes(leg))
      and (
        plan.minutes.driving * 60_000 - trip.distance.mm() * 3_600_000 / exact_mm(speed, trip.units)
      ).abs() <= 30_000
  }

  route = Route(trip, speed)
  if not route.is_possible() { return none }

  legs = route.drive(search.advise(route, timetables, trip.stop_minutes * ms_per_minute))
  driving_ms = route.distance * ms_per_hour / (speed * trip.units.in_mm)
  charging_ms = List.filled_by(legs.size, i => charging_after(route, legs, i, timetables))
  stopping_minutes =
    List.filled_by(legs.size, i => stopping_after(route, legs, i, trip.stop_minutes))
  stopping = stopping_minutes.sum()
  proof stops_add_up(timetables, route, legs, trip.stop_minutes, charging_ms, stopping_minutes)
  Plan {
    speed,
    units: trip.units,
    route,
    legs,
    total_ms: driving_ms + charging_ms.sum() + stopping * ms_per_minute,
    minutes: minutes.rounded(driving_ms, charging_ms.sum(), stopping),
    charging_ms,
    stopping_minutes,
  }
}

proof fn stops_add_up(
  timetables: [Timetable],
  route: Route,
  legs: [Leg],
  usual_minutes: Int,
  charging_ms: [Size],
  stopping_minutes: [Size],
) {
  require charging_ms.size == legs.size > 0 and stopping_minutes.size == legs.size
  require charging_ms[legs.size - 1] == 0 and stopping_minutes[legs.size - 1] == 0
  require every i in 1..legs.size {
    charging_ms[i - 1] == ms_between(route, timetables, legs[i - 1], legs[i])
      and stopping_minutes[i - 1] == usual_minutes + route.extra_minutes(legs[i])
  }

  claim ms_lost(route, timetables, legs, usual_minutes * 60_000)
    == charging_ms.sum() + stopping_minutes.sum() * 60_000
  claim stopping_minutes.sum() + route.extra_minutes(legs[0])
    == (legs.size - 1) * usual_minutes + legs.sum(leg => route.extra_minutes(leg))

  if legs.size > 1 {
    stops_add_up(
      timetables,
      route,
      legs[1..],
      usual_minutes,
      charging_ms[1..],
      stopping_minutes[1..],
    )
  }
}

fn charging_after(route: Route, legs: [Leg], index: Int, timetables: [Timetable]) -> Size {
  next = legs.get(index + 1) else return 0
  timetable = timetables[next.charger]
  timetable.to_percent(next.percent) - timetable.to_charge(route.charge_at_end(legs[index]))
}

fn stopping_after(route: Route, legs: [Leg], index: Int, usual_minutes: Size) -> Size {
  next = legs.get(index + 1) else return 0
  usual_minutes + route.sites[next.charger].extra_minutes
}

pub fn Plan.stops(self) -> Int { @legs.size - 1 }

// The percent that each stop charges to.
pub fn Plan.charge_levels(self) -> List<Int> {
  claim result.size == @stops()
  claim every i, level in result { level == @legs[i + 1].percent }

  @legs[1..].map(leg => Int(leg.percent))
}

// The percent that's left at the destination. It's rounded down, as in the itinerary.
pub fn Plan.arrives_with(self) -> Int {
  spec left = @route.charge_at_end(@legs[@legs.size - 1])
  claim result * @route.one_percent <= left < (result + 1) * @route.one_percent
  claim result >= @route.destination_charge and result >= @route.reserve

  @stages()[@stops()].arrives_with
}

// In nanowatt-hours.
pub fn Plan.energy_used(self) -> Int { @route.distance * @route.drain }

// A leg and the stop that ends it, as a line of the itinerary.
pub data Stage {
  leg: Leg,
  // This is rounded down, so it never promises more than there is.
  arrives_with: Int,
  // These are none at the destination.
  site: Site?,
  charges_to: Percent?,
  minutes: Minutes,
  // The minutes from the start of the trip to the end of this stage.
  elapsed: Int,
}

pub fn Plan.stages(self) -> List<Stage> {
  claim result.map(stage => stage.leg) == @legs
  claim result.sum(stage => stage.minutes.total()) == @minutes.total()
  claim result.sum(stage => stage.minutes.driving) == @minutes.driving
  claim result.sum(stage => stage.minutes.charging) == @minutes.charging
  claim result.sum(stage => stage.minutes.stopping) == @minutes.stopping
  claim every stage in result { stage.arrives_with >= @route.reserve }
  claim every i, stage in result {
    @has_true_charges(i, stage) and @has_true_minutes(i, stage.minutes)
  }

  claim every i, stage in result {
    stage.elapsed == stage.minutes.total() + if i == 0 { 0 } else { result[i - 1].elapsed }
  }

  claim result[result.size - 1].elapsed == @minutes.total()

  spent = @minutes_by_leg()
  var stages = List<Stage>(), elapsed = 0
  for i, leg in @legs {
    invariant stages.size == i and elapsed == spent[..i].sum(it => it.total())
    invariant elapsed == if i == 0 { 0 } else { stages[i - 1].elapsed }

    elapsed += spent[i].total()
    stages.push(Stage {
      leg,
      arrives_with: @route.charge_at_end(leg) / @route.one_percent,
      site: @legs.get(i + 1).map(next => @route.sites[next.charger]),
      charges_to: @legs.get(i + 1)?.percent,
      minutes: spent[i],
      elapsed,
    })

    prove @has_true_charges(i, stages[i])
  }

  stages
}

// Shares out the plan's minutes, with each stop's going to the leg that it ends.
fn Plan.minutes_by_leg(self) -> List<Minutes> {
  claim result.size == @legs.size
  claim result.sum(it => it.driving) == @minutes.driving
  claim result.sum(it => it.charging) == @minutes.charging
  claim result.sum(it => it.stopping) == @minutes.stopping
  claim result.sum(it => it.total()) == @minutes.total()
  claim every i, spent in result { @has_true_minutes(i, spent) }

  lengths = @legs.map(leg => Size(leg.to - leg.from))
  prove every n in 1..=@legs.size { lengths[..n].sum() == @legs[n - 1].to }
  prove lengths.sum() == @route.distance
  driving = minutes.share_out(@minutes.driving, lengths)
  charging = minutes.share_out(@minutes.charging, @charging_ms)

  var spent = List<Minutes>()
  for i in 0..@legs.size {
    invariant spent.size == i
    invariant spent.sum(it => it.driving) == driving[..i].sum()
    invariant spent.sum(it => it.charging) == charging[..i].sum()
    invariant spent.sum(it => it.stopping) == @stopping_minutes[..i].sum()
    invariant spent.sum(it => it.total())
      == driving[..i].sum() + charging[..i].sum() + @stopping_minutes[..i].sum()
    invariant every j in 0..i { @has_true_minutes(j, spent[j]) }

    spent.push(Minutes {
      driving: driving[i],
      charging: charging[i],
      stopping: @stopping_minutes[i],
    })

    proof minutes.share_is_close(
      driving[i],
      @minutes.driving,
      lengths[i],
      @route.distance,
      3_600_000,
      60_000 * @mm_an_hour(),
      30_001 * @mm_an_hour(),
    )
    prove (charging[i] * 60_000 - @charging_ms[i]).abs() < 120_000 by {
      if @charging_ms.sum() > 0 {
        minutes.share_is_close(
          charging[i],
          @minutes.charging,
          @charging_ms[i],
          @charging_ms.sum(),
          1,
          60_000,
          60_000,
        )
      }
    }

    prove @has_true_minutes(i, spent[i])
  }

  spent
}

// A row never promises more charge than there is, and has the charger and the percent that the next
// leg sets off with.
spec fn Plan.has_true_charges(self, index: Int, stage: Stage) -> Bool {
  left = @route.charge_at_end(stage.leg)
  stage.arrives_with * @route.one_percent <= left < (stage.arrives_with + 1) * @route.one_percent
    and if 0 <= index < @legs.size - 1 {
      stage.site == @route.sites.get(@legs[index + 1].charger)
        and stage.charges_to == some(@legs[index + 1].percent)
        and stage.arrives_with < @legs[index + 1].percent
    } else {
      stage.site is none and stage.charges_to is none
    }
}

// A row's minutes are those of its own leg and stop. Rounding so that the rows add up can move its
// driving by a minute and a half, and its charging by two. Only driving counts in the last row.
spec fn Plan.has_true_minutes(self, index: Int, spent: Minutes) -> Bool {
  require 0 <= index < @legs.size

  leg = @legs[index]
  (spent.driving * 60_000 * @mm_an_hour() - (leg.to - leg.from) * 3_600_000).abs()
      < 90_001 * @mm_an_hour()
    and (spent.charging * 60_000 - @charging_ms[index]).abs() < 120_000
    and if index < @legs.size - 1 {
      spent.stopping == @stopping_minutes[index]
    } else {
      spent.charging == 0 and spent.stopping == 0
    }
}
