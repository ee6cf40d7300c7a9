// The sentences and figures that explain a result.
import ./energy
import ./obstacle { Arrival, Gap, Landmark, Obstacle }
import ./plan { Plan }
import ./sweep { Sweep, Trial, slowest_tried }
import ./trip { Speed, Trip, Units }

// A slower speed is worth suggesting if it costs no more minutes than this.
const spare_minutes = 10

pub fn duration(minutes: Int) -> Text {
  if minutes < 60 { "{minutes} min" } else { "{minutes / 60} h {(minutes % 60).zero_pad(2)} min" }
}

// A duration that's short enough for an axis.
pub fn short_duration(minutes: Int) -> Text {
  if minutes < 60 { return "{minutes} min" }
  if minutes % 60 == 0 {
    "{minutes / 60} h"
  } else {
    "{minutes / 60} h {(minutes % 60).zero_pad(2)}"
  }
}

pub fn stops(count: Int) -> Text {
  if count == 0 { "no stops" } else { count.with_noun("stop", "stops") }
}

pub fn outcome(trial: Trial, trip: Trip) -> Text {
  time = trial.plan.map(plan => duration(plan.minutes.total())) else "impossible"
  "{trial.speed} {trip.units.speed}: {time}"
}

// How full to charge, stop by stop while that's short enough to say.
pub fn how_full(levels: [Int]) -> Text {
  (low, high) = (levels.min() else return "Don't stop to charge", levels.max() else 0)
  match runs_of(levels) {
    [(_, 1)] => "Charge to {low}% at 1 stop"
    [(_, count)] => "Charge to {low}% at each of {count} stops"
    [(first, count), (second, more)] =>
      "Charge to {first}% at {stops(count)}, then to {second}% at {more} more"
    else => "Charge to between {low}% and {high}% at {stops(levels.size)}"
  }
}

// Each value, and how many times in a row it comes.
fn runs_of(values: [Int]) -> List<(Int, Int)> {
  var runs = List<(Int, Int)>()
  for value in values {
    if runs.last()?.0 == value { runs[runs.size - 1].1 += 1 } else { runs.push((value, 1)) }
  }

  runs
}

// How much later a plan arrives than the best one.
pub fn delay(plan: Plan, best: Plan) -> Text {
  minutes = plan.minutes.total() - best.minutes.total()
  if minutes == 0 { "in the same minute" } else { "{duration(minutes)} later" }
}

// Nothing is known of a speed that wasn't tried, so what's said of them all has to name these.
fn speeds_tried(trip: Trip) -> Text {
  (slowest, fastest) = (slowest_tried(trip), trip.top_speed())
  speeds = if slowest == fastest { "at {slowest}" } else { "from {slowest} to {fastest}" }
  "{speeds} {trip.units.speed}"
}

pub fn no_way(trip: Trip) -> Text { "Impossible {speeds_tried(trip)}" }

// What would come of driving flat out.
pub fn why_not_faster(sweep: Sweep, best: Plan) -> Text {
  limit = "{sweep.trip.top_speed()} {sweep.trip.units.speed}"
  if best.speed == sweep.trip.top_speed() {
    return "That's your limit. Nothing {speeds_tried(sweep.trip)} arrives sooner."
  }

  flat_out = sweep.at(sweep.trip.top_speed())?.plan else {
    reason = match Obstacle(sweep.trip, sweep.trip.top_speed()) {
      :gap(gap) => "the car can't {crossing(gap, sweep.trip)} and keep its reserve"
      :arrival(arrival) => short_on_arrival(arrival)
    }

    return "At your limit of {limit}, {reason}."
  }

  gained = best.minutes.driving - flat_out.minutes.driving
  lost = flat_out.minutes.total() - best.minutes.total() + gained
  "At your limit of {limit}, you'd gain {duration(gained)} on the road and lose {duration(lost)} "
    + "at chargers."
}

// A slower speed that saves energy and costs little time, if there is one.
pub fn easier_pace(sweep: Sweep, best: Plan) -> Text? {
  easy = try sweep.slowest_within(best.minutes.total() + spare_minutes)
  kwh_saved = (best.energy_used() - easy.energy_used()) / energy.per_kwh
  if kwh_saved < 1 { return none }
  "In no hurry? At {easy.speed} {sweep.trip.units.speed} you'd arrive {delay(easy, best)} and save "
    + "{kwh_saved} kWh."
}

// A charger needn't have a name, or one of its own, so its place is given too.
fn landmark_name(landmark: Landmark, units: Units) -> Text {
  match landmark {
    :start => "the start"
    :destination => "the destination"
    :charger(site) => {
      milestone = "{units.nearest(site.place)} {units.distance}"
      if site.name.is_blank() { "the charger at {milestone}" } else { "{site.name} ({milestone})" }
    }
  }
}

fn gap_name(gap: Gap, units: Units) -> Text {
  "the gap from {landmark_name(gap.from, units)} to {landmark_name(gap.to, units)}"
}

// What the car has to do to get across a gap.
fn crossing(gap: Gap, trip: Trip) -> Text {
  length = "{trip.units.nearest(gap.length)} {trip.units.distance}"
  match trip.road {
    :listed => "bridge {gap_name(gap, trip.units)}"
    :even if gap.to is :destination => "cover the {length} to the end"
    :even => "bridge the {length} to a charger"
  }
}

fn short_on_arrival(arrival: Arrival) -> Text {
  "the car could arrive with {arrival.most}% at most, where {arrival.asked}% was asked for"
}

// Says what an impossible speed lacks.
pub fn shortfall(trip: Trip, speed: Speed) -> Text {
  pace = "At {speed} {trip.units.speed}"
  match Obstacle(trip, speed) {
    :gap(gap) => short_in_gap(gap, trip, pace)
    :arrival(arrival) => "{pace} {short_on_arrival(arrival)}."
  }
}

fn short_in_gap(gap: Gap, trip: Trip, pace: Str) -> Text {
  spare = gap.percent - trip.reserve
  nothing_spare = "at {gap.percent}%, which leaves nothing above your {trip.reserve}% reserve"
  in_hand = if gap.from is not :start {
    "a full one has {spare}% above your reserve"
  } else if spare > 0 {
    "you start with {spare}% above your reserve"
  } else {
    "you start {nothing_spare}"
  }

  takes = "takes {gap.needed}% of the battery"
  match trip.road {
    :listed => "{pace} {gap_name(gap, trip.units)} {takes}, and {in_hand}."
    :even if spare <= 0 => "The battery starts {nothing_spare}."
    :even => "{pace} it {takes} to {crossing(gap, trip)}, and {in_hand}."
  }
}

fn thriftiest(sweep: Sweep) -> Speed {
  speeds = sweep.trials.map(trial => trial.speed)
  speeds.min_by(speed => energy.drain(sweep.trip, speed)) else panic("no speed tried")
}

// Explains a trip that no speed can make, by the speed that comes closest.
pub fn why_impossible(sweep: Sweep) -> Text { shortfall(sweep.trip, thriftiest(sweep)) }

// What might make such a trip possible.
pub fn remedies(sweep: Sweep) -> Text {
  trip = sweep.trip
  if trip.start_charge <= trip.reserve { return "Try a fuller start or a smaller reserve." }

  obstacle = Obstacle(trip, thriftiest(sweep))
  others = match obstacle {
    :arrival(_) => "a smaller charge at destination, less heating or a charger nearer the end"
    :gap(_) => match trip.road {
      :even => "a smaller reserve, less heating or closer chargers"
      :listed => "a charger in that gap, a smaller reserve or less heating"
    }
  }

  if obstacle.comes_before_charging() and trip.start_charge < 100 {
    "Try a fuller start, {others}."
  } else {
    "Try {others}."
  }
}
