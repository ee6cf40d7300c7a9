// Opens the page on all sorts of trips, and reads its figures back. The answers come from the
// proved rules, and are put into words here, apart from the page's own wording.
import test_tabs { BrowserTab, css }
import ../energy
import ../minutes { Minutes }
import ../page_steps { headline, open_on }
import ../plan { Plan }
import ../samples { on_scales }
import ../sweep { Sweep, Trial }
import ../trip { Car, Charger, Figure, Speed, Trip, Units, example, in_km }

with test_tabs

// In nanowatt-hours.
const kwh = 1_000_000_000_000

// Generated numbers lean toward zero, where few trips are possible or need a stop. So this folds
// them into a road trip that could have been entered.
fn road_trip(given: Trip) -> Trip {
  folded = Trip {
    ..given,
    chargers: given.chargers.map(it => Charger {
      ..it,
      // The page's text is read with its spaces run together, and numbers are picked out of it.
      name: if it.name.is_empty() { "" } else { "Site{it.name.size}" },
      distance: Figure {
        ..it.distance,
        amount: 1 + (it.distance.amount * 97 + it.power * 31) % 900,
      },
    }),
    distance: Figure { ..given.distance, amount: 1000 - given.distance.amount % 990 },
    spacing: Figure { ..given.spacing, amount: 20 + given.spacing.amount % 180 },
    start_charge: 100 - given.start_charge * 4 / 5,
    reserve: given.reserve / 4,
  }

  on_scales(folded)
}

fn speed_unit(given: Trip) -> Str {
  if given.units == :km { "km/h" } else { "mph" }
}

// A length in mm, to the nearest of the trip's units.
fn shown(mm: Int, given: Trip) -> Int {
  (F64(mm) / if given.units == :km { 1_000_000.0 } else { 1_609_344.0 }).round().to_int_clamped()
}

fn clock(minutes: Int) -> Text {
  (hours, rest) = (minutes / 60, minutes % 60)
  if hours == 0 { "{rest} min" } else { "{hours} h {rest / 10}{rest % 10} min" }
}

fn numbers_in(text: Str) -> List<Int> {
  text.replace("%", " ").replace("(", " ").words().list().filter_map(word => word.to_int())
}

// The numbers in the sentence about charging.
fn charging_figures(plan: Plan) -> List<Int> {
  levels = plan.legs[1..].map(leg => Int(leg.percent))
  first = levels.first() else return []
  change = levels.find_where(level => level != first) else return [first, levels.size]
  if levels[change..].all(level => level == levels[change]) {
    return [first, change, levels[change], levels.size - change]
  }

  [levels.min() else 0, levels.max() else 0, levels.size]
}

// What's said of all speeds is known only of those that were tried.
fn range_of(sweep: Sweep) -> Text {
  (slowest, fastest) = (sweep.trials[0].speed, sweep.trials[sweep.trials.size - 1].speed)
  speeds = if slowest == fastest { "at {slowest}" } else { "from {slowest} to {fastest}" }
  "{speeds} {speed_unit(sweep.trip)}"
}

fn expect_answer(tab: BrowserTab, sweep: Sweep) {
  best = sweep.best() else {
    expect headline(tab).starts_with("Impossible {range_of(sweep)}. ")
    return
  }

  (speed, time) = ("{best.speed} {speed_unit(sweep.trip)}", clock(best.minutes.total()))
  expect tab.texts(css(".sign b, .verdict h2")) == ["{best.speed}", "Cruise at {speed}"]
  advice = tab.texts(css(".advice b"))
  expect numbers_in(advice[0]) == charging_figures(best) and advice[1] == time
  left = best.route.charge_at_end(best.legs[best.legs.size - 1]) / best.route.one_percent
  arrival = if sweep.trip.destination_charge is none { "" } else { " with {left}%" }
  expect headline(tab).ends_with("arrive in {time}{arrival}.")

  remarks = tab.texts(css(".verdict li")).map(it => Text(it))
  expect remarks[0].starts_with(limit_remark(sweep, best))
  expect remarks.get(1) == easier_remark(sweep, best)
}

fn limit_remark(sweep: Sweep, best: Plan) -> Text {
  fastest = sweep.trials[sweep.trials.size - 1]
  if fastest.speed == best.speed {
    return "That's your limit. Nothing {range_of(sweep)} arrives sooner."
  }

  start = "At your limit of {fastest.speed} {speed_unit(sweep.trip)}, "
  plan = fastest.plan else {
    (most, asked) = arrival_figures(sweep.trip, fastest.speed) else return "{start}the car can't "
    return "{start}the car could arrive with {most}% at most, where {asked}% was asked for."
  }

  lost =
    plan.minutes.charging + plan.minutes.stopping - best.minutes.charging - best.minutes.stopping
  gained = best.minutes.driving - plan.minutes.driving
  "{start}you'd gain {clock(gained)} on the road and lose {clock(lost)} at chargers."
}

fn easier_remark(sweep: Sweep, best: Plan) -> Text? {
  easy = try sweep.plans().first_where(plan => plan.minutes.total() <= best.minutes.total() + 10)
  saved = sweep.trip.distance.mm() * (best.route.drain - easy.route.drain) / kwh
  if saved < 1 { return none }
  late = easy.minutes.total() - best.minutes.total()
  arrival = if late == 0 { "in the same minute" } else { "{late} min later" }
  "In no hurry? At {easy.speed} {speed_unit(sweep.trip)} you'd arrive {arrival} and save {saved} kWh."
}

fn expect_journey(tab: BrowserTab, sweep: Sweep, speed: Speed) {
  title = "The journey at {speed} {speed_unit(sweep.trip)}"
  plan = sweep.at(speed)?.plan else {
    expect tab.texts(css(".journey h2")) == ["{title} Impossible"]
    expect tab.count(css(".sum, .itinerary")) == 0
    expect numbers_in(tab.texts(css(".shortfall")).join(" "))
      == shortfall_figures(sweep.trip, speed)
    return
  }

  best = sweep.best() else panic("no best")
  late = plan.minutes.total() - best.minutes.total()
  badge = if speed == best.speed {
    "Best"
  } else if late == 0 {
    "Arrives in the same minute"
  } else {
    "Arrives {clock(late)} later"
  }

  expect tab.texts(css(".journey h2")) == ["{title} {badge}"]

  parts = [plan.minutes.driving, plan.minutes.charging, plan.minutes.stopping]
  total = "{parts.sum()} min" + if parts.sum() < 60 { "" } else { " {clock(parts.sum())}" }
  expect tab.texts(css(".sum dd")) == parts.map(part => "{part} min") + [total]

  (power, columns) = if sweep.trip.road == :listed { (" | Power", 9) } else { ("", 8) }
  expect tab.texts(css(".itinerary th")).join(" | ")
    == "Where | At{power} | Arrive with | Charge to | Driving | Charging | Stopping | Time so far"
  rows = tab.texts(css(".itinerary td")).chunks(columns).map(row => row.join(" | "))
  expect rows == itinerary_of(plan, sweep.trip)
  match sweep.trip.road {
    :even => expect_safe_to_follow(rows, sweep.trip, speed)
    :listed => expect_safe_with_list(rows, sweep.trip, speed)
  }
}

fn working_chargers(given: Trip) -> List<Charger> {
  given.chargers.filter(it => not it.is_out_of_service and it.distance.mm() < given.distance.mm())
}

// The first gap that fails has its ends, what it takes and what there is.
fn gap_figures(given: Trip, speed: Speed) -> List<Int> {
  places =
    [0] + working_chargers(given).map(it => it.distance.mm()).sorted() + [given.distance.mm()]
  for i in 1..places.size {
    needed = ((places[i] - places[i - 1]) * energy.drain(given, speed)).ceil_div(
      given.car.battery * kwh / 1000
    )
    spare = (if i == 1 { given.start_charge } else { 100 }) - given.reserve
    if needed <= spare { continue }
    ends = [places[i - 1], places[i]].filter(it => 0 < it < given.distance.mm())
    in_hand: List<Int> = if spare > 0 { [spare] } else { [given.start_charge, given.reserve] }
    return [Int(speed)] + ends.map(it => shown(it, given)) + [needed] + in_hand
  }

  panic("no gap fails")
}

// Fills up at every charger, at an impossible speed. If that keeps the reserve, it returns the
// percent that the car arrives with, and the one that was asked for.
fn arrival_figures(given: Trip, speed: Speed) -> (Int, Int)? {
  asked = try given.destination_charge
  (distance, spacing) = (given.distance.mm(), given.spacing.mm())
  places = match given.road {
    :even => List.filled_by((distance - 1) / spacing, i => (i + 1) * spacing)
    :listed => working_chargers(given).map(it => it.distance.mm()).sorted()
  }

  one_percent = given.car.battery * kwh / 1000
  var place = 0, left = 0
  for next in places + [distance] {
    percent = if place == 0 { given.start_charge } else { 100 }
    left = percent * one_percent - (next - place) * energy.drain(given, speed)
    if left < given.reserve * one_percent { return none }
    place = next
  }

  expect left < asked * one_percent
  (left / one_percent, asked)
}

fn shortfall_figures(given: Trip, speed: Speed) -> List<Int> {
  if arrival_figures(given, speed) is some((most, asked)) { return [speed, most, asked] }
  if given.road == :listed { return gap_figures(given, speed) }
  spare = given.start_charge - given.reserve
  if spare <= 0 { return [given.start_charge, given.reserve] }
  gap = min(given.spacing.mm(), given.distance.mm())
  needed = (gap * energy.drain(given, speed)).ceil_div(given.car.battery * kwh / 1000)
  expect needed > spare
  [speed, needed, shown(gap, given), spare]
}

fn itinerary_of(plan: Plan, given: Trip) -> List<Text> {
  unit = if given.units == :km { "km" } else { "mi" }
  var rows = List<Text>(), so_far = 0
  for i, stage in plan.stages() {
    spent = stage.minutes
    so_far += spent.driving + spent.charging + spent.stopping
    site = plan.legs.get(i + 1).map(next => plan.route.sites[next.charger])
    name = if site is some(it) and not it.name.is_empty() { it.name } else { "Stop {i + 1}" }
    power = if given.road == :even { "" } else { site.map(it => " | {it.power} kW") else " | –" }
    arrival = "{shown(stage.leg.to, given)} {unit}{power} | {stage.arrives_with}%"
    rows.push(match plan.legs.get(i + 1) {
      some(next) => "{name} | {arrival} | {next.percent}% | {spent.driving} min | "
        + "{spent.charging} min | {spent.stopping} min | {clock(so_far)}"
      none => "Destination | {arrival} | – | {spent.driving} min | – | – | {clock(so_far)}"
    })
  }

  rows
}

// A driver who does just what the rows say stops at chargers, keeps the reserve, and arrives.
fn expect_safe_to_follow(rows: [Text], given: Trip, speed: Speed) {
  one_percent = given.car.battery * kwh / 1000
  (distance, spacing) = (given.distance.mm(), given.spacing.mm())
  var place = 0, charge = given.start_charge * one_percent
  for row in rows {
    figures = numbers_in(row.cut('|').1 else "")
    is_stop = row.starts_with("Stop")
    nearest_charger = (figures[0] * given.units.in_mm + spacing / 2) / spacing * spacing
    next = if is_stop { nearest_charger } else { distance }
    expect figures[0] == shown(next, given)

    charge -= (next - place) * energy.drain(given, speed)
    place = next
    expect charge >= figures[1] * one_percent and figures[1] >= given.reserve
    expect is_stop or figures[1] >= (given.destination_charge else 0)
    if is_stop { charge = figures[2] * one_percent }
  }

  expect place == distance
}

// The same with a list, where each row has to be a working charger's, with its power and minutes.
// Several may be within the km or mile that's shown, so this follows every way of reading the rows.
fn expect_safe_with_list(rows: [Text], given: Trip, speed: Speed) {
  (one_percent, drain) = (given.car.battery * kwh / 1000, energy.drain(given, speed))
  var could_be_at: List<Int> = [0], percent: Int = given.start_charge
  for row in rows {
    (name, rest) = row.cut_text(" | ")
    figures = numbers_in(rest else "")
    is_stop = name != "Destination"
    chargers = working_chargers(given).filter(it => {
      is_stop
        and (it.name == name or (it.name.is_empty() and name.starts_with("Stop")))
        and (it.power, given.stop_minutes + it.extra_minutes) == (figures[1], figures[6])
    })

    places: List<Int> = if is_stop {
      chargers.map(it => it.distance.mm())
    } else {
      [given.distance.mm()]
    }

    arrives_with = figures[if is_stop { 2 } else { 1 }]
    could_be_at = places.filter(to => {
      shown(to, given) == figures[0] and could_be_at.any(from => {
        from < to and (percent * one_percent - (to - from) * drain) / one_percent == arrives_with
      })
    })

    expect not could_be_at.is_empty() and arrives_with >= given.reserve
    expect is_stop or arrives_with >= (given.destination_charge else 0)
    if is_stop { percent = figures[3] }
  }

  expect could_be_at == [given.distance.mm()]
}

// Few generated lists have enough chargers to get a car far.
test "a long list's answer and itinerary are shown, and so are the gaps that fail" {
  listed = List.filled_by(60, i => Charger {
    name: if i % 3 == 0 { "" } else { "Site{i % 7}" },
    distance: Figure { amount: 1 + i * 379 % 1000, units: if i % 4 == 0 { :miles } else { :km } },
    power: 10 + i * 83 % 391,
    extra_minutes: i * 7 % 25,
    is_out_of_service: i % 5 == 1,
  })

  given = Trip {
    ..example,
    units: each(Units.all),
    car: Car { ..example.car, battery: 250 },
    distance: in_km(950),
    limit: in_km(200),
    road: :listed,
    chargers: listed,
  }

  (tab, sweep) = (open_on(given), Sweep(given))
  expect sweep.best() is some(best) and best.stops() > 5 and sweep.trials.last()?.plan is none
  expect_answer(tab, sweep)
  tab.click("All speeds")
  for trial in sweep.trials.filter(it => it.speed % 10 == 0) {
    tab.type("Speed to look at", "{trial.speed}")
    expect_journey(tab, sweep, trial.speed)
  }
}

test "any trip's answer, sum and itinerary are shown, at the best speed or another" (
  given: Trip,
  below_limit: u8,
) {
  entered = road_trip(given)
  (tab, sweep) = (open_on(entered), Sweep(entered))
  expect_answer(tab, sweep)
  expect_journey(tab, sweep, sweep.best()?.speed else entered.top_speed())

  picked = sweep.trials[sweep.trials.size - 1 - Int(below_limit) % sweep.trials.size].speed
  tab.click("All speeds")
  tab.type("Speed to look at", "{picked}")
  expect_journey(tab, sweep, picked)
  expect_answer(tab, sweep)
}

test "the itinerary has every row, though the car stops at all 149 chargers" {
  crawl = Trip {
    ..example,
    car: Car { ..example.car, battery: 100 },
    distance: in_km(3000),
    spacing: in_km(20),
    limit: in_km(60),
    stop_minutes: 0,
    start_charge: 50,
  }

  (tab, sweep) = (open_on(crawl), Sweep(crawl))
  expect tab.count(css(".itinerary td")) == 150 * 8
  expect_answer(tab, sweep)
  expect_journey(tab, sweep, 60)
}

fn speed_row(trial: Trial, sweep: Sweep, best_speed: Int?) -> Text {
  plan = trial.plan else return "{trial.speed} | Impossible |  |  |  |  | "
  Minutes { driving, charging, stopping } = plan.minutes
  used = (sweep.trip.distance.mm() * energy.drain(sweep.trip, trial.speed) + kwh / 2) / kwh
  badge = if trial.speed == best_speed { "Best " } else { "" }
  "{badge}{trial.speed} | {driving + charging + stopping} | {driving} | {charging} | {stopping} | "
    + "{plan.legs.size - 1} | {used}"
}

// Only the rows in view are drawn, so this scrolls through them.
fn read_speeds(tab: BrowserTab, count: Int) -> List<Text> {
  var rows = List<Text>()
  for _ in 0..=count / 10 {
    for cells in tab.texts(css(".speeds td")).chunks(7) {
      row = cells.join(" | ")
      if not rows.has(row) { rows.push(row) }
    }

    if rows.size >= count { break }
    tab.scroll_by(css(".speeds"), 0.0, 800.0)
  }

  rows
}

test "any trip's table has the figures for every speed" (given: Trip) {
  entered = road_trip(given)
  (tab, sweep) = (open_on(entered), Sweep(entered))
  tab.click("Show the table")
  best_speed = sweep.best()?.speed
  expect tab.texts(css(".speeds th"))
    == [speed_unit(entered), "Total", "Driving", "Charging", "Stopping", "Stops", "kWh used"]
  expect read_speeds(tab, sweep.trials.size)
    == sweep.trials.reversed().map(trial => speed_row(trial, sweep, best_speed))
}
