import ./charging { timetables_of }
import ./energy
import ./samples { km, simple_trip }
import ./trip { Car, in_km }

fn planned(given: Trip, speed: Speed) -> Plan? { plan_at(given, speed, timetables_of(given)) }

// Each stage's place, its percents on arriving and leaving, and its three kinds of minutes.
fn itinerary(plan: Plan) -> List<Text> {
  plan.stages().map(stage => {
    Minutes { driving, charging, stopping } = stage.minutes
    "{stage.leg.to / km}: {stage.arrives_with}-{stage.charges_to else 0}, {driving}+{charging}+{stopping}"
  })
}

test "a plan matches one that's worked out by hand" {
  // It needs 90% more than it starts with. Three stops can take all of that below 50%, in 27
  // minutes. Two would save 5 minutes of stopping, but put 20% in at the slow rate, for 18 more.
  plan = planned(simple_trip, 100) else panic("impossible")
  expect plan.minutes == Minutes { driving: 270, charging: 27, stopping: 15 }
  expect plan.total_ms == 312 * 60_000
  expect plan.energy_used() == 90_000_000_000_000
  expect itinerary(plan)
    == ["200: 20-50, 120+9+5", "300: 10-50, 60+12+5", "400: 10-30, 60+6+5", "450: 10-0, 30+0+0"]
}

test "a long leg gets its own share of the driving" {
  // With 100 kWh, the car gets 400 km before it has to stop, with 20% left. It needs 30% to finish,
  // and below 50% a percent takes 36 seconds.
  roomy = Trip {
    ..simple_trip,
    car: Car { ..simple_trip.car, battery: 1000 },
    distance: in_km(500),
  }

  plan = planned(roomy, 100) else panic("impossible")
  expect itinerary(plan) == ["400: 20-30, 240+6+5", "500: 10-0, 60+0+0"]
  expect plan.stages().map(stage => stage.elapsed) == [251, 311]
}

test "a short trip has no stops" {
  plan = planned(Trip { ..simple_trip, distance: in_km(201) }, 100) else panic("impossible")
  expect itinerary(plan) == ["201: 19-0, 121+0+0"]
}

test "a speed that can't bridge the gap has no plan" {
  // The gap may take 450 Wh/km. It takes 447.5 at 175 km/h, and 451.7 at 176.
  expect planned(simple_trip, 175) is not none
  expect planned(simple_trip, 176) is none
}

// The timetable and the extra minutes at the charger that a leg sets off from.
fn charger_at(given: Trip, plan: Plan, leg: Leg) -> (Timetable, Int) {
  if given.road == :even { return (Timetable(given.car, given.charger_power), 0) }
  site = plan.route.sites[leg.charger]
  (Timetable(given.car, site.power), site.extra_minutes)
}

test "any trip's stages add up, and only its last has no stop" (given: Trip, speed: Speed) {
  plan = planned(given, speed) else return
  stages = plan.stages()
  expect stages.sum(stage => stage.minutes.total()) == plan.minutes.total()
  expect stages.map(stage => Int(stage.minutes.stopping))
    == plan.legs[1..].map(leg => given.stop_minutes + charger_at(given, plan, leg).1) + [0]
}

test "any plan takes as long as its own driving, charging and stops" (given: Trip, speed: Speed) {
  plan = planned(given, speed) else return
  var total_ms = given.distance.mm() * 3_600_000 / (speed * given.units.in_mm)
  for i in 1..plan.legs.size {
    leg = plan.legs[i - 1]
    left = leg.percent * given.car.battery * 1_000_000_000
      - (leg.to - leg.from) * energy.drain(given, speed)
    (timetable, extra_minutes) = charger_at(given, plan, plan.legs[i])
    total_ms += timetable.to_percent(plan.legs[i].percent) - timetable.to_charge(left)
    total_ms += (given.stop_minutes + extra_minutes) * 60_000
  }

  expect plan.total_ms == total_ms
  expect plan.minutes.total() == (total_ms + 30_000) / 60_000
}

test "any trip's rows are true to their own legs and stops" (given: Trip, speed: Speed) {
  plan = planned(given, speed) else return
  var place = 0, percent = given.start_charge
  for i, stage in plan.stages() {
    length = stage.leg.to - place
    left = percent * given.car.battery * 1_000_000_000 - length * energy.drain(given, speed)
    expect stage.arrives_with == left / (given.car.battery * 1_000_000_000)
    expect (F64(stage.minutes.driving) - F64(length * 60) / F64(speed * given.units.in_mm)).abs()
      <= 1.5

    charging_ms = stage.charges_to.map(to => {
      (timetable, _) = charger_at(given, plan, plan.legs[i + 1])
      timetable.to_percent(to) - timetable.to_charge(left)
    })

    expect (stage.minutes.charging * 60_000 - (charging_ms else 0)).abs() < 120_000
    expect (stage.charges_to is none) == (stage.leg.to == given.distance.mm())
    (place, percent) = (stage.leg.to, stage.charges_to else 0)
  }
}
