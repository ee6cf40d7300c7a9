import ./route { Leg }
import ./samples { km }
import ./trip { Car, Curve, Point, Speed, Trip, example, in_km }

const minute = 60_000

fn timetable_for(curve: Curve) -> Timetable {
  Timetable(Trip { ..example, car: Car { ..example.car, battery: 500, curve }, charger_power: 500 })
}

// Each km takes half a percent, so a gap takes 20%.
const road = Route {
  distance: 360 * km,
  spacing: 40 * km,
  start_charge: 90,
  reserve: 10,
  one_percent: 500_000_000_000,
  drain: 250_000,
}

fn stops(curve: [(Int, Int)], stop_minutes: Int) -> List<(Int, Int)> {
  timetable = timetable_for(curve.map(((percent, power)) => Point { percent, power }))
  advise(road, timetable, stop_minutes * minute).map((place, percent) => (place / km, Int(percent)))
}

test "quick stops favor the bottom of the battery, and slow ones favor filling up" {
  falling = [(0, 150), (100, 30)]
  expect stops(falling, 0) == [(160, 30), (200, 30), (240, 30), (280, 30), (320, 30)]
  expect stops(falling, 30) == [(160, 70), (280, 50)]
}

test "a battery that's slow when nearly empty is kept out of that range" {
  peaked = [(0, 10), (49, 10), (50, 200), (90, 200), (91, 10)]
  expect stops(peaked, 1) == [(80, 90), (160, 90), (240, 70)]
}

// The model goes forward, and tries every stop and every percent from every way of setting off.
fn least_time_lost(route: Route, timetable: Timetable, stop_time: Int) -> Int? {
  var departures: List<(Int, Int, Int)> = [(0, route.start_charge, 0)]
  reserve = route.reserve * route.one_percent
  for place in route.spacing..route.distance by route.spacing {
    var arrivals = List<(Int, Int)>()
    for (from, percent, lost) in departures {
      charge = percent * route.one_percent - (place - from) * route.drain
      if charge >= reserve {
        arrivals.push((charge, lost + stop_time - timetable.to_charge(charge)))
      }
    }

    for percent in 0..=100 {
      emptier = arrivals.filter(it => it.0 < percent * route.one_percent)
      lost = emptier.map(it => it.1).min() else continue
      departures.push((place, percent, lost + timetable.to_percent(percent)))
    }
  }

  departures
    .filter(it => it.1 * route.one_percent - (route.distance - it.0) * route.drain >= reserve)
    .map(it => it.2)
    .min()
}

fn time_lost(route: Route, legs: [Leg], timetable: Timetable, stop_time: Int) -> Int {
  var lost = 0
  for i in 1..legs.size {
    arrived = timetable.to_charge(route.charge_at_end(legs[i - 1]))
    lost += stop_time + timetable.to_percent(legs[i].percent) - arrived
  }

  lost
}

// A route of up to eight gaps, each of which takes from 12% to 72% of the battery.
data Sample {
  curve: Curve,
  shortened_by: Int where 0 <= it <= 300,
  extra_drain: Int where 0 <= it <= 750,
  missing_at_start: Int where 0 <= it <= 60,
  reserve: Int where 0 <= it <= 30,
  stop_minutes: Int where 0 <= it <= 15,
}

test "no way of stopping loses less time than the one advised" (sample: Sample) {
  route = Route {
    ..road,
    distance: (320 - sample.shortened_by) * km,
    drain: 150_000 + sample.extra_drain * 1001,
    start_charge: 100 - sample.missing_at_start,
    reserve: sample.reserve,
  }

  expect_quickest(route, timetable_for(sample.curve), sample.stop_minutes * minute)
}

// A route of 12 to 60 gaps, each of which takes from 3% to 9%, so a leg can pass many chargers.
data LongSample {
  curve: Curve,
  shortened_by: Int where 0 <= it <= 960,
  extra_drain: Int where 0 <= it <= 150,
  missing_at_start: Int where 0 <= it <= 60,
  reserve: Int where 0 <= it <= 30,
  stop_minutes: Int where 0 <= it <= 30,
}

test "nor does any where the chargers are close together" (sample: LongSample) {
  route = Route {
    ..road,
    distance: (1200 - sample.shortened_by) * km,
    spacing: 20 * km,
    drain: 225_000 - sample.extra_drain * 999,
    start_charge: 100 - sample.missing_at_start,
    reserve: sample.reserve,
  }

  expect_quickest(route, timetable_for(sample.curve), sample.stop_minutes * minute)
}

test "nor does any on whatever trip is entered" (given: Trip, speed: Speed) {
  expect_quickest(Route(given, speed), Timetable(given), given.stop_minutes * minute)
}

test "nor does any on the longest trip, with the biggest battery and the closest chargers" {
  longest = Trip {
    ..example,
    car: Car { ..example.car, battery: 2000 },
    distance: in_km(3000),
    spacing: in_km(20),
  }

  expect_quickest(Route(longest, 120), Timetable(longest), 10 * minute)
}

test "the car passes any number of chargers, if it's quickest to charge when empty" {
  timetable = timetable_for([Point { percent: 0, power: 500 }, Point { percent: 14, power: 5 }])
  for gaps in [9, 17, 33, 65, 129, 149] {
    // A full battery just covers all but the last gap.
    route = Route {
      ..road,
      distance: (gaps + 1) * 20 * km,
      spacing: 20 * km,
      start_charge: 100,
      reserve: 0,
      drain: 100 * road.one_percent / (gaps * 20 * km),
    }

    advice = advise(route, timetable, minute)
    expect advice.map((place, percent) => (place, Int(percent)))
      == [(gaps * 20 * km, 100.ceil_div(gaps))]
  }
}

fn expect_quickest(route: Route, timetable: Timetable, stop_time: Int) {
  least = least_time_lost(route, timetable, stop_time)
  expect route.is_possible() == (least is not none)
  if not route.is_possible() { return }

  advice = advise(route, timetable, stop_time)
  legs = route.drive(advice)
  expect legs[1..].map(leg => (Int(leg.from), leg.percent)) == advice.map((at, to) => (at, to))
  expect time_lost(route, legs, timetable, stop_time) == least
}
