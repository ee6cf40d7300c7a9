import ./route { Leg, sample_route }
import ./samples { km, sites_every }
import ./sites { Site }
import ./trip { Car, Curve, DestinationCharge, Point, Speed, Trip, example, in_km }

const minute = 60_000

fn car_with(curve: Curve) -> Car { Car { ..example.car, battery: 500, curve } }

fn timetables_along(route: Route, car: Car) -> List<Timetable> {
  route.sites.map(site => Timetable(car, site.power))
}

// Each stop's place in km, and its percent.
fn advised(route: Route, car: Car, stop_time: Int) -> List<(Int, Int)> {
  advise(route, timetables_along(route, car), stop_time)
    .map((place, stop) => (place / km, Int(stop.percent)))
}

// Each km takes half a percent, so a gap takes 20%.
const usual_route = sample_route(360 * km, sites_every(40, 360))

fn stops(curve: [(Int, Int)], stop_minutes: Int) -> List<(Int, Int)> {
  car = car_with(curve.map(((percent, power)) => Point { percent, power }))
  advised(usual_route, car, stop_minutes * minute)
}

test "quick stops favor the bottom of the battery, and slow ones favor filling up" {
  falling = [(0, 150), (100, 30)]
  expect stops(falling, 0) == [(160, 30), (200, 30), (240, 30), (280, 30), (320, 30)]
  expect stops(falling, 30) == [(160, 70), (280, 50)]
}

test "a battery that's slow when nearly empty is kept out of that range" {
  peaked = [(0, 10), (49, 10), (50, 200), (90, 200), (91, 10)]
  expect stops(peaked, 1) == [(80, 90), (160, 90), (240, 70)]
}

// The model goes forward, and tries every stop and every percent from every way of setting off.
fn least_time_lost(route: Route, timetables: [Timetable], stop_time: Int) -> Int? {
  var departures: List<(Int, Int, Int)> = [(0, route.start_charge, 0)]
  reserve = route.reserve * route.one_percent
  for i, site in route.sites {
    (place, timetable) = (site.place, timetables[i])
    own_time = stop_time + site.extra_minutes * minute
    var arrivals = List<(Int, Int)>()
    for (from, percent, lost) in departures {
      charge = percent * route.one_percent - (place - from) * route.drain
      if from < place and charge >= reserve {
        arrivals.push((charge, lost + own_time - timetable.to_charge(charge)))
      }
    }

    for percent in 0..=100 {
      emptier = arrivals.filter(it => it.0 < percent * route.one_percent)
      lost = emptier.map(it => it.1).min() else continue
      departures.push((place, percent, lost + timetable.to_percent(percent)))
    }
  }

  at_the_end = max(reserve, route.destination_charge * route.one_percent)
  departures
    .filter(it => it.1 * route.one_percent - (route.distance - it.0) * route.drain >= at_the_end)
    .map(it => it.2)
    .min()
}

fn time_lost(route: Route, legs: [Leg], timetables: [Timetable], stop_time: Int) -> Int {
  var lost = 0
  for i in 1..legs.size {
    (site, timetable) = (route.sites[legs[i].charger], timetables[legs[i].charger])
    arrived = timetable.to_charge(route.charge_at_end(legs[i - 1]))
    lost += stop_time
      + site.extra_minutes * minute
      + timetable.to_percent(legs[i].percent)
      - arrived
  }

  lost
}

// What's drawn for any route, whatever its length and its chargers.
data Sample {
  curve: Curve,
  missing_at_start: Int where 0 <= it <= 60,
  reserve: Int where 0 <= it <= 30,
  destination_charge: DestinationCharge,
  stop_minutes: Int where 0 <= it <= 30,
}

fn Sample.expect_quickest_on(self, length_in_km: Int, sites: List<Site>, drain: Int) {
  route = sample_route(
    length_in_km * km,
    sites,
    start_charge: 100 - @missing_at_start,
    reserve: @reserve,
    destination_charge: @destination_charge,
    drain: drain,
  )

  expect_quickest(route, car_with(@curve), @stop_minutes * minute)
}

type UpTo300Km = Int where 0 <= it <= 300
type ExtraDrain = Int where 0 <= it <= 750

// The route has up to eight gaps, each of which takes from 12% to 72% of the battery.
test "no way of stopping loses less time than the one advised" (
  sample: Sample,
  shortened_by: UpTo300Km,
  extra_drain: ExtraDrain,
) {
  length = 320 - shortened_by
  sample.expect_quickest_on(length, sites_every(40, length), 150_000 + extra_drain * 1001)
}

type UpTo960Km = Int where 0 <= it <= 960
type LessDrain = Int where 0 <= it <= 150

// The route has 12 to 60 gaps, each of which takes from 3% to 9%, so a leg can pass many chargers.
test "nor does any where the chargers are close together" (
  sample: Sample,
  shortened_by: UpTo960Km,
  less_drain: LessDrain,
) {
  length = 1200 - shortened_by
  sample.expect_quickest_on(length, sites_every(20, length), 225_000 - less_drain * 999)
}

// There are few enough places that chargers often share one.
data Spot {
  place: Int where 1 <= it <= 12,
  power: Int where 10 <= it <= 120,
  extra_minutes: Int where 0 <= it <= 20,
}

type Spots = List<Spot> where it.size <= 16

test "nor does any where the chargers are uneven, unlike each other or at one place" (
  sample: Sample,
  spots: Spots,
  extra_drain: ExtraDrain,
) {
  sites = spots.map(spot => {
    Site { place: spot.place * 23 * km, power: spot.power, extra_minutes: spot.extra_minutes }
  })

  sample.expect_quickest_on(300, sites.sorted_by(site => site.place), 170_000 + extra_drain * 301)
}

test "nor does any on whatever trip is entered" (given: Trip, speed: Speed) {
  expect_quickest(Route(given, speed), given.car, given.stop_minutes * minute)
}

test "nor does any on the longest trip, with the biggest battery and the closest chargers" {
  longest = Trip {
    ..example,
    car: Car { ..example.car, battery: 2000 },
    distance: in_km(3000),
    spacing: in_km(20),
    destination_charge: each(none, some(90)),
  }

  expect_quickest(Route(longest, 120), longest.car, 10 * minute)
}

test "the car passes any number of chargers, if it's quickest to charge when empty" {
  car = car_with([Point { percent: 0, power: 500 }, Point { percent: 14, power: 5 }])
  for gaps in [9, 17, 33, 65, 129, 149] {
    // A full battery just covers all but the last gap.
    route = sample_route(
      (gaps + 1) * 20 * km,
      sites_every(20, (gaps + 1) * 20),
      start_charge: 100,
      reserve: 0,
      drain: 100 * usual_route.one_percent / (gaps * 20 * km),
    )

    expect advised(route, car, minute) == [(gaps * 20, 100.ceil_div(gaps))]
  }
}

fn expect_quickest(route: Route, car: Car, stop_time: Int) {
  timetables = timetables_along(route, car)
  least = least_time_lost(route, timetables, stop_time)
  expect route.is_possible() == (least is not none)
  if not route.is_possible() { return }

  advice = advise(route, timetables, stop_time)
  legs = route.drive(advice)
  expect legs[1..].map(leg => (Int(leg.from), leg.percent))
    == advice.map((at, stop) => (at, stop.percent))
  expect time_lost(route, legs, timetables, stop_time) == least
}
