// What makes a speed impossible.
import ./route { Route }
import ./sites { Place, Site }
import ./trip { Percent, Speed, Trip }

// A gap that fails comes first, whatever was asked for at the destination.
pub type Obstacle = gap(Gap) | arrival(Arrival)

pub type Landmark = start | charger(Site) | destination

// The first gap that the car can't bridge and keep its reserve. On an even road, that's always the
// one from the start.
pub data Gap {
  from: Landmark,
  to: Landmark,
  // In mm.
  length: Int,
  // The percent that it takes. This is rounded up, so what there is never looks like enough.
  needed: Int,
  // The most charge that the car can take into it.
  percent: Percent,
}

// The car bridges every gap, but can't arrive with the percent that was asked for.
pub data Arrival { most: Int, asked: Percent, passes_a_charger: Bool }

// The speed has to be an impossible one.
pub fn Obstacle.new(trip: Trip, speed: Speed) -> Obstacle {
  route = Route(trip, speed)
  match route.failing_gap() {
    some(gap) => :gap(Gap {
      from: landmark_at(route, gap.from),
      to: landmark_at(route, gap.to),
      length: gap.to - gap.from,
      needed: ((gap.to - gap.from) * route.drain).ceil_div(route.one_percent),
      percent: gap.percent,
    })
    none => :arrival(Arrival {
      most: route.most_on_arrival(),
      asked: route.destination_charge,
      passes_a_charger: not route.sites.is_empty(),
    })
  }
}

fn landmark_at(route: Route, place: Place) -> Landmark {
  if place == 0 { return :start }
  site = route.sites.first_where(site => site.place == place) else return :destination
  :charger(site)
}

// Once the car has reached a charger, it can fill up, whatever it started with.
pub fn Obstacle.comes_before_charging(self) -> Bool {
  match self {
    :gap(gap) => gap.from is :start
    :arrival(arrival) => not arrival.passes_a_charger
  }
}
