// What asking for a charge at destination changes, against the same trip with it unset.
import ./route { Leg, Route, is_safe }
import ./trip { DestinationCharge, Speed, Trip }

spec fn route_asking(trip: Trip, speed: Speed, destination_charge: DestinationCharge?) -> Route {
  Route(Trip { ..trip, destination_charge }, speed)
}

// It rules out the journeys that end with less, and no others. So it asks nothing of the stops, and
// never lets the car below its reserve.
pub proof fn asks_only_of_the_destination(
  trip: Trip,
  speed: Speed,
  asked: DestinationCharge,
  legs: [Leg],
) {
  spec (unset, set) = (route_asking(trip, speed, none), route_asking(trip, speed, asked))
  claim is_safe(set, legs)
    == (is_safe(unset, legs)
      and unset.charge_at_end(legs[legs.size - 1]) >= asked * trip.car.battery * 1_000_000_000)
}

// The most that the page gives can be had: asking for that much works, and asking for more doesn't.
// A gap that fails is the same one as before.
pub proof fn the_most_can_be_asked_for(trip: Trip, speed: Speed, asked: DestinationCharge) {
  spec (unset, set) = (route_asking(trip, speed, none), route_asking(trip, speed, asked))
  claim set.is_possible() == (unset.is_possible() and asked <= unset.most_on_arrival())
  claim set.most_on_arrival() == unset.most_on_arrival()
  claim set.failing_gap() == unset.failing_gap()
}
