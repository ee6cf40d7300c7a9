import ./samples { charger, shuffled_mill_trip }
import ./trip { Car, Curve, DestinationCharge, in_km }

type Upgrade = add | put_back | raise_power | cut_minutes

data Entry {
  place: Int where 1 <= it <= 8,
  power: Int where 10 <= it <= 200,
  extra_minutes: Int where 0 <= it <= 30,
}

type Entries = List<Entry> where 1 <= it.size <= 5

test "each way of improving a list leaves every speed possible that was, and no slower" (
  entries: Entries,
  upgrade: Upgrade,
  curve: Curve,
  destination_charge: DestinationCharge?,
) {
  after = Trip {
    ..shuffled_mill_trip,
    car: Car { ..shuffled_mill_trip.car, battery: 300, curve },
    limit: in_km(55),
    destination_charge,
    chargers: entries.map(it => charger("", 50 * it.place, it.power, it.extra_minutes)),
  }

  var before = copy after
  match upgrade {
    :add => before.chargers = after.chargers[1..]
    :put_back => before.chargers[0].is_out_of_service = true
    :raise_power => before.chargers[0].power = max(after.chargers[0].power - 1, 10)
    :cut_minutes => before.chargers[0].extra_minutes += 1
  }

  upgraded = Sweep(after)
  for was in Sweep(before).plans() {
    expect upgraded.at(was.speed)?.plan is some(now) and now.total_ms <= was.total_ms
  }
}
