// The chargers that a trip's car can stop at, in the order that it comes to them.
import ./trip { Kilowatts, Trip }

// A distance from the start, in mm.
pub type Place = Int where 0 <= it <= 5_000_000_000

// A working charger, between the start and the destination.
pub data Site { place: Place, power: Kilowatts, extra_minutes: Size = 0, name: Text = "" }

pub spec fn are_in_order(sites: [Site], distance: Int) -> Bool {
  (every site in sites { 0 < site.place < distance })
    and (every later in 0..sites.size {
      every earlier in 0..later { sites[earlier].place <= sites[later].place }
    })
}

pub fn sites_of(trip: Trip) -> List<Site> {
  spec distance = trip.distance.mm()
  spec spacing = trip.spacing.mm()
  claim are_in_order(result, distance)
  claim result.size * spacing < distance <= (result.size + 1) * spacing
  claim every i, site in result {
    site == Site { place: (i + 1) * spacing, power: trip.charger_power }
  }

  count = (trip.distance.mm() - 1) / trip.spacing.mm()
  List.filled_by(count, i => Site { place: (i + 1) * trip.spacing.mm(), power: trip.charger_power })
}
