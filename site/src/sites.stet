// The chargers that a trip's car can stop at, in the order that it comes to them.
import ./trip { Charger, Kilowatts, Trip, exact_mm }

// A distance from the start, in mm.
pub type Place = Int where 0 <= it <= 5_000_000_000

// A working charger, between the start and the destination.
pub data Site { place: Place, power: Kilowatts, extra_minutes: Size = 0, name: Text = "" }

pub spec fn are_in_order(sites: [Site], distance: Int) -> Bool {
  (every site in sites { 0 < site.place < distance })
    and (every later in 0..sites.size {
      every earlier in 0..later { sites[earlier].place <= sites[later].place }
    })
}

// The charger is in service, and comes before the destination.
pub spec fn is_usable(trip: Trip, charger: Charger) -> Bool {
  not charger.is_out_of_service
    and exact_mm(charger.distance.amount, charger.distance.units)
      < exact_mm(trip.distance.amount, trip.distance.units)
}

pub spec fn Site.stands_for(self, charger: Charger) -> Bool {
  @place == exact_mm(charger.distance.amount, charger.distance.units)
    and @power == charger.power
    and @extra_minutes == charger.extra_minutes
    and @name == charger.name
}

// The site is one that the owner told the page about.
pub spec fn was_entered(trip: Trip, site: Site) -> Bool {
  match trip.road {
    :even => site.place % trip.spacing.mm() == 0
      and site == Site { place: site.place, power: trip.charger_power }
    :listed => any charger in trip.chargers {
      is_usable(trip, charger) and site.stands_for(charger)
    }
  }
}

pub fn sites_of(trip: Trip) -> List<Site> {
  spec distance = trip.distance.mm()
  spec spacing = trip.spacing.mm()
  claim are_in_order(result, distance)
  claim every site in result { was_entered(trip, site) }

  // None is left out.
  claim match trip.road {
    :even => distance <= (result.size + 1) * spacing
      and every i, site in result { site.place == (i + 1) * spacing }
    :listed => every charger in trip.chargers {
      if is_usable(trip, charger) {
        any site in result { site.stands_for(charger) }
      }
    }
  }

  match trip.road {
    :even => List.filled_by((trip.distance.mm() - 1) / trip.spacing.mm(), i => {
      Site { place: (i + 1) * trip.spacing.mm(), power: trip.charger_power }
    })
    :listed => trip.chargers
      .filter(charger => trip.passes(charger) and not charger.is_out_of_service)
      .map(site_of)
      .sorted_by(site => site.place)
  }
}

fn site_of(charger: Charger) -> Site {
  Charger { name, distance, power, extra_minutes, .. } = charger
  Site { place: distance.mm(), power, extra_minutes, name }
}
