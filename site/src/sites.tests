import ./samples { charger, mill_trip }
import ./trip { in_km }

test "two chargers at one place are both sites, and one at the destination isn't" {
  given = Trip {
    ..mill_trip,
    distance: in_km(300),
    chargers: [charger("Slow", 150, 30), charger("Fast", 150, 150, 20), charger("End", 300, 400)],
  }

  expect sites_of(given).map(site => site.name) == ["Slow", "Fast"]
}
