import ./charging { timetables_of }
import ./energy
import ./plan { plan_at }
import ./samples { simple_trip }
import ./trip { Speed, Trip }

// Positions are rounded to a hundredth of a percent.
fn is_at(point: (F64, F64), across: F64, percent: F64) -> Bool {
  (point.0 - 100.0 * across).abs() < 0.006 and (100.0 - point.1 - percent).abs() < 0.006
}

test "any plan's line has the charge at both ends of each leg, and stays above the reserve" (
  given: Trip,
  speed: Speed,
) {
  planned = plan_at(given, speed, timetables_of(given)) else return
  plot = BatteryPlot(planned, given)
  expect plot.line.size == 2 * planned.legs.size and plot.reserve_y == F64(100 - given.reserve)
  for i, leg in planned.legs {
    used =
      F64((leg.to - leg.from) * energy.drain(given, speed)) / F64(given.car.battery * 1_000_000_000)
    expect is_at(plot.line[2 * i], F64(leg.from) / F64(given.distance.mm()), F64(leg.percent))
    expect is_at(
      plot.line[2 * i + 1],
      F64(leg.to) / F64(given.distance.mm()),
      F64(leg.percent) - used,
    )
  }

  expect plot.line.all(point => point.1 <= plot.reserve_y)
  expect plot.stops.map(stop => stop.percent) == planned.charge_levels()
}

test "the road's ticks are in the units that the trip is shown in" {
  // 450 km is 279.6 miles.
  given = Trip { ..simple_trip, units: :miles }
  planned = plan_at(given, 62, timetables_of(given)) else panic("impossible")
  expect BatteryPlot(planned, given).place_ticks.last() == Tick { position: 89.41, label: "250" }
}
