// Lays out the chart of the battery's charge along the road.
import ./axis { Axis, Tick }
import ./plan { Plan }
import ./trip { Trip }

pub data BatteryPlot {
  place_ticks: List<Tick>,
  percent_ticks: List<Tick>,
  // A sawtooth, with two points for each leg.
  line: List<(F64, F64)>,
  reserve_y: F64,
  chargers_x: List<F64>,
  out_of_service_x: List<F64>,
  stops: List<StopMark>,
}

// The climb from the charge on arriving to the charge on leaving.
pub data StopMark { x: F64, bottom: F64, top: F64, percent: Int }

pub fn BatteryPlot.new(plan: Plan, trip: Trip) -> BatteryPlot {
  route = plan.route
  (places, percents) = (Axis(0, route.distance), Axis(0, 100))

  var line = List<(F64, F64)>(), stops = List<StopMark>()
  for leg in plan.legs {
    (x, y) = (places.across(F64(leg.from)), percents.down(F64(leg.percent)))
    if line.last() is some((_, bottom)) {
      stops.push(StopMark { x, bottom, top: y, percent: leg.percent })
    }

    line.push((x, y))
    left = F64(route.charge_at_end(leg)) / F64(route.one_percent)
    line.push((places.across(F64(leg.to)), percents.down(left)))
  }

  // The places are in mm, and the ticks in km or miles.
  milestones = Axis { low: 0.0, high: F64(route.distance) / F64(plan.units.in_mm) }
  step = axis.step_for(plan.units.nearest(route.distance), 6, [1, 2, 5, 10, 20, 50, 100, 200, 500])
  out_of_service =
    trip.chargers.filter(it => trip.road == :listed and it.is_out_of_service and trip.passes(it))
  BatteryPlot {
    place_ticks: milestones.ticks_across(step, place => "{place}"),
    percent_ticks: percents.ticks_down(25, percent => "{percent}%"),
    line,
    reserve_y: percents.down(F64(route.reserve)),
    chargers_x: route.sites.map(site => places.across(F64(site.place))),
    out_of_service_x: out_of_service.map(charger => places.across(F64(charger.distance.mm()))),
    stops,
  }
}
