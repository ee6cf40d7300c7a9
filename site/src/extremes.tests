// Panics aren't proved absent, and a route's sums are largest where its figures are at their ends.
import ./battery_plot { BatteryPlot }
import ./chargers
import ./settings { Setting, destination_scale, point_power_scale }
import ./speed_plot { Span, SpeedPlot }
import ./sweep { Sweep }
import ./trip { Charger, Figure, Point, Road, Trip, Units, example }
import ./wording

// Sixty chargers, which are crowded at the start or spread to the end of the longest trip.
fn list_at_ends(units: Units, high_ends: u8) -> List<Charger> {
  furthest = chargers.distance_scale(units).high
  List.filled_by(60, i => Charger {
    distance: Figure {
      amount: if high_ends & 1 == 0 { furthest * (i + 1) / 60 } else { 1 + i / 2 },
      units,
    },
    power: if high_ends & 2 == 0 { 10 } else { 400 },
    extra_minutes: if high_ends & 4 == 0 { 120 } else { 0 },
  })
}

test "a trip with its figures at the ends of their scales is planned, drawn and put into words" (
  units: Units,
  is_mixed: Bool,
  high_ends: u16,
  is_curve_high: Bool,
  road: Road,
  list_ends: u8,
  is_destination_high: Bool?,
) {
  var given = Trip { ..example, units, road, chargers: list_at_ends(units, list_ends) }
  for i, setting in Setting.all {
    scale = setting.scale(units)

    // An empty battery goes nowhere, so the starting charge is full unless its bit is set.
    is_high = ((high_ends >> i) & 1 == 1) != (setting == :start_charge)
    setting.set(edit given, if is_high { scale.high } else { scale.low })
  }

  if is_destination_high is some(is_high) {
    given.destination_charge = if is_high { destination_scale.high } else { destination_scale.low }
  }

  power = if is_curve_high { point_power_scale.high } else { point_power_scale.low }
  given.car.curve = [Point { percent: 0, power }]
  if is_mixed {
    given.units = if units == :km { :miles } else { :km }
  }

  sweep = Sweep(given)
  for span in Span.all {
    for line in SpeedPlot(sweep, span).lines {
      expect line.all(((x, y)) => 0.0 <= x <= 100.0 and 0.0 <= y <= 100.0)
    }
  }

  for plan in sweep.plans() {
    expect plan.stages().sum(stage => stage.minutes.total()) == plan.minutes.total()
    plot = BatteryPlot(plan, given)
    expect plot.line.all(point => point.1 <= plot.reserve_y)
  }

  sentences = match sweep.best() {
    some(best) => wording.why_not_faster(sweep, best) + (wording.easier_pace(sweep, best) else "")
    none => wording.why_impossible(sweep)
  }

  // No time or amount comes out negative.
  expect not sentences.has('-')
}
