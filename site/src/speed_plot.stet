// Lays out the chart of journey time against speed.
import ./axis { Axis, Tick }
import ./minutes { ms_per_minute }
import ./plan { Plan }
import ./sweep { Sweep, Trial }
import ./wording

// The slowest speeds take so long that they flatten the rest of the line, so the chart can leave
// them out.
pub table Span | label: Str {
  near_best    | "Near the best"
  whole        | "All speeds"
}

// Speeds next to each other that need the same number of stops, which is none if they're
// impossible.
pub data Band { stops: Int?, slowest: Int, fastest: Int }

pub data SpeedPlot {
  slowest: Int,
  // Each speed has a column of its own, so this runs half a unit past the first and the last.
  speeds: Axis,
  minutes: Axis,
  speed_ticks: List<Tick>,
  time_ticks: List<Tick>,
  bands: List<Band>,
  // The line is broken wherever a speed is impossible.
  lines: List<List<(F64, F64)>>,
}

pub fn SpeedPlot.new(sweep: Sweep, span: Span) -> SpeedPlot {
  slowest = slowest_shown(sweep, span)
  trials = sweep.trials.filter(trial => trial.speed >= slowest)
  speeds = Axis { low: F64(slowest) - 0.5, high: F64(sweep.trip.top_speed()) + 0.5 }
  speed_step = axis.step_for(sweep.trip.top_speed() - slowest, 8, [1, 2, 5, 10, 20])
  (minutes, time_ticks) = time_axis(trials.filter_map(trial => trial.plan?.total_ms))

  var plot = SpeedPlot {
    slowest,
    speeds,
    minutes,
    speed_ticks: speeds.ticks_across(speed_step, speed => "{speed}"),
    time_ticks,
    bands: bands_of(trials),
    lines: [],
  }

  plot.lines = plot.lines_through(trials)
  plot
}

pub fn SpeedPlot.x(self, speed: Int) -> F64 { @speeds.across(F64(speed)) }

pub fn SpeedPlot.y(self, plan: Plan) -> F64 {
  @minutes.down(F64(plan.total_ms) / F64(ms_per_minute))
}

// A band's left edge and its width.
pub fn SpeedPlot.extent(self, band: Band) -> (F64, F64) {
  left = @speeds.across(F64(band.slowest) - 0.5)
  (left, (@speeds.across(F64(band.fastest) + 0.5) - left).round_to(2))
}

// Near the best, the chart starts from the round speed below the first that's within a tenth of the
// best time, and always has a run-up to the best.
fn slowest_shown(sweep: Sweep, span: Span) -> Int {
  slowest = sweep.trials[0].speed
  if span == :whole { return slowest }
  best = sweep.best() else return slowest
  close = sweep.slowest_within(best.minutes.total() * 11 / 10)?.speed else best.speed
  max(min(close, best.speed - 20) / 10 * 10, slowest)
}

fn time_axis(times_ms: [Size]) -> (Axis, List<Tick>) {
  least = (times_ms.min() else return (Axis(0, 1), [])) / ms_per_minute
  most = (times_ms.max() else 0).ceil_div(ms_per_minute)
  step =
    axis.step_for(most - least, 5, [1, 2, 5, 10, 15, 30, 60, 120, 300, 600, 1200, 6000, 30_000])

  // There's room below the line for the best speed's label, and above it for the cursor's.
  margin = F64(max(most - least, 1)) * 0.2
  minutes = Axis { low: max(F64(least) - margin, 0.0), high: F64(most) + margin }
  (minutes, minutes.ticks_down(step, wording.short_duration))
}

fn bands_of(trials: [Trial]) -> List<Band> {
  var bands = List<Band>()
  for trial in trials {
    stops = trial.plan.map(plan => plan.stops())
    if bands.last() is some(last) and last.stops == stops {
      bands[bands.size - 1].fastest = trial.speed
    } else {
      bands.push(Band { stops, slowest: trial.speed, fastest: trial.speed })
    }
  }

  bands
}

fn SpeedPlot.lines_through(self, trials: [Trial]) -> List<List<(F64, F64)>> {
  var lines: List<List<(F64, F64)>> = [[]]
  for trial in trials {
    match trial.plan {
      some(plan) => lines[lines.size - 1].push((@x(plan.speed), @y(plan)))
      none => lines.push([])
    }
  }

  lines.filter(line => not line.is_empty())
}
