import ./samples { simple_trip }
import ./trip { Figure, Trip, in_km }

// It needs no stop up to 109 km/h, and can't get to the charger from 176.
const one_jump = Trip { ..simple_trip, distance: in_km(200), limit: in_km(180) }

test "speeds are banded by their stops" {
  expect SpeedPlot(Sweep(one_jump), :whole).bands == [
    Band { stops: 0, slowest: 50, fastest: 109 },
    Band { stops: 1, slowest: 110, fastest: 175 },
    Band { stops: none, slowest: 176, fastest: 180 },
  ]
}

test "the line has a point for each possible speed, and jumps up at the extra stop" {
  plot = SpeedPlot(Sweep(one_jump), :whole)
  expect plot.lines.map(line => line.size) == [126]
  heights = plot.lines[0].map(point => 100.0 - point.1)
  expect heights[58] > heights[59] and heights[59] < heights[60]
}

test "the time ticks line up with the line" {
  // 200 km takes four hours at 50 km/h, and two at 100.
  plot = SpeedPlot(Sweep(one_jump), :whole)
  for (index, label) in [(0, "4 h"), (50, "2 h")] {
    expect plot.time_ticks.has(Tick { position: plot.lines[0][index].1, label })
  }
}

test "near the best, the slowest speeds are left out" {
  expect SpeedPlot(Sweep(Trip { ..one_jump, limit: in_km(109) }), :near_best).slowest == 80
}

test "with no possible speed there's one band, and no line" {
  plot = SpeedPlot(Sweep(Trip { ..one_jump, start_charge: 5 }), :near_best)
  expect plot.bands == [Band { stops: none, slowest: 50, fastest: 180 }]
  expect plot.lines.is_empty() and plot.time_ticks.is_empty()
}

fn cut_to(given: Trip, gaps: Int) -> Trip {
  amount = min(given.distance.amount, gaps * given.spacing.amount)
  Trip { ..given, distance: Figure { ..given.distance, amount } }
}

test "any trip's line stays inside the chart" (given: Trip, span: Span) {
  short = Trip {
    ..cut_to(given, 5),
    limit: Figure { ..given.limit, amount: min(given.limit.amount, 70) },
  }

  for line in SpeedPlot(Sweep(short), span).lines {
    expect line.all(((x, y)) => 0.0 <= x <= 100.0 and 0.0 <= y <= 100.0)
  }
}

test "any trip's chart has each speed's own time and stops" (given: Trip) {
  sweep = Sweep(cut_to(given, 12))
  plot = SpeedPlot(sweep, :whole)
  points = plot.lines.flat_map(line => line)
  expect points.size == sweep.plans().size

  // Positions are rounded to a hundredth of a percent.
  for i, plan in sweep.plans() {
    column = F64(plan.speed - sweep.trials[0].speed) + 0.5
    height = F64(plan.total_ms) / 60_000.0 - plot.minutes.low
    expect (points[i].0 - 100.0 * column / F64(sweep.trials.size)).abs() < 0.006
    expect (100.0 - points[i].1 - 100.0 * height / (plot.minutes.high - plot.minutes.low)).abs()
      < 0.006
  }

  for trial in sweep.trials {
    bands = plot.bands.filter(band => band.slowest <= trial.speed <= band.fastest)
    expect bands.map(band => band.stops) == [trial.plan.map(plan => plan.legs.size - 1)]
  }
}
