const curve: Curve = [Point { percent: 70, power: 40 }, Point { percent: 10, power: 80 }]

test "the line runs from empty to full, under a round top" {
  expect CurvePlot(curve).line(curve) == [(0.0, 20.0), (10.0, 20.0), (70.0, 60.0), (100.0, 92.0)]
}

test "a point can't be dragged off the chart, or down to no power" {
  plot = CurvePlot(curve)
  expect plot.point_at(0.25, 0.4) == Point { percent: 25, power: 60 }
  expect plot.point_at(-1.0, -1.0) == Point { percent: 0, power: 100 }
  expect plot.point_at(2.0, 2.0) == Point { percent: 100, power: 5 }
}

test "a point that's moved by nothing stays as it is" (given: Curve) {
  expect given.all(point => CurvePlot(given).moved(point, 0.0, 0.0) == point)
}

test "a new point splits the longest side" {
  expect new_point(curve) == Point { percent: 40, power: 60 }
}

test "a new point never lands on an old one's percent" (given: Curve) {
  expect given.all(point => point.percent != new_point(given).percent)
}
