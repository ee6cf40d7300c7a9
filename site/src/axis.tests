test "a value is placed from the left, or from the top" {
  expect Axis(100, 300).across(150.0) == 25.0
  expect Axis(100, 300).down(150.0) == 75.0
}

test "a pointer that strays past either end stays on the axis" {
  speeds = Axis { low: 49.5, high: 60.5 }
  expect [-1.0, 0.0, 0.5, 1.0, 2.0].map(at => speeds.value_at(at)) == [50, 50, 55, 60, 60]
}

test "ticks are round numbers, and there aren't too many" {
  expect step_for(45, 5, [5, 10, 20]) == 10
  expect Axis { low: 49.5, high: 95.5 }.multiples(10) == [50, 60, 70, 80, 90]
  expect Axis(51, 59).multiples(10).is_empty()
}
