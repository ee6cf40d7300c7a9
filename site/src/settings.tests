import ./trip { example, in_miles }

fn in_units(given: Trip, units: Units) -> Trip { Trip { ..given, units } }

test "a trip can hold both ends of every scale" {
  for units in Units.all {
    for setting in Setting.all {
      var changed = Trip { ..example, units }
      scale = setting.scale(units)
      for value in [scale.low, scale.high] {
        setting.set(edit changed, value)
        expect scale.read(scale.write(setting.of(changed))) == value
      }

      expect scale.read(scale.write(scale.low - 1)) is none
      expect scale.read(scale.write(scale.high + 1)) is none
    }
  }
}

test "a battery's size may have a decimal point or a comma" {
  scale = Setting.battery.scale(:km)
  expect ["77.4", " 77,4 ", "77"].map(text => scale.read(text)) == [774, 774, 770]
  expect ["77.45", "", "big"].all(text => scale.read(text) is none)
}

test "a distance is a whole number" {
  scale = Setting.distance.scale(:km)
  expect ["120.5", "1,200", "", "99999999999999999999"].all(text => scale.read(text) is none)
}

test "a mile is longer than a km, and so takes more energy" {
  expect Measure.length.convert(100, :miles, :km) == 161
  expect Measure.speed.convert(-40, :km, :miles) == -25
  expect Measure.consumption.convert(200, :km, :miles) == 322
  expect Measure.percent.convert(80, :km, :miles) == 80
}

test "a trip at either end of every scale is shown at that end in miles" {
  var lowest = example, highest = example
  for setting in Setting.all {
    setting.set(edit lowest, setting.scale(:km).low)
    setting.set(edit highest, setting.scale(:km).high)
  }

  for setting in Setting.all {
    expect setting.of(in_units(lowest, :miles)) == setting.scale(:miles).low
    expect setting.of(in_units(highest, :miles)) == setting.scale(:miles).high
  }
}

test "the spacings at the ends of the scale in miles are shown as they are, just off it in km" {
  for (entered, shown) in [(12, 19), (311, 501)] {
    expect Setting.spacing.of(Trip { ..example, spacing: in_miles(entered) }) == shown
  }
}

test "in other units the limit is rounded down, even if that takes it off the scale" {
  // These are 31.07, 74.56 and 124.27 mph, and 49.89, 112.65 and 199.56 km/h.
  for (from, to, entered, shown) in [
    (Units.km, Units.miles, 50, 31), (:km, :miles, 120, 74), (:km, :miles, 200, 124),
    (:miles, :km, 31, 49), (:miles, :km, 70, 112), (:miles, :km, 124, 199),
  ] {
    var given = in_units(example, from)
    Setting.limit.set(edit given, entered)
    switched = in_units(given, to)
    expect Setting.limit.of(switched) == shown
    expect Setting.limit.of(in_units(switched, from)) == entered
  }
}
