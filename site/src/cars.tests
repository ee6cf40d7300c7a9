test "each typical car is recognized in either units, until it's changed" {
  for kind in Kind.all {
    for units in Units.all {
      car = in_units(kind.car(), :km, units)
      expect matching(car, units) == kind
      expect matching(Car { ..car, battery: car.battery + 1 }, units) is none
    }
  }
}
