test "each typical car is recognized, until it's changed" {
  for kind in Kind.all {
    car = kind.car()
    expect matching(car) == kind
    expect matching(Car { ..car, battery: car.battery + 1 }) is none
  }
}
