// Typical cars to start from. They're round figures for a kind of car, and not any real model's.
import ./trip { Car, Point, example, in_km }

pub table Kind  | label: Str {
  city          | "City car"
  hatchback     | "Small hatchback"
  crossover     | "Family crossover"
  sedan         | "Long-range sedan"
  fast_charging | "800-volt SUV"
  pickup        | "Pickup truck"
}

pub fn Kind.car(self) -> Car {
  match self {
    :city => car_of(36, 155, [(10, 45), (50, 42), (80, 22)])
    :hatchback => example.car
    :crossover => car_of(77, 195, [(10, 135), (35, 125), (60, 85), (80, 60)])
    :sedan => car_of(75, 145, [(10, 250), (25, 200), (50, 110), (80, 50)])
    :fast_charging => car_of(80, 205, [(10, 210), (50, 230), (70, 170), (85, 80)])
    :pickup => car_of(130, 310, [(10, 165), (30, 150), (75, 115), (85, 55)])
  }
}

fn car_of(kwh: Int, wh_per_km: Int, points: [(Int, Int)]) -> Car {
  Car {
    battery: kwh * 10,
    consumption: in_km(wh_per_km),
    curve: points.map(((percent, power)) => Point { percent, power }),
  }
}

// The kind whose figures a car still has, if it hasn't been changed.
pub fn matching(car: Car) -> Kind? { Kind.all.first_where(kind => kind.car() == car) }
