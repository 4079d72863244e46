// How long parties take to walk to the cars, which is fixed for a run of the server.
import cli
import ./tower { CarCount, Span }

pub data Walking is cli.Cli {
  walk_ms: Span = 0,  // to walk from a keypad to a car
}

// Returns a party's walk to each car.
pub fn Walking.to_cars(self, cars: CarCount) -> List<Int> { List.filled(cars, Int(@walk_ms)) }
