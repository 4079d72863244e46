// How long parties take to walk to the cars, which is fixed for a run of the server.
import cli
import ./tower { CarCount, Span }
import ./trip { Request }

pub type Percent = Int where 100 <= it <= 1000

pub data Walking is cli.Cli {
  walk_ms: Span = 0,                       // to walk from a keypad to a car
  wheelchair_walk_percent: Percent = 200,  // of its walk, that a party with a wheelchair takes
}

// Returns the party's walk to each car.
pub fn Walking.to_cars(self, request: Request, cars: CarCount) -> List<Int> {
  percent: Int = if request.wheelchairs > 0 { @wheelchair_walk_percent } else { 100 }
  List.filled(cars, (@walk_ms * percent).ceil_div(100))
}
