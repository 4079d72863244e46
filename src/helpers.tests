import ./bank { Bank }
import ./step { Step }
import ./tower { Floor, People, Tower }
import ./trip { Time, Trip }
import ./walking { WalkFlags, Walking }

// Round numbers, so that the tests' times can be worked out by hand.
pub const small = Tower {
  capacity: 4,
  wheelchair_places: 2,
  floor_ms: 1000,
  door_open_ms: 200,
  door_hold_ms: 500,
  door_close_ms: 300,
  person_ms: 10,
  wheelchair_ms: 4000,
  allowance_ms: 5000,
}

// What a server has if it's given no flags for walks.
pub fn no_walking() -> Walking {
  WalkFlags {}.to_walking(cars: 1) catch _ { panic("there's no keypad to be wrong") }
}

pub fn party(from: Floor, to: Floor, people: People = 1, time: Time = 0) -> Trip {
  Trip { time, from, to, people }
}

// Moves the bank on to `time`, and returns the steps that left each car's plan. It doesn't use what
// `Bank.advance` returns, which doesn't say whose steps they were. The server's report is also made
// from that list, so a check that used it would share any mistake in it.
pub fn advance_each_car(edit bank: Bank, time: Time) -> List<List<Step>> {
  var plans = bank.cars.map(car => copy car.route.steps)
  _ = bank.advance(time)
  for i, car in bank.cars { plans[i].truncate(plans[i].size - car.route.steps.size) }

  plans
}
