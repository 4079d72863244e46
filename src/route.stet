// A timetable of steps. Its claims hold for every route, so no code can plan one that breaks them.
import ./rules { follows, position_before }
import ./step { Call, Move, Position, Step }
import ./tower { Tower }
import ./trip { Trip }

pub type Route {
  pub readonly tower: Tower,
  pub readonly start: Position,
  pub readonly steps: List<Step> = [],
}
  claim every i, step in @steps { follows(@tower, position_before(@start, @steps, i), step) }

  // The car is never over capacity.
  claim @start.load <= @tower.capacity
  claim every step in @steps { step.after.load <= @tower.capacity }

  // Nobody is picked up or dropped off later than first planned, plus the allowance.
  claim every step in @steps { step.at <= step.call.promised + @tower.allowance_ms }

// Returns the route of an empty car that's waiting at the lobby, with its doors closed.
pub fn Route.new(tower: Tower) -> Route {
  Route { tower, start: Position { floor: tower.lobby, opens: tower.door_open_ms, leaves: 0 } }
}

pub fn Route.before(self, index: Size) -> Position {
  require index <= @steps.size

  if index == 0 { @start } else { @steps[index - 1].after }
}

pub fn Route.end(self) -> Position { @before(@steps.size) }

// Adds a step at the end. Returns false, and changes nothing, if that would break a rule.
pub fn Route.push(edit self, call: Call) -> Bool {
  @steps.push(@end().serve(@tower, call) else return false)
  true
}

// Like `push`, for a party that's new, and so is promised whatever time it gets.
pub fn Route.push_new(edit self, trip: Trip, move: Move) -> Bool {
  floor = if move is :board { trip.from } else { trip.to }
  @push(Call { trip, move, promised: @end().ready_at(@tower, floor) })
}
