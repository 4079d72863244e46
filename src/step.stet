// A plan is made of steps, in each of which one party gets on or off. Steps that follow each other
// at the same floor are one stop, and share its doors' opening and closing.
import ./rules { allows_for_doors, earliest_time }
import ./tower { Floor, Tower }
import ./trip { Trip }

// `reaches` is when the party has walked to the car. Getting off needs no walk.
pub type Move = board(reaches: Int) | alight

// What a car owes a party. `promised` is the time that was first planned, and never changes.
pub data Call { trip: Trip, move: Move, promised: Int }

// Where a car is, and when it's free.
pub data Position {
  floor: Floor,
  opens: Int,                // the earliest that someone can get on or off here
  leaves: Int,               // the earliest that it can move, with its doors closed
  is_open: Bool = false,     // whether its doors are open, and not yet closing
  load: Int = 0,             // how many of its places are taken
  is_going_up: Bool = true,  // which way its riders are going, if there are any
}

// `at` is when the party starts to get on or off.
pub data Step { call: Call, at: Int, after: Position }

pub fn Call.floor(self) -> Floor {
  if @move is :board(_) { @trip.from } else { @trip.to }
}

// Returns when the party starts to get on or off a car that's ready for it at `ready`.
pub fn Move.starts_at(self, ready: Int) -> Int {
  match self {
    :board(reaches) => max(ready, reaches)
    :alight => ready
  }
}

// Returns the earliest time that the car can be at `floor` with its doors open.
pub fn Position.ready_at(self, tower: Tower, floor: Floor) -> Int {
  if floor == @floor { return @opens }
  @leaves + (floor - @floor).abs() * tower.floor_ms + tower.door_open_ms
}

// A car with people in it only goes their way, and only takes on people who go that way too.
fn Position.would_turn_riders(self, call: Call) -> Bool {
  is_behind = if @is_going_up { call.floor() < @floor } else { call.floor() > @floor }
  @load > 0 and (is_behind or call.trip.is_up() != @is_going_up)
}

// Returns the step that serves `call` next, or none if that would break a rule.
pub fn Position.serve(self, tower: Tower, call: Call) -> Step? {
  trip = call.trip
  at = call.move.starts_at(@ready_at(tower, call.floor()))
  places = trip.places(tower)
  load = if call.move is :board(_) { @load + places } else { @load - places }
  if load > tower.capacity { return none }
  if at > call.promised + tower.allowance_ms { return none }
  if @would_turn_riders(call) { return none }

  opens = at + trip.people * tower.person_ms + trip.wheelchairs * tower.wheelchair_ms
  leaves = opens + tower.door_hold_ms + tower.door_close_ms
  after = Position {
    floor: call.floor(),
    opens,
    leaves,
    is_open: true,
    load,
    is_going_up: trip.is_up(),
  }

  Step { call, at, after }
}

// Returns the position of a car whose open doors are kept from closing until `now`.
pub fn Position.held_until(self, tower: Tower, now: Int) -> Position {
  Position { ..self, leaves: max(@leaves, now + tower.door_close_ms) }
}

// Returns the position at `now` of a car that's making for `goal` with no step on the way. One
// that's between floors counts as being at the next, where it can still be stopped.
pub fn Position.moved_on(self, tower: Tower, goal: Floor, now: Int) -> Position {
  // If it isn't yet due at its goal, it still gets there at the same time.
  claim if allows_for_doors(tower, self)
      and earliest_time(tower, self, goal) - tower.door_open_ms >= now {
    earliest_time(tower, result, goal) == earliest_time(tower, self, goal)
  }

  are_doors_closing = now > @leaves - tower.door_close_ms
  if not are_doors_closing { return Position { ..self, opens: max(@opens, now) } }

  floors = min(max(now - @leaves, 0).ceil_div(tower.floor_ms), (goal - @floor).abs())
  leaves = max(@leaves + floors * tower.floor_ms, now)
  floor = if goal > @floor { @floor + floors } else { @floor - floors }
  Position { ..self, floor, opens: leaves + tower.door_open_ms, leaves, is_open: false }
}
