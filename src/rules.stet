// The terms that the claims are written in. They call none of the planning code, so that one slip
// can't change both.
import ./step { Call, Position, Step }
import ./tower { Tower }
import ./trip { Trip, places_of }

pub spec fn floor_of(call: Call) -> Int {
  match call.move {
    :board(_) => call.trip.from
    :alight => call.trip.to
  }
}

pub spec fn load_change(tower: Tower, call: Call) -> Int {
  match call.move {
    :board(_) => places_of(tower, call.trip)
    :alight => -places_of(tower, call.trip)
  }
}

pub spec fn position_before(start: Position, steps: [Step], index: Int) -> Position {
  if 0 < index <= steps.size { steps[index - 1].after } else { start }
}

pub spec fn distance(from: Int, to: Int) -> Int { max(to - from, from - to) }

pub spec fn earliest_time(tower: Tower, before: Position, floor: Int) -> Int {
  if floor == before.floor { return before.opens }
  before.leaves + distance(before.floor, floor) * tower.floor_ms + tower.door_open_ms
}

// The step leaves just enough time for the doors, travel, walking, people and wheelchairs.
pub spec fn is_timed(tower: Tower, before: Position, step: Step) -> Bool {
  trip = step.call.trip
  transfer = trip.people * tower.person_ms + trip.wheelchairs * tower.wheelchair_ms
  ready = earliest_time(tower, before, step.after.floor)
  step.after.floor == floor_of(step.call)
    and step.at == (if step.call.move is :board(reaches) { max(ready, reaches) } else { ready })
    and step.after.is_open
    and step.after.opens == step.at + transfer
    and step.after.leaves == step.after.opens + tower.door_hold_ms + tower.door_close_ms
}

pub spec fn is_counted(tower: Tower, before: Position, step: Step) -> Bool {
  step.after.load == before.load + load_change(tower, step.call)
}

// The car's direction is its latest party's. While anyone is in it, that stays the same, and it
// never moves the other way.
pub spec fn keeps_direction(before: Position, step: Step) -> Bool {
  rise = step.after.floor - before.floor
  step.after.is_going_up == (step.call.trip.from < step.call.trip.to)
    and if before.load > 0 {
      step.after.is_going_up == before.is_going_up
        and (if before.is_going_up { rise >= 0 } else { rise <= 0 })
    }
}

pub spec fn follows(tower: Tower, before: Position, step: Step) -> Bool {
  is_timed(tower, before, step)
    and is_counted(tower, before, step)
    and keeps_direction(before, step)
}

pub spec fn is_new_promise(step: Step, trip: Trip) -> Bool {
  step.call.trip == trip and step.call.promised == step.at
}

// `now` has the calls of `was` in the same order and with the same promises, and just two more. The
// trip's party gets on before `was[pickup]`, and then off before `was[dropoff]`.
pub spec fn adds_trip(was: [Step], now: [Step], trip: Trip, pickup: Int, dropoff: Int) -> Bool {
  0 <= pickup <= dropoff <= was.size
    and now.size == was.size + 2
    and now[pickup].call.move is :board(_)
    and is_new_promise(now[pickup], trip)
    and now[dropoff + 1].call.move is :alight
    and is_new_promise(now[dropoff + 1], trip)
    and (every i in 0..pickup { now[i].call == was[i].call })
    and (every i in pickup..dropoff { now[i + 1].call == was[i].call })
    and (every i in dropoff..was.size { now[i + 2].call == was[i].call })
}

// A party that gets on at `floor` before `was[pickup]` reaches the car strictly before each party
// that it passes at that stop.
spec fn waits_its_turn(was: [Step], pickup: Int, floor: Int, reaches: Int) -> Bool {
  0 <= pickup and every i in pickup..was.size {
    is_at_same_stop = every k in pickup..=i { floor_of(was[k].call) == floor }
    if is_at_same_stop and was[i].call.move is :board(other_reaches) { reaches < other_reaches }
  }
}

// A party gets to a car once it has walked there, or at the clock if its request came too late for
// that.
pub spec fn reaches_car_at(time: Int, walk: Int, clock: Int) -> Int { max(time + walk, clock) }

// The new party at `now[pickup]` gets to the car at `reaches`, and waits its turn among `was`.
pub spec fn joins_line(was: [Step], now: [Step], pickup: Int, reaches: Int) -> Bool {
  now.get(pickup) is some(step)
    and step.call.move is :board(planned)
    and planned == reaches
    and waits_its_turn(was, pickup, step.call.trip.from, reaches)
}

// Either the doors have to open before anyone can pass, or they have to close before it can move.
pub spec fn allows_for_doors(tower: Tower, position: Position) -> Bool {
  if position.is_open {
    position.opens + tower.door_close_ms <= position.leaves
  } else {
    position.opens == position.leaves + tower.door_open_ms
  }
}

// A car that takes no step can get from `before` to `after`.
pub spec fn can_reach(tower: Tower, before: Position, after: Position) -> Bool {
  floors = distance(before.floor, after.floor)
  after.load == before.load
    and after.leaves >= before.leaves + floors * tower.floor_ms
    and after.opens >= before.opens
    and if after.is_open { before.is_open and floors == 0 }
}

// A car makes for its next step. With none, it returns to the lobby unless it's set to stay.
spec fn next_floor(tower: Tower, position: Position, steps: [Step]) -> Int {
  if steps.size > 0 { return floor_of(steps[0].call) }
  if tower.stay_when_idle { position.floor } else { tower.lobby }
}

// A car leaves `before` for its next floor as soon as it can. `after` is the first floor on the way
// that it hasn't passed by `now`, or that floor if it's there. But if its doors are open and it has
// a step left at this stop, they stay open.
pub spec fn is_on_its_way(
  tower: Tower,
  before: Position,
  remaining: [Step],
  now: Int,
  after: Position,
) -> Bool {
  goal = next_floor(tower, before, remaining)
  if before.is_open and remaining.size > 0 and goal == before.floor {
    return after.is_open
      and after.floor == goal
      and after.opens == max(before.opens, now)
      and after.leaves == max(before.leaves, now + tower.door_close_ms)
  }

  floors = distance(before.floor, after.floor)
  passes = before.leaves + floors * tower.floor_ms
  floors + distance(after.floor, goal) == distance(before.floor, goal)
    and (floors == 0 or passes - tower.floor_ms < now)
    and (after.floor == goal or passes >= now)
    and after.leaves == max(passes, now)
}

// How many places are taken in a car that has just these steps left: those of all who are to get
// off, apart from those who have yet to get on.
pub spec fn places_taken(tower: Tower, remaining: [Step]) -> Int {
  -remaining.sum(step => load_change(tower, step.call))
}

pub spec fn people_getting_on(call: Call) -> Int {
  if call.move is :board(_) { call.trip.people } else { 0 }
}

pub spec fn people_picked_up(steps: [Step]) -> Int {
  steps.sum(step => people_getting_on(step.call))
}

pub proof fn adds_its_people(was: [Step], now: [Step], trip: Trip, pickup: Int, dropoff: Int) {
  require adds_trip(was, now, trip, pickup, dropoff)
  claim people_picked_up(now) == people_picked_up(was) + trip.people

  others = now.without(dropoff + 1).without(pickup)
  prove people_picked_up(others) == people_picked_up(was)
}
