// A timetable of steps. Its claims hold for every route, so no code can plan one that breaks them.
import ./rules { adds_trip, allows_for_doors, can_reach, follows, is_on_its_way, position_before }
import ./step { Call, Move, Position, Step }
import ./tower { Tower }
import ./trip { Trip, places_of }

pub type Route {
  pub readonly tower: Tower,
  pub readonly start: Position,
  pub readonly steps: List<Step> = [],
}
  claim allows_for_doors(@tower, @start)
  claim every i, step in @steps { follows(@tower, position_before(@start, @steps, i), step) }

  // The car is never over capacity.
  claim @start.load <= @tower.capacity
  claim every step in @steps { step.after.load <= @tower.capacity }

  // Nobody is picked up or dropped off later than first planned, plus the allowance.
  claim every step in @steps { step.at <= step.call.promised + @tower.allowance_ms }

  // Nobody gets on before they've reached the car.
  claim every step in @steps {
    if step.call.move is :board(reaches) { step.at >= reaches }
  }

// Returns the route of an empty car that's waiting at the lobby, with its doors closed.
pub fn Route.new(tower: Tower) -> Route {
  Route { tower, start: Position { floor: tower.lobby, opens: tower.door_open_ms, leaves: 0 } }
}

pub fn Route.before(self, index: Size) -> Position {
  require index <= @steps.size

  if index == 0 { @start } else { @steps[index - 1].after }
}

pub fn Route.end(self) -> Position { @before(@steps.size) }

// Adds a step at the end. Returns false, and changes nothing, if that would break a rule.
fn Route.push(edit self, call: Call) -> Bool {
  @steps.push(@end().serve(@tower, call) else return false)
  true
}

// Like `push`, for a party that's new, and so is promised whatever time it gets.
fn Route.push_new(edit self, trip: Trip, move: Move) -> Bool {
  floor = if move is :board(_) { trip.from } else { trip.to }
  @push(Call { trip, move, promised: move.starts_at(@end().ready_at(@tower, floor)) })
}

// Returns this route with the trip's party getting on before the step at `pickup`, and off before
// the one at `dropoff`. It gets to the car at `reaches`. Returns none if that would break a rule.
pub fn Route.with_trip(self, trip: Trip, pickup: Size, dropoff: Size, reaches: Int) -> Route? {
  require pickup <= dropoff <= @steps.size
  claim if result is some(route) {
    adds_trip(@steps, route.steps, trip, pickup, dropoff)
      and route.steps[pickup].call.move == :board(reaches)
      and (route.tower, route.start) == (@tower, @start)
      and route.end().load == @end().load
  }

  // A party that fits in an empty car can always go last.
  claim if pickup == @steps.size
      and @end().load == 0
      and places_of(@tower, trip) <= @tower.capacity {
    result is not none
  }

  // Most tries fail early, so the steps before the pickup are only copied at the end.
  var rest = Route { tower: @tower, start: @before(pickup) }
  if not rest.push_new(trip, :board(reaches)) { return none }
  for i in pickup..dropoff {
    invariant rest.steps.size == i - pickup + 1
      and rest.end().load == @before(i).load + places_of(@tower, trip)
    invariant every k in pickup..i { rest.steps[k - pickup + 1].call == @steps[k].call }

    if not rest.push(@steps[i].call) { return none }
  }

  if not rest.push_new(trip, :alight) { return none }
  for i in dropoff..@steps.size {
    invariant rest.steps.size == i - pickup + 2 and rest.end().load == @before(i).load
    invariant rules.is_new_promise(rest.steps[0], trip)
    invariant every k in dropoff..i { rest.steps[k - pickup + 2].call == @steps[k].call }

    if not rest.push(@steps[i].call) { return none }
  }

  Route { tower: @tower, start: @start, steps: @steps[..pickup] + rest.steps }
}

// Moves the car on to `now`, and returns the steps that it has begun, which leave the route. A step
// has begun, and can't be put off, once the doors would have had to start opening for it.
pub fn Route.advance(edit self, now: Int) -> List<Step> {
  // No step is lost or changes its time.
  claim result + @steps == old @steps
  claim every step in result { step.at - @tower.door_open_ms < now }
  claim can_reach(@tower, position_before(old @start, old @steps, result.size), @start)
  claim @tower == old @tower and @end().load == (old self).end().load

  // The car is as far on as it has had time to get, and no farther.
  spec last = position_before(old @start, old @steps, result.size)
  claim is_on_its_way(@tower, last, @steps, now, @start)

  // Nothing can be planned in the past.
  claim @start.opens >= now and @start.leaves >= now

  count = @steps.find_where(step => step.at - @tower.door_open_ms >= now) else @steps.size
  var position = @before(count)
  idle_floor = if @tower.stay_when_idle { position.floor } else { @tower.lobby }
  goal = @steps.get(count)?.after.floor else idle_floor
  is_awaiting_party = count < @steps.size and goal == position.floor
  if is_awaiting_party and position.is_open { position = position.held_until(@tower, now) }

  begun = copy @steps[..count]
  @steps.remove_range(0, count)
  @start = position.moved_on(@tower, goal, now)
  begun
}

pub proof fn plans_nothing_before(route: Route, time: Int, index: Size) {
  require route.start.opens >= time and route.start.leaves >= time and index < route.steps.size
  claim route.steps[index].at >= time

  if index > 0 { plans_nothing_before(route, time, index - 1) }
}
