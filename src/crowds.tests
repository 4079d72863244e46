// Random towers and crowds, checked in two ways that share no code with the planner: by a plain
// search of every allowed place, and by an audit of what the cars went on to do.
import random
import ./bank { Bank }
import ./draws { random_crowd, random_tower, random_walks, room_for }
import ./helpers { advance_each_car }
import ./route { Route }
import ./step { Step }
import ./tower { Tower }
import ./trip { Trip }

// A party gets on or off. It has no deadline if it's the new one. `reaches` is when one that's
// getting on has walked to the car.
data Event { trip: Trip, is_boarding: Bool, deadline: Int? = none, reaches: Int = 0 }

fn Event.floor(self) -> Int {
  if @is_boarding { @trip.from } else { @trip.to }
}

fn heading(trip: Trip) -> Int { (trip.to - trip.from).sign() }

fn event_of(tower: Tower, step: Step) -> Event {
  deadline = step.call.promised + tower.allowance_ms
  trip = step.call.trip
  match step.call.move {
    :board(reaches) => Event { trip, is_boarding: true, deadline, reaches }
    :alight => Event { trip, is_boarding: false, deadline }
  }
}

// The parties that are in a car with these events still to come.
fn riders(events: [Event]) -> List<Trip> {
  var aboard = List<Trip>()
  for event in reverse events {
    if event.is_boarding { leave(edit aboard, event.trip) } else { aboard.push(event.trip) }
  }

  aboard
}

fn leave(edit aboard: List<Trip>, trip: Trip) {
  _ = aboard.remove(aboard.find(trip) else panic("each party gets on, and later off"))
}

fn transfer_time(tower: Tower, trip: Trip) -> Int {
  trip.people * tower.person_ms + trip.wheelchairs * tower.wheelchair_ms
}

// Says whether the riders fit, all go one way, and would be taken that way by a move.
fn may_carry(tower: Tower, aboard: [Trip], from: Int, to: Int) -> Bool {
  aboard.sum(trip => room_for(tower, trip.people, trip.wheelchairs)) <= tower.capacity
    and aboard.all(trip => heading(trip) == heading(aboard[0]))
    and aboard.all(trip => (to - from) * heading(trip) >= 0 and (trip.to - to) * heading(trip) >= 0)
}

data Outcome { cost: Int, times: List<Int> }

// Runs the events from where the route starts. Returns none if that breaks a rule.
fn run(tower: Tower, route: Route, events: [Event]) -> Outcome? {
  var floor: Int = route.start.floor, opens = route.start.opens, leaves = route.start.leaves
  var is_open = route.start.is_open, outcome = Outcome { cost: 0, times: [] }
  for i, event in events {
    if not may_carry(tower, riders(events[i..]), floor, event.floor()) { return none }
    if event.floor() != floor {
      opens = leaves + (event.floor() - floor).abs() * tower.floor_ms + tower.door_open_ms
      is_open = false
    }

    if event.is_boarding and opens < event.reaches { opens = event.reaches }
    if event.deadline is some(deadline) and opens > deadline { return none }
    if not is_open { outcome.cost += tower.stop_penalty_ms }

    // A wait is from the request to getting on, and a ride is from then to getting off.
    so_far = (opens - event.trip.time) * event.trip.people
    outcome.cost += if event.is_boarding { tower.wait_weight * so_far - so_far } else { so_far }
    outcome.times.push(opens)
    floor = event.floor()
    is_open = true
    opens += transfer_time(tower, event.trip)
    leaves = opens + tower.door_hold_ms + tower.door_close_ms
  }

  outcome
}

// At one floor, people get off before others get on, and otherwise in the order that they asked,
// whichever way they're going, unless the new party reaches the car first.
fn is_out_of_turn(first: Event, second: Event) -> Bool {
  if first.floor() != second.floor() { return false }
  if first.is_boarding != second.is_boarding { return first.is_boarding }
  if first.is_boarding and first.reaches < second.reaches { return false }
  first.deadline is none
}

// Says whether a car that drops the party off here goes past the next event, which was on its way.
// It may only do that by going straight from the pickup.
fn passes_next(events: [Event], trip: Trip, dropoff: Size) -> Bool {
  next = events.get(dropoff) else return false
  heading(next.trip) == heading(trip)
    and (next.floor() - events[dropoff - 1].floor()) * heading(trip) >= 0
    and (trip.to - next.floor()) * heading(trip) > 0
}

// Tries every allowed pair of places in every car, and returns the cheapest one's car and wait.
fn plain_choice(bank: Bank, trip: Trip, walks: [Int]) -> (Int, Int) {
  var choices = List<(Int, Int, Int)>()
  for index, car in bank.cars {
    events = car.route.steps.map(step => event_of(bank.tower, step))
    before = run(bank.tower, car.route, events) else panic("the plan keeps the rules")
    reaches = max(bank.clock, trip.time + walks[index])
    for pickup in 0..=events.size {
      // A party can't jump the line even if the car comes back for the one that it passed.
      boarding = Event { trip, is_boarding: true, reaches }
      later = events[pickup..]
      passed = later[..later.find_where(event => event.floor() != trip.from) else later.size]
      if passed.any(event => is_out_of_turn(boarding, event)) { continue }
      for dropoff in pickup..=events.size {
        if dropoff > pickup and passes_next(events, trip, dropoff) { continue }
        var tried = copy events
        tried.insert(dropoff, Event { trip, is_boarding: false })
        tried.insert(pickup, boarding)
        if List.filled_by(tried.size - 1, i => i).any(i => is_out_of_turn(tried[i], tried[i + 1])) {
          continue
        }

        after = run(bank.tower, car.route, tried) else continue
        choices.push((after.cost - before.cost, index, after.times[pickup] - trip.time))
      }
    }
  }

  (_, car, wait) = choices.min_by(choice => choice.0) else panic("a party can always go last")
  (car, wait)
}

// Half of the crowds don't walk, so that their cars stay as crowded as they can be.
fn walks_for(edit rng: random.Rng, tower: Tower, seed: u64) -> List<Int> {
  if seed % 2 == 0 { List.filled(tower.cars, 0) } else { random_walks(edit rng, tower) }
}

test "the search finds what trying every allowed place does" (seed: u64) {
  var rng = random.new(seed)
  var bank = Bank(random_tower(edit rng))
  for trip in random_crowd(edit rng, bank.tower) {
    _ = bank.advance(trip.time)
    walks = walks_for(edit rng, bank.tower, seed)
    expected = plain_choice(bank, trip, walks)
    chosen = bank.assign(trip, walks) else panic("the cars have room")
    expect (chosen.car, chosen.wait) == expected
  }
}

// The steps that one car has done, and what its parties were first planned.
data Journal { done: List<Step> = [], told: List<(Event, Int)> = [] }

fn advance_and_record(edit bank: Bank, edit journals: List<Journal>, time: Int) {
  for car, steps in advance_each_car(edit bank, time) { journals[car].done.extend(steps) }
}

fn audit(tower: Tower, take journal: Journal) {
  var aboard = List<Trip>(), floor: Int = tower.lobby, free_at = 0, door_time = 0
  for step in journal.done {
    event = Event { trip: step.call.trip, is_boarding: step.call.move is :board(_) }
    expect may_carry(tower, aboard, floor, event.floor())
    travel = door_time + (event.floor() - floor).abs() * tower.floor_ms + tower.door_open_ms
    expect step.at >= if event.floor() == floor { free_at } else { free_at + travel }

    promise = journal.told.find((event, step.call.promised)) else panic("a party is extra")
    (_, first_planned) = journal.told.remove(promise)
    expect first_planned <= step.at <= first_planned + tower.allowance_ms

    if event.is_boarding { aboard.push(event.trip) } else { leave(edit aboard, event.trip) }
    floor = event.floor()
    free_at = step.at + transfer_time(tower, event.trip)
    door_time = tower.door_hold_ms + tower.door_close_ms
  }

  expect aboard.is_empty() and journal.told.is_empty()
}

test "what the cars go on to do is possible, and keeps every promise" (seed: u64) {
  var rng = random.new(seed)
  var bank = Bank(random_tower(edit rng)), journals = List.filled(bank.cars.size, Journal {})
  for trip in random_crowd(edit rng, bank.tower) {
    advance_and_record(edit bank, edit journals, trip.time)
    walks = walks_for(edit rng, bank.tower, seed)
    chosen = bank.assign(trip, walks) else panic("the cars have room")
    expect chosen.wait >= walks[chosen.car]

    arrival = bank.cars[chosen.car].route.steps[chosen.dropoff_step].at
    journals[chosen.car].told.push((Event { trip, is_boarding: true }, trip.time + chosen.wait))
    journals[chosen.car].told.push((Event { trip, is_boarding: false }, arrival))
  }

  advance_and_record(edit bank, edit journals, 1_000_000_000_000_000)
  for journal in journals { audit(bank.tower, journal) }
}
