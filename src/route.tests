import ./helpers { party, small }

fn Route.times(self) -> List<Int> { @steps.map(step => step.at) }

test "a step leaves time for travel, doors and people" {
  var route = Route(small)
  trip = party(2, 7, people: 3)
  expect route.push_new(trip, :board(reaches: 0)) and route.push_new(trip, :alight)
  expect route.times() == [2000 + 200, 2200 + 30 + 500 + 300 + 5000 + 200]
}

test "parties at one floor share the doors, and a wheelchair takes longer both on and off" {
  var route = Route(small)
  first = Trip { ..party(0, 1, people: 2), wheelchairs: 1 }
  expect route.push_new(first, :board(reaches: 0))
    and route.push_new(party(0, 1), :board(reaches: 0))
  expect route.push_new(first, :alight) and route.push_new(party(0, 1), :alight)
  expect route.times() == [200, 4220, 6230, 10_250]
}

test "a car can be filled, but not overfilled" {
  var route = Route(small)
  expect route.push_new(party(0, 5, people: 3), :board(reaches: 0))
  expect not route.push_new(party(0, 5, people: 2), :board(reaches: 0))
  expect route.push_new(party(0, 5), :board(reaches: 0))
  expect route.end().load == 4
}

test "a party can be late by the allowance, and no more" {
  var route = Route(small)
  expect not route.push(Call { trip: party(9, 0), move: :board(reaches: 0), promised: 4199 })
  expect route.push(Call { trip: party(9, 0), move: :board(reaches: 0), promised: 4200 })
}

test "a car only turns around when it's empty" {
  var route = Route(small)
  expect route.push_new(party(3, 8), :board(reaches: 0))
  expect not route.push_new(party(2, 8), :board(reaches: 0))
  expect not route.push_new(party(5, 4), :board(reaches: 0))
  expect route.push_new(party(3, 8), :alight)
  expect route.push_new(party(5, 4), :board(reaches: 0))
  expect not route.push_new(party(6, 4), :board(reaches: 0))
}

// One person goes from the lobby to floor 10.
fn route_to_ten(tower: Tower = small) -> Route {
  Route(tower).with_trip(party(0, 10), 0, 0, reaches: 0) else panic("an empty car takes anyone")
}

test "a trip that's put in the middle delays the later steps, and keeps their promises" {
  route =
    route_to_ten().with_trip(party(0, 5), 1, 1, reaches: 0) else panic("it's within the allowance")
  expect route.times() == [200, 210, 6220, 12_230]
  expect route.steps.map(step => step.call.promised) == [200, 210, 6220, 11_210]
}

test "delays add up against the allowance" {
  // Each new stop costs the first rider 1020 ms.
  var route = route_to_ten(Tower { ..small, allowance_ms: 2039 })
  route = route.with_trip(party(0, 5), 1, 1, reaches: 0) else panic("it's within the allowance")
  expect route.with_trip(party(0, 7), 2, 3, reaches: 0) is none
  expect route.with_trip(party(0, 5), 2, 3, reaches: 0) is not none
}

test "a trip can't overfill the car at a later stop" {
  route = Route(small).with_trip(party(5, 9, people: 4), 0, 0, reaches: 0) else panic("they fit")
  expect route.with_trip(party(0, 7), 0, 1, reaches: 0) is none
  expect route.with_trip(party(0, 5), 0, 0, reaches: 0) is not none
}

// Returns when a party that asks at `now` would get on, if it went first.
fn pickup_time(take route: Route, floor: Int, now: Int) -> Int {
  _ = route.advance(now)
  route.start.ready_at(route.tower, floor)
}

test "steps leave the route as they begin, and the rest keep their times" {
  var route = route_to_ten()
  expect route.advance(0).is_empty()
  expect route.advance(1).size == 1
  for now in 1..=11_010 by 101 {
    expect route.advance(now).is_empty() and route.times() == [11_210]
  }

  expect route.advance(11_011).size == 1 and route.steps.is_empty()
}

test "a party walks in while the doors are held, and has them reopened while they close" {
  // The doors are held from 210 to 710, and have closed by 1010.
  expect pickup_time(route_to_ten(), 0, now: 100) == 210
  expect pickup_time(route_to_ten(), 0, now: 710) == 710
  expect pickup_time(route_to_ten(), 0, now: 711) == 1210
  expect pickup_time(route_to_ten(), 0, now: 1010) == 1210
}

test "a moving car can stop at a floor until it has passed it" {
  expect pickup_time(route_to_ten(), 3, now: 4010) == 4210
  expect pickup_time(route_to_ten(), 3, now: 4011) == 6210
}

test "an idle car returns to the lobby, unless it's set to stay" {
  // It's free to leave floor 10 at 12,020.
  expect pickup_time(route_to_ten(), 0, now: 15_000) == 22_220
  expect pickup_time(route_to_ten(), 0, now: 60_000) == 60_200
  expect pickup_time(route_to_ten(Tower { ..small, stay_when_idle: true }), 0, now: 60_000)
    == 70_200
}

// The party for floor 10 gets on at 200, and then the car waits for one that reaches it at 4000.
fn route_held_open() -> Route {
  route_to_ten().with_trip(party(0, 10), 1, 2, reaches: 4000) else panic("it's in the allowance")
}

// An empty car waits at `floor` for a party that reaches it at 9000.
fn route_waiting_at(floor: Int) -> Route {
  Route(small).with_trip(party(floor, 10), 0, 0, reaches: 9000) else panic("it's empty")
}

test "waiting for a party delays the others, and counts against their allowance" {
  expect route_held_open().times() == [200, 4000, 15_010, 15_020]
  expect route_to_ten().with_trip(party(0, 10), 1, 2, reaches: 5200) is not none
  expect route_to_ten().with_trip(party(0, 10), 1, 2, reaches: 5201) is none
}

test "open doors stay open for a party that's walking" {
  expect pickup_time(route_held_open(), 0, now: 711) == 711
  expect pickup_time(route_held_open(), 0, now: 3800) == 3800
}

test "a held car that's sent elsewhere closes its doors after their hold, and not in the past" {
  expect pickup_time(route_held_open(), 1, now: 300) == 710 + 300 + 1000 + 200
  expect pickup_time(route_held_open(), 1, now: 3000) == 3000 + 300 + 1000 + 200
}

test "a car that's early waits at the party's floor, with its doors closed" {
  floor = each(0, 3)
  expect route_waiting_at(floor).times()[0] == 9000
  expect pickup_time(route_waiting_at(floor), floor, now: 5000) == 5200
  expect pickup_time(route_waiting_at(floor), floor + 1, now: 5000) == 6200
}

test "doors that are closing aren't held for a party that's walking" {
  var route = route_to_ten()
  _ = route.advance(711)
  route = route.with_trip(party(0, 10), 0, 1, reaches: 4000) else panic("it's in the allowance")
  expect pickup_time(route, 0, now: 2000) == 2200
}
