import ./helpers { party, small }

fn Route.times(self) -> List<Int> { @steps.map(step => step.at) }

test "a step leaves time for travel, doors and people" {
  var route = Route(small)
  trip = party(2, 7, people: 3)
  expect route.push_new(trip, :board) and route.push_new(trip, :alight)
  expect route.times() == [2000 + 200, 2200 + 30 + 500 + 300 + 5000 + 200]
}

test "parties at one floor share the doors, and a wheelchair takes longer both on and off" {
  var route = Route(small)
  first = Trip { ..party(0, 1, people: 2), wheelchairs: 1 }
  expect route.push_new(first, :board) and route.push_new(party(0, 1), :board)
  expect route.push_new(first, :alight) and route.push_new(party(0, 1), :alight)
  expect route.times() == [200, 4220, 6230, 10_250]
}

test "a car can be filled, but not overfilled" {
  var route = Route(small)
  expect route.push_new(party(0, 5, people: 3), :board)
  expect not route.push_new(party(0, 5, people: 2), :board)
  expect route.push_new(party(0, 5), :board)
  expect route.end().load == 4
}

test "a party can be late by the allowance, and no more" {
  var route = Route(small)
  expect not route.push(Call { trip: party(9, 0), move: :board, promised: 4199 })
  expect route.push(Call { trip: party(9, 0), move: :board, promised: 4200 })
}

test "a car only turns around when it's empty" {
  var route = Route(small)
  expect route.push_new(party(3, 8), :board)
  expect not route.push_new(party(2, 8), :board)
  expect not route.push_new(party(5, 4), :board)
  expect route.push_new(party(3, 8), :alight)
  expect route.push_new(party(5, 4), :board)
  expect not route.push_new(party(6, 4), :board)
}

// One person goes from the lobby to floor 10.
fn route_to_ten(tower: Tower = small) -> Route {
  Route(tower).with_trip(party(0, 10), 0, 0) else panic("an empty car takes anyone")
}

test "a trip that's put in the middle delays the later steps, and keeps their promises" {
  route = route_to_ten().with_trip(party(0, 5), 1, 1) else panic("it's within the allowance")
  expect route.times() == [200, 210, 6220, 12_230]
  expect route.steps.map(step => step.call.promised) == [200, 210, 6220, 11_210]
}

test "delays add up against the allowance" {
  // Each new stop costs the first rider 1020 ms.
  var route = route_to_ten(Tower { ..small, allowance_ms: 2039 })
  route = route.with_trip(party(0, 5), 1, 1) else panic("it's within the allowance")
  expect route.with_trip(party(0, 7), 2, 3) is none
  expect route.with_trip(party(0, 5), 2, 3) is not none
}

test "a trip can't overfill the car at a later stop" {
  route = Route(small).with_trip(party(5, 9, people: 4), 0, 0) else panic("they fit")
  expect route.with_trip(party(0, 7), 0, 1) is none
  expect route.with_trip(party(0, 5), 0, 0) is not none
}

// Returns when a party that asks at `now` would get on, if it went first.
fn pickup_time(take route: Route, floor: Int, now: Int) -> Int {
  _ = route.advance(now)
  route.start.ready_at(route.tower, floor)
}

test "steps leave the route as they begin, and the rest keep their times" {
  var route = route_to_ten()
  expect route.advance(0).is_empty()
  expect route.advance(1).size == 1
  for now in 1..=11_010 by 101 {
    expect route.advance(now).is_empty() and route.times() == [11_210]
  }

  expect route.advance(11_011).size == 1 and route.steps.is_empty()
}

test "a party walks in while the doors are held, and has them reopened while they close" {
  // The doors are held from 210 to 710, and have closed by 1010.
  expect pickup_time(route_to_ten(), 0, now: 100) == 210
  expect pickup_time(route_to_ten(), 0, now: 710) == 710
  expect pickup_time(route_to_ten(), 0, now: 711) == 1210
  expect pickup_time(route_to_ten(), 0, now: 1010) == 1210
}

test "a moving car can stop at a floor until it has passed it" {
  expect pickup_time(route_to_ten(), 3, now: 4010) == 4210
  expect pickup_time(route_to_ten(), 3, now: 4011) == 6210
}

test "an idle car returns to the lobby, unless it's set to stay" {
  // It's free to leave floor 10 at 12,020.
  expect pickup_time(route_to_ten(), 0, now: 15_000) == 22_220
  expect pickup_time(route_to_ten(), 0, now: 60_000) == 60_200
  expect pickup_time(route_to_ten(Tower { ..small, stay_when_idle: true }), 0, now: 60_000)
    == 70_200
}
