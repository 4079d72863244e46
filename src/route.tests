import ./helpers { party, small }

fn Route.times(self) -> List<Int> { @steps.map(step => step.at) }

test "a step leaves time for travel, doors and people" {
  var route = Route(small)
  trip = party(2, 7, people: 3)
  expect route.push_new(trip, :board) and route.push_new(trip, :alight)
  expect route.times() == [2000 + 200, 2200 + 30 + 500 + 300 + 5000 + 200]
}

test "parties at one floor share the doors, and a wheelchair takes longer both on and off" {
  var route = Route(small)
  first = Trip { ..party(0, 1, people: 2), wheelchairs: 1 }
  expect route.push_new(first, :board) and route.push_new(party(0, 1), :board)
  expect route.push_new(first, :alight) and route.push_new(party(0, 1), :alight)
  expect route.times() == [200, 4220, 6230, 10_250]
}

test "a car can be filled, but not overfilled" {
  var route = Route(small)
  expect route.push_new(party(0, 5, people: 3), :board)
  expect not route.push_new(party(0, 5, people: 2), :board)
  expect route.push_new(party(0, 5), :board)
  expect route.end().load == 4
}

test "a party can be late by the allowance, and no more" {
  var route = Route(small)
  expect not route.push(Call { trip: party(9, 0), move: :board, promised: 4199 })
  expect route.push(Call { trip: party(9, 0), move: :board, promised: 4200 })
}

test "a car only turns around when it's empty" {
  var route = Route(small)
  expect route.push_new(party(3, 8), :board)
  expect not route.push_new(party(2, 8), :board)
  expect not route.push_new(party(5, 4), :board)
  expect route.push_new(party(3, 8), :alight)
  expect route.push_new(party(5, 4), :board)
  expect not route.push_new(party(6, 4), :board)
}
