import ./helpers { party, small }

// Returns the car and the wait that each trip is given.
fn dispatch(trips: [Trip], tower: Tower = Tower { ..small, cars: 2 }) -> List<(Int, Int)> {
  var bank = Bank(tower), answers = List<(Int, Int)>()
  for trip in trips {
    _ = bank.advance(trip.time)
    chosen = bank.assign(trip, List.filled(tower.cars, 0)) else panic("the cars have room")
    answers.push((chosen.car, chosen.wait))
  }

  answers
}

test "riders are grouped by destination" {
  trips = [party(0, 9), party(0, 9), party(0, 4), party(0, 4), party(0, 9)]
  tower = Tower { ..small, cars: 2, door_hold_ms: 3000, stop_penalty_ms: 5000 }
  expect dispatch(trips, tower).map(answer => answer.0) == [0, 0, 1, 1, 0]
}

test "a full car leaves the next party to another" {
  expect dispatch([party(0, 9, people: 4), party(0, 9)]) == [(0, 200), (1, 200)]
}

test "a car that has left is no use until it's back" {
  trips = [party(0, 9), party(0, 9, time: 5000), party(0, 9, time: 7000)]
  expect dispatch(trips) == [(0, 200), (1, 200), (0, 13_220)]
}

test "a request that comes late is planned from the clock, and has been waiting since its time" {
  expect dispatch([party(0, 9, time: 60_000), party(0, 9, time: 1000)]) == [(0, 200), (0, 59_210)]
}

test "the last time there is can be followed by the first" {
  tower = Tower { ..small, capacity: 200, wait_weight: 100 }
  last = 1_000_000_000_000_000
  trips = [party(0, 9, people: 200, time: last), party(0, 9, people: 200)]
  expect dispatch(trips, tower) == [(0, 200), (1, last + 200)]
}
