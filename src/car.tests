import ./helpers { party, small }

const roomy = Tower { ..small, capacity: 16 }

// Adds each trip where it's cheapest. It comes with the time when its party reaches the car.
fn car_with_walkers(walkers: [(Trip, Int)], tower: Tower) -> Car {
  var car = Car(tower)
  for (trip, reaches) in walkers {
    car = (car.best_offer(trip, reaches) else panic("the car has room")).car
  }

  car
}

// These parties are all at the car from the start.
fn car_with(trips: [Trip], tower: Tower = small) -> Car {
  car_with_walkers(trips.map(trip => (trip, 0)), tower)
}

// Lists each step's floor, and how many people get on or off there.
fn Car.plan(self) -> Text {
  @route.steps
    .map(step => {
      "{step.after.floor}{if step.call.move is :board(_) { "+" } else { "-" }}{step.call.trip.people}"
    })
    .join(" ")
}

expect car_with([party(0, 9), party(0, 9, people: 2)]).plan() == "0+1 0+2 9-1 9-2"
expect car_with([party(0, 9), party(3, 6, people: 2)]).plan() == "0+1 3+2 6-2 9-1"
expect car_with([party(9, 0), party(4, 0, people: 2)]).plan() == "9+1 4+2 0-1 0-2"

test "a party that doesn't fit waits for the next round trip" {
  expect car_with([party(0, 9, people: 3), party(0, 9, people: 2)]).plan() == "0+3 9-3 0+2 9-2"
}

test "a party that would delay a rider too much waits until that rider is off" {
  trips = [party(0, 9), Trip { ..party(3, 6, people: 2), wheelchairs: 1 }]
  expect car_with(trips).plan() == "0+1 9-1 3+2 6-2"
  expect car_with(trips, Tower { ..small, allowance_ms: 20_000 }).plan() == "0+1 3+2 6-2 9-1"
}

test "a larger party doesn't jump the line at its floor" {
  tower = Tower { ..small, allowance_ms: 60_000 }
  expect car_with([party(0, 9), party(0, 1, people: 4)], tower).plan() == "0+1 9-1 0+4 1-4"
}

test "a car passes someone who's going the other way, and comes back" {
  expect car_with([party(5, 0), party(0, 6, people: 2)]).plan() == "0+2 6-2 5+1 0-1"
}

test "people get off before others get on" {
  expect car_with([party(5, 9, people: 2), party(0, 5)]).plan() == "0+1 5-1 5+2 9-2"
  expect car_with([party(0, 5), party(5, 9, people: 2)]).plan() == "0+1 5-1 5+2 9-2"
}

test "an offer costs the party's time, its stops and the delay to others" {
  expect Car(small).best_offer(party(0, 9, time: 100), reaches: 0)?.cost == 10_110 + 2 * 10_000
  expect car_with([party(0, 9)]).best_offer(party(0, 9), reaches: 0)?.cost == 10_230 + 10
  expect car_with([party(0, 9)]).best_offer(party(0, 5), reaches: 0)?.cost == 6220 + 1020 + 10_000
  expect Car(Tower { ..small, wait_weight: 3 }).best_offer(party(2, 3), reaches: 0)?.cost
    == 3 * 2200 + 2010 + 2 * 10_000
}

test "a party only goes ahead if it reaches the car strictly first, and still gets off in turn" {
  (one, two) = (party(0, 9), party(0, 9, people: 2))
  expect car_with_walkers([(one, 3000), (two, 2999)], roomy).plan() == "0+2 0+1 9-1 9-2"
  expect car_with_walkers([(one, 3000), (two, 3000)], roomy).plan() == "0+1 0+2 9-1 9-2"
}

test "a party doesn't pass one who's there before it, to get ahead of one who isn't" {
  car = car_with_walkers([(party(0, 9), 3000)], roomy)
  route = car.route.with_trip(party(0, 9, people: 2), 1, 2, reaches: 1000) else panic("it fits")
  expect not would_jump_line(route.steps, party(0, 9), reaches: 999)
  expect would_jump_line(route.steps, party(0, 9), reaches: 1000)
}

test "a party that's going the other way only goes ahead if it reaches the car strictly first" {
  (reaches, plan) = each((999, "5+2 6-2 5+1 0-1"), (1000, "5+1 0-1 5+2 6-2"))
  car = car_with_walkers([(party(5, 0), 1000)], roomy)
  expect car.best_offer(party(5, 6, people: 2), reaches)?.car.plan() == plan
}

test "a party may be picked up at an earlier stop on the floor where another is waiting" {
  expect car_with([party(0, 9), party(5, 0), party(5, 6, people: 2)]).plan()
    == "0+1 5+2 6-2 9-1 5+1 0-1"
}

test "a car makes another trip while a party has a long walk" {
  car = car_with_walkers([(party(0, 9), 60_000), (party(0, 9, people: 2), 0)], roomy)
  expect car.plan() == "0+2 9-2 0+1 9-1"
}
