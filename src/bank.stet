// All the cars, and the clock that the requests' times move.
import ./car { Car, Offer, is_offer_of }
import ./route
import ./rules {
  adds_trip, can_reach, is_on_its_way, joins_line, people_picked_up, position_before,
  reaches_car_at,
}
import ./step { Step }
import ./tower { Tower }
import ./trip { Time, Trip }

pub type Bank {
  pub readonly tower: Tower,
  pub readonly clock: Time,
  pub readonly cars: List<Car>,
  pub readonly has_started: Bool = false,  // whether any trip has been given a car
}
  claim @cars.size == @tower.cars
  claim every car in @cars { car.route.tower == @tower }
  claim every car in @cars {
    car.route.start.opens >= @clock and car.route.start.leaves >= @clock
  }

pub fn Bank.new(tower: Tower) -> Bank {
  Bank { tower, clock: 0, cars: List.filled(tower.cars, Car(tower)) }
}

// A recording may start at any time, so there's nothing to measure from before its first trip.
pub fn Bank.is_too_far_ahead(self, time: Time) -> Bool {
  @has_started and time - @clock > @tower.longest_gap_ms
}

pub fn Bank.is_too_far_behind(self, time: Time) -> Bool { @clock - time > @tower.longest_lag_ms }

// The first `done` steps of `was` were due by `clock`, and `now` starts where the car has got to
// since the last of them.
pub spec fn has_done(was: Car, now: Car, done: Int, clock: Int) -> Bool {
  tower = was.route.tower
  steps = was.route.steps
  last = position_before(was.route.start, steps, done)
  0 <= done <= steps.size
    and (every i in 0..done { steps[i].at - tower.door_open_ms < clock })
    and can_reach(tower, last, now.route.start)
    and is_on_its_way(tower, last, steps[done..], clock, now.route.start)
}

// `now` is what's left of `was` once some steps that were due by `clock` have been done.
pub spec fn only_loses_due_steps(was: Car, now: Car, clock: Int) -> Bool {
  done = was.route.steps.size - now.route.steps.size
  has_done(was, now, done, clock) and now.route.steps == was.route.steps[done..]
}

pub spec fn people_waiting(cars: [Car]) -> Int {
  cars.sum(car => people_picked_up(car.route.steps))
}

// Moves every car on to `time`, unless the clock is already past it. Returns the steps that they
// did on the way.
pub fn Bank.advance(edit self, time: Time) -> List<Step> {
  claim @tower == old @tower and @clock == max(old @clock, time)
  claim @has_started == old @has_started
  claim every i, car in @cars { only_loses_due_steps((old @cars)[i], car, @clock) }
  claim people_picked_up(result) + people_waiting(@cars) == people_waiting(old @cars)

  @clock = max(@clock, time)
  var done = List<Step>()
  for i in 0..@cars.size {
    // The cars before `i` have reached the clock, and the rest haven't been touched.
    invariant @cars.size == (old @cars).size and every k in 0..@cars.size {
      if k < i {
        only_loses_due_steps((old @cars)[k], @cars[k], @clock)
          and @cars[k].route.tower == @tower
          and @cars[k].route.start.opens >= @clock
          and @cars[k].route.start.leaves >= @clock
      } else {
        @cars[k] == (old @cars)[k]
      }
    }

    invariant people_picked_up(done) + people_waiting(@cars) == people_waiting(old @cars)

    done.append(@cars[i].advance(@clock))
  }

  done
}

// `pickup_step` and `dropoff_step` are the indexes of the party's steps in the car's new plan.
pub data Assignment { car: Size, wait: Int, pickup_step: Size, dropoff_step: Size }

// Adds the trip to the car where it costs least, or the first of those that tie. Returns none if
// every car's plan is full. `walks` has the party's walk to each car.
pub fn Bank.assign(edit self, trip: Trip, walks: [Int]) -> Assignment? {
  require trip.places(@tower) <= @tower.capacity and trip.time <= @clock
  require walks.size == @cars.size
  claim @tower == old @tower and @clock == old @clock
  claim @has_started == (old @has_started or result is not none)
  claim (result is none) == every each in old @cars { each.is_full() }
  claim if result is some(chosen) { chosen.car < @cars.size }

  // The chosen car gains just this trip, and the wait is the one in its plan.
  claim if result is some(chosen) {
    was = (old @cars)[chosen.car].route
    now = @cars[chosen.car].route
    adds_trip(was.steps, now.steps, trip, chosen.pickup_step, chosen.dropoff_step - 1)
      and now.start == was.start
      and now.steps[chosen.pickup_step].at == trip.time + chosen.wait
      and trip.time + chosen.wait >= @clock
  }

  spec reaches = walks.map(walk => reaches_car_at(trip.time, walk, old @clock))

  // The party has its walk to that car, and only passes those at its stop who get there after it.
  claim if result is some(chosen) {
    was = (old @cars)[chosen.car].route
    now = @cars[chosen.car].route
    joins_line(was.steps, now.steps, chosen.pickup_step, reaches[chosen.car])
  }

  claim every i, each in @cars { result?.car == i or each == (old @cars)[i] }
  claim people_waiting(@cars)
    == people_waiting(old @cars) + if result is none { 0 } else { trip.people }

  var best: Offer? = none, best_car: Size = 0
  for i, each in @cars {
    // The best offer so far is `best_car`'s.
    invariant if best is some(offer) {
      best_car < i and is_offer_of(offer, @cars[best_car], trip, reaches[best_car])
    }

    // There's one unless all the cars so far were full.
    invariant (best is none) == every k in 0..i { @cars[k].is_full() }

    offer = each.best_offer(trip, reaches: max(trip.time + walks[i], @clock)) else continue
    if best is some(cheapest) and cheapest.cost <= offer.cost { continue }
    best = offer
    best_car = i
  }

  Offer { car, pickup, dropoff, .. } = try best

  // The pickup isn't in the past, since the car starts from the clock and its steps are in order.
  proof route.plans_nothing_before(car.route, @clock, pickup)
  proof rules.adds_its_people(@cars[best_car].route.steps, car.route.steps, trip, pickup, dropoff)
  wait = car.route.steps[pickup].at - trip.time
  @cars[best_car] = car
  @has_started = true
  Assignment { car: best_car, wait, pickup_step: pickup, dropoff_step: dropoff + 1 }
}
