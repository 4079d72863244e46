// One car, and the search for the cheapest place for a trip in its plan.
import ./riders { drops_everyone_off, places_taken_by }
import ./route { Route }
import ./rules { adds_trip, joins_line, places_taken, position_before }
import ./step { Step }
import ./tower { Tower }
import ./trip { Trip, places_of }

// This is 500 waiting parties. It limits how long one search can take.
const max_steps = 1000

pub type Car { pub readonly route: Route }
  // Its plan ends with everyone dropped off.
  claim @route.end().load == 0
  claim drops_everyone_off(@route.tower, @route.steps)

pub fn Car.new(tower: Tower) -> Car { Car { route: Route(tower) } }

// Counts places from the parties in the plan, and doesn't rely on the loads that the code keeps.
pub proof fn is_never_overfull(car: Car, done: Size) {
  require done <= car.route.steps.size
  claim places_taken(car.route.tower, car.route.steps[done..]) <= car.route.tower.capacity

  load_is_places_taken(car, done)
}

// The move to each step takes everyone who's in the car toward their floor, and never past it.
pub proof fn never_carries_away(car: Car, done: Size, trip: Trip) {
  require done < car.route.steps.size
    and places_taken_by(car.route.tower, trip, car.route.steps[done..]) > 0
  decreases car.route.steps.size - done

  spec before = position_before(car.route.start, car.route.steps, done)
  spec next = car.route.steps[done].after.floor
  claim before.is_going_up == (trip.from < trip.to)
  claim if trip.from < trip.to {
    before.floor <= next <= trip.to
  } else {
    before.floor >= next >= trip.to
  }

  load_is_places_taken(car, done)
  if places_taken_by(car.route.tower, trip, car.route.steps[done + 1..]) > 0 {
    never_carries_away(car, done + 1, trip)
  }
}

proof fn load_is_places_taken(car: Car, done: Size) {
  require done <= car.route.steps.size
  decreases car.route.steps.size - done
  claim places_taken(car.route.tower, car.route.steps[done..])
    == position_before(car.route.start, car.route.steps, done).load

  if done < car.route.steps.size { load_is_places_taken(car, done + 1) }
}

pub fn Car.is_full(self) -> Bool {
  // It has room for a 500th party's pickup and dropoff, and no more.
  claim result == (@route.steps.size > 2 * 499)

  @route.steps.size + 2 > max_steps
}

pub fn Car.advance(edit self, now: Int) -> List<Step> {
  begun = @route.advance(now)
  proof riders.rest_drops_everyone_off(@route.tower, (old @route).steps, begun.size)
  prove @route.steps == (old @route).steps[begun.size..]
  begun
}

// `car` is the car as it would be with the trip, and `cost` is how much that adds to its plan's.
pub data Offer { car: Car, pickup: Size, dropoff: Size, cost: i128 }

pub spec fn is_offer_of(offer: Offer, car: Car, trip: Trip, reaches: Int) -> Bool {
  (offer.car.route.tower, offer.car.route.start) == (car.route.tower, car.route.start)
    and adds_trip(car.route.steps, offer.car.route.steps, trip, offer.pickup, offer.dropoff)
    and joins_line(car.route.steps, offer.car.route.steps, offer.pickup, reaches)
}

// Tries each place to pick up a party that gets to the car at `reaches`, and returns the cheapest,
// or the earliest of those that tie.
pub fn Car.best_offer(self, trip: Trip, reaches: Int) -> Offer? {
  claim if result is some(offer) { is_offer_of(offer, self, trip, reaches) }
  claim if places_of(@route.tower, trip) <= @route.tower.capacity { (result is none) == @is_full() }

  if @is_full() { return none }
  steps = @route.steps
  cost_now = cost(@route)
  var best: Offer? = none
  for pickup in 0..steps.size + 1 {
    invariant if best is some(offer) { is_offer_of(offer, self, trip, reaches) }

    if would_jump_line(steps[pickup..], trip, reaches) { continue }

    // The car serves every step on the way or, if it has nobody else in it, may go straight to the
    // destination. Trying the places in between as well would make the search cubic.
    last = last_dropoff(steps, trip, pickup)
    can_go_straight = pickup < last and @route.before(pickup).load == 0
    dropoffs: List<Size> = if can_go_straight { [pickup, last] } else { [last] }
    for dropoff in dropoffs {
      route = @route.with_trip(trip, pickup, dropoff, reaches) else continue
      added = cost(route) - cost_now
      if best is some(offer) and offer.cost <= added { continue }
      proof riders.still_drops_everyone_off(route.tower, steps, route.steps, trip, pickup, dropoff)
      best = Offer { car: Car { route }, pickup, dropoff, cost: added }
    }
  }

  best
}

// At a stop, a new party gets on after those who get off, and those who reach the car no later than
// it does, whichever way they're going. They needn't be in the order that they reach it, so it
// looks at them all.
fn would_jump_line(later: [Step], trip: Trip, reaches: Int) -> Bool {
  for step in later {
    call = step.call
    if call.floor() != trip.from { return false }
    :board(other_reaches) = call.move else return true
    if other_reaches <= reaches { return true }
  }

  false
}

// Returns the index of the first step from `pickup` on that isn't on the party's way, so that it
// has to get off before then. At its destination, it follows those who get off there.
fn last_dropoff(steps: [Step], trip: Trip, pickup: Size) -> Size {
  require pickup <= steps.size
  claim pickup <= result <= steps.size

  var floor = trip.from
  for i in pickup..steps.size {
    call = steps[i].call
    is_between = min(floor, trip.to) <= call.floor() <= max(floor, trip.to)
    boards_at_destination = call.floor() == trip.to and call.move is :board(_)
    if call.trip.is_up() != trip.is_up() or not is_between or boards_at_destination { return i }
    floor = call.floor()
  }

  steps.size
}

// The time that each person spends waiting and riding, plus a penalty for each stop. The penalty,
// and the delay that a stop brings to everyone behind it, are what group riders by destination.
fn cost(route: Route) -> i128 {
  tower = route.tower
  var total: i128 = 0
  for i, step in route.steps {
    // A party's time to its destination includes its wait, so that counts once already.
    weight = if step.call.move is :board(_) { tower.wait_weight - 1 } else { 1 }
    trip = step.call.trip
    total += i128(weight * trip.people) * (step.at - trip.time)

    before = route.before(i)
    is_new_stop = step.after.floor != before.floor or not before.is_open
    if is_new_stop { total += tower.stop_penalty_ms }
  }

  total
}
