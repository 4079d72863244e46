// What a new request is told, and what it does to the cars. Nothing here depends on its id.
import ./bank { Bank, has_done, only_loses_due_steps, people_waiting }
import ./car { Car }
import ./rules { adds_trip, joins_line, reaches_car_at }
import ./step { Step }
import ./tally { Tally }
import ./trip { Flaw, Request, has_flaw, is_trip_for, makes_sense }
import ./walking { Walking, knows_keypad, walk_of }

pub type Decision =
  | assigned(car: Size, wait: Int)
  | flawed(Flaw)
  | no_such_keypad
  | too_far_ahead
  | too_far_behind
  | busy

spec fn picks_up(step: Step, request: Request, wait: Int) -> Bool {
  step.call.move is :board(_)
    and is_trip_for(step.call.trip, request)
    and step.call.promised == request.time + wait
}

// `now` is what's left of `was` at `clock`, with one pickup and one dropoff more. They're for the
// request's party, which has to `walk` to the car, and gets on in its turn, after `wait`.
spec fn gains_party(
  was: Car,
  now: Car,
  clock: Int,
  request: Request,
  walk: Int,
  wait: Int,
) -> Bool {
  steps = now.route.steps
  done = was.route.steps.size + 2 - steps.size
  reaches = reaches_car_at(request.time, walk, clock)
  has_done(was, now, done, clock) and any pickup in 0..steps.size {
    picks_up(steps[pickup], request, wait)
      and joins_line(was.route.steps[done..], steps, pickup, reaches)
      and any dropoff in 0..steps.size {
        adds_trip(was.route.steps[done..], steps, steps[pickup].call.trip, pickup, dropoff)
      }
  }
}

// All that a new request may do to the cars. One that makes sense and is near enough to the clock
// moves it on to its time, and adds its party to the car that the decision names, if there is one.
pub spec fn carries_out(
  walking: Walking,
  was: Bank,
  now: Bank,
  request: Request,
  decision: Decision,
) -> Bool {
  if decision is not (:assigned(_, _) | :busy) { return now == was }
  now.tower == was.tower
    and now.clock == max(was.clock, request.time)
    and now.has_started == (was.has_started or decision is :assigned(_, _))
    and now.cars.size == was.cars.size
    and every i in 0..now.cars.size {
      if decision is :assigned(car, wait) and car == i {
        gains_party(
          was.cars[i],
          now.cars[i],
          now.clock,
          request,
          walk_of(walking, request, car),
          wait,
        )
      } else {
        only_loses_due_steps(was.cars[i], now.cars[i], now.clock)
      }
    }
}

// The decision is the one that the request deserves. It finds the bank as `was`, and leaves it as
// `now`.
pub spec fn is_fair(
  walking: Walking,
  was: Bank,
  now: Bank,
  request: Request,
  decision: Decision,
) -> Bool {
  is_flawless = makes_sense(request, was.tower)
  is_sensible = is_flawless and knows_keypad(walking, request)
  is_within_gap = not was.has_started or request.time <= was.clock + was.tower.longest_gap_ms
  is_within_lag = request.time >= was.clock - was.tower.longest_lag_ms
  is_servable = is_sensible and is_within_gap and is_within_lag
  match decision {
    :assigned(_, _) => is_servable
    :flawed(flaw) => has_flaw(request, was.tower, flaw)
    :no_such_keypad => is_flawless and not knows_keypad(walking, request)
    :too_far_ahead => is_sensible and not is_within_gap
    :too_far_behind => is_sensible and not is_within_lag
    :busy => is_servable and every car in now.cars { car.is_full() }
  }
}

// The wait that a party is told is the promise that its car's plan holds, and is long enough to
// walk to that car in.
pub spec fn tells_true_wait(
  walking: Walking,
  bank: Bank,
  request: Request,
  decision: Decision,
) -> Bool {
  if decision is :assigned(car, wait) {
    car < bank.cars.size
      and wait >= walk_of(walking, request, car)
      and any step in bank.cars[car].route.steps { picks_up(step, request, wait) }
  }
}

// Everyone who has been picked up, or is to be.
pub spec fn head_count(bank: Bank, done: Tally) -> Int { done.people + people_waiting(bank.cars) }

// The steps that the cars do on the way to the request's time are added to `done`.
pub fn decide(edit bank: Bank, edit done: Tally, walking: Walking, request: Request) -> Decision {
  claim is_fair(walking, old bank, bank, request, result)
  claim carries_out(walking, old bank, bank, request, result)
  claim tells_true_wait(walking, bank, request, result)
  claim head_count(bank, done)
    == head_count(old bank, old done) + if result is :assigned(_, _) { request.people } else { 0 }

  trip = request.to_trip(bank.tower) catch flaw { return :flawed(flaw) }
  walks = walking.to_cars(request, bank.tower.cars) else return :no_such_keypad
  if bank.is_too_far_ahead(trip.time) { return :too_far_ahead }
  if bank.is_too_far_behind(trip.time) { return :too_far_behind }
  done.add(bank.advance(trip.time))
  chosen = bank.assign(trip, walks) else return :busy
  :assigned(chosen.car, chosen.wait)
}
