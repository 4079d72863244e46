// The server's state. It answers each request once, and gives that answer again when it's repeated.
import shared_state { SharedState, Table, Visitor }
import ./bank { Bank, has_done, only_loses_due_steps, people_waiting }
import ./car { Car }
import ./rules { adds_trip, waits_its_turn }
import ./step { Step }
import ./tally { Tally }
import ./tower { Tower }
import ./trip { Flaw, Request, has_flaw, is_trip_for, makes_sense }
import ./walking { Walking, knows_keypad, walk_of }

// An answer is never forgotten, since a late copy of its request would then be a second party.
const max_requests = 1_000_000

pub shared port Shared = SharedState<Dispatcher>

pub type Answer =
  | assigned(car: Size, wait: Int)
  | flawed(Flaw)
  | no_such_keypad
  | too_far_ahead
  | too_far_behind
  | busy
  | id_reused
  | full

spec fn blames_time(answer: Answer) -> Bool {
  answer is :flawed(:bad_time) | :too_far_ahead | :too_far_behind
}

data Exchange { request: Request, answer: Answer }

pub type Dispatcher {
  bank: Bank,
  walking: Frozen<Walking> = Frozen.of(Walking {}),  // so that a request's draft doesn't copy it
  owners: Table<Text, Exchange> = Table(),  // the request that last took each id
  non_owners: Table<(Text, Request), Answer> = Table(),  // those that lost their id, or took none
  done: Tally = Tally.new(),  // the steps that have left the cars' plans
  refused: Int = 0,
  skipped: Int = 0,  // the replies that were `malformed`, `id_reused` or `full`
}
  claim @owners.size() + @non_owners.size() <= max_requests

  // A request that's skipped isn't remembered, so it counts again if it's sent again.
  claim every id: Text {
    every request: Request {
      answer_given(self, id, request) is not some(:id_reused | :full)
    }
  }

  // No id belongs to a request that was refused for its time.
  claim every id: Text {
    if @owners.get(id) is some(owner) { not blames_time(owner.answer) }
  }

  // No request is remembered twice.
  claim every id: Text {
    if @owners.get(id) is some(owner) { not @non_owners.has((id, owner.request)) }
  }

  // Each of an id's owners has a later time than those before it, so none can own it twice.
  claim every id: Text {
    every request: Request {
      if @non_owners.get((id, request)) is some(answer) and not blames_time(answer) {
        @bank.tower.reuse_ids_after_ms is not none
          and @owners.get(id) is some(owner)
          and request.time < owner.request.time
      }
    }
  }

  // The clock has started exactly when somebody has been given a car.
  claim if @bank.has_started { head_count(@bank, @done) > 0 } else { head_count(@bank, @done) == 0 }

  // Whatever methods are added, none changes the settings, turns the clock back or forgets an
  // answer.
  claim every method {
    @bank.tower == old @bank.tower and @bank.clock >= old @bank.clock and every id: Text {
      every request: Request {
        if answer_given(old self, id, request) is some(answer) {
          answer_given(self, id, request) == answer
        }
      }
    }
  }

  // A request that's `id_reused` is so however late it's sent again, whoever has the id by then.
  claim every method {
    every id: Text {
      every request: Request {
        if is_id_reused(old self, id, request) { is_id_reused(self, id, request) }
      }
    }
  }

  claim every method { identical(@walking, old @walking) }

  // Once anybody has been given a car, the clock never jumps by more than the longest gap.
  claim every method {
    if head_count(old @bank, old @done) > 0 {
      @bank.clock - old @bank.clock <= @bank.tower.longest_gap_ms
    }
  }

  // Nobody is given a car for a time that's more than the longest lag before the clock.
  claim every method {
    every id: Text {
      every request: Request {
        if answer_given(old self, id, request) is none
            and answer_given(self, id, request) is some(:assigned(_, _)) {
          request.time >= @bank.clock - @bank.tower.longest_lag_ms
        }
      }
    }
  }

fn Dispatcher.visit_tables(edit self, edit visitor: Visitor) {
  @owners.visit(edit visitor)
  @non_owners.visit(edit visitor)
}

pub fn new(tower: Tower, take walking: Walking) -> SharedState<Dispatcher> {
  shared_state.new(
    Dispatcher { bank: Bank(tower), walking: Frozen.of(walking) },
    Dispatcher.visit_tables,
  )
}

spec fn picks_up(step: Step, request: Request, wait: Int) -> Bool {
  step.call.move is :board
    and is_trip_for(step.call.trip, request)
    and step.call.promised == request.time + wait
}

// `now` is what's left of `was` at `clock`, with one pickup and one dropoff more. They're for the
// request's party, which has to `walk` to the car, and gets on in its turn, after `wait`.
spec fn gains_party(
  was: Car,
  now: Car,
  clock: Int,
  request: Request,
  walk: Int,
  wait: Int,
) -> Bool {
  steps = now.route.steps
  done = was.route.steps.size + 2 - steps.size
  has_done(was, now, done, clock) and any pickup in 0..steps.size {
    picks_up(steps[pickup], request, wait)
      and steps[pickup].call.reaches == max(request.time + walk, clock)
      and waits_its_turn(was.route.steps[done..], pickup, request.from, steps[pickup].call.reaches)
      and any dropoff in 0..steps.size {
        adds_trip(was.route.steps[done..], steps, steps[pickup].call.trip, pickup, dropoff)
      }
  }
}

// All that a new request may do to the cars. One that makes sense and is near enough to the clock
// moves it on to its time, and adds its party to the car that the answer names, if there is one.
spec fn carries_out(
  walking: Walking,
  was: Bank,
  now: Bank,
  request: Request,
  answer: Answer,
) -> Bool {
  if answer is not (:assigned(_, _) | :busy) { return now == was }
  now.tower == was.tower
    and now.clock == max(was.clock, request.time)
    and now.has_started == (was.has_started or answer is :assigned(_, _))
    and now.cars.size == was.cars.size
    and every i in 0..now.cars.size {
      if answer is :assigned(car, wait) and car == i {
        gains_party(
          was.cars[i],
          now.cars[i],
          now.clock,
          request,
          walk_of(walking, request, car),
          wait,
        )
      } else {
        only_loses_due_steps(was.cars[i], now.cars[i], now.clock)
      }
    }
}

// The answer is the one that the request deserves. It finds the bank as `was`, and leaves it as
// `now`.
spec fn is_fair(walking: Walking, was: Bank, now: Bank, request: Request, answer: Answer) -> Bool {
  is_flawless = makes_sense(request, was.tower)
  is_sensible = is_flawless and knows_keypad(walking, request)
  is_within_gap = not was.has_started or request.time <= was.clock + was.tower.longest_gap_ms
  is_within_lag = request.time >= was.clock - was.tower.longest_lag_ms
  is_servable = is_sensible and is_within_gap and is_within_lag
  match answer {
    :assigned(_, _) => is_servable
    :flawed(flaw) => has_flaw(request, was.tower, flaw)
    :no_such_keypad => is_flawless and not knows_keypad(walking, request)
    :too_far_ahead => is_sensible and not is_within_gap
    :too_far_behind => is_sensible and not is_within_lag
    :busy => is_servable and every car in now.cars { car.is_full() }
    :id_reused | :full => false
  }
}

// Everyone who has been picked up, or is to be.
spec fn head_count(bank: Bank, done: Tally) -> Int { done.people + people_waiting(bank.cars) }

// What this very request was first told, whoever has its id now.
spec fn answer_given(dispatcher: Dispatcher, id: Str, request: Request) -> Answer? {
  if dispatcher.owners.get(id) is some(owner) and owner.request == request { return owner.answer }
  dispatcher.non_owners.get((id, request))
}

// How many requests count toward the million.
spec fn request_count(dispatcher: Dispatcher) -> Int {
  dispatcher.owners.size() + dispatcher.non_owners.size()
}

// The id was never used, or the request is late enough after the one that last took it.
spec fn finds_id_free(dispatcher: Dispatcher, id: Str, request: Request) -> Bool {
  owner = dispatcher.owners.get(id) else return true
  dispatcher.bank.tower.reuse_ids_after_ms is some(gap) and request.time >= owner.request.time + gap
}

spec fn is_new_request(dispatcher: Dispatcher, id: Str, request: Request) -> Bool {
  finds_id_free(dispatcher, id, request) and answer_given(dispatcher, id, request) is none
}

spec fn is_id_reused(dispatcher: Dispatcher, id: Str, request: Request) -> Bool {
  not finds_id_free(dispatcher, id, request) and answer_given(dispatcher, id, request) is none
}

spec fn only_skips(was: Dispatcher, now: Dispatcher) -> Bool {
  now.skipped == was.skipped + 1 and identical(Dispatcher { ..now, skipped: was.skipped }, was)
}

pub fn Dispatcher.answer(edit self, id: Str, request: Request) -> Answer {
  spec is_new = is_new_request(old self, id, request)

  // A retransmitted request gets the same answer, and changes nothing.
  claim if answer_given(old self, id, request) is some(earlier) {
    result == earlier and identical(self, old self)
  }

  // Any other request whose id isn't free is refused.
  claim if is_id_reused(old self, id, request) { result is :id_reused }

  // Each `id_reused` or `full` counts as skipped, and changes nothing else. No other answer counts.
  claim if result is :id_reused | :full {
    only_skips(old self, self)
  } else {
    @skipped == old @skipped
  }

  // Any other new request is remembered, and counts toward the million.
  claim if is_new and result is not :full {
    answer_given(self, id, request) == result and request_count(self) == request_count(old self) + 1
  }

  // It also takes its id, unless it's refused for its time.
  claim if is_new and result is not :full and not blames_time(result) {
    @owners.get(id) == Exchange { request, answer: result }
  } else {
    @owners.get(id) == (old @owners).get(id)
  }

  claim every other: Text {
    other == id or @owners.get(other) == (old @owners).get(other)
  }

  // A request that's refused for its time never makes another one `id_reused`.
  claim if blames_time(result) {
    every other_id: Text {
      every other: Request {
        if is_id_reused(self, other_id, other) { is_id_reused(old self, other_id, other) }
      }
    }
  }

  // The wait that a new party is told is the promise that its car's plan holds.
  claim if is_new and result is :assigned(car, wait) {
    wait >= 0
      and car < @bank.cars.size
      and any step in @bank.cars[car].route.steps { picks_up(step, request, wait) }
  }

  // Nobody is told a wait that's too short to walk to their car in.
  claim if is_new and result is :assigned(car, wait) {
    wait >= walk_of(@walking.value, request, car)
  }

  // A new request is only refused for a reason that's true, so any other gets a car.
  claim if is_new {
    if request_count(old self) < 1_000_000 {
      is_fair(@walking.value, old @bank, @bank, request, result)
    } else {
      result is :full
    }
  }

  // A new party is added once, and nobody else is dropped, moved or promised another time.
  claim if is_new {
    carries_out(@walking.value, old @bank, @bank, request, result)
  }

  // The report counts a new request once, as its people or as a refusal.
  claim if is_new {
    more_people = head_count(@bank, @done) - head_count(old @bank, old @done)
    more_refused = @refused - old @refused
    match result {
      :assigned(_, _) => more_people == request.people and more_refused == 0
      :flawed(_) | :no_such_keypad | :too_far_ahead | :too_far_behind | :busy =>
        more_people == 0 and more_refused == 1
      :id_reused | :full => more_people == 0 and more_refused == 0
    }
  }

  if @non_owners.get((id, request)) is some(answer) { return answer }
  if @owners.get(id) is some(owner) {
    if owner.request == request { return owner.answer }
    if not is_free_again(@bank.tower, owner.request, request) {
      @skip()
      return :id_reused
    }
  }

  if @owners.size() + @non_owners.size() >= max_requests {
    @skip()
    return :full
  }

  answer = decide(edit @bank, edit @done, @walking.value, request)
  if answer is not :assigned(_, _) { @refused += 1 }
  if takes_id(answer) {
    if @owners.get(id) is some(owner) { @non_owners.put((id, owner.request), owner.answer) }
    @owners.put(id, Exchange { request, answer })
  } else {
    @non_owners.put((id, request), answer)
  }

  answer
}

// An id is free again by its owner's time, so a time that isn't believed mustn't own one.
fn takes_id(answer: Answer) -> Bool {
  match answer {
    :flawed(:bad_time) | :too_far_ahead | :too_far_behind | :id_reused | :full => false
    :assigned(_, _) | :flawed(_) | :no_such_keypad | :busy => true
  }
}

// Counts a line that's refused without being remembered.
pub fn Dispatcher.skip(edit self) {
  claim only_skips(old self, self)

  @skipped += 1
}

// A free id is as good as one that was never used: the answer, the plans and the totals are the
// same. It only states that rule, so nothing calls it.
pub fn free_id_is_like_new(
  dispatcher: Dispatcher,
  id: Str,
  unused_id: Str,
  request: Request,
) -> Bool {
  claim if is_new_request(dispatcher, id, request)
      and is_new_request(dispatcher, unused_id, request)
      and not dispatcher.owners.has(unused_id) {
    result
  }

  var reused = dispatcher, fresh = dispatcher
  reused.answer(id, request) == fresh.answer(unused_id, request)
    and (reused.bank, reused.done) == (fresh.bank, fresh.done)
    and (reused.refused, reused.skipped) == (fresh.refused, fresh.skipped)
}

// The request's time hasn't been checked, so the difference may not fit in an Int.
fn is_free_again(tower: Tower, owner: Request, request: Request) -> Bool {
  tower.reuse_ids_after_ms is some(gap) and i128(request.time) - owner.time >= gap
}

fn decide(edit bank: Bank, edit done: Tally, walking: Walking, request: Request) -> Answer {
  claim is_fair(walking, old bank, bank, request, result)
  claim carries_out(walking, old bank, bank, request, result)
  claim head_count(bank, done)
    == head_count(old bank, old done) + if result is :assigned(_, _) { request.people } else { 0 }

  trip = request.to_trip(bank.tower) catch flaw { return :flawed(flaw) }
  walks = walking.to_cars(request, bank.tower.cars) else return :no_such_keypad
  if bank.is_too_far_ahead(trip.time) { return :too_far_ahead }
  if bank.is_too_far_behind(trip.time) { return :too_far_behind }
  done.add(bank.advance(trip.time))
  chosen = bank.assign(trip, walks) else return :busy
  :assigned(chosen.car, chosen.wait)
}

pub data Report { tally: Tally, refused: Int, skipped: Int }

// Covers every party so far. Those who are still waiting or riding count as they're now planned.
pub fn Dispatcher.report(self) -> Report {
  claim result.tally.people == head_count(@bank, @done)
  claim result.refused == @refused and result.skipped == @skipped

  var tally = @done
  for car in @bank.cars { tally.add(car.route.steps) }

  Report { tally, refused: @refused, skipped: @skipped }
}
