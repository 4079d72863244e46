// The server's state. It has each new request decided once, keeps that decision in the ledger for
// when the request is repeated, and counts what the report shows.
import shared_state { SharedState, Visitor }
import ./bank { Bank }
import ./decision { Decision, carries_out, decide, head_count, is_fair, tells_true_wait }
import ./ledger {
  Ledger, blames_time, decision_for, has_owner, is_id_reused, is_new_request, records,
  request_count,
}
import ./tally { Tally }
import ./tower { Tower }
import ./trip { Request }
import ./walking { Walking }

pub shared port Shared = SharedState<Dispatcher>

// A request that's `id_reused` or `full` is skipped. It's neither decided nor remembered, so it
// counts again if it's sent again.
pub type Answer = decided(Decision) | id_reused | full

pub type Dispatcher {
  bank: Bank,
  walking: Frozen<Walking>,  // so that a request's draft doesn't copy it
  ledger: Ledger,
  done: Tally = Tally.new(),  // the steps that have left the cars' plans
  refused: Int = 0,
  skipped: Int = 0,  // the replies that were `malformed`, `id_reused` or `full`
}
  claim @ledger.reuse_ids_after_ms == @bank.tower.reuse_ids_after_ms

  // The clock has started exactly when somebody has been given a car.
  claim if @bank.has_started { head_count(@bank, @done) > 0 } else { head_count(@bank, @done) == 0 }

  // Whatever methods are added, none changes the settings or turns the clock back.
  claim every method {
    @bank.tower == old @bank.tower and identical(@walking, old @walking)
  }
  claim every method { @bank.clock >= old @bank.clock }

  // No decision is forgotten.
  claim every method {
    every id: Text {
      every request: Request {
        if decision_for(old @ledger, id, request) is some(decision) {
          decision_for(@ledger, id, request) == decision
        }
      }
    }
  }

  // A request that's `id_reused` is so however late it's sent again, whoever has the id by then.
  claim every method {
    every id: Text {
      every request: Request {
        if is_id_reused(old @ledger, id, request) { is_id_reused(@ledger, id, request) }
      }
    }
  }

  // Once anybody has been given a car, the clock never jumps by more than the longest gap.
  claim every method {
    if head_count(old @bank, old @done) > 0 {
      @bank.clock - old @bank.clock <= @bank.tower.longest_gap_ms
    }
  }

  // Nobody is given a car for a time that's more than the longest lag before the clock.
  claim every method {
    every id: Text {
      every request: Request {
        if decision_for(old @ledger, id, request) is none
            and decision_for(@ledger, id, request) is some(:assigned(_, _)) {
          request.time >= @bank.clock - @bank.tower.longest_lag_ms
        }
      }
    }
  }

fn Dispatcher.new(tower: Tower, take walking: Walking) -> Dispatcher {
  Dispatcher {
    bank: Bank(tower),
    walking: Frozen.of(walking),
    ledger: Ledger(tower.reuse_ids_after_ms),
  }
}

fn Dispatcher.visit_tables(edit self, edit visitor: Visitor) { @ledger.visit_tables(edit visitor) }

pub fn new(tower: Tower, take walking: Walking) -> SharedState<Dispatcher> {
  shared_state.new(Dispatcher(tower, walking), Dispatcher.visit_tables)
}

// The request is only refused for a reason that's true, and the cars do just what it's told. The
// report counts it once, as its people or as a refusal.
spec fn decides(was: Dispatcher, now: Dispatcher, request: Request, decision: Decision) -> Bool {
  has_car = decision is :assigned(_, _)
  more_people = head_count(now.bank, now.done) - head_count(was.bank, was.done)
  is_fair(was.walking.value, was.bank, now.bank, request, decision)
    and carries_out(was.walking.value, was.bank, now.bank, request, decision)
    and tells_true_wait(was.walking.value, now.bank, request, decision)
    and more_people == (if has_car { request.people } else { 0 })
    and now.refused - was.refused == (if has_car { 0 } else { 1 })
    and now.skipped == was.skipped
}

spec fn only_skips(was: Dispatcher, now: Dispatcher) -> Bool {
  now.skipped == was.skipped + 1 and identical(Dispatcher { ..now, skipped: was.skipped }, was)
}

pub fn Dispatcher.answer(edit self, id: Str, request: Request) -> Answer {
  // A retransmitted request gets the same answer, and changes nothing.
  claim if decision_for(old @ledger, id, request) is some(earlier) {
    result == :decided(earlier) and identical(self, old self)
  }

  // Any other request whose id isn't free is skipped.
  claim if is_id_reused(old @ledger, id, request) {
    result is :id_reused and only_skips(old self, self)
  }

  // A new request is decided and remembered, unless a million have been.
  claim if is_new_request(old @ledger, id, request) {
    if request_count(old @ledger) < 1_000_000 {
      result is :decided(decision)
        and decides(old self, self, request, decision)
        and records(old @ledger, @ledger, id, request, decision)
    } else {
      result is :full and only_skips(old self, self)
    }
  }

  // A request that's refused for its time never makes another one `id_reused`.
  claim if result is :decided(decision) and blames_time(decision) {
    every other_id: Text {
      every other: Request {
        if is_id_reused(@ledger, other_id, other) { is_id_reused(old @ledger, other_id, other) }
      }
    }
  }

  answer: Answer = match @ledger.look_up(id, request) {
    :retransmitted(decision) => :decided(decision)
    :id_reused => :id_reused
    :new if @ledger.is_full() => :full
    :new => {
      decision = decide(edit @bank, edit @done, @walking.value, request)
      if decision is not :assigned(_, _) { @refused += 1 }
      @ledger.record(id, request, decision)
      :decided(decision)
    }
  }

  if answer is :id_reused | :full { @skip() }
  answer
}

// Counts a line that's refused without being remembered.
pub fn Dispatcher.skip(edit self) {
  claim only_skips(old self, self)

  @skipped += 1
}

// A free id is as good as one that was never used: the answer, the plans and the totals are the
// same. It only states that rule, so nothing calls it.
pub fn free_id_is_like_new(
  dispatcher: Dispatcher,
  id: Str,
  unused_id: Str,
  request: Request,
) -> Bool {
  claim if is_new_request(dispatcher.ledger, id, request)
      and is_new_request(dispatcher.ledger, unused_id, request)
      and not has_owner(dispatcher.ledger, unused_id) {
    result
  }

  var reused = dispatcher, fresh = dispatcher
  reused.answer(id, request) == fresh.answer(unused_id, request)
    and (reused.bank, reused.done) == (fresh.bank, fresh.done)
    and (reused.refused, reused.skipped) == (fresh.refused, fresh.skipped)
}

pub data Report { tally: Tally, refused: Int, skipped: Int }

// Covers every party so far. Those who are still waiting or riding count as they're now planned.
pub fn Dispatcher.report(self) -> Report {
  claim result.tally.people == head_count(@bank, @done)
  claim result.refused == @refused and result.skipped == @skipped

  var tally = @done
  for car in @bank.cars { tally.add(car.route.steps) }

  Report { tally, refused: @refused, skipped: @skipped }
}
