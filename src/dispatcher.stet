// The server's state. It answers each request once, and gives that answer again when it's repeated.
import shared_state { SharedState, Table, Visitor }
import ./bank { Bank }
import ./decision { Decision, carries_out, decide, head_count, is_fair, tells_true_wait }
import ./tally { Tally }
import ./tower { Tower }
import ./trip { Request }
import ./walking { Walking }

// An answer is never forgotten, since a late copy of its request would then be a second party.
const max_requests = 1_000_000

pub shared port Shared = SharedState<Dispatcher>

// A request that's `id_reused` or `full` is skipped, which means that it's never decided.
pub type Answer = decided(Decision) | id_reused | full

spec fn blames_time(decision: Decision) -> Bool {
  decision is :flawed(:bad_time) | :too_far_ahead | :too_far_behind
}

data Exchange { request: Request, answer: Decision }

pub type Dispatcher {
  bank: Bank,
  walking: Frozen<Walking> = Frozen.of(Walking {}),  // so that a request's draft doesn't copy it
  owners: Table<Text, Exchange> = Table(),  // the request that last took each id
  non_owners: Table<(Text, Request), Decision> = Table(),  // those that lost their id, or took none
  done: Tally = Tally.new(),  // the steps that have left the cars' plans
  refused: Int = 0,
  skipped: Int = 0,  // the replies that were `malformed`, `id_reused` or `full`
}
  claim @owners.size() + @non_owners.size() <= max_requests

  // No id belongs to a request that was refused for its time.
  claim every id: Text {
    if @owners.get(id) is some(owner) { not blames_time(owner.answer) }
  }

  // No request is remembered twice.
  claim every id: Text {
    if @owners.get(id) is some(owner) { not @non_owners.has((id, owner.request)) }
  }

  // Each of an id's owners has a later time than those before it, so none can own it twice.
  claim every id: Text {
    every request: Request {
      if @non_owners.get((id, request)) is some(answer) and not blames_time(answer) {
        @bank.tower.reuse_ids_after_ms is not none
          and @owners.get(id) is some(owner)
          and request.time < owner.request.time
      }
    }
  }

  // The clock has started exactly when somebody has been given a car.
  claim if @bank.has_started { head_count(@bank, @done) > 0 } else { head_count(@bank, @done) == 0 }

  // Whatever methods are added, none changes the settings, turns the clock back or forgets an
  // answer.
  claim every method {
    @bank.tower == old @bank.tower and @bank.clock >= old @bank.clock and every id: Text {
      every request: Request {
        if answer_given(old self, id, request) is some(answer) {
          answer_given(self, id, request) == answer
        }
      }
    }
  }

  // A request that's `id_reused` is so however late it's sent again, whoever has the id by then.
  claim every method {
    every id: Text {
      every request: Request {
        if is_id_reused(old self, id, request) { is_id_reused(self, id, request) }
      }
    }
  }

  claim every method { identical(@walking, old @walking) }

  // Once anybody has been given a car, the clock never jumps by more than the longest gap.
  claim every method {
    if head_count(old @bank, old @done) > 0 {
      @bank.clock - old @bank.clock <= @bank.tower.longest_gap_ms
    }
  }

  // Nobody is given a car for a time that's more than the longest lag before the clock.
  claim every method {
    every id: Text {
      every request: Request {
        if answer_given(old self, id, request) is none
            and answer_given(self, id, request) is some(:assigned(_, _)) {
          request.time >= @bank.clock - @bank.tower.longest_lag_ms
        }
      }
    }
  }

fn Dispatcher.visit_tables(edit self, edit visitor: Visitor) {
  @owners.visit(edit visitor)
  @non_owners.visit(edit visitor)
}

pub fn new(tower: Tower, take walking: Walking) -> SharedState<Dispatcher> {
  shared_state.new(
    Dispatcher { bank: Bank(tower), walking: Frozen.of(walking) },
    Dispatcher.visit_tables,
  )
}

// What this very request was first told, whoever has its id now.
spec fn answer_given(dispatcher: Dispatcher, id: Str, request: Request) -> Decision? {
  if dispatcher.owners.get(id) is some(owner) and owner.request == request { return owner.answer }
  dispatcher.non_owners.get((id, request))
}

// How many requests count toward the million.
spec fn request_count(dispatcher: Dispatcher) -> Int {
  dispatcher.owners.size() + dispatcher.non_owners.size()
}

// The id was never used, or the request is late enough after the one that last took it.
spec fn finds_id_free(dispatcher: Dispatcher, id: Str, request: Request) -> Bool {
  owner = dispatcher.owners.get(id) else return true
  dispatcher.bank.tower.reuse_ids_after_ms is some(gap) and request.time >= owner.request.time + gap
}

spec fn is_new_request(dispatcher: Dispatcher, id: Str, request: Request) -> Bool {
  finds_id_free(dispatcher, id, request) and answer_given(dispatcher, id, request) is none
}

spec fn is_id_reused(dispatcher: Dispatcher, id: Str, request: Request) -> Bool {
  not finds_id_free(dispatcher, id, request) and answer_given(dispatcher, id, request) is none
}

spec fn only_skips(was: Dispatcher, now: Dispatcher) -> Bool {
  now.skipped == was.skipped + 1 and identical(Dispatcher { ..now, skipped: was.skipped }, was)
}

pub fn Dispatcher.answer(edit self, id: Str, request: Request) -> Answer {
  spec is_new = is_new_request(old self, id, request)

  // A retransmitted request gets the same answer, and changes nothing.
  claim if answer_given(old self, id, request) is some(earlier) {
    result == :decided(earlier) and identical(self, old self)
  }

  // Any other request whose id isn't free is refused.
  claim if is_id_reused(old self, id, request) { result is :id_reused }

  // Each `id_reused` or `full` counts as skipped, and changes nothing else. No other answer counts.
  claim if result is :id_reused | :full {
    only_skips(old self, self)
  } else {
    @skipped == old @skipped
  }

  // Any other new request is remembered, and counts toward the million.
  claim if is_new and result is :decided(decision) {
    answer_given(self, id, request) == decision
      and request_count(self) == request_count(old self) + 1
  }

  // It also takes its id, unless it's refused for its time.
  claim if is_new and result is :decided(decision) and not blames_time(decision) {
    @owners.get(id) == Exchange { request, answer: decision }
  } else {
    @owners.get(id) == (old @owners).get(id)
  }

  claim every other: Text {
    other == id or @owners.get(other) == (old @owners).get(other)
  }

  // A request that's refused for its time never makes another one `id_reused`.
  claim if result is :decided(decision) and blames_time(decision) {
    every other_id: Text {
      every other: Request {
        if is_id_reused(self, other_id, other) { is_id_reused(old self, other_id, other) }
      }
    }
  }

  // A new request is decided, unless a million have been.
  claim if is_new {
    if request_count(old self) < 1_000_000 { result is :decided(_) } else { result is :full }
  }

  // It's only refused for a reason that's true. Its party is added once, and nobody else is
  // dropped, moved or promised another time.
  claim if is_new and result is :decided(decision) {
    is_fair(@walking.value, old @bank, @bank, request, decision)
      and carries_out(@walking.value, old @bank, @bank, request, decision)
      and tells_true_wait(@walking.value, @bank, request, decision)
  }

  // The report counts it once, as its people or as a refusal.
  claim if is_new and result is :decided(decision) {
    more_people = head_count(@bank, @done) - head_count(old @bank, old @done)
    more_refused = @refused - old @refused
    if decision is :assigned(_, _) {
      more_people == request.people and more_refused == 0
    } else {
      more_people == 0 and more_refused == 1
    }
  }

  if @non_owners.get((id, request)) is some(answer) { return :decided(answer) }
  if @owners.get(id) is some(owner) {
    if owner.request == request { return :decided(owner.answer) }
    if not is_free_again(@bank.tower, owner.request, request) {
      @skip()
      return :id_reused
    }
  }

  if @owners.size() + @non_owners.size() >= max_requests {
    @skip()
    return :full
  }

  answer = decide(edit @bank, edit @done, @walking.value, request)
  if answer is not :assigned(_, _) { @refused += 1 }
  if takes_id(answer) {
    if @owners.get(id) is some(owner) { @non_owners.put((id, owner.request), owner.answer) }
    @owners.put(id, Exchange { request, answer })
  } else {
    @non_owners.put((id, request), answer)
  }

  :decided(answer)
}

// An id is free again by its owner's time, so a time that isn't believed mustn't own one.
fn takes_id(answer: Decision) -> Bool {
  match answer {
    :flawed(:bad_time) | :too_far_ahead | :too_far_behind => false
    :assigned(_, _) | :flawed(_) | :no_such_keypad | :busy => true
  }
}

// Counts a line that's refused without being remembered.
pub fn Dispatcher.skip(edit self) {
  claim only_skips(old self, self)

  @skipped += 1
}

// A free id is as good as one that was never used: the answer, the plans and the totals are the
// same. It only states that rule, so nothing calls it.
pub fn free_id_is_like_new(
  dispatcher: Dispatcher,
  id: Str,
  unused_id: Str,
  request: Request,
) -> Bool {
  claim if is_new_request(dispatcher, id, request)
      and is_new_request(dispatcher, unused_id, request)
      and not dispatcher.owners.has(unused_id) {
    result
  }

  var reused = dispatcher, fresh = dispatcher
  reused.answer(id, request) == fresh.answer(unused_id, request)
    and (reused.bank, reused.done) == (fresh.bank, fresh.done)
    and (reused.refused, reused.skipped) == (fresh.refused, fresh.skipped)
}

// The request's time hasn't been checked, so the difference may not fit in an Int.
fn is_free_again(tower: Tower, owner: Request, request: Request) -> Bool {
  tower.reuse_ids_after_ms is some(gap) and i128(request.time) - owner.time >= gap
}

pub data Report { tally: Tally, refused: Int, skipped: Int }

// Covers every party so far. Those who are still waiting or riding count as they're now planned.
pub fn Dispatcher.report(self) -> Report {
  claim result.tally.people == head_count(@bank, @done)
  claim result.refused == @refused and result.skipped == @skipped

  var tally = @done
  for car in @bank.cars { tally.add(car.route.steps) }

  Report { tally, refused: @refused, skipped: @skipped }
}
