// Remembers what each request was told, and which request owns each id.
import shared_state { Table, Visitor }
import ./decision { Decision }
import ./tower { IdLifetime }
import ./trip { Request }

// A decision is never forgotten, since a late copy of its request would then be a second party.
const max_requests = 1_000_000

data Owner { request: Request, decision: Decision }

// A request is in just one of the tables, so that its id is only stored once.
pub type Ledger {
  pub readonly reuse_ids_after_ms: IdLifetime?,
  owners: Table<Text, Owner> = Table(),                       // the request that last took each id
  former_owners: Table<(Text, Request), Decision> = Table(),  // those whose id was taken again
  mistimed: Table<(Text, Request), Decision> = Table(),       // those refused for their time
}
  claim request_count(self) <= max_requests

  // An id's owner wasn't refused for its time, and is in neither of the other tables.
  claim every id: Text {
    if @owners.get(id) is some(owner) {
      not blames_time(owner.decision)
        and not @former_owners.has((id, owner.request))
        and not @mistimed.has((id, owner.request))
    }
  }

  // Each of an id's owners has a later time than those before it, so none can own it twice.
  claim every id: Text {
    every request: Request {
      if @former_owners.has((id, request)) {
        @reuse_ids_after_ms is not none
          and @owners.get(id) is some(owner)
          and request.time < owner.request.time
      }
    }
  }

  // A mistimed request was refused for its time, and never had its id.
  claim every id: Text {
    every request: Request {
      if @mistimed.get((id, request)) is some(decision) {
        blames_time(decision) and not @former_owners.has((id, request))
      }
    }
  }

pub fn Ledger.new(reuse_ids_after_ms: IdLifetime?) -> Ledger { Ledger { reuse_ids_after_ms } }

pub fn Ledger.visit_tables(edit self, edit visitor: Visitor) {
  @owners.visit(edit visitor)
  @former_owners.visit(edit visitor)
  @mistimed.visit(edit visitor)
}

pub spec fn blames_time(decision: Decision) -> Bool {
  decision is :flawed(:bad_time) | :too_far_ahead | :too_far_behind
}

// What this very request was first told, whoever has its id now.
pub spec fn decision_for(ledger: Ledger, id: Str, request: Request) -> Decision? {
  if ledger.owners.get(id) is some(owner) and owner.request == request { return owner.decision }
  ledger.mistimed.get((id, request)) else ledger.former_owners.get((id, request))
}

// How many requests count toward the million.
pub spec fn request_count(ledger: Ledger) -> Int {
  ledger.owners.size() + ledger.former_owners.size() + ledger.mistimed.size()
}

pub spec fn has_owner(ledger: Ledger, id: Str) -> Bool { ledger.owners.has(id) }

// The id was never taken, or the request is late enough after the one that last took it.
spec fn finds_id_free(ledger: Ledger, id: Str, request: Request) -> Bool {
  owner = ledger.owners.get(id) else return true
  ledger.reuse_ids_after_ms is some(lifetime) and request.time >= owner.request.time + lifetime
}

pub spec fn is_new_request(ledger: Ledger, id: Str, request: Request) -> Bool {
  finds_id_free(ledger, id, request) and decision_for(ledger, id, request) is none
}

pub spec fn is_id_reused(ledger: Ledger, id: Str, request: Request) -> Bool {
  not finds_id_free(ledger, id, request) and decision_for(ledger, id, request) is none
}

// `now` has this one request more than `was`. It takes its id unless it's refused for its time, and
// no other id changes hands.
pub spec fn records(
  was: Ledger,
  now: Ledger,
  id: Str,
  request: Request,
  decision: Decision,
) -> Bool {
  has_right_owner = if blames_time(decision) {
    now.owners.get(id) == was.owners.get(id)
  } else {
    now.owners.get(id) == Owner { request, decision }
  }

  decision_for(now, id, request) == decision
    and request_count(now) == request_count(was) + 1
    and has_right_owner
    and every other: Text {
      other == id or now.owners.get(other) == was.owners.get(other)
    }
}

// A request is new if it isn't a retransmission, and finds its id free.
pub type Standing = new | retransmitted(Decision) | id_reused

pub fn Ledger.look_up(self, id: Str, request: Request) -> Standing {
  claim match result {
    :new => is_new_request(self, id, request)
    :retransmitted(decision) => decision_for(self, id, request) == decision
    :id_reused => is_id_reused(self, id, request)
  }

  if @mistimed.get((id, request)) is some(decision) { return :retransmitted(decision) }
  owner = @owners.get(id) else return :new
  if owner.request == request { return :retransmitted(owner.decision) }
  if @is_free_again(owner.request, request) { return :new }
  if @former_owners.get((id, request)) is some(decision) { return :retransmitted(decision) }
  :id_reused
}

// The request's time hasn't been checked, so the difference may not fit in an Int.
fn Ledger.is_free_again(self, owner: Request, request: Request) -> Bool {
  @reuse_ids_after_ms is some(lifetime) and i128(request.time) - owner.time >= lifetime
}

pub fn Ledger.is_full(self) -> Bool {
  @owners.size() + @former_owners.size() + @mistimed.size() >= max_requests
}

pub fn Ledger.record(edit self, id: Str, request: Request, decision: Decision) {
  proved require is_new_request(self, id, request) and request_count(self) < max_requests
  claim records(old self, self, id, request, decision)

  if not takes_id(decision) { return @mistimed.put((id, request), decision) }
  if @owners.get(id) is some(owner) { @former_owners.put((id, owner.request), owner.decision) }
  @owners.put(id, Owner { request, decision })
}

// An id is free again by its owner's time, so a time that isn't believed mustn't own one.
fn takes_id(decision: Decision) -> Bool {
  match decision {
    :flawed(:bad_time) | :too_far_ahead | :too_far_behind => false
    :assigned(_, _) | :flawed(_) | :no_such_keypad | :busy => true
  }
}
