// The server's state. It answers each request once, and gives that answer again when it's repeated.
import shared_state { SharedState, Table, Visitor }
import ./tower { Tower }
import ./trip { Flaw, Request }

// An answer is never forgotten, since a late copy of its request would then be a second party.
const max_requests = 1_000_000

pub shared port Shared = SharedState<Dispatcher>

pub type Answer = assigned(car: Size, wait: Int) | flawed(Flaw) | id_reused | full

data Exchange { request: Request, answer: Answer }

pub type Dispatcher { tower: Tower, answered: Table<Text, Exchange> = Table() }
  claim @answered.size() <= max_requests

fn Dispatcher.visit_tables(edit self, edit visitor: Visitor) { @answered.visit(edit visitor) }

pub fn new(tower: Tower) -> SharedState<Dispatcher> {
  shared_state.new(Dispatcher { tower }, Dispatcher.visit_tables)
}

pub fn Dispatcher.answer(edit self, id: Str, request: Request) -> Answer {
  if @answered.get(id) is some(earlier) {
    return if earlier.request == request { earlier.answer } else { :id_reused }
  }

  if @answered.size() >= max_requests { return :full }
  answer = decide(@tower, request)
  @answered.put(id, Exchange { request, answer })
  answer
}

// Until cars have plans, the first one comes from the lobby for everyone.
fn decide(tower: Tower, request: Request) -> Answer {
  trip = request.to_trip(tower) catch flaw { return :flawed(flaw) }
  :assigned(0, (trip.from - tower.lobby).abs() * tower.floor_ms + tower.door_open_ms)
}
