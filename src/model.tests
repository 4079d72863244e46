// What the server should reply, written from README.md. It leaves the choice of car to a bank,
// which crowds.tests checks, and shares no other code with the server.
import ./bank { Bank }
import ./draws { Ask, room_for }
import ./helpers { advance_each_car }
import ./step { Step }
import ./tower { Tower }
import ./trip { Request, Trip }
import ./walking { Walking }

pub type Model {
  pub readonly bank: Bank,
  walking: Walking,
  first_replies: List<(Ask, Text)> = [],
  done: List<Step> = [],
  skipped: Int = 0,
}

pub fn Model.new(tower: Tower, take walking: Walking) -> Model {
  Model { bank: Bank(tower), walking }
}

pub fn Model.ride(edit self, ask: Ask) -> Text {
  for (earlier, reply) in @first_replies {
    if earlier == ask { return reply }
  }

  if not @finds_id_free(ask) {
    @skipped += 1
    return "refused {ask.id} id_reused\n"
  }

  reply = @first_reply(ask)
  @first_replies.push((ask, reply))
  reply
}

fn Model.finds_id_free(self, ask: Ask) -> Bool {
  (owner, _) = @first_replies.last_where(
    ((earlier, reply)) => earlier.id == ask.id and not is_about_time(reply)
  ) else return true
  lifetime = @bank.tower.reuse_ids_after_ms else return false
  ask.request.time >= owner.request.time + lifetime
}

fn is_about_time(reply: Str) -> Bool {
  ["bad_time", "too_far_ahead", "too_far_behind"].any(reason => reply.ends_with(" {reason}\n"))
}

fn Model.first_reply(edit self, ask: Ask) -> Text {
  if mistake(@bank.tower, ask.request) is some(reason) { return "refused {ask.id} {reason}\n" }

  Request { time, from, to, people, wheelchairs, keypad } = ask.request
  if keypad is some(name) and not @walking.keypads.has(name) {
    return "refused {ask.id} no_such_keypad\n"
  }

  has_clock = @first_replies.any(((_, reply)) => reply.starts_with("assigned"))
  if has_clock and time > @bank.clock + @bank.tower.longest_gap_ms {
    return "refused {ask.id} too_far_ahead\n"
  }

  if has_clock and time + @bank.tower.longest_lag_ms < @bank.clock {
    return "refused {ask.id} too_far_behind\n"
  }

  for steps in advance_each_car(edit @bank, time) { @done.extend(steps) }

  trip = Trip { time, from, to, people, wheelchairs }
  walks = List.filled_by(@bank.cars.size, car => walk(@walking, ask.request, car))
  chosen = @bank.assign(trip, walks) else return "refused {ask.id} busy\n"
  "assigned {ask.id} {"ABCDEFGHIJKLMNOPQRSTUVWXYZ".char_list()[chosen.car]} {chosen.wait}\n"
}

fn walk(walking: Walking, request: Request, car: Int) -> Int {
  var usual: Int = walking.walk_ms
  for name, walks in walking.keypads {
    if request.keypad == name { usual = walks[car] }
  }

  if request.wheelchairs == 0 { return usual }
  (usual * walking.wheelchair_walk_percent + 99) / 100
}

fn mistake(tower: Tower, request: Request) -> Text? {
  Request { time, from, to, people, wheelchairs, .. } = request
  if time < 0 or time > 10.pow(15) { return "bad_time" }
  if [from, to].any(floor => floor < tower.lowest_floor or floor > tower.highest_floor) {
    return "no_such_floor"
  }

  if from == to { return "same_floor" }
  if people < max(wheelchairs, 1) or wheelchairs < 0 { return "bad_party" }
  if room_for(tower, people, wheelchairs) > tower.capacity { "party_too_large" } else { none }
}

pub fn Model.report(self) -> Text {
  steps = @done + @bank.cars.flat_map(car => copy car.route.steps)
  waits = each_persons_time(steps.filter(step => step.call.move is :board(_)))
  journeys = each_persons_time(steps.filter(step => step.call.move is :alight))
  delays = steps.map(step => step.at - step.call.promised)
  refused = @first_replies.count(((_, reply)) => reply.starts_with("refused"))
  "totals people={waits.size} mean_wait={mean(waits)} longest_wait={waits.max() else 0}"
    + " mean_journey={mean(journeys)} longest_delay={delays.max() else 0}"
    + " refused={refused} skipped={@skipped}\n"
}

// Lists, for each person, the time from their request until they get on, or off.
fn each_persons_time(steps: [Step]) -> List<Int> {
  steps.flat_map(step => List.filled(step.call.trip.people, step.at - step.call.trip.time))
}

fn mean(times: [Int]) -> Int { times.sum() / max(times.size, 1) }
