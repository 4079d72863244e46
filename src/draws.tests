// Random towers and crowds, for the tests of the bank, the dispatcher and the server.
import random
import ./helpers { no_walking }
import ./tower { IdLifetime, Span, Tower }
import ./trip { Request, Trip }
import ./walking { Walking }

fn pick(edit rng: random.Rng, choices: [Int]) -> Int { choices[rng.below(choices.size)] }

// Small numbers and zeros make for many ties, and for requests just as doors open or close.
pub fn random_tower(edit rng: random.Rng) -> Tower {
  Tower {
    lowest_floor: -2,
    highest_floor: 5,
    lobby: pick(edit rng, [-2, 0, 5]),
    cars: pick(edit rng, [1, 1, 2, 2, 3, 8]),
    capacity: pick(edit rng, [1, 3, 8, 16]),
    wheelchair_places: pick(edit rng, [1, 1, 2, 3, 8]),
    floor_ms: pick(edit rng, [1, 3]),
    door_open_ms: pick(edit rng, [0, 2]),
    door_hold_ms: pick(edit rng, [0, 3]),
    door_close_ms: pick(edit rng, [0, 2]),
    person_ms: pick(edit rng, [0, 1]),
    wheelchair_ms: pick(edit rng, [0, 7]),
    allowance_ms: pick(edit rng, [0, 5, 20, 1000]),
    stop_penalty_ms: pick(edit rng, [0, 10]),
    wait_weight: pick(edit rng, [1, 3]),
    stay_when_idle: rng.below(2) == 0,
    longest_gap_ms: pick(edit rng, [40, 700_000, 86_400_000, 10.pow(15), 10.pow(15)]),
    longest_lag_ms: pick(edit rng, [0, 6, 60_000, 700_000, 10.pow(15), 10.pow(15)]),
    // 0 leaves it unset
    reuse_ids_after_ms: IdLifetime.of(pick(edit rng, [0, 0, 1, 5, 40, 10.pow(15)])),
  }
}

// Most walks are about as long as a stop or a trip, and a few outlast the whole crowd.
fn random_walk(edit rng: random.Rng) -> Span {
  pick(edit rng, [0, 0, 1, 2, 3, 5, 8, 13, 21, 60, 86_400_000])
}

// A party's walk to each car. Some parties have none, and some are as far from every car.
pub fn random_walks(edit rng: random.Rng, tower: Tower) -> List<Int> {
  match rng.below(3) {
    0 => List.filled(tower.cars, 0)
    1 => List.filled(tower.cars, Int(random_walk(edit rng)))
    else => List.filled_by(tower.cars, _ => Int(random_walk(edit rng)))
  }
}

const keypad_names: List<Text> = ["east", "East", "east-2", "-1"]

// It leaves out at least one of the names.
fn random_walking(edit rng: random.Rng, tower: Tower) -> Walking {
  if rng.below(4) == 0 { return no_walking() }
  var keypads = Map<Text, List<Span>>()
  for name in keypad_names[rng.below(keypad_names.size) + 1..] {
    keypads[name] = random_walks(edit rng, tower).map(walk => Span(walk))
  }

  Walking {
    keypads,
    walk_ms: random_walk(edit rng),
    wheelchair_walk_percent: pick(edit rng, [100, 101, 150, 200, 1000]),
  }
}

// Adds up a party's places a person at a time.
pub fn room_for(tower: Tower, people: Int, wheelchairs: Int) -> Int {
  List.filled_by(people, i => if i < wheelchairs { tower.wheelchair_places } else { 1 }).sum()
}

// Every party fits in a car. Some of the times go backward, as they do when datagrams are
// reordered, and a few are far out.
pub fn random_crowd(edit rng: random.Rng, tower: Tower) -> List<Trip> {
  var trips = List<Trip>(), time = pick(edit rng, [0, 1_800_000_000_000])
  while trips.size < 25 {
    from = if rng.below(2) == 0 { tower.lobby } else { rng.below(8) - 2 }
    to = rng.below(8) - 2
    if from == to { continue }
    time = max(time + pick(edit rng, [0, 0, 1, 1, 2, 3, 5, 8, 40, -6]), 0)
    if rng.below(50) == 0 { time += 700_000 }
    lateness = if rng.below(16) == 0 { pick(edit rng, [700_000, 100_000_000_000]) } else { 0 }
    people = 1 + rng.below(min(tower.capacity, pick(edit rng, [3, 3, 16])))
    var wheelchairs = rng.below(people + 1) * rng.below(2)
    while room_for(tower, people, wheelchairs) > tower.capacity { wheelchairs -= 1 }

    trips.push(Trip { time: max(time - lateness, 0), from, to, people, wheelchairs })
  }

  trips
}

pub data Ask { id: Text, request: Request }

pub fn request_for(trip: Trip) -> Request {
  Trip { time, from, to, people, wheelchairs } = trip
  Request { time, from, to, people, wheelchairs }
}

pub fn line_for(ask: Ask) -> Text {
  Request { time, from, to, people, wheelchairs, keypad } = ask.request
  line = "ride {ask.id} {time} {from} {to} {people} {wheelchairs}"
  if keypad is some(name) { "{line} @{name}" } else { line }
}

// Changes the keypad or moves one of the numbers, often to where it makes no sense.
fn altered(edit rng: random.Rng, tower: Tower, request: Request) -> Request {
  change = pick(edit rng, [-8, -1, 1, 8])
  match rng.below(10) {
    0 => Request { ..request, time: request.time + change }
    1 => Request { ..request, time: pick(edit rng, [-1, 1_000_000_000_000_001]) }
    2 => Request { ..request, from: request.from + change }
    3 => Request { ..request, to: request.to + change }
    4 => Request { ..request, people: request.people + change }
    5 => Request { ..request, time: request.time + tower.longest_gap_ms + rng.below(2) }
    6 => Request { ..request, time: request.time - tower.longest_lag_ms - rng.below(2) }
    7 | 8 => Request { ..request, keypad: keypad_names.get(rng.below(keypad_names.size + 1)) }
    else => Request { ..request, wheelchairs: request.wheelchairs + change }
  }
}

// Moves a request's time to just before its id is free, or to just when it is.
fn come_round(edit rng: random.Rng, tower: Tower, request: Request) -> Request {
  lifetime = tower.reuse_ids_after_ms else 40
  Request { ..request, time: request.time + lifetime - rng.below(2) }
}

// A crowd as the keypads send it, with retransmissions, reused ids and mistakes among it.
fn random_asks(edit rng: random.Rng, tower: Tower, walking: Walking) -> List<Ask> {
  var asks = List<Ask>()
  for i, trip in random_crowd(edit rng, tower) {
    // The longest ids, which may differ in just their last letter or its case.
    id = "{i / 4}{["a", "A", "b", "B"][i % 4]}".pad_start(64, '-')
    keypad = walking.keypads.keys().get(rng.below(walking.keypads.size + 1))
    asks.push(Ask { id, request: Request { ..request_for(trip), keypad } })
    earlier = copy asks[rng.below(asks.size)]
    match rng.below(6) {
      0 => asks.push(earlier)
      1 => asks.push(Ask { ..earlier, request: altered(edit rng, tower, earlier.request) })
      2 => asks.push(Ask { id: "odd-{i}", request: altered(edit rng, tower, earlier.request) })
      3 => asks.push(Ask { ..earlier, request: come_round(edit rng, tower, earlier.request) })
      4 => asks.push(Ask { ..earlier, request: asks[asks.size - 1].request })
      else => {}
    }
  }

  // Late copies, by when some of their ids have been taken again.
  for _ in 0..5 { asks.push(copy asks[rng.below(asks.size)]) }

  asks
}

// A server's settings, and the crowd that's sent to it.
pub data Trial { tower: Tower, walking: Walking, asks: List<Ask> }

pub fn random_trial(edit rng: random.Rng) -> Trial {
  tower = random_tower(edit rng)
  random_trial_in(edit rng, tower)
}

pub fn random_trial_in(edit rng: random.Rng, tower: Tower) -> Trial {
  walking = random_walking(edit rng, tower)
  asks = random_asks(edit rng, tower, walking)
  Trial { tower, walking, asks }
}
