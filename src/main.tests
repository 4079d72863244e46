// These tests run the real main on a simulated network and clock. This file has the helpers for
// that, and tests the server itself. The tests of its rules are in scenes/, with a file for each
// topic.
import random
import tasks
import server/scenarios { checkpoint, send_sigterm, udp_connect_to, write_bytes }
import ./draws { line_for, random_asks, random_tower, random_walking }
import ./model { Model }
import ./tower { Span }
import ./walking { Walking }

with scenarios

pub fn with_server(settings: List<Text>, scenario: fn()) {
  listen: List<Text> = ["serve", "--listen", "127.0.0.1:8090"]
  scenarios.run(main, settings: listen + settings, scenario)
}

// Sends a datagram from the named keypad, and returns the reply, which is empty if there's none.
pub fn ask(text: Str, keypad: Str = "keypad") -> Text {
  udp_connect_to(keypad, 8090)
  write_bytes(keypad, text, 1s).bytes().utf8_lossy()
}

// The whole text of a report, so that a test names only the figures that it's about, and still
// checks them all. `waits` is the mean and the longest. The defaults are what people get if each
// has a car to themselves from the lobby to floor 5.
pub fn totals(
  people: Int,
  waits: (Int, Int) = (2000, 2000),
  journey: Int = 18000,
  delay: Int = 0,
  refused: Int = 0,
  skipped: Int = 0,
) -> Text {
  "totals people={people} mean_wait={waits.0} longest_wait={waits.1} mean_journey={journey}"
    + " longest_delay={delay} refused={refused} skipped={skipped}\n"
}

test "a request gets a car and a wait, by the settings" {
  with_server(["--floor-ms", "1000", "--door-open-ms", "500"], () => {
    expect ask("ride a 0 3 12 1") == "assigned a A 3500\n"
  })
}

test "a car starts at the lobby, serves a basement, and can be set to stay where it ends up" {
  with_server(["--cars", "1", "--lowest-floor", "-2", "--lobby", "1", "--stay-when-idle"], () => {
    expect ask("ride a 0 -2 3 1") == "assigned a A 6500\n"
    expect ask("ride b 100000 1 -1 1") == "assigned b A 5000\n"
    expect ask("ride c 100000 -3 1 1") == "refused c no_such_floor\n"
  })
}

// Sends one person from the lobby to each floor, 300 ms apart, and returns their cars' letters.
fn cars_for(floors: [Int]) -> Text {
  var letters = ""
  for i, floor in floors {
    letters.add(ask("ride {i} {i * 300} 0 {floor} 1").words().get(2) else panic("it's answered"))
  }

  letters
}

test "by default a lobby crowd gets a car for each floor, and a high penalty mixes them" {
  floors = [9, 4, 9, 4, 15, 9, 4, 15, 15, 4, 9, 20, 2, 20, 2, 9, 4]
  (settings, letters): (List<Text>, Str) =
    each(([], "ABABCABCCBADEDEAB"), (["--stop-penalty-ms", "30000"], "AAAAAAAAAAABBBBAA"))
  with_server(settings, () => { expect cars_for(floors) == letters })
}

test "a party that shares a car doesn't make it pass its next stop, even where that costs less" {
  with_server(["--cars", "1"], () => {
    expect ask("ride a 0 0 2 2") == "assigned a A 2000\n"
    expect ask("ride b 0 5 11 2 1") == "assigned b A 28500\n"

    // It could join the first party at 13 s, if the car then passed floor 5 and came back to it.
    expect ask("ride c 0 1 7 4") == "assigned c A 25500\n"
  })
}

test "with no allowance, even one more person's boarding is too much delay" {
  with_server(["--cars", "1", "--allowance-ms", "0"], () => {
    expect ask("ride a 0 0 5 1") == "assigned a A 2000\n"
    expect ask("ride b 0 0 5 1") == "assigned b A 34000\n"
    expect ask("report") == totals(people: 2, waits: (18000, 34000), journey: 34000)
  })
}

test "a walk decides the wait, unless it's over before the car comes" {
  with_server(["--walk-ms", "8000"], () => {
    expect ask("ride a 0 0 5 1") == "assigned a A 8000\n"
    expect ask("ride b 100000 20 0 1") == "assigned b A 32000\n"
    expect ask("report") == totals(people: 2, waits: (20000, 32000), journey: 47250)
  })
}

test "the nearer car wins, and the keypad is part of the request" {
  east = "east=4000,4000,4000,9000,9000,9000"
  west = "west=9000,9000,9000,4000,4000,4000"
  with_server(["--keypad", east, "--keypad", west], () => {
    expect ask("ride a 0 0 5 1 @west") == "assigned a D 4000\n"
    expect ask("ride b 0 0 12 1 @east") == "assigned b A 4000\n"
    expect ask("ride a 0 0 5 1 @west") == "assigned a D 4000\n"
    expect ask("ride a 0 0 5 1 @east") == "refused a id_reused\n"
    expect ask("ride a 0 0 5 1") == "refused a id_reused\n"
    expect ask("ride c 0 0 5 1 @north") == "refused c no_such_keypad\n"
    expect ask("ride d 0 5 5 1 @north") == "refused d same_floor\n"
    expect ask("ride e 900000000 0 5 1 @north") == "refused e no_such_keypad\n"
    expect ask("ride f 0 0 5 @east 1") == "refused f malformed\n"
    expect ask("ride f 0 0 5 1 @") == "refused f malformed\n"
    expect ask("report")
      == totals(people: 2, waits: (4000, 4000), journey: 25250, refused: 3, skipped: 4)
  })
}

test "a keypad that wasn't set is named after a party's size, uses its id and moves no clock" {
  with_server(["--keypad", "east=4000"], () => {
    expect ask("ride a 0 0 5 17 @north") == "refused a party_too_large\n"
    expect ask("ride b 50000 0 5 1 @East") == "refused b no_such_keypad\n"
    expect ask("ride b 50000 0 5 1 @East") == "refused b no_such_keypad\n"
    expect ask("ride b 50000 0 5 1 @north") == "refused b id_reused\n"
    expect ask("ride c 0 0 5 1 @east") == "assigned c A 4000\n"
  })
}

test "a keypad's name may start with a dash, and may be used from any floor" {
  with_server(["--keypad", "-1=9000", "--keypad", "--cars=7000"], () => {
    expect ask("ride a 0 0 5 1 @--cars") == "assigned a A 7000\n"
    expect ask("ride b 0 3 0 1 @-1") == "assigned b B 9000\n"
  })
}

test "a wheelchair's walk is rounded up" {
  with_server(["--keypad", "hall=3333", "--wheelchair-walk-percent", "150"], () => {
    expect ask("ride a 0 0 5 2 1 @hall") == "assigned a A 5000\n"
    expect ask("ride b 100000 0 5 2 0 @hall") == "assigned b A 3333\n"
  })
}

test "a car is held for exactly the allowance" {
  with_server(["--cars", "1", "--allowance-ms", "10000", "--keypad", "far=12000"], () => {
    expect ask("ride a 0 0 5 1") == "assigned a A 2000\n"
    expect ask("ride b 0 0 5 1 @far") == "assigned b A 12000\n"
    expect ask("report") == totals(people: 2, waits: (7000, 12000), journey: 28500, delay: 10000)
  })
}

test "a party that would hold a car for longer than the allowance gets a later trip" {
  with_server(["--cars", "1", "--allowance-ms", "10000", "--keypad", "far=12001"], () => {
    expect ask("ride a 0 0 5 1") == "assigned a A 2000\n"
    expect ask("ride b 0 0 5 1 @far") == "assigned b A 34000\n"
    expect ask("report").contains(" longest_delay=0 ")
  })
}

test "the nearer party gets on first, and a tie goes to the one that asked first" {
  with_server(["--cars", "1", "--keypad", "far=10000", "--keypad", "near=3000"], () => {
    expect ask("ride a 0 0 5 1 @far") == "assigned a A 10000\n"
    expect ask("ride b 0 0 5 1 @near") == "assigned b A 3000\n"
    expect ask("ride c 0 0 5 1 @far") == "assigned c A 11000\n"
    expect ask("report") == totals(people: 3, waits: (8000, 11000), journey: 28000, delay: 1000)
  })
}

test "a later party that's going the other way waits its turn" {
  with_server(["--cars", "1"], () => {
    expect ask("ride a 0 5 0 1") == "assigned a A 9500\n"
    expect ask("ride b 1000 5 6 1") == "assigned b A 40500\n"
    expect ask("report") == totals(people: 2, waits: (25000, 40500), journey: 38000)
  })
}

test "a party that's going the other way may still go first if it reaches the car first" {
  with_server(["--cars", "1", "--keypad", "far=9000"], () => {
    expect ask("ride a 0 5 0 1 @far") == "assigned a A 9500\n"
    expect ask("ride b 1000 5 6 1") == "assigned b A 8500\n"
  })
}

test "a party walks straight in at doors that are held open for another" {
  with_server(["--cars", "1", "--keypad", "far=20000"], () => {
    expect ask("ride a 0 0 5 1") == "assigned a A 2000\n"
    expect ask("ride b 0 0 5 1 @far") == "assigned b A 20000\n"
    expect ask("ride c 12000 0 5 1") == "assigned c A 0\n"
    expect ask("report") == totals(people: 3, waits: (7333, 20000), journey: 33000, delay: 18000)
  })
}

test "a car that waits with its doors closed opens them for a party that comes first" {
  with_server(["--cars", "1", "--keypad", "far=20000"], () => {
    expect ask("ride b 0 0 5 1 @far") == "assigned b A 20000\n"
    expect ask("ride c 12000 0 5 1") == "assigned c A 2000\n"
  })
}

test "a pickup that's less than the doors' opening time away isn't passed" {
  (time, wait) = each((18_000, 0), (18_001, 2999))
  with_server(["--cars", "1", "--keypad", "far=20000"], () => {
    expect ask("ride a 0 0 5 1") == "assigned a A 2000\n"
    expect ask("ride b 0 0 5 1 @far") == "assigned b A 20000\n"
    expect ask("ride c {time} 0 5 1") == "assigned c A {wait}\n"
  })
}

test "a late request's walk counts from its own time" {
  with_server(["--cars", "1", "--walk-ms", "8000"], () => {
    expect ask("ride a 20000 0 5 1") == "assigned a A 8000\n"
    expect ask("ride b 17000 0 5 1") == "assigned b A 8000\n"
    expect ask("ride c 0 0 5 1") == "assigned c A 22000\n"
    expect ask("report") == totals(people: 3, waits: (12666, 22000), journey: 32666)
  })
}

// It's one word, because a scene would take `East=5` by itself for an environment variable.
fn keypad_flag(name: Str, walks: [Span]) -> Text {
  count = if walks.all(walk => walk == walks[0]) { 1 } else { walks.size }
  "--keypad={name}={walks[..count].map(walk => "{walk}").join(",")}"
}

fn flags_for(tower: Tower, walking: Walking) -> List<Text> {
  flags = """
    --lowest-floor {tower.lowest_floor} --highest-floor {tower.highest_floor} --lobby {tower.lobby}
    --cars {tower.cars} --capacity {tower.capacity} --floor-ms {tower.floor_ms}
    --door-open-ms {tower.door_open_ms} --door-hold-ms {tower.door_hold_ms}
    --door-close-ms {tower.door_close_ms} --person-ms {tower.person_ms}
    --wheelchair-ms {tower.wheelchair_ms} --allowance-ms {tower.allowance_ms}
    --stop-penalty-ms {tower.stop_penalty_ms} --wait-weight {tower.wait_weight}
    --longest-gap-ms {tower.longest_gap_ms} --longest-lag-ms {tower.longest_lag_ms}
    --wheelchair-places {tower.wheelchair_places}
    {if tower.stay_when_idle { "--stay-when-idle" } else { "" }}
    {if tower.reuse_ids_after_ms is some(gap) { "--reuse-ids-after-ms {gap}" } else { "" }}
    --walk-ms {walking.walk_ms} --wheelchair-walk-percent {walking.wheelchair_walk_percent}
    {walking.keypads.map((name, walks) => keypad_flag(name, walks)).join(" ")}
    """
  flags.words().map(word => copy word)
}

test "with any settings, a random crowd gets the model's replies and report" (seed: u64) {
  var rng = random.new(seed)
  tower = random_tower(edit rng)
  walking = random_walking(edit rng, tower)
  asks = random_asks(edit rng, tower, walking)
  with_server(flags_for(tower, walking), () => {
    var model = Model(tower, walking)
    for i, next in asks {
      expect ask(line_for(next), keypad: "keypad-{i % 3}") == model.ride(next)
    }

    expect ask("report") == model.report()
  })
}

// It goes by the replies alone, so it covers any reason, wherever in the server that's given.
test "every refusal shows in the report, unless it only repeats one that did" (seed: u64) {
  var rng = random.new(seed)
  tower = random_tower(edit rng)
  walking = random_walking(edit rng, tower)
  var lines = random_asks(edit rng, tower, walking).map(next => line_for(next))
  for _ in 0..8 {
    line = copy lines[rng.below(lines.size)]
    cut_short = line.first_bytes(line.size - rng.below(min(line.size, 20) + 1))
    for _ in 0..=rng.below(2) { lines.insert(rng.below(lines.size), cut_short) }
  }

  with_server(flags_for(tower, walking), () => {
    var refused = Set<protocol.Command?>(), skipped = 0
    for line in lines {
      match ask(line).words().list() {
        ["refused", _, "malformed" | "id_reused" | "full"] => skipped += 1
        ["refused", _, _] => _ = refused.add(protocol.parse(line))
        else => {}
      }
    }

    expect ask("report").ends_with(" refused={refused.size} skipped={skipped}\n")
  })
}

test "a datagram that isn't a command, or is too long, gets no reply and isn't counted" {
  with_server([], () => {
    expect ask("refused a malformed\n") == ""
    expect ask("ride a 0 0 5 1".pad_end(513)) == ""
    expect ask("ride a 0 0 6 1".pad_end(512)) == "assigned a A 2000\n"
    expect ask("report").ends_with(" refused=0 skipped=0\n")
  })
}

test "the server stops cleanly when it's told to" {
  with_server([], () => {
    expect ask("ride a 0 0 5 1") == "assigned a A 2000\n"
    since = checkpoint()
    send_sigterm()
    expect since.exit_codes() == [0] and checkpoint().at - since.at < 1000
  })
}
