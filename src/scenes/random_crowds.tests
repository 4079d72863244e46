// Random settings and crowds, which go through main's flags and datagrams.
import random
import server/scenarios
import /src/main { ask, with_server }
import /src/draws { Trial, line_for, random_trial }
import /src/model { Model }
import /src/protocol
import /src/tower { Span, Tower }
import /src/walking { Walking }

with scenarios

// It's one word, because a scene would take `East=5` by itself for an environment variable.
fn keypad_flag(name: Str, walks: [Span]) -> Text {
  count = if walks.all(walk => walk == walks[0]) { 1 } else { walks.size }
  "--keypad={name}={walks[..count].map(walk => "{walk}").join(",")}"
}

fn flags_for(tower: Tower, walking: Walking) -> List<Text> {
  flags = """
    --lowest-floor {tower.lowest_floor} --highest-floor {tower.highest_floor} --lobby {tower.lobby}
    --cars {tower.cars} --capacity {tower.capacity} --floor-ms {tower.floor_ms}
    --door-open-ms {tower.door_open_ms} --door-hold-ms {tower.door_hold_ms}
    --door-close-ms {tower.door_close_ms} --person-ms {tower.person_ms}
    --wheelchair-ms {tower.wheelchair_ms} --allowance-ms {tower.allowance_ms}
    --stop-penalty-ms {tower.stop_penalty_ms} --wait-weight {tower.wait_weight}
    --longest-gap-ms {tower.longest_gap_ms} --longest-lag-ms {tower.longest_lag_ms}
    --wheelchair-places {tower.wheelchair_places}
    {if tower.stay_when_idle { "--stay-when-idle" } else { "" }}
    {if tower.reuse_ids_after_ms is some(ms) { "--reuse-ids-after-ms {ms}" } else { "" }}
    --walk-ms {walking.walk_ms} --wheelchair-walk-percent {walking.wheelchair_walk_percent}
    {walking.keypads.map((name, walks) => keypad_flag(name, walks)).join(" ")}
    """
  flags.words().map(word => copy word)
}

test "with any settings, a random crowd gets the model's replies and report" (seed: u64) {
  var rng = random.new(seed)
  Trial { tower, walking, asks } = random_trial(edit rng)
  with_server(flags_for(tower, walking), () => {
    var model = Model(tower, walking)
    for i, next in asks {
      expect ask(line_for(next), keypad: "keypad-{i % 3}") == model.ride(next)
    }

    expect ask("report") == model.report()
  })
}

// It goes by the replies alone, so it covers any reason, wherever in the server that's given.
test "every refusal shows in the report, unless it only repeats one that did" (seed: u64) {
  var rng = random.new(seed)
  Trial { tower, walking, asks } = random_trial(edit rng)
  var lines = asks.map(next => line_for(next))
  for _ in 0..8 {
    line = copy lines[rng.below(lines.size)]
    cut_short = line.first_bytes(line.size - rng.below(min(line.size, 20) + 1))
    for _ in 0..=rng.below(2) { lines.insert(rng.below(lines.size), cut_short) }
  }

  with_server(flags_for(tower, walking), () => {
    var refused = Set<protocol.Command?>(), skipped = 0
    for line in lines {
      match ask(line).words().list() {
        ["refused", _, "malformed" | "id_reused" | "full"] => skipped += 1
        ["refused", _, _] => _ = refused.add(protocol.parse(line))
        else => {}
      }
    }

    expect ask("report").ends_with(" refused={refused.size} skipped={skipped}\n")
  })
}
