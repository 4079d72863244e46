// Times that are too far ahead of the clock, or behind it.
import server/scenarios
import /src/main { ask, totals, with_server }

with scenarios

test "a time with one digit too many or too few is refused, and spoils nothing" {
  (time, reason) = each((306000000, "too_far_ahead"), (3060000, "too_far_behind"))
  with_server([], () => {
    expect ask("ride a 30600000 0 5 1") == "assigned a A 2000\n"
    expect ask("ride b {time} 0 9 1") == "refused b {reason}\n"
    expect ask("ride c 30601000 0 5 1") == "assigned c A 2000\n"
    expect ask("report") == totals(people: 2, journey: 19000, delay: 1000, refused: 1)
  })
}

test "a wrong time within the gap is believed, even after a good one" {
  with_server([], () => {
    expect ask("ride a 30600000 0 5 1") == "assigned a A 2000\n"
    expect ask("ride b 40600000 0 5 1") == "assigned b A 2000\n"
    expect ask("ride c 30601000 0 5 1") == "refused c too_far_behind\n"
    expect ask("report") == totals(people: 2, refused: 1)
  })
}

test "exactly the longest lag is allowed, and other mistakes are named before a time far behind" {
  with_server([], () => {
    expect ask("ride a 100000 0 5 1") == "assigned a A 2000\n"
    expect ask("ride b 39999 0 5 1") == "refused b too_far_behind\n"
    expect ask("ride c 40000 0 5 1") == "assigned c A 63000\n"
    expect ask("ride d 0 5 5 1") == "refused d same_floor\n"
    expect ask("ride e 0 0 5 1 @north") == "refused e no_such_keypad\n"
    expect ask("report")
      == totals(people: 2, waits: (32500, 63000), journey: 49500, delay: 1000, refused: 3)
  })
}

test "exactly the longest gap is allowed, and a refusal stands once the clock has caught up" {
  with_server(["--longest-gap-ms", "60000"], () => {
    expect ask("ride a 0 0 5 1") == "assigned a A 2000\n"
    expect ask("ride b 60001 0 5 1") == "refused b too_far_ahead\n"
    expect ask("ride c 60000 0 5 1") == "assigned c A 2000\n"
    expect ask("ride b 60001 0 5 1") == "refused b too_far_ahead\n"
    expect ask("ride d 120000 0 5 1") == "assigned d A 2000\n"
  })
}

test "a refusal doesn't start the clock, and another flaw is named before a time far ahead" {
  with_server([], () => {
    expect ask("ride a 5 0 99 1") == "refused a no_such_floor\n"
    expect ask("ride b 1800000000000 0 5 1") == "assigned b A 2000\n"
    expect ask("ride c 18000000000000 3 3 1") == "refused c same_floor\n"
    expect ask("ride d 1800086400001 0 5 1") == "refused d too_far_ahead\n"
    expect ask("ride e 1800086400000 0 5 1") == "assigned e A 2000\n"
  })
}

test "the highest setting for the gap lets the first time there is be followed by the last" {
  with_server(["--longest-gap-ms", "1000000000000000"], () => {
    expect ask("ride a 0 0 5 1") == "assigned a A 2000\n"
    expect ask("ride b 1000000000000000 0 5 1") == "assigned b A 2000\n"
  })
}

test "the highest setting for the lag lets the last time there is be followed by the first" {
  with_server(["--longest-lag-ms", "1000000000000000"], () => {
    expect ask("ride a 1000000000000000 0 5 1") == "assigned a A 2000\n"
    expect ask("ride b 0 0 5 1") == "assigned b A 1000000000003000\n"
  })
}
