// Which request takes an id, and when that id is free again.
import server/scenarios
import /src/main { ask, totals, with_server }

with scenarios

test "an id belongs to its first request, whichever keypad sends it" {
  with_server([], () => {
    expect ask("ride a 0 0 12 1") == "assigned a A 2000\n"
    expect ask("ride a 0 0 13 1") == "refused a id_reused\n"
    expect ask("ride a 1 0 12 1") == "refused a id_reused\n"
    expect ask("ride a 0 0 12 1", keypad: "other") == "assigned a A 2000\n"
  })
}

test "by default an id is still taken a day later" {
  with_server([], () => {
    expect ask("ride a 0 0 5 1") == "assigned a A 2000\n"
    expect ask("ride a 86400000 0 5 1") == "refused a id_reused\n"
  })
}

test "an id is free at exactly the set time, which then counts from its new owner's" {
  with_server(["--reuse-ids-after-ms", "60000"], () => {
    expect ask("ride a 0 0 5 1") == "assigned a A 2000\n"
    expect ask("ride a 59999 0 7 2") == "refused a id_reused\n"
    expect ask("ride a 60000 0 7 2") == "assigned a A 2000\n"
    expect ask("ride a 119999 0 9 1") == "refused a id_reused\n"
    expect ask("ride a 120000 0 9 1") == "assigned a A 2000\n"
    expect ask("report") == totals(people: 4, journey: 21500, skipped: 2)
  })
}

test "the two times decide whether an id is free, and not the clock" {
  with_server(["--reuse-ids-after-ms", "60000"], () => {
    expect ask("ride a 0 0 5 1") == "assigned a A 2000\n"
    expect ask("ride b 100000 0 5 1") == "assigned b A 2000\n"
    expect ask("ride a 30000 0 7 1") == "refused a id_reused\n"
    expect ask("ride b 0 0 7 1") == "refused b id_reused\n"
    expect ask("ride a 60000 0 5 1") == "assigned a A 43000\n"
    expect ask("report")
      == totals(people: 3, waits: (15666, 43000), journey: 32333, delay: 1000, skipped: 2)
  })
}

test "two parties with one id both ride, though the first hasn't left the lobby" {
  with_server(["--cars", "1", "--reuse-ids-after-ms", "1000"], () => {
    expect ask("ride a 0 0 5 1") == "assigned a A 2000\n"
    expect ask("ride a 1000 0 9 1") == "assigned a A 2000\n"
    expect ask("report") == totals(people: 2, journey: 25750, delay: 1000)
  })
}

test "a request that's refused for its floors takes its id, and a malformed line doesn't" {
  with_server(["--reuse-ids-after-ms", "60000"], () => {
    expect ask("ride a 0 5 5 1") == "refused a same_floor\n"
    expect ask("ride a 1000 0 5 1") == "refused a id_reused\n"
    expect ask("ride a 60000 0 99 1") == "refused a no_such_floor\n"
    expect ask("ride a 60001 0 5 1") == "refused a id_reused\n"
    expect ask("ride a 120000 0 5") == "refused a malformed\n"
    expect ask("ride a 120000 0 5 1") == "assigned a A 2000\n"
    expect ask("report") == totals(people: 1, refused: 2, skipped: 3)
  })
}

test "a request that's refused for its floors holds its id from its time, even one far ahead" {
  with_server(["--reuse-ids-after-ms", "60000"], () => {
    expect ask("ride a 0 0 5 1") == "assigned a A 2000\n"
    expect ask("ride b 90000000 5 5 1") == "refused b same_floor\n"
    expect ask("ride b 60000 0 5 1") == "refused b id_reused\n"
    expect ask("ride c 80000000 0 5 1") == "assigned c A 2000\n"
    expect ask("ride b 90059999 0 5 1") == "refused b id_reused\n"
    expect ask("ride b 90060000 0 5 1") == "assigned b A 2000\n"
  })
}

test "a request that's refused for its time takes no id, and its copy is still refused" {
  with_server([], () => {
    expect ask("ride a 0 0 5 1") == "assigned a A 2000\n"
    expect ask("ride b 90000000 0 5 1") == "refused b too_far_ahead\n"
    expect ask("ride b -1 0 5 1") == "refused b bad_time\n"
    expect ask("ride b 9000000 0 5 1") == "assigned b A 2000\n"
    expect ask("ride b 90000000 0 5 1") == "refused b too_far_ahead\n"
    expect ask("ride b -2 0 5 1") == "refused b id_reused\n"
    expect ask("ride c 9000000 5 5 1") == "refused c same_floor\n"
    expect ask("ride c 9000000 5 6 1") == "refused c id_reused\n"
    expect ask("report") == totals(people: 2, refused: 3, skipped: 2)
  })
}

test "a mistyped time leaves an id with its owner, and it's free when it would have been" {
  with_server(["--reuse-ids-after-ms", "60000"], () => {
    expect ask("ride a 0 0 5 1") == "assigned a A 2000\n"
    expect ask("ride a 600000000 0 5 1") == "refused a too_far_ahead\n"
    expect ask("ride a 59999 0 5 1") == "refused a id_reused\n"
    expect ask("ride a 60000 0 5 1") == "assigned a A 2000\n"
    expect ask("report") == totals(people: 2, refused: 1, skipped: 1)
  })
}

test "the least and the greatest numbers are bad times, which leave an id as it was" {
  with_server(["--reuse-ids-after-ms", "60000"], () => {
    expect ask("ride a {Int.min_value()} 0 5 1") == "refused a bad_time\n"
    expect ask("ride a 0 0 5 1") == "assigned a A 2000\n"
    expect ask("ride a 306000000 0 5 1") == "refused a too_far_ahead\n"
    expect ask("ride a 60000 0 5 1") == "assigned a A 2000\n"
    expect ask("ride a {Int.max_value()} 0 5 1") == "refused a bad_time\n"
    expect ask("ride a {Int.max_value()} 0 6 1") == "refused a bad_time\n"
    expect ask("ride a -2 0 5 1") == "refused a id_reused\n"
    expect ask("ride a {Int.min_value()} 0 6 1") == "refused a id_reused\n"
    expect ask("ride a 0 0 5 1") == "assigned a A 2000\n"
  })
}
