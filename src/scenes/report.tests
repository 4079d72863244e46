// What the report counts.
import tasks
import server/scenarios
import /src/main { ask, totals, with_server }

with scenarios

test "the report counts each person once, whether their ride is planned or over" {
  with_server(["--cars", "1"], () => {
    expect ask("report") == totals(people: 0, waits: (0, 0), journey: 0)

    // The second party puts the first one's arrival back from 25.5 s to 39 s, and arrives at 21 s.
    for _ in 0..2 {
      expect ask("ride a 0 0 10 1") == "assigned a A 2000\n"
      expect ask("ride b 0 0 5 3") == "assigned b A 3000\n"
      expect ask("ride c 0 0 0 1") == "refused c same_floor\n"
    }

    expect ask("report")
      == totals(people: 4, waits: (2750, 3000), journey: 25500, delay: 13500, refused: 1)

    expect ask("ride d 900000 0 10 1") == "assigned d A 2000\n"
    report = ask("report")
    expect report
      == totals(people: 5, waits: (2600, 3000), journey: 25500, delay: 13500, refused: 1)
    expect ask(report) == ""
  })
}

test "the report counts each reply that skips a request, but not a retransmission" {
  with_server([], () => {
    expect ask("ride a 0 0 5 1") == "assigned a A 2000\n"
    expect ask("ride a 1000 0 7 1") == "refused a id_reused\n"
    expect ask("ride a 1000 0 7 1") == "refused a id_reused\n"
    expect ask("ride b 1000 0") == "refused b malformed\n"
    expect ask("ride") == "refused ? malformed\n"
    expect ask("ride a 0 0 5 1") == "assigned a A 2000\n"
    expect ask("report") == totals(people: 1, skipped: 4)
  })
}

test "keypads that send the same bad lines at once are each counted" {
  with_server([], () => {
    lines = ["ride a 0 0 5 1", "ride a 0 0 6 1", "ride a"]
    _ = simulate(only: [], () => tasks.map_index(6, i => ask(lines[i % 3], keypad: "keypad-{i}")))
    expect ask("report").ends_with(" refused=0 skipped=4\n")
  })
}
