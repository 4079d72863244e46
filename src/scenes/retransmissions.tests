// A request that's sent again gets its first answer, and adds nobody.
import tasks
import server/scenarios
import /src/main { ask, totals, with_server }

with scenarios

test "a retransmitted request gets the same car, and adds no passengers" {
  with_server(["--cars", "2", "--capacity", "4"], () => {
    for _ in 0..3 { expect ask("ride a 0 0 12 3") == "assigned a A 2000\n" }

    expect ask("ride b 0 0 12 4") == "assigned b B 2000\n"
    expect ask("ride c 0 0 12 1") == "assigned c A 5000\n"

    // It's the same long after the ride is over.
    expect ask("ride d 900000 0 12 4") == "assigned d A 2000\n"
    expect ask("ride b 0 0 12 4") == "assigned b B 2000\n"
    expect ask("ride e 900000 0 12 4") == "assigned e B 2000\n"
  })
}

test "the same request, written another way, is a retransmission" {
  with_server([], () => {
    expect ask("ride a 0 0 5 1") == "assigned a A 2000\n"
    expect ask("ride a 0 0 5 1 0") == "assigned a A 2000\n"
    expect ask("ride a 000 0 05 1") == "assigned a A 2000\n"
    expect ask("ride a 0 0 5 1 1") == "refused a id_reused\n"
    expect ask("report") == totals(people: 1, skipped: 1)
  })
}

test "a copy gets its first wait after its pickup is put back, and the report has the later one" {
  with_server(["--cars", "1"], () => {
    expect ask("ride a 0 10 15 1") == "assigned a A 17000\n"
    expect ask("ride b 0 0 12 1") == "assigned b A 2000\n"
    expect ask("ride a 0 10 15 1") == "assigned a A 17000\n"
    expect ask("report") == totals(people: 2, waits: (21000, 40000), journey: 42250, delay: 23000)
  })
}

test "a late copy of a request gets the same answer, however often its id has been taken since" {
  with_server(["--reuse-ids-after-ms", "60000"], () => {
    for _ in 0..2 {
      expect ask("ride a 0 3 5 1") == "assigned a A 6500\n"
      expect ask("ride a 59999 0 7 2") == "refused a id_reused\n"
      expect ask("ride a 60000 5 5 1") == "refused a same_floor\n"
      expect ask("ride a 120000 0 7 2") == "assigned a A 2000\n"
    }

    // It has to be an exact copy, and it doesn't take the id back.
    expect ask("ride a 0 3 5 2") == "refused a id_reused\n"
    expect ask("ride a 0 3 5 1") == "assigned a A 6500\n"
    expect ask("ride a 179999 0 5 1") == "refused a id_reused\n"
    expect ask("report")
      == totals(people: 3, waits: (3500, 6500), journey: 20666, refused: 1, skipped: 4)
  })
}

test "a copy gets its first answer however far behind it is, and a correction may use its id" {
  with_server(["--longest-lag-ms", "0"], () => {
    expect ask("ride a 0 0 5 1") == "assigned a A 2000\n"
    expect ask("ride b 100000 0 5 1") == "assigned b A 2000\n"
    expect ask("ride a 0 0 5 1") == "assigned a A 2000\n"
    expect ask("ride c 99999 0 5 1") == "refused c too_far_behind\n"
    expect ask("ride c 100000 0 5 1") == "assigned c A 3000\n"
    expect ask("ride c 99999 0 5 1") == "refused c too_far_behind\n"
    expect ask("report")
      == totals(people: 3, waits: (2333, 3000), journey: 19000, delay: 1000, refused: 1)
  })
}

test "keypads that ask at once, and repeat each other, don't overfill a car" {
  with_server(["--cars", "3", "--capacity", "4"], () => {
    replies = simulate(only: [], () => {
      tasks.map_index(6, i => ask("ride {i % 3} 0 0 12 3", keypad: "keypad-{i}"))
    })

    expect replies[..3] == replies[3..]
    expect replies[..3].map(reply => copy reply["assigned 0 ".size..]).sorted()
      == ["A 2000\n", "B 2000\n", "C 2000\n"]
  })
}

test "keypads that send an id's old and new requests at once add each party once" {
  with_server(["--cars", "2", "--capacity", "4", "--reuse-ids-after-ms", "1000"], () => {
    expect ask("ride a 0 0 12 3") == "assigned a A 2000\n"
    replies = simulate(only: [], () => {
      tasks.map_index(6, i => ask("ride a {i % 2 * 1000} 0 12 3", keypad: "keypad-{i}"))
    })

    for i, reply in replies { expect reply == "assigned a {["A", "B"][i % 2]} 2000\n" }

    expect ask("report").starts_with("totals people=6 ")
  })
}

test "mistyped times that share an id, and are each sent twice at once, each count once" {
  with_server([], () => {
    expect ask("ride a 0 0 5 1") == "assigned a A 2000\n"
    lines = ["ride b 90000000 0 5 1", "ride b -1 0 5 1"]
    _ = simulate(only: [], () => tasks.map_index(4, i => ask(lines[i % 2], keypad: "keypad-{i}")))
    expect ask("report").ends_with(" refused=2 skipped=0\n")
  })
}
