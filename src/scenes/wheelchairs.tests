// The places that wheelchair users take in a car.
import server/scenarios
import /src/main { ask, totals, with_server }

with scenarios

test "a party that needs more places than a car has is too large" {
  with_server([], () => {
    expect ask("ride a 0 0 5 16 16") == "refused a party_too_large\n"
    expect ask("ride b 0 0 5 7 5") == "refused b party_too_large\n"
    expect ask("ride c 0 0 5 6 5") == "assigned c A 2000\n"
    expect ask("ride d 0 0 5 1") == "assigned d B 2000\n"
    expect ask("report") == totals(people: 7, journey: 48000, refused: 2)

    most = Int.max_value()
    expect ask("ride e 0 0 5 {most} {most}") == "refused e party_too_large\n"
  })
}

test "a wheelchair user and one other fill a car for four" {
  with_server(["--cars", "1", "--capacity", "4"], () => {
    expect ask("ride a 0 0 5 1 1") == "assigned a A 2000\n"
    expect ask("ride b 0 0 5 1") == "assigned b A 9000\n"
    expect ask("ride c 0 0 5 1") == "assigned c A 48000\n"
    expect ask("report") == totals(people: 3, waits: (19666, 48000), journey: 40333, delay: 1000)
  })
}

test "a wheelchair that's set to take one place leaves room for the others" {
  with_server(["--cars", "1", "--capacity", "4", "--wheelchair-places", "1"], () => {
    expect ask("ride a 0 0 5 1 1") == "assigned a A 2000\n"
    expect ask("ride b 0 0 5 1") == "assigned b A 9000\n"
    expect ask("ride c 0 0 5 1") == "assigned c A 10000\n"
  })
}

test "room is kept for a wheelchair user who gets on at a later stop" {
  with_server(["--cars", "1", "--capacity", "4"], () => {
    expect ask("ride a 0 2 6 1 1") == "assigned a A 5000\n"
    expect ask("ride b 0 0 9 2") == "assigned b A 49000\n"
  })
}
