// Keypads, the walks from them to the cars, and how long a car waits.
import server/scenarios
import /src/main { ask, totals, with_server }

with scenarios

test "a walk decides the wait, unless it's over before the car comes" {
  with_server(["--walk-ms", "8000"], () => {
    expect ask("ride a 0 0 5 1") == "assigned a A 8000\n"
    expect ask("ride b 100000 20 0 1") == "assigned b A 32000\n"
    expect ask("report") == totals(people: 2, waits: (20000, 32000), journey: 47250)
  })
}

test "the nearer car wins, and the keypad is part of the request" {
  east = "east=4000,4000,4000,9000,9000,9000"
  west = "west=9000,9000,9000,4000,4000,4000"
  with_server(["--keypad", east, "--keypad", west], () => {
    expect ask("ride a 0 0 5 1 @west") == "assigned a D 4000\n"
    expect ask("ride b 0 0 12 1 @east") == "assigned b A 4000\n"
    expect ask("ride a 0 0 5 1 @west") == "assigned a D 4000\n"
    expect ask("ride a 0 0 5 1 @east") == "refused a id_reused\n"
    expect ask("ride a 0 0 5 1") == "refused a id_reused\n"
    expect ask("ride c 0 0 5 1 @north") == "refused c no_such_keypad\n"
    expect ask("ride d 0 5 5 1 @north") == "refused d same_floor\n"
    expect ask("ride e 900000000 0 5 1 @north") == "refused e no_such_keypad\n"
    expect ask("ride f 0 0 5 @east 1") == "refused f malformed\n"
    expect ask("ride f 0 0 5 1 @") == "refused f malformed\n"
    expect ask("report")
      == totals(people: 2, waits: (4000, 4000), journey: 25250, refused: 3, skipped: 4)
  })
}

test "a keypad that wasn't set is named after a party's size, uses its id and moves no clock" {
  with_server(["--keypad", "east=4000"], () => {
    expect ask("ride a 0 0 5 17 @north") == "refused a party_too_large\n"
    expect ask("ride b 50000 0 5 1 @East") == "refused b no_such_keypad\n"
    expect ask("ride b 50000 0 5 1 @East") == "refused b no_such_keypad\n"
    expect ask("ride b 50000 0 5 1 @north") == "refused b id_reused\n"
    expect ask("ride c 0 0 5 1 @east") == "assigned c A 4000\n"
  })
}

test "a keypad's name may start with a dash, and may be used from any floor" {
  with_server(["--keypad", "-1=9000", "--keypad", "--cars=7000"], () => {
    expect ask("ride a 0 0 5 1 @--cars") == "assigned a A 7000\n"
    expect ask("ride b 0 3 0 1 @-1") == "assigned b B 9000\n"
  })
}

test "a wheelchair's walk is rounded up" {
  with_server(["--keypad", "hall=3333", "--wheelchair-walk-percent", "150"], () => {
    expect ask("ride a 0 0 5 2 1 @hall") == "assigned a A 5000\n"
    expect ask("ride b 100000 0 5 2 0 @hall") == "assigned b A 3333\n"
  })
}

test "a late request's walk counts from its own time" {
  with_server(["--cars", "1", "--walk-ms", "8000"], () => {
    expect ask("ride a 20000 0 5 1") == "assigned a A 8000\n"
    expect ask("ride b 17000 0 5 1") == "assigned b A 8000\n"
    expect ask("ride c 0 0 5 1") == "assigned c A 22000\n"
    expect ask("report") == totals(people: 3, waits: (12666, 22000), journey: 32666)
  })
}

test "a car is held for exactly the allowance" {
  with_server(["--cars", "1", "--allowance-ms", "10000", "--keypad", "far=12000"], () => {
    expect ask("ride a 0 0 5 1") == "assigned a A 2000\n"
    expect ask("ride b 0 0 5 1 @far") == "assigned b A 12000\n"
    expect ask("report") == totals(people: 2, waits: (7000, 12000), journey: 28500, delay: 10000)
  })
}

test "a party that would hold a car for longer than the allowance gets a later trip" {
  with_server(["--cars", "1", "--allowance-ms", "10000", "--keypad", "far=12001"], () => {
    expect ask("ride a 0 0 5 1") == "assigned a A 2000\n"
    expect ask("ride b 0 0 5 1 @far") == "assigned b A 34000\n"
    expect ask("report").contains(" longest_delay=0 ")
  })
}
