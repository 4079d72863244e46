// The order in which parties get on at a stop.
import server/scenarios
import /src/main { ask, totals, with_server }

with scenarios

test "the nearer party gets on first, and a tie goes to the one that asked first" {
  with_server(["--cars", "1", "--keypad", "far=10000", "--keypad", "near=3000"], () => {
    expect ask("ride a 0 0 5 1 @far") == "assigned a A 10000\n"
    expect ask("ride b 0 0 5 1 @near") == "assigned b A 3000\n"
    expect ask("ride c 0 0 5 1 @far") == "assigned c A 11000\n"
    expect ask("report") == totals(people: 3, waits: (8000, 11000), journey: 28000, delay: 1000)
  })
}

test "a later party that's going the other way waits its turn" {
  with_server(["--cars", "1"], () => {
    expect ask("ride a 0 5 0 1") == "assigned a A 9500\n"
    expect ask("ride b 1000 5 6 1") == "assigned b A 40500\n"
    expect ask("report") == totals(people: 2, waits: (25000, 40500), journey: 38000)
  })
}

test "a party that's going the other way may still go first if it reaches the car first" {
  with_server(["--cars", "1", "--keypad", "far=9000"], () => {
    expect ask("ride a 0 5 0 1 @far") == "assigned a A 9500\n"
    expect ask("ride b 1000 5 6 1") == "assigned b A 8500\n"
  })
}

test "a party walks straight in at doors that are held open for another" {
  with_server(["--cars", "1", "--keypad", "far=20000"], () => {
    expect ask("ride a 0 0 5 1") == "assigned a A 2000\n"
    expect ask("ride b 0 0 5 1 @far") == "assigned b A 20000\n"
    expect ask("ride c 12000 0 5 1") == "assigned c A 0\n"
    expect ask("report") == totals(people: 3, waits: (7333, 20000), journey: 33000, delay: 18000)
  })
}

test "a car that waits with its doors closed opens them for a party that comes first" {
  with_server(["--cars", "1", "--keypad", "far=20000"], () => {
    expect ask("ride b 0 0 5 1 @far") == "assigned b A 20000\n"
    expect ask("ride c 12000 0 5 1") == "assigned c A 2000\n"
  })
}

test "a pickup that's less than the doors' opening time away isn't passed" {
  (time, wait) = each((18_000, 0), (18_001, 2999))
  with_server(["--cars", "1", "--keypad", "far=20000"], () => {
    expect ask("ride a 0 0 5 1") == "assigned a A 2000\n"
    expect ask("ride b 0 0 5 1 @far") == "assigned b A 20000\n"
    expect ask("ride c {time} 0 5 1") == "assigned c A {wait}\n"
  })
}
