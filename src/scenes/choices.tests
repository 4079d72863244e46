// Which car and trip a party gets, and how the settings change that.
import server/scenarios
import /src/main { ask, totals, with_server }

with scenarios

test "a request gets a car and a wait, by the settings" {
  with_server(["--floor-ms", "1000", "--door-open-ms", "500"], () => {
    expect ask("ride a 0 3 12 1") == "assigned a A 3500\n"
  })
}

test "a car starts at the lobby, serves a basement, and can be set to stay where it ends up" {
  with_server(["--cars", "1", "--lowest-floor", "-2", "--lobby", "1", "--stay-when-idle"], () => {
    expect ask("ride a 0 -2 3 1") == "assigned a A 6500\n"
    expect ask("ride b 100000 1 -1 1") == "assigned b A 5000\n"
    expect ask("ride c 100000 -3 1 1") == "refused c no_such_floor\n"
  })
}

// Sends one person from the lobby to each floor, 300 ms apart, and returns their cars' letters.
fn cars_for(floors: [Int]) -> Text {
  var letters = ""
  for i, floor in floors {
    letters.add(ask("ride {i} {i * 300} 0 {floor} 1").words().get(2) else panic("it's answered"))
  }

  letters
}

test "by default a lobby crowd gets a car for each floor, and a high penalty mixes them" {
  floors = [9, 4, 9, 4, 15, 9, 4, 15, 15, 4, 9, 20, 2, 20, 2, 9, 4]
  (settings, letters): (List<Text>, Str) =
    each(([], "ABABCABCCBADEDEAB"), (["--stop-penalty-ms", "30000"], "AAAAAAAAAAABBBBAA"))
  with_server(settings, () => { expect cars_for(floors) == letters })
}

test "a party that shares a car doesn't make it pass its next stop, even where that costs less" {
  with_server(["--cars", "1"], () => {
    expect ask("ride a 0 0 2 2") == "assigned a A 2000\n"
    expect ask("ride b 0 5 11 2 1") == "assigned b A 28500\n"

    // It could join the first party at 13 s, if the car then passed floor 5 and came back to it.
    expect ask("ride c 0 1 7 4") == "assigned c A 25500\n"
  })
}

test "with no allowance, even one more person's boarding is too much delay" {
  with_server(["--cars", "1", "--allowance-ms", "0"], () => {
    expect ask("ride a 0 0 5 1") == "assigned a A 2000\n"
    expect ask("ride b 0 0 5 1") == "assigned b A 34000\n"
    expect ask("report") == totals(people: 2, waits: (18000, 34000), journey: 34000)
  })
}
