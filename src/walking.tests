const pair = Request { time: 0, from: 0, to: 5, people: 2 }

test "a party with any wheelchair takes its percentage of the walk, rounded up" {
  walking = WalkFlags { walk_ms: 3333, wheelchair_walk_percent: 101 }.to_walking(2)
  expect walking.to_cars(pair, 2) == [3333, 3333]
  expect walking.to_cars(Request { ..pair, wheelchairs: each(1, 2) }, 2) == [3367, 3367]
}

test "a wheelchair doubles a walk by default, and may make the longest ten times as long" {
  request = Request { ..pair, wheelchairs: 1 }
  expect WalkFlags { walk_ms: 4000 }.to_walking(1).to_cars(request, 1) == [8000]

  longest = WalkFlags { walk_ms: 86_400_000, wheelchair_walk_percent: 1000 }.to_walking(1)
  expect longest.to_cars(request, 1) == [864_000_000]
}

fn for_two_cars(keypads: [Text]) -> Walking {
  WalkFlags { keypads: keypads.map(keypad => cli.AnyText(keypad)) }.to_walking(2)
}

test "a keypad has one walk for every car, or one for each" {
  walking = for_two_cars(["east=0,86400000", "East=7"])
  expect walking.to_cars(Request { ..pair, keypad: "east" }, 2) == [0, 86_400_000]
  expect walking.to_cars(Request { ..pair, keypad: "East" }, 2) == [7, 7]
  expect walking.to_cars(Request { ..pair, keypad: "EAST" }, 2) is none
}

test "a keypad needs a new name that's like an id" {
  expect for_two_cars(["{each("", "a b", "@a", "x".repeat(65))}=5"]) fails :bad_name
  expect for_two_cars(["east=5", "west=5", "east=5"]) fails :repeated_name
}

test "a keypad needs the right number of walks, which are in range" {
  walks = each("", "=", "=5,", "=,5", "=5s", "=5=5", "=-1", "=1,86400001")
  expect for_two_cars(["east{walks}"]) fails :bad_walk
  expect for_two_cars(["east=1,2,3"]) fails :wrong_count
}
