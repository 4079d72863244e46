const pair = Request { time: 0, from: 0, to: 5, people: 2 }

test "a party with any wheelchair takes its percentage of the walk, rounded up" {
  walking = Walking { walk_ms: 3333, wheelchair_walk_percent: 101 }
  expect walking.to_cars(pair, 2) == [3333, 3333]
  expect walking.to_cars(Request { ..pair, wheelchairs: each(1, 2) }, 2) == [3367, 3367]
}

test "a wheelchair doubles a walk by default, and may make the longest ten times as long" {
  request = Request { ..pair, wheelchairs: 1 }
  expect Walking { walk_ms: 4000 }.to_cars(request, 1) == [8000]
  expect Walking { walk_ms: 86_400_000, wheelchair_walk_percent: 1000 }.to_cars(request, 1)
    == [864_000_000]
}
