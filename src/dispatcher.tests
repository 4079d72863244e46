import ./helpers { small }

fn with_one_car() -> Dispatcher { Dispatcher { bank: Bank(Tower { ..small, cars: 1 }) } }

test "a full plan refuses a party, and a late copy of its request can't add it" {
  var dispatcher = with_one_car()
  request = Request { time: 0, from: 0, to: 20, people: 4 }
  for i in 0..500 { expect dispatcher.answer("{i}", request) is :assigned(0, _) }

  expect dispatcher.answer("extra", request) == :busy
  expect dispatcher.answer("later", Request { ..request, time: 60_000 }) is :assigned(0, _)
  expect dispatcher.answer("last", Request { ..request, time: 99_000_000 }) == :assigned(0, 200)
  expect dispatcher.answer("extra", request) == :busy

  report = dispatcher.report()
  expect report.tally.people == 502 * 4 and report.refused == 1
}

test "a request that makes no sense doesn't move the clock" {
  var dispatcher = with_one_car()
  expect dispatcher.answer("a", Request { time: 9000, from: 3, to: 3, people: 1 })
    == :flawed(:same_floor)
  expect dispatcher.answer("b", Request { time: 0, from: 0, to: 3, people: 1 }) == :assigned(0, 200)
}

test "a request from long before the clock waits its turn behind those in the plan" {
  var dispatcher = with_one_car()
  request = Request { time: 3_600_000, from: 0, to: 3, people: 4 }
  expect dispatcher.answer("now", request) == :assigned(0, 200)

  // The car is back for it after two stops of 1040 ms and six floors.
  expect dispatcher.answer("old", Request { ..request, time: 0 }) == :assigned(0, 3_608_280)
  expect dispatcher.report().tally.people == 8
}
