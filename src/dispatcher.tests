import ./helpers { small }

fn with_one_car() -> Dispatcher { Dispatcher { bank: Bank(Tower { ..small, cars: 1 }) } }

test "a full plan refuses a party, and a late copy of its request can't add it" {
  var dispatcher = with_one_car()
  request = Request { time: 0, from: 0, to: 20, people: 4 }
  for i in 0..500 { expect dispatcher.answer("{i}", request) is :assigned(0, _) }

  expect dispatcher.answer("extra", request) == :busy
  expect dispatcher.answer("later", Request { ..request, time: 60_000 }) is :assigned(0, _)
  expect dispatcher.answer("last", Request { ..request, time: 99_000_000 }) == :assigned(0, 200)
  expect dispatcher.answer("extra", request) == :busy
}

test "a request that makes no sense doesn't move the clock" {
  var dispatcher = with_one_car()
  expect dispatcher.answer("a", Request { time: 9000, from: 3, to: 3, people: 1 })
    == :flawed(:same_floor)
  expect dispatcher.answer("b", Request { time: 0, from: 0, to: 3, people: 1 }) == :assigned(0, 200)
}
