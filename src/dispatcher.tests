import random
import ./draws { Ask, Trial, random_tower, random_trial, random_trial_in }
import ./helpers { no_walking, small }
import ./model { Model }
import ./protocol { answer_text, report_text }

fn with_one_car(tower: Tower = small) -> Dispatcher {
  Dispatcher(Tower { ..tower, cars: 1 }, no_walking())
}

const any_lag = Tower { ..small, longest_lag_ms: 1_000_000_000_000_000 }

test "a full plan refuses a party, and a late copy of its request can't add it" {
  var dispatcher = with_one_car()
  request = Request { time: 0, from: 0, to: 20, people: 4 }
  for i in 0..500 {
    expect dispatcher.answer("{i}", request) is :decided(:assigned(0, _))
  }

  expect dispatcher.answer("extra", request) == :decided(:busy)
  expect dispatcher.answer("mistyped", Request { ..request, time: 99_000_000 })
    == :decided(:too_far_ahead)
  expect dispatcher.answer("later", Request { ..request, time: 60_000 })
    is :decided(:assigned(0, _))
  expect dispatcher.answer("last", Request { ..request, time: 86_000_000 })
    == :decided(:assigned(0, 200))
  expect dispatcher.answer("extra", request) == :decided(:busy)

  report = dispatcher.report()
  expect report.tally.people == 502 * 4 and report.refused == 2
}

test "a request that makes no sense doesn't move the clock" {
  var dispatcher = with_one_car()
  expect dispatcher.answer("a", Request { time: 9000, from: 3, to: 3, people: 1 })
    == :decided(:flawed(:same_floor))
  expect dispatcher.answer("b", Request { time: 0, from: 0, to: 3, people: 1 })
    == :decided(:assigned(0, 200))
}

test "a request from long before the clock waits its turn behind those in the plan" {
  var dispatcher = with_one_car(any_lag)
  request = Request { time: 3_600_000, from: 0, to: 3, people: 4 }
  expect dispatcher.answer("now", request) == :decided(:assigned(0, 200))

  // The car is back for it after two stops of 1040 ms and six floors.
  expect dispatcher.answer("old", Request { ..request, time: 0 })
    == :decided(:assigned(0, 3_608_280))
  expect dispatcher.report().tally.people == 8
}

test "a first time that's far ahead is believed, so those that follow are too far behind" {
  var dispatcher = with_one_car()
  request = Request { time: 306_000_000, from: 0, to: 3, people: 4 }
  expect dispatcher.answer("mistyped", request) == :decided(:assigned(0, 200))
  expect dispatcher.answer("next", Request { ..request, time: 30_610_000 })
    == :decided(:too_far_behind)
}

test "if any lag is allowed, no plan moves on after a first time that's far ahead, and they fill" {
  var dispatcher = with_one_car(any_lag)
  request = Request { time: 306_000_000, from: 0, to: 3, people: 4 }
  expect dispatcher.answer("mistyped", request) == :decided(:assigned(0, 200))

  // Each of these rides would be over before the next, had the clock not moved.
  for i in 1..500 {
    time = 30_600_000 + i * 10_000
    expect dispatcher.answer("{i}", Request { ..request, time })
      == :decided(:assigned(0, 306_000_200 + i * 8080 - time))
  }

  expect dispatcher.answer("that evening", Request { ..request, time: 70_000_000 })
    == :decided(:busy)
}

fn ask_both(edit dispatcher: Dispatcher, edit model: Model, ask: Ask) {
  expect answer_text(ask.id, dispatcher.answer(ask.id, ask.request)) == model.ride(ask)
  expect dispatcher.bank == model.bank
  expect report_text(dispatcher.report()) == model.report()
}

test "a random crowd gets the model's answers, plans and reports" (seed: u64) {
  var rng = random.new(seed)
  Trial { tower, walking, asks } = random_trial(edit rng)
  var dispatcher = Dispatcher(tower, walking)
  var model = Model(tower, walking)
  for ask in asks { ask_both(edit dispatcher, edit model, ask) }
}

test "a random crowd that finds the plans full gets the model's answers too" (seed: u64) {
  var rng = random.new(seed)
  tower = Tower { ..random_tower(edit rng), cars: 1, floor_ms: 10 }
  Trial { walking, asks, .. } = random_trial_in(edit rng, tower)
  var dispatcher = Dispatcher(tower, walking)
  var model = Model(tower, walking)
  request = Request { time: asks[0].request.time, from: 0, to: 5, people: tower.capacity }
  for i in 0..500 {
    _ = dispatcher.answer("early-{i}", request)
    _ = model.ride(Ask { id: "early-{i}", request })
  }

  for ask in asks { ask_both(edit dispatcher, edit model, ask) }

  expect asks.any(ask => dispatcher.answer(ask.id, ask.request) == :decided(:busy))
}
