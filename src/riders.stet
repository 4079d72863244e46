// Who is in a car at each point in its plan. Like rules.stet, this is only for claims.
import ./rules { adds_trip, load_change, people_aboard }
import ./step { Call, Step }
import ./trip { Trip }

spec fn load_change_of(trip: Trip, call: Call) -> Int {
  if call.trip == trip { load_change(call) } else { 0 }
}

// How many people are making this trip in a car that has just these steps left.
pub spec fn riders_of(trip: Trip, remaining: [Step]) -> Int {
  -remaining.sum(step => load_change_of(trip, step.call))
}

// At each point in the plan, whoever has yet to get on also has a later step to get off at.
pub spec fn drops_everyone_off(steps: [Step]) -> Bool {
  every trip: Trip {
    every done in 0..=steps.size {
      0 <= riders_of(trip, steps[done..]) <= people_aboard(steps[done..])
    }
  }
}

// How many steps of `was` come before index `done` of `now`.
spec fn done_before(done: Int, pickup: Int, dropoff: Int) -> Int {
  if done <= pickup { done } else if done <= dropoff + 1 { done - 1 } else { done - 2 }
}

proof fn adds_its_riders(
  was: [Step],
  now: [Step],
  added: Trip,
  pickup: Int,
  dropoff: Int,
  trip: Trip,
  done: Int,
) {
  require adds_trip(was, now, added, pickup, dropoff) and 0 <= done <= now.size
  decreases now.size - done

  spec rest = was[done_before(done, pickup, dropoff)..]
  spec extra = if pickup < done <= dropoff + 1 { added.people } else { 0 }
  claim people_aboard(now[done..]) == people_aboard(rest) + extra
  claim riders_of(trip, now[done..])
    == riders_of(trip, rest) + if trip == added { extra } else { 0 }

  if done < now.size {
    adds_its_riders(was, now, added, pickup, dropoff, trip, done + 1)
  }
}

pub proof fn still_drops_everyone_off(
  was: [Step],
  now: [Step],
  added: Trip,
  pickup: Int,
  dropoff: Int,
) {
  require adds_trip(was, now, added, pickup, dropoff) and drops_everyone_off(was)
  claim drops_everyone_off(now)

  prove every trip: Trip {
    every done in 0..=now.size {
      0 <= riders_of(trip, now[done..]) <= people_aboard(now[done..])
    }
  } by {
    adds_its_riders(was, now, added, pickup, dropoff, trip, done)
  }
}

pub proof fn rest_drops_everyone_off(steps: [Step], begun: Int) {
  require drops_everyone_off(steps) and 0 <= begun <= steps.size
  claim drops_everyone_off(steps[begun..])
}
