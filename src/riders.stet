// Who is in a car at each point in its plan. Like rules.stet, this is only for claims.
import ./rules { adds_trip, load_change, places_taken }
import ./step { Call, Step }
import ./tower { Tower }
import ./trip { Trip, places_of }

spec fn load_change_of(tower: Tower, trip: Trip, call: Call) -> Int {
  if call.trip == trip { load_change(tower, call) } else { 0 }
}

// How many places those who are making this trip take, in a car that has just these steps left.
pub spec fn places_taken_by(tower: Tower, trip: Trip, remaining: [Step]) -> Int {
  -remaining.sum(step => load_change_of(tower, trip, step.call))
}

// At each point in the plan, whoever has yet to get on also has a later step to get off at.
pub spec fn drops_everyone_off(tower: Tower, steps: [Step]) -> Bool {
  every trip: Trip {
    every done in 0..=steps.size {
      0 <= places_taken_by(tower, trip, steps[done..]) <= places_taken(tower, steps[done..])
    }
  }
}

// How many steps of `was` come before index `done` of `now`.
spec fn done_before(done: Int, pickup: Int, dropoff: Int) -> Int {
  if done <= pickup { done } else if done <= dropoff + 1 { done - 1 } else { done - 2 }
}

proof fn adds_its_riders(
  tower: Tower,
  was: [Step],
  now: [Step],
  added: Trip,
  pickup: Int,
  dropoff: Int,
  trip: Trip,
  done: Int,
) {
  require adds_trip(was, now, added, pickup, dropoff) and 0 <= done <= now.size
  decreases now.size - done

  spec rest = was[done_before(done, pickup, dropoff)..]
  spec extra = if pickup < done <= dropoff + 1 { places_of(tower, added) } else { 0 }
  claim places_taken(tower, now[done..]) == places_taken(tower, rest) + extra
  claim places_taken_by(tower, trip, now[done..])
    == places_taken_by(tower, trip, rest) + if trip == added { extra } else { 0 }

  if done < now.size {
    adds_its_riders(tower, was, now, added, pickup, dropoff, trip, done + 1)
  }
}

pub proof fn still_drops_everyone_off(
  tower: Tower,
  was: [Step],
  now: [Step],
  added: Trip,
  pickup: Int,
  dropoff: Int,
) {
  require adds_trip(was, now, added, pickup, dropoff) and drops_everyone_off(tower, was)
  claim drops_everyone_off(tower, now)

  prove every trip: Trip {
    every done in 0..=now.size {
      0 <= places_taken_by(tower, trip, now[done..]) <= places_taken(tower, now[done..])
    }
  } by {
    adds_its_riders(tower, was, now, added, pickup, dropoff, trip, done)
  }
}

pub proof fn rest_drops_everyone_off(tower: Tower, steps: [Step], begun: Int) {
  require drops_everyone_off(tower, steps) and 0 <= begun <= steps.size
  claim drops_everyone_off(tower, steps[begun..])
}
