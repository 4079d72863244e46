// The terms that the claims are written in. They call none of the planning code, so that one slip
// can't change both.
import ./step { Call, Position, Step }
import ./tower { Tower }

pub spec fn floor_of(call: Call) -> Int {
  match call.move {
    :board => call.trip.from
    :alight => call.trip.to
  }
}

pub spec fn load_change(call: Call) -> Int {
  match call.move {
    :board => call.trip.people
    :alight => -call.trip.people
  }
}

pub spec fn position_before(start: Position, steps: [Step], index: Int) -> Position {
  if 0 < index <= steps.size { steps[index - 1].after } else { start }
}

// The step leaves just enough time for the doors, the travel, the people and their wheelchairs.
pub spec fn is_timed(tower: Tower, before: Position, step: Step) -> Bool {
  trip = step.call.trip
  floors = max(step.after.floor - before.floor, before.floor - step.after.floor)
  arrives = before.leaves + floors * tower.floor_ms
  transfer = trip.people * tower.person_ms + trip.wheelchairs * tower.wheelchair_ms
  step.after.floor == floor_of(step.call)
    and step.at == (if floors == 0 { before.opens } else { arrives + tower.door_open_ms })
    and step.after.opens == step.at + transfer
    and step.after.leaves == step.after.opens + tower.door_hold_ms + tower.door_close_ms
}

pub spec fn is_counted(before: Position, step: Step) -> Bool {
  step.after.load == before.load + load_change(step.call)
}

// The car's direction is its latest party's. While anyone is in it, that stays the same, and it
// never moves the other way.
pub spec fn keeps_direction(before: Position, step: Step) -> Bool {
  rise = step.after.floor - before.floor
  step.after.is_going_up == (step.call.trip.from < step.call.trip.to)
    and if before.load > 0 {
      step.after.is_going_up == before.is_going_up
        and (if before.is_going_up { rise >= 0 } else { rise <= 0 })
    }
}

pub spec fn follows(tower: Tower, before: Position, step: Step) -> Bool {
  is_timed(tower, before, step) and is_counted(before, step) and keeps_direction(before, step)
}
