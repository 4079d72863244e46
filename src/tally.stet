// The figures that runs with different settings are compared by.
import ./rules { people_picked_up }
import ./step { Step }

// The totals are over people, so a party of three counts three times.
pub type Tally {
  pub readonly people: Int = 0,
  pub readonly longest_wait: Int = 0,
  pub readonly longest_delay: Int = 0,
  total_wait: i128 = 0,
  total_journey: i128 = 0,
}

pub fn Tally.new() -> Tally { Tally {} }

pub fn Tally.add(edit self, steps: [Step]) {
  claim @people == old @people + people_picked_up(steps)

  for step in steps {
    trip = step.call.trip
    elapsed = step.at - trip.time
    @longest_delay = max(@longest_delay, step.at - step.call.promised)
    match step.call.move {
      :board(_) => {
        @people += trip.people
        @longest_wait = max(@longest_wait, elapsed)
        @total_wait += i128(elapsed) * trip.people
      }
      :alight => @total_journey += i128(elapsed) * trip.people
    }
  }
}

pub fn Tally.mean_wait(self) -> Int { @mean(@total_wait) }

pub fn Tally.mean_journey(self) -> Int { @mean(@total_journey) }

fn Tally.mean(self, total: i128) -> Int {
  if @people == 0 { 0 } else { Int(total / @people) }
}
