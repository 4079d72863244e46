// The building, its cars and the dispatch settings, which are fixed for a run of the server.
import cli

pub type Floor = Int where -1000 <= it <= 1000
pub type People = Int where 1 <= it <= 200
pub type Places = Int where 1 <= it <= 200
pub type CarCount = Int where 1 <= it <= 26
pub type Weight = Int where 1 <= it <= 100

// Every time is in milliseconds. Most settings can be up to a day.
pub type Span = Int where 0 <= it <= 86_400_000
pub type NonzeroSpan = Int where 1 <= it <= 86_400_000

// These can be as long as any recording. A gap is ahead of the clock, and a lag is behind it. An
// id's lifetime runs from the time of the request that took it until it's free again.
pub type Gap = Int where 1 <= it <= 1_000_000_000_000_000
pub type Lag = Int where 0 <= it <= 1_000_000_000_000_000
pub type IdLifetime = Int where 1 <= it <= 1_000_000_000_000_000

pub data Tower is cli.Cli {
  lowest_floor: Floor = 0,
  highest_floor: Floor = 20,
  lobby: Floor = 0,                  // the floor where the cars start, and return when idle
  cars: CarCount = 6,                // how many cars, lettered from A
  capacity: Places = 16,             // how many places a car has
  wheelchair_places: Places = 3,     // how many places a wheelchair user takes in all
  floor_ms: NonzeroSpan = 1500,      // to travel one floor
  door_open_ms: Span = 2000,         // for the doors to open
  door_hold_ms: Span = 3000,         // that the doors stay open after the last person
  door_close_ms: Span = 2500,        // for the doors to close
  person_ms: Span = 1000,            // for each person to get on, or off
  wheelchair_ms: Span = 6000,        // extra for each wheelchair user to get on, or off
  allowance_ms: Span = 30_000,       // the most that later requests may delay a party, in total
  stop_penalty_ms: Span = 10_000,    // what one more stop costs, as a delay to one person
  wait_weight: Weight = 1,           // how many times as much waiting costs as riding
  stay_when_idle: Bool = false,      // leave an idle car where it is
  longest_gap_ms: Gap = 86_400_000,  // the most that a request's time may be ahead of the clock
  longest_lag_ms: Lag = 60_000,      // the most that a request's time may be behind the clock
  // how much later a request's time must be to use an id again
  reuse_ids_after_ms: IdLifetime? = none,
}
  where lowest_floor <= lobby <= highest_floor,
    "--lobby must be between --lowest-floor and --highest-floor"

pub fn Tower.has_floor(self, floor: Int) -> Bool { @lowest_floor <= floor <= @highest_floor }
