// What a log may hold, whether its entries are typed or uploaded.
import ./contest { Details }

// These are far more than an evening needs, and they bound the work of the check, which compares
// every two entries that a pair of stations have for each other.
pub const max_entries = 1_000
pub const max_entries_per_callsign = 20

// How far ahead of the server's clock an operator's may be.
pub const clock_allowance = 5m

pub type TimeFault = outside_contest | yet_to_come

// Why a contact can't have this time, if it can't. `now` is by the server's clock.
pub fn time_fault(details: Details, at: Moment, now: Moment) -> TimeFault? {
  if not (details.starts <= at <= details.ends) { return :outside_contest }
  if at > now + clock_allowance { :yet_to_come } else { none }
}

pub fn not_started(details: Details) -> Text {
  "The contest hasn't started yet. It runs {details.hours()}."
}
