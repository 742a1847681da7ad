// The times that a resident is away from the care home.
pub module

import time { Date }

pub type AwayFor = hospital | other
pub type WaitingDays = Int where 0 <= it <= 365

// Whole days away, from `from` through `to`. One without `to` hasn't ended.
pub data Absence { from: Date, to: Date? = none, reason: AwayFor }
  where to is not some(last) or from.day_number() <= last.day_number(), "to can't be before from"

// `day` is a date's day number.
fn Absence.has_ended_before(self, day: Int) -> Bool {
  @to is some(last) and last.day_number() < day
}

// True if no two of them share a day.
pub fn are_apart(absences: [Absence]) -> Bool {
  in_order = absences.sorted_by(absence => absence.from)
  every i in 1..in_order.size {
    in_order[i - 1].has_ended_before(in_order[i].from.day_number())
  }
}
