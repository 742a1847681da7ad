// The times that a resident is away from the care home. A day is given by its date's day number.
pub module

import time { Date }

pub type AwayFor = hospital | other
pub type WaitingDays = Int where 0 <= it <= 365

// Whole days away, from `from` through `to`. One without `to` hasn't ended.
pub data Absence { from: Date, to: Date? = none, reason: AwayFor }
  where to is not some(last) or from.day_number() <= last.day_number(), "to can't be before from"

fn Absence.has_ended_before(self, day: Int) -> Bool {
  @to is some(last) and last.day_number() < day
}

fn Absence.covers(self, day: Int) -> Bool {
  @from.day_number() <= day and not @has_ended_before(day)
}

// True if no two of them share a day.
pub fn are_apart(absences: [Absence]) -> Bool {
  in_order = absences.sorted_by(absence => absence.from)
  every i in 1..in_order.size {
    in_order[i - 1].has_ended_before(in_order[i].from.day_number())
  }
}

// Counts the days away from `first` through `last`, and the waiting days among them.
pub fn count_away(
  absences: [Absence],
  first: Int,
  last: Int,
  waiting_days: WaitingDays,
) -> (Int, Int) {
  // No others can matter, and this keeps a long list from being searched for each day.
  nearby = absences.filter(absence => {
    absence.from.day_number() <= last and not absence.has_ended_before(first - waiting_days)
  })

  var away = 0, waiting = 0
  for day in first..last + 1 {
    if not is_away(nearby, day) { continue }
    away += 1
    if not is_in_hospital(nearby, day) and is_early_in_run(nearby, day, waiting_days) {
      waiting += 1
    }
  }

  (away, waiting)
}

fn is_away(absences: [Absence], day: Int) -> Bool { absences.any(absence => absence.covers(day)) }

fn is_in_hospital(absences: [Absence], day: Int) -> Bool {
  absences.any(absence => absence.reason == :hospital and absence.covers(day))
}

// A day is among its run's first three, say, if one of the three before it wasn't spent away.
fn is_early_in_run(absences: [Absence], day: Int, waiting_days: WaitingDays) -> Bool {
  any earlier in day - waiting_days..day { not is_away(absences, earlier) }
}
