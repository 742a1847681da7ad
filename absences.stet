// The times that a resident is away from the care home. A day is given by its date's day number.
pub module

import time { Date, DayNumber }

pub type AwayFor = hospital | other
pub type WaitingDays = Int where 0 <= it <= 365

// Whole days away, from `from` through `to`. One without `to` hasn't ended.
pub data Absence { from: Date, to: Date? = none, reason: AwayFor }
  where to is not some(last) or from.day_number() <= last.day_number(), "to can't be before from"

fn Absence.has_ended_before(self, day: Int) -> Bool {
  @to is some(last) and last.day_number() < day
}

fn Absence.covers(self, day: Int) -> Bool {
  @from.day_number() <= day and not @has_ended_before(day)
}

// True if no two of them share a day.
pub fn are_apart(absences: [Absence]) -> Bool {
  in_order = absences.sorted_by(absence => absence.from)
  every i in 1..in_order.size {
    in_order[i - 1].has_ended_before(in_order[i].from.day_number())
  }
}

// Counts the days away from `first` through `last`, and the waiting days among them.
pub fn count_away(
  absences: [Absence],
  first: DayNumber,
  last: DayNumber,
  waiting_days: WaitingDays,
) -> (Int, Int) {
  claim never panics
  claim terminates
  claim result.0 == range_list(first, last + 1).count(day => is_absent(absences, day))
  claim result.1
    == range_list(first, last + 1).count(day => is_waiting(absences, day, waiting_days))
  claim 0 <= result.1 <= result.0 <= max(last + 1 - first, 0)
  claim if absences.is_empty() { result.0 == 0 }

  nearby = overlapping(absences, first - waiting_days, last)
  var away = 0, waiting = 0
  for day in first..last + 1 {
    // Both counts are right for the days so far.
    invariant away == range_list(first, day).count(each => is_absent(absences, each))
    invariant waiting
      == range_list(first, day).count(each => is_waiting(absences, each, waiting_days))

    prove is_waiting(nearby, day, waiting_days) == is_waiting(absences, day, waiting_days)
    if not is_away(nearby, day) { continue }
    away += 1
    if is_waiting_day(nearby, day, waiting_days) { waiting += 1 }
  }

  (away, waiting)
}

// Leaving out the others keeps a long list from being searched for each day.
fn overlapping(absences: [Absence], first: Int, last: Int) -> List<Absence> {
  claim every day in first..last + 1 { is_absent(result, day) == is_absent(absences, day) }
  claim every day in first..last + 1 {
    is_absent_for(result, day, :other) == is_absent_for(absences, day, :other)
  }

  absences.filter(
    absence => absence.from.day_number() <= last and not absence.has_ended_before(first)
  )
}

fn is_away(absences: [Absence], day: Int) -> Bool {
  claim result == is_absent(absences, day)

  absences.any(absence => absence.covers(day))
}

// A day is among its run's first three, say, if one of the three before it wasn't spent away.
fn is_waiting_day(absences: [Absence], day: DayNumber, waiting_days: WaitingDays) -> Bool {
  claim result == is_waiting(absences, day, waiting_days)

  absences.any(absence => absence.reason == :other and absence.covers(day))
    and any earlier in day - waiting_days..day { not is_away(absences, earlier) }
}

spec fn includes(absence: Absence, day: Int) -> Bool {
  absence.from.day_number() <= day and (absence.to is not some(last) or day <= last.day_number())
}

pub spec fn is_absent(absences: [Absence], day: Int) -> Bool {
  opaque
  any absence in absences { includes(absence, day) }
}

pub spec fn is_absent_for(absences: [Absence], day: Int, reason: AwayFor) -> Bool {
  opaque
  any absence in absences { absence.reason == reason and includes(absence, day) }
}

// An `other` day that doesn't follow `waiting_days` days away in a row.
pub spec fn is_waiting(absences: [Absence], day: Int, waiting_days: Int) -> Bool {
  opaque
  is_absent_for(absences, day, :other)
    and not every earlier in day - waiting_days..day { is_absent(absences, earlier) }
}
