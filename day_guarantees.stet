// Which days are counted, proved for every input. Each term here goes through the month a day at a
// time. They share only Stet's calendar with the code: a month's length and a date's day number.
import time { Date }
import ./absences { Absence, is_absent, is_absent_for, is_waiting }
import ./facts { Facts, Period }

spec fn month_start(period: Period) -> Int { period.month.first_day().day_number() }

spec fn next_month_start(period: Period) -> Int {
  month_start(period) + time.days_in_month(period.month.year, period.month.month)
}

spec fn is_before(day: Int, limit: Date?) -> Bool {
  limit is some(date) and day < date.day_number()
}

spec fn is_after(day: Int, limit: Date?) -> Bool { limit is some(date) and day > date.day_number() }

spec fn lives_there(period: Period, day: Int) -> Bool {
  not is_before(day, period.moved_in)
    and not is_after(day, period.moved_out)
    and not is_after(day, period.died)
}

spec fn has_the_room(period: Period, day: Int) -> Bool {
  if period.room_cleared is none { return lives_there(period, day) }
  not is_before(day, period.moved_in) and not is_after(day, period.room_cleared)
}

spec fn lives_elsewhere(period: Period, day: Int) -> Bool {
  is_before(day, period.moved_in) or is_after(day, period.moved_out)
}

// Another statement can't charge for a day with rent on this one, nor for a day after a death.
spec fn bears_invoice_fee(period: Period, day: Int) -> Bool {
  has_the_room(period, day) or not lives_elsewhere(period, day)
}

spec fn has_the_room_after_moving_out(period: Period, day: Int) -> Bool {
  has_the_room(period, day) and is_after(day, period.moved_out)
}

spec fn is_day_away(period: Period, day: Int) -> Bool {
  lives_there(period, day) and is_absent(period.absences, day)
}

spec fn is_waiting_day(facts: Facts, day: Int) -> Bool {
  lives_there(facts.period, day)
    and is_waiting(facts.period.absences, day, facts.rates.waiting_days)
}

pub proof fn the_days_are_counted_exactly(facts: Facts) {
  spec period = facts.period
  spec month = range_list(month_start(period), next_month_start(period))
  spec days = facts.count_days()
  claim days.rent == month.count(day => has_the_room(period, day))
  claim period.days_living_there() == month.count(day => lives_there(period, day))
  claim days.away == period.days_away + month.count(day => is_day_away(period, day))
  claim days.waiting == month.count(day => is_waiting_day(facts, day))
  claim days.meals_and_care == period.days_living_there() - days.away + days.waiting
  claim period.days_elsewhere() == month.count(day => lives_elsewhere(period, day))
  claim facts.days_of_food() == days.away + month.count(day => lives_elsewhere(period, day))
  claim period.days_of_invoice_fee() == month.count(day => bears_invoice_fee(period, day))

  spec start = month_start(period)
  spec end = next_month_start(period)
  spec first = max(start, period.moved_in?.day_number() else start)
  spec stay_end = end_of(period, period.moved_out else period.died)
  spec rent_end = end_of(period, period.room_cleared else period.moved_out else period.died)
  count_of_stretch(start, end, first, rent_end, day => has_the_room(period, day))
  count_of_stretch(start, end, first, stay_end, day => lives_there(period, day))
  spec invoice_end = if period.moved_out is none { end } else { rent_end }
  count_of_stretch(start, end, first, invoice_end, day => bears_invoice_fee(period, day))
  count_outside_stretch(
    start,
    end,
    first,
    end_of(period, period.moved_out),
    day => lives_elsewhere(period, day),
  )
  count_in_stretch(
    start,
    end,
    first,
    stay_end,
    day => is_day_away(period, day),
    day => is_absent(period.absences, day),
  )
  count_in_stretch(
    start,
    end,
    first,
    stay_end,
    day => is_waiting_day(facts, day),
    day => is_waiting(period.absences, day, facts.rates.waiting_days),
  )
}

pub proof fn the_rent_after_moving_out_is_counted_exactly(period: Period) {
  spec start = month_start(period)
  spec end = next_month_start(period)
  claim period.days_of_rent_after_moving_out()
    == range_list(start, end).count(day => has_the_room_after_moving_out(period, day))

  count_of_stretch(
    start,
    end,
    max(start, end_of(period, period.moved_out)),
    end_of(period, period.room_cleared else period.moved_out),
    day => has_the_room_after_moving_out(period, day),
  )
}

// `is_waiting` looks back from a day, as the code does. This says the same from the run's `start`.
pub proof fn waiting_is_counted_from_the_start_of_the_run(
  absences: [Absence],
  start: Int,
  day: Int,
  waiting_days: Int,
) {
  require start <= day, not is_absent(absences, start - 1)
  require every each in start..day + 1 { is_absent(absences, each) }
  claim is_waiting(absences, day, waiting_days)
    == (is_absent_for(absences, day, :other) and day - start < waiting_days)
}

// The two differ only in `days_away` and `absences`.
pub spec fn is_same_stay(a: Facts, b: Facts) -> Bool {
  b == Facts { ..a, period: b.period }
    and a.period.month == b.period.month
    and a.period.moved_in == b.period.moved_in
    and a.period.moved_out == b.period.moved_out
    and a.period.died == b.period.died
    and a.period.room_cleared == b.period.room_cleared
}

// `more` may add any days, in any month and for either reason.
pub spec fn keeps_every_day_away(fewer: [Absence], more: [Absence]) -> Bool {
  every day: Int {
    if is_absent(fewer, day) {
      is_absent(more, day) and is_absent_for(more, day, :other) == is_absent_for(fewer, day, :other)
    }
  }
}

pub proof fn more_days_away_are_never_charged_more(fewer: Facts, more: Facts) {
  require is_same_stay(fewer, more), fewer.period.days_away <= more.period.days_away
  require keeps_every_day_away(fewer.period.absences, more.period.absences)
  claim more.count_days().rent == fewer.count_days().rent
  claim more.count_days().meals_and_care <= fewer.count_days().meals_and_care
  claim more.days_of_food() >= fewer.days_of_food()

  the_days_are_counted_exactly(fewer)
  the_days_are_counted_exactly(more)
  more_days_are_waived(fewer, more, month_start(fewer.period), next_month_start(fewer.period))
}

proof fn more_days_are_waived(fewer: Facts, more: Facts, start: Int, end: Int) {
  require is_same_stay(fewer, more)
  require keeps_every_day_away(fewer.period.absences, more.period.absences)
  decreases end - start

  spec days = range_list(start, end)
  spec away = days.count(day => is_day_away(fewer.period, day))
  spec more_away = days.count(day => is_day_away(more.period, day))
  claim more_away >= away
  claim more_away - days.count(day => is_waiting_day(more, day))
    >= away - days.count(day => is_waiting_day(fewer, day))

  if start < end {
    more_days_are_waived(fewer, more, start, end - 1)
    prove if is_waiting_day(more, end - 1) { is_day_away(more.period, end - 1) }
    prove if is_waiting_day(fewer, end - 1) { is_day_away(fewer.period, end - 1) }
    prove if is_absent(fewer.period.absences, end - 1) { is_absent(more.period.absences, end - 1) }
    prove lives_there(fewer.period, end - 1) == lives_there(more.period, end - 1)
  }
}

pub spec fn have_the_same_days(a: [Absence], b: [Absence]) -> Bool {
  keeps_every_day_away(a, b) and keeps_every_day_away(b, a)
}

pub proof fn reordering_keeps_the_days(a: [Absence], b: [Absence]) {
  require is_permutation(a, b)
  claim have_the_same_days(a, b)
}

// An absence is cut after any of its days. Doing so again gives any number of pieces.
pub proof fn cutting_keeps_the_days(
  others: [Absence],
  whole: Absence,
  first: Absence,
  second: Absence,
) {
  require first.reason == whole.reason, second.reason == whole.reason
  require first.from == whole.from, second.to == whole.to
  require first.to is some(cut) and second.from.day_number() == cut.day_number() + 1
  claim have_the_same_days(others + [whole], others + [first, second])
}

pub proof fn the_same_days_are_counted_alike(a: Facts, b: Facts) {
  require is_same_stay(a, b), a.period.days_away == b.period.days_away
  require have_the_same_days(a.period.absences, b.period.absences)
  claim a.count_days() == b.count_days() and a.days_of_food() == b.days_of_food()
  claim a.period.days_living_there() == b.period.days_living_there()

  more_days_away_are_never_charged_more(a, b)
  more_days_away_are_never_charged_more(b, a)
}

// The resident moves out of one room, and into the next only after the first one's rent has ended.
pub spec fn rent_ends_before_the_next_starts(before: Period, after: Period) -> Bool {
  before.month == after.month
    and (before.room_cleared else before.moved_out) is some(last)
    and after.moved_in is some(first)
    and last.day_number() < first.day_number()
}

pub proof fn no_day_is_counted_twice(before: Facts, after: Facts) {
  require rent_ends_before_the_next_starts(before.period, after.period)
  claim before.count_days().rent + after.count_days().rent <= before.period.days()
  claim before.count_days().meals_and_care + after.count_days().meals_and_care
    <= before.period.days()
  claim if before.period.died is none {
    before.period.days_of_invoice_fee() + after.period.days_of_invoice_fee() <= before.period.days()
      and before.period.days_of_invoice_fee() > 0
      and after.period.days_of_invoice_fee() > 0
  }
}

// The rest is for proving the counts exact, as the code counts by subtracting dates.
spec fn end_of(period: Period, last: Date?) -> Int {
  if last is some(date) {
    min(date.day_number() + 1, next_month_start(period))
  } else {
    next_month_start(period)
  }
}

proof fn count_of_stretch(start: Int, end: Int, from: Int, to: Int, passes: fn(Int) -> Bool) {
  require start <= from, every day in start..end { passes(day) == (from <= day < to) }
  decreases end - start
  claim range_list(start, end).count(passes) == max(min(to, end) - from, 0)

  if start < end { count_of_stretch(start, end - 1, from, to, passes) }
}

proof fn count_outside_stretch(start: Int, end: Int, from: Int, to: Int, passes: fn(Int) -> Bool) {
  require start <= from,
    start <= end,
    every day in start..end { passes(day) == not (from <= day < to) }
  decreases end - start
  claim range_list(start, end).count(passes) == end - start - max(min(to, end) - from, 0)

  if start < end { count_outside_stretch(start, end - 1, from, to, passes) }
}

proof fn count_in_stretch(
  start: Int,
  end: Int,
  from: Int,
  to: Int,
  passes: fn(Int) -> Bool,
  inner: fn(Int) -> Bool,
) {
  require start <= from,
    every day in start..end { passes(day) == (from <= day < to and inner(day)) }
  decreases end - start
  claim range_list(start, end).count(passes) == range_list(from, min(to, end)).count(inner)

  if start < end { count_in_stretch(start, end - 1, from, to, passes, inner) }
}
