// What a resident or a relative enters. Every amount is for one month.
pub module

import json { Json }
import time { Date, YearMonth }
import ./absences { Absence, WaitingDays, are_apart, count_away }
import ./charges { Charges, Kronor }

pub data Facts { period: Period, resident: Resident, partner: Partner? = none, rates: Rates }

// Every date is inclusive, and may lie outside the month.
pub data Period {
  month: YearMonth,
  days_away: Int = 0,
  moved_in: Date? = none,   // The first day living there.
  moved_out: Date? = none,  // This or `died` is the last day living there.
  died: Date? = none,
  room_cleared: Date? = none,    // The last day of rent. It defaults to the last day living there.
  absences: List<Absence> = [],  // In any order.
}
  where 0 <= days_away <= time.days_in_month(month.year, month.month),
    "days_away must be from 0 to the number of days in the month",
    moved_out is none or died is none, "moved_out and died can't both be given",
    is_in_order(moved_in, moved_out), "moved_out can't be before moved_in",
    is_in_order(moved_in, died), "died can't be before moved_in",
    room_cleared is none or (moved_out else died) is not none,
    "room_cleared needs moved_out or died",
    is_in_order(moved_out else died, room_cleared),
    "room_cleared can't be before moved_out or died",
    days_within(month, moved_in, none) > 0,
    "moved_in is after the month, which leaves no day of rent",
    days_within(month, none, room_cleared) > 0,
    "room_cleared is before the month, which leaves no day of rent",
    days_within(month, none, room_cleared else moved_out else died) > 0,
    "moved_out or died is before the month, which leaves no day of rent without room_cleared",
    days_away <= days_within(month, moved_in, moved_out else died),
    "days_away can't be above the days living there in the month",
    days_away == 0 or absences.is_empty(), "days_away can't be above zero along with absences",
    are_apart(absences), "two absences can't share a day"

pub data Resident {
  income: Kronor,  // After tax, and including any housing supplement.
  rent: Kronor,
  former_home_cost: Kronor = 0,  // A home that's still paid for after the move.
  extra_costs: Kronor = 0,  // Lasting costs that the municipality accepts, such as a trustee's fee.
}

pub type Relation = married | cohabiting

pub data Partner {
  relation: Relation,
  income: Kronor,  // After tax, and including any housing supplement.
  lives: Residence,
}

// A partner in a care home has a fee and an allowance of their own, on a separate statement.
pub type Residence = at_home(Home) | in_care
pub data Home { housing_cost: Kronor, extra_costs: Kronor = 0 }

// The municipality's rates.
pub data Rates {
  meals_price: Kronor,
  care_price: Kronor,
  care_ceiling: Kronor,
  personal_allowance: Kronor,     // What a resident keeps after paying for rent, meals and care.
  partner_allowance: Kronor,      // What a partner at home keeps after paying for housing.
  food_allowance: Kronor = 0,     // The part of the minimum amount that's for food.
  waiting_days: WaitingDays = 0,  // The first days of an absence, which are still charged for.
  invoice_fee: Kronor = 0,        // For getting the bill on paper.
}

// How many of the month's days are charged for, and how many were spent away.
pub data Days { rent: DayCount, meals_and_care: DayCount, away: DayCount, waiting: DayCount }
pub type DayCount = Int where 0 <= it <= 31

pub Facts is Json

// Unknown names are refused, since a misspelled cost would otherwise go unprotected.
pub fn from_json(source: [u8]) -> Facts fails json.Error {
  json.decode_strict<Facts>(source) catch e {
    if not is_misshapen_residence(e) { fail e }

    // The usual message offers a bare "at_home", which is refused too.
    fail json.Error {
      ..e,
      path: "partner.lives",
      reason: `must be "in_care" or {"at_home": {"housing_cost": AMOUNT}}`,
    }.with_logged_path("partner.lives")
  }
}

// A mistake in one of the home's own amounts has a clear message already.
fn is_misshapen_residence(e: json.Error) -> Bool {
  e.cause == :invalid
    and (e.path == "partner.lives" or e.path.starts_with("partner.lives."))
    and not e.path.starts_with("partner.lives.at_home.")
}

pub fn Facts.count_days(self) -> Days { @period.count_days(@rates.waiting_days) }

pub fn Facts.prices(self) -> Charges {
  Charges {
    rent: @resident.rent,
    meals: @rates.meals_price,
    care: @rates.care_price,
    invoice_fee: if @rates.invoice_fee > 0 { @rates.invoice_fee } else { none },
  }
}

// The days away, and those spent elsewhere. The days after a death get no food money.
pub fn Facts.days_of_food(self) -> Int {
  claim never panics
  claim terminates
  claim 0 <= result <= @period.days()

  @count_days().away + @period.days_elsewhere()
}

// What the resident needs for food on those days, rounded up in their favor.
pub fn Facts.food_money(self) -> Kronor {
  (@rates.food_allowance * @days_of_food()).ceil_div(@period.days())
}

pub fn Period.days(self) -> Int { time.days_in_month(@month.year, @month.month) }

pub fn Period.days_of_rent(self) -> Int {
  days_within(@month, @moved_in, @room_cleared else @moved_out else @died)
}

// This includes any days away.
pub fn Period.days_living_there(self) -> Int {
  days_within(@month, @moved_in, @moved_out else @died)
}

// Another home may charge for these days too. The days after a death aren't among them.
pub fn Period.days_of_rent_after_moving_out(self) -> Int {
  if @moved_out is none { 0 } else { @days_of_rent() - @days_living_there() }
}

// The month's days before moving in or after moving out.
pub fn Period.days_elsewhere(self) -> Int { @days() - days_within(@month, @moved_in, @moved_out) }

// All of the month's days, less those that a move leaves for another statement to charge.
pub fn Period.days_of_invoice_fee(self) -> Int {
  if @moved_out is none { days_within(@month, @moved_in, none) } else { @days_of_rent() }
}

pub fn Period.count_days(self, waiting_days: WaitingDays) -> Days {
  claim never panics
  claim terminates
  claim result.rent <= @days() and result.meals_and_care <= @days_living_there() <= @days()

  (first, last) = span_within(@month, @moved_in, @moved_out else @died)
  (absent, waiting) = count_away(@absences, first, last, waiting_days)
  away = @days_away + absent
  Days {
    rent: @days_of_rent(),
    meals_and_care: @days_living_there() - away + waiting,
    away,
    waiting,
  }
}

fn is_in_order(first: Date?, last: Date?) -> Bool {
  time.days_between(first else return true, last else return true) >= 0
}

// How many of the month's days are from `first` through `last`.
fn days_within(month: YearMonth, first: Date?, last: Date?) -> Int {
  (from, to) = span_within(month, first, last)
  max(to - from + 1, 0)
}

// Cuts `first` through `last` down to the month, as day numbers. A missing date sets no limit.
fn span_within(month: YearMonth, first: Date?, last: Date?) -> (Int, Int) {
  var from: Int = month.first_day().day_number()
  var to = from + time.days_in_month(month.year, month.month) - 1
  if first is some(date) { from = max(from, date.day_number()) }
  if last is some(date) { to = min(to, date.day_number()) }
  (from, to)
}
