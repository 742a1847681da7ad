// The usual resident of the tests. A test names only what differs, as in
// `Household { moved_in: on(21), invoice_fee: 45 }.statement()`.
import fee
import time { Date, YearMonth }
import fee/absences { Absence, WaitingDays }
import fee/charges { Kronor }
import fee/facts { Facts, Home, Partner, Period, Rates, Relation, Resident }
import fee/wording

pub const january = YearMonth { year: 2027, month: 1 }
pub const april = YearMonth { year: 2027, month: 4 }
pub const may = YearMonth { year: 2027, month: 5 }

pub fn on(day: Int, month: Int = 4, year: Int = 2027) -> Date {
  Date.of(year, month, day) else panic("it's a date")
}

// This resident is single, and lives at the care home for all of April 2027. The ceiling takes 440
// off care, which leaves 13,660 to pay. That takes an income of 18,560, and the rent alone 11,700.
pub data Household {
  month: YearMonth = april,
  days_away: Int = 0,
  moved_in: Date? = none,
  moved_out: Date? = none,
  died: Date? = none,
  room_cleared: Date? = none,
  absences: List<Absence> = [],

  income: Kronor = 25_000,
  rent: Kronor = 6800,
  former_home_cost: Kronor = 0,
  extra_costs: Kronor = 0,
  partner: Partner? = none,

  meals_price: Kronor = 4200,
  care_price: Kronor = 3100,
  care_ceiling: Kronor = 2660,
  personal_allowance: Kronor = 4900,
  partner_allowance: Kronor = 7300,
  food_allowance: Kronor = 2400,
  waiting_days: WaitingDays = 3,
  invoice_fee: Kronor = 0,
}

// For sums that are easy to follow. Rent and meals come to 11,000, so with the allowance, care
// starts at an income of 16,000.
pub const round_figures = Household {
  rent: 7000,
  meals_price: 4000,
  care_price: 3000,
  personal_allowance: 5000,
  food_allowance: 0,
  waiting_days: 0,
}

pub fn Household.facts(self) -> Facts {
  Facts {
    period: Period {
      month: @month,
      days_away: @days_away,
      moved_in: @moved_in,
      moved_out: @moved_out,
      died: @died,
      room_cleared: @room_cleared,
      absences: @absences,
    },
    resident: Resident {
      income: @income,
      rent: @rent,
      former_home_cost: @former_home_cost,
      extra_costs: @extra_costs,
    },
    partner: @partner,
    rates: Rates {
      meals_price: @meals_price,
      care_price: @care_price,
      care_ceiling: @care_ceiling,
      personal_allowance: @personal_allowance,
      partner_allowance: @partner_allowance,
      food_allowance: @food_allowance,
      waiting_days: @waiting_days,
      invoice_fee: @invoice_fee,
    },
  }
}

pub fn Household.statement(self) -> fee.Statement { fee.calculate(@facts()) }

pub fn Household.page(self) -> Text { page_for(@facts()) }

pub fn page_for(facts: Facts) -> Text { wording.render(fee.calculate(facts)) }

// With the usual housing cost, this partner needs 13,500.
pub fn partner_at_home(
  relation: Relation,
  income: Kronor,
  housing_cost: Kronor = 6200,
  extra_costs: Kronor = 0,
) -> Partner {
  Partner { relation, income, lives: :at_home(Home { housing_cost, extra_costs }) }
}

pub fn partner_in_care(relation: Relation, income: Kronor) -> Partner {
  Partner { relation, income, lives: :in_care }
}
