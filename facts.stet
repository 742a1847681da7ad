// What a resident or a relative enters. Every amount is for one month.
pub module

import json { Json }
import time
import ./charges { Charges, Kronor }

pub data Facts { period: Period, resident: Resident, partner: Partner? = none, rates: Rates }

pub data Period { month: time.YearMonth, days_away: Int = 0 }
  where 0 <= days_away <= time.days_in_month(month.year, month.month),
    "days_away must be from 0 to the number of days in the month"

pub data Resident {
  income: Kronor,  // After tax, and including any housing supplement.
  rent: Kronor,
  former_home_cost: Kronor = 0,  // A home that's still paid for after the move.
  extra_costs: Kronor = 0,  // Lasting costs that the municipality accepts, such as a trustee's fee.
}

pub type Relation = married | cohabiting

pub data Partner {
  relation: Relation,
  income: Kronor,  // After tax, and including any housing supplement.
  lives: Residence,
}

// A partner in a care home has a fee and an allowance of their own, on a separate statement.
pub type Residence = at_home(Home) | in_care
pub data Home { housing_cost: Kronor, extra_costs: Kronor = 0 }

// The municipality's rates.
pub data Rates {
  meals_price: Kronor,
  care_price: Kronor,
  care_ceiling: Kronor,
  personal_allowance: Kronor,  // What a resident keeps after paying for rent, meals and care.
  partner_allowance: Kronor,   // What a partner at home keeps after paying for housing.
  food_allowance: Kronor = 0,  // The part of the minimum amount that's for food.
}

pub Facts is Json

// Unknown names are refused, since a misspelled cost would otherwise go unprotected.
pub fn from_json(source: [u8]) -> Facts fails json.Error {
  json.decode_strict<Facts>(source) catch e {
    if not is_misshapen_residence(e) { fail e }

    // The usual message offers a bare "at_home", which is refused too.
    fail json.Error {
      ..e,
      path: "partner.lives",
      reason: `must be "in_care" or {"at_home": {"housing_cost": AMOUNT}}`,
    }.with_logged_path("partner.lives")
  }
}

// A mistake in one of the home's own amounts has a clear message already.
fn is_misshapen_residence(e: json.Error) -> Bool {
  e.cause == :invalid
    and (e.path == "partner.lives" or e.path.starts_with("partner.lives."))
    and not e.path.starts_with("partner.lives.at_home.")
}

pub fn Facts.prices(self) -> Charges {
  Charges { rent: @resident.rent, meals: @rates.meals_price, care: @rates.care_price }
}

// What the resident needs for food on the days away, rounded up in their favor.
pub fn Facts.food_money(self) -> Kronor {
  (@rates.food_allowance * @period.days_away).ceil_div(@period.days())
}

pub fn Period.days(self) -> Int { time.days_in_month(@month.year, @month.month) }

pub fn Period.is_wholly_away(self) -> Bool { @days_away == @days() }
