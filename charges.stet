// The charges on a bill, and the ways in which they're reduced.
pub module

// Whole kronor for one month. Fifteen digits keep every sum exact, and aren't a rule about fees.
pub type Kronor = Int where 0 <= it <= 999_999_999_999_999

pub data Charges {
  rent: Kronor,
  meals: Kronor,
  care: Kronor,
  invoice_fee: Kronor? = none,  // None if the rates have no such fee, and 0 if it's all waived.
}

pub fn Charges.for_invoice(self) -> Kronor { @invoice_fee else 0 }

pub fn Charges.before_invoice_fee(self) -> Int { @rent + @meals + @care }

pub fn Charges.total(self) -> Int { @before_invoice_fee() + @for_invoice() }

internal fn Charges.with_invoice_fee(self, invoice_fee: Kronor?) -> Charges {
  Charges { ..self, invoice_fee }
}

// The ceiling covers the care fee only.
pub fn Charges.under_ceiling(self, ceiling: Kronor) -> Charges {
  Charges { ..self, care: min(@care, ceiling) }
}

// Reduces the invoice fee, care, meals and then rent, until the total can be paid from `available`.
pub fn Charges.within_means(self, available: Kronor) -> Charges {
  claim result.total() == min(@total(), available)
  claim result.rent <= @rent and result.meals <= @meals and result.care <= @care
  claim result.for_invoice() <= @for_invoice()

  // A charge is reduced only when those before it in the order are gone.
  claim if result.before_invoice_fee() < @before_invoice_fee() { result.for_invoice() == 0 }
  claim if result.meals < @meals { result.care == 0 }
  claim if result.rent < @rent { result.meals == 0 and result.care == 0 }

  rent = min(@rent, available)
  meals = min(@meals, available - rent)
  care = min(@care, available - rent - meals)
  invoice_fee = @invoice_fee.map(amount => min(amount, available - rent - meals - care))
  Charges { rent, meals, care, invoice_fee }
}

// The share of a month's charges that falls on some of its `days`. The invoice fee stays whole.
pub fn Charges.for_days(self, of_rent: Int, of_meals_and_care: Int, days: Int) -> Charges {
  proved require 0 <= of_rent <= days, 0 <= of_meals_and_care <= days, 1 <= days <= 31
  claim result.rent <= @rent and result.meals <= @meals and result.care <= @care
  claim if of_rent == days and of_meals_and_care == days { result == self }

  // Rounding down gives the part of a krona to the resident.
  Charges {
    rent: @rent * of_rent / days,
    meals: @meals * of_meals_and_care / days,
    care: @care * of_meals_and_care / days,
    invoice_fee: @invoice_fee,
  }
}

// Lowers the invoice fee to the share that falls on `charged` of the month's `days`.
pub fn Charges.with_invoice_share(self, charged: Int, days: Int) -> Charges {
  proved require 0 <= charged <= days, 1 <= days <= 31
  claim result.for_invoice() <= @for_invoice()
  claim if charged == days { result == self }

  Charges { ..self, invoice_fee: @invoice_fee.map(amount => amount * charged / days) }
}
