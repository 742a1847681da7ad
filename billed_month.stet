// The days of the month that's billed, and the share of a full month's charges that falls on them.
import ./charges { Charges, Kronor }
import ./facts { DayCount, Days, Facts }

internal data BilledMonth {
  length: Int where 1 <= it <= 31,
  days: Days,
  days_living_there: DayCount,
  days_of_invoice_fee: DayCount,
  food_money: Kronor,
}
  where days.rent <= length,
    days.meals_and_care <= days_living_there <= length,
    days_of_invoice_fee <= length

internal fn BilledMonth.new(facts: Facts) -> BilledMonth {
  BilledMonth {
    length: facts.period.days(),
    days: facts.count_days(),
    days_living_there: facts.period.days_living_there(),
    days_of_invoice_fee: facts.period.days_of_invoice_fee(),
    food_money: facts.food_money(),
  }
}

// Rent for its days, and meals and care for all the days living there, even those spent away.
internal fn BilledMonth.share_for_stay(self, monthly: Charges) -> Charges {
  monthly.for_days(@days.rent, @days_living_there, @length)
}

// The same, less the days away that aren't waiting days.
internal fn BilledMonth.share_for_days_charged(self, monthly: Charges) -> Charges {
  monthly.for_days(@days.rent, @days.meals_and_care, @length)
}

internal fn BilledMonth.share_of_invoice_fee(self, monthly: Charges) -> Kronor {
  monthly.with_invoice_share(@days_of_invoice_fee, @length).for_invoice()
}

// True if a move leaves some of the month's days for another statement to charge.
internal fn BilledMonth.has_days_billed_elsewhere(self) -> Bool { @days_of_invoice_fee < @length }

internal fn BilledMonth.left_after_food(self, available: Kronor) -> Kronor {
  max(available - @food_money, 0)
}
