// Steps toward the promises. Nothing here is needed to understand what they say.
part of guarantees

// The calculation agrees with the terms.

// Ties the calculation's steps to the terms, whatever the means are.
proof fn each_step_is_exact(facts: Facts, spare: Kronor) {
  spec steps = reduce(facts, BilledMonth(facts), spare)
  claim steps.affordable.rent == after_means(facts, :rent, spare)
  claim steps.affordable.meals == after_means(facts, :meals, spare)
  claim steps.affordable.care == after_means(facts, :care, spare)
  claim steps.affordable.for_invoice() == invoice_after_means(facts, spare)

  claim steps.for_stay.rent == after_part_month(facts, :rent, spare)
  claim steps.for_stay.meals == after_part_month(facts, :meals, spare)
  claim steps.for_stay.care == after_part_month(facts, :care, spare)
  claim steps.for_stay.for_invoice() == invoice_before_food(facts, spare)

  claim steps.prorated.rent == after_days_away(facts, :rent, spare)
  claim steps.prorated.meals == after_days_away(facts, :meals, spare)
  claim steps.prorated.care == after_days_away(facts, :care, spare)
  claim steps.prorated.for_invoice() == invoice_before_food(facts, spare)

  claim steps.due.rent == after_food(facts, :rent, spare)
  claim steps.due.meals == after_food(facts, :meals, spare)
  claim steps.due.care == after_food(facts, :care, spare)
  claim steps.due.for_invoice() == invoice_after_food(facts, spare)
  claim steps.due.before_invoice_fee() == bill_within(facts, spare)
}

// The listed reductions are what those steps took off.
proof fn the_lines_follow_the_steps(facts: Facts) {
  spec statement = calculate(facts)
  spec steps = reduce(facts, BilledMonth(facts), statement.means.available())
  claim every line in statement.reductions {
    line.amount > 0 and line.amount == taken_by_step(steps, line.reason, line.item)
  }

  claim taken_for(statement.reductions, :means) == steps.capped.total() - steps.affordable.total()
  claim taken_for(statement.reductions, :food) == steps.prorated.total() - steps.due.total()
}

proof fn each_step_takes_off_its_reduction(facts: Facts, spare: Kronor) {
  require spare == spare_income(facts)

  spec steps = reduce(facts, BilledMonth(facts), spare)
  claim every item: Item {
    every reason: Reason {
      taken_by_step(steps, reason, item) == reduction_of(facts, item, reason)
    }
  }

  each_step_is_exact(facts, spare)
}

proof fn the_amount_due_is_exact(facts: Facts) {
  claim calculate(facts).amount_due == amount_due_from(facts, spare_income(facts))

  each_calculation_is_priced_exactly(facts)
  the_better_calculation_is_named(facts)
}

proof fn the_food_takes_off_the_excess(facts: Facts) {
  spec spare = spare_income(facts)
  claim taken_for(calculate(facts).reductions, :food)
    == bill_before_food(facts, spare)
      + invoice_before_food(facts, spare)
      - amount_due_from(facts, spare)

  the_lines_follow_the_steps(facts)
  the_means_are_shown_truly(facts)
  each_step_is_exact(facts, means.assess(facts).used.available())
}

proof fn every_day_is_charged(facts: Facts) {
  require is_at_care_home_all_month(facts)
  claim facts.count_days().rent == days_in_month(facts)
  claim facts.count_days().meals_and_care == days_in_month(facts)
  claim facts.period.days_of_invoice_fee() == days_in_month(facts)
  claim facts.food_money() == 0
  claim calculate(facts).due == facts.prices()
    .under_ceiling(facts.rates.care_ceiling)
    .within_means(means.assess(facts).used.available())
}

// Limits on the bill.

// The bill is the month's charges, or what's left after the food money if that's less.
proof fn the_bill_has_two_limits(facts: Facts, spare: Kronor) {
  spec invoice_fee = if bears_part_of_the_invoice_fee(facts) {
    invoice_before_food(facts, spare)
  } else {
    facts.rates.invoice_fee
  }

  claim amount_due_from(facts, spare)
    == min(bill_before_food(facts, spare) + invoice_fee, max(spare - food_money(facts), 0))

  prove food_money(facts) >= 0
}

proof fn lower_means_never_cost_more(facts: Facts, lower: Kronor, higher: Kronor) {
  require lower <= higher
  claim amount_due_from(facts, lower) <= amount_due_from(facts, higher)

  spec days = facts.count_days()
  spec month = days_in_month(facts)

  // The share of each of the three charges grows with the means.
  a_share_grows(
    after_means(facts, :rent, lower),
    after_means(facts, :rent, higher),
    days.rent,
    month,
  )
  a_share_grows(
    after_means(facts, :meals, lower),
    after_means(facts, :meals, higher),
    days.meals_and_care,
    month,
  )
  a_share_grows(
    after_means(facts, :care, lower),
    after_means(facts, :care, higher),
    days.meals_and_care,
    month,
  )
  the_bill_has_two_limits(facts, lower)
  the_bill_has_two_limits(facts, higher)
}

proof fn the_shares_are_limited(facts: Facts, spare: Kronor) {
  claim bill_before_food(facts, spare) + invoice_before_food(facts, spare) <= spare
  claim after_days_away(facts, :rent, spare) <= full_rent_for_its_days(facts)
  claim invoice_before_food(facts, spare) <= invoice_share(facts, facts.rates.invoice_fee)
  claim if is_only_rent_charged(facts) {
    bill_before_food(facts, spare) == after_days_away(facts, :rent, spare)
  }

  prove after_days_away(facts, :rent, spare) <= after_means(facts, :rent, spare)
  prove after_days_away(facts, :meals, spare) <= after_means(facts, :meals, spare)
  prove after_days_away(facts, :care, spare) <= after_means(facts, :care, spare)
}

proof fn care_is_within_its_share_of_the_ceiling(facts: Facts) {
  spec ceiling = facts.rates.care_ceiling
  spec days = facts.count_days().meals_and_care
  claim calculate(facts).due.care <= share_of(facts, ceiling, days)

  spec spare = means.assess(facts).used.available()
  each_step_is_exact(facts, spare)
  a_share_grows(after_means(facts, :care, spare), ceiling, days, days_in_month(facts))
}

proof fn the_invoice_fee_is_shared(whole: Facts, part: Facts) {
  require is_at_care_home_all_month(whole), whole.period.month == part.period.month
  require part == Facts { ..whole, period: part.period }
  claim if bears_part_of_the_invoice_fee(part) or whole.rates.invoice_fee == 0 {
    calculate(part).due.for_invoice() <= invoice_share(part, calculate(whole).due.for_invoice())
  }

  every_day_is_charged(whole)
  the_means_are_shown_truly(whole)
  the_invoice_fee_is_exact(part)
  prove if bears_part_of_the_invoice_fee(part) {
    calculate(whole).due.for_invoice() == invoice_after_means(part, spare_income(part))
  }
}

// Arithmetic.

proof fn a_share_grows(lower: Int, higher: Int, part: Int, days: Int) {
  require 0 <= lower <= higher, 0 <= part, 1 <= days <= 31
  claim lower * part / days <= higher * part / days
}

proof fn shares_fit_in_the_whole(amount: Int, first: Int, second: Int, days: Int) {
  require amount >= 0, first >= 0, second >= 0, first + second <= days, 1 <= days <= 31
  claim amount * first / days + amount * second / days <= amount
}
