// The charges, reductions and means that the statement lists.
part of guarantees

// Otherwise a charge and its reduction could both be overstated, and the lines would still add up.
pub proof fn the_charges_are_the_prices(facts: Facts) {
  spec statement = calculate(facts)
  claim statement.period == facts.period and statement.days() == facts.count_days()
  claim statement.charges[..3] == [
    Charge { item: :rent, amount: facts.resident.rent },
    Charge { item: :meals, amount: facts.rates.meals_price },
    Charge { item: :care, amount: facts.rates.care_price },
  ]

  spec has_fee = facts.rates.invoice_fee > 0
  claim statement.charges.size == if has_fee { 4 } else { 3 }
  claim if has_fee {
    statement.charges[3] == Charge { item: :invoice_fee, amount: facts.rates.invoice_fee }
  }

  claim (statement.due.invoice_fee is not none) == has_fee
}

// Statement's own claims say that its lines add up. These say that each is under the right name.
pub proof fn the_lines_are_true(facts: Facts) {
  spec statement = calculate(facts)
  claim left_of(statement, :rent) == statement.due.rent
  claim left_of(statement, :meals) == statement.due.meals
  claim left_of(statement, :care) == statement.due.care
  claim left_of(statement, :invoice_fee) == statement.due.for_invoice()
}

pub proof fn each_reduction_is_exact(facts: Facts) {
  spec statement = calculate(facts)
  claim every line in statement.reductions {
    line.amount > 0 and line.amount == reduction_of(facts, line.item, line.reason)
  }

  the_means_are_shown_truly(facts)
  the_lines_follow_the_steps(facts)
  each_step_takes_off_its_reduction(facts, statement.means.available())
}

pub proof fn reductions_are_listed_once_and_in_order(facts: Facts) {
  spec lines = calculate(facts).reductions
  claim every i in 1..lines.size { place_in_order(lines[i - 1]) < place_in_order(lines[i]) }
}

pub proof fn the_ceiling_takes_off_what_is_above_it(facts: Facts) {
  claim taken_for(calculate(facts).reductions, :ceiling)
    == max(facts.rates.care_price - facts.rates.care_ceiling, 0)
}

pub proof fn the_means_take_off_what_cannot_be_paid(facts: Facts) {
  spec statement = calculate(facts)
  claim taken_for(statement.reductions, :means)
    == max(cost_with_ceiling(facts) - spare_income(facts), 0)
      + facts.rates.invoice_fee
      - invoice_after_means(facts, spare_income(facts))
  claim statement.available_for_care == max(spare_income(facts) - rent_and_meals(facts), 0)

  the_means_are_shown_truly(facts)
  each_step_is_exact(facts, statement.means.available())
  the_lines_follow_the_steps(facts)
}

// The statement repeats the facts under their own names, and what it works out from them is right.
pub proof fn the_means_are_shown_truly(facts: Facts) {
  spec shown = calculate(facts).means
  claim shown.income == resident_income(facts, shown.calculation)
  claim shown.personal_allowance == facts.rates.personal_allowance
  claim shown.former_home_cost == facts.resident.former_home_cost
  claim shown.extra_costs == facts.resident.extra_costs
  claim shown.partner_support() == partner_lacks(facts, shown.calculation)
  claim shown.available() == spare_income(facts)
}

pub proof fn the_partners_budget_is_shown_truly(facts: Facts) {
  spec shown = calculate(facts).means
  claim if facts.partner is some(partner) and partner.lives is :at_home(home) {
    shown.partner_at_home is some(budget)
      and budget.allowance == facts.rates.partner_allowance
      and budget.housing_cost == home.housing_cost
      and budget.extra_costs == home.extra_costs
      and budget.income == partner_income(facts, shown.calculation)
      and budget.own_income == partner.income
      and budget.shortfall() == partner_lacks(facts, shown.calculation)
  } else {
    shown.partner_at_home is none
  }
}
