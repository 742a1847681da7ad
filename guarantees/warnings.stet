// The figures behind the warnings. day_guarantees.stet has the days of rent after moving out.
part of guarantees

pub proof fn the_income_shortfall_is_exact(facts: Facts) {
  spec statement = calculate(facts)
  spec named = statement.means.calculation
  spec protected = resident_needs(facts) + partner_lacks(facts, named) + food_money(facts)
  claim statement.income_shortfall() == max(protected - resident_income(facts, named), 0)
  claim if statement.income_shortfall() > 0 { statement.amount_due == 0 }

  the_means_are_shown_truly(facts)
  the_food_money_is_exact(facts)
}

// This goes by the incomes that they really have, and holds even if nothing is due.
pub proof fn nobody_is_left_short_without_being_told(facts: Facts) {
  spec statement = calculate(facts)
  spec needs = resident_needs(facts) + partner_lacks(facts, :own_income) + food_money(facts)
  claim facts.resident.income - statement.amount_due + statement.income_shortfall() >= needs

  the_income_shortfall_is_exact(facts)
}

// When the waiting days are said to be ignored, all else is just as if the rates had none.
pub proof fn ignored_waiting_days_are_named(facts: Facts, without: Facts) {
  require without == Facts { ..facts, rates: Rates { ..facts.rates, waiting_days: 0 } }

  spec one = calculate(facts)
  spec other = calculate(without)
  claim one.waiting_days_ignored == (facts.period.days_away > 0 and facts.rates.waiting_days > 0)
  claim if one.waiting_days_ignored {
    one.days().waiting == 0 and one.due == other.due and one.determined_by == other.determined_by
  }

  prove means.assess(facts) == means.assess(without)
  if facts.period.days_away > 0 {
    prove facts.count_days() == without.count_days()
    prove facts.food_money() == without.food_money()
  }
}
