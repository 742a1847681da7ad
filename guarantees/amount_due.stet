// What's due for a whole month and for a part of one, and what's kept for food.
part of guarantees

// Without this, a bill of zero would meet every limit.
pub proof fn nothing_is_waived_needlessly(facts: Facts) {
  require is_at_care_home_all_month(facts)
  claim calculate(facts).amount_due
    == min(cost_with_ceiling(facts) + facts.rates.invoice_fee, spare_income(facts))

  every_day_is_charged(facts)
}

pub proof fn care_is_reduced_first_and_rent_last(facts: Facts) {
  require is_at_care_home_all_month(facts)

  spec due = calculate(facts).due
  claim if due.meals < facts.rates.meals_price { due.care == 0 }
  claim if due.rent < facts.resident.rent { due.meals == 0 and due.care == 0 }

  every_day_is_charged(facts)
}

// This carries the rules about a whole month at the home over to every other month.
pub proof fn each_charge_is_its_days_share(present: Facts, away: Facts) {
  require is_at_care_home_all_month(present), present.period.month == away.period.month
  require away == Facts { ..present, period: away.period }

  spec days = away.count_days()
  spec full = calculate(present).due
  spec due = calculate(away).due
  spec rent = share_of(away, full.rent, days.rent)
  spec meals = share_of(away, full.meals, days.meals_and_care)
  spec care = share_of(away, full.care, days.meals_and_care)
  claim due.rent <= rent and due.meals <= meals and due.care <= care
  claim if days.meals_and_care == 0 { due.meals == 0 and due.care == 0 }

  // No more comes off than the food money calls for, so with none, each charge is just its share.
  claim due.before_invoice_fee()
    == min(rent + meals + care, max(spare_income(away) - food_money(away), 0))
  claim if food_money(away) == 0 { due.rent == rent and due.meals == meals and due.care == care }

  every_day_is_charged(present)
  the_means_are_shown_truly(away)
  prove away.food_money() == food_money(away)
  the_means_are_shown_truly(present)
  each_step_is_exact(present, means.assess(present).used.available())
  each_step_is_exact(away, means.assess(away).used.available())
}

// The food money covers the days away, and with a krona less it wouldn't.
pub proof fn the_food_money_is_exact(facts: Facts) {
  spec shown = calculate(facts).protected_for_food
  spec days = days_in_month(facts)
  claim shown == food_money(facts)
  claim (shown - 1) * days < facts.rates.food_allowance * facts.days_of_food() <= shown * days
}
