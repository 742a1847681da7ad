// The words that the promises are stated in. `spare` is the income that's left after the protected
// amounts. These look like the calculation, but must stay apart from it, since they check it.
part of guarantees

// The means.

spec fn resident_needs(facts: Facts) -> Int {
  facts.rates.personal_allowance + facts.resident.former_home_cost + facts.resident.extra_costs
}

spec fn partner_needs(facts: Facts, home: Home) -> Int {
  facts.rates.partner_allowance + home.housing_cost + home.extra_costs
}

spec fn is_married(facts: Facts) -> Bool {
  facts.partner is some(partner) and partner.relation == :married
}

spec fn joint_income(facts: Facts) -> Int { facts.resident.income + (facts.partner?.income else 0) }

spec fn resident_income(facts: Facts, calculation: Calculation) -> Int {
  match calculation {
    :own_income => facts.resident.income
    :half_of_joint_income => joint_income(facts) / 2
  }
}

spec fn partner_income(facts: Facts, calculation: Calculation) -> Int {
  joint_income(facts) - resident_income(facts, calculation)
}

spec fn partner_lacks(facts: Facts, calculation: Calculation) -> Int {
  if facts.partner is some(partner) and partner.lives is :at_home(home) {
    max(partner_needs(facts, home) - partner_income(facts, calculation), 0)
  } else {
    0
  }
}

// What one calculation leaves after the protected amounts.
spec fn spare_by(facts: Facts, calculation: Calculation) -> Int {
  protected = resident_needs(facts) + partner_lacks(facts, calculation)
  max(resident_income(facts, calculation) - protected, 0)
}

// The least that any permitted calculation leaves. Only spouses may share their incomes.
spec fn spare_income(facts: Facts) -> Int {
  own = spare_by(facts, :own_income)
  if is_married(facts) { min(own, spare_by(facts, :half_of_joint_income)) } else { own }
}

// The month.

spec fn days_in_month(facts: Facts) -> Int {
  time.days_in_month(facts.period.month.year, facts.period.month.month)
}

spec fn is_at_care_home_all_month(facts: Facts) -> Bool {
  facts.period.days_living_there() == days_in_month(facts) and facts.count_days().away == 0
}

spec fn is_only_rent_charged(facts: Facts) -> Bool { facts.count_days().meals_and_care == 0 }

spec fn share_of(facts: Facts, monthly: Int, days: Int) -> Int {
  monthly * days / days_in_month(facts)
}

spec fn full_rent_for_its_days(facts: Facts) -> Int {
  share_of(facts, facts.resident.rent, facts.count_days().rent)
}

spec fn food_money(facts: Facts) -> Int {
  days = days_in_month(facts)
  (facts.rates.food_allowance * facts.days_of_food() + days - 1) / days
}

// Rent, meals and care, after each step.

// The charges other than the invoice fee, which has terms of its own.
spec type Service = rent | meals | care

spec fn price_of(facts: Facts, service: Service) -> Int {
  match service {
    :rent => facts.resident.rent
    :meals => facts.rates.meals_price
    :care => facts.rates.care_price
  }
}

spec fn rent_and_meals(facts: Facts) -> Int { facts.resident.rent + facts.rates.meals_price }

spec fn cost_with_ceiling(facts: Facts) -> Int {
  rent_and_meals(facts) + min(facts.rates.care_price, facts.rates.care_ceiling)
}

spec fn after_ceiling(facts: Facts, service: Service) -> Int {
  if service == :care {
    min(price_of(facts, service), facts.rates.care_ceiling)
  } else {
    price_of(facts, service)
  }
}

// What can't be paid from `spare` comes off care, then meals, then rent.
spec fn after_means(facts: Facts, service: Service, spare: Int) -> Int {
  reduced_earlier = match service {
    :care => 0
    :meals => after_ceiling(facts, :care)
    :rent => after_ceiling(facts, :care) + after_ceiling(facts, :meals)
  }

  unpaid = max(cost_with_ceiling(facts) - spare - reduced_earlier, 0)
  max(after_ceiling(facts, service) - unpaid, 0)
}

spec fn after_part_month(facts: Facts, service: Service, spare: Int) -> Int {
  days = if service == :rent { facts.count_days().rent } else { facts.period.days_living_there() }
  share_of(facts, after_means(facts, service, spare), days)
}

spec fn after_days_away(facts: Facts, service: Service, spare: Int) -> Int {
  days = if service == :rent { facts.count_days().rent } else { facts.count_days().meals_and_care }
  share_of(facts, after_means(facts, service, spare), days)
}

spec fn bill_before_food(facts: Facts, spare: Int) -> Int {
  after_days_away(facts, :rent, spare)
    + after_days_away(facts, :meals, spare)
    + after_days_away(facts, :care, spare)
}

spec fn bill_within(facts: Facts, spare: Int) -> Int {
  min(bill_before_food(facts, spare), max(spare - food_money(facts), 0))
}

// What would eat into the food money comes off care, then meals, then rent.
spec fn after_food(facts: Facts, service: Service, spare: Int) -> Int {
  reduced_earlier = match service {
    :care => 0
    :meals => after_days_away(facts, :care, spare)
    :rent => after_days_away(facts, :care, spare) + after_days_away(facts, :meals, spare)
  }

  unpaid = max(bill_before_food(facts, spare) - bill_within(facts, spare) - reduced_earlier, 0)
  max(after_days_away(facts, service, spare) - unpaid, 0)
}

// The invoice fee, after each step.

spec fn bears_part_of_the_invoice_fee(facts: Facts) -> Bool {
  facts.period.days_of_invoice_fee() < days_in_month(facts)
}

spec fn invoice_share(facts: Facts, monthly: Int) -> Int {
  share_of(facts, monthly, facts.period.days_of_invoice_fee())
}

// The invoice fee gets what the other charges leave: this month's, or with a move, a full month's.
spec fn invoice_after_means(facts: Facts, spare: Int) -> Int {
  others = if bears_part_of_the_invoice_fee(facts) {
    cost_with_ceiling(facts)
  } else {
    bill_before_food(facts, spare)
  }

  min(facts.rates.invoice_fee, max(spare - others, 0))
}

spec fn invoice_before_food(facts: Facts, spare: Int) -> Int {
  invoice_share(facts, invoice_after_means(facts, spare))
}

spec fn invoice_after_food(facts: Facts, spare: Int) -> Int {
  left = max(spare - food_money(facts) - bill_before_food(facts, spare), 0)
  min(invoice_before_food(facts, spare), left)
}

// The whole bill, and its lines.

spec fn amount_due_from(facts: Facts, spare: Int) -> Int {
  bill_within(facts, spare) + invoice_after_food(facts, spare)
}

spec fn left_of(statement: Statement, item: Item) -> Int {
  statement.charges.sum(line => if line.item == item { line.amount } else { 0 })
    - taken_off(statement.reductions, item)
}

spec fn reduction_of(facts: Facts, item: Item, reason: Reason) -> Int {
  match item {
    :rent => service_reduction(facts, :rent, reason)
    :meals => service_reduction(facts, :meals, reason)
    :care => service_reduction(facts, :care, reason)
    :invoice_fee => invoice_reduction(facts, reason)
  }
}

spec fn service_reduction(facts: Facts, service: Service, reason: Reason) -> Int {
  spare = spare_income(facts)
  match reason {
    :ceiling => price_of(facts, service) - after_ceiling(facts, service)
    :means => after_ceiling(facts, service) - after_means(facts, service, spare)
    :part_month => after_means(facts, service, spare) - after_part_month(facts, service, spare)
    :days_away => after_part_month(facts, service, spare) - after_days_away(facts, service, spare)
    :food => after_days_away(facts, service, spare) - after_food(facts, service, spare)
  }
}

spec fn invoice_reduction(facts: Facts, reason: Reason) -> Int {
  spare = spare_income(facts)
  match reason {
    :ceiling | :days_away => 0
    :means => facts.rates.invoice_fee - invoice_after_means(facts, spare)
    :part_month => invoice_after_means(facts, spare) - invoice_before_food(facts, spare)
    :food => invoice_before_food(facts, spare) - invoice_after_food(facts, spare)
  }
}
