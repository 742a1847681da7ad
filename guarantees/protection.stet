// What the bill always leaves to a resident, and to a partner at home.
part of guarantees

pub proof fn care_fee_is_limited(facts: Facts) {
  spec care = calculate(facts).due.care
  claim 0 <= care <= min(facts.rates.care_price, facts.rates.care_ceiling)
  claim care <= max(spare_income(facts) - rent_and_meals(facts), 0)
}

// A resident whose income is already below their needs pays nothing.
pub proof fn resident_keeps_enough(facts: Facts) {
  spec paid = calculate(facts).amount_due
  claim paid == 0 or facts.resident.income - paid >= resident_needs(facts) + food_money(facts)
}

// After the bill, the couple's real incomes still cover what both of them need.
pub proof fn partner_at_home_keeps_enough(facts: Facts) {
  spec paid = calculate(facts).amount_due
  claim if paid > 0 and facts.partner is some(partner) and partner.lives is :at_home(home) {
    facts.resident.income + partner.income - paid
      >= resident_needs(facts) + food_money(facts) + partner_needs(facts, home)
  }
}

// If the resident hands over what the statement says is needed, each has enough of their own.
pub proof fn following_the_statement_leaves_both_enough(facts: Facts) {
  spec statement = calculate(facts)
  spec paid = statement.amount_due
  claim if facts.partner is some(partner) and partner.lives is :at_home(home) {
    statement.means.partner_at_home is some(budget)
      and partner.income + budget.needed_from_resident()
        == max(partner_needs(facts, home), partner.income)
      and (paid == 0
        or facts.resident.income - paid - budget.needed_from_resident()
          >= resident_needs(facts) + food_money(facts))
  }
}
