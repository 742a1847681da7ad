// What a family can rely on, proved for every input. These are stated on the facts as they were
// entered, and share no helper with the calculation, so that one slip can't change both.
import ./facts { Facts }
import ./fee { calculate }

spec fn resident_needs(facts: Facts) -> Int {
  facts.rates.personal_allowance + facts.resident.former_home_cost + facts.resident.extra_costs
}

spec fn spare_income(facts: Facts) -> Int { max(facts.resident.income - resident_needs(facts), 0) }

spec fn rent_and_meals(facts: Facts) -> Int { facts.resident.rent + facts.rates.meals_price }

spec fn cost_with_ceiling(facts: Facts) -> Int {
  rent_and_meals(facts) + min(facts.rates.care_price, facts.rates.care_ceiling)
}

pub proof fn care_fee_is_limited(facts: Facts) {
  spec care = calculate(facts).due.care
  claim 0 <= care <= min(facts.rates.care_price, facts.rates.care_ceiling)
  claim care <= max(spare_income(facts) - rent_and_meals(facts), 0)
}

// A resident whose income is already below their needs pays nothing.
pub proof fn resident_keeps_enough(facts: Facts) {
  spec paid = calculate(facts).amount_due
  claim paid == 0 or facts.resident.income - paid >= resident_needs(facts)
}

// Without this, a bill of zero would meet every limit.
pub proof fn nothing_is_waived_needlessly(facts: Facts) {
  claim calculate(facts).amount_due == min(cost_with_ceiling(facts), spare_income(facts))
}

pub proof fn care_is_reduced_first_and_rent_last(facts: Facts) {
  spec due = calculate(facts).due
  claim if due.meals < facts.rates.meals_price { due.care == 0 }
  claim if due.rent < facts.resident.rent { due.meals == 0 and due.care == 0 }
}

pub proof fn the_determiner_is_true(facts: Facts) {
  spec can_afford = spare_income(facts) >= cost_with_ceiling(facts)
  claim match calculate(facts).determined_by {
    :price => can_afford and facts.rates.care_price <= facts.rates.care_ceiling
    :ceiling => can_afford and facts.rates.care_price > facts.rates.care_ceiling
    :means => not can_afford
  }
}
