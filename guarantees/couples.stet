// Which income calculation a couple gets, and what it costs them.
part of guarantees

pub proof fn the_other_calculation_is_never_cheaper(facts: Facts) {
  spec statement = calculate(facts)
  claim (statement.due_by_other_calculation is not none) == is_married(facts)
  claim if statement.due_by_other_calculation is some(other) { statement.amount_due <= other }

  each_calculation_is_priced_exactly(facts)
  the_better_calculation_is_named(facts)
  spec own = spare_by(facts, :own_income)
  spec joint = spare_by(facts, :half_of_joint_income)
  lower_means_never_cost_more(facts, min(own, joint), max(own, joint))
}

// The joint income is named only when it leaves less to be charged, so a tie goes to own income.
pub proof fn the_better_calculation_is_named(facts: Facts) {
  claim (calculate(facts).means.calculation == :half_of_joint_income)
    == (is_married(facts) and spare_by(facts, :half_of_joint_income) < spare_by(facts, :own_income))
}

// A couple compares these two figures to see that they got the better calculation.
pub proof fn each_calculation_is_priced_exactly(facts: Facts) {
  spec statement = calculate(facts)
  spec named = statement.means.calculation
  spec unnamed = if named == :own_income { Calculation.half_of_joint_income } else { :own_income }
  claim statement.amount_due == amount_due_from(facts, spare_by(facts, named))
  claim if statement.due_by_other_calculation is some(amount) {
    amount == amount_due_from(facts, spare_by(facts, unnamed))
  }

  spec assessment = means.assess(facts)
  each_step_is_exact(facts, assessment.used.available())
  if assessment.other is some(other) { each_step_is_exact(facts, other.available()) }
}

// Whatever a partner's income is, it never makes the resident pay more than a single person.
pub proof fn a_partner_never_raises_the_bill(couple: Facts, single: Facts) {
  require single == Facts { ..couple, partner: none }
  claim calculate(couple).amount_due <= calculate(single).amount_due

  // A partner can only lower the means, and lower means can only lower the bill.
  the_amount_due_is_exact(couple)
  the_amount_due_is_exact(single)
  lower_means_never_cost_more(couple, spare_income(couple), spare_income(single))
  prove amount_due_from(couple, spare_income(single))
    == amount_due_from(single, spare_income(single))
}
