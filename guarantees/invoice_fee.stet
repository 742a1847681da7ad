// What's due of the invoice fee, and what it leaves alone.
part of guarantees

// Unless a move shares the month, the invoice fee is waived only as far as it can't be spared.
pub proof fn the_invoice_fee_is_exact(facts: Facts) {
  spec due = calculate(facts).due
  spec spare = spare_income(facts)
  claim due.for_invoice() == invoice_after_food(facts, spare)
  claim if not bears_part_of_the_invoice_fee(facts) {
    due.for_invoice()
      == min(facts.rates.invoice_fee, max(spare - food_money(facts) - due.before_invoice_fee(), 0))
  }

  the_means_are_shown_truly(facts)
  each_step_is_exact(facts, means.assess(facts).used.available())
}

pub proof fn the_invoice_fee_changes_nothing_else(facts: Facts, without: Facts) {
  require without == Facts { ..facts, rates: Rates { ..facts.rates, invoice_fee: 0 } }

  spec one = calculate(facts)
  spec other = calculate(without)
  claim one.due.rent == other.due.rent and one.due.meals == other.due.meals
  claim one.due.care == other.due.care
  claim one.means == other.means and one.available_for_care == other.available_for_care
  claim one.protected_for_food == other.protected_for_food
  claim one.amount_due == other.amount_due + one.due.for_invoice()

  prove means.assess(facts) == means.assess(without)
}
