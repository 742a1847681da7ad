// Whether the price, the ceiling or the means are said to have determined the fee.
part of guarantees

pub proof fn the_determiner_is_true(facts: Facts) {
  spec spare = spare_income(facts)
  spec invoice_fee = invoice_after_food(facts, spare)
  spec can_afford = if is_only_rent_charged(facts) {
    bill_within(facts, spare) == full_rent_for_its_days(facts)
      and (invoice_fee == 0 or invoice_fee == invoice_share(facts, facts.rates.invoice_fee))
  } else {
    spare >= cost_with_ceiling(facts)
      and bill_within(facts, spare) == bill_before_food(facts, spare)
      and invoice_after_means(facts, spare) == facts.rates.invoice_fee
      and invoice_fee == invoice_before_food(facts, spare)
  }

  spec is_capped =
    not is_only_rent_charged(facts) and facts.rates.care_price > facts.rates.care_ceiling
  claim match calculate(facts).determined_by {
    :price => can_afford and not is_capped
    :ceiling => can_afford and is_capped
    :means => not can_afford
  }

  the_means_are_shown_truly(facts)
  each_step_is_exact(facts, means.assess(facts).used.available())
}

// With no day of meals and care, a limit is named exactly when it lowered the rent for the days,
// or left only a part of the invoice fee.
pub proof fn no_idle_limit_is_named_for_rent_alone(facts: Facts) {
  require is_only_rent_charged(facts)

  spec statement = calculate(facts)
  spec invoice_fee = statement.due.for_invoice()
  spec is_fee_cut = 0 < invoice_fee < invoice_share(facts, facts.rates.invoice_fee)
  claim match statement.determined_by {
    :price => statement.amount_due - invoice_fee == full_rent_for_its_days(facts) and not is_fee_cut
    :ceiling => false
    :means => statement.amount_due - invoice_fee < full_rent_for_its_days(facts) or is_fee_cut
  }
}

// A reduction for food never appears without the food money that explains it. It names the means,
// unless all that it took was the invoice fee, and left a bill that's just the full rent.
pub proof fn a_reduction_for_food_is_explained(facts: Facts) {
  spec statement = calculate(facts)
  spec is_just_the_rent = facts.rates.invoice_fee > 0
    and is_only_rent_charged(facts)
    and statement.due.for_invoice() == 0
    and statement.amount_due == full_rent_for_its_days(facts)
  claim if taken_for(statement.reductions, :food) > 0 { statement.protected_for_food > 0 }
  claim if taken_for(statement.reductions, :food) > 0 {
    statement.determined_by == :means or is_just_the_rent
  }

  the_food_takes_off_the_excess(facts)
  the_shares_are_limited(facts, spare_income(facts))
  the_determiner_is_true(facts)
  the_amount_due_is_exact(facts)
  the_invoice_fee_is_exact(facts)
}
