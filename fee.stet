// The library's entry point: `calculate` turns a resident's facts into the month's statement.
pub module

import json { Json }
import ./billed_month { BilledMonth }
import ./charges { Charges, Kronor }
import ./facts { Days, Facts, Period }
import ./means { Assessment, Means }

pub type Item = rent | meals | care | invoice_fee
pub type Reason = ceiling | means | part_month | days_away | food
pub data Charge { item: Item, amount: Kronor }
pub data Reduction { item: Item, reason: Reason, amount: Kronor }

// The last limit that lowered the fee, or the price if none did. A reduction for food counts as the
// means. If no day of meals and care is charged, only the rent counts, and any invoice fee that's
// due.
pub type Determiner = price | ceiling | means

pub type Statement {
  pub readonly period: Period,
  pub readonly charges: List<Charge>,        // At full price.
  pub readonly reductions: List<Reduction>,  // In the order that they're made.
  pub readonly due: Charges,                 // What's left of each charge.
  pub readonly amount_due: Int,
  pub readonly determined_by: Determiner,
  pub readonly means: Means,
  pub readonly available_for_care: Kronor,      // After the protected amounts, rent and meals.
  pub readonly due_by_other_calculation: Int?,  // None unless a couple had a choice.
  pub readonly protected_for_food: Kronor = 0,  // Older statements leave it out.
  counted_days: Days? = none,                   // They leave this out too, so read it with `days`.

  // The rates have waiting days, but a plain `days_away` gets none. Older statements leave it out.
  pub readonly waiting_days_ignored: Bool = false,
}
  claim @charges.sum(line => line.amount) - @reductions.sum(line => line.amount) == @amount_due
  claim @amount_due == @due.rent + @due.meals + @due.care + (@due.invoice_fee else 0)

pub Statement is Equal
pub Statement is Json { counted_days as "days" }

// A statement that was saved without its days has no dates either, so its period gives them.
pub fn Statement.days(self) -> Days { @counted_days else @period.count_days(waiting_days: 0) }

// What the income that's counted lacks to cover the protected amounts and the food money.
pub fn Statement.income_shortfall(self) -> Int {
  max(@means.protected() + @protected_for_food - @means.income, 0)
}

pub fn calculate(facts: Facts) -> Statement {
  claim never panics
  claim terminates

  Assessment { used, other } = means.assess(facts)
  month = BilledMonth(facts)
  steps = reduce(facts, month, used.available())
  Steps { prices, due, .. } = steps

  Statement {
    period: facts.period,
    charges: all_charges(prices),
    reductions: all_reductions(steps),
    due,
    amount_due: due.total(),
    determined_by: determiner(steps, month),
    means: used,
    available_for_care: max(used.available() - prices.rent - prices.meals, 0),
    due_by_other_calculation: other.map(
      assessed => reduce(facts, month, assessed.available()).due.total()
    ),
    protected_for_food: month.food_money,
    counted_days: month.days,
    waiting_days_ignored: facts.period.days_away > 0 and facts.rates.waiting_days > 0,
  }
}

// The charges as they stand after each step.
internal data Steps {
  prices: Charges,
  capped: Charges,
  affordable: Charges,
  for_stay: Charges,
  prorated: Charges,
  due: Charges,
}

// Takes rent, meals and care through each step, and then adds any invoice fee.
internal fn reduce(facts: Facts, month: BilledMonth, available: Kronor) -> Steps {
  prices = facts.prices()
  capped = prices.under_ceiling(facts.rates.care_ceiling)
  affordable = capped.with_invoice_fee(none).within_means(available)

  // These come after the means, or a resident of small means would get nothing back for the days.
  // Both are shares of the full month, so that nothing is rounded twice.
  for_stay = month.share_for_stay(affordable)
  prorated = month.share_for_days_charged(affordable)

  // What those days gave back counts towards the food money.
  due = prorated.within_means(month.left_after_food(available))

  add_invoice_fee(Steps { prices, capped, affordable, for_stay, prorated, due }, month, available)
}

// The invoice fee gets only what the other charges leave, so it never changes them. The means, a
// move and the food money can lower it, but the ceiling and the days away can't.
fn add_invoice_fee(steps: Steps, month: BilledMonth, available: Kronor) -> Steps {
  price = steps.prices.invoice_fee else return steps

  // It can be paid from what the days took off the other charges. Not so if a move leaves days for
  // another statement, since the month's two parts would then cost more than the whole.
  others = if month.has_days_billed_elsewhere() { steps.affordable } else { steps.prorated }
  affordable = others.with_invoice_fee(price).within_means(available)
  share = month.share_of_invoice_fee(affordable)

  Steps {
    ..steps,
    affordable: steps.affordable.with_invoice_fee(affordable.invoice_fee),
    for_stay: steps.for_stay.with_invoice_fee(share),
    prorated: steps.prorated.with_invoice_fee(share),
    due: steps.due.with_invoice_fee(share).within_means(month.left_after_food(available)),
  }
}

fn determiner(steps: Steps, month: BilledMonth) -> Determiner {
  if month.days.meals_and_care == 0 {
    determiner_for_rent_only(steps, month)
  } else if steps.affordable != steps.capped or steps.due != steps.prorated {
    :means
  } else if steps.capped != steps.prices {
    :ceiling
  } else {
    :price
  }
}

// With no day of meals and care, what a limit took off those didn't change the bill. So this goes
// by whether the rest is due at its days' share of the full price.
fn determiner_for_rent_only(steps: Steps, month: BilledMonth) -> Determiner {
  Steps { prices, due, .. } = steps
  is_rent_cut = due.rent != month.share_for_days_charged(prices).rent

  // With none of the invoice fee due, the bill is just the rent, which alone decides.
  is_fee_cut = 0 < due.for_invoice() < month.share_of_invoice_fee(prices)
  if is_rent_cut or is_fee_cut { :means } else { :price }
}

fn all_charges(prices: Charges) -> List<Charge> {
  var lines: List<Charge> = [
    Charge { item: :rent, amount: prices.rent },
    Charge { item: :meals, amount: prices.meals },
    Charge { item: :care, amount: prices.care },
  ]

  if prices.invoice_fee is some(amount) { lines.push(Charge { item: :invoice_fee, amount }) }
  lines
}

fn all_reductions(steps: Steps) -> List<Reduction> {
  proved require is_lowered(steps.prices, steps.capped), is_lowered(steps.capped, steps.affordable)
  proved require is_lowered(steps.affordable, steps.for_stay),
    is_lowered(steps.for_stay, steps.prorated)
  proved require is_lowered(steps.prorated, steps.due)
  claim result.sum(line => line.amount) == steps.prices.total() - steps.due.total()
  claim taken_off(result, :rent) == steps.prices.rent - steps.due.rent
  claim taken_off(result, :meals) == steps.prices.meals - steps.due.meals
  claim taken_off(result, :care) == steps.prices.care - steps.due.care
  claim taken_off(result, :invoice_fee) == steps.prices.for_invoice() - steps.due.for_invoice()
  claim taken_for(result, :ceiling) == steps.prices.total() - steps.capped.total()
  claim taken_for(result, :means) == steps.capped.total() - steps.affordable.total()
  claim taken_for(result, :food) == steps.prorated.total() - steps.due.total()
  claim every line in result {
    line.amount > 0 and line.amount == taken_by_step(steps, line.reason, line.item)
  }

  claim every i in 1..result.size { place_in_order(result[i - 1]) < place_in_order(result[i]) }

  Steps { prices, capped, affordable, for_stay, prorated, due } = steps
  reductions(:ceiling, prices, capped)
    + reductions(:means, capped, affordable)
    + reductions(:part_month, affordable, for_stay)
    + reductions(:days_away, for_stay, prorated)
    + reductions(:food, prorated, due)
}

// Lists what one step took off each charge, leaving out those that it didn't change.
fn reductions(reason: Reason, before: Charges, after: Charges) -> List<Reduction> {
  proved require is_lowered(before, after)
  claim result.sum(line => line.amount) == before.total() - after.total()
  claim taken_off(result, :rent) == before.rent - after.rent
  claim taken_off(result, :meals) == before.meals - after.meals
  claim taken_off(result, :care) == before.care - after.care
  claim taken_off(result, :invoice_fee) == before.for_invoice() - after.for_invoice()
  claim every named: Reason {
    taken_for(result, named) == if named == reason { before.total() - after.total() } else { 0 }
  }

  claim every line in result {
    line.reason == reason
      and line.amount > 0
      and line.amount == amount_of(before, line.item) - amount_of(after, line.item)
  }

  claim every i in 1..result.size { place_in_order(result[i - 1]) < place_in_order(result[i]) }

  lines = [
    Reduction { item: :invoice_fee, reason, amount: before.for_invoice() - after.for_invoice() },
    Reduction { item: :care, reason, amount: before.care - after.care },
    Reduction { item: :meals, reason, amount: before.meals - after.meals },
    Reduction { item: :rent, reason, amount: before.rent - after.rent },
  ]

  lines.filter(line => line.amount > 0)
}

spec fn is_lowered(before: Charges, after: Charges) -> Bool {
  after.rent <= before.rent
    and after.meals <= before.meals
    and after.care <= before.care
    and after.for_invoice() <= before.for_invoice()
}

internal spec fn taken_by_step(steps: Steps, reason: Reason, item: Item) -> Int {
  (before, after) = match reason {
    :ceiling => (steps.prices, steps.capped)
    :means => (steps.capped, steps.affordable)
    :part_month => (steps.affordable, steps.for_stay)
    :days_away => (steps.for_stay, steps.prorated)
    :food => (steps.prorated, steps.due)
  }

  amount_of(before, item) - amount_of(after, item)
}

pub spec fn amount_of(charges: Charges, item: Item) -> Int {
  match item {
    :rent => charges.rent
    :meals => charges.meals
    :care => charges.care
    :invoice_fee => charges.for_invoice()
  }
}

pub spec fn taken_off(lines: [Reduction], item: Item) -> Int {
  lines.sum(line => if line.item == item { line.amount } else { 0 })
}

pub spec fn taken_for(lines: [Reduction], reason: Reason) -> Int {
  lines.sum(line => if line.reason == reason { line.amount } else { 0 })
}

pub spec fn place_in_order(line: Reduction) -> Int {
  step = match line.reason {
    :ceiling => 0
    :means => 1
    :part_month => 2
    :days_away => 3
    :food => 4
  }

  4 * step + match line.item {
    :invoice_fee => 0
    :care => 1
    :meals => 2
    :rent => 3
  }
}
