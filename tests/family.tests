// Reads the page as a family would: redoes its sums, follows it, and sees that no harm comes of it.
import fee
import fee/absences { Absence }
import fee/facts { Facts, Home, Partner, Period, Relation, Residence }
import ./helpers/households { Household, april, january, on, page_for, round_figures }
import ./helpers/pages { expect_sums_to_hold, printed_amount, printed_total, waiting_warning }

test "every printed total is the sum of the lines above it" (facts: Facts) {
  text = page_for(facts)
  expect_sums_to_hold(text)

  due = text.lines().first_where(line => line.starts_with("Amount due")) else panic("it's there")
  expect printed_amount(due) == fee.calculate(facts).amount_due
}

// Generated amounts are mostly tiny or huge, so this walks through ordinary ones.
test "the printed totals hold for ordinary couples" {
  home = Home { housing_cost: 6001, extra_costs: 200 }
  partner = Partner {
    relation: each(Relation.all),
    income: each(0, 9000, 14_001, 30_000),
    lives: each(Residence.at_home(home), Residence.in_care),
  }

  couple = Household { ..round_figures, month: january, days_away: each(0, 7, 31), partner }
  for thousands in 0..=30 {
    expect_sums_to_hold(Household { ..couple, income: thousands * 1000 }.page())
  }
}

// The harm: a family hands over what the page says is needed, and one of the two is left short.
// This goes by the incomes that they really have, whichever calculation was used.
fn expect_the_page_to_leave_both_enough(facts: Facts) {
  partner = facts.partner else return
  :at_home(home) = partner.lives else return
  page = page_for(facts)
  handed_over = printed_total(page, "Needed from your income") else panic("it's there")
  paid = printed_total(page, "Amount due") else panic("it's there")

  partner_needs = facts.rates.partner_allowance + home.housing_cost + home.extra_costs
  expect partner.income + handed_over == max(partner_needs, partner.income)

  resident = facts.resident
  resident_needs = facts.rates.personal_allowance + resident.former_home_cost + resident.extra_costs
  left_for_food = resident.income - paid - handed_over - resident_needs
  expect paid == 0
    or i128(left_for_food) * facts.period.days()
      >= facts.rates.food_allowance * facts.period.days_away
  expect paid == 0 or left_for_food >= fee.calculate(facts).protected_for_food
}

test "a couple who follow the page both have enough" (facts: Facts, partner: Partner, home: Home) {
  at_home = Partner { ..partner, lives: :at_home(home) }
  expect_the_page_to_leave_both_enough(Facts { ..facts, partner: at_home })
}

test "an ordinary couple who follow the page both have enough" {
  partner = Partner {
    relation: each(Relation.all),
    income: each(0, 9000, 13_500, 13_501, 13_502, 30_000),
    lives: :at_home(Home { housing_cost: 6001, extra_costs: 200 }),
  }

  couple = Household {
    ..round_figures,
    month: january,
    days_away: each(0, 14, 31),
    partner,
    food_allowance: 2400,
    invoice_fee: each(0, 45),
  }

  for thousands in 0..=40 {
    expect_the_page_to_leave_both_enough(Household { ..couple, income: thousands * 1000 }.facts())
  }
}

// The harm: a household is short and isn't told, or is told so and billed all the same. This goes
// by the incomes that they really have.
fn expect_to_have_enough_or_be_told(facts: Facts) {
  page = page_for(facts)
  paid = printed_total(page, "Amount due") else panic("it's there")
  handed_over = printed_total(page, "Needed from your income") else 0

  resident = facts.resident
  needs = facts.rates.personal_allowance + resident.former_home_cost + resident.extra_costs
  left = resident.income - paid - handed_over - needs - fee.calculate(facts).protected_for_food
  if page.contains("too little") {
    expect paid == 0
    expect left < 0 or page.contains("  Half of your joint income ")
  } else {
    expect left >= 0
  }
}

test "a household has enough, or is told that it doesn't and pays nothing" (facts: Facts) {
  expect_to_have_enough_or_be_told(facts)
}

test "an ordinary household has enough, or is told that it doesn't and pays nothing" {
  partner = Partner {
    relation: each(Relation.all),
    income: each(0, 2000, 13_500, 30_000),
    lives: each(Residence.at_home(Home { housing_cost: 6200 }), Residence.in_care),
  }

  days_away = each(0, 14, 31)
  for hundreds in 45..=210 by 2 {
    alone = Household { month: january, days_away, income: hundreds * 100, waiting_days: 0 }
    expect_to_have_enough_or_be_told(alone.facts())
    expect_to_have_enough_or_be_told(Household { ..alone, partner }.facts())
  }
}

// The harm: the invoice charges for waiting days that the statement left out without a word.
test "a visit without dates is warned of if its dates would give waiting days" (facts: Facts) {
  for days_away in 1..=30 {
    visit = Absence { from: on(1), to: on(days_away), reason: :other }
    dated = page_for(Facts { ..facts, period: Period { month: april, absences: [visit] } })
    undated = page_for(Facts { ..facts, period: Period { month: april, days_away } })
    expect undated.contains(waiting_warning) == dated.contains("Waiting days among them")
    expect not dated.contains(waiting_warning)
  }
}

// The harm: the page blames a limit for a bill that it didn't change. This goes by the page alone.
test "in a month wholly away, the page names a limit only if the bill was lowered" (facts: Facts) {
  period = Period { month: facts.period.month, days_away: facts.period.days() }
  page = page_for(Facts { ..facts, period })
  paid = printed_total(page, "Amount due")
  expected = if paid == facts.resident.rent {
    "The price determined the fee: you were away all month, so only the rent is due."
  } else if paid == facts.resident.rent + facts.rates.invoice_fee {
    "The price determined the fee: you were away all month, so only the rent and the invoice fee "
      + "are due."
  } else {
    "Your means determined the fee: it was reduced to what you can pay."
  }

  expect page.lines().filter(line => line.contains("determined")).join("\n") == expected
}

test "with only rent due, the page names a limit only if its share was lowered" (facts: Facts) {
  for day in 1..=30 {
    period = Period { month: april, moved_out: on(31, month: 3), room_cleared: on(day) }

    page = page_for(Facts { ..facts, period })
    paid = printed_total(page, "Amount due")
    rent = facts.resident.rent * day / 30
    expected = if paid == rent {
      "The price determined the fee: only the rent is due."
    } else if paid == rent + facts.rates.invoice_fee * day / 30 {
      "The price determined the fee: only the rent and the invoice fee are due."
    } else {
      "Your means determined the fee: it was reduced to what you can pay."
    }

    expect page.lines().filter(line => line.contains("determined")).join("\n") == expected
  }
}
