// Compares the page with a plain version of it. That takes each amount from the facts where they
// have it, and otherwise from the statement, which is proved. It shares no helper with `render`.
import fee { Statement }
import time { Date, YearMonth }
import fee/absences { Absence, AwayFor }
import fee/charges { Kronor }
import fee/facts { Facts, Home, Partner, Period, Relation, Residence }
import fee/wording { render }
import ./helpers/households { Household, on, round_figures }
import ./helpers/pages {
  expect_sums_to_hold, in_kronor, income_warning, rent_warning, waiting_warning,
}

fn minus(amount: Int) -> Text {
  if amount == 0 { "0 kr" } else { "-{in_kronor(amount)}" }
}

fn or_nothing(amount: Int) -> Text {
  if amount == 0 { "nothing" } else { in_kronor(amount) }
}

fn unless_zero(label: Str, amount: Int) -> List<Text> {
  if amount == 0 { [] } else { ["  {label} | {minus(amount)}"] }
}

fn expected_heading(period: Period, days_away: Int) -> Text {
  names = [
    "January", "February", "March", "April", "May", "June", "July", "August", "September",
    "October", "November", "December",
  ]

  var line = "Care home fee for {names[period.month.month - 1]} {period.month.year}"
  if days_away > 0 {
    line.add(", with {days_away} of {period.month.last_day().day} days away")
  }

  line
}

fn lives_elsewhere_some_day(period: Period) -> Bool {
  (first, last) = (period.month.first_day(), period.month.last_day())
  first < (period.moved_in else first) or last > (period.moved_out else last)
}

fn expected_bill(facts: Facts, statement: Statement) -> List<Text> {
  var lines: List<Text> = [
    "Charges",
    "  Rent | {in_kronor(facts.resident.rent)}",
    "  Meals | {in_kronor(facts.rates.meals_price)}",
    "  Care | {in_kronor(facts.rates.care_price)}",
  ]

  invoice_fee = facts.rates.invoice_fee
  if invoice_fee > 0 { lines.push("  Invoice fee | {in_kronor(invoice_fee)}") }
  if statement.reductions.size > 0 { lines.push("Reductions") }
  for reduction in statement.reductions {
    item = match reduction.item {
      :rent => "Rent"
      :meals => "Meals"
      :care => "Care"
      :invoice_fee => "Invoice fee"
    }

    reason = match reduction.reason {
      :ceiling => "above the ceiling"
      :means => "beyond your means"
      :part_month => "part of the month"
      :days_away => "days away"
      :food if lives_elsewhere_some_day(facts.period) => "food elsewhere"
      :food => "food while away"
    }

    lines.push("  {item}, {reason} | {minus(reduction.amount)}")
  }

  lines + ["Amount due | {in_kronor(statement.amount_due)}"]
}

fn is_joint(statement: Statement) -> Bool { statement.means.calculation == :half_of_joint_income }

fn expected_means(facts: Facts, statement: Statement) -> List<Text> {
  income = if is_joint(statement) { "Half of your joint income" } else { "Your income" }
  var lines: List<Text> = ["Your means", "  {income} | {in_kronor(statement.means.income)}"]
  lines += unless_zero("Personal allowance", facts.rates.personal_allowance)
  lines += unless_zero("Your former home", facts.resident.former_home_cost)
  lines += unless_zero("Your extra costs", facts.resident.extra_costs)
  lines += unless_zero("Set aside for your partner", statement.means.partner_support())
  lines + [
    "Left for rent, meals and care | {or_nothing(statement.means.available())}",
    "  Rent | {minus(facts.resident.rent)}",
    "  Meals | {minus(facts.rates.meals_price)}",
    "Left for care | {or_nothing(statement.available_for_care)}",
  ]
}

fn expected_partner(facts: Facts, statement: Statement) -> List<Text> {
  partner = facts.partner else return []
  :at_home(home) = partner.lives else return []
  var lines: List<Text> = [
    "Your partner at home",
    "  Living allowance | {in_kronor(facts.rates.partner_allowance)}",
    "  Housing | {in_kronor(home.housing_cost)}",
  ]

  if home.extra_costs > 0 { lines.push("  Extra costs | {in_kronor(home.extra_costs)}") }
  lacking = facts.rates.partner_allowance + home.housing_cost + home.extra_costs - partner.income
  lines.push("  Their income | {minus(partner.income)}")
  lines.push("Needed from your income | {or_nothing(max(lacking, 0))}")
  if is_joint(statement) and lacking > 0 {
    lines.push(
      "  Yours, counted as theirs | {minus(facts.resident.income - statement.means.income)}"
    )
    lines.push("To set aside from your half | {or_nothing(statement.means.partner_support())}")
  }

  lines
}

fn lives_there_all_month(period: Period) -> Bool {
  (first, last) = (period.month.first_day(), period.month.last_day())
  (period.moved_in else first) <= first and (period.moved_out else period.died else last) >= last
}

fn expected_ending(statement: Statement) -> List<Text> {
  var lines = List<Text>()
  days = statement.days()
  if not lives_there_all_month(statement.period) or days.waiting > 0 {
    lines.push("Days charged: {days.rent} for rent, {days.meals_and_care} for meals and care.")
  }

  if days.waiting > 0 { lines.push("Waiting days among them: {days.waiting}.") }
  if statement.protected_for_food > 0 {
    ending = if lives_elsewhere_some_day(statement.period) {
      "for food on the days spent elsewhere"
    } else {
      "for food on the days away"
    }

    lines.push("A further {in_kronor(statement.protected_for_food)} is protected {ending}.")
  }

  only = if statement.amount_due > statement.due.rent {
    "only the rent and the invoice fee are due"
  } else {
    "only the rent is due"
  }

  lines.push(match statement.determined_by {
    :price
      if statement.days().meals_and_care == 0 and not lives_there_all_month(statement.period) =>
        "The price determined the fee: {only}."
    :price if statement.days().meals_and_care == 0 =>
      "The price determined the fee: you were away all month, so {only}."
    :price => "The price determined the fee: it is within the ceiling and your means."
    :ceiling => "The ceiling determined the fee: the price of care is above it."
    :means => "Your means determined the fee: it was reduced to what you can pay."
  })

  if statement.due_by_other_calculation is some(amount) {
    other = if is_joint(statement) { "your own income" } else { "half of your joint income" }
    lines.push("With {other} counted, the amount due would be {in_kronor(amount)}.")
  }

  lines
}

fn expected_warnings(facts: Facts, statement: Statement) -> List<Text> {
  var lines = List<Text>(), days_after_move = 0
  period = facts.period
  if period.moved_out is some(moved_out) {
    for day in 1..=period.month.last_day().day {
      date = Date.of(period.month.year, period.month.month, day) else panic("it's a date")
      if moved_out < date <= (period.room_cleared else moved_out) { days_after_move += 1 }
    }
  }

  if days_after_move > 0 { lines.push(rent_warning(days_after_move)) }

  protected = facts.rates.personal_allowance
    + facts.resident.former_home_cost
    + facts.resident.extra_costs
    + statement.means.partner_support()
    + statement.protected_for_food
  income = statement.means.income
  if protected > income { lines.push(income_warning(protected - income)) }
  if period.days_away > 0 and facts.rates.waiting_days > 0 { lines.push(waiting_warning) }
  lines
}

// Puts " | " in place of the padding between a name and its amount.
fn without_padding(line: Str) -> Text {
  indent = if line.starts_with("  ") { "  " } else { "" }
  (label, some(figure)) = line.trim_prefix(indent).cut_text("  ") else return line
  "{indent}{label} | {figure.trim_start()}"
}

fn expect_a_true_page(facts: Facts) {
  statement = fee.calculate(facts)
  sections = [
    expected_heading(facts.period, statement.days().away),
    expected_bill(facts, statement).join("\n"),
    expected_means(facts, statement).join("\n"),
    expected_partner(facts, statement).join("\n"),
    (expected_ending(statement) + expected_warnings(facts, statement)).join("\n"),
  ]

  page = render(statement)
  expect page.lines().map(line => without_padding(line)).join("\n")
    == sections.filter(section => not section.is_empty()).join("\n\n")
  expect_sums_to_hold(page)
}

test "every printed amount stands under its own name" (facts: Facts) { expect_a_true_page(facts) }

// No two of these amounts are the same, so none can pass for another.
test "the whole page is true for ordinary households" {
  home = Home { housing_cost: 6001, extra_costs: each(0, 200) }
  partner = Partner {
    relation: each(Relation.all),
    income: each(0, 9100, 14_001, 30_500),
    lives: each(Residence.at_home(home), Residence.in_care),
  }

  (former_home_cost, extra_costs) = each((0, 0), (2500, 0), (0, 600), (2500, 600))
  food_allowance: Kronor = each(0, 2400)
  for thousands in 0..=31 {
    alone = Household {
      ..round_figures,
      month: YearMonth { year: 2028, month: thousands % 12 + 1 },
      days_away: thousands % 5 * 7,
      income: thousands * 1000 + 50,
      former_home_cost,
      extra_costs,
      care_price: if thousands % 2 == 0 { 3000 } else { 2000 },
      food_allowance,
      invoice_fee: thousands % 3 * 45,
    }

    expect_a_true_page(alone.facts())
    expect_a_true_page(Household { ..alone, partner }.facts())
  }
}

test "the whole page is true for ordinary stays and absences" {
  (moved_out, died, room_cleared) = each<(Date?, Date?, Date?)>(
    (none, none, none),
    (on(20), none, none),
    (on(20), none, on(26)),
    (none, on(21), on(27)),
  )

  stay = Household {
    moved_in: each(none, some(on(4))),
    moved_out,
    died,
    room_cleared,
    absences: [Absence { from: on(each(1, 14)), reason: each(AwayFor.all) }],
    waiting_days: 2,
  }

  for thousands in 5..=20 {
    for invoice_fee in [0, 45] {
      expect_a_true_page(Household { ..stay, income: thousands * 1000 + 50, invoice_fee }.facts())
    }
  }
}
