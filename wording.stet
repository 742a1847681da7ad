// Puts a statement into plain words, for the resident to read.
pub module

import time
import unicode
import ./facts { Days, Period }
import ./fee { Item, Reason, Statement }
import ./means { Calculation, PartnerBudget }

type Row = List<Text>

// Each part is whole lines, and is empty if it has nothing to say.
pub fn render(statement: Statement) -> Text {
  heading(statement)
    + tables(statement)
    + days_charged(statement)
    + food_money(statement)
    + explanation(statement)
    + other_calculation(statement)
    + warnings(statement)
}

fn heading(statement: Statement) -> Text {
  period = statement.period
  title = "Care home fee for {time.month_names[period.month.month - 1]} {period.month.year}"
  days_away = statement.days().away
  if days_away == 0 { return "{title}\n" }
  "{title}, with {days_away} of {period.days()} days away\n"
}

// These are laid out as one table, so that all the amounts line up.
fn tables(statement: Statement) -> Text {
  var rows = bill_rows(statement) + [Row()] + means_rows(statement)
  if statement.means.partner_at_home is some(budget) {
    rows += [Row()] + partner_rows(budget, statement.means.calculation)
  }

  "\n{unicode.format_table(rows, [:left, :right])}\n"
}

fn days_charged(statement: Statement) -> Text {
  Days { rent, meals_and_care, waiting, .. } = statement.days()
  if not is_part_month(statement.period) and waiting == 0 { return "" }

  var text = "Days charged: {rent} for rent, {meals_and_care} for meals and care.\n"
  if waiting > 0 { text.add("Waiting days among them: {waiting}.\n") }
  text
}

fn food_money(statement: Statement) -> Text {
  amount = statement.protected_for_food
  if amount == 0 { return "" }

  spent = if has_days_elsewhere(statement.period) { "spent elsewhere" } else { "away" }
  "A further {kronor(amount)} is protected for food on the days {spent}.\n"
}

fn explanation(statement: Statement) -> Text {
  is_only_rent = statement.days().meals_and_care == 0
  what_is_due = if statement.due.for_invoice() > 0 {
    "only the rent and the invoice fee are due"
  } else {
    "only the rent is due"
  }

  sentence: Text = match statement.determined_by {
    :price if is_only_rent and is_part_month(statement.period) =>
      "The price determined the fee: {what_is_due}."
    :price if is_only_rent =>
      "The price determined the fee: you were away all month, so {what_is_due}."
    :price => "The price determined the fee: it is within the ceiling and your means."
    :ceiling => "The ceiling determined the fee: the price of care is above it."
    :means => "Your means determined the fee: it was reduced to what you can pay."
  }

  sentence + "\n"
}

fn other_calculation(statement: Statement) -> Text {
  amount = statement.due_by_other_calculation else return ""
  with_other_income = other_calculation_words(statement.means.calculation)
  "{with_other_income}, the amount due would be {kronor(amount)}.\n"
}

// What the figures leave uncovered, with a line for each.
fn warnings(statement: Statement) -> Text {
  var text = ""
  days_of_rent = statement.period.days_of_rent_after_moving_out()
  if days_of_rent > 0 {
    text.add("Days of rent after moving out: {days_of_rent}. ")
    text.add("This statement doesn't allow for another home's bill for those days.\n")
  }

  shortfall = statement.income_shortfall()
  if shortfall > 0 {
    text.add("The income that's counted is {kronor(shortfall)} too little ")
    text.add("to cover what's protected.\n")
  }

  if statement.waiting_days_ignored {
    text.add("No waiting days were charged, since the days away were entered without dates.\n")
  }

  text
}

fn is_part_month(period: Period) -> Bool { period.days_living_there() < period.days() }

fn has_days_elsewhere(period: Period) -> Bool { period.days_elsewhere() > 0 }

fn bill_rows(statement: Statement) -> List<Row> {
  var rows: List<Row> = [["Charges"]]
  for line in statement.charges { rows.push(addition(item_name(line.item), line.amount)) }

  if not statement.reductions.is_empty() { rows.push(["Reductions"]) }
  for line in statement.reductions {
    reason = reason_words(line.reason, has_days_elsewhere(statement.period))
    rows.push(deduction("{item_name(line.item)}, {reason}", line.amount))
  }

  rows.push(["Amount due", kronor(statement.amount_due)])
  rows
}

fn means_rows(statement: Statement) -> List<Row> {
  assessed = statement.means
  var rows: List<Row> = [
    ["Your means"],
    addition(income_label(assessed.calculation), assessed.income),
  ]
  protected = [
    ("Personal allowance", assessed.personal_allowance),
    ("Your former home", assessed.former_home_cost),
    ("Your extra costs", assessed.extra_costs),
    ("Set aside for your partner", assessed.partner_support()),
  ]

  for (label, amount) in protected {
    if amount > 0 { rows.push(deduction(label, amount)) }
  }

  rows.push(remainder("Left for rent, meals and care", assessed.available()))
  for line in statement.charges {
    if line.item is :rent | :meals { rows.push(deduction(item_name(line.item), line.amount)) }
  }

  rows.push(remainder("Left for care", statement.available_for_care))
  rows
}

fn partner_rows(budget: PartnerBudget, calculation: Calculation) -> List<Row> {
  var rows: List<Row> = [
    ["Your partner at home"],
    addition("Living allowance", budget.allowance),
    addition("Housing", budget.housing_cost),
  ]

  if budget.extra_costs > 0 { rows.push(addition("Extra costs", budget.extra_costs)) }
  rows.push(deduction("Their income", budget.own_income))
  rows.push(remainder("Needed from your income", budget.needed_from_resident()))

  // This shows why that amount isn't also taken off the resident's half.
  if calculation == :half_of_joint_income and budget.needed_from_resident() > 0 {
    rows.push(addition("Yours, counted as theirs", budget.own_income - budget.income))
    rows.push(remainder("To set aside from your half", budget.shortfall()))
  }

  rows
}

fn addition(label: Str, amount: Int) -> Row { ["  {label}", kronor(amount)] }

fn deduction(label: Str, amount: Int) -> Row {
  proved require amount >= 0

  addition(label, -amount)
}

// A remainder stops at zero, where a figure would look like a mistake in the subtraction.
fn remainder(label: Str, amount: Int) -> Row {
  [label, if amount == 0 { "nothing" } else { kronor(amount) }]
}

// A comma is the decimal sign in Sweden, so thousands are set apart by spaces.
fn kronor(amount: Int) -> Text { amount.with_commas().replace(",", " ") + " kr" }

table item_name(item: Item) -> Str {
  :rent        => "Rent"
  :meals       => "Meals"
  :care        => "Care"
  :invoice_fee => "Invoice fee"
}

table reason_words(reason: Reason, is_elsewhere: Bool) -> Str {
  :ceiling    | _     => "above the ceiling"
  :means      | _     => "beyond your means"
  :part_month | _     => "part of the month"
  :days_away  | _     => "days away"
  :food       | true  => "food elsewhere"
  :food       | false => "food while away"
}

table income_label(calculation: Calculation) -> Str {
  :own_income           => "Your income"
  :half_of_joint_income => "Half of your joint income"
}

table other_calculation_words(used: Calculation) -> Str {
  :own_income           => "With half of your joint income counted"
  :half_of_joint_income => "With your own income counted"
}
