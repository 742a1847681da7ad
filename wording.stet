// Puts a statement into plain words, for the resident to read.
pub module

import time
import unicode
import ./facts { Period }
import ./fee { Item, Reason, Statement }
import ./means { Calculation, PartnerBudget }

type Row = List<Text>

pub fn render(statement: Statement) -> Text {
  var rows = bill_rows(statement) + [Row()] + means_rows(statement)
  calculation = statement.means.calculation
  if statement.means.partner_at_home is some(budget) {
    rows += [Row()] + partner_rows(budget, calculation)
  }

  days = statement.days()
  var text =
    "{heading(statement.period, days.away)}\n\n{unicode.format_table(rows, [:left, :right])}\n"
  if is_part_month(statement.period) or days.waiting > 0 {
    text.add("Days charged: {days.rent} for rent, {days.meals_and_care} for meals and care.\n")
    if days.waiting > 0 { text.add("Waiting days among them: {days.waiting}.\n") }
  }

  food_money = statement.protected_for_food
  if food_money > 0 {
    spent = if has_days_elsewhere(statement.period) { "spent elsewhere" } else { "away" }
    text.add("A further {kronor(food_money)} is protected for food on the days {spent}.\n")
  }

  text.add("{explanation(statement)}\n")
  if statement.due_by_other_calculation is some(amount) {
    text.add("{other_calculation(calculation)}, the amount due would be {kronor(amount)}.\n")
  }

  text + warnings(statement)
}

// What the figures leave uncovered, with a line for each.
fn warnings(statement: Statement) -> Text {
  var text = ""
  days = statement.period.days_of_rent_after_moving_out()
  if days > 0 {
    text.add("Days of rent after moving out: {days}. ")
    text.add("This statement doesn't allow for another home's bill for those days.\n")
  }

  shortfall = statement.income_shortfall()
  if shortfall > 0 {
    text.add("The income that's counted is {kronor(shortfall)} too little ")
    text.add("to cover what's protected.\n")
  }

  if statement.waiting_days_ignored {
    text.add("No waiting days were charged, since the days away were entered without dates.\n")
  }

  text
}

fn heading(period: Period, days_away: Int) -> Text {
  title = "Care home fee for {time.month_names[period.month.month - 1]} {period.month.year}"
  if days_away == 0 { return title }
  "{title}, with {days_away} of {period.days()} days away"
}

fn is_part_month(period: Period) -> Bool { period.days_living_there() < period.days() }

fn has_days_elsewhere(period: Period) -> Bool { period.days_elsewhere() > 0 }

fn bill_rows(statement: Statement) -> List<Row> {
  var rows: List<Row> = [["Charges"]]
  for line in statement.charges { rows.push(addition(item_name(line.item), line.amount)) }

  if not statement.reductions.is_empty() { rows.push(["Reductions"]) }
  for line in statement.reductions {
    reason = reason_words(line.reason, has_days_elsewhere(statement.period))
    rows.push(deduction("{item_name(line.item)}, {reason}", line.amount))
  }

  rows.push(["Amount due", kronor(statement.amount_due)])
  rows
}

fn means_rows(statement: Statement) -> List<Row> {
  assessed = statement.means
  var rows: List<Row> = [
    ["Your means"],
    addition(income_label(assessed.calculation), assessed.income),
  ]
  protected = [
    ("Personal allowance", assessed.personal_allowance),
    ("Your former home", assessed.former_home_cost),
    ("Your extra costs", assessed.extra_costs),
    ("Set aside for your partner", assessed.partner_support()),
  ]

  for (label, amount) in protected {
    if amount > 0 { rows.push(deduction(label, amount)) }
  }

  rows.push(remainder("Left for rent, meals and care", assessed.available()))
  for line in statement.charges {
    if line.item is :rent | :meals { rows.push(deduction(item_name(line.item), line.amount)) }
  }

  rows.push(remainder("Left for care", statement.available_for_care))
  rows
}

fn partner_rows(budget: PartnerBudget, calculation: Calculation) -> List<Row> {
  var rows: List<Row> = [
    ["Your partner at home"],
    addition("Living allowance", budget.allowance),
    addition("Housing", budget.housing_cost),
  ]

  if budget.extra_costs > 0 { rows.push(addition("Extra costs", budget.extra_costs)) }
  rows.push(deduction("Their income", budget.own_income))
  rows.push(remainder("Needed from your income", budget.needed_from_resident()))

  // This shows why that amount isn't also taken off the resident's half.
  if calculation == :half_of_joint_income and budget.needed_from_resident() > 0 {
    rows.push(addition("Yours, counted as theirs", budget.own_income - budget.income))
    rows.push(remainder("To set aside from your half", budget.shortfall()))
  }

  rows
}

fn addition(label: Str, amount: Int) -> Row { ["  {label}", kronor(amount)] }

fn deduction(label: Str, amount: Int) -> Row {
  proved require amount >= 0

  addition(label, -amount)
}

// A remainder stops at zero, where a figure would look like a mistake in the subtraction.
fn remainder(label: Str, amount: Int) -> Row {
  [label, if amount == 0 { "nothing" } else { kronor(amount) }]
}

// A comma is the decimal sign in Sweden, so thousands are set apart by spaces.
fn kronor(amount: Int) -> Text { amount.with_commas().replace(",", " ") + " kr" }

table item_name(item: Item) -> Str {
  :rent        => "Rent"
  :meals       => "Meals"
  :care        => "Care"
  :invoice_fee => "Invoice fee"
}

table reason_words(reason: Reason, is_elsewhere: Bool) -> Str {
  :ceiling    | _     => "above the ceiling"
  :means      | _     => "beyond your means"
  :part_month | _     => "part of the month"
  :days_away  | _     => "days away"
  :food       | true  => "food elsewhere"
  :food       | false => "food while away"
}

table income_label(calculation: Calculation) -> Str {
  :own_income           => "Your income"
  :half_of_joint_income => "Half of your joint income"
}

table other_calculation(used: Calculation) -> Str {
  :own_income           => "With half of your joint income counted"
  :half_of_joint_income => "With your own income counted"
}

fn explanation(statement: Statement) -> Text {
  is_only_rent = statement.days().meals_and_care == 0
  what_is_due = if statement.due.for_invoice() > 0 {
    "only the rent and the invoice fee are due"
  } else {
    "only the rent is due"
  }

  match statement.determined_by {
    :price if is_only_rent and is_part_month(statement.period) =>
      "The price determined the fee: {what_is_due}."
    :price if is_only_rent =>
      "The price determined the fee: you were away all month, so {what_is_due}."
    :price => "The price determined the fee: it is within the ceiling and your means."
    :ceiling => "The ceiling determined the fee: the price of care is above it."
    :means => "Your means determined the fee: it was reduced to what you can pay."
  }
}
