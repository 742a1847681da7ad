// A statement that was saved as JSON reads back, even if it's from before a name was added.
import fee
import json
import fee/facts
import fee/wording
import ./helpers/households { Household, round_figures }
import ./helpers/samples { example_facts, example_statement, valid }

test "a statement that was saved without protected_for_food reads back" {
  statement = fee.calculate(facts.from_json(valid))
  saved = json.encode(statement).replace(`,"protected_for_food":0`, "")
  expect not saved.contains("food")
  expect json.decode_strict<fee.Statement>(saved) == statement
}

test "a statement that was saved without days reads back, with the same days and page" {
  statement = fee.calculate(facts.from_json(example_facts))
  saved = json.encode(statement)
    .replace(`,"days":{"rent":31,"meals_and_care":28,"away":3,"waiting":0}`, "")
    .replace(`,"absences":[]`, "")
  expect not saved.contains(`"days"`)

  read_back = json.decode_strict<fee.Statement>(saved)
  expect read_back.days() == statement.days()
  expect wording.render(read_back).bytes == example_statement
}

test "a statement that was saved without waiting_days_ignored reads back as false" {
  statement =
    Household { ..round_figures, days_away: 5, income: 18_000, waiting_days: 3 }.statement()
  saved = json.encode(statement).replace(`,"waiting_days_ignored":true`, "")
  expect not saved.contains("ignored")

  read_back = json.decode_strict<fee.Statement>(saved)
  expect not read_back.waiting_days_ignored
  expect read_back.amount_due == statement.amount_due
}

test "any statement reads back from JSON" (entered: facts.Facts) {
  statement = fee.calculate(entered)
  expect json.decode_strict<fee.Statement>(json.encode(statement)) == statement
}
