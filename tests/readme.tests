// src/care-fee/main.tests runs these examples through the command.
import ./helpers/samples {
  example_facts, example_statement, last_month_facts, last_month_statement,
}

const readme: [u8] = embed "../README.md"

test "the README shows the example as it is" {
  expect readme.contains(example_facts)
  expect readme.contains(example_statement)
  expect readme.contains(last_month_facts)
  expect readme.contains(last_month_statement)
}
