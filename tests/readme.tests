// src/care-fee/main.tests runs these examples through the command.
import ./helpers/samples { example_facts, example_statement }

const readme: [u8] = embed "../README.md"

test "the README shows one example as it is, and links to the other" {
  expect readme.contains(example_facts)
  expect readme.contains(example_statement)
  expect readme.contains("(examples/last-month.json)")
  expect readme.contains("(examples/last-month.txt)")
}
