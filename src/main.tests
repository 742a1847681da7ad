// These tests run the real main on a simulated machine.
import server/scenarios { CommandResult, run_command }

const valid = """
  \{
    "period": \{"month": "2027-02"},
    "resident": \{"income": 18000, "rent": 7000},
    "rates": \{
      "meals_price": 4000, "care_price": 3000, "care_ceiling": 2660,
      "personal_allowance": 5000, "partner_allowance": 7300
    }
  }
  """

fn with_tool(scene: fn()) {
  scenarios.run(main, autostart: false, files: [("facts.json", valid)], scene)
}

fn refusal(message: Str) -> CommandResult {
  CommandResult { exit_code: 1, stderr: "care-fee: {message}\n" }
}

fn run_changed(from: Str, to: Str) -> CommandResult {
  run_command("", input: valid.replace(from, to))
}

test "the facts come from a file or from standard input" with scenarios {
  with_tool(() => {
    from_file = run_command("facts.json")
    expect from_file.exit_code == 0
    expect from_file.stdout.contains("Amount due                     13 000 kr")
    expect run_command("", input: valid) == from_file
  })
}

test "--json prints the statement for another program" with scenarios {
  with_tool(() => {
    printed = json.parse(run_command("--json facts.json").stdout)
    expect printed.at("amount_due").int() == 13_000
    expect printed.at("determined_by").text() == "means"
    expect printed.at("due").at("care").int() == 2000
    expect printed.at("reductions").item(0).json()
      == `{"item":"care","reason":"ceiling","amount":340}`
  })
}

test "a file that can't be read exits with 2" with scenarios {
  with_tool(() => {
    expect run_command("x")
      == CommandResult { exit_code: 2, stderr: "care-fee: \"x\": no such file or folder\n" }
  })
}

test "a wrong option exits with 2" with scenarios {
  with_tool(() => {
    expect run_command("--verbose facts.json")
      == CommandResult { exit_code: 2, stderr: "care-fee: unknown option --verbose (see --help)\n" }
  })
}

test "a mistake in the facts is named, and no statement is printed" with scenarios {
  with_tool(() => {
    out_of_range = refusal(`"resident.income": must be 0 to 999999999999999`)
    expect run_changed("18000", "-1") == out_of_range
    expect run_changed("18000", "1000000000000000") == out_of_range
    expect run_changed("18000", "18000.50") == refusal(`"resident.income": must be a whole number`)
    expect run_changed(`, "rent": 7000`, "") == refusal(`"resident.rent": is needed`)
    expect run_changed(`7000`, `7000, "extra_cost": 1`)
      == refusal(`"resident": line 3: extra_cost isn't allowed here. Did you mean extra_costs?`)
  })
}

test "more days away than the month has are refused" with scenarios {
  with_tool(() => {
    refused = refusal(`"period": days_away must be from 0 to the number of days in the month`)
    expect run_changed(`02"`, `02", "days_away": 29`) == refused
    expect run_changed(`02"`, `02", "days_away": -1`) == refused
    expect run_changed(`02"`, `02", "days_away": 28`).exit_code == 0
  })
}

test "any facts read back from JSON" (entered: facts.Facts) {
  expect facts.from_json(json.encode(entered)) == entered
}

test "input that's cut short is refused" (position: u16) {
  expect facts.from_json(valid.bytes[..Int(position) % valid.size]) fails json.Error { .. }
}

const example_facts: [u8] = embed "../examples/couple.json"
const example_statement: [u8] = embed "../examples/couple.txt"

test "the README's example" with scenarios {
  scenarios.run(main, autostart: false, () => {
    scenarios.write_file("couple.json", example_facts)
    expect run_command("couple.json").stdout.bytes == example_statement
  })
}
