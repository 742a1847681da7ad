// These tests run the real main on a simulated machine.
import server/scenarios { CommandResult, run_command }
import /tests/helpers/samples {
  example_facts, example_statement, last_month_facts, last_month_statement, valid,
}

fn with_tool(scene: fn()) {
  scenarios.run(main, autostart: false, files: [("facts.json", valid)], scene)
}

fn refusal(message: Str) -> CommandResult {
  CommandResult { exit_code: 1, stderr: "care-fee: {message}\n" }
}

fn run_changed(from: Str, to: Str) -> CommandResult {
  run_command("", input: valid.replace(from, to))
}

test "the facts come from a file or from standard input" with scenarios {
  with_tool(() => {
    from_file = run_command("facts.json")
    expect from_file.exit_code == 0
    expect from_file.stdout.contains("Amount due                     13 000 kr")
    expect run_command("", input: valid) == from_file
  })
}

test "long input is read to its end" with scenarios {
  padding = " ".repeat(200_000)
  with_tool(() => {
    expect run_command("", input: padding + valid) == run_command("facts.json")
    expect run_command("", input: "{valid}{padding}{valid}").exit_code == 1
  })
}

test "--json prints the statement for another program" with scenarios {
  with_tool(() => {
    printed = json.parse(run_command("--json facts.json").stdout)
    expect printed.at("amount_due").int() == 13_000
    expect printed.at("determined_by").text() == "means"
    expect printed.at("due").at("care").int() == 2000
    expect printed.at("reductions").item(0).json()
      == `{"item":"care","reason":"ceiling","amount":340}`
  })
}

fn on_one_line(text: Str) -> Text { text.words().list().join("") + "\n" }

// Other programs rely on every one of these names. The amounts were worked out by hand.
test "--json gives each amount its own name" with scenarios {
  spouse = `"partner": {"relation": "married", "income": 2001, "lives": {"at_home": HOME}}`
  couple = valid
    .replace(`02"`, `02", "days_away": 7`)
    .replace("18000", "32000")
    .replace("7000}", `7000, "former_home_cost": 2500, "extra_costs": 600}, ` + spouse)
    .replace("HOME", `{"housing_cost": 10200, "extra_costs": 200}`)

  with_tool(() => {
    expect run_command("--json", input: couple).stdout == on_one_line("""
      \{
        "period": \{"month": "2027-02", "days_away": 7, "absences": []},
        "charges": [
          \{"item": "rent", "amount": 7000},
          \{"item": "meals", "amount": 4000},
          \{"item": "care", "amount": 3000}
        ],
        "reductions": [
          \{"item": "care", "reason": "ceiling", "amount": 340},
          \{"item": "care", "reason": "means", "amount": 2660},
          \{"item": "meals", "reason": "means", "amount": 2799},
          \{"item": "meals", "reason": "days_away", "amount": 301}
        ],
        "due": \{"rent": 7000, "meals": 900, "care": 0},
        "amount_due": 7900,
        "determined_by": "means",
        "means": \{
          "calculation": "own_income", "income": 32000,
          "personal_allowance": 5000, "former_home_cost": 2500, "extra_costs": 600,
          "partner_at_home": \{
            "allowance": 7300, "housing_cost": 10200, "extra_costs": 200,
            "income": 2001, "own_income": 2001
          }
        },
        "available_for_care": 0,
        "due_by_other_calculation": 7900,
        "protected_for_food": 0,
        "days": \{"rent": 28, "meals_and_care": 21, "away": 7, "waiting": 0},
        "waiting_days_ignored": false
      }
      """)
  })
}

test "--json gives the food money, and the reductions for it" with scenarios {
  input = valid
    .replace(`02"`, `02", "days_away": 7`)
    .replace("18000", "12000")
    .replace("7300", `7300, "food_allowance": 2401`)

  with_tool(() => {
    printed = json.parse(run_command("--json", input).stdout)
    expect printed.at("protected_for_food").int() == 601
    expect printed.at("reductions").item(3).json() == `{"item":"rent","reason":"food","amount":601}`
    expect printed.at("amount_due").int() == 6399
  })
}

test "--json gives the dates, the days and the reductions for a part month" with scenarios {
  period = `{"month":"2027-02","days_away":2,"died":"2027-02-07","room_cleared":"2027-02-14"}`
  with_tool(() => {
    printed =
      json.parse(run_command("--json", valid.replace(`{"month": "2027-02"}`, period)).stdout)
    expect printed.at("period").json() == period.replace("}", `,"absences":[]}`)
    expect printed.at("days").json() == `{"rent":14,"meals_and_care":5,"away":2,"waiting":0}`
    expect printed.at("reductions").item(4).json()
      == `{"item":"rent","reason":"part_month","amount":3500}`
  })
}

fn with_waiting_days(away: Str, waiting_days: Int) -> Text {
  valid.replace(`02"`, `04", ` + away).replace("7300", "7300, \"waiting_days\": {waiting_days}")
}

test "--json says whether waiting days were ignored, and reads back to the page" with scenarios {
  (away, waiting_days, is_ignored) = each(
    (`"days_away": 5`, 3, true),
    (`"days_away": 5`, 0, false),
    (`"absences": [{"from": "2027-04-05", "to": "2027-04-09", "reason": "other"}]`, 3, false),
  )

  with_tool(() => {
    input = with_waiting_days(away, waiting_days)
    saved = run_command("--json", input).stdout
    expect json.parse(saved).at("waiting_days_ignored").bool() == is_ignored
    expect wording.render(json.decode_strict<fee.Statement>(saved)) == run_command("", input).stdout
  })
}

fn with_invoice_fee(amount: Str) -> Text {
  valid.replace("18000", "25000").replace("7300", "7300, \"invoice_fee\": {amount}")
}

test "--json gives the invoice fee among the charges, and in what's due" with scenarios {
  with_tool(() => {
    printed = json.parse(run_command("--json", with_invoice_fee("45")).stdout)
    expect printed.at("charges").item(3).json() == `{"item":"invoice_fee","amount":45}`
    expect printed.at("due").json() == `{"rent":7000,"meals":4000,"care":2660,"invoice_fee":45}`
    expect printed.at("amount_due").int() == 13_705
  })
}

test "--json gives an invoice fee that's all waived as 0 due" with scenarios {
  with_tool(() => {
    input = with_invoice_fee("45").replace("25000", "18660")
    printed = json.parse(run_command("--json", input).stdout)
    expect printed.at("reductions").item(1).json()
      == `{"item":"invoice_fee","reason":"means","amount":45}`
    expect printed.at("due").at("invoice_fee").int() == 0
  })
}

test "an invoice fee of 0 is the same as none, and isn't mentioned" with scenarios {
  (options, amount_due) = each(("", "13 660 kr"), ("--json", `"amount_due":13660`))
  with_tool(() => {
    printed = run_command(options, with_invoice_fee("0"))
    expect printed == run_command(options, valid.replace("18000", "25000"))
    expect printed.stdout.contains(amount_due)
    expect not printed.stdout.lower_ascii().contains("invoice")
  })
}

test "an invoice fee that's negative or not whole is refused by its name" with scenarios {
  with_tool(() => {
    expect run_command("", with_invoice_fee("-1"))
      == refusal(`"rates.invoice_fee": must be 0 to 999999999999999`)
    expect run_command("", with_invoice_fee("45.5"))
      == refusal(`"rates.invoice_fee": must be a whole number`)
  })
}

test "--json names the price and the ceiling" with scenarios {
  (care_price, name) = each(("2660", "price"), ("2661", "ceiling"))
  with_tool(() => {
    input = valid.replace("3000", care_price).replace("18000", "25000")
    expect json.parse(run_command("--json", input).stdout).at("determined_by").text() == name
  })
}

test "--json names the joint income, and what own income would cost" with scenarios {
  with_tool(() => {
    printed = json.parse(run_command("--json", input: example_facts).stdout)
    expect printed.at("means").at("calculation").text() == "half_of_joint_income"
    expect printed.at("means").at("partner_at_home").at("income").int() == 17_000
    expect printed.at("means").at("partner_at_home").at("own_income").int() == 13_000
    expect printed.at("amount_due").int() == 11_225
    expect printed.at("due_by_other_calculation").int() == 12_995
  })
}

test "a file that can't be read exits with 2" with scenarios {
  with_tool(() => {
    expect run_command("x")
      == CommandResult { exit_code: 2, stderr: "care-fee: \"x\": no such file or folder\n" }
  })
}

test "a wrong option exits with 2" with scenarios {
  with_tool(() => {
    expect run_command("--verbose facts.json")
      == CommandResult { exit_code: 2, stderr: "care-fee: unknown option --verbose (see --help)\n" }
  })
}

test "a mistake in the facts is named, and no statement is printed" with scenarios {
  with_tool(() => {
    out_of_range = refusal(`"resident.income": must be 0 to 999999999999999`)
    expect run_changed("18000", "-1") == out_of_range
    expect run_changed("18000", "1000000000000000") == out_of_range
    expect run_changed("18000", "18000.50") == refusal(`"resident.income": must be a whole number`)
    expect run_changed("7300", `7300, "food_allowance": -1`)
      == refusal(`"rates.food_allowance": must be 0 to 999999999999999`)
    expect run_changed(`, "rent": 7000`, "") == refusal(`"resident.rent": is needed`)
    expect run_changed(`7000`, `7000, "extra_cost": 1`)
      == refusal(`"resident": line 3: extra_cost isn't allowed here. Did you mean extra_costs?`)
  })
}

test "more days away than the month has are refused" with scenarios {
  with_tool(() => {
    refused = refusal(`"period": days_away must be from 0 to the number of days in the month`)
    expect run_changed(`02"`, `02", "days_away": 29`) == refused
    expect run_changed(`02"`, `02", "days_away": -1`) == refused
    expect run_changed(`02"`, `02", "days_away": 28`).exit_code == 0
  })
}

test "dates that can't be billed are refused, and a field at fault is named" with scenarios {
  (entries, name) = each(
    (`"moved_in": "2027-05-01"`, "moved_in"),
    (`"died": "2027-03-25"`, "died"),
    (`"moved_in": "2027-04-31"`, "moved_in"),
    (`"moved_in": "2027-04-21", "days_away": 11`, "days_away"),
    (`"died": "2027-04-10", "room_cleared": "2027-04-09"`, "room_cleared"),
    (
      `"absences": [{"from": "2027-04-05", "to": "2027-04-08", "reason": "other"}, `
        + `{"from": "2027-04-08", "to": "2027-04-09", "reason": "other"}]`,
      "absences",
    ),
  )

  with_tool(() => {
    refused = run_changed(`02"`, `04", ` + entries)
    expect refused.exit_code == 1
    expect refused.stdout == ""
    expect refused.stderr.contains(name)
  })
}

test "the README's example" with scenarios {
  scenarios.run(main, autostart: false, () => {
    scenarios.write_file("couple.json", example_facts)
    expect run_command("couple.json").stdout.bytes == example_statement
  })
}

test "the README's last month" with scenarios {
  scenarios.run(main, autostart: false, () => {
    scenarios.write_file("last-month.json", last_month_facts)
    expect run_command("last-month.json").stdout.bytes == last_month_statement
  })
}
