// Every name is here, and no two have the same value.
const complete = """
  \{
    "period": \{"month": "2028-02", "days_away": 29},
    "resident": \{"income": 1, "rent": 2, "former_home_cost": 3, "extra_costs": 4},
    "partner": \{
      "lives": \{"at_home": \{"housing_cost": 6, "extra_costs": 7}},
      "relation": "married", "income": 5
    },
    "rates": \{
      "meals_price": 8, "care_price": 9, "care_ceiling": 10,
      "personal_allowance": 11, "partner_allowance": 12, "food_allowance": 13
    }
  }
  """

const at_home = `{"at_home": {"housing_cost": 6, "extra_costs": 7}}`

fn read_changed(from: Str, to: Str) -> Facts {
  expect complete.count(from) == 1
  from_json(complete.replace(from, to))
}

fn refusal_of_changed(from: Str, to: Str) -> Text {
  _ = read_changed(from, to) catch e { return "{e}" }
  "it was accepted"
}

test "each name is read into its own field" {
  expect from_json(complete) == Facts {
    period: Period { month: time.YearMonth { year: 2028, month: 2 }, days_away: 29 },
    resident: Resident { income: 1, rent: 2, former_home_cost: 3, extra_costs: 4 },
    partner: Partner {
      relation: :married,
      income: 5,
      lives: :at_home(Home { housing_cost: 6, extra_costs: 7 }),
    },
    rates: Rates {
      meals_price: 8,
      care_price: 9,
      care_ceiling: 10,
      personal_allowance: 11,
      partner_allowance: 12,
      food_allowance: 13,
    },
  }

  expect read_changed("married", "cohabiting").partner?.relation == :cohabiting
  expect read_changed(at_home, `"in_care"`).partner?.lives == :in_care
}

test "an optional number that's left out is zero" {
  (name, value) = each(
    ("days_away", 29),
    ("former_home_cost", 3),
    ("extra_costs", 4),
    ("extra_costs", 7),
    ("food_allowance", 13),
  )

  entry = ", \"{name}\": {value}"
  expect read_changed(entry, "") == read_changed(entry, ", \"{name}\": 0")
}

// A default for any of these would give a wrong bill with no warning.
test "nothing else in a section may be left out" {
  (entry, path) = each(
    (`"month": "2028-02", `, "period.month"),
    (`"income": 1, `, "resident.income"),
    (`"rent": 2, `, "resident.rent"),
    (`"lives": {"at_home": {"housing_cost": 6, "extra_costs": 7}},`, "partner.lives"),
    (`"housing_cost": 6, `, "partner.lives.at_home.housing_cost"),
    (`"relation": "married", `, "partner.relation"),
    (`, "income": 5`, "partner.income"),
    (`"meals_price": 8, `, "rates.meals_price"),
    (`"care_price": 9, `, "rates.care_price"),
    (`"care_ceiling": 10,`, "rates.care_ceiling"),
    (`"personal_allowance": 11, `, "rates.personal_allowance"),
    (`, "partner_allowance": 12`, "rates.partner_allowance"),
  )

  expect refusal_of_changed(entry, "") == "\"{path}\": is needed"
}

test "no amount may be negative, or have more than 15 digits" {
  (section, name, value) = each(
    ("resident", "income", 1),
    ("resident", "rent", 2),
    ("resident", "former_home_cost", 3),
    ("resident", "extra_costs", 4),
    ("partner", "income", 5),
    ("partner.lives.at_home", "housing_cost", 6),
    ("partner.lives.at_home", "extra_costs", 7),
    ("rates", "meals_price", 8),
    ("rates", "care_price", 9),
    ("rates", "care_ceiling", 10),
    ("rates", "personal_allowance", 11),
    ("rates", "partner_allowance", 12),
    ("rates", "food_allowance", 13),
  )

  wrong = each(-1, 1_000_000_000_000_000)
  expect refusal_of_changed("\"{name}\": {value}", "\"{name}\": {wrong}")
    == "\"{section}.{name}\": must be 0 to 999999999999999"
}

test "a slip that would leave a partner unprotected is refused" {
  expect read_changed(`"partner":`, `"spouse":`) fails json.Error { .. }
  expect read_changed(`"extra_costs": 7`, `"extra_cost": 7`) fails json.Error { .. }
  expect read_changed(at_home, `"at_home"`) fails json.Error { .. }
}

test "an amount that's given twice is refused" {
  expect refusal_of_changed(`"rent": 2`, `"rent": 2, "rent": 3`) == `"resident.rent": appears twice`
}

const how_to_write_lives =
  `"partner.lives": must be "in_care" or {"at_home": {"housing_cost": AMOUNT}}`

test "a partner at home with no costs is refused in words that say what to write" {
  expect refusal_of_changed(at_home, `"at_home"`) == how_to_write_lives
}

test "every wrong shape of lives is answered with the right ones" {
  name = each("at_home", "in_care", "housing_cost")
  wrong = each(
    "\"{name} \"",
    "[\"{name}\"]",
    "\{\"{name}\": true}",
    "\{\"{name}\": 6}",
    "\{\"{name}\": []}",
    `{}`,
    "6",
    `{"at_home": {"housing_cost": 6}, "in_care": false}`,
  )
  expect refusal_of_changed(at_home, wrong) == how_to_write_lives
}

test "each way to write lives that a refusal offers is accepted" {
  (_, offered) = refusal_of_changed(at_home, `"home"`).cut_text("must be ")
  for way in (offered else panic("it says what to write")).split_text(" or ") {
    expect refusal_of_changed(at_home, way.replace("AMOUNT", "6")) == "it was accepted"
  }
}

test "a mistake beside lives, or inside at_home, keeps its own message" {
  expect refusal_of_changed(`"lives"`, `"lives_at"`).ends_with("Did you mean lives?")
  expect refusal_of_changed(`"housing_cost": 6`, `"housing_cost": "6"`)
    == `"partner.lives.at_home.housing_cost": must be a whole number`
  expect refusal_of_changed(`"extra_costs": 7`, `"extra_cost": 7`)
    .ends_with("Did you mean extra_costs?")
}
