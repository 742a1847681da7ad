import ./tests/helpers/samples { example_facts, valid }

// Every name but the period's dates is here, and no two have the same value.
const complete = """
  \{
    "period": \{"month": "2028-02", "days_away": 29},
    "resident": \{"income": 1, "rent": 2, "former_home_cost": 3, "extra_costs": 4},
    "partner": \{
      "lives": \{"at_home": \{"housing_cost": 6, "extra_costs": 7}},
      "relation": "married", "income": 5
    },
    "rates": \{
      "meals_price": 8, "care_price": 9, "care_ceiling": 10, "waiting_days": 14,
      "personal_allowance": 11, "partner_allowance": 12, "food_allowance": 13, "invoice_fee": 15
    }
  }
  """

const at_home = `{"at_home": {"housing_cost": 6, "extra_costs": 7}}`

fn read_changed(from: Str, to: Str) -> Facts {
  expect complete.count(from) == 1
  from_json(complete.replace(from, to))
}

fn refusal_of_changed(from: Str, to: Str) -> Text {
  _ = read_changed(from, to) catch e { return "{e}" }
  "it was accepted"
}

test "each name is read into its own field" {
  expect from_json(complete) == Facts {
    period: Period { month: time.YearMonth { year: 2028, month: 2 }, days_away: 29 },
    resident: Resident { income: 1, rent: 2, former_home_cost: 3, extra_costs: 4 },
    partner: Partner {
      relation: :married,
      income: 5,
      lives: :at_home(Home { housing_cost: 6, extra_costs: 7 }),
    },
    rates: Rates {
      meals_price: 8,
      care_price: 9,
      care_ceiling: 10,
      personal_allowance: 11,
      partner_allowance: 12,
      food_allowance: 13,
      waiting_days: 14,
      invoice_fee: 15,
    },
  }

  expect read_changed("married", "cohabiting").partner?.relation == :cohabiting
  expect read_changed(at_home, `"in_care"`).partner?.lives == :in_care
}

test "an optional number that's left out is zero" {
  (name, value) = each(
    ("days_away", 29),
    ("former_home_cost", 3),
    ("extra_costs", 4),
    ("extra_costs", 7),
    ("food_allowance", 13),
    ("waiting_days", 14),
    ("invoice_fee", 15),
  )

  entry = ", \"{name}\": {value}"
  expect read_changed(entry, "") == read_changed(entry, ", \"{name}\": 0")
}

// A default for any of these would give a wrong bill with no warning.
test "nothing else in a section may be left out" {
  (entry, path) = each(
    (`"month": "2028-02", `, "period.month"),
    (`"income": 1, `, "resident.income"),
    (`"rent": 2, `, "resident.rent"),
    (`"lives": {"at_home": {"housing_cost": 6, "extra_costs": 7}},`, "partner.lives"),
    (`"housing_cost": 6, `, "partner.lives.at_home.housing_cost"),
    (`"relation": "married", `, "partner.relation"),
    (`, "income": 5`, "partner.income"),
    (`"meals_price": 8, `, "rates.meals_price"),
    (`"care_price": 9, `, "rates.care_price"),
    (`"care_ceiling": 10,`, "rates.care_ceiling"),
    (`"personal_allowance": 11, `, "rates.personal_allowance"),
    (`, "partner_allowance": 12`, "rates.partner_allowance"),
  )

  expect refusal_of_changed(entry, "") == "\"{path}\": is needed"
}

test "no amount may be negative, or have more than 15 digits" {
  (section, name, value) = each(
    ("resident", "income", 1),
    ("resident", "rent", 2),
    ("resident", "former_home_cost", 3),
    ("resident", "extra_costs", 4),
    ("partner", "income", 5),
    ("partner.lives.at_home", "housing_cost", 6),
    ("partner.lives.at_home", "extra_costs", 7),
    ("rates", "meals_price", 8),
    ("rates", "care_price", 9),
    ("rates", "care_ceiling", 10),
    ("rates", "personal_allowance", 11),
    ("rates", "partner_allowance", 12),
    ("rates", "food_allowance", 13),
    ("rates", "invoice_fee", 15),
  )

  wrong = each(-1, 1_000_000_000_000_000)
  expect refusal_of_changed("\"{name}\": {value}", "\"{name}\": {wrong}")
    == "\"{section}.{name}\": must be 0 to 999999999999999"
}

test "a slip that would leave a partner unprotected is refused" {
  expect read_changed(`"partner":`, `"spouse":`) fails json.Error { .. }
  expect read_changed(`"extra_costs": 7`, `"extra_cost": 7`) fails json.Error { .. }
  expect read_changed(at_home, `"at_home"`) fails json.Error { .. }
}

test "an amount that's given twice is refused" {
  expect refusal_of_changed(`"rent": 2`, `"rent": 2, "rent": 3`) == `"resident.rent": appears twice`
}

const how_to_write_lives =
  `"partner.lives": must be "in_care" or {"at_home": {"housing_cost": AMOUNT}}`

test "a partner at home with no costs is refused in words that say what to write" {
  expect refusal_of_changed(at_home, `"at_home"`) == how_to_write_lives
}

test "every wrong shape of lives is answered with the right ones" {
  name = each("at_home", "in_care", "housing_cost")
  wrong = each(
    "\"{name} \"",
    "[\"{name}\"]",
    "\{\"{name}\": true}",
    "\{\"{name}\": 6}",
    "\{\"{name}\": []}",
    `{}`,
    "6",
    `{"at_home": {"housing_cost": 6}, "in_care": false}`,
  )
  expect refusal_of_changed(at_home, wrong) == how_to_write_lives
}

test "each way to write lives that a refusal offers is accepted" {
  (_, offered) = refusal_of_changed(at_home, `"home"`).cut_text("must be ")
  for way in (offered else panic("it says what to write")).split_text(" or ") {
    expect refusal_of_changed(at_home, way.replace("AMOUNT", "6")) == "it was accepted"
  }
}

test "a mistake beside lives, or inside at_home, keeps its own message" {
  expect refusal_of_changed(`"lives"`, `"lives_at"`).ends_with("Did you mean lives?")
  expect refusal_of_changed(`"housing_cost": 6`, `"housing_cost": "6"`)
    == `"partner.lives.at_home.housing_cost": must be a whole number`
  expect refusal_of_changed(`"extra_costs": 7`, `"extra_cost": 7`)
    .ends_with("Did you mean extra_costs?")
}

// `entries` are the period's names, apart from the month, which is April 2027.
fn read_period(entries: Str) -> Period {
  read_changed(`"2028-02", "days_away": 29`, `"2027-04", ` + entries).period
}

fn refusal_of_period(entries: Str) -> Text {
  _ = read_period(entries) catch e { return "{e}" }
  "it was accepted"
}

fn date(text: Str) -> Date { Date.parse(text) else panic("it's a date") }

test "each date of the stay is read into its own field" {
  month = YearMonth { year: 2027, month: 4 }
  expect read_period(`"moved_in": "2026-12-31", "moved_out": "2027-04-02"`)
    == Period { month, moved_in: date("2026-12-31"), moved_out: date("2027-04-02") }
  expect read_period(`"died": "2027-04-03", "room_cleared": "2027-05-04"`)
    == Period { month, died: date("2027-04-03"), room_cleared: date("2027-05-04") }
}

test "the dates are inclusive, and only the month's days count" {
  (entries, rent, living_there) = each(
    (`"moved_in": "2027-04-01", "moved_out": "2027-04-30"`, 30, 30),
    (`"moved_in": "0000-01-01", "died": "9999-12-31"`, 30, 30),
    (`"moved_in": "2027-04-30"`, 1, 1),
    (`"moved_out": "2027-04-01"`, 1, 1),
    (`"moved_in": "2027-04-21", "days_away": 10`, 10, 10),
    (`"moved_in": "2027-04-09", "died": "2027-04-09", "room_cleared": "2027-04-09"`, 1, 1),
    (`"moved_out": "2027-04-10", "room_cleared": "2027-06-01"`, 30, 10),
    (`"died": "2027-03-25", "room_cleared": "2027-04-01"`, 1, 0),
  )

  period = read_period(entries)
  expect period.days_of_rent() == rent
  expect period.days_living_there() == living_there
}

test "dates that don't fit together are refused, by the name of one at fault" {
  no_rent = "is before the month, which leaves no day of rent"
  (entries, message) = each(
    (`"moved_out": "2027-04-10", "died": "2027-04-10"`, "moved_out and died can't both be given"),
    (`"moved_in": "2027-04-10", "moved_out": "2027-04-09"`, "moved_out can't be before moved_in"),
    (`"moved_in": "2027-04-10", "died": "2027-04-09"`, "died can't be before moved_in"),
    (`"room_cleared": "2027-04-10"`, "room_cleared needs moved_out or died"),
    (
      `"died": "2027-04-10", "room_cleared": "2027-04-09"`,
      "room_cleared can't be before moved_out or died",
    ),
    (
      `"moved_out": "2027-06-10", "room_cleared": "2027-06-09"`,
      "room_cleared can't be before moved_out or died",
    ),
    (`"moved_in": "2027-05-01"`, "moved_in is after the month, which leaves no day of rent"),
    (`"died": "2027-03-25", "room_cleared": "2027-03-31"`, "room_cleared {no_rent}"),
    (`"died": "2027-03-25"`, "moved_out or died {no_rent} without room_cleared"),
    (`"moved_out": "2027-03-31"`, "moved_out or died {no_rent} without room_cleared"),
    (
      `"moved_in": "2027-04-21", "days_away": 11`,
      "days_away can't be above the days living there in the month",
    ),
    (
      `"died": "2027-04-10", "room_cleared": "2027-04-30", "days_away": 11`,
      "days_away can't be above the days living there in the month",
    ),
  )

  expect refusal_of_period(entries) == "\"period\": {message}"
}

test "a date that doesn't exist is refused by its name" {
  name = each("moved_in", "moved_out", "died", "room_cleared")
  wrong = each("2027-04-31", "2027-04", "21/4/2027")
  expect refusal_of_period("\"{name}\": \"{wrong}\"")
    == "\"period.{name}\": must be a date, such as 2026-01-02"
}

test "waiting_days is from 0 to 365" {
  expect read_changed(": 14", ": 365").rates.waiting_days == 365
  expect refusal_of_changed(": 14", each(": -1", ": 366"))
    == `"rates.waiting_days": must be 0 to 365`
}

const in_hospital = `{"from": "2027-04-05", "to": "2027-04-08", "reason": "hospital"}`

test "absences are read in the order given, and may touch or have no end" {
  expect read_period(
    `"days_away": 0, "absences": [{"from": "2027-04-09", "reason": "other"}, ` + in_hospital + "]"
  ).absences
    == [
      Absence { from: date("2027-04-09"), reason: :other },
      Absence { from: date("2027-04-05"), to: date("2027-04-08"), reason: :hospital },
    ]
}

test "a mistake in an absence is refused by its name" {
  (absence, message) = each(
    (
      `{"from": "2027-04-20", "to": "2027-04-19", "reason": "other"}`,
      `"period.absences[1]": to can't be before from`,
    ),
    (`{"to": "2027-04-19", "reason": "other"}`, `"period.absences[1].from": is needed`),
    (`{"from": "2027-04-20"}`, `"period.absences[1].reason": is needed`),
    (
      `{"from": "2027-04-20", "reason": "holiday"}`,
      `"period.absences[1].reason": must be hospital or other`,
    ),
  )

  expect refusal_of_period("\"absences\": [{in_hospital}, {absence}]") == message
}

// Otherwise it would be read as an absence that hasn't ended.
test "a misspelled end of an absence is refused" {
  expect read_period(
    `"absences": [{"from": "2027-04-05", "til": "2027-04-08", "reason": "other"}]`
  ) fails json.Error { .. }
}

test "two absences that share a day are refused" {
  other = each(
    `{"from": "2027-04-08", "to": "2027-04-09", "reason": "other"}`,
    `{"from": "2027-04-06", "to": "2027-04-06", "reason": "other"}`,
    `{"from": "2026-01-01", "reason": "other"}`,
    in_hospital,
  )

  expect refusal_of_period("\"absences\": [{in_hospital}, {other}]")
    == `"period": two absences can't share a day`
}

test "days_away is refused along with an absence, even one in another month" {
  absence = in_hospital.replace("-04-", each("-04-", "-01-"))
  expect refusal_of_period("\"days_away\": 1, \"absences\": [{absence}]")
    == `"period": days_away can't be above zero along with absences`
  expect read_period(`"days_away": 1, "absences": []`).days_away == 1
}

test "any facts read back from JSON" (entered: Facts) {
  expect from_json(json.encode(entered)) == entered
}

test "input that's cut short is refused" (position: u16) {
  expect from_json(valid.bytes[..Int(position) % valid.size]) fails json.Error { .. }
}

test "a slip of one byte can change nothing but a number" (position: u16, byte: u8) {
  at = Int(position) % example_facts.size
  var damaged: List<u8> = copy example_facts
  damaged[at] = byte

  entered = from_json(damaged) catch _ { return }
  expect byte.is_digit() or example_facts[at].is_digit() or entered == from_json(example_facts)
}
