import ./charges { Kronor }
import ./facts { Facts, Home, Partner, Rates, Relation, Residence, Resident }

const month = time.YearMonth { year: 2027, month: 1 }

fn single(income: Kronor, care_price: Kronor = 3000) -> Facts {
  Facts {
    period: Period { month },
    resident: Resident { income, rent: 7000 },
    rates: Rates {
      meals_price: 4000,
      care_price,
      care_ceiling: 2660,
      personal_allowance: 5000,
      partner_allowance: 7300,
    },
  }
}

fn text_for(facts: Facts) -> Text { render(fee.calculate(facts)) }

test "a statement shows the bill, the means and what determined the fee" {
  expect text_for(single(15_000)) == """
    Care home fee for January 2027

    Charges
      Rent                          7 000 kr
      Meals                         4 000 kr
      Care                          3 000 kr
    Reductions
      Care, above the ceiling        -340 kr
      Care, beyond your means      -2 660 kr
      Meals, beyond your means     -1 000 kr
    Amount due                     10 000 kr

    Your means
      Your income                  15 000 kr
      Personal allowance           -5 000 kr
    Left for rent, meals and care  10 000 kr
      Rent                         -7 000 kr
      Meals                        -4 000 kr
    Left for care                    nothing

    Your means determined the fee: it was reduced to what you can pay.

    """
}

test "the price and the ceiling are named when they determine the fee" {
  expect text_for(single(30_000)).contains("The ceiling determined the fee")
  expect text_for(single(30_000, care_price: 2000)).contains("The price determined the fee")
  expect not text_for(single(30_000, care_price: 2000)).contains("Reductions")
}

test "days away are shown in the heading and as reductions" {
  text = text_for(Facts { ..single(30_000), period: Period { month, days_away: 3 } })
  expect text.starts_with("Care home fee for January 2027, with 3 of 31 days away\n")
  expect text.contains("  Care, days away                -258 kr\n")
  expect text.contains("  Meals, days away               -388 kr\n")
}

test "the amount that's set aside for a partner at home is explained" {
  partner = Partner {
    relation: :cohabiting,
    income: 9000,
    lives: :at_home(Home { housing_cost: 6000, extra_costs: 200 }),
  }

  text = text_for(Facts { ..single(22_000), partner })
  expect text.contains("  Set aside for your partner   -4 500 kr\n")
  expect text.contains("""
    Your partner at home
      Living allowance              7 300 kr
      Housing                       6 000 kr
      Extra costs                     200 kr
      Their income                 -9 000 kr
    Needed from your income         4 500 kr
    """)
}

test "a married couple is told which income was counted, and what the other would cost" {
  poorer = Partner { relation: :married, income: 10_000, lives: :in_care }
  joint = text_for(Facts { ..single(22_000), partner: poorer })
  expect joint.contains("  Half of your joint income    16 000 kr\n")
  expect joint.ends_with("With your own income counted, the amount due would be 13 660 kr.\n")

  own = text_for(Facts { ..single(16_000), partner: Partner { ..poorer, income: 18_000 } })
  expect own.contains("  Your income                  16 000 kr\n")
  expect own.ends_with("half of your joint income counted, the amount due would be 12 000 kr.\n")
}

fn printed_amount(line: Str) -> Int? {
  (_, figure) = (try line.strip_suffix(" kr")).cut_text("  ")
  (try figure).chars.filter(c => c.is_digit() or c == '-').map(c => "{c}").join("").to_int()
}

// Redoes the sums as a reader would. An indented line is a term, a line that isn't indented is a
// heading or a total, and a blank line starts afresh.
fn expect_sums_to_hold(text: Str) {
  var total = 0
  for line in text.lines() {
    if line.is_empty() {
      total = 0
    } else if line.starts_with("  ") {
      total += (printed_amount(line) else panic("every term has an amount"))
    } else if line.ends_with("  nothing") {
      expect total <= 0
      total = 0
    } else if line.ends_with(" kr") {
      expect printed_amount(line) == total
    }
  }
}

test "every printed total is the sum of the lines above it" (facts: Facts) {
  text = text_for(facts)
  expect_sums_to_hold(text)

  due = text.lines().first_where(line => line.starts_with("Amount due")) else panic("it's there")
  expect printed_amount(due) == fee.calculate(facts).amount_due
}

// Generated amounts are mostly tiny or huge, so this walks through ordinary ones.
test "the printed totals hold for ordinary couples" {
  home = Home { housing_cost: 6001, extra_costs: 200 }
  partner = Partner {
    relation: each(Relation.all),
    income: each(0, 9000, 14_001, 30_000),
    lives: each(Residence.at_home(home), Residence.in_care),
  }

  period = Period { month, days_away: each(0, 7, 31) }
  for thousands in 0..=30 {
    expect_sums_to_hold(text_for(Facts { ..single(thousands * 1000), period, partner }))
  }
}
