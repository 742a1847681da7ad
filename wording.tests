// Worked cases of what the page says. The checks that hold for any page are in tests/.
import time { YearMonth }
import ./absences { Absence }
import ./charges { Charges }
import ./facts { Days, Home, Partner, Residence }
import ./tests/helpers/households {
  Household, january, may, on, partner_at_home, partner_in_care, round_figures,
}
import ./tests/helpers/pages {
  expect_due_and_ending, income_warning, printed_total, rent_warning, waiting_warning,
}

const round_january = Household { ..round_figures, month: january }

test "a statement shows the bill, the means and what determined the fee" {
  expect Household { ..round_january, income: 15_000 }.page() == """
    Care home fee for January 2027

    Charges
      Rent                          7 000 kr
      Meals                         4 000 kr
      Care                          3 000 kr
    Reductions
      Care, above the ceiling        -340 kr
      Care, beyond your means      -2 660 kr
      Meals, beyond your means     -1 000 kr
    Amount due                     10 000 kr

    Your means
      Your income                  15 000 kr
      Personal allowance           -5 000 kr
    Left for rent, meals and care  10 000 kr
      Rent                         -7 000 kr
      Meals                        -4 000 kr
    Left for care                    nothing

    Your means determined the fee: it was reduced to what you can pay.

    """
}

test "the price and the ceiling are named when they determine the fee" {
  well_off = Household { ..round_january, income: 30_000 }
  expect well_off.page().contains("The ceiling determined the fee")

  cheaper = Household { ..well_off, care_price: 2000 }.page()
  expect cheaper.contains("The price determined the fee")
  expect not cheaper.contains("Reductions")
}

test "the price has a sentence of its own in a month wholly away, even if the rent is zero" {
  (income, rent, warning) =
    each((17_000, 7000, ""), (40_000, 7000, ""), (0, 0, "{income_warning(5000)}\n"))

  sentence = "The price determined the fee: you were away all month, so only the rent is due."
  expect Household { ..round_january, days_away: 31, income, rent }.page()
    .ends_with("{sentence}\n{warning}")
}

test "the price's sentence doesn't call a resident away who didn't live there all month" {
  stay = each(
    Household {
      ..round_january,
      died: on(25, month: 12, year: 2026),
      room_cleared: on(8, month: 1),
    },
    Household { ..round_january, moved_in: on(22, month: 1), days_away: 10 },
  )

  expect Household { ..stay, income: 17_000 }.page()
    .ends_with("The price determined the fee: only the rent is due.\n")
}

test "days away are shown in the heading and as reductions" {
  text = Household { ..round_january, days_away: 3, income: 30_000 }.page()
  expect text.starts_with("Care home fee for January 2027, with 3 of 31 days away\n")
  expect text.contains("  Care, days away                -258 kr\n")
  expect text.contains("  Meals, days away               -388 kr\n")
}

test "reductions for food come last, and the food money stands outside the means" {
  household = Household { month: january, days_away: 14, income: 12_700, waiting_days: 0 }
  expect household.page() == """
    Care home fee for January 2027, with 14 of 31 days away

    Charges
      Rent                          6 800 kr
      Meals                         4 200 kr
      Care                          3 100 kr
    Reductions
      Care, above the ceiling        -440 kr
      Care, beyond your means      -2 660 kr
      Meals, beyond your means     -3 200 kr
      Meals, days away               -452 kr
      Meals, food while away         -548 kr
      Rent, food while away           -84 kr
    Amount due                      6 716 kr

    Your means
      Your income                  12 700 kr
      Personal allowance           -4 900 kr
    Left for rent, meals and care   7 800 kr
      Rent                         -6 800 kr
      Meals                        -4 200 kr
    Left for care                    nothing

    A further 1 084 kr is protected for food on the days away.
    Your means determined the fee: it was reduced to what you can pay.

    """
}

test "the food money is shown even if nothing was reduced for it" {
  text = Household { days_away: 10, income: 18_560, waiting_days: 0 }.page()
  expect not text.contains("food while away")
  expect text.lines().last_items(2).join("\n") == """
    A further 800 kr is protected for food on the days away.
    The ceiling determined the fee: the price of care is above it.
    """
}

test "with no days away, or no food allowance, the page says nothing of food" {
  (days_away, food_allowance) = each((0, 2400), (14, 0))
  household = Household {
    month: january,
    days_away,
    income: 11_700,
    food_allowance,
    waiting_days: 0,
  }

  expect not household.page().contains("food")
}

test "the page for a part month lists each share, and gives the days charged" {
  expect Household { moved_in: on(21) }.page() == """
    Care home fee for April 2027

    Charges
      Rent                          6 800 kr
      Meals                         4 200 kr
      Care                          3 100 kr
    Reductions
      Care, above the ceiling        -440 kr
      Care, part of the month      -1 774 kr
      Meals, part of the month     -2 800 kr
      Rent, part of the month      -4 534 kr
    Amount due                      4 552 kr

    Your means
      Your income                  25 000 kr
      Personal allowance           -4 900 kr
    Left for rent, meals and care  20 100 kr
      Rent                         -6 800 kr
      Meals                        -4 200 kr
    Left for care                   9 100 kr

    Days charged: 10 for rent, 10 for meals and care.
    A further 1 600 kr is protected for food on the days spent elsewhere.
    The ceiling determined the fee: the price of care is above it.

    """
}

test "dates that cover the whole month change nothing on the page" {
  household = each(
    Household { month: may, moved_in: on(21) },
    Household { month: may, moved_in: on(1, month: 5), moved_out: on(31, month: 5) },
    Household { month: may, died: on(31, month: 5), room_cleared: on(9, month: 6) },
  )

  expect household.page() == Household { month: may }.page()
  expect not household.page().contains("Days charged")
}

test "the days charged are given even if the rent is for the whole month" {
  expect Household { died: on(29), room_cleared: on(30) }.page()
    .contains("\n\nDays charged: 30 for rent, 29 for meals and care.\n")
}

test "after moving out, the food money and its reductions are for the days spent elsewhere" {
  text = Household { moved_out: on(10), room_cleared: on(30), income: 12_700 }.page()
  expect printed_total(text, "  Meals, food elsewhere") == -333
  expect printed_total(text, "  Rent, food elsewhere") == -600
  expect printed_total(text, "Amount due") == 6200
  expect text.contains("A further 1 600 kr is protected for food on the days spent elsewhere.\n")
}

test "the days after a death aren't spent elsewhere" {
  absences: List<Absence> = [Absence { from: on(14), reason: :hospital }]
  text = Household { died: on(20), absences }.page()
  expect printed_total(text, "Amount due") == 7505
  expect text.contains("A further 560 kr is protected for food on the days away.\n")
}

test "a month with days both away and before moving in speaks of the days spent elsewhere" {
  absences: List<Absence> = [Absence { from: on(19), to: on(24), reason: :other }]
  household = Household { moved_in: on(21), absences }
  expect household.facts().period.count_days(waiting_days: 3)
    == Days { rent: 10, meals_and_care: 7, away: 4, waiting: 1 }

  text = household.page()
  expect printed_total(text, "Amount due") == 3866
  expect text.contains("A further 1 920 kr is protected for food on the days spent elsewhere.\n")
}

test "it takes one of the month's own days elsewhere to change the words" {
  (moved_in, moved_out, is_elsewhere) =
    each((on(1), on(30), false), (on(2), on(30), true), (on(1), on(29), true))

  text = Household { days_away: 5, moved_in, moved_out, income: 11_700 }.page()
  expect text.contains("Rent, food elsewhere") == is_elsewhere
  expect text.contains("Rent, food while away") == not is_elsewhere
}

test "the heading counts the waiting days as away, and the closing sentences give them" {
  visit = Absence { from: on(5), to: on(14), reason: :other }
  text = Household { absences: [visit] }.page()
  expect text.starts_with("Care home fee for April 2027, with 10 of 30 days away\n")
  expect text.ends_with("""
    kr

    Days charged: 30 for rent, 23 for meals and care.
    Waiting days among them: 3.
    A further 800 kr is protected for food on the days away.
    The ceiling determined the fee: the price of care is above it.

    """)
}

test "days in hospital give the same page as a plain days_away, without its warning" {
  visit = Absence { from: on(5), to: on(14), reason: :hospital }
  text = Household { absences: [visit] }.page()
  expect "{text}{waiting_warning}\n" == Household { days_away: 10 }.page()
  expect not text.contains("Days charged")
}

test "a resident who is away all month is told that only the rent is due once the waiting is over" {
  still_waiting = Absence { from: on(30, month: 3), reason: :other }
  expect Household { absences: [still_waiting] }.page()
    .ends_with("The ceiling determined the fee: the price of care is above it.\n")

  done_waiting = Absence { from: on(29, month: 3), reason: :other }
  expect Household { absences: [done_waiting] }.page()
    .ends_with("The price determined the fee: you were away all month, so only the rent is due.\n")
}

test "the invoice fee is the last charge on the page, and isn't among the means" {
  expect Household { invoice_fee: 45 }.page() == """
    Care home fee for April 2027

    Charges
      Rent                          6 800 kr
      Meals                         4 200 kr
      Care                          3 100 kr
      Invoice fee                      45 kr
    Reductions
      Care, above the ceiling        -440 kr
    Amount due                     13 705 kr

    Your means
      Your income                  25 000 kr
      Personal allowance           -4 900 kr
    Left for rent, meals and care  20 100 kr
      Rent                         -6 800 kr
      Meals                        -4 200 kr
    Left for care                   9 100 kr

    The ceiling determined the fee: the price of care is above it.

    """
}

test "in a month wholly away, the price's sentence has the invoice fee only if it's due" {
  away = "The price determined the fee: you were away all month, so"
  (income, amount_due, sentence) = each(
    (25_000, 6845, "{away} only the rent and the invoice fee are due."),
    (14_100, 6800, "{away} only the rent is due."),
  )

  text = Household { days_away: 30, income, invoice_fee: 45 }.page()
  expect printed_total(text, "Amount due") == amount_due
  expect text.ends_with("\n{sentence}\n{waiting_warning}\n")
}

test "the price's sentence has the invoice fee in the month after a death too" {
  expect Household { died: on(25, month: 3), room_cleared: on(8), invoice_fee: 45 }.page()
    .ends_with("The price determined the fee: only the rent and the invoice fee are due.\n")
}

test "the page warns of the month's days of rent after moving out" {
  (moved_out, room_cleared, income, amount_due, days) =
    each((on(10), on(30), 15_000, 7900, 20), (on(25, month: 3), on(8), 25_000, 1813, 8))

  page = Household { moved_out, room_cleared, income }.page()
  expect_due_and_ending(page, amount_due, [rent_warning(days)])
}

test "there's no warning of rent after a death, or if none of the month's is after moving out" {
  (household, amount_due) = each(
    (Household { died: on(10), room_cleared: on(30), income: 15_000 }, 7900),
    (Household { moved_out: on(10), income: 15_000 }, 3366),
    (Household { moved_out: on(30), room_cleared: on(8, month: 5) }, 13_660),
  )

  expect_due_and_ending(household.page(), amount_due, [])
}

test "the page says by how much the income is too little, food money included" {
  away = Household { days_away: 30, income: 5500, waiting_days: 0 }
  expect_due_and_ending(away.page(), 0, [income_warning(1800)])
  expect_due_and_ending(Household { ..away, income: 7299 }.page(), 0, [income_warning(1)])
  expect_due_and_ending(Household { ..away, income: 7300 }.page(), 0, [])
  expect away.page().contains("A further 2 400 kr is protected for food")
}

test "what a couple lacks is taken from the income that's shown, and follows the other amount" {
  (spouse_income, lives, other, lacking) = each(
    (2000, Residence.at_home(Home { housing_cost: 6200 }), "half of your joint income", 7400),
    (0, Residence.in_care, "your own income", 400),
  )

  partner = Partner { relation: :married, income: spouse_income, lives }
  page = Household { income: 9000, partner }.page()
  by_other = if lives == :in_care { "4 100 kr" } else { "0 kr" }
  expect_due_and_ending(page, 0, [
    "With {other} counted, the amount due would be {by_other}.",
    income_warning(lacking),
  ])
}

test "the page says that a plain days_away has no waiting days, if the rates have some" {
  expect_due_and_ending(Household { days_away: 5 }.page(), 12_516, [waiting_warning])
  expect_due_and_ending(Household { days_away: 5, waiting_days: 0 }.page(), 12_516, [])

  visit = Absence { from: on(5), to: on(9), reason: :other }
  expect_due_and_ending(Household { absences: [visit] }.page(), 13_202, [])
}

test "all three warnings end the page, in order" {
  page = Household { days_away: 5, moved_out: on(10), room_cleared: on(30), income: 5500 }.page()
  expect page.contains("A further 2 000 kr is protected for food")
  expect_due_and_ending(page, 0, [rent_warning(20), income_warning(1400), waiting_warning])
}

test "with the day of a move given to the new home, the two bills come to one month's" {
  old_home = Household { moved_out: on(9) }
  new_home = Household { moved_in: on(10) }
  expect_due_and_ending(old_home.page(), 4098, [])
  expect_due_and_ending(new_home.page(), 9562, [])
  expect_due_and_ending(Household {}.page(), 4098 + 9562, [])

  expect old_home.statement().due.care == 798
  expect new_home.statement().due.care == 1862
}

test "with the last full month's income, the rent after a death is due, with no warning" {
  household = Household { died: on(25, month: 3), room_cleared: on(8), income: 17_000 }
  expect_due_and_ending(household.page(), 1813, [])
}

test "the amount that's set aside for a partner at home is explained" {
  partner = partner_at_home(:cohabiting, 9000, housing_cost: 6000, extra_costs: 200)
  text = Household { ..round_january, income: 22_000, partner }.page()
  expect text.contains("  Set aside for your partner   -4 500 kr\n")
  expect text.contains("""
    Your partner at home
      Living allowance              7 300 kr
      Housing                       6 000 kr
      Extra costs                     200 kr
      Their income                 -9 000 kr
    Needed from your income         4 500 kr
    """)
}

test "a married couple is told which income was counted, and what the other would cost" {
  poorer = partner_in_care(:married, 10_000)
  joint = Household { ..round_january, income: 22_000, partner: poorer }.page()
  expect joint.contains("  Half of your joint income    16 000 kr\n")
  expect joint.ends_with("With your own income counted, the amount due would be 13 660 kr.\n")

  richer = partner_in_care(:married, 18_000)
  own = Household { ..round_january, income: 16_000, partner: richer }.page()
  expect own.contains("  Your income                  16 000 kr\n")
  expect own.ends_with("half of your joint income counted, the amount due would be 12 000 kr.\n")
}

test "a spouse with no income needs all of their costs from the resident's" {
  spouse = partner_at_home(:married, 0)
  text = Household { ..round_january, income: 28_000, partner: spouse }.page()
  expect text.contains("  Half of your joint income ")
  expect printed_total(text, "Needed from your income") == 13_500
}

test "a stay of ten days, with the room kept for ten more, bears twenty days of the invoice fee" {
  household = Household {
    moved_in: on(5),
    moved_out: on(14),
    room_cleared: on(24),
    invoice_fee: 45,
  }

  statement = household.statement()
  expect statement.due == Charges { rent: 4533, meals: 1400, care: 886, invoice_fee: 30 }
  expect statement.protected_for_food == 1600
  expect statement.determined_by == :ceiling
  expect_due_and_ending(household.page(), 6849, [rent_warning(10)])
}

test "the invoice fee is listed as lowered by the means, and then for part of the month" {
  page = Household { moved_in: on(21), income: 18_590, invoice_fee: 45 }.page()
  lines = page.lines().filter(line => line.starts_with("  Invoice fee, "))
  expect lines.size == 2
  expect printed_total(lines[0], "  Invoice fee, beyond your means") == -15
  expect printed_total(lines[1], "  Invoice fee, part of the month") == -20
  expect page.contains("Your means determined the fee")
  expect_due_and_ending(page, 4562, [])
}

test "the invoice fee isn't added to what the income lacks" {
  page = Household { income: 4000, invoice_fee: 45 }.page()
  expect_due_and_ending(page, 0, [income_warning(900)])
}

test "a former home, extra costs and a cohabitant all count in what the income lacks" {
  partner = partner_at_home(:cohabiting, 9000)
  short = Household { income: 12_000, former_home_cost: 2500, extra_costs: 600, partner }
  expect_due_and_ending(short.page(), 0, [income_warning(500)])

  enough = Household { ..short, income: 12_501 }
  expect enough.statement().due == Charges { rent: 1, meals: 0, care: 0 }
  expect_due_and_ending(enough.page(), 1, [])
}

test "the rent after moving out in an earlier year counts the days of a leap February" {
  (days, amount_due) = each((29, 6800), (28, 6565))
  household = Household {
    month: YearMonth { year: 2028, month: 2 },
    moved_out: on(20, month: 12),
    room_cleared: on(days, month: 2, year: 2028),
  }

  expect household.statement().protected_for_food == 2400
  expect household.statement().determined_by == :price
  expect_due_and_ending(household.page(), amount_due, [rent_warning(days)])
}

test "waiting days are counted across the new year" {
  visit = Absence { from: on(30, month: 12), to: on(10, month: 1, year: 2028), reason: :other }
  household = Household { month: YearMonth { year: 2028, month: 1 }, absences: [visit] }
  statement = household.statement()
  expect statement.days() == Days { rent: 31, meals_and_care: 22, away: 10, waiting: 1 }
  expect statement.due == Charges { rent: 6800, meals: 2980, care: 1887 }
  expect statement.protected_for_food == 775
  expect_due_and_ending(household.page(), 11_667, [])
}

test "a death on the day of moving in bears a day's invoice fee, and the next month all of it" {
  in_april = Household {
    moved_in: on(30),
    died: on(30),
    room_cleared: on(14, month: 5),
    invoice_fee: 45,
  }

  expect in_april.statement().due == Charges { rent: 226, meals: 140, care: 88, invoice_fee: 1 }
  expect in_april.statement().determined_by == :ceiling
  expect_due_and_ending(in_april.page(), 455, [])

  in_may = Household { ..in_april, month: may }
  expect in_may.statement().due == Charges { rent: 3070, meals: 0, care: 0, invoice_fee: 45 }
  expect in_may.statement().determined_by == :price
  expect_due_and_ending(in_may.page(), 3115, [])
}

test "two spouses in care each get the calculation that's better for them" {
  richer = Household { income: 25_000, partner: partner_in_care(:married, 9001) }.page()
  expect printed_total(richer, "  Half of your joint income") == 17_000
  expect_due_and_ending(richer, 12_100, [
    "With your own income counted, the amount due would be 13 660 kr.",
  ])

  poorer = Household { income: 9001, partner: partner_in_care(:married, 25_000) }.page()
  expect printed_total(poorer, "  Your income") == 9001
  expect_due_and_ending(poorer, 4101, [
    "With half of your joint income counted, the amount due would be 12 100 kr.",
  ])
}
