// Worked cases of what `calculate` returns.
import time { YearMonth }
import ./absences { Absence }
import ./facts { Rates }
import ./tests/helpers/households {
  Household, april, january, may, on, partner_at_home, partner_in_care, round_figures,
}

const above_ceiling = Reduction { item: :care, reason: :ceiling, amount: 440 }

fn lines_for(statement: Statement, reason: Reason) -> List<(Item, Int)> {
  statement.reductions.filter(line => line.reason == reason).map(line => (line.item, line.amount))
}

fn for_food(statement: Statement) -> List<(Item, Int)> { lines_for(statement, :food) }

fn off_invoice_fee(statement: Statement) -> List<(Reason, Int)> {
  statement.reductions
    .filter(line => line.item == :invoice_fee)
    .map(line => (line.reason, line.amount))
}

test "a price that's no higher than the ceiling determines the fee" {
  care_price: Kronor = each(0, 2000, 2660)
  statement = Household { ..round_figures, income: 30_000, care_price }.statement()
  expect statement.determined_by == :price
  expect statement.reductions.is_empty()
  expect statement.amount_due == 11_000 + care_price
}

test "the ceiling determines the fee of a resident who can just afford it" {
  statement = Household { ..round_figures, income: 18_660 }.statement()
  expect statement.determined_by == :ceiling
  expect statement.reductions == [Reduction { item: :care, reason: :ceiling, amount: 340 }]
  expect statement.amount_due == 13_660
}

test "with one krona less, the means determine it" {
  statement = Household { ..round_figures, income: 18_659 }.statement()
  expect statement.determined_by == :means
  expect statement.available_for_care == 2659
  expect statement.due == Charges { rent: 7000, meals: 4000, care: 2659 }
}

test "reductions are listed in the order that they're made" {
  statement = Household { ..round_figures, income: 11_500 }.statement()
  expect statement.reductions == [
    Reduction { item: :care, reason: :ceiling, amount: 340 },
    Reduction { item: :care, reason: :means, amount: 2660 },
    Reduction { item: :meals, reason: :means, amount: 4000 },
    Reduction { item: :rent, reason: :means, amount: 500 },
  ]
  expect statement.amount_due == 6500
}

test "nothing is due from an income that doesn't exceed the allowance" {
  expect Household { ..round_figures, income: each(0, 4999, 5000) }.statement().amount_due == 0
}

test "a former home and extra costs are protected" {
  household = Household {
    ..round_figures,
    income: 20_000,
    former_home_cost: 2500,
    extra_costs: 600,
  }

  expect household.statement().due.care == 900
}

test "days away are taken off the fee that the means allow" {
  statement = Household { ..round_figures, income: 17_500, days_away: 10 }.statement()
  expect statement.determined_by == :means
  expect statement.reductions.last_items(2) == [
    Reduction { item: :care, reason: :days_away, amount: 500 },
    Reduction { item: :meals, reason: :days_away, amount: 1334 },
  ]
  expect statement.due == Charges { rent: 7000, meals: 2666, care: 1000 }
}

test "28 days are the whole of February, except in a leap year" {
  (year, meals) = each((2027, 0), (2028, 137), (2100, 0), (2400, 137))
  february = YearMonth { year, month: 2 }
  household = Household { ..round_figures, month: february, days_away: 28, income: 30_000 }
  expect household.statement().due.meals == meals
}

// With a housing cost of 6,000, a partner at home needs 13,300.
test "what a partner at home lacks is set aside before any charge" {
  (income, amount_due) = each((13_300, 13_000), (13_299, 12_999), (9000, 8700), (0, 0))
  partner = partner_at_home(:cohabiting, income, housing_cost: 6000)
  expect Household { ..round_figures, income: 18_000, partner }.statement().amount_due == amount_due
}

test "nothing is set aside for a partner in a care home" {
  partner = partner_in_care(:cohabiting, 0)
  expect Household { ..round_figures, income: 18_000, partner }.statement().amount_due == 13_000
}

test "the spouse with more income is counted as having half of the joint income" {
  partner = partner_at_home(:married, 14_000, housing_cost: 6000)
  statement = Household { ..round_figures, income: 20_001, partner }.statement()
  expect statement.means.calculation == :half_of_joint_income
  expect statement.means.income == 17_000
  expect statement.amount_due == 12_000
  expect statement.due_by_other_calculation == 13_660
}

test "the spouse with less income, or the same, is counted on their own" {
  partner = partner_at_home(:married, each(17_000, 17_001, 40_000), housing_cost: 6000)
  statement = Household { ..round_figures, income: 17_000, partner }.statement()
  expect statement.means.calculation == :own_income
  expect statement.amount_due == 12_000
}

test "cohabitants can't share their incomes" {
  partner = partner_at_home(:cohabiting, 14_000, housing_cost: 6000)
  statement = Household { ..round_figures, income: 20_001, partner }.statement()
  expect statement.amount_due == 13_660
  expect statement.due_by_other_calculation is none
}

test "a spouse at home is protected when half of the joint income isn't enough for them" {
  partner = partner_at_home(:married, 4000, housing_cost: 6000)
  statement = Household { ..round_figures, income: 20_000, partner }.statement()
  expect statement.amount_due == 24_000 - 13_300 - 5000
  expect statement.due_by_other_calculation == statement.amount_due
}

test "the other calculation has the same protected costs and days away" {
  statement = Household {
    ..round_figures,
    days_away: 15,
    income: 20_000,
    former_home_cost: 2500,
    extra_costs: 600,
    partner: partner_at_home(:married, 14_000, housing_cost: 6000),
  }.statement()

  expect statement.amount_due == 7000 + 1900 / 2
  expect statement.due_by_other_calculation == 7000 + 4000 / 2 + 900 / 2
}

test "in a month wholly away, the price is named if the whole rent is due" {
  income: Kronor = each(17_000, 40_000, 11_700)
  statement = Household { days_away: 30, income, food_allowance: 0, waiting_days: 0 }.statement()
  expect statement.amount_due == 6800
  expect statement.determined_by == :price
}

test "in a month wholly away, the means are named if they lowered the rent" {
  (income, amount_due) = each((11_000, 6100), (11_699, 6799))
  statement = Household { days_away: 30, income, food_allowance: 0, waiting_days: 0 }.statement()
  expect statement.amount_due == amount_due
  expect statement.determined_by == :means
}

test "a month wholly away still lists what the ceiling and the means took off" {
  statement =
    Household { days_away: 30, income: 17_000, food_allowance: 0, waiting_days: 0 }.statement()
  expect statement.reductions == [
    above_ceiling,
    Reduction { item: :care, reason: :means, amount: 1560 },
    Reduction { item: :care, reason: :days_away, amount: 1100 },
    Reduction { item: :meals, reason: :days_away, amount: 4200 },
  ]
}

test "with one day at the home, what determined the full month's fee is named" {
  statement =
    Household { days_away: 29, income: 17_000, food_allowance: 0, waiting_days: 0 }.statement()
  expect statement.amount_due == 6976
  expect statement.determined_by == :means
}

test "a resident whose meals are already free gets the food money off the rent" {
  statement =
    Household { month: january, days_away: 14, income: 11_700, waiting_days: 0 }.statement()
  expect statement.protected_for_food == 1084
  expect statement.reductions == [
    above_ceiling,
    Reduction { item: :care, reason: :means, amount: 2660 },
    Reduction { item: :meals, reason: :means, amount: 4200 },
    Reduction { item: :rent, reason: :food, amount: 1084 },
  ]
  expect statement.amount_due == 5716
}

test "there's no food money with no days away, or with no food allowance" {
  (days_away, food_allowance) = each((0, 2400), (14, 0))
  statement = Household {
    month: january,
    days_away,
    income: 11_700,
    food_allowance,
    waiting_days: 0,
  }.statement()

  expect statement.protected_for_food == 0
  expect statement.amount_due == 6800
}

test "a resident who gets enough back for the days away gets nothing more" {
  statement = Household { days_away: 10, income: 18_560, waiting_days: 0 }.statement()
  expect statement.protected_for_food == 800
  expect for_food(statement).is_empty()
  expect statement.amount_due == 11_373
  expect statement.determined_by == :ceiling
  expect statement.available_for_care == 2660
}

test "a reduction for food comes off care first, and names the means" {
  statement =
    Household { days_away: 10, income: 18_560, food_allowance: 9000, waiting_days: 0 }.statement()
  expect statement.protected_for_food == 3000
  expect for_food(statement) == [(:care, 713)]
  expect statement.amount_due == 10_660
  expect statement.determined_by == :means
  expect statement.available_for_care == 2660
}

test "in a month wholly away, the price is named if the rent leaves the food money" {
  enough = Household { days_away: 30, income: 14_100, waiting_days: 0 }.statement()
  expect enough.amount_due == 6800
  expect enough.determined_by == :price

  short = Household { days_away: 30, income: 14_099, waiting_days: 0 }.statement()
  expect for_food(short) == [(:rent, 1)]
  expect short.amount_due == 6799
  expect short.determined_by == :means
}

test "nothing is due if the food money is more than what's left" {
  statement = Household { days_away: 15, income: 5500, waiting_days: 0 }.statement()
  expect statement.protected_for_food == 1200
  expect for_food(statement) == [(:rent, 600)]
  expect statement.amount_due == 0
}

test "both of the spouses' calculations protect the food money" {
  (income, spouse_income, by_own_income) = each((16_000, 12_000, 6800), (14_050, 13_950, 6750))
  partner = partner_at_home(:married, spouse_income)
  statement = Household { days_away: 30, income, partner, waiting_days: 0 }.statement()
  expect statement.means.calculation == :half_of_joint_income
  expect statement.means.available() == 9100
  expect for_food(statement) == [(:rent, 100)]
  expect statement.amount_due == 6700
  expect statement.determined_by == :means
  expect statement.due_by_other_calculation == by_own_income
}

test "the month of moving in is charged from that day" {
  statement = Household { moved_in: on(21) }.statement()
  expect statement.reductions == [
    above_ceiling,
    Reduction { item: :care, reason: :part_month, amount: 1774 },
    Reduction { item: :meals, reason: :part_month, amount: 2800 },
    Reduction { item: :rent, reason: :part_month, amount: 4534 },
  ]
  expect statement.amount_due == 4552
  expect statement.determined_by == :ceiling
  expect statement.days() == Days { rent: 10, meals_and_care: 10, away: 0, waiting: 0 }
  expect statement.protected_for_food == 1600
}

test "the month after moving in is charged in full" {
  statement = Household { month: may, moved_in: on(21) }.statement()
  expect statement.amount_due == 13_660
  expect statement.protected_for_food == 0
}

test "the month of moving out is charged through that day" {
  expect Household { moved_out: on(20) }.statement().amount_due == 9106
}

test "rent runs until the room is cleared, and the days after moving out get food money" {
  statement = Household { moved_out: on(10), room_cleared: on(30), income: 12_700 }.statement()
  expect lines_for(statement, :means) == [(:care, 2660), (:meals, 3200)]
  expect lines_for(statement, :part_month) == [(:meals, 667)]
  expect statement.protected_for_food == 1600
  expect for_food(statement) == [(:meals, 333), (:rent, 600)]
  expect statement.amount_due == 6200
}

test "the days after a death get no food money" {
  statement = Household { died: on(10), room_cleared: on(30), income: 12_700 }.statement()
  expect statement.protected_for_food == 0
  expect statement.amount_due == 7133
}

test "in a month with only rent, the price is named if its days' share is due" {
  household = Household { died: on(25, month: 3), room_cleared: on(8), income: 17_000 }
  statement = household.statement()
  expect lines_for(statement, :ceiling) == [(:care, 440)]
  expect lines_for(statement, :means) == [(:care, 1560)]
  expect lines_for(statement, :part_month) == [(:care, 1100), (:meals, 4200), (:rent, 4987)]
  expect statement.amount_due == 1813
  expect statement.determined_by == :price

  // At 11,699, the means take a krona off the full month's rent, but nothing off its share.
  (income, amount_due, named) = each(
    (11_000, 1626, Determiner.means),
    (11_698, 1812, Determiner.means),
    (11_699, 1813, Determiner.price),
  )

  poorer = Household { ..household, income }.statement()
  expect poorer.amount_due == amount_due
  expect poorer.determined_by == named
}

test "a whole month after moving out gets the whole food allowance" {
  statement = Household {
    moved_out: on(25, month: 3),
    room_cleared: on(5, month: 5),
    income: 12_700,
  }.statement()

  expect statement.protected_for_food == 2400
  expect statement.amount_due == 5400
  expect statement.determined_by == :means
}

// Taking the days away from the part month's 1,241 would leave 797 of care.
test "days away in a part month are a share of the full month" {
  statement = Household { moved_in: on(17), days_away: 5 }.statement()
  expect lines_for(statement, :days_away) == [(:care, 443), (:meals, 700)]
  expect statement.due == Charges { rent: 3173, meals: 1260, care: 798 }
  expect statement.protected_for_food == 1680
}

test "a month that's split by a move never costs more than the whole" (facts: Facts) {
  month = facts.period.month
  whole = calculate(Facts { ..facts, period: Period { month } })
  for day in 1..whole.period.days() {
    first = Period { month, moved_out: month.first_day().with_day(day) }
    second = Period { month, moved_in: month.first_day().with_day(day + 1) }
    expect calculate(Facts { ..facts, period: first }).amount_due
        + calculate(Facts { ..facts, period: second }).amount_due
      <= whole.amount_due
  }
}

test "the first days of an absence are charged for, and get food money" {
  visit = Absence { from: on(5), to: on(14), reason: :other }
  statement = Household { absences: [visit] }.statement()
  expect statement.days() == Days { rent: 30, meals_and_care: 23, away: 10, waiting: 3 }
  expect lines_for(statement, :days_away) == [(:care, 621), (:meals, 980)]
  expect statement.protected_for_food == 800
  expect statement.amount_due == 12_059
}

test "days in hospital and a plain days_away have no waiting" {
  in_hospital = Absence { from: on(5), to: on(14), reason: :hospital }
  expect Household { absences: [in_hospital] }.statement().amount_due == 11_373
  expect Household { days_away: 10 }.statement().amount_due == 11_373
}

test "absences that touch form one run, whatever their reasons and order" {
  absences: List<Absence> = [
    Absence { from: on(7), to: on(10), reason: :other },
    Absence { from: on(5), to: on(6), reason: :hospital },
  ]

  statement = Household { absences }.statement()
  expect statement.days() == Days { rent: 30, meals_and_care: 25, away: 6, waiting: 1 }
  expect statement.amount_due == 12_516
}

test "a day at the home between two absences starts the waiting again" {
  absences: List<Absence> = [
    Absence { from: on(1), to: on(5), reason: :other },
    Absence { from: on(7), to: on(10), reason: :other },
  ]

  expect Household { absences }.statement().days().waiting == 6
}

test "waiting days are counted from a start in an earlier month" {
  (from, waiting, amount_due, named) =
    each((30, 1, 7028, Determiner.ceiling), (29, 0, 6800, Determiner.price))

  visit = Absence { from: on(from, month: 3), reason: :other }
  statement = Household { absences: [visit] }.statement()
  expect statement.days() == Days { rent: 30, meals_and_care: waiting, away: 30, waiting }
  expect statement.amount_due == amount_due
  expect statement.determined_by == named
}

test "an absence that began before moving in is away from that day, and waits from its start" {
  absences: List<Absence> = [Absence { from: on(19), to: on(25), reason: :other }]
  expect Household { moved_in: on(21), absences }.statement().days()
    == Days { rent: 10, meals_and_care: 6, away: 5, waiting: 1 }
}

test "the longest wait reaches back a year, through absences that ended long ago" {
  stay = Period {
    month: april,
    absences: [
      Absence { from: on(1, month: 1), reason: :other },
      Absence { from: on(11, year: 2026), to: on(1, month: 1).plus_days(-1), reason: :hospital },
    ],
  }

  expect stay.count_days(waiting_days: 365).waiting == 10
}

test "a married resident moves in, goes to hospital and dies in one month" {
  statement = Household {
    moved_in: on(4),
    died: on(20),
    room_cleared: on(27),
    absences: [Absence { from: on(14), reason: :hospital }],
    income: 21_000,
    partner: partner_at_home(:married, 13_000),
  }.statement()

  expect statement.days() == Days { rent: 24, meals_and_care: 10, away: 7, waiting: 0 }
  expect statement.means.calculation == :half_of_joint_income
  expect lines_for(statement, :ceiling) == [(:care, 440)]
  expect lines_for(statement, :means) == [(:care, 1560)]
  expect lines_for(statement, :part_month) == [(:care, 477), (:meals, 1820), (:rent, 1360)]
  expect lines_for(statement, :days_away) == [(:care, 257), (:meals, 980)]
  expect statement.protected_for_food == 800
  expect statement.amount_due == 7206
  expect statement.determined_by == :means
  expect statement.due_by_other_calculation == 7726
}

test "the invoice fee is the last charge, and is outside the ceiling" {
  statement = Household { invoice_fee: 45 }.statement()
  expect statement.charges.map(line => line.item) == [:rent, :meals, :care, :invoice_fee]
  expect statement.charges.last() == Charge { item: :invoice_fee, amount: 45 }
  expect statement.reductions == [above_ceiling]
  expect statement.determined_by == :ceiling
  expect statement.amount_due == 13_705
  expect statement.due == Charges { rent: 6800, meals: 4200, care: 2660, invoice_fee: 45 }
  expect statement.available_for_care == 9100

  cheaper = Household { care_price: 2000, invoice_fee: 45 }.statement()
  expect cheaper.amount_due == 13_045
  expect cheaper.determined_by == :price
}

test "days away don't lower the invoice fee" {
  statement = Household { days_away: 10, invoice_fee: 45 }.statement()
  expect lines_for(statement, :days_away) == [(:care, 887), (:meals, 1400)]
  expect statement.amount_due == 11_418
}

test "both of the spouses' calculations have the invoice fee" {
  partner = partner_at_home(:married, 20_000)
  statement = Household { income: 30_000, partner, invoice_fee: 45 }.statement()
  expect statement.means.calculation == :half_of_joint_income
  expect statement.amount_due == 13_705
  expect statement.due_by_other_calculation == 13_705
}

test "the invoice fee never takes the personal allowance" {
  (income, waived, amount_due) = each((18_604, 1, 13_704), (18_560, 45, 13_660), (4900, 45, 0))
  statement = Household { income, invoice_fee: 45 }.statement()
  expect off_invoice_fee(statement) == [(:means, waived)]
  expect statement.amount_due == amount_due
  expect statement.determined_by == :means
}

test "a resident who can just afford the invoice fee pays it" {
  statement = Household { income: 18_605, invoice_fee: 45 }.statement()
  expect statement.amount_due == 13_705
  expect statement.determined_by == :ceiling
}

test "the invoice fee never takes what a partner at home needs" {
  partner = partner_at_home(:cohabiting, 13_290, housing_cost: 6000)
  statement = Household { ..round_figures, income: 18_680, partner, invoice_fee: 45 }.statement()
  expect statement.due.invoice_fee == 10
}

test "the invoice fee never takes the food money" {
  statement = Household {
    days_away: 10,
    income: 19_293,
    food_allowance: 9000,
    waiting_days: 0,
    invoice_fee: 45,
  }.statement()

  expect for_food(statement) == [(:invoice_fee, 25)]
  expect statement.amount_due == 19_293 - 4900 - 3000
  expect statement.determined_by == :means
}

test "the invoice fee changes nothing else that's due, nor the means" (facts: Facts) {
  statement = calculate(facts)
  without = calculate(Facts { ..facts, rates: Rates { ..facts.rates, invoice_fee: 0 } })
  expect Charges { ..statement.due, invoice_fee: none } == without.due
  expect statement.reductions.filter(line => line.item != :invoice_fee) == without.reductions
  expect statement.means == without.means
  expect statement.available_for_care == without.available_for_care
}

test "the two parts of a month that's split by a move share one invoice fee" {
  first = Household { moved_out: on(15), room_cleared: on(20), invoice_fee: 45 }.statement()
  second = Household { moved_in: on(21), invoice_fee: 45 }.statement()
  expect off_invoice_fee(first) == [(:part_month, 15)]
  expect off_invoice_fee(second) == [(:part_month, 30)]
  expect second.determined_by == :ceiling
}

test "a move doesn't bring back an invoice fee that the whole month would have waived" {
  statement = Household { moved_in: on(21), income: 18_560, invoice_fee: 45 }.statement()
  expect off_invoice_fee(statement) == [(:means, 45)]
}

test "the invoice fee is whole if no other statement can charge for the month" {
  stay = each(
    Household { died: on(20) },
    Household { died: on(25, month: 3), room_cleared: on(8) },
    Household { moved_in: on(1), moved_out: on(10), room_cleared: on(30) },
  )

  expect Household { ..stay, invoice_fee: 45 }.statement().due.invoice_fee == 45
}

test "the invoice fee is paid from what the days take off, even if the means lowered the rest" {
  (stay, amount_due) = each(
    (Household { days_away: 10 }, 10_333),
    (Household { days_away: 30 }, 6800),
    (Household { died: on(20) }, 8066),
  )

  statement = Household { ..stay, income: 17_000, invoice_fee: 45 }.statement()
  expect off_invoice_fee(statement).is_empty()
  expect statement.amount_due == amount_due + 45
}

test "with only rent charged, the means are named for part of the invoice fee, but not for none" {
  (income, amount_due, named) = each(
    (11_745, 6845, Determiner.price),
    (11_744, 6844, Determiner.means),
    (11_701, 6801, Determiner.means),
    (11_700, 6800, Determiner.price),
    (11_699, 6799, Determiner.means),
  )

  statement = Household {
    days_away: 30,
    income,
    food_allowance: 0,
    waiting_days: 0,
    invoice_fee: 45,
  }.statement()

  expect statement.amount_due == amount_due
  expect statement.determined_by == named
}
