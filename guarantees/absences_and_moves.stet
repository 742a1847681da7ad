// What days away, and a move between homes, do to the bill.
part of guarantees

pub proof fn more_days_away_never_cost_more(fewer: Facts, more: Facts) {
  require is_same_stay(fewer, more), fewer.period.days_away <= more.period.days_away
  require keeps_every_day_away(fewer.period.absences, more.period.absences)
  claim calculate(more).amount_due <= calculate(fewer).amount_due

  // Both of the bill's limits fall as the days away rise.
  more_days_away_are_never_charged_more(fewer, more)
  the_amount_due_is_exact(fewer)
  the_amount_due_is_exact(more)
  spec spare = spare_income(fewer)
  the_bill_has_two_limits(fewer, spare)
  the_bill_has_two_limits(more, spare)
  prove food_money(more) >= food_money(fewer)
  prove after_days_away(more, :meals, spare) <= after_days_away(fewer, :meals, spare)
  prove after_days_away(more, :care, spare) <= after_days_away(fewer, :care, spare)
  prove bill_before_food(more, spare) <= bill_before_food(fewer, spare)
}

// The lists may differ in any way, so long as they give the same reason for each day.
pub proof fn only_the_days_of_the_absences_matter(a: Facts, b: Facts) {
  require is_same_stay(a, b), a.period.days_away == b.period.days_away
  require have_the_same_days(a.period.absences, b.period.absences)

  spec one = calculate(a)
  spec other = calculate(b)
  claim one.days() == other.days() and one.protected_for_food == other.protected_for_food
  claim one.charges == other.charges and one.reductions == other.reductions
  claim one.due == other.due and one.amount_due == other.amount_due
  claim one.means == other.means and one.available_for_care == other.available_for_care
  claim one.due_by_other_calculation == other.due_by_other_calculation
  claim one.determined_by == other.determined_by

  the_same_days_are_counted_alike(a, b)
  prove a.food_money() == b.food_money()
  prove means.assess(a) == means.assess(b)
}

// The two parts may be billed for any days, so long as no day is charged in both.
pub proof fn a_split_month_never_costs_more(whole: Facts, before: Facts, after: Facts) {
  require is_at_care_home_all_month(whole)
  require before == Facts { ..whole, period: before.period },
    before.period.month == whole.period.month
  require after == Facts { ..whole, period: after.period }, after.period.month == whole.period.month
  require rent_ends_before_the_next_starts(before.period, after.period)

  // A first part that ends in a death isn't a move, and bears the whole invoice fee.
  require before.period.died is none or whole.rates.invoice_fee == 0
  claim calculate(before).amount_due + calculate(after).amount_due <= calculate(whole).amount_due

  no_day_is_counted_twice(before, after)
  each_charge_is_its_days_share(whole, before)
  each_charge_is_its_days_share(whole, after)
  spec full = calculate(whole).due
  spec first = before.count_days()
  spec second = after.count_days()
  spec days = days_in_month(whole)
  shares_fit_in_the_whole(full.rent, first.rent, second.rent, days)
  shares_fit_in_the_whole(full.meals, first.meals_and_care, second.meals_and_care, days)
  shares_fit_in_the_whole(full.care, first.meals_and_care, second.meals_and_care, days)
  the_invoice_fee_is_shared(whole, before)
  the_invoice_fee_is_shared(whole, after)
  if before.period.died is none {
    shares_fit_in_the_whole(
      full.for_invoice(),
      before.period.days_of_invoice_fee(),
      after.period.days_of_invoice_fee(),
      days,
    )
  }
}

// The homes may differ in all but the ceiling, and may both charge rent for some days.
pub proof fn a_move_never_takes_care_above_the_ceiling(before: Facts, after: Facts) {
  require before.period.month == after.period.month
  require before.rates.care_ceiling == after.rates.care_ceiling
  require before.period.moved_out is some(last)
    and after.period.moved_in is some(first)
    and last.day_number() < first.day_number()

  spec ceiling = before.rates.care_ceiling
  claim calculate(before).due.care + calculate(after).due.care <= ceiling

  care_is_within_its_share_of_the_ceiling(before)
  care_is_within_its_share_of_the_ceiling(after)
  shares_fit_in_the_whole(
    ceiling,
    before.count_days().meals_and_care,
    after.count_days().meals_and_care,
    days_in_month(before),
  )
}
