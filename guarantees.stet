// What a family can rely on, proved for every input. These are stated on the facts as they were
// entered. So that one slip can't change both, they share only the length of a month with the
// calculation, and the counts of its days, which day_guarantees.stet proves.
import time
import ./billed_month { BilledMonth }
import ./charges { Kronor }
import ./day_guarantees {
  have_the_same_days, rent_ends_before_the_next_starts, no_day_is_counted_twice,
  the_same_days_are_counted_alike, is_same_stay, keeps_every_day_away,
  more_days_away_are_never_charged_more,
}
import ./facts { Facts, Home, Rates }
import ./fee {
  Charge, Item, Reason, Reduction, Statement, calculate, place_in_order, reduce, taken_by_step,
  taken_for, taken_off,
}
import ./means { Calculation }

spec fn resident_needs(facts: Facts) -> Int {
  facts.rates.personal_allowance + facts.resident.former_home_cost + facts.resident.extra_costs
}

spec fn partner_needs(facts: Facts, home: Home) -> Int {
  facts.rates.partner_allowance + home.housing_cost + home.extra_costs
}

spec fn is_married(facts: Facts) -> Bool {
  facts.partner is some(partner) and partner.relation == :married
}

spec fn joint_income(facts: Facts) -> Int { facts.resident.income + (facts.partner?.income else 0) }

spec fn resident_income(facts: Facts, calculation: Calculation) -> Int {
  match calculation {
    :own_income => facts.resident.income
    :half_of_joint_income => joint_income(facts) / 2
  }
}

spec fn partner_income(facts: Facts, calculation: Calculation) -> Int {
  joint_income(facts) - resident_income(facts, calculation)
}

spec fn partner_lacks(facts: Facts, calculation: Calculation) -> Int {
  if facts.partner is some(partner) and partner.lives is :at_home(home) {
    max(partner_needs(facts, home) - partner_income(facts, calculation), 0)
  } else {
    0
  }
}

// What one calculation leaves after the protected amounts.
spec fn spare_by(facts: Facts, calculation: Calculation) -> Int {
  protected = resident_needs(facts) + partner_lacks(facts, calculation)
  max(resident_income(facts, calculation) - protected, 0)
}

// The least that any permitted calculation leaves. Only spouses may share their incomes.
spec fn spare_income(facts: Facts) -> Int {
  own = spare_by(facts, :own_income)
  if is_married(facts) { min(own, spare_by(facts, :half_of_joint_income)) } else { own }
}

spec fn days_in_month(facts: Facts) -> Int {
  time.days_in_month(facts.period.month.year, facts.period.month.month)
}

spec fn is_at_care_home_all_month(facts: Facts) -> Bool {
  facts.period.days_living_there() == days_in_month(facts) and facts.count_days().away == 0
}

spec fn is_only_rent_charged(facts: Facts) -> Bool { facts.count_days().meals_and_care == 0 }

spec fn share_of(facts: Facts, monthly: Int, days: Int) -> Int {
  monthly * days / days_in_month(facts)
}

spec fn full_rent_for_its_days(facts: Facts) -> Int {
  share_of(facts, facts.resident.rent, facts.count_days().rent)
}

spec fn rent_and_meals(facts: Facts) -> Int { facts.resident.rent + facts.rates.meals_price }

spec fn cost_with_ceiling(facts: Facts) -> Int {
  rent_and_meals(facts) + min(facts.rates.care_price, facts.rates.care_ceiling)
}

// The charges other than the invoice fee, which has terms of its own.
spec type Service = rent | meals | care

spec fn price_of(facts: Facts, service: Service) -> Int {
  match service {
    :rent => facts.resident.rent
    :meals => facts.rates.meals_price
    :care => facts.rates.care_price
  }
}

spec fn after_ceiling(facts: Facts, service: Service) -> Int {
  if service == :care {
    min(price_of(facts, service), facts.rates.care_ceiling)
  } else {
    price_of(facts, service)
  }
}

// What can't be paid from `spare` comes off care, then meals, then rent.
spec fn after_means(facts: Facts, service: Service, spare: Int) -> Int {
  reduced_earlier = match service {
    :care => 0
    :meals => after_ceiling(facts, :care)
    :rent => after_ceiling(facts, :care) + after_ceiling(facts, :meals)
  }

  unpaid = max(cost_with_ceiling(facts) - spare - reduced_earlier, 0)
  max(after_ceiling(facts, service) - unpaid, 0)
}

spec fn after_part_month(facts: Facts, service: Service, spare: Int) -> Int {
  days = if service == :rent { facts.count_days().rent } else { facts.period.days_living_there() }
  share_of(facts, after_means(facts, service, spare), days)
}

spec fn after_days_away(facts: Facts, service: Service, spare: Int) -> Int {
  days = if service == :rent { facts.count_days().rent } else { facts.count_days().meals_and_care }
  share_of(facts, after_means(facts, service, spare), days)
}

spec fn bill_before_food(facts: Facts, spare: Int) -> Int {
  after_days_away(facts, :rent, spare)
    + after_days_away(facts, :meals, spare)
    + after_days_away(facts, :care, spare)
}

spec fn food_money(facts: Facts) -> Int {
  days = days_in_month(facts)
  (facts.rates.food_allowance * facts.days_of_food() + days - 1) / days
}

spec fn bill_within(facts: Facts, spare: Int) -> Int {
  min(bill_before_food(facts, spare), max(spare - food_money(facts), 0))
}

// What would eat into the food money comes off care, then meals, then rent.
spec fn after_food(facts: Facts, service: Service, spare: Int) -> Int {
  reduced_earlier = match service {
    :care => 0
    :meals => after_days_away(facts, :care, spare)
    :rent => after_days_away(facts, :care, spare) + after_days_away(facts, :meals, spare)
  }

  unpaid = max(bill_before_food(facts, spare) - bill_within(facts, spare) - reduced_earlier, 0)
  max(after_days_away(facts, service, spare) - unpaid, 0)
}

spec fn bears_part_of_the_invoice_fee(facts: Facts) -> Bool {
  facts.period.days_of_invoice_fee() < days_in_month(facts)
}

spec fn invoice_share(facts: Facts, monthly: Int) -> Int {
  share_of(facts, monthly, facts.period.days_of_invoice_fee())
}

// The invoice fee gets what the other charges leave: this month's, or with a move, a full month's.
spec fn invoice_after_means(facts: Facts, spare: Int) -> Int {
  others = if bears_part_of_the_invoice_fee(facts) {
    cost_with_ceiling(facts)
  } else {
    bill_before_food(facts, spare)
  }

  min(facts.rates.invoice_fee, max(spare - others, 0))
}

spec fn invoice_before_food(facts: Facts, spare: Int) -> Int {
  invoice_share(facts, invoice_after_means(facts, spare))
}

spec fn invoice_after_food(facts: Facts, spare: Int) -> Int {
  left = max(spare - food_money(facts) - bill_before_food(facts, spare), 0)
  min(invoice_before_food(facts, spare), left)
}

spec fn amount_due_from(facts: Facts, spare: Int) -> Int {
  bill_within(facts, spare) + invoice_after_food(facts, spare)
}

pub proof fn care_fee_is_limited(facts: Facts) {
  spec care = calculate(facts).due.care
  claim 0 <= care <= min(facts.rates.care_price, facts.rates.care_ceiling)
  claim care <= max(spare_income(facts) - rent_and_meals(facts), 0)
}

// A resident whose income is already below their needs pays nothing.
pub proof fn resident_keeps_enough(facts: Facts) {
  spec paid = calculate(facts).amount_due
  claim paid == 0 or facts.resident.income - paid >= resident_needs(facts) + food_money(facts)
}

// After the bill, the couple's real incomes still cover what both of them need.
pub proof fn partner_at_home_keeps_enough(facts: Facts) {
  spec paid = calculate(facts).amount_due
  claim if paid > 0 and facts.partner is some(partner) and partner.lives is :at_home(home) {
    facts.resident.income + partner.income - paid
      >= resident_needs(facts) + food_money(facts) + partner_needs(facts, home)
  }
}

// If the resident hands over what the statement says is needed, each has enough of their own.
pub proof fn following_the_statement_leaves_both_enough(facts: Facts) {
  spec statement = calculate(facts)
  spec paid = statement.amount_due
  claim if facts.partner is some(partner) and partner.lives is :at_home(home) {
    statement.means.partner_at_home is some(budget)
      and partner.income + budget.needed_from_resident()
        == max(partner_needs(facts, home), partner.income)
      and (paid == 0
        or facts.resident.income - paid - budget.needed_from_resident()
          >= resident_needs(facts) + food_money(facts))
  }
}

pub proof fn the_other_calculation_is_never_cheaper(facts: Facts) {
  spec statement = calculate(facts)
  claim (statement.due_by_other_calculation is not none) == is_married(facts)
  claim if statement.due_by_other_calculation is some(other) { statement.amount_due <= other }

  each_calculation_is_priced_exactly(facts)
  the_better_calculation_is_named(facts)
  spec own = spare_by(facts, :own_income)
  spec joint = spare_by(facts, :half_of_joint_income)
  lower_means_never_cost_more(facts, min(own, joint), max(own, joint))
}

// The joint income is named only when it leaves less to be charged, so a tie goes to own income.
pub proof fn the_better_calculation_is_named(facts: Facts) {
  claim (calculate(facts).means.calculation == :half_of_joint_income)
    == (is_married(facts) and spare_by(facts, :half_of_joint_income) < spare_by(facts, :own_income))
}

// A couple compares these two figures to see that they got the better calculation.
pub proof fn each_calculation_is_priced_exactly(facts: Facts) {
  spec statement = calculate(facts)
  spec named = statement.means.calculation
  spec unnamed = if named == :own_income { Calculation.half_of_joint_income } else { :own_income }
  claim statement.amount_due == amount_due_from(facts, spare_by(facts, named))
  claim if statement.due_by_other_calculation is some(amount) {
    amount == amount_due_from(facts, spare_by(facts, unnamed))
  }

  spec assessment = means.assess(facts)
  each_step_is_exact(facts, assessment.used.available())
  if assessment.other is some(other) { each_step_is_exact(facts, other.available()) }
}

// Ties the calculation's steps to the terms, whatever the means are.
proof fn each_step_is_exact(facts: Facts, spare: Kronor) {
  spec steps = reduce(facts, BilledMonth(facts), spare)
  claim steps.affordable.rent == after_means(facts, :rent, spare)
  claim steps.affordable.meals == after_means(facts, :meals, spare)
  claim steps.affordable.care == after_means(facts, :care, spare)
  claim steps.affordable.for_invoice() == invoice_after_means(facts, spare)

  claim steps.for_stay.rent == after_part_month(facts, :rent, spare)
  claim steps.for_stay.meals == after_part_month(facts, :meals, spare)
  claim steps.for_stay.care == after_part_month(facts, :care, spare)
  claim steps.for_stay.for_invoice() == invoice_before_food(facts, spare)

  claim steps.prorated.rent == after_days_away(facts, :rent, spare)
  claim steps.prorated.meals == after_days_away(facts, :meals, spare)
  claim steps.prorated.care == after_days_away(facts, :care, spare)
  claim steps.prorated.for_invoice() == invoice_before_food(facts, spare)

  claim steps.due.rent == after_food(facts, :rent, spare)
  claim steps.due.meals == after_food(facts, :meals, spare)
  claim steps.due.care == after_food(facts, :care, spare)
  claim steps.due.for_invoice() == invoice_after_food(facts, spare)
  claim steps.due.before_invoice_fee() == bill_within(facts, spare)
}

// The listed reductions are what those steps took off.
proof fn the_lines_follow_the_steps(facts: Facts) {
  spec statement = calculate(facts)
  spec steps = reduce(facts, BilledMonth(facts), statement.means.available())
  claim every line in statement.reductions {
    line.amount > 0 and line.amount == taken_by_step(steps, line.reason, line.item)
  }

  claim taken_for(statement.reductions, :means) == steps.capped.total() - steps.affordable.total()
  claim taken_for(statement.reductions, :food) == steps.prorated.total() - steps.due.total()
}

proof fn each_step_takes_off_its_reduction(facts: Facts, spare: Kronor) {
  require spare == spare_income(facts)

  spec steps = reduce(facts, BilledMonth(facts), spare)
  claim every item: Item {
    every reason: Reason {
      taken_by_step(steps, reason, item) == reduction_of(facts, item, reason)
    }
  }

  each_step_is_exact(facts, spare)
}

// Whatever a partner's income is, it never makes the resident pay more than a single person.
pub proof fn a_partner_never_raises_the_bill(couple: Facts, single: Facts) {
  require single == Facts { ..couple, partner: none }
  claim calculate(couple).amount_due <= calculate(single).amount_due

  // A partner can only lower the means, and lower means can only lower the bill.
  the_amount_due_is_exact(couple)
  the_amount_due_is_exact(single)
  lower_means_never_cost_more(couple, spare_income(couple), spare_income(single))
  prove amount_due_from(couple, spare_income(single))
    == amount_due_from(single, spare_income(single))
}

proof fn lower_means_never_cost_more(facts: Facts, lower: Kronor, higher: Kronor) {
  require lower <= higher
  claim amount_due_from(facts, lower) <= amount_due_from(facts, higher)

  spec days = facts.count_days()
  spec month = days_in_month(facts)

  // The share of each of the three charges grows with the means.
  a_share_grows(
    after_means(facts, :rent, lower),
    after_means(facts, :rent, higher),
    days.rent,
    month,
  )
  a_share_grows(
    after_means(facts, :meals, lower),
    after_means(facts, :meals, higher),
    days.meals_and_care,
    month,
  )
  a_share_grows(
    after_means(facts, :care, lower),
    after_means(facts, :care, higher),
    days.meals_and_care,
    month,
  )
  the_bill_has_two_limits(facts, lower)
  the_bill_has_two_limits(facts, higher)
}

proof fn a_share_grows(lower: Int, higher: Int, part: Int, days: Int) {
  require 0 <= lower <= higher, 0 <= part, 1 <= days <= 31
  claim lower * part / days <= higher * part / days
}

// The bill is the month's charges, or what's left after the food money if that's less.
proof fn the_bill_has_two_limits(facts: Facts, spare: Kronor) {
  spec invoice_fee = if bears_part_of_the_invoice_fee(facts) {
    invoice_before_food(facts, spare)
  } else {
    facts.rates.invoice_fee
  }

  claim amount_due_from(facts, spare)
    == min(bill_before_food(facts, spare) + invoice_fee, max(spare - food_money(facts), 0))

  prove food_money(facts) >= 0
}

proof fn the_amount_due_is_exact(facts: Facts) {
  claim calculate(facts).amount_due == amount_due_from(facts, spare_income(facts))

  each_calculation_is_priced_exactly(facts)
  the_better_calculation_is_named(facts)
}

// Without this, a bill of zero would meet every limit.
pub proof fn nothing_is_waived_needlessly(facts: Facts) {
  require is_at_care_home_all_month(facts)
  claim calculate(facts).amount_due
    == min(cost_with_ceiling(facts) + facts.rates.invoice_fee, spare_income(facts))

  every_day_is_charged(facts)
}

pub proof fn care_is_reduced_first_and_rent_last(facts: Facts) {
  require is_at_care_home_all_month(facts)

  spec due = calculate(facts).due
  claim if due.meals < facts.rates.meals_price { due.care == 0 }
  claim if due.rent < facts.resident.rent { due.meals == 0 and due.care == 0 }

  every_day_is_charged(facts)
}

proof fn every_day_is_charged(facts: Facts) {
  require is_at_care_home_all_month(facts)
  claim facts.count_days().rent == days_in_month(facts)
  claim facts.count_days().meals_and_care == days_in_month(facts)
  claim facts.period.days_of_invoice_fee() == days_in_month(facts)
  claim facts.food_money() == 0
  claim calculate(facts).due == facts.prices()
    .under_ceiling(facts.rates.care_ceiling)
    .within_means(means.assess(facts).used.available())
}

pub proof fn the_determiner_is_true(facts: Facts) {
  spec spare = spare_income(facts)
  spec invoice_fee = invoice_after_food(facts, spare)
  spec can_afford = if is_only_rent_charged(facts) {
    bill_within(facts, spare) == full_rent_for_its_days(facts)
      and (invoice_fee == 0 or invoice_fee == invoice_share(facts, facts.rates.invoice_fee))
  } else {
    spare >= cost_with_ceiling(facts)
      and bill_within(facts, spare) == bill_before_food(facts, spare)
      and invoice_after_means(facts, spare) == facts.rates.invoice_fee
      and invoice_fee == invoice_before_food(facts, spare)
  }

  spec is_capped =
    not is_only_rent_charged(facts) and facts.rates.care_price > facts.rates.care_ceiling
  claim match calculate(facts).determined_by {
    :price => can_afford and not is_capped
    :ceiling => can_afford and is_capped
    :means => not can_afford
  }

  the_means_are_shown_truly(facts)
  each_step_is_exact(facts, means.assess(facts).used.available())
}

// With no day of meals and care, a limit is named exactly when it lowered the rent for the days,
// or left only a part of the invoice fee.
pub proof fn no_idle_limit_is_named_for_rent_alone(facts: Facts) {
  require is_only_rent_charged(facts)

  spec statement = calculate(facts)
  spec invoice_fee = statement.due.for_invoice()
  spec is_fee_cut = 0 < invoice_fee < invoice_share(facts, facts.rates.invoice_fee)
  claim match statement.determined_by {
    :price => statement.amount_due - invoice_fee == full_rent_for_its_days(facts) and not is_fee_cut
    :ceiling => false
    :means => statement.amount_due - invoice_fee < full_rent_for_its_days(facts) or is_fee_cut
  }
}

// This carries the rules about a whole month at the home over to every other month.
pub proof fn each_charge_is_its_days_share(present: Facts, away: Facts) {
  require is_at_care_home_all_month(present), present.period.month == away.period.month
  require away == Facts { ..present, period: away.period }

  spec days = away.count_days()
  spec full = calculate(present).due
  spec due = calculate(away).due
  spec rent = share_of(away, full.rent, days.rent)
  spec meals = share_of(away, full.meals, days.meals_and_care)
  spec care = share_of(away, full.care, days.meals_and_care)
  claim due.rent <= rent and due.meals <= meals and due.care <= care
  claim if days.meals_and_care == 0 { due.meals == 0 and due.care == 0 }

  // No more comes off than the food money calls for, so with none, each charge is just its share.
  claim due.before_invoice_fee()
    == min(rent + meals + care, max(spare_income(away) - food_money(away), 0))
  claim if food_money(away) == 0 { due.rent == rent and due.meals == meals and due.care == care }

  every_day_is_charged(present)
  the_means_are_shown_truly(away)
  prove away.food_money() == food_money(away)
  the_means_are_shown_truly(present)
  each_step_is_exact(present, means.assess(present).used.available())
  each_step_is_exact(away, means.assess(away).used.available())
}

// The two parts may be billed for any days, so long as no day is charged in both.
pub proof fn a_split_month_never_costs_more(whole: Facts, before: Facts, after: Facts) {
  require is_at_care_home_all_month(whole)
  require before == Facts { ..whole, period: before.period },
    before.period.month == whole.period.month
  require after == Facts { ..whole, period: after.period }, after.period.month == whole.period.month
  require rent_ends_before_the_next_starts(before.period, after.period)

  // A first part that ends in a death isn't a move, and bears the whole invoice fee.
  require before.period.died is none or whole.rates.invoice_fee == 0
  claim calculate(before).amount_due + calculate(after).amount_due <= calculate(whole).amount_due

  no_day_is_counted_twice(before, after)
  each_charge_is_its_days_share(whole, before)
  each_charge_is_its_days_share(whole, after)
  spec full = calculate(whole).due
  spec first = before.count_days()
  spec second = after.count_days()
  spec days = days_in_month(whole)
  shares_fit_in_the_whole(full.rent, first.rent, second.rent, days)
  shares_fit_in_the_whole(full.meals, first.meals_and_care, second.meals_and_care, days)
  shares_fit_in_the_whole(full.care, first.meals_and_care, second.meals_and_care, days)
  the_invoice_fee_is_shared(whole, before)
  the_invoice_fee_is_shared(whole, after)
  if before.period.died is none {
    shares_fit_in_the_whole(
      full.for_invoice(),
      before.period.days_of_invoice_fee(),
      after.period.days_of_invoice_fee(),
      days,
    )
  }
}

// The homes may differ in all but the ceiling, and may both charge rent for some days.
pub proof fn a_move_never_takes_care_above_the_ceiling(before: Facts, after: Facts) {
  require before.period.month == after.period.month
  require before.rates.care_ceiling == after.rates.care_ceiling
  require before.period.moved_out is some(last)
    and after.period.moved_in is some(first)
    and last.day_number() < first.day_number()

  spec ceiling = before.rates.care_ceiling
  claim calculate(before).due.care + calculate(after).due.care <= ceiling

  care_is_within_its_share_of_the_ceiling(before)
  care_is_within_its_share_of_the_ceiling(after)
  shares_fit_in_the_whole(
    ceiling,
    before.count_days().meals_and_care,
    after.count_days().meals_and_care,
    days_in_month(before),
  )
}

proof fn care_is_within_its_share_of_the_ceiling(facts: Facts) {
  spec ceiling = facts.rates.care_ceiling
  spec days = facts.count_days().meals_and_care
  claim calculate(facts).due.care <= share_of(facts, ceiling, days)

  spec spare = means.assess(facts).used.available()
  each_step_is_exact(facts, spare)
  a_share_grows(after_means(facts, :care, spare), ceiling, days, days_in_month(facts))
}

proof fn the_invoice_fee_is_shared(whole: Facts, part: Facts) {
  require is_at_care_home_all_month(whole), whole.period.month == part.period.month
  require part == Facts { ..whole, period: part.period }
  claim if bears_part_of_the_invoice_fee(part) or whole.rates.invoice_fee == 0 {
    calculate(part).due.for_invoice() <= invoice_share(part, calculate(whole).due.for_invoice())
  }

  every_day_is_charged(whole)
  the_means_are_shown_truly(whole)
  the_invoice_fee_is_exact(part)
  prove if bears_part_of_the_invoice_fee(part) {
    calculate(whole).due.for_invoice() == invoice_after_means(part, spare_income(part))
  }
}

proof fn shares_fit_in_the_whole(amount: Int, first: Int, second: Int, days: Int) {
  require amount >= 0, first >= 0, second >= 0, first + second <= days, 1 <= days <= 31
  claim amount * first / days + amount * second / days <= amount
}

// The lists may differ in any way, so long as they give the same reason for each day.
pub proof fn only_the_days_of_the_absences_matter(a: Facts, b: Facts) {
  require is_same_stay(a, b), a.period.days_away == b.period.days_away
  require have_the_same_days(a.period.absences, b.period.absences)

  spec one = calculate(a)
  spec other = calculate(b)
  claim one.days() == other.days() and one.protected_for_food == other.protected_for_food
  claim one.charges == other.charges and one.reductions == other.reductions
  claim one.due == other.due and one.amount_due == other.amount_due
  claim one.means == other.means and one.available_for_care == other.available_for_care
  claim one.due_by_other_calculation == other.due_by_other_calculation
  claim one.determined_by == other.determined_by

  the_same_days_are_counted_alike(a, b)
  prove a.food_money() == b.food_money()
  prove means.assess(a) == means.assess(b)
}

pub proof fn more_days_away_never_cost_more(fewer: Facts, more: Facts) {
  require is_same_stay(fewer, more), fewer.period.days_away <= more.period.days_away
  require keeps_every_day_away(fewer.period.absences, more.period.absences)
  claim calculate(more).amount_due <= calculate(fewer).amount_due

  // Both of the bill's limits fall as the days away rise.
  more_days_away_are_never_charged_more(fewer, more)
  the_amount_due_is_exact(fewer)
  the_amount_due_is_exact(more)
  spec spare = spare_income(fewer)
  the_bill_has_two_limits(fewer, spare)
  the_bill_has_two_limits(more, spare)
  prove food_money(more) >= food_money(fewer)
  prove after_days_away(more, :meals, spare) <= after_days_away(fewer, :meals, spare)
  prove after_days_away(more, :care, spare) <= after_days_away(fewer, :care, spare)
  prove bill_before_food(more, spare) <= bill_before_food(fewer, spare)
}

// The food money covers the days away, and with a krona less it wouldn't.
pub proof fn the_food_money_is_exact(facts: Facts) {
  spec shown = calculate(facts).protected_for_food
  spec days = days_in_month(facts)
  claim shown == food_money(facts)
  claim (shown - 1) * days < facts.rates.food_allowance * facts.days_of_food() <= shown * days
}

// Unless a move shares the month, the invoice fee is waived only as far as it can't be spared.
pub proof fn the_invoice_fee_is_exact(facts: Facts) {
  spec due = calculate(facts).due
  spec spare = spare_income(facts)
  claim due.for_invoice() == invoice_after_food(facts, spare)
  claim if not bears_part_of_the_invoice_fee(facts) {
    due.for_invoice()
      == min(facts.rates.invoice_fee, max(spare - food_money(facts) - due.before_invoice_fee(), 0))
  }

  the_means_are_shown_truly(facts)
  each_step_is_exact(facts, means.assess(facts).used.available())
}

pub proof fn the_invoice_fee_changes_nothing_else(facts: Facts, without: Facts) {
  require without == Facts { ..facts, rates: Rates { ..facts.rates, invoice_fee: 0 } }

  spec one = calculate(facts)
  spec other = calculate(without)
  claim one.due.rent == other.due.rent and one.due.meals == other.due.meals
  claim one.due.care == other.due.care
  claim one.means == other.means and one.available_for_care == other.available_for_care
  claim one.protected_for_food == other.protected_for_food
  claim one.amount_due == other.amount_due + one.due.for_invoice()

  prove means.assess(facts) == means.assess(without)
}

// A reduction for food never appears without the food money that explains it. It names the means,
// unless all that it took was the invoice fee, and left a bill that's just the full rent.
pub proof fn a_reduction_for_food_is_explained(facts: Facts) {
  spec statement = calculate(facts)
  spec is_just_the_rent = facts.rates.invoice_fee > 0
    and is_only_rent_charged(facts)
    and statement.due.for_invoice() == 0
    and statement.amount_due == full_rent_for_its_days(facts)
  claim if taken_for(statement.reductions, :food) > 0 { statement.protected_for_food > 0 }
  claim if taken_for(statement.reductions, :food) > 0 {
    statement.determined_by == :means or is_just_the_rent
  }

  the_food_takes_off_the_excess(facts)
  the_shares_are_limited(facts, spare_income(facts))
  the_determiner_is_true(facts)
  the_amount_due_is_exact(facts)
  the_invoice_fee_is_exact(facts)
}

proof fn the_food_takes_off_the_excess(facts: Facts) {
  spec spare = spare_income(facts)
  claim taken_for(calculate(facts).reductions, :food)
    == bill_before_food(facts, spare)
      + invoice_before_food(facts, spare)
      - amount_due_from(facts, spare)

  the_lines_follow_the_steps(facts)
  the_means_are_shown_truly(facts)
  each_step_is_exact(facts, means.assess(facts).used.available())
}

proof fn the_shares_are_limited(facts: Facts, spare: Kronor) {
  claim bill_before_food(facts, spare) + invoice_before_food(facts, spare) <= spare
  claim after_days_away(facts, :rent, spare) <= full_rent_for_its_days(facts)
  claim invoice_before_food(facts, spare) <= invoice_share(facts, facts.rates.invoice_fee)
  claim if is_only_rent_charged(facts) {
    bill_before_food(facts, spare) == after_days_away(facts, :rent, spare)
  }

  prove after_days_away(facts, :rent, spare) <= after_means(facts, :rent, spare)
  prove after_days_away(facts, :meals, spare) <= after_means(facts, :meals, spare)
  prove after_days_away(facts, :care, spare) <= after_means(facts, :care, spare)
}

pub proof fn the_income_shortfall_is_exact(facts: Facts) {
  spec statement = calculate(facts)
  spec named = statement.means.calculation
  spec protected = resident_needs(facts) + partner_lacks(facts, named) + food_money(facts)
  claim statement.income_shortfall() == max(protected - resident_income(facts, named), 0)
  claim if statement.income_shortfall() > 0 { statement.amount_due == 0 }

  the_means_are_shown_truly(facts)
  the_food_money_is_exact(facts)
}

// This goes by the incomes that they really have, and holds even if nothing is due.
pub proof fn nobody_is_left_short_without_being_told(facts: Facts) {
  spec statement = calculate(facts)
  spec needs = resident_needs(facts) + partner_lacks(facts, :own_income) + food_money(facts)
  claim facts.resident.income - statement.amount_due + statement.income_shortfall() >= needs

  the_income_shortfall_is_exact(facts)
}

// When the waiting days are said to be ignored, all else is just as if the rates had none.
pub proof fn ignored_waiting_days_are_named(facts: Facts, without: Facts) {
  require without == Facts { ..facts, rates: Rates { ..facts.rates, waiting_days: 0 } }

  spec one = calculate(facts)
  spec other = calculate(without)
  claim one.waiting_days_ignored == (facts.period.days_away > 0 and facts.rates.waiting_days > 0)
  claim if one.waiting_days_ignored {
    one.days().waiting == 0 and one.due == other.due and one.determined_by == other.determined_by
  }

  prove means.assess(facts) == means.assess(without)
  if facts.period.days_away > 0 {
    prove facts.count_days() == without.count_days()
    prove facts.food_money() == without.food_money()
  }
}

spec fn left_of(statement: Statement, item: Item) -> Int {
  statement.charges.sum(line => if line.item == item { line.amount } else { 0 })
    - taken_off(statement.reductions, item)
}

// Statement's own claims say that its lines add up. These say that each is under the right name.
pub proof fn the_lines_are_true(facts: Facts) {
  spec statement = calculate(facts)
  claim left_of(statement, :rent) == statement.due.rent
  claim left_of(statement, :meals) == statement.due.meals
  claim left_of(statement, :care) == statement.due.care
  claim left_of(statement, :invoice_fee) == statement.due.for_invoice()
}

pub proof fn the_ceiling_takes_off_what_is_above_it(facts: Facts) {
  claim taken_for(calculate(facts).reductions, :ceiling)
    == max(facts.rates.care_price - facts.rates.care_ceiling, 0)
}

pub proof fn the_means_take_off_what_cannot_be_paid(facts: Facts) {
  spec statement = calculate(facts)
  claim taken_for(statement.reductions, :means)
    == max(cost_with_ceiling(facts) - spare_income(facts), 0)
      + facts.rates.invoice_fee
      - invoice_after_means(facts, spare_income(facts))
  claim statement.available_for_care == max(spare_income(facts) - rent_and_meals(facts), 0)

  the_means_are_shown_truly(facts)
  each_step_is_exact(facts, statement.means.available())
  the_lines_follow_the_steps(facts)
}

// Otherwise a charge and its reduction could both be overstated, and the lines would still add up.
pub proof fn the_charges_are_the_prices(facts: Facts) {
  spec statement = calculate(facts)
  claim statement.period == facts.period and statement.days() == facts.count_days()
  claim statement.charges[..3] == [
    Charge { item: :rent, amount: facts.resident.rent },
    Charge { item: :meals, amount: facts.rates.meals_price },
    Charge { item: :care, amount: facts.rates.care_price },
  ]

  spec has_fee = facts.rates.invoice_fee > 0
  claim statement.charges.size == if has_fee { 4 } else { 3 }
  claim if has_fee {
    statement.charges[3] == Charge { item: :invoice_fee, amount: facts.rates.invoice_fee }
  }

  claim (statement.due.invoice_fee is not none) == has_fee
}

spec fn invoice_reduction(facts: Facts, reason: Reason) -> Int {
  spare = spare_income(facts)
  match reason {
    :ceiling | :days_away => 0
    :means => facts.rates.invoice_fee - invoice_after_means(facts, spare)
    :part_month => invoice_after_means(facts, spare) - invoice_before_food(facts, spare)
    :food => invoice_before_food(facts, spare) - invoice_after_food(facts, spare)
  }
}

spec fn service_reduction(facts: Facts, service: Service, reason: Reason) -> Int {
  spare = spare_income(facts)
  match reason {
    :ceiling => price_of(facts, service) - after_ceiling(facts, service)
    :means => after_ceiling(facts, service) - after_means(facts, service, spare)
    :part_month => after_means(facts, service, spare) - after_part_month(facts, service, spare)
    :days_away => after_part_month(facts, service, spare) - after_days_away(facts, service, spare)
    :food => after_days_away(facts, service, spare) - after_food(facts, service, spare)
  }
}

spec fn reduction_of(facts: Facts, item: Item, reason: Reason) -> Int {
  match item {
    :rent => service_reduction(facts, :rent, reason)
    :meals => service_reduction(facts, :meals, reason)
    :care => service_reduction(facts, :care, reason)
    :invoice_fee => invoice_reduction(facts, reason)
  }
}

pub proof fn each_reduction_is_exact(facts: Facts) {
  spec statement = calculate(facts)
  claim every line in statement.reductions {
    line.amount > 0 and line.amount == reduction_of(facts, line.item, line.reason)
  }

  the_means_are_shown_truly(facts)
  the_lines_follow_the_steps(facts)
  each_step_takes_off_its_reduction(facts, statement.means.available())
}

pub proof fn reductions_are_listed_once_and_in_order(facts: Facts) {
  spec lines = calculate(facts).reductions
  claim every i in 1..lines.size { place_in_order(lines[i - 1]) < place_in_order(lines[i]) }
}

// The statement repeats the facts under their own names, and what it works out from them is right.
pub proof fn the_means_are_shown_truly(facts: Facts) {
  spec shown = calculate(facts).means
  claim shown.income == resident_income(facts, shown.calculation)
  claim shown.personal_allowance == facts.rates.personal_allowance
  claim shown.former_home_cost == facts.resident.former_home_cost
  claim shown.extra_costs == facts.resident.extra_costs
  claim shown.partner_support() == partner_lacks(facts, shown.calculation)
  claim shown.available() == spare_income(facts)
}

pub proof fn the_partners_budget_is_shown_truly(facts: Facts) {
  spec shown = calculate(facts).means
  claim if facts.partner is some(partner) and partner.lives is :at_home(home) {
    shown.partner_at_home is some(budget)
      and budget.allowance == facts.rates.partner_allowance
      and budget.housing_cost == home.housing_cost
      and budget.extra_costs == home.extra_costs
      and budget.income == partner_income(facts, shown.calculation)
      and budget.own_income == partner.income
      and budget.shortfall() == partner_lacks(facts, shown.calculation)
  } else {
    shown.partner_at_home is none
  }
}
