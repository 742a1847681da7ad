// The means test: how much of the income is protected, and how much can go to the care home.
pub module

import ./charges { Kronor }
import ./facts { Facts, Partner }

pub type Calculation = own_income | half_of_joint_income

pub data Means {
  calculation: Calculation,
  income: Kronor,  // As the calculation counts it.
  personal_allowance: Kronor,
  former_home_cost: Kronor,
  extra_costs: Kronor,
  partner_at_home: PartnerBudget?,
}

// What a partner at home needs to live on, and what they have towards it.
pub data PartnerBudget {
  allowance: Kronor,
  housing_cost: Kronor,
  extra_costs: Kronor,
  income: Kronor,  // As the calculation counts it.
  own_income: Kronor,
}

// `other` is the calculation that wasn't used, if the couple had a choice.
pub data Assessment { used: Means, other: Means? = none }

// Uses the permitted calculation that leaves least to be charged, and own income in a tie.
pub fn assess(facts: Facts) -> Assessment {
  own = by_own_income(facts)
  partner = facts.partner else return Assessment { used: own }
  if partner.relation != :married { return Assessment { used: own } }

  joint = by_joint_income(facts, partner)
  if joint.available() < own.available() {
    Assessment { used: joint, other: own }
  } else {
    Assessment { used: own, other: joint }
  }
}

fn by_own_income(facts: Facts) -> Means {
  Means {
    calculation: :own_income,
    income: facts.resident.income,
    personal_allowance: facts.rates.personal_allowance,
    former_home_cost: facts.resident.former_home_cost,
    extra_costs: facts.resident.extra_costs,
    partner_at_home: if facts.partner is some(partner) {
      partner_budget(facts, partner, partner.income)
    } else {
      none
    },
  }
}

// An odd krona goes to the spouse's half, which is in the resident's favor.
fn by_joint_income(facts: Facts, spouse: Partner) -> Means {
  joint = facts.resident.income + spouse.income
  Means {
    ..by_own_income(facts),
    calculation: :half_of_joint_income,
    income: joint / 2,
    partner_at_home: partner_budget(facts, spouse, joint - joint / 2),
  }
}

fn partner_budget(facts: Facts, partner: Partner, income: Kronor) -> PartnerBudget? {
  :at_home(home) = partner.lives else return none
  PartnerBudget {
    allowance: facts.rates.partner_allowance,
    housing_cost: home.housing_cost,
    extra_costs: home.extra_costs,
    income,
    own_income: partner.income,
  }
}

fn PartnerBudget.needs(self) -> Int { @allowance + @housing_cost + @extra_costs }

// What has to be set aside from the income that's counted as the resident's.
pub fn PartnerBudget.shortfall(self) -> Int { max(@needs() - @income, 0) }

// What the resident really has to hand over, since counting a joint income moves no money.
pub fn PartnerBudget.needed_from_resident(self) -> Int { max(@needs() - @own_income, 0) }

// The resident's income makes up whatever a partner at home lacks.
pub fn Means.partner_support(self) -> Int {
  if @partner_at_home is some(budget) { budget.shortfall() } else { 0 }
}

pub fn Means.protected(self) -> Int {
  @personal_allowance + @former_home_cost + @extra_costs + @partner_support()
}

// What can go to rent, meals and care together.
pub fn Means.available(self) -> Kronor { max(@income - @protected(), 0) }
