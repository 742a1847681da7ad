// The means test: how much of the income is protected, and how much can go to the care home.
import ./charges { Kronor }
import ./facts { Facts }

pub data Means {
  income: Kronor,
  personal_allowance: Kronor,
  former_home_cost: Kronor,
  extra_costs: Kronor,
  partner_at_home: PartnerBudget?,
}

// What a partner at home needs to live on, and what they have towards it.
pub data PartnerBudget {
  allowance: Kronor,
  housing_cost: Kronor,
  extra_costs: Kronor,
  income: Kronor,
}

pub fn assess(facts: Facts) -> Means {
  Means {
    income: facts.resident.income,
    personal_allowance: facts.rates.personal_allowance,
    former_home_cost: facts.resident.former_home_cost,
    extra_costs: facts.resident.extra_costs,
    partner_at_home: partner_budget(facts),
  }
}

fn partner_budget(facts: Facts) -> PartnerBudget? {
  partner = try facts.partner
  :at_home(home) = partner.lives else return none
  PartnerBudget {
    allowance: facts.rates.partner_allowance,
    housing_cost: home.housing_cost,
    extra_costs: home.extra_costs,
    income: partner.income,
  }
}

pub fn PartnerBudget.shortfall(self) -> Int {
  max(@allowance + @housing_cost + @extra_costs - @income, 0)
}

// The resident's income makes up whatever a partner at home lacks.
pub fn Means.partner_support(self) -> Int {
  if @partner_at_home is some(budget) { budget.shortfall() } else { 0 }
}

pub fn Means.protected(self) -> Int {
  @personal_allowance + @former_home_cost + @extra_costs + @partner_support()
}

// What can go to rent, meals and care together.
pub fn Means.available(self) -> Kronor { max(@income - @protected(), 0) }
