// The means test: how much of the income is protected, and how much can go to the care home.
import ./charges { Kronor }
import ./facts { Facts }

pub data Means {
  income: Kronor,
  personal_allowance: Kronor,
  former_home_cost: Kronor,
  extra_costs: Kronor,
}

pub fn assess(facts: Facts) -> Means {
  Means {
    income: facts.resident.income,
    personal_allowance: facts.rates.personal_allowance,
    former_home_cost: facts.resident.former_home_cost,
    extra_costs: facts.resident.extra_costs,
  }
}

pub fn Means.protected(self) -> Int { @personal_allowance + @former_home_cost + @extra_costs }

// What can go to rent, meals and care together.
pub fn Means.available(self) -> Kronor { max(@income - @protected(), 0) }
