// Facts as JSON, and the pages that the examples should give.

// The resident with round figures, in February, with an income of 18,000.
pub const valid = """
  \{
    "period": \{"month": "2027-02"},
    "resident": \{"income": 18000, "rent": 7000},
    "rates": \{
      "meals_price": 4000, "care_price": 3000, "care_ceiling": 2660,
      "personal_allowance": 5000, "partner_allowance": 7300
    }
  }
  """

pub const example_facts: [u8] = embed "../../examples/couple.json"
pub const example_statement: [u8] = embed "../../examples/couple.txt"

pub const last_month_facts: [u8] = embed "../../examples/last-month.json"
pub const last_month_statement: [u8] = embed "../../examples/last-month.txt"
