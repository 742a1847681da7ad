{
  "period": {"month": "2027-01", "days_away": 3},
  "resident": {"income": 21000, "rent": 6800, "extra_costs": 400},
  "partner": {
    "relation": "married",
    "income": 13000,
    "lives": {"at_home": {"housing_cost": 6200}}
  },
  "rates": {
    "meals_price": 4200,
    "care_price": 3100,
    "care_ceiling": 2660,
    "personal_allowance": 4900,
    "partner_allowance": 7300
  }
}
