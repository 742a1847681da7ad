{
  "period": {
    "month": "2027-04",
    "died": "2027-04-20",
    "room_cleared": "2027-04-27",
    "absences": [
      {"from": "2027-04-02", "to": "2027-04-06", "reason": "other"},
      {"from": "2027-04-14", "reason": "hospital"}
    ]
  },
  "resident": {"income": 25000, "rent": 6800},
  "rates": {
    "meals_price": 4200,
    "care_price": 3100,
    "care_ceiling": 2660,
    "personal_allowance": 4900,
    "partner_allowance": 7300,
    "food_allowance": 2400,
    "waiting_days": 3
  }
}
