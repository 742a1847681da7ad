Care home fee for April 2027, with 12 of 30 days away

Charges
  Rent                          6 800 kr
  Meals                         4 200 kr
  Care                          3 100 kr
Reductions
  Care, above the ceiling        -440 kr
  Care, part of the month        -887 kr
  Meals, part of the month     -1 400 kr
  Rent, part of the month        -680 kr
  Care, days away                -798 kr
  Meals, days away             -1 260 kr
Amount due                      8 635 kr

Your means
  Your income                  25 000 kr
  Personal allowance           -4 900 kr
Left for rent, meals and care  20 100 kr
  Rent                         -6 800 kr
  Meals                        -4 200 kr
Left for care                   9 100 kr

Days charged: 27 for rent, 11 for meals and care.
Waiting days among them: 3.
A further 960 kr is protected for food on the days away.
The ceiling determined the fee: the price of care is above it.
