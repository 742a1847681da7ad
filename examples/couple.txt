Care home fee for January 2027, with 3 of 31 days away

Charges
  Rent                           6 800 kr
  Meals                          4 200 kr
  Care                           3 100 kr
Reductions
  Care, above the ceiling         -440 kr
  Care, beyond your means       -1 960 kr
  Care, days away                  -68 kr
  Meals, days away                -407 kr
Amount due                      11 225 kr

Your means
  Half of your joint income     17 000 kr
  Personal allowance            -4 900 kr
  Your extra costs                -400 kr
Left for rent, meals and care   11 700 kr
  Rent                          -6 800 kr
  Meals                         -4 200 kr
Left for care                      700 kr

Your partner at home
  Living allowance               7 300 kr
  Housing                        6 200 kr
  Their income                 -13 000 kr
Needed from your income            500 kr
  Yours, counted as theirs      -4 000 kr
To set aside from your half       nothing

Your means determined the fee: it was reduced to what you can pay.
With your own income counted, the amount due would be 12 995 kr.
