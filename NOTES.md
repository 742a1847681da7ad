# Notes

## Open questions about the spec
None.

## Rules that must always hold
1. My care fee is never above the ceiling, or above what's left of my income after the protected
   amounts, rent and meals. No charge is ever negative.
2. Either nothing is due, or after the whole bill, with any invoice fee, I still have my personal
   allowance, my other protected costs and my food money.
3. No part of the bill takes money that my partner at home needs to live on, and the statement tells
   me how much of my income they need, whichever calculation was used.
4. As a couple, we get the permitted income calculation that costs us least.
5. The listed charges less the listed reductions are the amount due, to the krona.
6. One more day away, on any date and for either reason, never costs me more. I pay for meals and
   care only for my days at the home and my waiting days.
7. The statement tells me truly whether the price, the ceiling or my means determined the fee. So if
   no day of meals and care is charged, it never names the ceiling or my means for a bill that's
   just my days' share of the full rent.
8. With no days away, a month that's split in two by a move, with no day charged twice, never costs
   more than the whole month.
9. Cutting an absence into touching pieces, or reordering the list, changes no amount.
10. The invoice fee never changes what I pay for rent, meals or care.
11. A month of moving in or out bears its days' share of the invoice fee.
12. If any of the month's days of rent is after I moved out, the page always says so, whatever is
    due, and never otherwise.
13. I'm told that my income is too little exactly when it doesn't cover what's protected, and by how
    much. Nothing is due then.
14. If my waiting days are ignored, the page always says so, and never otherwise.

## Other rules

### Couples
- The income calculation that leaves less to be charged is used, even if both give the same bill.
  When they leave the same amount, the resident's own income is used.
- The days and the food money have no part in that choice, but the amount that's shown for the other
  calculation uses the same days, and protects that money too.
- With the joint income, what a spouse at home needs comes out of their half, and isn't also set
  aside from the resident's half. When that income is odd, the resident's half is the smaller.
- Nothing is set aside for a partner in a care home, who gets a statement of their own. Two spouses
  who are both in care each get the calculation that's better for them alone.

### Days
- An absence's days count as away only within the month, while the resident lives there. Absences
  that clash with each other or with `days_away` are refused even outside the month or the stay.
- Absences that touch form one run, whatever their reasons. An `other` day away among a run's first
  `waiting_days` days is a waiting day, counted from the run's start, even in an earlier month or
  before moving in.
- Waiting days get food money like any other day away. Days after a death get none.
- Every share of a charge is of the calendar month's days, is taken from the full month's amount
  after the means, and is rounded down. "Part of the month" lowers rent to its days' share, and
  meals and care to the share that the resident lives there. "Days away" then lowers meals and care
  to their charged days' share.

### The page and the JSON
- The heading counts all days away, waiting days included. The page gives the days charged only if
  the resident doesn't live there all month, or there's a waiting day.
- The statement gives the food money even if nothing was reduced for it, though the page leaves out
  a zero. "Your means" and `available_for_care` describe a full month at the home, without it.
- If any of the month's days is before `moved_in` or after `moved_out`, the page says "the days
  spent elsewhere" and "food elsewhere". Otherwise it says "the days away" and "food while away".
- If no day of meals and care is charged, what the ceiling and the means took off those is still
  listed. The page says "only the rent and the invoice fee are due" only if some of the fee is due.
- The invoice fee is the last charge. What the other charges leave no means for is listed as beyond
  the means, and what would take the food money is listed for food.
- In the JSON, the invoice fee's item is `invoice_fee`, and `due` has that name too, even if all of
  it is waived. A fee of 0 is left out of the page and the JSON.
- The JSON always has `waiting_days_ignored`, and `days` with the counts `rent`, `meals_and_care`,
  `away` and `waiting`. A reduction for part of the month has the reason `part_month`.
