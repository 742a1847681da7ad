# Notes

## Open questions about the spec
None.

## Rules that must always hold
1. My care fee is never above the ceiling, or above what's left of my income after the protected
   amounts, rent and meals. No charge is ever negative.
2. Either nothing is due, or after the whole bill, with any invoice fee, I still have my personal
   allowance, my other protected costs and my food money.
3. No part of the bill takes money that my partner at home needs to live on, and the statement tells
   me how much of my income they need, whichever calculation was used.
4. As a couple, we get the permitted income calculation that costs us least.
5. The listed charges less the listed reductions are the amount due, to the krona.
6. One more day away, on any date and for either reason, never costs me more. I pay for meals and
   care only for my days at the home and my waiting days.
7. The statement tells me truly whether the price, the ceiling or my means determined the fee. So if
   no day of meals and care is charged, it never names the ceiling or my means for a bill that's
   just my days' share of the full rent.
8. With no days away, a month that's split in two by a move, with no day charged twice, never costs
   more than the whole month.
9. Cutting an absence into touching pieces, or reordering the list, changes no amount.
10. The invoice fee never changes what I pay for rent, meals or care.
11. A month of moving in or out bears its days' share of the invoice fee.
12. If any of the month's days of rent is after I moved out, the page always says so, whatever is
    due, and never otherwise.
13. I'm told that my income is too little exactly when it doesn't cover what's protected, and by how
    much. Nothing is due then.
14. If my waiting days are ignored, the page always says so, and never otherwise.

## Other rules
- The invoice fee is reduced first, then care, then meals, then rent, each as far as zero.
- Only spouses may use half of the joint income. A cohabitant at home is protected as a spouse is.
- Two spouses who are both in care each get the calculation that's better for them alone.
- Rent runs from `moved_in` through `room_cleared`, or else through the last day living there.
- An absence's days count as away only within the month, while the resident lives there.
- Absences that touch form one run, whatever their reasons. An `other` day away among a run's first
  `waiting_days` days is a waiting day, counted from the run's start, even in an earlier month or
  before moving in. Hospital days and a plain `days_away` have no waiting.
- The ceiling and the means are applied to a full month. "Part of the month" then lowers rent to its
  days' share, and meals and care to the share that the resident lives there. Next, "days away"
  lowers meals and care to their charged days' share. Every share is of the calendar month, is taken
  from the full month's amount after the means, and is rounded down.
- Food money is for all days away, waiting days included, and the month's days before `moved_in` or
  after `moved_out`. Days after a death get none. It's the food allowance times those days, divided
  by the days in the month, and rounded up to a whole krona.
- With the days away taken off, the bill may be no more than what's left for rent, meals and care
  less the food money, or zero if that's negative. Any excess comes off the charges in the order
  above, and is listed last. A resident who already gets enough back for the days away gets nothing
  more.
- If any of the month's days is before `moved_in` or after `moved_out`, the page says "the days
  spent elsewhere" and "food elsewhere". Otherwise it says "the days away" and "food while away".
- The invoice fee is the last charge. The ceiling, days away and a death don't lower it, and it has
  no part in "Your means" or `available_for_care`. A fee of 0 is left out of the page and the JSON.
- The invoice fee is paid from what the month's rent, meals and care leave of the means. What
  doesn't fit is listed as beyond the means, and what would take the food money is listed for food.
- A move leaves days that another statement may charge: those before `moved_in`, and after
  `moved_out` those with no rent. In a month with such days, the invoice fee is limited to what a
  full month's charges leave of the means, and is then lowered to the other days' share.
- The statement gives the food money even if nothing was reduced for it, though the page leaves out
  a zero. "Your means" and `available_for_care` describe a full month at the home, without it.
- The days and the food money have no part in choosing the spouses' calculation, but the amount
  that's shown for the other one uses the same days, and protects that money too.
- The income calculation that leaves less to be charged is used, even if both give the same bill.
  When they leave the same amount, the resident's own income is used.
- With the joint income, what a spouse at home needs comes out of their half, and isn't also set
  aside from the resident's half.
- When the joint income is odd, the resident's half is the smaller.
- Nothing is set aside for a partner in a care home, who gets a statement of their own.
- If no day of meals and care is charged, the price determines the fee if rent is due at its days'
  share of the full price, and otherwise the means do. What the ceiling and the means took off meals
  and care is still listed. The means are also named if they leave only a part of the invoice fee's
  share to pay. If they leave none of it, the bill is just the rent, so rule 7 applies.
- The page says "only the rent and the invoice fee are due" only if some of that fee is due.
- In any other month, the means determine the fee if any charge was reduced for them or for food.
  Otherwise the ceiling does, if the price of care is above it, and otherwise the price.
- The heading counts all days away, waiting days included. The page gives the days charged only if
  the resident doesn't live there all month, or there's a waiting day. The JSON always has `days`.
- Two absences may not share a day, and none may stand beside a `days_away` above zero, even if they
  lie outside the month or the stay.
- A reduction of zero isn't listed.
