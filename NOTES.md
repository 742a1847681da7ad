# Notes

## Open questions about the spec
None.

## Rules that must always hold
1. My care fee is never above the ceiling, or above what's left of my income after the protected
   amounts, rent and meals. No charge is ever negative.
2. Either nothing is due, or after the bill I still have my personal allowance, my other protected
   costs and my food money for the days away.
3. The bill never takes money that my partner at home needs to live on, and the statement tells me
   how much of my income they need, whichever calculation was used.
4. As a couple, we get the permitted income calculation that costs us least.
5. The listed charges less the listed reductions are the amount due, to the krona.
6. One more day away never costs me more, and I pay for no meals or care in a month wholly away.
7. The statement tells me truly whether the price, the ceiling or my means determined the fee.
8. In a month wholly away, I'm never told that the ceiling or my means determined a bill that's just
   the full rent.

## Other rules
- Care is reduced first, then meals, then rent, each as far as zero.
- Only spouses may use half of the joint income. A cohabitant at home is protected as a spouse is.
- Two spouses who are both in care each get the calculation that's better for them alone.
- A day away takes its share of the calendar month off meals and care, after the ceiling and the
  means, from the first day and whatever the reason.
- The food money is the food allowance times the days away, divided by the days in the month, and
  rounded up to a whole krona.
- With the days away taken off, the bill may be no more than what's left for rent, meals and care
  less the food money, or zero if that's negative. Any excess comes off care, then meals, then rent,
  and is listed last. A resident who already gets enough back for the days away gets nothing more.
- The statement gives the food money even if nothing was reduced for it, though the page leaves out
  a zero. "Your means" and `available_for_care` describe a full month at the home, without it.
- The food money has no part in choosing the spouses' calculation, but the amount that's shown for
  the other one protects it too.
- The income calculation that leaves less to be charged is used, even if both give the same bill.
  When they leave the same amount, the resident's own income is used.
- With the joint income, what a spouse at home needs comes out of their half, and isn't also set
  aside from the resident's half.
- When the joint income is odd, the resident's half is the smaller.
- Nothing is set aside for a partner in a care home, who gets a statement of their own.
- In a month wholly away, the price determines the fee if the whole rent is due, and otherwise the
  means do. What the ceiling and the means took off meals and care is still listed.
- In any other month, the means determine the fee if any charge was reduced for them or for food.
  Otherwise the ceiling does, if the price of care is above it, and otherwise the price.
- A statement covers a whole calendar month. Moving in or out during one doesn't lower the rent.
- A reduction of zero isn't listed.
