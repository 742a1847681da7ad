# Notes

## Open questions about the spec
- **What is "the prescribed order"?** The spec doesn't give it. The care fee is reduced first, then
  meals, then rent, each as far as zero. Some municipalities never reduce rent, and there the real
  bill of a resident who can't afford it will be higher than ours.
- **Which income calculations are "permitted"?** We allow the resident's own income for everyone,
  and half of the couple's joint income for spouses only, since cohabitants have no duty to support
  each other. A cohabitant at home is protected just as a spouse is.
- **What does a day away take off?** We take that day's share of the calendar month off meals and
  care, after all other reductions, from the first day and whatever the reason. Rent is still due.
  Municipalities differ: some count thirtieths, or have waiting days. A resident whose meals were
  already reduced gets less back, or nothing, and the personal allowance has no part for food.
  Should it be raised for the days away? For now, such food is protected only as an extra cost.
- **Must two spouses who are both in care use the same calculation?** We choose for each alone. With
  incomes of 22 000 and 10 000, they're counted as having 16 000 and 10 000. The alternative is one
  calculation for both, which can cost them more.

## Rules that must always hold
1. My care fee is never above the ceiling, or above what's left of my income after the protected
   amounts, rent and meals. No charge is ever negative.
2. The bill never eats into my personal allowance or my other protected costs.
3. The bill never takes money that my partner at home needs to live on, and the statement tells me
   how much of my income they need, whichever calculation was used.
4. As a couple, we get the permitted income calculation that costs us least.
5. The listed charges less the listed reductions are the amount due, to the krona.
6. Days away never cost me more, and I pay for no meals or care in a month that I'm wholly away.
7. The statement tells me truly whether the price, the ceiling or my means determined the fee.
8. In a month wholly away, I'm never told that the ceiling or my means determined a bill that's just
   the full rent.

## Other rules
- The income calculation that leaves less to be charged is used, even if both give the same bill.
  When they leave the same amount, the resident's own income is used.
- With the joint income, what a spouse at home needs comes out of their half, and isn't also set
  aside from the resident's half.
- When the joint income is odd, the resident's half is the smaller.
- Nothing is set aside for a partner in a care home, who gets a statement of their own.
- In a month wholly away, the price determines the fee if the whole rent is due, and otherwise the
  means do. What the ceiling and the means took off meals and care is still listed.
- In any other month, the means determine the fee if any charge was reduced for them. Otherwise the
  ceiling does, if the price of care is above it, and otherwise the price.
- A statement covers a whole calendar month. Moving in or out during one doesn't lower the rent.
- A reduction of zero isn't listed.
