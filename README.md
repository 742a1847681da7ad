# Care home monthly fee

A library, with a small command, that works out what a resident of a Swedish care home pays for
rent, meals and care in one month, and says why. It:

1. sets aside the personal allowance, other protected costs, and whatever a partner at home lacks.
   Spouses get the better of two calculations: the resident's own income, or half of their joint one
2. lowers the price of care to the ceiling
3. reduces care, then meals, then rent, until the rest of the income covers the bill
4. lowers each of those to its days' share, in a month of moving in, moving out or dying
5. takes the days away off meals and care, apart from any waiting days
6. reduces care, then meals, then rent again, if the resident would be short of money for food on
   the days away, or before or after living at the home
7. adds any fee for a paper invoice, as far as the resident can spare it.

Municipalities differ in the details, so their decision may differ from this statement.
[NOTES.md](NOTES.md) lists the choices made here.

## The command

    stet build src/care-fee/main.stet -o tmp/care-fee
    tmp/care-fee examples/couple.json

It reads standard input if no file is named, and `--json` prints the statement for another program.
It exits with 1 for a mistake in the facts, 2 for a wrong option or a file that can't be read, and
3 if the output couldn't be written. The example's facts, whose rates are made up, are:

```json
{
  "period": {"month": "2027-01", "days_away": 3},
  "resident": {"income": 21000, "rent": 6800, "extra_costs": 400},
  "partner": {
    "relation": "married",
    "income": 13000,
    "lives": {"at_home": {"housing_cost": 6200}}
  },
  "rates": {
    "meals_price": 4200,
    "care_price": 3100,
    "care_ceiling": 2660,
    "personal_allowance": 4900,
    "partner_allowance": 7300
  }
}
```

```text
Care home fee for January 2027, with 3 of 31 days away

Charges
  Rent                           6 800 kr
  Meals                          4 200 kr
  Care                           3 100 kr
Reductions
  Care, above the ceiling         -440 kr
  Care, beyond your means       -1 960 kr
  Care, days away                  -68 kr
  Meals, days away                -407 kr
Amount due                      11 225 kr

Your means
  Half of your joint income     17 000 kr
  Personal allowance            -4 900 kr
  Your extra costs                -400 kr
Left for rent, meals and care   11 700 kr
  Rent                          -6 800 kr
  Meals                         -4 200 kr
Left for care                      700 kr

Your partner at home
  Living allowance               7 300 kr
  Housing                        6 200 kr
  Their income                 -13 000 kr
Needed from your income            500 kr
  Yours, counted as theirs      -4 000 kr
To set aside from your half       nothing

Your means determined the fee: it was reduced to what you can pay.
With your own income counted, the amount due would be 12 995 kr.
```

### A last month

This resident was away for five days, later went to hospital, and died there on 20 April. The room
was cleared a week after that.

```json
{
  "period": {
    "month": "2027-04",
    "died": "2027-04-20",
    "room_cleared": "2027-04-27",
    "absences": [
      {"from": "2027-04-02", "to": "2027-04-06", "reason": "other"},
      {"from": "2027-04-14", "reason": "hospital"}
    ]
  },
  "resident": {"income": 25000, "rent": 6800},
  "rates": {
    "meals_price": 4200,
    "care_price": 3100,
    "care_ceiling": 2660,
    "personal_allowance": 4900,
    "partner_allowance": 7300,
    "food_allowance": 2400,
    "waiting_days": 3
  }
}
```

```text
Care home fee for April 2027, with 12 of 30 days away

Charges
  Rent                          6 800 kr
  Meals                         4 200 kr
  Care                          3 100 kr
Reductions
  Care, above the ceiling        -440 kr
  Care, part of the month        -887 kr
  Meals, part of the month     -1 400 kr
  Rent, part of the month        -680 kr
  Care, days away                -798 kr
  Meals, days away             -1 260 kr
Amount due                      8 635 kr

Your means
  Your income                  25 000 kr
  Personal allowance           -4 900 kr
Left for rent, meals and care  20 100 kr
  Rent                         -6 800 kr
  Meals                        -4 200 kr
Left for care                   9 100 kr

Days charged: 27 for rent, 11 for meals and care.
Waiting days among them: 3.
A further 960 kr is protected for food on the days away.
The ceiling determined the fee: the price of care is above it.
```

With `--json`, `days` gives those counts as `rent`, `meals_and_care`, `away` and `waiting`, and a
reduction for part of the month has the reason `part_month`.

### The invoice fee

An `invoice_fee` is listed last among the charges, as "Invoice fee", and is part of the amount due.
The ceiling doesn't cover it, days away don't lower it, and it never changes what's due for rent,
meals or care. It's lowered in two cases, so the statement may then be below the invoice:

- It never takes the protected amounts or the food money. What doesn't fit is listed as a reduction.
- In a month of moving in or out, it's the days' share of what a full month would bear. The days
  start at `moved_in`, and after moving out they end with the rent. So if two homes charge rent for
  the same days, their shares can add up to more than one fee.

With `--json`, its item is `invoice_fee`, and `due` has that name too, even if all of it is waived.
With a fee of 0, neither the page nor the JSON mentions it.

### Warnings

The page ends with a line for each of these that applies, in this order. None changes an amount,
or what determined the fee.

- **Rent after moving out.** One statement can't know another home's bill for the same days, and the
  two together can take the protected amounts. So the page gives the number of the month's days of
  rent after `moved_out`, whatever is due. Days after a death don't count.
- **Too little income.** If the protected amounts in "Your means", with what's set aside there for a
  partner, and the food money come to more than the income shown there, the page gives the
  difference. Nothing is due then.
- **Waiting days that weren't charged.** If `days_away` and `waiting_days` are both above zero, the
  page says that no waiting days were charged. Enter the days as `absences` to have them counted.
  With `--json`, `waiting_days_ignored` is true just then, and otherwise false.

### What to enter

Amounts are whole kronor a month, from 0 and of up to 15 digits. Dates are like `2027-04-21`, are
inclusive, and may lie outside the month. An unknown name is refused.

| Name | What to enter |
|-|-|
| `moved_in` | The first day living at the care home. The day of a move between homes belongs to the new home. Optional |
| `moved_out` or `died` | The last day living there. In a move between homes, the old home's `moved_out` is the day before the move, or that day is charged twice. Optional |
| `room_cleared` | The last day of rent. Optional, and otherwise the last day living there |
| `absences` | A list, in any order, of whole days away: `from`, `to`, and a `reason` of `"hospital"` or `"other"`. Leave out `to` if one hasn't ended. Give the real start, even in an earlier month, and any earlier absence that it follows without a break. Optional |
| `days_away` | In place of `absences`, the number of whole days away in that month. These have no waiting days. Optional |
| `income` | Income after tax, including any housing supplement. For any month of rent after a death, enter the resident's last full month's income, even if it has stopped |
| `former_home_cost` | What the resident still pays for a former home, unless it's the partner's `housing_cost`. Optional |
| `extra_costs` | Lasting costs that the municipality accepts, for the resident or inside `at_home`. Optional |
| `partner` | Left out for a single resident. `relation` is `"married"` or `"cohabiting"`, and `lives` is as above, or `"in_care"` |
| `care_ceiling` | The highest care fee (*maxtaxa*) |
| `personal_allowance` | What the resident keeps after rent, meals and care: the minimum amount (*minimibelopp*), less the part for food and anything else that the home provides |
| `partner_allowance` | What a partner at home keeps after housing: the minimum amount for someone living alone |
| `food_allowance` | The part of the minimum amount that's for food, which you left out of `personal_allowance`. Enter it for a whole month, however many days are away. Optional, but without it nothing is protected for food |
| `waiting_days` | How many of the first days of an absence are still charged for, except in hospital, from 0 to 365. Optional, and otherwise 0 |
| `invoice_fee` | Among the rates, what the municipality charges a month for a paper invoice, such as 45. Leave it out if the bill doesn't come on paper. Optional, and otherwise 0 |

These are refused too, with the name of a field at fault:

- both `moved_out` and `died`, or either before `moved_in`
- `room_cleared` without a last day living there, or before it
- a month with no day of rent
- an absence that ends before it starts, or two that share a day
- `days_away` above the days living there in that month, or above zero along with an absence.

## The library

`fee.calculate` takes the `Facts` in facts.stet and returns a `Statement`, which
`wording.render` puts into words. In your own project, run `stet add DIR local/fee`, where DIR is
this folder, and then write:

```stet
import time
import local/fee
import local/fee/facts { Facts, Period, Rates, Resident }

fn main() {
  statement = fee.calculate(Facts {
    period: Period { month: time.YearMonth { year: 2027, month: 1 } },
    resident: Resident { income: 18_000, rent: 7000 },
    rates: Rates {
      meals_price: 4000,
      care_price: 3000,
      care_ceiling: 2660,
      personal_allowance: 5000,
      partner_allowance: 7300,
    },
  })

  Console.print("{statement.amount_due} kr, of which {statement.due.care} kr is for care")
}
```

This prints `13000 kr, of which 2000 kr is for care`.

A period's absences have the type `Absence`, from absences.stet. `statement.days()` gives the days
that were counted. `statement.due.invoice_fee` is none if the rates have no such fee, and
`statement.due.for_invoice()` gives 0 for that.

The warnings come from `statement.period.days_of_rent_after_moving_out()` and
`statement.income_shortfall()`, which are 0 if there's nothing to warn of, and from
`statement.waiting_days_ignored`.

## What's proved

These hold for the `Statement` that `fee.calculate` returns, whatever the facts. Most are stated in
guarantees.stet and day_guarantees.stet.

What's protected is proved for one statement at a time. If a resident moves between homes and pays
rent to both for some days, the two bills together can take the protected amounts.

**What's protected**

- The care fee is never negative, and never above its price, the ceiling, or the income that's left
  after the protected amounts, rent and meals.
- If anything is due, the resident still keeps the allowance, the other protected costs and the food
  money, even after giving a partner at home what they need.
- The statement gives exactly what a partner at home needs from the resident, on top of their own
  income.
- Spouses pay by the cheaper calculation, and having a partner never raises the bill. The statement
  names the calculation that was used, and gives exactly what the other one would cost.

**The amount due**

- For a whole month at the home, it's exactly rent, meals, care up to the ceiling and any invoice
  fee, or what's left after the protected amounts if that's less. The invoice fee is reduced first,
  then care, then meals, and rent last.
- In any other month, each of rent, meals and care is exactly its days' share of what a whole month
  would cost, rounded in the resident's favor, before any reduction for food.
- The food money is exactly its days' share of the food allowance, rounded up. The bill is reduced
  for it only as far as it takes to leave that money, in the same order. With no food allowance, or
  no such days, nothing is reduced for food.

**The days**

- Every count of days, whether for a charge, for waiting or for food money, is exactly what going
  through the month a day at a time gives, by the rules in NOTES.md.
- Adding a day to the absences never costs more, on any date and for either reason. Nor does a
  higher `days_away`.
- Cutting an absence into touching pieces, or reordering the list, changes no amount.
- If a resident moves, and the old rent ends before the new one starts, the two bills never come to
  more than a whole month at one home, for the same incomes, rent and rates.
- If the old home's `moved_out` is before the new one's `moved_in`, and they have the same ceiling,
  the two care fees together are never above it, even if both homes charge rent for some days.

**The invoice fee**

- It never changes what's due for rent, meals or care, the means that are shown, what's left for
  care or the food money. With a fee of 0, the statement has no line or amount for it.
- It's due in full, or as far as the other charges, the protected amounts and the food money leave
  enough. The exception is a month of moving in after its first day, or of moving out with the rent
  ending before its last. That bears its days' share of what a full month would, as far as that
  leaves the food money.

**What the statement says**

- The listed charges less the listed reductions equal the amount due. Each charge also adds up by
  itself.
- The listed charges are the prices that were entered. Each listed reduction is exactly what its
  reason took off that charge, is above zero, and appears once, in the order that it was made.
- The period and each protected amount are given as they were entered. The counted incomes, what a
  partner at home lacks, and what's left for the bill and for care are exact.
- The means are said to determine the fee if any charge was reduced for them or for food, even just
  the invoice fee. Otherwise the ceiling is named if the price of care is above it, and otherwise
  the price.
- A month with no day of meals and care differs. The means are named if they or the food money
  lowered the rent for its days, or took some of the invoice fee for its days but not all.
  Otherwise the price is named.

**The warnings**

These are about the figures behind the warnings. That the page prints them is only tested.

- The days of rent after moving out are exactly what going through the month a day at a time gives.
- The amount by which the income is too little is exact, and is 0 if the counted income covers the
  protected amounts and the food money. If it's above 0, nothing is due. By their real incomes, a
  resident and a partner at home never lack more than that amount after the bill.
- `waiting_days_ignored` is true exactly when `days_away` and `waiting_days` are both above zero.
  What's due and what determined the fee are then the same as with no waiting days.

These hold for the command, and are stated in src/care-fee/main.stet.

- It never panics, as long as the input fits in memory.
- Each exit code is given exactly when its step fails: 2 for reading the options or the input, 1 for
  reading the facts from that input, and 3 for writing. 0 means that the output was written.
- Unless it's asked for help, all that it prints on standard output is one statement for the facts
  that it read, as JSON with `--json` and otherwise in words.

The proofs say that the code follows the rules in NOTES.md, and not that a municipality does.
Nothing has been compared with real decisions. The length of a month and the order of the days come
from Stet's own library.

## What's only tested

The proofs leave out how text becomes `Facts`, and how a `Statement` becomes text.

- **Reading the facts.** Tests cover the choice of file, that each name fills its own field, which
  names may be left out, long and damaged input, and that misspelled names, amounts out of range
  and each kind of clashing dates are refused. Finding absences that share a day is compared with a
  plain version.
- **The printed words.** For generated facts and for ordinary households, every name and amount on
  the page is compared with a plain version, and every sum is redone. A couple who follow the page
  both have to be left with enough, food money included. If only rent is charged, the sentence on
  what determined the fee has to agree with the amount due. A household has to have enough or be
  told that it doesn't, and the days of rent after moving out are compared with a generated diary.
- **The JSON.** One whole statement is compared with one that was worked out by hand, and generated
  statements have to read back the same. One without `protected_for_food` is read as having 0, one
  without `days` gets them from its period, and a missing `waiting_days_ignored` is read as false.
- **The messages.** Tests check the words of the usual errors. A script also runs the built command
  with the largest amounts, 100 000 absences, a closed pipe and, where the system has /dev/full, a
  full disk.
- **Using the library.** A script adds it to a new project, and runs the example above there.

## What's checked at run time

The ranges of the amounts and of the days, and that the dates fit together, are checked as the facts
are made. `facts.from_json` fails on facts that break those rules, and code that builds them panics.

A `Statement` that's read back from JSON is checked to add up, but not to follow the other rules.
