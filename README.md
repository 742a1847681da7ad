# Care home monthly fee

This program works out what a resident of a Swedish care home pays for rent, meals and care in one
month, and says why. It's for residents and their relatives who want to understand the bill. You
enter the income, the housing costs, the family and the municipality's rates, and get a statement of
each charge, each reduction and the amount due. It's a library, with a small command that drives it.

Municipalities differ in the details, so their decision may differ from this statement. Nothing has
been compared with real decisions. [NOTES.md](NOTES.md) has the rules that this page leaves out.

## How to get a statement

Write the facts in a JSON file. This one is examples/couple.json, and its rates are made up.

```json
{
  "period": {"month": "2027-01", "days_away": 3},
  "resident": {"income": 21000, "rent": 6800, "extra_costs": 400},
  "partner": {
    "relation": "married",
    "income": 13000,
    "lives": {"at_home": {"housing_cost": 6200}}
  },
  "rates": {
    "meals_price": 4200,
    "care_price": 3100,
    "care_ceiling": 2660,
    "personal_allowance": 4900,
    "partner_allowance": 7300
  }
}
```

Then build the command in this folder, and give it the file.

```sh
stet build src/care-fee/main.stet -o tmp/care-fee
tmp/care-fee examples/couple.json
```

It prints this page.

```text
Care home fee for January 2027, with 3 of 31 days away

Charges
  Rent                           6 800 kr
  Meals                          4 200 kr
  Care                           3 100 kr
Reductions
  Care, above the ceiling         -440 kr
  Care, beyond your means       -1 960 kr
  Care, days away                  -68 kr
  Meals, days away                -407 kr
Amount due                      11 225 kr

Your means
  Half of your joint income     17 000 kr
  Personal allowance            -4 900 kr
  Your extra costs                -400 kr
Left for rent, meals and care   11 700 kr
  Rent                          -6 800 kr
  Meals                         -4 200 kr
Left for care                      700 kr

Your partner at home
  Living allowance               7 300 kr
  Housing                        6 200 kr
  Their income                 -13 000 kr
Needed from your income            500 kr
  Yours, counted as theirs      -4 000 kr
To set aside from your half       nothing

Your means determined the fee: it was reduced to what you can pay.
With your own income counted, the amount due would be 12 995 kr.
```

For an example with absences and a death, see [the facts](examples/last-month.json) and
[the page](examples/last-month.txt) of a resident's last month.

The command reads standard input if no file is named, and `--json` prints the statement for another
program. It exits with 1 for a mistake in the facts, 2 for a wrong option or a file that can't be
read, and 3 if the output couldn't be written.

## What to enter

Amounts are whole kronor a month, from 0 and of up to 15 digits. Dates are like `2027-04-21`, are
inclusive, and may lie outside the month. The example has every name that's needed. Of the others,
the dates and `absences` go in `period`, `former_home_cost` goes in `resident`, and
`food_allowance`, `waiting_days` and `invoice_fee` go in `rates`.

| Name | Needed | What to enter |
|-|-|-|
| `moved_in` | No | Enter the first day living at the care home. The day of a move between homes belongs to the new home. |
| `moved_out` or `died` | No | Enter the last day living there. In a move between homes, the old home's `moved_out` is the day before the move, or that day is charged twice. |
| `room_cleared` | No | Enter the last day of rent. Without it, the rent ends on the last day living there. |
| `absences` | No | List the whole days away, in any order, each with `from`, `to` and a `reason` of `"hospital"` or `"other"`. Leave out `to` if one hasn't ended. Give the real start, even in an earlier month, and any earlier absence that it follows without a break. |
| `days_away` | No | In place of `absences`, enter the number of whole days away in that month. These have no waiting days. |
| `income` | Yes | Enter the income after tax, including any housing supplement. For any month of rent after a death, enter the resident's last full month's income, even if it has stopped. |
| `former_home_cost` | No | Enter what the resident still pays for a former home, unless it's the partner's `housing_cost`. |
| `extra_costs` | No | Enter the lasting costs that the municipality accepts, for the resident or inside `at_home`. |
| `partner` | No | Leave it out for a single resident. `relation` is `"married"` or `"cohabiting"`, and `lives` is as in the example, or `"in_care"`. |
| `care_ceiling` | Yes | Enter the highest care fee (*maxtaxa*). |
| `personal_allowance` | Yes | Enter what the resident keeps after rent, meals and care. That's the minimum amount (*minimibelopp*), less the part for food and anything else that the home provides. |
| `partner_allowance` | Yes | Enter what a partner at home keeps after housing. That's the minimum amount for someone living alone. |
| `food_allowance` | No | Enter the part of the minimum amount that's for food, which you left out of `personal_allowance`. Give it for a whole month, however many days are away. Without it, nothing is protected for food. |
| `waiting_days` | No | Enter how many of the first days of an absence are still charged for, except in hospital, from 0 to 365. Without it, there are none. |
| `invoice_fee` | No | Enter what the municipality charges a month for a paper invoice, such as 45. Leave it out if the bill doesn't come on paper. |

The facts are refused, with the name of a field at fault, if:

- a name is unknown
- both `moved_out` and `died` are given, or either is before `moved_in`
- `room_cleared` is given without a last day living there, or is before it
- the month has no day of rent
- an absence ends before it starts, or two share a day
- `days_away` is above the days living there in that month, or is above zero along with an absence.

## How the fee is worked out

1. The personal allowance, the other protected costs and whatever a partner at home lacks are set
   aside from the income. Spouses, but not cohabitants, get the better of two calculations, which
   count the resident's own income or half of their joint one.
2. The price of care is lowered to the ceiling.
3. Care, then meals, then rent are reduced until the rest of the income covers a full month's bill.
4. In a month of moving in, moving out or dying, each of them is lowered to its days' share.
5. The days away are taken off meals and care, apart from any waiting days.
6. Care, then meals, then rent are reduced again if the resident would be short of money for food on
   the days away, or before moving in or after moving out. The amount for that is the food money.
7. Any invoice fee is added, as far as the other charges, the protected amounts and the food money
   leave enough. The ceiling, days away and a death don't lower it. In a month of moving in or out,
   it's at most the days' share of what a full month would bear. Those days start at `moved_in`, and
   after moving out they end with the rent. So the statement may be below the invoice.

The page ends with each of these warnings that applies, in this order. None of them changes an
amount, or what determined the fee.

- **There's rent after moving out.** The page gives the number of the month's days of rent after
  `moved_out`. One statement can't know another home's bill for the same days. The two together can
  take the protected amounts, and their shares of the invoice fee can add up to more than one fee.
- **The income is too little.** The page says by how much the protected amounts in "Your means" and
  the food money are above the income that's shown there. Nothing is due then.
- **No waiting days were charged.** The page says so if `days_away` and `waiting_days` are both
  above zero. Enter the days as `absences` to have them counted.

## How to use the library

`fee.calculate` takes the `Facts` in facts.stet and returns a `Statement`, which
`wording.render` puts into words. In your own project, run `stet add DIR local/fee`, where DIR is
this folder, and then write:

```stet
import time
import local/fee
import local/fee/facts { Facts, Period, Rates, Resident }

fn main() {
  statement = fee.calculate(Facts {
    period: Period { month: time.YearMonth { year: 2027, month: 1 } },
    resident: Resident { income: 18_000, rent: 7000 },
    rates: Rates {
      meals_price: 4000,
      care_price: 3000,
      care_ceiling: 2660,
      personal_allowance: 5000,
      partner_allowance: 7300,
    },
  })

  Console.print("{statement.amount_due} kr, of which {statement.due.care} kr is for care")
}
```

This prints `13000 kr, of which 2000 kr is for care`.

A period's absences have the type `Absence`, from absences.stet. `statement.days()` gives the days
that were counted. `statement.due.invoice_fee` is none if the rates have no such fee, and
`statement.due.for_invoice()` gives 0 for that.

The warnings come from `statement.period.days_of_rent_after_moving_out()` and
`statement.income_shortfall()`, which are 0 if there's nothing to warn of, and from
`statement.waiting_days_ignored`.

## What's proved

These hold for the `Statement` that `fee.calculate` returns, whatever the facts. The promises are in
guarantees/, with a file for each subject, and those on counting days are in day_guarantees.stet.
The proofs say that the code follows the rules here and in NOTES.md, and not that a municipality
does. The length of a month and the order of the days come from Stet's own library.

**What's protected**

This is proved for one statement at a time, and not for two homes' bills for the same days.

- The care fee is never negative, and never above its price, the ceiling, or the income that's left
  after the protected amounts, rent and meals.
- If anything is due, the resident still keeps the allowance, the other protected costs and the food
  money, even after giving a partner at home what they need.
- The statement gives exactly what a partner at home needs from the resident, on top of their own
  income.
- Spouses pay by the cheaper calculation, and having a partner never raises the bill. The statement
  names the calculation that was used, and gives exactly what the other one would cost.

**The amount due**

- For a whole month at the home, it's exactly rent, meals, care up to the ceiling and any invoice
  fee, or what's left after the protected amounts if that's less. The invoice fee is reduced first,
  then care, then meals, and rent last.
- In any other month, each of rent, meals and care is exactly its days' share of what a whole month
  would cost, rounded in the resident's favor, before any reduction for food.
- The food money is exactly its days' share of the food allowance, rounded up. The bill is reduced
  for it only as far as it takes to leave that money, in the same order. With no food allowance, or
  no such days, nothing is reduced for food.

**The days**

- Every count of days, whether for a charge, for waiting or for food money, is exactly what going
  through the month a day at a time gives.
- Adding a day to the absences never costs more, on any date and for either reason. Nor does a
  higher `days_away`.
- Cutting an absence into touching pieces, or reordering the list, changes no amount.
- If a resident moves, and the old rent ends before the new one starts, the two bills never come to
  more than a whole month at one home, for the same incomes, rent and rates.
- If the old home's `moved_out` is before the new one's `moved_in`, and they have the same ceiling,
  the two care fees together are never above it, even if both homes charge rent for some days.

**The invoice fee**

- It never changes what's due for rent, meals or care, the means that are shown, what's left for
  care or the food money. With a fee of 0, the statement has no line or amount for it.
- It's due in full, or as far as the other charges, the protected amounts and the food money leave
  enough. The exception is a month of moving in after its first day, or of moving out with the rent
  ending before its last. That bears its days' share of what a full month would, as far as that
  leaves the food money.

**What the statement says**

- The listed charges less the listed reductions equal the amount due. Each charge also adds up by
  itself.
- The listed charges are the prices that were entered. Each listed reduction is exactly what its
  reason took off that charge, is above zero, and appears once, in the order that it was made.
- The period and each protected amount are given as they were entered. The counted incomes, what a
  partner at home lacks, and what's left for the bill and for care are exact.
- The means are said to determine the fee if any charge was reduced for them or for food, even just
  the invoice fee. Otherwise the ceiling is named if the price of care is above it, and otherwise
  the price.
- A month with no day of meals and care differs. The means are named if they or the food money
  lowered the rent for its days, or took some of the invoice fee for its days but not all.
  Otherwise the price is named.

**The warnings**

These are about the figures behind the warnings. That the page prints them is only tested.

- The days of rent after moving out are exactly what going through the month a day at a time gives.
- The amount by which the income is too little is exact, and is 0 if the counted income covers the
  protected amounts and the food money. If it's above 0, nothing is due. By their real incomes, a
  resident and a partner at home never lack more than that amount after the bill.
- `waiting_days_ignored` is true exactly when `days_away` and `waiting_days` are both above zero.
  What's due and what determined the fee are then the same as with no waiting days.

**The command**

These are stated in src/care-fee/main.stet.

- It never panics, as long as the input fits in memory.
- Each exit code is given exactly when its step fails: 2 for reading the options or the input, 1 for
  reading the facts from that input, and 3 for writing. 0 means that the output was written.
- Unless it's asked for help, all that it prints on standard output is one statement for the facts
  that it read, as JSON with `--json` and otherwise in words.

## What's only tested

The proofs leave out how text becomes `Facts`, and how a `Statement` becomes text.

- **Reading the facts.** Tests cover the choice of file, that each name fills its own field, which
  names may be left out, long and damaged input, and that misspelled names, amounts out of range
  and each kind of clashing dates are refused. Finding absences that share a day is compared with a
  plain version.
- **The printed words.** For generated facts and for ordinary households, every name and amount on
  the page is compared with a plain version, and every sum is redone. A couple who follow the page
  both have to be left with enough, food money included. If only rent is charged, the sentence on
  what determined the fee has to agree with the amount due. A household has to have enough or be
  told that it doesn't, and the days of rent after moving out are compared with a generated diary.
- **The JSON.** One whole statement is compared with one that was worked out by hand, and generated
  statements have to read back the same. One without `protected_for_food` is read as having 0, one
  without `days` gets them from its period, and a missing `waiting_days_ignored` is read as false.
- **The messages.** Tests check the words of the usual errors. A script also runs the built command
  with the largest amounts, 100 000 absences, a closed pipe and, where the system has /dev/full, a
  full disk.
- **Using the library.** A script adds it to a new project, and runs the example above there.

## What's checked at run time

The ranges of the amounts and of the days, and that the dates fit together, are checked as the facts
are made. `facts.from_json` fails on facts that break those rules, and code that builds them panics.

A `Statement` that's read back from JSON is checked to add up, but not to follow the other rules.
