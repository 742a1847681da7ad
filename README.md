# Care home monthly fee

A library, with a small command, that works out what a resident of a Swedish care home pays for
rent, meals and care in one month, and says why. It:

1. sets aside the personal allowance, other protected costs, and whatever a partner at home lacks.
   Spouses get the better of two calculations: the resident's own income, or half of their joint one
2. lowers the price of care to the ceiling
3. reduces care, then meals, then rent, until the rest of the income covers the bill
4. takes the days away off meals and care
5. reduces care, then meals, then rent again, if the resident would be short of money for food on
   those days.

Municipalities differ in the details, so their decision may differ from this statement.
[NOTES.md](NOTES.md) lists the choices made here.

## The command

    stet build src/care-fee/main.stet -o tmp/care-fee
    tmp/care-fee examples/couple.json

It reads standard input if no file is named, and `--json` prints the statement for another program.
It exits with 1 for a mistake in the facts, 2 for a wrong option or a file that can't be read, and
3 if the output couldn't be written. The example's facts, whose rates are made up, are:

```json
{
  "period": {"month": "2027-01", "days_away": 3},
  "resident": {"income": 21000, "rent": 6800, "extra_costs": 400},
  "partner": {
    "relation": "married",
    "income": 13000,
    "lives": {"at_home": {"housing_cost": 6200}}
  },
  "rates": {
    "meals_price": 4200,
    "care_price": 3100,
    "care_ceiling": 2660,
    "personal_allowance": 4900,
    "partner_allowance": 7300
  }
}
```

```text
Care home fee for January 2027, with 3 of 31 days away

Charges
  Rent                           6 800 kr
  Meals                          4 200 kr
  Care                           3 100 kr
Reductions
  Care, above the ceiling         -440 kr
  Care, beyond your means       -1 960 kr
  Care, days away                  -68 kr
  Meals, days away                -407 kr
Amount due                      11 225 kr

Your means
  Half of your joint income     17 000 kr
  Personal allowance            -4 900 kr
  Your extra costs                -400 kr
Left for rent, meals and care   11 700 kr
  Rent                          -6 800 kr
  Meals                         -4 200 kr
Left for care                      700 kr

Your partner at home
  Living allowance               7 300 kr
  Housing                        6 200 kr
  Their income                 -13 000 kr
Needed from your income            500 kr
  Yours, counted as theirs      -4 000 kr
To set aside from your half       nothing

Your means determined the fee: it was reduced to what you can pay.
With your own income counted, the amount due would be 12 995 kr.
```

Amounts are whole kronor a month, from 0 and of up to 15 digits. An unknown name is refused.

| Name | What to enter |
|-|-|
| `days_away` | Whole days away from the care home in that month. Optional |
| `income` | Income after tax, including any housing supplement |
| `former_home_cost` | What the resident still pays for a former home, unless it's the partner's `housing_cost`. Optional |
| `extra_costs` | Lasting costs that the municipality accepts, for the resident or inside `at_home`. Optional |
| `partner` | Left out for a single resident. `relation` is `"married"` or `"cohabiting"`, and `lives` is as above, or `"in_care"` |
| `care_ceiling` | The highest care fee (*maxtaxa*) |
| `personal_allowance` | What the resident keeps after rent, meals and care: the minimum amount (*minimibelopp*), less the part for food and anything else that the home provides |
| `partner_allowance` | What a partner at home keeps after housing: the minimum amount for someone living alone |
| `food_allowance` | The part of the minimum amount that's for food, which you left out of `personal_allowance`. Enter it for a whole month, however many days are away. Optional, but without it nothing is protected for food |

## The library

`fee.calculate` takes the `Facts` in facts.stet and returns a `Statement`, which
`wording.render` puts into words. In your own project, run `stet add DIR local/fee`, where DIR is
this folder, and then write:

```stet
import time
import local/fee
import local/fee/facts { Facts, Period, Rates, Resident }

fn main() {
  statement = fee.calculate(Facts {
    period: Period { month: time.YearMonth { year: 2027, month: 1 } },
    resident: Resident { income: 18_000, rent: 7000 },
    rates: Rates {
      meals_price: 4000,
      care_price: 3000,
      care_ceiling: 2660,
      personal_allowance: 5000,
      partner_allowance: 7300,
    },
  })

  Console.print("{statement.amount_due} kr, of which {statement.due.care} kr is for care")
}
```

This prints `13000 kr, of which 2000 kr is for care`.

## What's proved

These hold for the `Statement` that `fee.calculate` returns, whatever the facts. Most are stated in
guarantees.stet.

- The care fee is never negative, and never above its price, the ceiling, or the income that's left
  after the protected amounts, rent and meals.
- Either nothing is due, or the resident keeps the allowance, the other protected costs and the food
  money, and the couple's income still covers what a partner at home needs as well.
- The statement gives exactly what a partner at home needs from the resident, on top of their own
  income. If anything is due, the resident can pay both and still keep the protected amounts and
  the food money.
- With no days away, the amount due is exactly the cost under the ceiling, or what's left after the
  protected amounts if that's less. Care is reduced first, and rent last.
- Spouses pay by the cheaper calculation, and having a partner never raises the bill. The statement
  names the calculation that was used, and gives exactly what the other one would cost.
- Days away take exactly their share off meals and care, rounded in the resident's favor, and
  nothing off rent. More days away never cost more, with or without a food allowance.
- The food money is exactly the days' share of the food allowance, rounded up. The bill is reduced
  for it only as far as it takes to leave that money, with care first and rent last. With no food
  allowance, or no days away, nothing is reduced for food.
- The listed charges less the listed reductions equal the amount due. Each of rent, meals and care
  also adds up by itself.
- The listed charges are the prices that were entered. Each listed reduction is exactly what its
  reason took off that charge, is above zero, and appears once, in the order that it was made.
- The period and each protected amount are given as they were entered. The counted incomes, what a
  partner at home lacks, and what's left for the bill and for care are exact.
- In a month wholly away, the price is named if the whole rent is due, and otherwise the means. In
  any other, the means are named if anything was reduced for them or for food. Otherwise the ceiling
  is named if the price of care is above it, and otherwise the price.

These hold for the command, and are stated in src/care-fee/main.stet.

- It never panics, as long as the input fits in memory.
- Each exit code is given exactly when its step fails: 2 for reading the options or the input, 1 for
  reading the facts from that input, and 3 for writing. 0 means that the output was written.
- Unless it's asked for help, all that it prints is one statement for the facts that it read, as
  JSON with `--json` and otherwise in words.

The proofs say that the code follows the rules in NOTES.md, and not that a municipality does.
Nothing has been compared with real decisions. The length of a month comes from Stet's own library.

## What's only tested

The proofs leave out how text becomes `Facts`, and how a `Statement` becomes text.

- **Reading the facts.** Tests cover the choice of file, that each name fills its own field, which
  names may be left out, long and damaged input, and that misspelled names and amounts out of range
  are refused.
- **The printed words.** For generated facts and for ordinary households, every name and amount on
  the page is compared with a plain version, and every sum is redone. A couple who follow the page
  both have to be left with enough, food money included. In a month wholly away, the sentence on
  what determined the fee has to agree with the amount due.
- **The JSON.** One whole statement is compared with one that was worked out by hand, and generated
  statements have to read back the same. One without `protected_for_food` is read as having 0.
- **The messages.** Tests check the words of the usual errors. A script also runs the built command
  with the largest amounts, a closed pipe and, where the system has /dev/full, a full disk.
- **Using the library.** A script adds it to a new project, and runs the example above there.

## What's checked at run time

The ranges of the amounts and of the days away are checked as the facts are made. `facts.from_json`
fails on a value that's out of range, and code that builds `Facts` with one panics.

A `Statement` that's read back from JSON is checked to add up, but not to follow the other rules.
