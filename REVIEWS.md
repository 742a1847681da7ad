# Reviews

## 2027-01-08, after the invoice fee (bed3364)

**No bug was found.** One sentence in README.md promised too much: see 1 below.

### What was tried
- The ticket's eight cases and the two in examples/, through the built command.
- 30 000 random households, against a separate model that was written from NOTES.md and goes a day
  at a time. They had moves, deaths, touching and open absences, leap years, couples and 15-digit
  amounts. All 21 830 statements agreed and their pages added up, and the other 8 170 were rightly
  refused.
- Odd input: decimals, repeated and misspelled names, nulls, impossible dates, the years 0 and 9999,
  a byte order mark, UTF-16, deep nesting, input cut short or given twice, and the command's own
  output. Also a link, a pipe, a folder and a full disk. 500 000 shuffled absences took 0.6 s.
- The library, from another project. 2 180 saved statements read back to the same page, and none
  panicked with a field changed or removed.

### For the owner to decide
These all follow NOTES.md, but could hurt or mislead someone. They use the ticket's rent and rates,
in April 2027, for a single resident with an invoice fee of 45.

1. **Should a move between homes allow for the other home's bill?** Move out on 10 April with the
   room cleared on 30 April, and into the next home on 11 April. With an income of 15 000, the two
   statements are for 7 945 and 6 733. That leaves 322 of a personal allowance of 4 900, and neither
   warns of it. Entering the 20 days' double rent, 4 534, as the new home's `former_home_cost` still
   leaves only 3 345. With an income of 25 000, the invoice fees are 45 and 30, though README.md
   said that such a month bears one fee in all.
2. **Should the invoice fee be waived?** This is open question 1 in NOTES.md. An income of 18 000
   pays none of it at the home all month, but all 45 with one day away. An income of 18 605 pays all
   45 at the home, but none with three waiting days, since it goes to the food money. If the
   municipality always charges it, the statement is 45 below the invoice, which is the mismatch that
   the ticket set out to end.
3. **Should any month of moving bear only a share of it?** This is open question 2. Moving in on
   21 April bears 15, even from one's own home, with no other statement to bear the rest. With an
   income of 18 000, all 45 is listed as "beyond your means", though the bill of 4 366 leaves 7 134
   after the allowance and the food money.
4. **Should the invoice fee have a say in what "determined the fee"?** An income of 18 560 pays
   13 660 with or without it, with care at the ceiling, but is told the means with it and the
   ceiling without. After moving out in March, with the room cleared on 10 April, incomes of 18 000,
   18 580 and 18 605 pay the same rent, and are told the price, the means and the price.
5. **Should a `days_away` be accepted along with `waiting_days`?** The waiting days are then
   ignored, and the page doesn't say so. With an income of 25 000 and no invoice fee, five days away
   give 12 516 as `days_away`, but 13 202 as an `other` absence.
6. **Should the page say when no `food_allowance` was entered?** With an income of 11 700 and no
   invoice fee, a month away costs 4 400 with it. Without it, it costs 6 800, which leaves nothing
   for food.
7. **Should a saved statement be checked further?** One that was edited to charge 3 100 for care,
   with its sums put right, reads back and still says that the ceiling determined the fee.

## 2027-01-08, a second look (8ac9e83)

**No bug was found.** This review looked where the one above didn't, and left README.md unchecked.

### What was tried
- The command as it was built at the end of four earlier tickets, against today's, with 2 000
  households each. Every charge, reduction and amount due was the same.
- 1 200 statements that those builds saved, read by today's library. All were read, apart from 69
  from the oldest build: see 12 below.
- Changing one fact at a time in 5 000 households. A higher income, a lower allowance and more
  waiting days never lowered the bill, and marrying never raised it. A higher price or a later death
  can lower it a little, as with the invoice fee in 11 below, or a day's more food money.
- About 70 near misses in the facts, such as `25.000`, `"25 000"`, `27-04-21`, a date with a time,
  `{"in_care": false}` and a name repeated with an escape. None was misread.
- Odd options, Swedish and Latin-1 file names, a slow pipe, and closed input and output.
- Editing valid `Facts` into invalid ones from another project, which panics at the edit. A run of
  800 one-day absences with 365 waiting days took 0.1 s.

### For the owner to decide
These follow NOTES.md too, and use the same rent, rates and month. There's no invoice fee but in 11.

8. **Should both homes charge for the day of a move?** Someone who moves on 10 April would naturally
   enter it as one home's `moved_out` and the other's `moved_in`. Care is then 886 and 1 862, which
   is 88 above the ceiling, and the bills come to 14 114 where a whole month is 13 660. With an
   income of 15 000, they leave 4 564 of the allowance of 4 900. README.md doesn't say which home
   should get that day.
9. **Should anything be set aside for a cohabitant who's also in care?** With incomes of 17 000 and
   1 000, the bills are 12 100 and 0. The two keep 5 900, against allowances of 9 800, and the first
   page doesn't mention the partner. One at home is protected, and spouses may halve their income.
10. **Which income should be entered for the month after a death?** README.md doesn't say. After a
    death on 25 March, with the room cleared on 8 April, the former income of 17 000 gives 1 813. If
    the pension has stopped and 0 is entered, all the rent is waived as "beyond your means".
11. **Should meals that aren't charged use up the means for the invoice fee?** This adds to 3 above.
    After moving out in March, with the room cleared on 20 April, an income of 18 605 and a fee of
    45, 4 563 is due. With meals priced 100 higher, it falls to 4 533, though no meal is charged.
12. **Must the oldest saved statements be readable?** One with a partner at home that was saved
    before c686e60 is refused, with `"means.partner_at_home.own_income": is needed`. The fields that
    were added later may be left out.
13. **Should the page say when the protected amounts aren't covered?** With an income of 5 500 and a
    month away, it says "A further 2 400 kr is protected for food", though only 600 is left. With an
    income of 9 000 and a spouse at home who has 2 000 and pays 6 200 for housing, it shows 11 500
    as "Set aside for your partner". Nothing is due in either case, but neither says what's lacking.

## 2027-01-08, the owner's answers

The page now warns of 1, 5 and 13, and README.md says what to enter for 8 and 10. What 2 and 3 ask
about is kept, as rules 17 and 18 in NOTES.md. On the other questions, the program stays as it is.
