// What a family can rely on, proved for every input. These are stated on the facts as they were
// entered. So that one slip can't change both, they share only the length of a month with the
// calculation, and the counts of its days, which day_guarantees.stet proves.
//
// A promise is the `claim` lines of a `pub proof fn`, and holds whenever its `require` lines do.
// What follows its last claim only guides the prover.

// The promises, by subject.
part guarantees/protection, guarantees/couples, guarantees/amount_due
part guarantees/absences_and_moves, guarantees/invoice_fee
part guarantees/statement, guarantees/determiner, guarantees/warnings

// The words that they use, and the lemmas that help to prove them.
part guarantees/terms, guarantees/lemmas

import time
import ./billed_month { BilledMonth }
import ./charges { Kronor }
import ./day_guarantees {
  have_the_same_days, rent_ends_before_the_next_starts, no_day_is_counted_twice,
  the_same_days_are_counted_alike, is_same_stay, keeps_every_day_away,
  more_days_away_are_never_charged_more,
}
import ./facts { Facts, Home, Rates }
import ./fee {
  Charge, Item, Reason, Reduction, Statement, calculate, place_in_order, reduce, taken_by_step,
  taken_for, taken_off,
}
import ./means { Calculation }
