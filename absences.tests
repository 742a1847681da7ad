import ./tests/helpers/households { on }

// Few days are drawn, so that absences often touch and overlap.
type Day = Int where 1 <= it <= 12
data Drawn { from: Day, length: Int where 0 <= it <= 3 }

// A length of zero stands for an absence that hasn't ended.
fn Drawn.absence(self) -> Absence {
  Absence {
    from: on(@from),
    to: if @length == 0 { none } else { on(@from + @length - 1) },
    reason: :other,
  }
}

test "absences are apart exactly when no day is in two of them" (drawn: List<Drawn>) {
  for size in 0..=min(drawn.size, 6) {
    absences = drawn[..size].map(each => each.absence())
    shares_a_day = on(1).through(on(30)).any(day => {
      absences.count(absence => absence.from <= day <= (absence.to else day)) > 1
    })

    expect are_apart(absences) == not shares_a_day
  }
}
