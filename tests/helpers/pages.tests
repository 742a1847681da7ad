// Reads figures off a printed page, and spells out the warnings that tests look for. None of this
// is shared with wording.stet.

// The amount on the first line that starts with `label`.
pub fn printed_total(text: Str, label: Str) -> Int? {
  line = try text.lines().first_where(row => row.starts_with(label))
  if line.ends_with("  nothing") { 0 } else { printed_amount(line) }
}

pub fn printed_amount(line: Str) -> Int? {
  (_, figure) = (try line.strip_suffix(" kr")).cut_text("  ")
  (try figure).chars.filter(c => c.is_digit() or c == '-').map(c => "{c}").join("").to_int()
}

// Checks the amount due, and all that follows the sentence on what determined the fee.
pub fn expect_due_and_ending(page: Str, amount_due: Int, ending: List<Text>) {
  expect printed_total(page, "Amount due") == amount_due

  lines = page.lines()
  at = lines.find_where(line => line.contains("determined the fee")) else panic("it's there")
  expect lines[at + 1..].join("\n") == ending.join("\n")
}

// Redoes the sums as a reader would. An indented line is a term, a line that isn't indented is a
// heading or a total, and a blank line starts afresh.
pub fn expect_sums_to_hold(text: Str) {
  var total = 0
  for line in text.lines() {
    if line.is_empty() {
      total = 0
    } else if line.starts_with("  ") {
      total += (printed_amount(line) else panic("every term has an amount"))
    } else if line.ends_with("  nothing") {
      expect total <= 0
      total = 0
    } else if line.ends_with(" kr") {
      expect printed_amount(line) == total
    }
  }
}

pub fn rent_warning(days: Int) -> Text {
  "Days of rent after moving out: {days}. "
    + "This statement doesn't allow for another home's bill for those days."
}

pub fn income_warning(amount: Int) -> Text {
  "The income that's counted is {in_kronor(amount)} too little to cover what's protected."
}

pub const waiting_warning =
  "No waiting days were charged, since the days away were entered without dates."

pub fn in_kronor(amount: Int) -> Text { "{in_groups(amount)} kr" }

fn in_groups(number: Int) -> Text {
  if number < 1000 {
    "{number}"
  } else {
    "{in_groups(number / 1000)} {(number % 1000).zero_pad(3)}"
  }
}
