// Dates that are generated at random seldom fall near each other. So these tests draw a diary of
// where the resident was each day, enter it as dates, and compare with a walk through that diary.
import fee
import random
import time { Date, YearMonth }
import fee/absences { Absence, AwayFor }
import fee/facts { Days }
import fee/wording
import ./helpers/households { Household }

// Days are numbered from the first of the month, which is day 0.
const diary_start = -12
const diary_end = 36

type Day = Int where diary_start <= it < diary_end
type Ending = stays | moves_out | dies
data Stretch { away_for: AwayFor?, days: Int where 1 <= it <= 9 }

data Story {
  month: Int where 1 <= it <= 12,
  is_leap_year: Bool,
  stretches: List<Stretch>,
  moved_in: Day?,
  ending: Ending,
  last_day: Day,
  days_to_clear: Int where 0 <= it <= 40,
  waiting_days: Int where 0 <= it <= 15,
  income_in_hundreds: Int where 50 <= it <= 200,
  invoice_fee: Int where 0 <= it <= 300,
}

// For each day from diary_start, why the resident was away, if they were.
type Diary = List<AwayFor?>

fn Story.diary(self) -> Diary {
  var diary = Diary()
  for stretch in @stretches { diary.grow_by(stretch.days, stretch.away_for) }
  diary.grow_to(diary_end - diary_start, none)
  diary.truncate(diary_end - diary_start)
  diary
}

fn Story.year_month(self) -> YearMonth {
  YearMonth { year: if @is_leap_year { 2028 } else { 2027 }, month: @month }
}

fn Story.length(self) -> Int { @year_month().last_day().day }

fn Story.date(self, day: Int) -> Date {
  @year_month().first_day().plus_days(day) else panic("it's near 2027")
}

// These three move the drawn days as far as it takes to leave a day of rent, in the right order.
fn Story.first_there(self) -> Int { min(@moved_in else diary_start, @length() - 1) }

fn Story.last_there(self) -> Int {
  if @ending == :stays { diary_end } else { max(@last_day, @first_there()) }
}

fn Story.last_of_rent(self) -> Int { max(@last_there() + @days_to_clear, 0) }

fn Story.day_by_day(self, diary: Diary) -> List<Absence> {
  var absences = List<Absence>()
  for index, away_for in diary {
    date = @date(diary_start + index)
    if away_for is some(reason) { absences.push(Absence { from: date, to: date, reason }) }
  }

  absences
}

// The same days in as few absences as can be. One that reaches the diary's end is left open.
fn Story.joined(self, diary: Diary) -> List<Absence> {
  var absences = List<Absence>(), day = diary_start
  for days in diary.chunks_by(away_for => away_for) {
    next = day + days.size
    to = if next == diary_end { none } else { some(@date(next - 1)) }
    if days[0] is some(reason) { absences.push(Absence { from: @date(day), to, reason }) }
    day = next
  }

  absences
}

fn Story.statement(self, absences: List<Absence>) -> fee.Statement {
  last = @date(@last_there())
  Household {
    month: @year_month(),
    moved_in: if @moved_in is none { none } else { @date(@first_there()) },
    moved_out: if @ending == :moves_out { last } else { none },
    died: if @ending == :dies { last } else { none },
    room_cleared: if @last_of_rent() == @last_there() or @ending == :stays {
      none
    } else {
      @date(@last_of_rent())
    },
    absences,
    income: @income_in_hundreds * 100,
    waiting_days: @waiting_days,
    invoice_fee: @invoice_fee,
  }.statement()
}

test "the days and the food money are those of a walk through the diary" (story: Story) {
  var rent = 0, meals_and_care = 0, away = 0, waiting = 0, food = 0, run = 0
  for index, away_for in story.diary() {
    day = diary_start + index
    run = if away_for is none { 0 } else { run + 1 }
    if day < 0 or day >= story.length() { continue }

    if story.first_there() <= day <= story.last_of_rent() { rent += 1 }
    if day < story.first_there() {
      food += 1
    } else if day > story.last_there() {
      if story.ending == :moves_out { food += 1 }
    } else if away_for is none {
      meals_and_care += 1
    } else {
      away += 1
      food += 1
      if away_for == :other and run <= story.waiting_days {
        waiting += 1
        meals_and_care += 1
      }
    }
  }

  statement = story.statement(story.joined(story.diary()))
  expect statement.days() == Days { rent, meals_and_care, away, waiting }
  expect statement.protected_for_food == (2400 * food).ceil_div(story.length())
}

// The harm: another home may charge for the same days, and the page doesn't say so.
test "the page warns of just the days of rent that follow a move" (story: Story) {
  var days = 0
  for day in 0..story.length() {
    if story.ending == :moves_out and story.last_there() < day <= story.last_of_rent() { days += 1 }
  }

  page = wording.render(story.statement(story.joined(story.diary())))
  expect page.contains("after moving out") == (days > 0)
  expect days == 0 or page.contains("\nDays of rent after moving out: {days}. ")
}

test "one more day away never costs more" (story: Story) {
  diary = story.diary()
  before = story.statement(story.joined(diary)).amount_due
  for index, away_for in diary {
    if away_for is not none { continue }
    for reason in AwayFor.all {
      var longer = copy diary
      longer[index] = reason
      expect story.statement(story.joined(longer)).amount_due <= before
    }
  }
}

test "cutting up or reordering the absences changes no amount" (story: Story, seed: u64) {
  var pieces = story.day_by_day(story.diary()), rng = random.new(seed)
  rng.shuffle(edit pieces)

  whole = story.statement(story.joined(story.diary()))
  cut = story.statement(pieces)
  expect cut.days() == whole.days()
  expect cut.reductions == whole.reductions
  expect cut.protected_for_food == whole.protected_for_food
  expect cut.amount_due == whole.amount_due
}
