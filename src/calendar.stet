// Days, runs of days, and the length of a period that the law gives in years.
import time

// A calendar day, which is read and printed as 1994-04-07.
pub data Day { number: time.DayNumber }

Day is Ordered

Day is Shown {
  fn text(self) -> Text { "{@date()}" }
}

pub Day is FromText {
  misfit = "must be a date such as 1994-04-07"

  fn read(text: Str) -> Day? { Day.of(try time.Date.parse(text)) }
}

pub const first_day = Day { number: -719_528 }
pub const last_day = Day { number: 2_932_896 }

expect "{first_day}" == "0000-01-01"
expect "{last_day}" == "9999-12-31"

pub fn Day.of(date: time.Date) -> Day { Day { number: date.day_number() } }

pub fn Day.date(self) -> time.Date { time.Date.from_day_number(@number) }

// The caller has to know that the answer is in the calendar.
pub fn Day.plus(self, days: Int) -> Day { Day { number: @number + days } }

// A run of days, which includes both of its ends.
pub data Span { from: Day, to: Day } where from <= to

// With no last day, the span runs to the end of the calendar.
pub fn Span.open_ended(from: Day, to: Day?) -> Span { Span { from, to: to else last_day } }

pub fn Span.days(self) -> Int { @to.number - @from.number + 1 }

// Returns at most that many days from the start of the span.
pub fn Span.first_days(self, days: Int) -> Span {
  require days > 0

  if days < @days() { Span { from: @from, to: @from.plus(days - 1) } } else { self }
}

pub fn Span.has(self, day: Day) -> Bool { @from <= day <= @to }

// A date has four digits for its year, so no longer period could be met.
pub type Years = Int where 1 <= it <= 9999

// The number of days from `start` to its anniversary that many years later, by std's calendar. In a
// year with no 29 February, that day's anniversary is 1 March.
pub spec fn days_to_anniversary(start: Day, years: Years) -> Int {
  opaque

  claim 365 * years <= result <= 366 * years

  date = time.date_of_epoch_day(start.number)
  time.day_number(date.year + years, date.month, date.day)
    - time.day_number(date.year, date.month, date.day)
}

pub fn days_in_years(start: Day, years: Years) -> Int {
  claim result == days_to_anniversary(start, years)

  date = start.date()
  first_february = if date.month > 2 { date.year + 1 } else { date.year }
  365 * years + leap_years_before(first_february + years) - leap_years_before(first_february)
}

fn leap_years_before(year: Int) -> Int { (year + 3) / 4 - (year + 99) / 100 + (year + 399) / 400 }
