import json
import ./helpers { day, span }

test "a day is read and written as a date" {
  expect json.decode<Day>(`"1994-04-07"`) == day("1994-04-07")
  expect json.encode(day("1994-04-07")) == `"1994-04-07"`
  expect json.try_decode<Day>(each(`"1994-02-30"`, `"1994"`, `""`, "8862")) is none
}

test "a span includes both of its ends" {
  april = span("1994-04-01", "1994-04-30")
  expect april.days() == 30
  expect april.has(day("1994-04-01")) and april.has(day("1994-04-30"))
  expect not april.has(day("1994-03-31")) and not april.has(day("1994-05-01"))
}

test "a period's length follows the leap years in it" {
  expect days_in_years(day("1990-01-01"), 30) == 10_957
  expect days_in_years(day("1992-01-01"), 30) == 10_958
  expect days_in_years(day("2000-02-29"), 1) == 366
  expect days_in_years(day("2000-03-01"), 1) == 365
  expect days_in_years(day("1900-01-01"), 1) == 365
}

test "a period ends at its anniversary" (start: Day, years: Years) {
  date = start.date()
  year = date.year + years
  anniversary = time.Date.of(year, date.month, date.day) else time.Date.of(year, 3, 1) else return
  expect days_in_years(start, years) == time.days_between(date, anniversary)
}
