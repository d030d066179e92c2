import ./helpers { day, span }

fn step(from: Str, to: Str, effect: Effect, required_years: Years = 10) -> Step {
  Step { span: span(from, to), effect, required_years }
}

test "the period is met on the eve of its anniversary, and no sooner" {
  expect count([step("1990-03-15", "2000-03-13", :counts)]).met_on is none
  expect count([step("1990-03-15", "2000-03-14", :counts)]).met_on == day("2000-03-14")
  expect count([step("1990-03-15", "2020-01-01", :counts)]).met_on == day("2000-03-14")
}

test "a pause keeps the count, and puts the day off by its own length" {
  tally = count([
    step("1990-01-01", "1994-03-31", :counts),
    step("1994-04-01", "1994-04-10", :pauses),
    step("1994-04-11", "2001-12-31", :counts),
  ])
  expect tally.since == day("1990-01-01") and tally.met_on == day("2000-01-10")
  expect tally.days == span("1990-01-01", "2001-12-31").days() - 10
}

test "a restart clears the count, even one that had met the period" {
  tally = count([
    step("1980-01-01", "1994-03-31", :counts),
    step("1994-04-01", "1994-04-01", :restarts),
    step("1994-04-02", "1994-04-30", :counts),
  ])
  expect tally.days == 29 and tally.since == day("1994-04-02") and tally.met_on is none
  expect tally.first_met_on == day("1989-12-31")
}

test "a shorter period is met on the first counted day under it" {
  tally = count([
    step("1980-01-01", "1999-12-31", :counts, 30),
    step("2000-01-01", "2000-01-31", :pauses, 10),
    step("2000-02-01", "2000-12-31", :counts, 10),
  ])
  expect tally.met_on == day("2000-02-01")
}

test "a longer period applies only to a count that hadn't met the old one" {
  later = step("2000-01-01", "2025-12-31", :counts, 30)
  expect count([step("1990-01-01", "1999-12-31", :counts), later]).met_on == day("1999-12-31")
  expect count([step("1990-01-02", "1999-12-31", :counts), later]).met_on == day("2020-01-01")
}

test "a period can be met on the calendar's last day" {
  expect count([step("9990-01-01", "9999-12-31", :counts)]).met_on == day("9999-12-31")
  expect count([step("9990-01-01", "9999-12-31", :counts, 9999)]).met_on is none
}

expect count([]) == Tally {}
