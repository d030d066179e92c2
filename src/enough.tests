import ./helpers { Draft, day, draft, span }
import ./outcome { NeedsEvidence }
import ./possession { assess }

fn needed(case: Draft) -> NeedsEvidence {
  outcome = assess(case.claimed("Keza", "A").file).claims[0].parts[0].outcome
  :needs_evidence(found) = outcome else panic("the part needs evidence")
  found
}

fn since_1996() -> Draft {
  draft().heard_on("2024-12-31").occupied("Keza", "A", "1996-01-01", "2024-12-31")
}

test "only the end of a long gap is needed" {
  found = needed(
    since_1996()
      .occupied("Keza", "A", "1965-03-01", "1965-12-31")
      .sold("Gatete", "Keza", "A", "1965-03-01")
  )
  expect found.gaps.map(gap => gap.span) == [span("1966-01-01", "1995-12-31")]
  expect found.could_be_met_on == day("1995-02-28")
  expect found.enough_from == day("1995-01-01")
}

test "later gaps are settled too, and a pause has to be made up for" {
  case = draft()
    .heard_on("2024-12-31")
    .occupied("Keza", "A", "1970-01-01", "1974-12-31")
    .occupied("Keza", "A", "1998-01-01", "2009-12-31")
    .occupied("Keza", "A", "2011-01-01", "2024-12-31", witness: "Keza")
    .away("Keza", "A", :forced, "2003-01-01", "2003-04-10")
    .sold("Mugabo", "Gatete", "A", "2015-01-01")
  expect needed(case).could_be_met_on == day("1999-12-31")
  expect needed(case).enough_from == day("1994-09-23")
}

test "a whole gap is needed if the days before it are" {
  expect needed(since_1996().occupied("Keza", "A", "1965-01-01", "1995-01-01")).enough_from
    == day("1995-01-02")
}

test "so is a whole gap that would only pause the count" {
  case = since_1996()
    .amended("1960-01-01", rule => rule.dispute = :pause)
    .occupied("Keza", "A", "1965-01-01", "1969-12-31")
    .disputed("Gatete", "A", "1970-01-01", "1995-12-31")
  expect needed(case).enough_from == day("1970-01-01")
}

test "a gap's last day can be enough" {
  case = draft().sold("Gatete", "Keza", "A", "1965-01-01").occupied("Keza", "A", "1991-01-02")
  expect needed(case).enough_from == day("1991-01-01")
}

test "it's enough to meet a short period before the law lengthened it" {
  case = draft()
    .amended("1990-01-01", rule => rule.required_years = 10)
    .amended("2010-01-01", rule => rule.required_years = 30)
    .sold("Gatete", "Keza", "A", "1965-01-01")
  expect needed(case).enough_from == day("2000-01-01")
}

// The 106 years from 1904 have 27 leap days, and those from March 2096 have 24.
test "the rest of a gap can be enough, though leap days leave the whole of it short" {
  var case = draft()
    .heard_on("2202-03-01")
    .sold("Gatete", "Keza", "A", "1903-12-01")
    .occupied("Keza", "A", "1904-01-01", "1904-01-01")
    .away("Keza", "A", :forced, "1904-01-02", "2096-02-29")
    .occupied("Keza", "A", "2096-03-03", "2202-03-01")
  case.file.rules[0].from = day("1900-01-01")
  case.file.rules[0].required_years = 106
  expect needed(case).gaps.size == 2
  expect needed(case).enough_from == day("2096-03-02")
}

test "a gap can run from the calendar's first day to its last" {
  var case = draft().heard_on("9999-12-31").sold("Gatete", "Keza", "A", "0000-01-01")
  case.file.rules[0].from = day("0000-01-01")
  expect needed(case).enough_from == day("9970-01-01")
}
