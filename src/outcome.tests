import ./calendar { Span }
import ./helpers { Draft, day, draft, span }
import ./timeline { lay_out, lay_out_forecast }

fn reckoning(case: Draft) -> Reckoning {
  (dossier, chain) = case.traced_to_keza()
  reckon(
    lay_out(dossier, chain, case.file.rules, case.file.as_of),
    () => lay_out_forecast(dossier, chain, case.file.rules, case.file.as_of),
  )
}

fn met(since: Str, on: Str) -> Outcome { :met(Met { on: day(on), since: day(since) }) }

fn gaps(case: Draft) -> List<Span> {
  :needs_evidence(needed) = reckoning(case).outcome else return []
  needed.gaps.map(gap => gap.span)
}

test "a predecessor's time completes the period, but only with the transfer" {
  case =
    draft().occupied("Mugabo", "A", "1980-01-01", "1999-12-31").occupied("Keza", "A", "2000-01-01")
  expect reckoning(case.sold("Mugabo", "Keza", "A", "2000-01-01")).outcome
    == met("1980-01-01", "2009-12-31")
  expect gaps(case) == [span("1980-01-01", "1999-12-31")]
  expect reckoning(case).counted_days == span("2000-01-01", "2020-12-31").days()
}

test "one day with no testimony needs evidence, though it clears nothing" {
  case =
    draft().occupied("Keza", "A", "1980-01-01", "1999-12-31").occupied("Keza", "A", "2000-01-02")
  expect gaps(case) == [span("2000-01-01", "2000-01-01")]
  expect reckoning(case).outcome is :needs_evidence(needed)
    and needed.could_be_met_on == day("2009-12-31")
  expect reckoning(case).counted_days == span("1980-01-01", "2020-12-31").days() - 1
}

test "evidence is asked for only where it's needed" {
  early = draft().occupied("Keza", "A", "1960-01-01", "1969-12-31")
  expect reckoning(early.occupied("Keza", "A", "1980-01-01")).outcome
    == met("1980-01-01", "2009-12-31")
  expect gaps(
    early.occupied("Keza", "A", "1980-01-01", "1999-12-31").occupied("Keza", "A", "2001-01-01")
  ) == [span("2000-01-01", "2000-12-31")]
}

test "a part isn't short if a transfer from whoever stood in for its holder would meet the period" {
  case = draft()
    .occupied("Keza", "A", "1985-01-01")
    .away("Keza", "A", :forced, "1994-01-01", "2000-12-31")
    .occupied("Gatete", "A", "1994-01-01", "2000-12-31")
  expect reckoning(case.sold("Gatete", "Keza", "A", "2001-01-01")).outcome
    == met("1985-01-01", "2014-12-31")
  expect gaps(case) == [span("1994-01-01", "2000-12-31")]
  expect reckoning(case).outcome is :needs_evidence(needed)
    and needed.could_be_met_on == day("2014-12-31")
}

test "testimony that stops before as_of leaves a gap, and the earlier date is kept" {
  case = draft().occupied("Keza", "A", "1960-01-01", "2009-12-31")
  expect gaps(case) == [span("2010-01-01", "2020-12-31")]
  expect reckoning(case).met_earlier_on == day("1989-12-31")
}

test "a short part says when it's on course to be met, under any rule that's coming" {
  case = draft().occupied("Keza", "A", "2000-01-01")
  expect reckoning(case).outcome
    == :short(Short { on_course_for: day("2029-12-31"), evidence_before: day("2000-01-01") })
  expect reckoning(case.amended("2024-01-01", rule => rule.required_years = 10)).outcome
      is :short(short)
    and short.on_course_for == day("2024-01-01")
  expect reckoning(case.amended("2024-01-01", rule => rule.required_years = 9999)).outcome
      is :short(short)
    and short.on_course_for is none
}

test "that date allows for a dispute or an absence that's on file for days after as_of" {
  case = draft().occupied("Keza", "A", "1992-01-01")
  (interrupted, expected) = each(
    (case.disputed("Gatete", "A", "2020-01-01", "2022-12-31"), "2052-12-31"),
    (case.away("Keza", "A", :voluntary, "2020-06-01", "2022-12-31"), "2052-12-31"),
    (case.away("Keza", "A", :forced, "2020-12-31", "2021-01-09"), "2022-01-10"),
  )
  expect reckoning(interrupted).outcome is :short(short) and short.on_course_for == day(expected)
}

test "no date is promised while a dispute or an absence has no end" {
  case = draft().occupied("Keza", "A", "1992-01-01")
  interrupted = each(
    case.disputed("Gatete", "A", "2020-01-01", none),
    case.away("Keza", "A", :forced, "2020-01-01", none),
  )
  expect reckoning(interrupted).outcome is :short(short) and short.on_course_for is none
}

test "but there is a date if a caretaker's testimony on file completes the period" {
  case = draft()
    .occupied("Keza", "A", "1992-01-01", "2019-12-31")
    .away("Keza", "A", :forced, "2020-01-01", none)
    .occupied("Gatete", "A", "2020-01-01", "2021-12-31")
    .permitted("T2", "Keza")
  expect reckoning(case).outcome is :short(short) and short.on_course_for == day("2021-12-31")
}

test "no evidence from before a restart can help" {
  case =
    draft().occupied("Keza", "A", "1960-01-01").disputed("Gatete", "A", "2000-01-01", "2000-12-31")
  expect reckoning(case) == Reckoning {
    outcome: :short(Short { on_course_for: day("2030-12-31"), evidence_before: none }),
    counted_days: span("2001-01-01", "2020-12-31").days(),
    met_earlier_on: day("1989-12-31"),
  }
}

test "a case can be heard on the calendar's last day" {
  var case = draft().occupied("Keza", "A", "9990-01-01", "9999-12-31")
  case.file.as_of = day("9999-12-31")
  expect reckoning(case).outcome is :short(short) and short.on_course_for is none
}
