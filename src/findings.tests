// What findings do to a whole report.
import ./helpers { Draft, day, draft }
import ./possession { PartReport, assess }
import ./wording { word_report }

fn hearing() -> Draft {
  var case = draft().heard_on("2024-12-31")
  case.file.plots = ["a", "b"]
  case.file.rules[0].id = "R"
  case
}

fn worded(case: Draft) -> Text { word_report(assess(case.file)) }

// Returns the report on Keza's claim to plot a.
fn heard(case: Draft) -> PartReport { assess(case.claimed("Keza", "a").file).claims[0].parts[0] }

test "an appeal brings a dispute back, and a second appeal sets a deed aside again" {
  case = hearing()
    .claimed("Keza", "a")
    .claimed("Keza", "b")
    .occupied("Keza", "a", "1970-01-01", "2024-12-31")
    .occupied("Mugabo", "b", "1970-01-01", "2009-12-31")
    .occupied("Keza", "b", "2010-01-01", "2024-12-31")
    .sold("Mugabo", "Keza", "b", "2010-01-01")
    .disputed("Gatete", "a", "2020-01-01", "2020-01-10")
    .set_aside("D1", date: "2020-01-10")
    .set_aside("F1", date: "2021-03-01", officer: "Habimana")
    .set_aside("S1", date: "2020-01-10")
    .set_aside("F3", date: "2021-03-01", officer: "Habimana")
    .set_aside("F4", date: "2022-05-01", officer: "Ingabire")
  expect worded(case) == """
    2 claims as of 2024-12-31, for an officer's review

    Claim C1 by Keza to plot a: SHORT
      Part 1 of 1: a
        The period is not met.
        If occupation goes on unbroken, it will be met on 2050-01-10.
        An earlier count had met the period on 1999-12-31, before a restart or a gap.
        Days counted: 1,817
        Findings:
          2020-01-10  Uwera set aside D1 [F1], overturned
          2021-03-01  Habimana set aside F1 [F2]
        History:
          Under R, which requires 30 years:
            1970-01-01 to 2019-12-31 18,262 d  counts   occupied by Keza [T1]
            2020-01-01 to 2020-01-10     10 d  restart  occupied by Keza [T1]; disputed by Gatete [D1]
            2020-01-11 to 2024-12-31  1,817 d  counts   occupied by Keza [T1]

    Claim C2 by Keza to plot b: NEEDS EVIDENCE
      Part 1 of 1: b
        The period could be met on 1999-12-31, given evidence for:
          1970-01-01 to 2009-12-31  a recorded transfer from the other occupant
        Evidence from 1995-01-01 onward would be enough.
        Days counted: 5,479
        Findings:
          2020-01-10  Uwera set aside S1 [F3]
          2021-03-01  Habimana set aside F3 [F4], overturned
          2022-05-01  Ingabire set aside F4 [F5]
        History:
          Under R, which requires 30 years:
            1970-01-01 to 2009-12-31 14,610 d  gap      occupied by Mugabo, with no transfer to the claimant [T2]
            2010-01-01 to 2024-12-31  5,479 d  counts   occupied by Keza [T3]

    """
}

test "a finding's date doesn't limit which days it affects" {
  settled = hearing().occupied("Keza", "a", "1970-01-01", "2024-12-31")
  date = each("1980-01-01", "2030-01-01")
  part = heard(
    each(
      settled.disputed("Gatete", "a", "1980-01-01", none).set_aside("D1", date: date),
      settled.away("Keza", "a", :voluntary, "1980-01-01", none).set_aside("A1", date: date),
      settled.sold("Keza", "Gatete", "a", "1980-01-01").set_aside("S1", date: date),
    )
  )
  expect part.met_on() == day("1999-12-31")
  expect PartReport { ..part, findings: [] } == heard(settled)
}

test "a dismissed dispute and a squatter's testimony are set aside" {
  case = hearing()
    .claimed("Keza", "a")
    .occupied("Keza", "a", "1970-01-01", "2024-12-31")
    .occupied("Gatete", "a", "1994-09-01", "1996-11-30")
    .away("Keza", "a", :forced, "1994-04-07", "1996-11-30")
    .disputed("Gatete", "a", "2020-01-01", "2020-01-10")
    .set_aside("T2")
    .set_aside("D1", date: "2020-01-10")
  expect worded(case) == """
    1 claim as of 2024-12-31, for an officer's review

    Claim C1 by Keza to plot a: MET on 2002-08-26
      Part 1 of 1: a
        The period was met on 2002-08-26, counting from 1970-01-01.
        Days counted: 19,120
        Findings:
          2020-01-10  Uwera set aside D1 [F2]
          2025-06-01  Uwera set aside T2, 1994-09-01 to 1996-11-30 [F1]
        History:
          Under R, which requires 30 years:
            1970-01-01 to 1994-04-06  8,862 d  counts   occupied by Keza [T1]
            1994-04-07 to 1996-11-30    969 d  pause    Keza forced away [A1]
            1996-12-01 to 2024-12-31 10,258 d  counts   occupied by Keza [T1]

    """
}

test "some days of a testimony are set aside, and its pieces get one caution" {
  case = hearing()
    .claimed("Keza", "a")
    .occupied("Keza", "a", "1970-01-01", "2024-12-31", witness: "Keza")
    .set_aside("T1", to: "1974-12-31")
    .set_aside("T1", "2000-01-01", "2000-12-31")
  expect worded(case) == """
    1 claim as of 2024-12-31, for an officer's review

    Claim C1 by Keza to plot a: NEEDS EVIDENCE
      Part 1 of 1: a
        Caution: some counted days rest only on Keza's own word [T1].
        The period could be met on 2004-12-31, given evidence for:
          2000-01-01 to 2000-12-31  testimony of occupation, or a record of absence
        Days counted: 17,897
        Findings:
          2025-06-01  Uwera set aside T1, 1970-01-01 to 1974-12-31 [F1]
          2025-06-01  Uwera set aside T1, 2000-01-01 to 2000-12-31 [F2]
        History:
          Under R, which requires 30 years:
            1975-01-01 to 1999-12-31  9,131 d  counts   occupied by Keza [T1]
            2000-01-01 to 2000-12-31    366 d  gap      no testimony
            2001-01-01 to 2024-12-31  8,766 d  counts   occupied by Keza [T1]

    """
}

fn conflicts(case: Draft) -> List<Text> {
  heard(case).conflicts.map(each => "{each.record} {each.person}")
}

test "each piece is judged for a conflict by itself, and a conflict is listed once" {
  case = hearing().occupied("Keza", "a", "1980-01-01").occupied("Gatete", "a", "1970-01-01")
  expect conflicts(case.set_aside("T2", from: "1980-01-01")).is_empty()
  expect conflicts(case.set_aside("T2", from: "1980-01-02")) == ["T2 Gatete"]
  expect conflicts(case.set_aside("T2", "1990-01-01", "1990-01-01")) == ["T2 Gatete"]
}

test "a caution takes its place by the first piece that gets it" {
  case = hearing()
    .occupied("Keza", "a", "1970-01-01", witness: "Keza")
    .occupied("Keza", "a", "1980-01-01", "1989-12-31", witness: "Keza")
    .set_aside("T1", "1980-01-01", "1989-12-31")
  expect heard(case).cautions.map(each => each.record) == ["T1", "T2"]
  backed_up = case.occupied("Keza", "a", "1970-01-01", "1979-12-31")
  expect heard(backed_up).cautions.map(each => each.record) == ["T2", "T1"]
}

test "a piece that begins after as_of adds no day, but can be flagged" {
  holder = each("Keza", "Gatete")
  case =
    hearing().occupied(holder, "a", "1970-01-01", "2025-03-01").set_aside("T1", to: "2025-01-31")
  expect heard(case).counted_days == 0
  expect conflicts(case).is_empty() == (holder == "Keza")
}

test "a finding can cover the calendar's first day or its last" {
  var case = hearing()
    .occupied("Keza", "a", "0000-01-01", "9999-12-31")
    .set_aside("T1", to: "2023-12-31")
    .set_aside("T1", from: "2024-12-31")
  case.file.rules[0].from = day("0000-01-01")
  expect heard(case).counted_days == 365
}
