// What findings do to a whole report.
import ./helpers { Draft, day, draft }
import ./possession { PartReport, assess }
import ./wording { word_report }

fn hearing() -> Draft {
  var case = draft().heard_on("2024-12-31")
  case.file.plots = ["a", "b"]
  case.file.rules[0].id = "R"
  case
}

fn worded(case: Draft) -> Text { word_report(assess(case.file)) }

// Returns the report on Keza's claim to plot a.
fn heard(case: Draft) -> PartReport { assess(case.claimed("Keza", "a").file).claims[0].parts[0] }

test "an appeal brings a dispute back, and a second appeal sets a deed aside again" {
  case = hearing()
    .claimed("Keza", "a")
    .claimed("Keza", "b")
    .occupied("Keza", "a", "1970-01-01", "2024-12-31")
    .occupied("Mugabo", "b", "1970-01-01", "2009-12-31")
    .occupied("Keza", "b", "2010-01-01", "2024-12-31")
    .sold("Mugabo", "Keza", "b", "2010-01-01")
    .disputed("Gatete", "a", "2020-01-01", "2020-01-10")
    .set_aside("D1", date: "2020-01-10")
    .set_aside("F1", date: "2021-03-01", officer: "Habimana")
    .set_aside("S1", date: "2020-01-10")
    .set_aside("F3", date: "2021-03-01", officer: "Habimana")
    .set_aside("F4", date: "2022-05-01", officer: "Ingabire")
  expect worded(case) == """
    2 claims as of 2024-12-31, for an officer's review

    Claim C1 by Keza to plot a: SHORT
      Part 1 of 1: a
        The period is not met.
        If occupation goes on unbroken, it will be met on 2050-01-10.
        An earlier count had met the period on 1999-12-31, before a restart or a gap.
        Days counted: 1,817
        Findings:
          2020-01-10  Uwera set aside D1 [F1], overturned
          2021-03-01  Habimana set aside F1 [F2]
        History:
          Under R, which requires 30 years:
            1970-01-01 to 2019-12-31 18,262 d  counts   occupied by Keza [T1]
            2020-01-01 to 2020-01-10     10 d  restart  occupied by Keza [T1]; disputed by Gatete [D1]
            2020-01-11 to 2024-12-31  1,817 d  counts   occupied by Keza [T1]

    Claim C2 by Keza to plot b: NEEDS EVIDENCE
      Part 1 of 1: b
        The period could be met on 1999-12-31, given evidence for:
          1970-01-01 to 2009-12-31  a recorded transfer from the other occupant
        Evidence from 1995-01-01 onward would be enough.
        Days counted: 5,479
        Findings:
          2020-01-10  Uwera set aside S1 [F3]
          2021-03-01  Habimana set aside F3 [F4], overturned
          2022-05-01  Ingabire set aside F4 [F5]
        History:
          Under R, which requires 30 years:
            1970-01-01 to 2009-12-31 14,610 d  gap      occupied by Mugabo, with no transfer to the claimant [T2]
            2010-01-01 to 2024-12-31  5,479 d  counts   occupied by Keza [T3]

    """
}

test "a finding's date doesn't limit which days it affects" {
  settled = hearing().occupied("Keza", "a", "1970-01-01", "2024-12-31")
  date = each("1980-01-01", "2030-01-01")
  part = heard(
    each(
      settled.disputed("Gatete", "a", "1980-01-01", none).set_aside("D1", date: date),
      settled.away("Keza", "a", :voluntary, "1980-01-01", none).set_aside("A1", date: date),
      settled.sold("Keza", "Gatete", "a", "1980-01-01").set_aside("S1", date: date),
    )
  )
  expect part.met_on() == day("1999-12-31")
  expect PartReport { ..part, findings: [] } == heard(settled)
}
