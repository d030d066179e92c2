// What findings do to a whole report.
import json
import ./helpers { Draft, day, draft, worded }
import ./possession { PartReport, assess }
import ./records { AbsenceKind }

// Returns the report on Keza's claim to plot A.
fn heard(case: Draft) -> PartReport { assess(case.claimed("Keza", "A").file).claims[0].parts[0] }

test "an appeal brings a dispute back, and a second appeal sets a deed aside again" {
  case = draft()
    .heard_on("2024-12-31")
    .claimed("Keza", "A")
    .claimed("Keza", "B")
    .occupied("Keza", "A", "1970-01-01", "2024-12-31")
    .occupied("Mugabo", "B", "1970-01-01", "2009-12-31")
    .occupied("Keza", "B", "2010-01-01", "2024-12-31")
    .sold("Mugabo", "Keza", "B", "2010-01-01")
    .disputed("Gatete", "A", "2020-01-01", "2020-01-10")
    .set_aside("D1", date: "2020-01-10")
    .set_aside("F1", date: "2021-03-01", officer: "Habimana")
    .set_aside("S1", date: "2020-01-10")
    .set_aside("F3", date: "2021-03-01", officer: "Habimana")
    .set_aside("F4", date: "2022-05-01", officer: "Ingabire")
  expect worded(case) == """
    2 claims as of 2024-12-31, for an officer's review

    Claim C1 by Keza to plot A: SHORT
      Part 1 of 1: A
        The period is not met.
        If occupation goes on unbroken, it will be met on 2050-01-10.
        An earlier count had met the period on 1999-12-31, before a restart or a gap.
        Days counted: 1,817
        Findings:
          2020-01-10  Uwera set aside D1 [F1], overturned
          2021-03-01  Habimana set aside F1 [F2]
        History:
          Under R1, which requires 30 years:
            1970-01-01 to 2019-12-31 18,262 d  counts   occupied by Keza [T1]
            2020-01-01 to 2020-01-10     10 d  restart  occupied by Keza [T1]; disputed by Gatete [D1]
            2020-01-11 to 2024-12-31  1,817 d  counts   occupied by Keza [T1]

    Claim C2 by Keza to plot B: NEEDS EVIDENCE
      Part 1 of 1: B
        The period could be met on 1999-12-31, given evidence for:
          1970-01-01 to 2009-12-31  a recorded transfer from the other occupant
        Evidence from 1995-01-01 onward would be enough.
        Days counted: 5,479
        Findings:
          2020-01-10  Uwera set aside S1 [F3]
          2021-03-01  Habimana set aside F3 [F4], overturned
          2022-05-01  Ingabire set aside F4 [F5]
        History:
          Under R1, which requires 30 years:
            1970-01-01 to 2009-12-31 14,610 d  gap      occupied by Mugabo, with no transfer to the claimant [T2]
            2010-01-01 to 2024-12-31  5,479 d  counts   occupied by Keza [T3]

    """
}

test "a finding's date doesn't limit which days it affects" {
  settled = draft().heard_on("2024-12-31").occupied("Keza", "A", "1970-01-01", "2024-12-31")
  date = each("1980-01-01", "2030-01-01")
  part = heard(
    each(
      settled.disputed("Gatete", "A", "1980-01-01", none).set_aside("D1", date: date),
      settled.away("Keza", "A", :voluntary, "1980-01-01", none).set_aside("A1", date: date),
      settled.sold("Keza", "Gatete", "A", "1980-01-01").set_aside("S1", date: date),
    )
  )
  expect part.met_on() == day("1999-12-31")
  expect PartReport { ..part, findings: [] } == heard(settled)
}

test "a dismissed dispute and a squatter's testimony are set aside" {
  case = draft()
    .heard_on("2024-12-31")
    .claimed("Keza", "A")
    .occupied("Keza", "A", "1970-01-01", "2024-12-31")
    .occupied("Gatete", "A", "1994-09-01", "1996-11-30")
    .away("Keza", "A", :forced, "1994-04-07", "1996-11-30")
    .disputed("Gatete", "A", "2020-01-01", "2020-01-10")
    .set_aside("T2")
    .set_aside("D1", date: "2020-01-10")
  expect worded(case) == """
    1 claim as of 2024-12-31, for an officer's review

    Claim C1 by Keza to plot A: MET on 2002-08-26
      Part 1 of 1: A
        The period was met on 2002-08-26, counting from 1970-01-01.
        Days counted: 19,120
        Findings:
          2020-01-10  Uwera set aside D1 [F2]
          2025-06-01  Uwera set aside T2, 1994-09-01 to 1996-11-30 [F1]
        History:
          Under R1, which requires 30 years:
            1970-01-01 to 1994-04-06  8,862 d  counts   occupied by Keza [T1]
            1994-04-07 to 1996-11-30    969 d  pause    Keza forced away [A1]
            1996-12-01 to 2024-12-31 10,258 d  counts   occupied by Keza [T1]

    """
}

test "some days of a testimony are set aside, and its pieces get one caution" {
  case = draft()
    .heard_on("2024-12-31")
    .claimed("Keza", "A")
    .occupied("Keza", "A", "1970-01-01", "2024-12-31", witness: "Keza")
    .set_aside("T1", to: "1974-12-31")
    .set_aside("T1", "2000-01-01", "2000-12-31")
  expect worded(case) == """
    1 claim as of 2024-12-31, for an officer's review

    Claim C1 by Keza to plot A: NEEDS EVIDENCE
      Part 1 of 1: A
        Caution: some counted days rest only on Keza's own word [T1].
        The period could be met on 2004-12-31, given evidence for:
          2000-01-01 to 2000-12-31  testimony of occupation, or a record of absence
        Days counted: 17,897
        Findings:
          2025-06-01  Uwera set aside T1, 1970-01-01 to 1974-12-31 [F1]
          2025-06-01  Uwera set aside T1, 2000-01-01 to 2000-12-31 [F2]
        History:
          Under R1, which requires 30 years:
            1975-01-01 to 1999-12-31  9,131 d  counts   occupied by Keza [T1]
            2000-01-01 to 2000-12-31    366 d  gap      no testimony
            2001-01-01 to 2024-12-31  8,766 d  counts   occupied by Keza [T1]

    """
}

fn conflicts(case: Draft) -> List<Text> {
  heard(case).conflicts.map(each => "{each.record} {each.person}")
}

test "each piece is judged for a conflict by itself, and a conflict is listed once" {
  case = draft()
    .heard_on("2024-12-31")
    .occupied("Keza", "A", "1980-01-01")
    .occupied("Gatete", "A", "1970-01-01")
  expect conflicts(case.set_aside("T2", from: "1980-01-01")).is_empty()
  expect conflicts(case.set_aside("T2", from: "1980-01-02")) == ["T2 Gatete"]
  expect conflicts(case.set_aside("T2", "1990-01-01", "1990-01-01")) == ["T2 Gatete"]
}

test "a caution takes its place by the first piece that gets it" {
  case = draft()
    .heard_on("2024-12-31")
    .occupied("Keza", "A", "1970-01-01", witness: "Keza")
    .occupied("Keza", "A", "1980-01-01", "1989-12-31", witness: "Keza")
    .set_aside("T1", "1980-01-01", "1989-12-31")
  expect heard(case).cautions.map(each => each.record) == ["T1", "T2"]
  backed_up = case.occupied("Keza", "A", "1970-01-01", "1979-12-31")
  expect heard(backed_up).cautions.map(each => each.record) == ["T2", "T1"]
}

test "a piece that begins after as_of adds no day, but can be flagged" {
  holder = each("Keza", "Gatete")
  case = draft()
    .heard_on("2024-12-31")
    .occupied(holder, "A", "1970-01-01", "2025-03-01")
    .set_aside("T1", to: "2025-01-31")
  expect heard(case).counted_days == 0
  expect conflicts(case).is_empty() == (holder == "Keza")
}

test "a finding can cover the calendar's first day or its last" {
  var case = draft()
    .heard_on("2024-12-31")
    .occupied("Keza", "A", "0000-01-01", "9999-12-31")
    .set_aside("T1", to: "2023-12-31")
    .set_aside("T1", from: "2024-12-31")
  case.file.rules[0].from = day("0000-01-01")
  expect heard(case).counted_days == 365
}

test "an absent owner's count goes on while her caretaker is there, and he gains nothing" {
  case = draft()
    .heard_on("2024-12-31")
    .claimed("Keza", "A")
    .claimed("Gatete", "B")
    .occupied("Keza", "A", "1980-01-01", "1999-12-31")
    .occupied("Gatete", "A", "2000-01-01", "2024-12-31")
    .occupied("Gatete", "B", "1980-01-01", "2024-12-31")
    .away("Keza", "A", :voluntary, "2000-01-01", none)
    .away("Gatete", "A", :voluntary, "2005-01-01", "2005-03-31")
    .permitted("T2", "Keza")
    .permitted("T3", "Mugabo")
  expect worded(case) == """
    2 claims as of 2024-12-31, for an officer's review

    Claim C1 by Keza to plot A: MET on 2010-03-31
      Part 1 of 1: A
        The period was met on 2010-03-31, counting from 1980-01-01.
        Days counted: 16,347
        Findings:
          2025-06-01  Uwera found T2 to be by Keza's permission, 2000-01-01 to 2024-12-31 [F1]
        History:
          Under R1, which requires 30 years:
            1980-01-01 to 1999-12-31  7,305 d  counts   occupied by Keza [T1]
            2000-01-01 to 2004-12-31  1,827 d  counts   occupied by Keza [T2]
            2005-01-01 to 2005-03-31     90 d  pause    Keza away [A1]; caretaker Gatete away [A2]
            2005-04-01 to 2024-12-31  7,215 d  counts   occupied by Keza [T2]

    Claim C2 by Gatete to plot B: CONFLICT
      Part 1 of 1: B
        Conflict: there is testimony that Mugabo occupied it [T3].
        The period could be met on 2009-12-31, given evidence for:
          1980-01-01 to 2024-12-31  a recorded transfer from the other occupant
        Evidence from 1995-01-01 onward would be enough.
        Days counted: 0
        Findings:
          2025-06-01  Uwera found T3 to be by Mugabo's permission, 1980-01-01 to 2024-12-31 [F2]
        History:
          Under R1, which requires 30 years:
            1980-01-01 to 2024-12-31 16,437 d  gap      occupied by Mugabo, with no transfer to the claimant [T3]

    """
}

test "a permission on a merged plot lends nothing to a part before the merger" {
  case = draft()
    .heard_on("2024-12-31")
    .claimed("Keza", "M")
    .merged("A", "B", "M", "2010-01-01")
    .occupied("Keza", "A", "1980-01-01", "2009-12-31")
    .occupied("Gatete", "M", "1980-01-01", "2024-12-31")
    .permitted("T2", "Keza")
  expect worded(case) == """
    1 claim as of 2024-12-31, for an officer's review

    Claim C1 by Keza to plot M: NEEDS EVIDENCE
      Part 1 of 2: A > M
        The period was met on 2009-12-31, counting from 1980-01-01.
        Days counted: 16,437
        Findings:
          2025-06-01  Uwera found T2 to be by Keza's permission, 1980-01-01 to 2024-12-31 [F1]
        History:
          Under R1, which requires 30 years:
            1980-01-01 to 2009-12-31 10,958 d  counts   occupied by Keza [T1]
            2010-01-01 to 2024-12-31  5,479 d  counts   occupied by Keza [T2]
      Part 2 of 2: B > M
        The period could be met on 2009-12-31, given evidence for:
          1980-01-01 to 2009-12-31  testimony or a record of absence for this part by itself, before the merger
        Evidence from 1995-01-01 onward would be enough.
        Days counted: 5,479
        Findings:
          2025-06-01  Uwera found T2 to be by Keza's permission, 1980-01-01 to 2024-12-31 [F1]
        History:
          Under R1, which requires 30 years:
            1980-01-01 to 2009-12-31 10,958 d  gap      Keza is placed only on the plot that was merged later [T2]
            2010-01-01 to 2024-12-31  5,479 d  counts   occupied by Keza [T2]

    """
}

test "a giver who stays on by permission is no conflict, and JSON lists the findings" {
  case = draft()
    .heard_on("2024-12-31")
    .claimed("Keza", "A")
    .occupied("Mugabo", "A", "1980-01-01", "2005-12-31")
    .occupied("Keza", "A", "2006-01-01", "2024-12-31")
    .transferred(:gift, "Mugabo", "Keza", "A", "2000-01-01")
    .permitted("T1", "Keza", from: "2000-01-02")
    .set_aside("S1", date: "2020-01-10")
    .set_aside("F2", date: "2021-03-01", officer: "Habimana")
  expect json.encode(assess(case.file))
    == `{"as_of":"2024-12-31","claims":[{"id":"C1","claimant":"Keza","plot":"A",`
      + `"verdict":{"met":"2009-12-31"},"parts":[{"route":["A"],`
      + `"outcome":{"met":{"on":"2009-12-31","since":"1980-01-01"}},"counted_days":16437,`
      + `"conflicts":[],"cautions":[],`
      + `"transfers":[{"id":"S1","date":"2000-01-01","kind":"gift","plot":"A","from":"Mugabo",`
      + `"to":"Keza"}],`
      + `"findings":[{"id":"F2","date":"2020-01-10","officer":"Uwera","kind":"set_aside",`
      + `"record":"S1","stands":false},`
      + `{"id":"F3","date":"2021-03-01","officer":"Habimana","kind":"set_aside","record":"F2",`
      + `"stands":true},`
      + `{"id":"F1","date":"2025-06-01","officer":"Uwera","kind":"permission","record":"T1",`
      + `"granted_by":"Keza","from":"2000-01-02","to":"2005-12-31","stands":true}],`
      + `"history":[{"span":{"from":"1980-01-01","to":"2000-01-01"},"rule":"R1",`
      + `"required_years":30,"effect":"counts","reasons":[{"kind":"occupation","record":"T1",`
      + `"person":"Mugabo"}]},`
      + `{"span":{"from":"2000-01-02","to":"2005-12-31"},"rule":"R1","required_years":30,`
      + `"effect":"counts","reasons":[{"kind":"occupation","record":"T1","person":"Keza"}]},`
      + `{"span":{"from":"2006-01-01","to":"2024-12-31"},"rule":"R1","required_years":30,`
      + `"effect":"counts","reasons":[{"kind":"occupation","record":"T2","person":"Keza"}]}]}]}]}`
}

test "days by permission reach the occupant only by transfers, and only up to the grantor's" {
  case = draft()
    .heard_on("2024-12-31")
    .occupied("Keza", "A", "2024-01-01", "2024-12-31")
    .permitted("T1", "Mugabo")
  expect heard(case).counted_days == 0
  expect heard(case.occupied("Keza", "A", "2024-01-01", "2024-12-31")).counted_days == 0
  sold = case.sold("Mugabo", "Uwase", "A", "2024-01-31")
  expect heard(sold).counted_days == 0
  expect heard(sold.sold("Uwase", "Keza", "A", "2024-06-01")).counted_days == 31
}

test "the grantor's absence doesn't hand those days to the occupant" {
  case = draft()
    .heard_on("2024-12-31")
    .occupied("Keza", "A", "1980-01-01")
    .occupied("Keza", "A", "1980-01-01")
    .away("Mugabo", "A", :voluntary, "1980-01-01", none)
    .permitted("T1", "Mugabo")
  expect heard(case).counted_days == 0
  expect conflicts(case) == ["T1 Mugabo"]
}

test "a caretaker's absence leaves a gap, and is flagged if it was forced" {
  kind = each(AbsenceKind.all)
  case = draft()
    .heard_on("2024-12-31")
    .occupied("Gatete", "A", "1980-01-01", "2024-12-31")
    .away("Gatete", "A", kind, "2005-01-01", "2005-03-31")
    .permitted("T1", "Keza")
  expect heard(case).history.map(each => each.doubt) == [none, :caretaker_away, none]
  expect conflicts(case).join("") == if kind == :forced { "A1 Gatete" } else { "" }
}

test "one testimony is a conflict once for each person whom its pieces name" {
  case = draft()
    .heard_on("2024-12-31")
    .occupied("Gatete", "A", "1980-01-01")
    .permitted("T1", "Mugabo", "2000-01-01", "2000-12-31")
    .permitted("T1", "Mugabo", to: "1989-12-31")
  expect conflicts(case) == ["T1 Mugabo", "T1 Gatete"]
}

// Gatete is there by Keza's permission, and is away for a week.
fn kept_by_gatete() -> Draft {
  draft()
    .heard_on("2025-12-31")
    .claimed("Keza", "A")
    .occupied("Gatete", "A", "1980-01-01", "2025-12-31")
    .away("Gatete", "A", :voluntary, "2005-08-01", "2005-08-07")
    .permitted("T1", "Keza", date: "2025-12-31")
}

test "a caretaker's absence is cited in the gap or the restart that it brings" {
  var case = kept_by_gatete()
    .claimed("Keza", "B")
    .occupied("Gatete", "B", "1980-01-01", "2025-12-31")
    .away("Gatete", "B", :voluntary, "2005-08-01", "2005-08-07")
    .away("Keza", "B", :voluntary, "1980-01-01", none)
    .permitted("T2", "Keza", date: "2025-12-31")
  case.file.rules[0].voluntary_absence = :restart
  expect worded(case) == """
    2 claims as of 2025-12-31, for an officer's review

    Claim C1 by Keza to plot A: NEEDS EVIDENCE
      Part 1 of 1: A
        The period could be met on 2009-12-31, given evidence for:
          2005-08-01 to 2005-08-07  whether the grantor was there or away
        Days counted: 16,795
        Findings:
          2025-12-31  Uwera found T1 to be by Keza's permission, 1980-01-01 to 2025-12-31 [F1]
        History:
          Under R1, which requires 30 years:
            1980-01-01 to 2005-07-31  9,344 d  counts   occupied by Keza [T1]
            2005-08-01 to 2005-08-07      7 d  gap      caretaker Gatete away [A1]
            2005-08-08 to 2025-12-31  7,451 d  counts   occupied by Keza [T1]

    Claim C2 by Keza to plot B: SHORT
      Part 1 of 1: B
        The period is not met.
        Days counted: 7,451
        Findings:
          2025-12-31  Uwera found T2 to be by Keza's permission, 1980-01-01 to 2025-12-31 [F2]
        History:
          Under R1, which requires 30 years:
            1980-01-01 to 2005-07-31  9,344 d  counts   occupied by Keza [T2]
            2005-08-01 to 2005-08-07      7 d  restart  Keza away [A3]; caretaker Gatete away [A2]
            2005-08-08 to 2025-12-31  7,451 d  counts   occupied by Keza [T2]

    """
}

test "in JSON, that gap has a doubt of its own, and that absence a kind of its own" {
  expect json.encode(assess(kept_by_gatete().file))
    == `{"as_of":"2025-12-31","claims":[{"id":"C1","claimant":"Keza","plot":"A",`
      + `"verdict":"needs_evidence","parts":[{"route":["A"],`
      + `"outcome":{"needs_evidence":{"gaps":[{"span":{"from":"2005-08-01","to":"2005-08-07"},`
      + `"rule":"R1","required_years":30,"effect":"counts","doubt":"caretaker_away",`
      + `"reasons":[{"kind":"caretaker_absence","record":"A1","person":"Gatete"}]}],`
      + `"could_be_met_on":"2009-12-31","enough_from":"2005-08-01"}},"counted_days":16795,`
      + `"conflicts":[],"cautions":[],"transfers":[],"findings":[{"id":"F1","date":"2025-12-31",`
      + `"officer":"Uwera","kind":"permission","record":"T1","granted_by":"Keza",`
      + `"from":"1980-01-01","to":"2025-12-31","stands":true}],`
      + `"history":[{"span":{"from":"1980-01-01","to":"2005-07-31"},"rule":"R1",`
      + `"required_years":30,"effect":"counts","reasons":[{"kind":"occupation","record":"T1",`
      + `"person":"Keza"}]},{"span":{"from":"2005-08-01","to":"2005-08-07"},"rule":"R1",`
      + `"required_years":30,"effect":"counts","doubt":"caretaker_away",`
      + `"reasons":[{"kind":"caretaker_absence","record":"A1","person":"Gatete"}]},`
      + `{"span":{"from":"2005-08-08","to":"2025-12-31"},"rule":"R1","required_years":30,`
      + `"effect":"counts","reasons":[{"kind":"occupation","record":"T1","person":"Keza"}]}]}]}]}`
}

test "it comes last and once, and only where nobody in the chain is there" {
  var kept = kept_by_gatete()
  kept.file.rules[0].dispute = :pause
  (from, to) = ("2005-08-01", "2005-08-07")
  (case, line) = each(
    (kept.occupied("Keza", "A", from, to), "counts   occupied by Keza [T2]"),
    (
      kept.occupied("Gatete", "A", from, to).permitted("T2", "Keza"),
      "gap      caretaker Gatete away [A1]",
    ),
    (
      kept.disputed("Mugabo", "A", from, to),
      "gap      disputed by Mugabo [D1]; caretaker Gatete away [A1]",
    ),
    (
      kept.occupied("Mugabo", "A", from, to),
      "gap      occupied by Mugabo, with no transfer to the claimant [T2]; caretaker Gatete away [A1]",
    ),
    (
      kept.sold("Gatete", "Keza", "A", "2020-01-01"),
      "gap      Gatete away, but not known to be the only holder [A1]",
    ),
  )
  expect worded(case).contains("{from} to {to}      7 d  {line}\n")
}

test "the absence of an outsider's caretaker isn't cited" {
  var case = kept_by_gatete()
  case.file.findings[0].granted_by = "Mugabo"
  expect worded(case).contains("7 d  gap      no testimony\n")
}
