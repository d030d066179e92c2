import ./helpers { draft, worded }

test "a claim that's met shows its transfers and its history under each rule" {
  case = draft()
    .claimed("Keza", "A")
    .amended("2000-01-01", rule => rule.required_years = 25)
    .occupied("Mugabo", "A", "1980-01-01", "1999-12-31")
    .away("Mugabo", "A", :forced, "1994-04-01", "1994-04-30")
    .sold("Mugabo", "Keza", "A", "2000-01-01")
    .occupied("Keza", "A", "2000-01-01")
  expect worded(case) == """
    1 claim as of 2020-12-31, for an officer's review

    Claim C1 by Keza to plot A: MET on 2005-01-30
      Part 1 of 1: A
        The period was met on 2005-01-30, counting from 1980-01-01.
        Days counted: 14,946
        Transfers:
          2000-01-01  sale from Mugabo to Keza [S1]
        History:
          Under R1, which requires 30 years:
            1980-01-01 to 1994-03-31  5,204 d  counts   occupied by Mugabo [T1]
            1994-04-01 to 1994-04-30     30 d  pause    Mugabo forced away [A1]
            1994-05-01 to 1999-12-31  2,071 d  counts   occupied by Mugabo [T1]
          Under R2, which requires 25 years:
            2000-01-01 to 2020-12-31  7,671 d  counts   occupied by Keza [T2]

    """
}

test "a gap says what evidence would settle it" {
  text = worded(
    draft()
      .claimed("Keza", "A")
      .occupied("Mugabo", "A", "1980-01-01", "1999-12-31")
      .occupied("Keza", "A", "2001-01-01")
  )
  expect text.contains("plot A: NEEDS EVIDENCE\n")
  expect text.contains("could be met on 2009-12-31, given evidence for:\n")
  expect text.contains("1980-01-01 to 1999-12-31  a recorded transfer from the other occupant\n")
  expect text.contains(
    "2000-01-01 to 2000-12-31  testimony of occupation, or a record of absence\n"
  )
  expect text.contains("366 d  gap      no testimony\n")
}

test "a gap says why an absence from a merged plot didn't settle it" {
  text = worded(
    draft()
      .claimed("Keza", "A")
      .occupied("Keza", "A", "1960-01-01", "1989-12-31")
      .away("Keza", "M", :forced, "1990-01-01", "2009-12-31")
      .merged("A", "B", "M", "2010-01-01")
      .occupied("Keza", "M", "2010-01-01")
  )
  expect text.contains(
    "2009-12-31  testimony or a record of absence for this part by itself, before the merger\n"
  )
  expect text.contains(
    "gap      Keza forced away [A1]; Keza is recorded as away only from the plot that was merged later [A1]\n"
  )
}

test "a restart shows its cause, and what it cleared" {
  text = worded(
    draft()
      .claimed("Keza", "A")
      .occupied("Keza", "A", "1960-01-01")
      .away("Keza", "A", :voluntary, "2001-01-01", "2002-01-01")
  )
  expect text.contains("plot A: SHORT\n") and text.contains("it will be met on 2032-01-01.\n")
  expect text.contains("An earlier count had met the period on 1989-12-31")
  expect text.contains("1 d  restart  Keza away for longer than the rule allows [A1]\n")
}

test "both sides of a conflict are named" {
  text =
    worded(draft().claimed("Keza", "A").occupied("Keza", "A", "1960-01-01").claimed("Gatete", "A"))
  expect text.contains("Gatete to plot A: CONFLICT\n")
    and text.contains("Keza to plot A: CONFLICT\n")
  expect text.contains("Conflict: Gatete also claims this ground [C2].\n")
  expect text.contains("Conflict: Keza also claims this ground [C1].\n")
}

test "each other kind of conflict is printed, with its person and its record" {
  case = draft().claimed("Keza", "A").occupied("Keza", "A", "1960-01-01")
  (contested, line) = each(
    (
      case.disputed("Gatete", "A", "2020-01-01", none),
      "the dispute raised by Gatete is still open [D1]",
    ),
    (
      case.sold("Uwase", "Gatete", "A", "2020-01-01"),
      "it was transferred to Gatete, and not on to the claimant [S1]",
    ),
    (
      case.sold("Gatete", "Keza", "A", "2020-01-01").sold("Keza", "Gatete", "A", "2020-01-01"),
      "one day's transfers go in a circle, and may have left it with Gatete [S2]",
    ),
    (case.occupied("Gatete", "A", "2020-01-01"), "there is testimony that Gatete occupied it [T2]"),
    (case.away("Gatete", "A", :forced, "1959-11-01", none), "Gatete was forced to leave it [A1]"),
  )
  expect worded(contested).contains("plot A: CONFLICT\n  Part 1 of 1: A\n    Conflict: {line}.\n")
}

test "a short part says where earlier evidence could help, unless it was handed away" {
  case = draft().claimed("Keza", "A").occupied("Keza", "A", "2000-01-01")
  expect worded(case).contains("Evidence of occupation before 2000-01-01 could add to the count.\n")
  sold = worded(case.sold("Keza", "Gatete", "A", "2010-01-01"))
  expect not sold.contains("Evidence of occupation before")
  expect sold.contains("1 d  restart  occupied by Keza [T1]; transferred away to Gatete [S1]\n")
}

test "a gap that has testimony says why that isn't enough" {
  contested = worded(
    draft()
      .claimed("Keza", "A")
      .occupied("Keza", "A", "1960-01-01")
      .occupied("Gatete", "A", "2020-01-01")
  )
  expect contested.contains("2020-01-01 to 2020-12-31  which of the occupants held it\n")
  unplaced = worded(
    draft()
      .claimed("Keza", "A")
      .merged("A", "B", "M", "2010-01-01")
      .occupied("Keza", "M", "1960-01-01")
  )
  expect unplaced.contains("gap      Keza is placed only on the plot that was merged later [T1]\n")
}

test "a gap cites an absence that doesn't explain it, and doesn't ask for that record again" {
  returned = draft()
    .claimed("Keza", "A")
    .away("Keza", "A", :forced, "1959-11-01", "1994-12-31")
    .occupied("Keza", "A", "1995-01-01")
  with_parent = draft()
    .claimed("Keza", "A")
    .occupied("Mugabo", "A", "1970-01-01", "1994-04-06")
    .occupied("Keza", "A", "1980-01-01")
    .away("Keza", "A", :forced, "1994-04-07", "1996-11-30")
    .sold("Mugabo", "Keza", "A", "2000-01-01")
  text = worded(each(returned, with_parent))
  expect text.contains("plot A: NEEDS EVIDENCE\n")
  expect text.contains("gap      Keza away, but not known to be the only holder [A1]\n")
  expect text.contains(
    "who held it during the absence on file, and whether they were there or away\n"
  )
  expect not text.contains("testimony of occupation, or a record of absence")
}

test "a sale by someone who had long left keeps the count, with a caution" {
  case = draft()
    .claimed("Keza", "A")
    .heard_on("2024-12-31")
    .occupied("Mugabo", "A", "1975-01-01", "1999-12-31")
    .away("Mugabo", "A", :voluntary, "2000-01-01", none)
    .occupied("Keza", "A", "2000-06-01", "2024-12-31")
    .sold("Mugabo", "Keza", "A", "2020-01-01")
  expect worded(case) == """
    1 claim as of 2024-12-31, for an officer's review

    Claim C1 by Keza to plot A: MET on 2005-06-01
      Part 1 of 1: A
        Caution: Mugabo had left before transferring it [A1].
        The period was met on 2005-06-01, counting from 1975-01-01.
        Days counted: 18,111
        Transfers:
          2020-01-01  sale from Mugabo to Keza [S1]
        History:
          Under R1, which requires 30 years:
            1975-01-01 to 1999-12-31  9,131 d  counts   occupied by Mugabo [T1]
            2000-01-01 to 2000-05-31    152 d  pause    Mugabo away [A1]
            2000-06-01 to 2024-12-31  8,980 d  counts   occupied by Keza [T2]

    """
}

test "cautions come between the conflicts and the outcome, with absences first" {
  case = draft()
    .claimed("Keza", "A")
    .occupied("Keza", "A", "2000-01-01", witness: "Keza")
    .away("Mugabo", "A", :voluntary, "2005-01-01", none)
    .sold("Mugabo", "Keza", "A", "2010-01-01")
    .claimed("Gatete", "A")
  expect worded(case).contains("""
      Part 1 of 1: A
        Conflict: Gatete also claims this ground [C2].
        Caution: Mugabo had left before transferring it [A1].
        Caution: some counted days rest only on Keza's own word [T1].
        The period is not met.
    """)
}

test "the day that's enough is printed only if it's later than the first day asked about" {
  case = draft().claimed("Keza", "A").occupied("Keza", "A", "1992-01-01")
  expect worded(case.sold("Gatete", "Keza", "A", "1990-12-31")).contains("""
          1990-12-31 to 1991-12-31  testimony of occupation, or a record of absence
        Evidence from 1991-01-01 onward would be enough.
        Days counted:
    """)
  expect worded(case.sold("Gatete", "Keza", "A", "1991-01-01")).contains("""
          1991-01-01 to 1991-12-31  testimony of occupation, or a record of absence
        Days counted:
    """)
}

test "findings come just before the history, and those about testimony show their days" {
  case = draft()
    .claimed("Keza", "A")
    .occupied("Keza", "A", "1970-01-01", "1999-12-31")
    .occupied("Gatete", "A", "2000-01-01", "2019-12-31")
    .sold("Mugabo", "Keza", "A", "1970-01-01")
    .disputed("Gatete", "A", "2020-01-01", "2020-01-10")
    .set_aside("D1", date: "2020-01-10")
    .set_aside("F1", date: "2021-03-01", officer: "Habimana")
    .set_aside("T1", to: "1974-12-31")
    .permitted("T2", "Keza")
  expect worded(case).contains("""
          1970-01-01  sale from Mugabo to Keza [S1]
        Findings:
          2020-01-10  Uwera set aside D1 [F1], overturned
          2021-03-01  Habimana set aside F1 [F2]
          2025-06-01  Uwera set aside T1, 1970-01-01 to 1974-12-31 [F3]
          2025-06-01  Uwera found T2 to be by Keza's permission, 2000-01-01 to 2019-12-31 [F4]
        History:
    """)
}

test "a gap is asked about whole, with or without records that change none of its days" {
  case = draft()
    .heard_on("2025-12-31")
    .claimed("Keza", "A")
    .claimed("Keza", "B")
    .occupied("Keza", "A", "1997-01-01", "2025-12-31")
    .occupied("Mugabo", "B", "1950-01-01", "1979-12-31")
    .occupied("Keza", "B", "1997-01-01", "2025-12-31")
    .sold("Mugabo", "Keza", "A", "1965-01-01")
  with_stranger = case
    .away("Gatete", "A", :voluntary, "1990-01-01", "1990-01-02")
    .away("Gatete", "B", :voluntary, "1990-01-01", "1990-01-02")
  expect worded(each(case, with_stranger)) == """
    2 claims as of 2025-12-31, for an officer's review

    Claim C1 by Keza to plot A: NEEDS EVIDENCE
      Part 1 of 1: A
        The period could be met on 1994-12-31, given evidence for:
          1965-01-01 to 1996-12-31  testimony of occupation, or a record of absence
        Evidence from 1996-01-01 onward would be enough.
        Days counted: 10,592
        Transfers:
          1965-01-01  sale from Mugabo to Keza [S1]
        History:
          Under R1, which requires 30 years:
            1965-01-01 to 1996-12-31 11,688 d  gap      no testimony
            1997-01-01 to 2025-12-31 10,592 d  counts   occupied by Keza [T1]

    Claim C2 by Keza to plot B: NEEDS EVIDENCE
      Part 1 of 1: B
        The period could be met on 2009-12-31, given evidence for:
          1980-01-01 to 1996-12-31  testimony of occupation, or a record of absence
        Evidence from 1996-01-01 onward would be enough.
        Days counted: 10,592
        History:
          Under R1, which requires 30 years:
            1950-01-01 to 1979-12-31 10,957 d  gap      occupied by Mugabo, with no transfer to the claimant [T2]
            1980-01-01 to 1996-12-31  6,210 d  gap      no testimony
            1997-01-01 to 2025-12-31 10,592 d  counts   occupied by Keza [T3]

    """
}
