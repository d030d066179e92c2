// Whole reports, on cases in which several rules meet.
import ./helpers { draft, worded }

test "a count that restarts on a leap day is met under a later, shorter period" {
  case = draft()
    .heard_on("2025-12-31")
    .amended("2005-01-01", rule => rule.required_years = 10)
    .claimed("Keza", "A")
    .occupied("Keza", "A", "1980-01-01", "2025-12-31")
    .away("Keza", "A", :voluntary, "1999-01-01", "2000-02-28")
  expect worded(case) == """
    1 claim as of 2025-12-31, for an officer's review

    Claim C1 by Keza to plot A: MET on 2010-02-28
      Part 1 of 1: A
        The period was met on 2010-02-28, counting from 2000-02-29.
        Days counted: 9,438
        History:
          Under R1, which requires 30 years:
            1980-01-01 to 1998-12-31  6,940 d  counts   occupied by Keza [T1]
            1999-01-01 to 1999-12-31    365 d  pause    Keza away [A1]
            2000-01-01 to 2000-02-28     59 d  restart  Keza away for longer than the rule allows [A1]
            2000-02-29 to 2004-12-31  1,768 d  counts   occupied by Keza [T1]
          Under R2, which requires 10 years:
            2005-01-01 to 2025-12-31  7,670 d  counts   occupied by Keza [T1]

    """
}

test "a piece within the older ground is met, and one that has some of each is short" {
  var case = draft()
    .heard_on("2025-12-31")
    .claimed("Keza", "X")
    .claimed("Keza", "Y")
    .merged("A", "B", "M", "2000-01-01")
    .divided("M", "X", "Y", "2010-01-01")
    .occupied("Keza", "A", "1980-01-01", "1999-12-31")
    .occupied("Keza", "M", "2000-01-01", "2025-12-31")
  case.file.divisions[0].into[0].within = ["A"]
  expect worded(case) == """
    2 claims as of 2025-12-31, for an officer's review

    Claim C1 by Keza to plot X: MET on 2009-12-31
      Part 1 of 1: A > M > X
        The period was met on 2009-12-31, counting from 1980-01-01.
        Days counted: 16,802
        History:
          Under R1, which requires 30 years:
            1980-01-01 to 1999-12-31  7,305 d  counts   occupied by Keza [T1]
            2000-01-01 to 2025-12-31  9,497 d  counts   occupied by Keza [T2]

    Claim C2 by Keza to plot Y: SHORT
      Part 1 of 2: A > M > Y
        The period was met on 2009-12-31, counting from 1980-01-01.
        Days counted: 16,802
        History:
          Under R1, which requires 30 years:
            1980-01-01 to 1999-12-31  7,305 d  counts   occupied by Keza [T1]
            2000-01-01 to 2025-12-31  9,497 d  counts   occupied by Keza [T2]
      Part 2 of 2: B > M > Y
        The period is not met.
        If occupation goes on unbroken, it will be met on 2029-12-31.
        Evidence of occupation before 2000-01-01 could add to the count.
        Days counted: 9,497
        History:
          Under R1, which requires 30 years:
            2000-01-01 to 2025-12-31  9,497 d  counts   occupied by Keza [T2]

    """
}

test "a late deed can break the count if its giver or the claimant had sold the land" {
  case = draft()
    .heard_on("2025-12-31")
    .claimed("Keza", "A")
    .claimed("Keza", "B")
    .occupied("Mugabo", "A", "1950-01-01", "1969-12-31")
    .occupied("Keza", "A", "1970-01-01", "2025-12-31")
    .sold("Mugabo", "Gatete", "A", "2000-01-01")
    .inherited("Mugabo", "Keza", "A", "2010-01-01")
    .occupied("Mugabo", "B", "1950-01-01", "1969-12-31")
    .occupied("Keza", "B", "1970-01-01", "1989-12-31")
    .occupied("Gatete", "B", "1990-01-01", "1999-12-31")
    .occupied("Keza", "B", "2000-01-01", "2025-12-31")
    .sold("Keza", "Gatete", "B", "1990-01-01")
    .inherited("Mugabo", "Keza", "B", "1992-01-01")
    .sold("Gatete", "Keza", "B", "2000-01-01")
    .away("Gatete", "B", :forced, "1994-04-07", "1996-11-30")
  expect worded(case) == """
    2 claims as of 2025-12-31, for an officer's review

    Claim C1 by Keza to plot A: CONFLICT
      Part 1 of 1: A
        Conflict: it was transferred to Gatete, and not on to the claimant [S1].
        The period is not met.
        If occupation goes on unbroken, it will be met on 2030-01-01.
        An earlier count had met the period on 1979-12-31, before a restart or a gap.
        Days counted: 9,496
        Transfers:
          2010-01-01  inheritance from Mugabo to Keza [S2]
        History:
          Under R1, which requires 30 years:
            1950-01-01 to 1969-12-31  7,305 d  counts   occupied by Mugabo [T1]
            1970-01-01 to 1999-12-31 10,957 d  counts   occupied by Keza [T2]
            2000-01-01 to 2000-01-01      1 d  restart  occupied by Keza [T2]; transferred away to Gatete [S1]
            2000-01-02 to 2025-12-31  9,496 d  counts   occupied by Keza [T2]

    Claim C2 by Keza to plot B: NEEDS EVIDENCE
      Part 1 of 1: B
        The period could be met on 1979-12-31, given evidence for:
          1994-04-07 to 1996-11-30  who held it during the absence on file, and whether they were there or away
        Evidence from 1996-01-01 onward would be enough.
        An earlier count had met the period on 1979-12-31, before a restart or a gap.
        Days counted: 26,790
        Transfers:
          1990-01-01  sale from Keza to Gatete [S3]
          1992-01-01  inheritance from Mugabo to Keza [S4]
          2000-01-01  sale from Gatete to Keza [S5]
        History:
          Under R1, which requires 30 years:
            1950-01-01 to 1969-12-31  7,305 d  counts   occupied by Mugabo [T3]
            1970-01-01 to 1989-12-31  7,305 d  counts   occupied by Keza [T4]
            1990-01-01 to 1994-04-06  1,557 d  counts   occupied by Gatete [T5]
            1994-04-07 to 1996-11-30    969 d  gap      Gatete away, but not known to be the only holder [A1]
            1996-12-01 to 1999-12-31  1,126 d  counts   occupied by Gatete [T5]
            2000-01-01 to 2025-12-31  9,497 d  counts   occupied by Keza [T6]

    """
}

test "a part with several conflicts lists them all, and is still counted" {
  var case = draft()
    .heard_on("2025-12-31")
    .claimed("Keza", "A")
    .occupied("Keza", "A", "1980-01-01", "2025-12-31")
    .occupied("Gatete", "A", "2000-01-01", "2000-12-31")
    .away("Gatete", "A", :forced, "2001-01-01", none)
    .disputed("Mugabo", "A", "2025-01-01", none)
  case.file.rules[0].dispute = :pause
  expect worded(case) == """
    1 claim as of 2025-12-31, for an officer's review

    Claim C1 by Keza to plot A: CONFLICT
      Part 1 of 1: A
        Conflict: the dispute raised by Mugabo is still open [D1].
        Conflict: there is testimony that Gatete occupied it [T2].
        Conflict: Gatete was forced to leave it [A1].
        The period could be met on 2009-12-31, given evidence for:
          2000-01-01 to 2000-12-31  which of the occupants held it
        Days counted: 16,071
        History:
          Under R1, which requires 30 years:
            1980-01-01 to 1999-12-31  7,305 d  counts   occupied by Keza [T1]
            2000-01-01 to 2000-12-31    366 d  gap      occupied by Keza [T1]; occupied by Gatete, with no transfer to the claimant [T2]
            2001-01-01 to 2024-12-31  8,766 d  counts   occupied by Keza [T1]
            2025-01-01 to 2025-12-31    365 d  pause    occupied by Keza [T1]; disputed by Mugabo [D1]

    """
}

test "a flight from a plot that was merged later is a gap, and would pause the count once settled" {
  case = draft()
    .heard_on("2025-12-31")
    .claimed("Keza", "A")
    .merged("A", "B", "M", "2010-01-01")
    .occupied("Keza", "A", "1970-01-01", "1994-04-06")
    .occupied("Keza", "A", "1996-12-01", "2025-12-31")
    .away("Keza", "M", :forced, "1994-04-07", "1996-11-30")
  expect worded(case) == """
    1 claim as of 2025-12-31, for an officer's review

    Claim C1 by Keza to plot A: NEEDS EVIDENCE
      Part 1 of 1: A > M
        The period could be met on 2002-08-26, given evidence for:
          1994-04-07 to 1996-11-30  testimony or a record of absence for this part by itself, before the merger
        Days counted: 19,485
        History:
          Under R1, which requires 30 years:
            1970-01-01 to 1994-04-06  8,862 d  counts   occupied by Keza [T1]
            1994-04-07 to 1996-11-30    969 d  gap      Keza forced away [A1]; Keza is recorded as away only from the plot that was merged later [A1]
            1996-12-01 to 2025-12-31 10,623 d  counts   occupied by Keza [T2]

    """
}
