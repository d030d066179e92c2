// What a transfer does when it's dated long after its giver had left.
import ./helpers { Draft, day, draft, worded }
import ./possession { Verdict, assess }

fn verdict(case: Draft) -> Verdict { assess(case.file).claims[0].verdict }

// Keza came in 1970, and fled in 1994. Her inheritance is dated 2010.
fn heir(parent_left: Str = "1969-12-31") -> Draft {
  draft()
    .heard_on("2025-12-31")
    .claimed("Keza", "A")
    .occupied("Mugabo", "A", "1950-01-01", parent_left)
    .occupied("Keza", "A", "1970-01-01", "2025-12-31")
    .away("Keza", "A", :forced, "1994-04-07", "1996-11-30")
    .inherited("Mugabo", "Keza", "A", "2010-01-01")
}

test "a late inheritance leaves the heir's flight a pause, and adds the parent's time" {
  expect worded(heir()) == """
    1 claim as of 2025-12-31, for an officer's review

    Claim C1 by Keza to plot A: MET on 1979-12-31
      Part 1 of 1: A
        The period was met on 1979-12-31, counting from 1950-01-01.
        Days counted: 26,790
        Transfers:
          2010-01-01  inheritance from Mugabo to Keza [S1]
        History:
          Under R1, which requires 30 years:
            1950-01-01 to 1969-12-31  7,305 d  counts   occupied by Mugabo [T1]
            1970-01-01 to 1994-04-06  8,862 d  counts   occupied by Keza [T2]
            1994-04-07 to 1996-11-30    969 d  pause    Keza forced away [A1]
            1996-12-01 to 2025-12-31 10,623 d  counts   occupied by Keza [T2]

    """
}

test "a predecessor can take over from an earlier one in the same way" {
  case = draft()
    .heard_on("2025-12-31")
    .claimed("Keza", "A")
    .occupied("Gatete", "A", "1950-01-01", "1969-12-31")
    .occupied("Mugabo", "A", "1970-01-01", "2009-12-31")
    .occupied("Keza", "A", "2010-01-01", "2025-12-31")
    .away("Gatete", "A", :voluntary, "1970-01-01", none)
    .away("Mugabo", "A", :forced, "1994-04-07", "1996-11-30")
    .sold("Gatete", "Mugabo", "A", "2005-01-01")
    .inherited("Mugabo", "Keza", "A", "2010-01-01")
  expect worded(case) == """
    1 claim as of 2025-12-31, for an officer's review

    Claim C1 by Keza to plot A: MET on 1979-12-31
      Part 1 of 1: A
        Caution: Gatete had left before transferring it [A1].
        The period was met on 1979-12-31, counting from 1950-01-01.
        Days counted: 26,790
        Transfers:
          2005-01-01  sale from Gatete to Mugabo [S1]
          2010-01-01  inheritance from Mugabo to Keza [S2]
        History:
          Under R1, which requires 30 years:
            1950-01-01 to 1969-12-31  7,305 d  counts   occupied by Gatete [T1]
            1970-01-01 to 1994-04-06  8,862 d  counts   occupied by Mugabo [T2]
            1994-04-07 to 1996-11-30    969 d  pause    Mugabo forced away [A2]
            1996-12-01 to 2009-12-31  4,779 d  counts   occupied by Mugabo [T2]
            2010-01-01 to 2025-12-31  5,844 d  counts   occupied by Keza [T3]

    """
}

test "one day there without the predecessor is enough, and with no such day the gap stays" {
  case = heir(parent_left: "1994-04-05")
    .claimed("Keza", "B")
    .occupied("Mugabo", "B", "1950-01-01", "1994-04-06")
    .occupied("Keza", "B", "1970-01-01", "2025-12-31")
    .away("Keza", "B", :forced, "1994-04-07", "1996-11-30")
    .inherited("Mugabo", "Keza", "B", "2010-01-01")
  expect worded(case) == """
    2 claims as of 2025-12-31, for an officer's review

    Claim C1 by Keza to plot A: MET on 1979-12-31
      Part 1 of 1: A
        The period was met on 1979-12-31, counting from 1950-01-01.
        Days counted: 26,790
        Transfers:
          2010-01-01  inheritance from Mugabo to Keza [S1]
        History:
          Under R1, which requires 30 years:
            1950-01-01 to 1969-12-31  7,305 d  counts   occupied by Mugabo [T1]
            1970-01-01 to 1994-04-05  8,861 d  counts   occupied by Mugabo [T1]; occupied by Keza [T2]
            1994-04-06 to 1994-04-06      1 d  counts   occupied by Keza [T2]
            1994-04-07 to 1996-11-30    969 d  pause    Keza forced away [A1]
            1996-12-01 to 2025-12-31 10,623 d  counts   occupied by Keza [T2]

    Claim C2 by Keza to plot B: NEEDS EVIDENCE
      Part 1 of 1: B
        The period could be met on 1979-12-31, given evidence for:
          1994-04-07 to 1996-11-30  who held it during the absence on file, and whether they were there or away
        Evidence from 1996-01-01 onward would be enough.
        An earlier count had met the period on 1979-12-31, before a restart or a gap.
        Days counted: 26,790
        Transfers:
          2010-01-01  inheritance from Mugabo to Keza [S2]
        History:
          Under R1, which requires 30 years:
            1950-01-01 to 1969-12-31  7,305 d  counts   occupied by Mugabo [T3]
            1970-01-01 to 1994-04-06  8,862 d  counts   occupied by Mugabo [T3]; occupied by Keza [T4]
            1994-04-07 to 1996-11-30    969 d  gap      Keza away, but not known to be the only holder [A2]
            1996-12-01 to 2025-12-31 10,623 d  counts   occupied by Keza [T4]

    """
}

test "a predecessor whom a witness places there again later had never stopped holding it" {
  expect verdict(heir().occupied("Mugabo", "A", "2005-01-01", "2005-01-01")) == :needs_evidence
}

test "receiving it makes a predecessor a holder again, until someone is there on a later day" {
  (date, is_met) =
    each(("1994-04-05", true), ("1994-04-06", false), ("1996-11-30", false), ("1996-12-01", true))
  expect verdict(heir().sold("Gatete", "Mugabo", "A", date))
    == if is_met { :met(day("1979-12-31")) } else { :needs_evidence }
}

test "the absence of a predecessor who has stopped holding it restarts nothing" {
  var case = heir().away("Mugabo", "A", :voluntary, "1970-01-01", none)
  case.file.rules[0].voluntary_absence = :restart
  expect verdict(case) == :met(day("1979-12-31"))
}

test "days by permission are the grantor's, in deciding who still holds it" {
  expect verdict(heir(parent_left: "1994-04-06").permitted("T1", "Keza", from: "1994-04-06"))
    == :met(day("1979-12-31"))
  kept = heir().occupied("Gatete", "A", "1970-01-01", "1994-04-06").permitted("T3", "Mugabo")
  expect verdict(kept) == :needs_evidence
}

test "testimony about a plot that was merged later neither ends a holding nor prolongs one" {
  var case = heir().merged("A", "B", "M", "2015-01-01")
  expect verdict(case.occupied("Mugabo", "M", "1950-01-01", "2009-12-31"))
    == :met(day("1979-12-31"))

  case.file.testimony[1].plot = "M"
  case = case.occupied("Keza", "A", "1969-01-01", "1969-12-31")
  history = assess(case.file).claims[0].parts[0].history
  expect history.first_where(each => each.span.has(day("1995-01-01")))?.doubt == :holder_unknown
}

test "the claimant doesn't stop holding it because a predecessor is there after her" {
  case = draft()
    .heard_on("2025-12-31")
    .claimed("Keza", "A")
    .occupied("Keza", "A", "1950-01-01", "1969-12-31")
    .occupied("Mugabo", "A", "1970-01-01", "2025-12-31")
    .away("Mugabo", "A", :forced, "1994-04-07", "1996-11-30")
    .inherited("Mugabo", "Keza", "A", "2025-12-31")
  expect verdict(case) == :needs_evidence
}

test "a deed that reaches the claimant after she has sold the land makes her a holder again" {
  case = draft()
    .heard_on("2025-12-31")
    .claimed("Keza", "A")
    .occupied("Mugabo", "A", "1950-01-01", "1969-12-31")
    .occupied("Keza", "A", "1970-01-01", "1989-12-31")
    .sold("Keza", "Gatete", "A", "1990-01-01")
    .occupied("Gatete", "A", "1990-01-01", "2025-12-31")
    .away("Gatete", "A", :forced, "1994-04-07", "1996-11-30")
    .sold("Gatete", "Keza", "A", "2025-12-31")
  expect verdict(case.inherited("Mugabo", "Keza", "A", "1989-01-01")) == :met(day("1979-12-31"))
  expect verdict(case.inherited("Mugabo", "Keza", "A", "1992-01-01")) == :needs_evidence
}

test "a predecessor's sale to an outsider restarts the count, even after he had left" {
  part = assess(heir().sold("Mugabo", "Gatete", "A", "2000-01-01").file).claims[0].parts[0]
  expect part.outcome is :short(_) and part.conflicts.map(each => each.record) == ["S2"]
}
