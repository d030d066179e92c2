import ./helpers { Draft, day, draft, span }
import ./refusal { Refusal }

fn verdicts(case: Draft) -> List<Verdict> { assess(case.file).claims.map(each => each.verdict) }

fn parts_met_on(case: Draft) -> List<Day?> {
  assess(case.file).claims[0].parts.map(part => part.met_on())
}

fn merged() -> Draft {
  draft()
    .occupied("Keza", "A", "1960-01-01", "2009-12-31")
    .merged("A", "B", "M", "2010-01-01")
    .occupied("Keza", "M", "2010-01-01")
    .claimed("Keza", "M")
}

test "time is added through inheritance, division and sale" {
  case = draft()
    .occupied("Gatete", "A", "1980-01-01", "1989-12-31")
    .inherited("Gatete", "Mugabo", "A", "1990-01-01")
    .occupied("Mugabo", "A", "1990-01-01", "1999-12-31")
    .divided("A", "X", "Y", "2000-01-01")
    .sold("Mugabo", "Keza", "X", "2000-01-01")
    .sold("Mugabo", "Uwase", "Y", "2000-01-01")
    .occupied("Keza", "X", "2000-01-01")
    .occupied("Uwase", "Y", "2000-01-01")
    .claimed("Keza", "X")
    .claimed("Uwase", "Y")
  expect verdicts(case) == [:met(day("2009-12-31")), :met(day("2009-12-31"))]
  expect assess(case.file).claims[1].parts[0].transfers.map(link => link.id) == ["S1", "S3"]
}

test "a merged parcel's old part lends nothing to its new one" {
  case = merged().occupied("Keza", "B", "2005-01-01", "2009-12-31")
  expect parts_met_on(case) == [day("1989-12-31"), none]
  expect verdicts(case) == [:short]
}

test "nor does testimony that speaks of the whole parcel before the merger" {
  case = merged().occupied("Keza", "M", "1960-01-01")
  expect parts_met_on(case) == [day("1989-12-31"), none]
  expect verdicts(case) == [:needs_evidence]
}

test "nor does a transfer of one part carry the seller's time on another" {
  case = merged()
    .occupied("Mugabo", "B", "1960-01-01", "2009-12-31")
    .sold("Mugabo", "Keza", "A", "2010-01-01")
  expect parts_met_on(case) == [day("1989-12-31"), none]
}

test "nor does an absence from the whole parcel close a gap in one part before the merger" {
  case = merged().occupied("Keza", "B", "1960-01-01", "1989-12-31")
  lent = case.away("Keza", each("A", "M"), :forced, "1990-01-01", "2009-12-31")
  expect verdicts(lent) == [:needs_evidence]
  expect assess(lent.file).claims[0].parts[1].outcome is :needs_evidence(needed)
    and needed.gaps.map(gap => gap.span) == [span("1990-01-01", "2009-12-31")]
  expect verdicts(lent.away("Keza", "B", :forced, "1990-01-01", "2009-12-31"))
    == [:met(day("1989-12-31"))]
}

test "nor does testimony about the whole parcel undo one part's restart before the merger" {
  case = merged()
    .occupied("Gatete", "B", "1960-01-01", "2009-12-31")
    .away("Gatete", "B", :voluntary, "1995-01-01", "1999-12-31")
    .sold("Gatete", "Keza", "B", "2010-01-01")
    .occupied("Keza", "M", "1960-01-01")
  expect assess(case.file).claims[0].parts[1].counted_days
    == span("2000-01-01", "2020-12-31").days()
  expect verdicts(case) == [:short]
}

test "dividing a merged parcel doesn't hide its new part" {
  var case = merged().divided("M", "X", "Y", "2015-01-01")
  case.file.claims[0].plot = "X"
  expect verdicts(case) == [:short]
  case.file.divisions[0].into[0].within = ["A"]
  expect verdicts(case) == [:met(day("1989-12-31"))]
}

test "a parcel is met on the day that its last part is" {
  expect verdicts(merged().occupied("Keza", "B", "1985-01-01", "2009-12-31"))
    == [:met(day("2014-12-31"))]
}

test "a claim on a plot that was merged away conflicts with one on the parcel" {
  case = merged().occupied("Keza", "B", "1960-01-01").claimed("Gatete", "B")
  expect verdicts(case) == [:conflict, :conflict]
  expect assess(case.file).claims[0].parts.map(part => part.conflicts.size) == [0, 1]
  expect parts_met_on(case) == [day("1989-12-31"), day("1989-12-31")]
}

test "a claim on a plot that was divided covers each of its pieces" {
  case = draft().divided("A", "X", "Y", "2000-01-01").claimed("Keza", "A").claimed("Uwase", "Y")
  expect verdicts(case) == [:conflict, :conflict]
  expect assess(case.file).claims[0].parts.size == 2
}

test "a seller who stayed on is still a holder, whether one record says so or two" {
  case = draft()
    .sold("Keza", "Mugabo", "A", "1990-01-01")
    .away("Mugabo", "A", :forced, "1994-01-01", "1997-12-31")
    .away("Keza", "A", :voluntary, "1995-01-01", "1997-12-31")
    .sold("Mugabo", "Keza", "A", "2000-01-01")
    .claimed("Keza", "A")
  in_two =
    case.occupied("Keza", "A", "1980-01-01", "1991-12-31").occupied("Keza", "A", "1992-01-01")
  expect verdicts(in_two) == [:short]
  expect verdicts(case.occupied("Keza", "A", "1980-01-01")) == [:short]
}

test "land that was handed back is a conflict, even on the day of its sale" {
  case = draft()
    .occupied("Gatete", "A", "1980-01-01", "1999-12-31")
    .sold("Gatete", "Keza", "A", "2000-01-01")
    .sold("Keza", "Gatete", "A", each("2000-01-02", "2000-01-01"))
    .occupied("Keza", "A", "2000-01-01")
    .claimed("Keza", "A")
  expect verdicts(case) == [:conflict]
}

test "a file that doesn't fit together is refused whole" {
  expect assess(merged().claimed("Keza", "Z").file) fails Refusal { problem: :unknown_plot(_), .. }
}
