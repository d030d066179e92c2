import ./helpers { Draft, day, draft }
import ./possession { assess }

// Returns the cautions on each part of Keza's claim to the plot.
fn cautions(case: Draft, plot: Name = "A") -> List<Text> {
  assess(case.claimed("Keza", plot).file).claims[0].parts
    .map(part => part.cautions.map(each => "{each.record} {each.person}").join(", "))
}

fn bought() -> Draft {
  draft()
    .occupied("Mugabo", "A", "1980-01-01", "2009-12-31")
    .sold("Mugabo", "Keza", "A", "2010-01-01")
    .occupied("Keza", "A", "2010-01-01")
}

test "a seller's absence gets a caution just if it covers the day before the sale" {
  expect cautions(bought().away("Mugabo", "A", :voluntary, "2009-12-31", "2009-12-31"))
    == ["A1 Mugabo"]
  expect cautions(bought().away("Mugabo", "A", :voluntary, "2000-01-01", none)) == ["A1 Mugabo"]
  expect cautions(bought().away("Mugabo", "A", :voluntary, "2009-12-01", "2009-12-30")) == [""]
  expect cautions(bought().away("Mugabo", "A", :voluntary, "2010-01-01", none)) == [""]
}

test "each part has its own cautions, and a forced absence gets none" {
  var case = draft().heard_on("2024-12-31").merged("A", "B", "M", "2022-01-01")
  case.file.plots.push("C")
  case.file.mergers[0].plots.push("C")
  for plot in copy case.file.plots {
    case = case.occupied("Mugabo", plot, "1980-01-01", "2009-12-31")
      .sold("Mugabo", "Keza", plot, "2010-01-01")
      .occupied("Keza", plot, "2010-01-01", "2024-12-31")
  }

  case = case
    .away("Mugabo", "A", :voluntary, "2009-12-01", "2009-12-31")
    .away("Mugabo", "B", :voluntary, "2010-01-01", none)
    .away("Mugabo", "C", :forced, "2009-12-01", none)
  expect cautions(case, "M") == ["A1 Mugabo", "", ""]
  expect assess(case.claimed("Keza", "M").file).claims[0].verdict == :met(day("2010-01-31"))
}

test "the claimant's own absence gets none, though she sold the land and bought it back" {
  case = bought()
    .away("Keza", "A", :voluntary, "2014-12-01", "2015-12-31")
    .sold("Keza", "Uwase", "A", "2015-01-01")
    .sold("Uwase", "Keza", "A", "2016-01-01")
  expect cautions(case) == [""]
}

test "nor does an absence before a transfer that doesn't lead to the claimant" {
  case = bought()
    .away("Uwase", "A", :voluntary, "2000-01-01", none)
    .sold("Uwase", "Gatete", "A", "2005-01-01")
  expect cautions(case) == [""]
}

test "an absence from a plot that was merged later gets one on the part that was sold" {
  case =
    bought().merged("A", "B", "M", "2015-01-01").away("Mugabo", "M", :voluntary, "2009-12-01", none)
  expect cautions(case, "M") == ["A1 Mugabo", ""]
}

test "absences are listed once each, by their first day and then by id" {
  var case = bought().sold("Mugabo", "Keza", "A", "2011-01-01")
  for from in ["2009-12-01", "2009-12-01", "2009-11-01"] {
    case = case.away("Mugabo", "A", :voluntary, from, none)
  }

  case.file.absences.swap(0, 1)
  expect cautions(case) == ["A3 Mugabo, A1 Mugabo, A2 Mugabo"]
}

test "a transfer on the calendar's first day has no day before it" {
  var case = draft()
    .sold("Mugabo", "Keza", "A", "0000-01-01")
    .away("Mugabo", "A", :voluntary, "0000-01-01", none)
  case.file.rules[0].from = day("0000-01-01")
  expect cautions(case) == [""]
}
