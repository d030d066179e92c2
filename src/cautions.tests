import ./helpers { Draft, day, draft }
import ./possession { assess }

// Returns the cautions on each part of Keza's claim to the plot.
fn cautions(case: Draft, plot: Name = "A") -> List<Text> {
  assess(case.claimed("Keza", plot).file).claims[0].parts
    .map(part => part.cautions.map(each => "{each.record} {each.person}").join(", "))
}

fn bought() -> Draft {
  draft()
    .occupied("Mugabo", "A", "1980-01-01", "2009-12-31")
    .sold("Mugabo", "Keza", "A", "2010-01-01")
    .occupied("Keza", "A", "2010-01-01")
}

test "a seller's absence gets a caution just if it covers the day before the sale" {
  expect cautions(bought().away("Mugabo", "A", :voluntary, "2009-12-31", "2009-12-31"))
    == ["A1 Mugabo"]
  expect cautions(bought().away("Mugabo", "A", :voluntary, "2000-01-01", none)) == ["A1 Mugabo"]
  expect cautions(bought().away("Mugabo", "A", :voluntary, "2009-12-01", "2009-12-30")) == [""]
  expect cautions(bought().away("Mugabo", "A", :voluntary, "2010-01-01", none)) == [""]
}

test "each part has its own cautions, and a forced absence gets none" {
  var case = draft().heard_on("2024-12-31").merged("A", "B", "M", "2022-01-01")
  case.file.plots.push("C")
  case.file.mergers[0].plots.push("C")
  for plot in copy case.file.plots {
    case = case.occupied("Mugabo", plot, "1980-01-01", "2009-12-31")
      .sold("Mugabo", "Keza", plot, "2010-01-01")
      .occupied("Keza", plot, "2010-01-01", "2024-12-31")
  }

  case = case
    .away("Mugabo", "A", :voluntary, "2009-12-01", "2009-12-31")
    .away("Mugabo", "B", :voluntary, "2010-01-01", none)
    .away("Mugabo", "C", :forced, "2009-12-01", none)
  expect cautions(case, "M") == ["A1 Mugabo", "", ""]
  expect assess(case.claimed("Keza", "M").file).claims[0].verdict == :met(day("2010-01-31"))
}

test "the claimant's own absence gets none, though she sold the land and bought it back" {
  case = bought()
    .away("Keza", "A", :voluntary, "2014-12-01", "2015-12-31")
    .sold("Keza", "Uwase", "A", "2015-01-01")
    .sold("Uwase", "Keza", "A", "2016-01-01")
  expect cautions(case) == [""]
}

test "nor does an absence before a transfer that doesn't lead to the claimant" {
  case = bought()
    .away("Uwase", "A", :voluntary, "2000-01-01", none)
    .sold("Uwase", "Gatete", "A", "2005-01-01")
  expect cautions(case) == [""]
}

test "an absence from a plot that was merged later gets one on the part that was sold" {
  case =
    bought().merged("A", "B", "M", "2015-01-01").away("Mugabo", "M", :voluntary, "2009-12-01", none)
  expect cautions(case, "M") == ["A1 Mugabo", ""]
}

test "absences are listed once each, by their first day and then by id" {
  var case = bought().sold("Mugabo", "Keza", "A", "2011-01-01")
  for from in ["2009-12-01", "2009-12-01", "2009-11-01"] {
    case = case.away("Mugabo", "A", :voluntary, from, none)
  }

  case.file.absences.swap(0, 1)
  expect cautions(case) == ["A3 Mugabo, A1 Mugabo, A2 Mugabo"]
}

test "a transfer on the calendar's first day has no day before it" {
  var case = draft()
    .sold("Mugabo", "Keza", "A", "0000-01-01")
    .away("Mugabo", "A", :voluntary, "0000-01-01", none)
  case.file.rules[0].from = day("0000-01-01")
  expect cautions(case) == [""]
}

fn on_her_own_word() -> Draft { draft().occupied("Keza", "A", "1980-01-01", witness: "Keza") }

test "one day on the claimant's word alone gets a caution, whoever she says was there" {
  case = draft()
    .heard_on("2024-12-31")
    .occupied("Keza", "A", "2000-01-01", "2009-12-31", witness: "Keza")
    .occupied("Keza", "A", "2000-01-02", "2024-12-31")
    .occupied("Mugabo", "A", "1980-01-01", "1999-12-31", witness: "Keza")
    .occupied("Keza", "A", "2010-01-01", "2024-12-31", witness: "Keza")
    .sold("Mugabo", "Keza", "A", "2000-01-01")
  expect cautions(case) == ["T3 Keza, T1 Keza"]
  expect assess(case.claimed("Keza", "A").file).claims[0].verdict == :met(day("2009-12-31"))
}

test "she can't back up her own word, and each record of it is listed once" {
  case = on_her_own_word().occupied("Keza", "A", "1990-01-01", "1990-12-31", witness: "Keza")
  expect cautions(case) == ["T1 Keza, T2 Keza"]
}

test "nor does testimony that isn't cited for those days back it up" {
  unplaced =
    on_her_own_word().merged("A", "B", "M", "2010-01-01").occupied("Keza", "M", "1980-01-01")
  overridden = on_her_own_word()
    .occupied("Mugabo", "A", "1980-01-01")
    .away("Mugabo", "A", :forced, "1994-04-07", "1994-04-07")
    .sold("Mugabo", "Keza", "A", "2020-12-31")
  expect cautions(each(unplaced, overridden)) == ["T1 Keza"]
}

test "days before a restart get that caution, but a pause, a restart or a gap doesn't" {
  case = on_her_own_word().occupied("Keza", "A", "1981-01-01")
  expect cautions(case.disputed("Gatete", "A", "1985-01-01", "1985-01-01")) == ["T1 Keza"]
  disputed = case.disputed("Gatete", "A", "1980-01-01", "1980-12-31")
  uncounted = each(
    disputed,
    disputed.amended("1970-01-01", rule => rule.dispute = :pause),
    case.occupied("Gatete", "A", "1980-01-01", "1980-12-31", witness: "Keza"),
  )
  expect cautions(uncounted) == [""]
}

test "the witness has to be the claimant, by exact name" {
  case = draft()
    .occupied("Mugabo", "A", "1980-01-01", witness: each("Mugabo", "keza", "Keza "))
    .sold("Mugabo", "Keza", "A", "2020-12-31")
  expect cautions(case) == [""]
}
