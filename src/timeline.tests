import ./helpers { Draft, draft }

// Returns a line for each stretch of Keza's claim.
fn lines(case: Draft, route: Str = "A") -> List<Text> {
  (dossier, chain) = case.traced_to_keza(route)
  condense(lay_out(dossier, chain, case.file.rules, case.file.as_of)).map(stretch => {
    ruling = if stretch.doubt is some(doubt) { doubt.name } else { stretch.effect.name }
    records = stretch.reasons.map(reason => " {reason.record}").join("")
    "{stretch.span.from} {stretch.span.to} {ruling}{records}"
  })
}

fn settled() -> Draft { draft().occupied("Keza", "A", "1980-01-01") }

test "a part with no records has only its last day, which is in doubt" {
  expect lines(draft()) == ["2020-12-31 2020-12-31 no_testimony"]
}

test "a history runs from its first record to as_of, with its gaps" {
  case = draft()
    .occupied("Keza", "A", "2001-01-01", "2019-12-31")
    .occupied("Mugabo", "A", "1970-01-01", "1999-12-31")
    .sold("Mugabo", "Keza", "A", "2000-01-01")
    .away("Mugabo", "A", :forced, "1994-04-07", "1996-11-30")
  expect lines(case) == [
    "1970-01-01 1994-04-06 counts T2",
    "1994-04-07 1996-11-30 pauses A1",
    "1996-12-01 1999-12-31 counts T2",
    "2000-01-01 2000-12-31 no_testimony",
    "2001-01-01 2019-12-31 counts T1",
    "2020-01-01 2020-12-31 no_testimony",
  ]
}

test "each day of a dispute is under the rule of that day" {
  case = settled()
    .disputed("Gatete", "A", "2004-01-01", "2005-12-31")
    .amended("2005-01-01", rule => rule.dispute = :pause)
  expect lines(case)[1..3]
    == ["2004-01-01 2004-12-31 restarts T1 D1", "2005-01-01 2005-12-31 pauses T1 D1"]
}

test "an absence pauses for all of its allowance, and restarts from the next day" {
  expect lines(settled().away("Keza", "A", :voluntary, "1990-01-01", "1990-12-31"))[1..]
    == ["1990-01-01 1990-12-31 pauses A1", "1991-01-01 2020-12-31 counts T1"]
  expect lines(settled().away("Keza", "A", :voluntary, "1990-01-01", "1991-01-01"))[1..3]
    == ["1990-01-01 1990-12-31 pauses A1", "1991-01-01 1991-01-01 restarts A1"]
}

test "absences share one allowance, unless the holder came back between them" {
  case = settled().away("Keza", "A", :voluntary, "1990-01-01", "1990-10-31")
  expect lines(case.away("Keza", "A", :voluntary, "1990-11-01", "1991-01-31"))
    .has("1991-01-01 1991-01-31 restarts A2")
  expect lines(case.away("Keza", "A", :voluntary, "1990-11-02", "1991-01-31"))
    .has("1990-11-02 1991-01-31 pauses A2")
}

test "forced days neither use up the allowance nor renew it" {
  case = settled()
    .away("Keza", "A", :voluntary, "1993-01-01", "1993-12-30")
    .away("Keza", "A", :forced, "1993-12-31", "1996-12-31")
    .away("Keza", "A", :voluntary, "1997-01-01", "1997-01-02")
  expect lines(case)[3..5]
    == ["1997-01-01 1997-01-01 pauses A3", "1997-01-02 1997-01-02 restarts A3"]
}

test "testimony about a merged plot counts from the day of the merger" {
  case = draft().merged("A", "B", "M", "2000-01-01").occupied("Keza", "M", "1980-01-01")
  expect lines(case, "B M")
    == ["1980-01-01 1999-12-31 merged_plot_only T1", "2000-01-01 2020-12-31 counts T1"]
}
