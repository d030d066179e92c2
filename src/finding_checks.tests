import ./helpers { Draft, complaint, draft }

// A case with one record of each sort. Those that a finding can name all begin on 1990-01-01.
fn filed() -> Draft {
  draft()
    .divided("A", "X", "Y", "2000-01-01")
    .merged("X", "B", "M", "2010-01-01")
    .occupied("Gatete", "A", "1990-01-01", "1999-12-31")
    .sold("Gatete", "Keza", "A", "1990-01-01")
    .away("Keza", "A", :forced, "1990-01-01", none)
    .disputed("Uwase", "A", "1990-01-01", none)
    .claimed("Keza", "B")
}

test "a finding can be dated from its record's first day to long after as_of" {
  record = each("T1", "S1", "A1", "D1")
  expect complaint(filed().set_aside(record, date: each("1990-01-01", "9999-12-31"))) == "none"
  expect complaint(filed().set_aside(record, date: "1989-12-31"))
    == "F1: it is dated before {record}"
}

test "a finding's id can't be taken" {
  var case = filed().set_aside("D1").set_aside("S1")
  id = each("R1", "V1", "M1", "T1", "S1", "A1", "D1", "C1", "F1")
  case.file.findings[1].id = id
  expect complaint(case) == "{id}: {id} is used twice"
}

test "a finding names a record of a sort that its kind can" {
  expect complaint(filed().set_aside("A")) == "F1: there is no record A"
  closed = each("R1", "V1", "M1", "C1")
  expect complaint(each(filed().set_aside(closed), filed().permitted(closed, "Keza")))
    == "F1: {closed} isn't a testimony, transfer, absence, dispute or finding"
}

test "only testimony can have a permission, or a finding about some of its days" {
  case = filed().set_aside("T1", date: "2021-01-01")
  record = each("S1", "A1", "D1", "F1")
  expect complaint(case.permitted(record, "Keza"))
    == "F2: a permission has to name a testimony, and {record} isn't one"
  narrowed =
    each(case.set_aside(record, from: "1990-01-01"), case.set_aside(record, to: "1990-01-01"))
  expect complaint(narrowed) == "F2: from and to only apply to a testimony, and {record} isn't one"
}

test "a permission is granted by a known person who isn't the occupant" {
  expect complaint(filed().permitted("T1", "Keza")) == "none"
  expect complaint(filed().permitted("T1", "Kezza")) == "F1: Kezza isn't listed in people"
  expect complaint(filed().permitted("T1", "Gatete"))
    == "F1: Gatete is the occupant, and so can't have granted the permission"
}

test "a finding's days run forward, within its testimony's" {
  expect complaint(filed().set_aside("T1", to: "1990-01-01")) == "none"
  expect complaint(filed().set_aside("T1", from: "1999-12-31")) == "none"
  expect complaint(filed().set_aside("T1", "1995-01-02", "1995-01-01"))
    == "F1: its days can't end before they begin"
  outside = each("1989-12-31", "2000-01-01")
  case = each(filed().set_aside("T1", from: outside), filed().permitted("T1", "Keza", to: outside))
  expect complaint(case) == "F1: its days go outside those of T1"
}

test "an appeal is dated later than its finding, though it can be listed first" {
  appealed = filed().set_aside("F2", date: "2021-01-02")
  expect complaint(appealed.set_aside("D1", date: "2021-01-01")) == "none"
  expect complaint(appealed.set_aside("D1", date: each("2021-01-02", "2021-01-03")))
    == "F1: an appeal has to be dated later than F2"
}

test "appeals can't go in a circle" {
  expect complaint(filed().set_aside("F1")) == "F1: an appeal has to be dated later than F1"
  expect complaint(filed().set_aside("F2").set_aside("F1", date: "2026-01-01"))
    == "F1: an appeal has to be dated later than F2"
}

test "what is set aside is still checked for mistakes" {
  expect complaint(filed().disputed("Kezza", "A", "1990-01-01", none).set_aside("D2"))
    == "D2: Kezza isn't listed in people"
  expect complaint(filed().sold("Keza", "Uwase", "M", "1990-01-01").set_aside("S2"))
    == "S2: there was no plot M on 1990-01-01"
  expect complaint(filed().set_aside("T1", to: "2000-01-01").set_aside("F1", date: "2026-01-01"))
    == "F1: its days go outside those of T1"
}

test "two findings about one record are refused just while both stand" {
  record = each("T1", "S1", "A1", "D1")
  twice = filed().set_aside(record).set_aside(record)
  both_stand = "F2: it overlaps F1, another standing finding about {record}"
  expect complaint(twice) == both_stand
  appealed = twice.set_aside(each("F1", "F2"), date: "2026-01-01")
  expect complaint(appealed) == "none"
  expect complaint(appealed.set_aside("F3", date: "2027-01-01")) == both_stand
}

test "so are two appeals against one finding" {
  twice =
    filed().set_aside("D1").set_aside("F1", date: "2026-01-01").set_aside("F1", date: "2028-01-01")
  expect complaint(twice) == "F3: it overlaps F2, another standing finding about F1"
  expect complaint(twice.set_aside("F2", date: "2027-01-01")) == "none"
}

test "standing findings about a testimony can touch, but can't share a day" {
  case = filed().set_aside("T1", "1995-01-01", "1995-12-31").set_aside("T1", from: "1999-01-01")
  expect complaint(case.permitted("T1", "Keza", "1996-01-01", "1998-12-31")) == "none"
  expect complaint(case.permitted("T1", "Keza", "1995-12-31", "1998-12-31"))
    == "F3: it overlaps F1, another standing finding about T1"
  expect complaint(case.permitted("T1", "Keza", to: each("1995-01-01", "1998-12-31")))
    == "F1: it overlaps F3, another standing finding about T1"
}
