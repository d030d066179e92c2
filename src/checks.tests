import ./helpers { complaint, draft }

test "a file with each kind of record is accepted" {
  case = draft()
    .amended("2030-01-01", rule => rule.required_years = 10)
    .merged("A", "B", "M", "2000-01-01")
    .occupied("Keza", "A", "1950-01-01")
    .sold("Keza", "Uwase", "M", "2020-12-31")
    .away("Keza", "A", :forced, "1994-04-07", none)
    .disputed("Gatete", "M", "2019-01-01", "2022-01-01")
    .claimed("Uwase", "M")
  expect complaint(case) == "none"
}

test "every record names known people" {
  unknown = "Kezza isn't listed in people"
  expect complaint(draft().occupied("Kezza", "A", "1990-01-01")) == "T1: {unknown}"
  expect complaint(draft().sold("Kezza", "Uwase", "A", "1990-01-01")) == "S1: {unknown}"
  expect complaint(draft().sold("Uwase", "Kezza", "A", "1990-01-01")) == "S1: {unknown}"
  expect complaint(draft().away("Kezza", "A", :forced, "1990-01-01", none)) == "A1: {unknown}"
  expect complaint(draft().disputed("Kezza", "A", "1990-01-01", none)) == "D1: {unknown}"
  expect complaint(draft().claimed("Kezza", "A")) == "C1: {unknown}"
}

test "a record names a known plot" {
  expect complaint(draft().claimed("Keza", "a")) == "C1: there is no plot a"
  expect complaint(draft().disputed("Keza", "Z", "1990-01-01", none)) == "D1: there is no plot Z"
}

test "a record begins between the first rule and as_of" {
  expect complaint(draft().occupied("Keza", "A", "1949-12-31"))
    == "T1: no rule was in force on 1949-12-31"
  expect complaint(draft().disputed("Keza", "A", "2091-01-01", none))
    == "D1: 2091-01-01 is later than as_of"
  expect complaint(draft().divided("A", "X", "Y", "2021-01-01"))
    == "V1: 2021-01-01 is later than as_of"
}

test "there are rules, and they are in order" {
  expect complaint(draft().amended(each("1950-01-01", "1940-01-01"), _ => {}))
    == "R2: a rule has to begin later than the one before it"
  var lawless = draft()
  lawless.file.rules.clear()
  expect complaint(lawless) == "as_of: no rule was in force on 2020-12-31"
}

test "no id or person is listed twice" {
  var case = draft().claimed("Keza", "A")
  case.file.claims[0].id = "R1"
  expect complaint(case) == "R1: R1 is used twice"
  case.file.people.push("Keza")
  expect complaint(case) == "people: Keza is used twice"
}

test "a transfer names the plot as it stood that day" {
  case = draft().merged("A", "B", "M", "2000-01-01")
  expect complaint(case.sold("Keza", "Uwase", each("A", "M"), "2000-01-01")) == "none"
  expect complaint(case.sold("Keza", "Uwase", "M", "1999-12-31"))
    == "S1: there was no plot M on 1999-12-31"
  expect complaint(case.sold("Keza", "Uwase", "A", "2000-01-02"))
    == "S1: there was no plot A on 2000-01-02"
}

test "so does a transfer of a plot that was divided" {
  case = draft().divided("A", "X", "Y", "2000-01-01")
  expect complaint(case.sold("Keza", "Uwase", each("A", "X"), "2000-01-01")) == "none"
  expect complaint(case.sold("Keza", "Uwase", "X", "1999-12-31"))
    == "S1: there was no plot X on 1999-12-31"
  expect complaint(case.sold("Keza", "Uwase", "A", "2000-01-02"))
    == "S1: there was no plot A on 2000-01-02"
}

test "a division or a merger can come before the first rule" {
  expect complaint(draft().divided("A", "X", "Y", "1940-01-01").merged("X", "B", "M", "1949-12-31"))
    == "none"
}
