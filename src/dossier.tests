import ./helpers { draft }

test "a part's dossier has the records of each plot that it has been in, and no others" {
  case = draft()
    .divided("A", "X", "Y", "2000-01-01")
    .merged("X", "B", "M", "2010-01-01")
    .occupied("Keza", "M", "2010-01-01")
    .occupied("Keza", "B", "1960-01-01")
    .occupied("Keza", "A", "1980-01-01")
    .sold("Keza", "Uwase", "Y", "2000-01-01")
    .away("Keza", "X", :forced, "2001-01-01", none)
    .disputed("Gatete", "A", "1999-01-01", none)
    .claimed("Uwase", "Y")
    .claimed("Keza", "M")
  dossier = case.dossier("A X M")
  expect dossier.occupations.map(each => each.id) == ["T3", "T1"]
  expect dossier.transfers.is_empty() and dossier.claims.map(each => each.id) == ["C2"]
  expect dossier.absences == case.file.absences and dossier.disputes == case.file.disputes
}

fn listed(dossier: Dossier) -> Text {
  dossier.findings.map(each => each.finding.value.id).join(" ")
}

test "it has the findings about those records, with all their appeals" {
  case = draft()
    .merged("A", "B", "M", "2010-01-01")
    .occupied("Keza", "M", "2010-01-01")
    .sold("Mugabo", "Keza", "A", "2000-01-01")
    .away("Keza", "B", :forced, "2001-01-01", none)
    .disputed("Gatete", "B", "1999-01-01", none)
    .set_aside("T1")
    .set_aside("S1")
    .set_aside("A1")
    .set_aside("D1")
    .set_aside("F2", date: "2026-01-01")
    .set_aside("F5", date: "2027-01-01")
  expect listed(case.dossier("A M")) == "F1 F2 F5 F6"
  expect listed(case.dossier("B M")) == "F1 F3 F4"
}

test "findings are in order of date, and then of id as text" {
  var case = draft()
  for n, date in ["2022-01-01", "2021-01-01", "2021-01-01"] {
    case = case.disputed("Gatete", "A", "1999-01-01", none).set_aside("D{n + 1}", date: date)
  }

  case.file.findings[2].id = "F10"
  expect listed(case.dossier("A")) == "F10 F2 F1"
}
