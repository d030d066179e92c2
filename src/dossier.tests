import ./helpers { draft }

test "a part's dossier has the records of each plot that it has been in, and no others" {
  case = draft()
    .divided("A", "X", "Y", "2000-01-01")
    .merged("X", "B", "M", "2010-01-01")
    .occupied("Keza", "M", "2010-01-01")
    .occupied("Keza", "B", "1960-01-01")
    .occupied("Keza", "A", "1980-01-01")
    .sold("Keza", "Uwase", "Y", "2000-01-01")
    .away("Keza", "X", :forced, "2001-01-01", none)
    .disputed("Gatete", "A", "1999-01-01", none)
    .claimed("Uwase", "Y")
    .claimed("Keza", "M")
  dossier = case.dossier("A X M")
  expect dossier.testimony.map(each => each.id) == ["T3", "T1"]
  expect dossier.transfers.is_empty() and dossier.claims.map(each => each.id) == ["C2"]
  expect dossier.absences == case.file.absences and dossier.disputes == case.file.disputes
}
