import ./helpers { Draft, draft }

// Returns the conflicts with Keza's claim on plot A.
fn flags(case: Draft) -> List<Text> {
  (dossier, chain) = case.traced_to_keza()
  found = find_conflicts(dossier, chain, case.file.as_of)
  found.map(each => "{each.kind.name} {each.record} {each.person}")
}

fn settled() -> Draft {
  draft().occupied("Keza", "A", "1980-01-01").claimed("Keza", "A")
}

test "anyone else's claim is a conflict, even a predecessor's with no evidence" {
  expect flags(settled().claimed("Keza", "A").claimed("Uwase", "B")).is_empty()
  expect flags(settled().sold("Mugabo", "Keza", "A", "1980-01-01").claimed("Mugabo", "A"))
    == ["rival_claim C2 Mugabo"]
}

test "a dispute is a conflict until it has ended" {
  expect flags(settled().disputed("Gatete", "A", "2019-01-01", "2020-12-30")).is_empty()
  expect flags(settled().disputed("Gatete", "A", "2019-01-01", none)) == ["open_dispute D1 Gatete"]
  expect flags(settled().disputed("Gatete", "A", "2019-01-01", "2020-12-31"))
    == ["open_dispute D1 Gatete"]
}

test "both buyers in a double sale see the other sale" {
  case = settled()
    .sold("Mugabo", "Keza", "A", "1980-01-01")
    .sold("Mugabo", "Uwase", "A", each("1979-01-01", "1980-01-01", "1981-01-01"))
  expect flags(case) == ["transfer_elsewhere S2 Uwase"]
}

test "a circle of transfers on one day is a conflict, until a later transfer settles it" {
  onward =
    settled().sold("Gatete", "Mugabo", "A", "1980-01-01").sold("Mugabo", "Keza", "A", "1980-01-01")
  expect flags(onward).is_empty()
  circle = onward.sold("Keza", "Gatete", "A", "1980-01-01")
  expect flags(circle).sorted() == ["circular_transfer S1 Mugabo", "circular_transfer S3 Gatete"]
  expect flags(circle.sold("Gatete", "Keza", "A", "1980-01-02")) == ["circular_transfer S1 Mugabo"]
}

test "another occupant is a conflict unless they had left first" {
  expect flags(settled().occupied("Gatete", "A", "1960-01-01", "1979-12-31")).is_empty()
  expect flags(settled().occupied("Gatete", "A", "1960-01-01", "1980-01-01"))
    == ["other_occupant T2 Gatete"]
  expect flags(draft().occupied("Gatete", "A", "1960-01-01", "1979-12-31"))
    == ["other_occupant T1 Gatete"]
}

test "a seller who stays on is another occupant" {
  case = settled().sold("Mugabo", "Keza", "A", "1980-01-01")
  expect flags(case.occupied("Mugabo", "A", "1960-01-01", "1980-01-01")).is_empty()
  expect flags(case.occupied("Mugabo", "A", "1960-01-01", "1980-01-02"))
    == ["other_occupant T2 Mugabo"]
}

test "someone who was forced out is flagged, though they have made no claim" {
  case = settled().occupied("Gatete", "A", "1960-01-01", "1972-12-31")
  expect flags(case.away("Gatete", "A", :forced, "1973-01-01", none))
    == ["displaced_occupant A1 Gatete"]
  expect flags(case.away("Gatete", "A", :voluntary, "1973-01-01", none)).is_empty()
  expect flags(case.away("Keza", "A", :forced, "1994-04-07", none)).is_empty()
}
