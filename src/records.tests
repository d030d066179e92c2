import ./helpers { day, span }

fn read_with(members: Str) -> CaseFile {
  CaseFile.from_json(
    `{"as_of": "2020-12-31", "rules": [], "people": [], "plots": [], ` + members + "}"
  )
}

fn reading_error(members: Str) -> Text {
  _ = read_with(members) catch e { return "{e}" }
  "none"
}

test "an absence with no end runs on" {
  file = read_with(
    `"absences": [{"id": "a", "kind": "forced", "holder": "Keza", "plot": "A", "from": "1994-04-07"}]`
  )
  expect file.as_of == day("2020-12-31") and file.absences[0].kind == :forced
  expect file.absences[0].span() == span("1994-04-07", "9999-12-31")
}

test "a misspelled field is refused" { expect reading_error(`"dispute": []`).contains("dispute") }

test "an optional list can't be null, though an optional date can" {
  expect reading_error(`"findings": null`).contains(`"findings": is null`)
  start = `"disputes": [{"id": "d", "raised_by": "Keza", "plot": "A", "from": "1990-01-01", `
  expect read_with(start + `"to": null}]`).disputes[0].to is none
}

test "a name can't be blank or forge a line of the report" {
  name = each(`""`, `" "`, `"Keza\nMET"`)
  claims = `"claims": [{"id": "c", "plot": "A", "claimant": ` + name + "}]"
  expect reading_error(claims).contains("must not be blank or hold a control character")
}

test "testimony can't run backward, or speak of days after it was given" {
  start = `"testimony": [{"id": "t", "witness": "W", "holder": "Keza", "plot": "A", `
    + `"given": "2020-06-01", "from": "1990-01-01", "to": `
  expect reading_error(start + `"2020-06-01"}]`) == "none"
  expect reading_error(start + each(`"1989-12-31"}]`, `"2020-06-02"}]`))
    .contains("testimony can't end")
}

test "a dispute can't end before it begins" {
  start = `"disputes": [{"id": "d", "raised_by": "Keza", "plot": "A", "from": "1990-01-01", "to": `
  expect reading_error(start + `"1990-01-01"}]`) == "none"
  expect reading_error(start + `"1989-12-31"}]`).contains("a dispute can't end before it begins")
}

test "a finding that lacks a field, or has one that doesn't apply, is refused by its position" {
  start = `"findings": [{"id": "f", "date": "2021-01-01", "record": "t", `
  expect reading_error(start + `"officer": "Uwera", "kind": "set_aside"}]`) == "none"
  rest = each(
    `"kind": "set_aside"}]`,
    `"officer": "Uwera", "kind": "dismissal"}]`,
    `"officer": "Uwera", "kind": "permission"}]`,
    `"officer": "Uwera", "kind": "set_aside", "granted_by": "Keza"}]`,
    `"officer": "Uwera", "kind": "set_aside", "stands": true}]`,
  )
  expect reading_error(start + rest).contains("findings[0]")
}
