import random
import ./helpers { Draft, day, draft, refusal_of }
import ./possession { assess, assess_chosen }
import ./random_case { random_case_with_findings }
import ./refusal { Refusal }

fn neighbors() -> Draft {
  draft()
    .occupied("Keza", "A", "1980-01-01")
    .claimed("Keza", "A")
    .claimed("Gatete", "B")
    .claimed("Keza", "A")
}

fn reported(ids: List<Text>) -> List<Text> {
  assess_chosen(neighbors().file, ids).claims.map(each => "{each.id}")
}

test "the chosen claims come in the file's order, each once" {
  expect reported(["C2"]) == ["C2"]
  expect reported(["C3", "C1", "C3"]) == ["C1", "C3"]
  expect reported([]).is_empty()
}

test "an id has to be exactly a claim's" {
  wrong: Text = each("c1", "C", "C1 ", "C1,C2", "", "T1", "R1", "Keza", "A")
  expect reported(["C1", wrong]) fails UnknownClaim { id } and id == wrong
}

test "the first wrong id that was given is named" {
  expect reported(["C9", "C1", "C4", "C9"]) fails UnknownClaim { id: "C9" }
}

test "a rival's claim is flagged even if it isn't chosen" {
  alone = draft()
    .divided("A", "X", "Y", "2000-01-01")
    .occupied("Keza", "A", "1980-01-01")
    .claimed("Keza", "X")
  expect assess_chosen(alone.file, ["C1"]).claims[0].verdict == :met(day("2009-12-31"))

  contested = alone.claimed("Gatete", each("X", "A"))
  [report] = assess_chosen(contested.file, ["C1"]).claims else panic("one claim was chosen")
  expect report.verdict == :conflict
  expect report.parts[0].conflicts.map(each => "{each.kind.name} {each.record} {each.person}")
    == ["rival_claim C2 Gatete"]
}

test "a mistake anywhere in the file is refused in the same words, ahead of a wrong id" {
  var repeated = neighbors()
  repeated.file.claims[2].id = "C2"
  mistaken = each(
    repeated,
    neighbors().claimed("Keza", "Z"),
    neighbors().occupied("Gatette", "B", "1980-01-01"),
    neighbors().divided("Z", "X", "Y", "2000-01-01"),
    neighbors().set_aside("C2"),
  )
  refusal = refusal_of(mistaken.file) else panic("each of those is a mistake")
  ids: List<Text> = each(["C1"], ["C9"], [])
  expect assess_chosen(mistaken.file, ids) fails Refusal { record, problem }
    and Refusal { record, problem } == refusal
}

test "a chosen claim has the report that it has among all the others" {
  set_time_limit(120s)
  for seed in 0..1000 {
    var rng = random.new(u64(seed)), ids = List<Text>()
    file = random_case_with_findings(u64(seed))
    for _ in 0..=rng.below(3) { ids.push(file.claims[rng.below(file.claims.size)].id) }

    var expected = assess(file)
    expected.claims.retain(each => ids.has(each.id))
    expect assess_chosen(file, ids) == expected
  }
}
