// Changes a random case in a way whose result is known, and assesses it again. These tests don't
// define how a day is judged, so they catch a misreading that the code, claims and model all share.
import ./calendar { Day }
import ./possession { PartReport, assess }
import ./random_case { random_case, random_case_with_returns }
import ./records { CaseFile, Name, Testimony }

// One part of one claim, as it was reported. Only records are changed, so it keeps its place.
type Finding { file: read CaseFile, claim_at: Int, part_at: Int, part: read PartReport }

fn Finding.claimant(self) -> Name { @file.claims[@claim_at].claimant }

fn Finding.again(self, changed: CaseFile) -> PartReport {
  assess(changed).claims[@claim_at].parts[@part_at]
}

// Several records have to meet before a law can break, so this takes many cases.
fn for_each_finding(check: fn(Finding)) {
  for seed in 0..3000 {
    file = if seed % 2 == 0 { random_case(u64(seed)) } else { random_case_with_returns(u64(seed)) }
    for claim_at, assessed in assess(file).claims {
      for part_at, part in assessed.parts { check(Finding { file, claim_at, part_at, part }) }
    }
  }
}

fn testimony(id: Name, holder: Name, plot: Name, from: Day, to: Day) -> Testimony {
  Testimony { id, witness: "W", given: to, holder, plot, from, to }
}

fn count_of(part: PartReport) -> (Int, Day?, Day?) {
  last_restart = part.history.last_where(stretch => stretch.effect == :restarts)?.span.to
  (part.counted_days, part.met_on(), last_restart)
}

test "testimony means the same when it's written as several shorter records" {
  set_time_limit(120s)
  for_each_finding(finding => {
    var cut = CaseFile { ..finding.file, testimony: [] }
    for whole in finding.file.testimony {
      for number in whole.from.number..=whole.to.number by 40 {
        from = Day { number }
        cut.testimony.push(Testimony {
          ..whole,
          id: "{whole.id} {from}",
          from,
          to: min(from.plus(39), whole.to),
        })
      }
    }

    expect count_of(finding.again(cut)) == count_of(finding.part)
  })
}

test "placing the claimant on a merged plot before its merger does nothing to a part's count" {
  set_time_limit(120s)
  for_each_finding(finding => {
    var lent = copy finding.file
    for merger in finding.file.mergers {
      lent.testimony.push(
        testimony(
          "before {merger.id}",
          finding.claimant(),
          merger.into,
          lent.rules[0].from,
          merger.date.plus(-1),
        )
      )
    }

    expect count_of(finding.again(lent)) == count_of(finding.part)
  })
}
