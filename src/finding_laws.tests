// The rules that findings must always keep, on random cases.
import ./findings_model { has_overlap, stands }
import ./possession { PartReport, Report, assess }
import ./random_case { random_case_with_caretakers_away, random_case_with_findings }
import ./records { CaseFile, Finding, Name }
import ./timeline { Stretch }

fn for_each_case(check: fn(CaseFile)) {
  for seed in 0..1000 { check(random_case_with_findings(u64(seed))) }
}

fn unlisted(take report: Report) -> Report {
  for edit assessed in report.claims {
    for edit part in assessed.parts { part.findings.clear() }
  }

  report
}

// Takes a record or a finding off the file, with the findings about it and all their appeals.
fn without(take file: CaseFile, id: Name) -> CaseFile {
  file.testimony.retain(each => each.id != id)
  file.transfers.retain(each => each.id != id)
  file.absences.retain(each => each.id != id)
  file.disputes.retain(each => each.id != id)
  file.findings.retain(each => each.id != id)
  for finding in file.findings.filter(each => each.record == id) {
    file = without(file, finding.id)
  }

  file
}

fn parts_of(file: CaseFile) -> List<PartReport> { assess(file).claims.flat_map(each => each.parts) }

fn lists(part: PartReport, finding: Finding) -> Bool {
  part.findings.any(each => each.finding.value.id == finding.id)
}

test "a finding changes nothing in a part that doesn't list it" {
  set_time_limit(120s)
  for_each_case(file => {
    parts = parts_of(file)
    for finding in file.findings {
      // Without its appeal, a finding may overlap another.
      changed = without(file, finding.id)
      if has_overlap(changed) { continue }
      for at, again in parts_of(changed) { expect lists(parts[at], finding) or again == parts[at] }
    }
  })
}

test "setting a record aside gives the same report as removing it, apart from the list" {
  set_time_limit(120s)
  for_each_case(file => {
    report = unlisted(assess(file))
    for finding in file.findings.filter(each => each.kind == :set_aside and stands(file, each)) {
      if finding.from is not none or finding.to is not none { continue }
      expect unlisted(assess(without(file, finding.record))) == report
    }
  })
}

test "an overturned finding changes nothing, apart from the list" {
  set_time_limit(120s)
  for_each_case(file => {
    report = unlisted(assess(file))
    for finding in file.findings.filter(each => not stands(file, each)) {
      expect unlisted(assess(without(file, finding.id))) == report
    }
  })
}

test "a day by permission counts for its occupant only through a transfer from the grantor" {
  set_time_limit(120s)
  for_each_case(file => {
    for assessed in assess(file).claims {
      for part in assessed.parts { check_days_by_permission(part, assessed.claimant, file) }
    }
  })
}

fn check_days_by_permission(part: PartReport, claimant: Name, file: CaseFile) {
  for finding in file.findings.filter(each => stands(file, each)) {
    grantor = finding.granted_by else continue
    if not file.testimony.any(each => each.id == finding.record and each.holder == claimant) {
      continue
    }

    for stretch in part.history.filter(each => each.is_counted()) {
      last = min(stretch.span.to, finding.to else stretch.span.to)
      first = max(stretch.span.from, finding.from else stretch.span.from)
      if first <= last and stretch.reasons.any(each => each.record == finding.record) {
        expect part.transfers.any(link => link.from == grantor and last <= link.date)
      }
    }
  }
}

test "if a caretaker's absence costs a day, the line for that day cites it" {
  set_time_limit(120s)
  var lost_to = Set<Text>()
  for seed in 0..2000 {
    file = random_case_with_caretakers_away(u64(seed))
    parts = parts_of(file)
    for absence in file.absences {
      for at, stayed in parts_of(without(file, absence.id)) {
        kept = stayed.history.filter(line => is_kept_by(absence.holder, line, file))
        for line in parts[at].history.filter(each => not each.is_counted()) {
          if not kept.any(
            each => each.span.from <= line.span.to and line.span.from <= each.span.to
          ) {
            continue
          }

          expect line.reasons.any(cited => cited.record == absence.id)
          lost_to.add(if line.doubt is none { line.effect.name } else { "gap" })
        }
      }
    }
  }

  expect lost_to.keys().sorted() == ["gap", "pauses", "restarts"]
}

// Says whether these days are counted for someone else, on testimony about this person.
fn is_kept_by(caretaker: Name, line: Stretch, file: CaseFile) -> Bool {
  line.is_counted()
    and line.reasons.any(
      cited => cited.person != caretaker
        and file.testimony.any(each => each.id == cited.record and each.holder == caretaker)
    )
}
