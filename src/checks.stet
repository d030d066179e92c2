// Checks that a case file's records fit together. A misspelled name or a mistyped year would
// otherwise leave a record out of the assessment, and nobody would notice.
import ./calendar { Day }
import ./land { Land }
import ./records { CaseFile, Finding, Name, are_in_order }
import ./refusal { Refusal }

pub fn check_records(file: CaseFile, land: Land) {
  claim if succeeds { are_in_order(file.rules) }

  var checker = Checker { file, land }
  checker.add_people()
  checker.add_rules()
  for division in file.divisions { checker.add_dated(division.id, division.date) }
  for merger in file.mergers { checker.add_dated(merger.id, merger.date) }
  for each in file.testimony { checker.add(each.id, [each.holder], each.plot, each.from) }
  for each in file.absences { checker.add(each.id, [each.holder], each.plot, each.from) }
  for each in file.disputes { checker.add(each.id, [each.raised_by], each.plot, each.from) }
  for each in file.claims { checker.add(each.id, [each.claimant], each.plot, file.as_of) }

  for transfer in file.transfers {
    checker.add(transfer.id, [transfer.from, transfer.to], transfer.plot, transfer.date)

    // A sale of a plot that wasn't yet merged, or was already divided, could mean any of its parts.
    if not land.stood_on(transfer.plot, transfer.date) {
      fail Refusal {
        record: transfer.id,
        problem: :plot_not_standing(transfer.plot, transfer.date),
      }
    }
  }

  // An appeal can be listed before its finding.
  for finding in file.findings { checker.add_id(finding.id) }
  for finding in file.findings { checker.check_names_in(finding) }
}

type Checker {
  file: read CaseFile,
  land: read Land,
  people: Set<Name> = Set(),
  ids: Set<Name> = Set(),
}

fn Checker.add_people(edit self) {
  for person in @file.people {
    if not @people.add(person) {
      fail Refusal { record: "people", problem: :repeated(person) }
    }
  }
}

fn Checker.add_rules(edit self) {
  claim if succeeds { are_in_order(@file.rules) }

  rules = @file.rules
  for at, rule in rules {
    @add_id(rule.id)
    if at > 0 and rule.from <= rules[at - 1].from {
      fail Refusal { record: rule.id, problem: :rule_out_of_order }
    }
  }

  @check_has_rule("as_of", @file.as_of)
}

// This is all that a division or a merger needs, since Land has checked its plots.
fn Checker.add_dated(edit self, id: Name, date: Day) {
  @add_id(id)
  if date > @file.as_of { fail Refusal { record: id, problem: :after_as_of(date) } }
}

fn Checker.add(edit self, id: Name, people: [Name], plot: Name, from: Day) {
  @add_dated(id, from)
  @check_has_rule(id, from)
  if not @land.has_plot(plot) { fail Refusal { record: id, problem: :unknown_plot(plot) } }
  if people.first_where(person => not @people.has(person)) is some(person) {
    fail Refusal { record: id, problem: :unknown_person(person) }
  }
}

fn Checker.add_id(edit self, id: Name) {
  if not @ids.add(id) { fail Refusal { record: id, problem: :repeated(id) } }
}

fn Checker.check_names_in(self, finding: Finding) {
  if not @ids.has(finding.record) {
    fail Refusal { record: finding.id, problem: :unknown_record(finding.record) }
  }

  if finding.granted_by is some(grantor) and not @people.has(grantor) {
    fail Refusal { record: finding.id, problem: :unknown_person(grantor) }
  }
}

fn Checker.check_has_rule(self, record: Str, day: Day) {
  if not @file.rules.any(rule => rule.from <= day) {
    fail Refusal { record, problem: :no_rule_on(day) }
  }
}
