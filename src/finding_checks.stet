// Checks that each finding fits the record that it's about, and that no two standing ones overlap.
// The file has to have passed `check_records`.
import ./calendar { Day }
import ./docket { Docket }
import ./records { CaseFile, Finding, Name, Testimony }
import ./refusal { Problem, Refusal }
import ./standing { are_appeals_later }

pub fn check_findings(file: CaseFile, docket: Docket) {
  proved require docket.findings == file.findings

  claim if succeeds { are_appeals_later(file.findings) }

  for each in file.rules { refuse_any(docket.about(each.id)) }
  for each in file.divisions { refuse_any(docket.about(each.id)) }
  for each in file.mergers { refuse_any(docket.about(each.id)) }
  for each in file.claims { refuse_any(docket.about(each.id)) }
  for at, each in file.findings {
    invariant every earlier in file.findings[..at] {
      every appeal in file.findings { appeal.record != earlier.id or earlier.date < appeal.date }
    }

    check_appeals(docket.about(each.id), each.date)
  }

  for each in file.transfers { check_on_whole_record(docket.about(each.id), each.date) }
  for each in file.absences { check_on_whole_record(docket.about(each.id), each.from) }
  for each in file.disputes { check_on_whole_record(docket.about(each.id), each.from) }
  for each in file.testimony { check_on_testimony(docket.about(each.id), each) }

  // Which findings stand means nothing until each of them is known to fit.
  for each in file.findings { check_one_stands(each.id, docket) }
  for each in file.transfers { check_one_stands(each.id, docket) }
  for each in file.absences { check_one_stands(each.id, docket) }
  for each in file.disputes { check_one_stands(each.id, docket) }
  for each in file.testimony { check_separate_days(docket.standing_on(each), each) }
}

fn refuse_any(findings: [Finding]) {
  if findings.first() is some(finding) {
    fail refusal_of(finding, :closed_to_findings(finding.record))
  }
}

// Since each appeal is later than its finding, appeals can't go in a circle.
fn check_appeals(appeals: [Finding], found_on: Day) {
  claim if succeeds {
    every appeal in appeals { found_on < appeal.date }
  }

  if appeals.first_where(appeal => appeal.date <= found_on) is some(appeal) {
    fail refusal_of(appeal, :appeal_not_later(appeal.record))
  }

  check_on_whole_record(appeals, found_on)
}

fn check_on_whole_record(findings: [Finding], began: Day) {
  for finding in findings {
    id = finding.record
    if finding.kind == :permission { fail refusal_of(finding, :permission_without_testimony(id)) }
    if finding.from is not none or finding.to is not none {
      fail refusal_of(finding, :days_without_testimony(id))
    }

    if finding.date < began { fail refusal_of(finding, :dated_before_record(id)) }
  }
}

fn check_on_testimony(findings: [Finding], testimony: Testimony) {
  for finding in findings {
    if finding.granted_by == testimony.holder {
      fail refusal_of(finding, :granted_by_occupant(testimony.holder))
    }

    (from, to) = (finding.first_day(testimony), finding.last_day(testimony))
    if not testimony.span().has(from) or not testimony.span().has(to) {
      fail refusal_of(finding, :days_outside_testimony(testimony.id))
    }

    if to < from { fail refusal_of(finding, :days_run_backward) }
    if finding.date < testimony.from {
      fail refusal_of(finding, :dated_before_record(testimony.id))
    }
  }
}

fn check_one_stands(record: Name, docket: Docket) {
  if docket.about(record).filter(each => docket.stands(each)) is [first, second, ..] {
    fail refusal_of(second, :both_stand(first.id, record))
  }
}

fn check_separate_days(in_order: [Finding], testimony: Testimony) {
  for at in 1..in_order.size {
    (first, second) = (in_order[at - 1], in_order[at])
    if second.first_day(testimony) <= first.last_day(testimony) {
      fail refusal_of(second, :both_stand(first.id, testimony.id))
    }
  }
}

fn refusal_of(finding: Finding, problem: Problem) -> Refusal {
  Refusal { record: finding.id, problem }
}
