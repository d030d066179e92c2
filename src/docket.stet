// Keeps a case file's findings by the record that each is about, and works out which of them stand.
import format { Flat }
import ./records { Finding, Name, Testimony }

// A finding as a part lists it. One that's about testimony always has its `from` and `to`.
pub data FindingReport { finding: Flat<Finding>, stands: Bool }

pub type Docket {
  by_record: Map<Name, List<Finding>>,
  set_aside: Set<Name>,  // The ids that a standing `set_aside` names.
}

pub fn Docket.new(findings: [Finding]) -> Docket {
  Docket {
    by_record: findings.group_by(finding => finding.record),
    set_aside: find_set_aside(findings),
  }
}

// In a checked file an appeal is later than its finding, so going back in time settles it first.
fn find_set_aside(findings: [Finding]) -> Set<Name> {
  var ids = Set<Name>()
  for finding in findings.sorted_by(each => -each.date.number) {
    if finding.kind == :set_aside and not ids.has(finding.id) { ids.add(finding.record) }
  }

  ids
}

pub fn Docket.about(self, record: Name) -> [Finding] {
  from self

  if @by_record.get(record) is some(found) { found } else { [] }
}

// A testimony counts even if only some of its days are set aside.
pub fn Docket.sets_aside(self, record: Name) -> Bool { @set_aside.has(record) }

pub fn Docket.stands(self, finding: Finding) -> Bool { not @sets_aside(finding.id) }

// Returns the standing findings about a testimony, in order of their days.
pub fn Docket.standing_on(self, testimony: Testimony) -> List<Finding> {
  @about(testimony.id).filter(each => @stands(each)).sorted_by(each => each.first_day(testimony))
}

pub fn Docket.with_days_of(self, testimony: Testimony) -> List<Finding> {
  @about(testimony.id)
    .map(each => Finding { ..each, from: each.first_day(testimony), to: each.last_day(testimony) })
}

// Reports on these findings and on all of their appeals, in order of date and then of id.
pub fn Docket.report_on(self, take findings: List<Finding>) -> List<FindingReport> {
  var at = 0
  while at < findings.size {
    findings.extend(@about(findings[at].id))
    at += 1
  }

  findings.sort_by(each => (each.date, each.id))
  findings.map(each => FindingReport { finding: Flat(each), stands: @stands(each) })
}
