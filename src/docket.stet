// Keeps a case file's findings by the record that each is about, and works out which of them stand.
import format { Flat }
import ./listing { findings_in, is_appeal, shows_days }
import ./occupation { Occupation, cut }
import ./records { Finding, Name, Testimony }
import ./standing { are_appeals_later, is_piece_of, is_set_aside, standing_about, stands }

// A finding as a part lists it. One that's about testimony always has its `from` and `to`.
pub data FindingReport { finding: Flat<Finding>, stands: Bool }

pub type Docket {
  pub readonly findings: [Finding],
  by_record: Map<Name, List<Finding>>,
  set_aside: Set<Name>,  // The ids that a standing `set_aside` names.
}
  claim every each in @findings {
    @by_record.get(each.record) is some(found) and found.has(each)
  }
  claim every record, found in @by_record {
    every each in found { each.record == record and @findings.has(each) }
  }
  claim if are_appeals_later(@findings) {
    every id: Name { @set_aside.has(id) == is_set_aside(id, @findings) }
  }

pub spec fn Docket.is_of(self, findings: [Finding]) -> Bool {
  @findings == findings and are_appeals_later(findings)
}

pub fn Docket.new(findings: [Finding]) -> Docket {
  claim result.findings == findings

  Docket {
    findings,
    by_record: findings.group_by(finding => finding.record),
    set_aside: find_set_aside(findings),
  }
}

// In a checked file an appeal is later than its finding, so going back in time settles it first.
fn find_set_aside(findings: [Finding]) -> Set<Name> {
  claim if are_appeals_later(findings) {
    every id: Name { result.has(id) == is_set_aside(id, findings) }
  }

  latest_first = findings.sorted_by(each => -each.date.number)
  var ids = Set<Name>()
  for at, finding in latest_first {
    invariant if are_appeals_later(findings) {
      every id: Name {
        ids.has(id) == any each in latest_first[..at] {
          each.kind == :set_aside and each.record == id and stands(each, findings)
        }
      }
    }

    // Every later finding has been seen, and so each appeal against this one.
    prove every each in findings { each.date <= finding.date or latest_first[..at].has(each) }

    // So it's already settled whether this one stands.
    prove if are_appeals_later(findings) { stands(finding, findings) == not ids.has(finding.id) }
    if finding.kind == :set_aside and not ids.has(finding.id) { ids.add(finding.record) }
  }

  ids
}

pub fn Docket.about(self, record: Name) -> [Finding] {
  from self

  claim every each: Finding {
    result.has(each) == (@findings.has(each) and each.record == record)
  }

  if @by_record.get(record) is some(found) { found } else { [] }
}

// For a testimony, this is true even if only some days are set aside. Use `pieces_of` for those.
pub fn Docket.sets_aside(self, record: Name) -> Bool {
  claim if are_appeals_later(@findings) { result == is_set_aside(record, @findings) }

  @set_aside.has(record)
}

pub fn Docket.stands(self, finding: Finding) -> Bool {
  claim if are_appeals_later(@findings) and @findings.has(finding) {
    result == stands(finding, @findings)
  }

  not @sets_aside(finding.id)
}

// Returns the standing findings about a testimony, in order of their days.
pub fn Docket.standing_on(self, testimony: Testimony) -> List<Finding> {
  claim if are_appeals_later(@findings) {
    every each: Finding {
      result.has(each) == standing_about(testimony.id, @findings).has(each)
    }
  }

  @about(testimony.id).filter(each => @stands(each)).sorted_by(each => each.first_day(testimony))
}

pub fn Docket.pieces_of(self, testimony: Testimony) -> List<Occupation> {
  claim if are_appeals_later(@findings) {
    every each: Occupation { result.has(each) == is_piece_of(each, testimony, @findings) }
  }

  cut(testimony, @standing_on(testimony))
}

pub fn Docket.with_days_of(self, testimony: Testimony) -> List<Finding> {
  claim every each: Finding { result.has(each) == shows_days(each, testimony, @findings) }

  @about(testimony.id)
    .map(each => Finding { ..each, from: each.first_day(testimony), to: each.last_day(testimony) })
}

// Reports on these findings and on all of their appeals, in order of date and then of id.
pub fn Docket.report_on(self, take findings: List<Finding>) -> List<FindingReport> {
  claim every each: Finding {
    findings_in(result).has(each)
      == ((old findings).has(each) or is_appeal(each, findings_in(result), @findings))
  }

  claim if are_appeals_later(@findings) {
    every each in result {
      each.stands == not is_set_aside(each.finding.value.id, @findings)
    }
  }

  var at = 0
  while at < findings.size {
    invariant 0 <= at <= findings.size
    invariant every each: Finding {
      findings.has(each) == ((old findings).has(each) or is_appeal(each, findings[..at], @findings))
    }

    findings.extend(@about(findings[at].id))
    at += 1
  }

  findings.sort_by(each => (each.date, each.id))
  findings.map(each => FindingReport { finding: Flat(each), stands: @stands(each) })
}
