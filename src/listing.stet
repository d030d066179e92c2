// Says which findings a part has to list, for the claims of `assess`. None of this runs, and it has
// to stay apart from the code that it judges.
import ./docket { FindingReport }
import ./land { Part }
import ./records { CaseFile, Finding, Testimony }
import ./standing { is_set_aside }

// Says that the list has just the findings about the records of the part's ground, and the appeals
// against those that it has. Since an appeal is later than its finding, only one set of them fits.
pub spec fn lists_findings(reports: [FindingReport], file: CaseFile, part: Part) -> Bool {
  opaque

  listed = findings_in(reports)
  every each in reports {
    each.stands == not is_set_aside(each.finding.value.id, file.findings)
  }
    and every each: Finding {
      listed.has(each)
        == (is_about_ground(each, file, part) or is_appeal(each, listed, file.findings))
    }
}

pub spec fn findings_in(reports: [FindingReport]) -> [Finding] {
  reports.map(each => each.finding.value)
}

pub spec fn is_appeal(finding: Finding, against: [Finding], on_file: [Finding]) -> Bool {
  on_file.has(finding) and any each in against { each.id == finding.record }
}

pub spec fn is_about_ground(shown: Finding, file: CaseFile, part: Part) -> Bool {
  opaque

  any each in file.testimony {
    part.lies_in(each.plot) and shows_days(shown, each, file.findings)
  }
    or (file.findings.has(shown)
      and (any each in file.transfers { part.lies_in(each.plot) and each.id == shown.record }
        or any each in file.absences { part.lies_in(each.plot) and each.id == shown.record }
        or any each in file.disputes { part.lies_in(each.plot) and each.id == shown.record }))
}

// Says that this is a finding about the testimony, with its days filled in.
pub spec fn shows_days(shown: Finding, testimony: Testimony, on_file: [Finding]) -> Bool {
  opaque

  any each in on_file {
    each.record == testimony.id
      and shown
        == Finding { ..each, from: each.from else testimony.from, to: each.to else testimony.to }
  }
}
