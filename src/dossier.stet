// Gathers the records that are about one part's ground, under any name that it has had, as the
// standing findings leave them.
import ./docket { Docket, FindingReport }
import ./land { Part }
import ./listing { is_about_ground, lists_findings, shows_days }
import ./occupation { Occupation }
import ./records { Absence, CaseFile, Claim, Dispute, Filed, Finding, Name, Testimony, Transfer }
import ./standing { are_appeals_later, is_piece_of, is_set_aside }

pub data Dossier {
  part: Part,
  occupations: List<Occupation>,  // The testimony, in the pieces that findings leave.
  transfers: List<Transfer>,
  absences: List<Absence>,
  disputes: List<Dispute>,
  claims: List<Claim>,
  findings: List<FindingReport>,
}

// Says that the dossier has just what the standing findings leave of the records about the part's
// ground. It reads each record's plot itself, so that it can't share a mistake in `filed_under`.
pub spec fn is_gathered(dossier: Dossier, file: CaseFile, part: Part) -> Bool {
  dossier.part == part
    and every piece: Occupation {
      dossier.occupations.has(piece) == any each in file.testimony {
        part.lies_in(each.plot) and is_piece_of(piece, each, file.findings)
      }
    }
    and are_same(
      dossier.transfers,
      file.transfers.filter(each => is_kept(each.id, each.plot, file, part)),
    )
    and are_same(
      dossier.absences,
      file.absences.filter(each => is_kept(each.id, each.plot, file, part)),
    )
    and are_same(
      dossier.disputes,
      file.disputes.filter(each => is_kept(each.id, each.plot, file, part)),
    )
    and are_same(dossier.claims, file.claims.filter(each => part.lies_in(each.plot)))
}

spec fn is_kept(id: Name, plot: Name, file: CaseFile, part: Part) -> Bool {
  part.lies_in(plot) and not is_set_aside(id, file.findings)
}

spec fn are_same<T: Copy + Equal>(chosen: [T], wanted: [T]) -> Bool {
  every record in wanted { chosen.has(record) } and every record in chosen { wanted.has(record) }
}

spec fn are_about<T: Filed + Copy + Equal>(chosen: [T], records: [T], part: Part) -> Bool {
  every record in records { chosen.has(record) or not part.lies_in(record.filed_under()) }
    and every record in chosen { records.has(record) and part.lies_in(record.filed_under()) }
}

// A case file's records by plot, so that a district's file isn't searched again for each part.
pub type Archive {
  pub readonly testimony: Shelf<Testimony>,
  pub readonly transfers: Shelf<Transfer>,
  pub readonly absences: Shelf<Absence>,
  pub readonly disputes: Shelf<Dispute>,
  pub readonly claims: Shelf<Claim>,
  pub readonly docket: read Docket,
}

pub spec fn Archive.is_of(self, file: CaseFile) -> Bool {
  @testimony.records == file.testimony
    and @transfers.records == file.transfers
    and @absences.records == file.absences
    and @disputes.records == file.disputes
    and @claims.records == file.claims
    and @docket.is_of(file.findings)
}

pub fn Archive.new(file: CaseFile, docket: Docket) -> Archive {
  claim if docket.is_of(file.findings) { result.is_of(file) }

  Archive {
    testimony: Shelf.of(file.testimony),
    transfers: Shelf.of(file.transfers),
    absences: Shelf.of(file.absences),
    disputes: Shelf.of(file.disputes),
    claims: Shelf.of(file.claims),
    docket,
  }
}

pub fn Archive.dossier(self, part: Part) -> Dossier {
  claim every file: CaseFile {
    if @is_of(file) {
      is_gathered(result, file, part) and lists_findings(result.findings, file, part)
    }
  }

  testimony = @testimony.about(part)
  var transfers = @transfers.about(part)
  var absences = @absences.about(part)
  var disputes = @disputes.about(part)
  findings = findings_about(testimony, transfers, absences, disputes, @docket)
  prove every file: CaseFile {
    if @is_of(file) {
      every each: Finding { findings.has(each) == is_about_ground(each, file, part) }
    }
  }

  transfers.retain(each => not @docket.sets_aside(each.id))
  absences.retain(each => not @docket.sets_aside(each.id))
  disputes.retain(each => not @docket.sets_aside(each.id))
  Dossier {
    part,
    occupations: pieces_of(testimony, @docket),
    transfers,
    absences,
    disputes,
    claims: @claims.about(part),
    findings: @docket.report_on(findings),
  }
}

fn findings_about(
  testimony: [Testimony],
  transfers: [Transfer],
  absences: [Absence],
  disputes: [Dispute],
  docket: Docket,
) -> List<Finding> {
  claim every found: Finding {
    result.has(found)
      == (any each in testimony { shows_days(found, each, docket.findings) }
        or (docket.findings.has(found)
          and (any each in transfers { each.id == found.record }
            or any each in absences { each.id == found.record }
            or any each in disputes { each.id == found.record })))
  }

  var findings = List<Finding>()
  for each in testimony { findings.append(docket.with_days_of(each)) }
  for each in transfers { findings.extend(docket.about(each.id)) }
  for each in absences { findings.extend(docket.about(each.id)) }
  for each in disputes { findings.extend(docket.about(each.id)) }
  findings
}

fn pieces_of(testimony: [Testimony], docket: Docket) -> List<Occupation> {
  claim if are_appeals_later(docket.findings) {
    every piece: Occupation {
      result.has(piece) == any each in testimony { is_piece_of(piece, each, docket.findings) }
    }
  }

  testimony.flat_map(each => docket.pieces_of(each))
}

pub type Shelf<T: Filed + Copy + Equal> { pub readonly records: [T], by_plot: Map<Name, List<T>> }
  claim every record in @records {
    @by_plot.get(record.filed_under()) is some(found) and found.has(record)
  }
  claim every plot, found in @by_plot {
    every record in found { record.filed_under() == plot and @records.has(record) }
  }

fn Shelf.of(records: [T]) -> Shelf<T> {
  claim result.records == records

  Shelf { records, by_plot: records.group_by(record => record.filed_under()) }
}

fn Shelf.about(self, part: Part) -> List<T> {
  claim are_about(result, @records, part)

  var records = List<T>()
  for stage in part.route {
    if @by_plot.get(stage.plot) is some(found) { records.extend(found) }
  }

  records
}
