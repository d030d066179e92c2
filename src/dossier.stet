// Gathers the records that are about one part's ground, under any name that it has had.
import ./land { Part }
import ./records { Absence, CaseFile, Claim, Dispute, Filed, Name, Testimony, Transfer }

pub data Dossier {
  part: Part,
  testimony: List<Testimony>,
  transfers: List<Transfer>,
  absences: List<Absence>,
  disputes: List<Dispute>,
  claims: List<Claim>,
}

// A case file's records by plot, so that a district's file isn't searched again for each part.
pub type Archive {
  pub readonly testimony: Shelf<Testimony>,
  pub readonly transfers: Shelf<Transfer>,
  pub readonly absences: Shelf<Absence>,
  pub readonly disputes: Shelf<Dispute>,
  pub readonly claims: Shelf<Claim>,
}

pub fn Archive.new(file: CaseFile) -> Archive {
  claim result.claims.records == file.claims

  Archive {
    testimony: Shelf.of(file.testimony),
    transfers: Shelf.of(file.transfers),
    absences: Shelf.of(file.absences),
    disputes: Shelf.of(file.disputes),
    claims: Shelf.of(file.claims),
  }
}

pub fn Archive.dossier(self, part: Part) -> Dossier {
  claim result.part == part
  claim every each in @claims.records {
    if part.lies_in(each.plot) { result.claims.has(each) }
  }

  // Nothing that could add time comes from another part's ground.
  claim every each in result.testimony { @testimony.records.has(each) and part.lies_in(each.plot) }
  claim every each in result.transfers { @transfers.records.has(each) and part.lies_in(each.plot) }

  Dossier {
    part,
    testimony: @testimony.about(part),
    transfers: @transfers.about(part),
    absences: @absences.about(part),
    disputes: @disputes.about(part),
    claims: @claims.about(part),
  }
}

pub type Shelf<T: Filed + Copy + Equal> { pub readonly records: [T], by_plot: Map<Name, List<T>> }
  claim every record in @records {
    @by_plot.get(record.filed_under()) is some(found) and found.has(record)
  }
  claim every plot, found in @by_plot {
    every record in found { record.filed_under() == plot and @records.has(record) }
  }

fn Shelf.of(records: [T]) -> Shelf<T> {
  claim result.records == records

  Shelf { records, by_plot: records.group_by(record => record.filed_under()) }
}

fn Shelf.about(self, part: Part) -> List<T> {
  // A part gets all of the records about its own ground, and none about another part's.
  claim every record in @records {
    if part.lies_in(record.filed_under()) { result.has(record) }
  }

  claim every record in result { @records.has(record) and part.lies_in(record.filed_under()) }

  var records = List<T>()
  for stage in part.route {
    if @by_plot.get(stage.plot) is some(found) { records.extend(found) }
  }

  records
}
