// A slow model of what findings do to a case file, which looks at one day at a time. It shares none
// of the library's logic, and has to stay that way.
import ./calendar { Day }
import ./records { CaseFile, Finding, Name, Testimony }

pub fn stands(file: CaseFile, finding: Finding) -> Bool {
  standing_about(file, finding.id).is_empty()
}

fn standing_about(file: CaseFile, record: Name) -> List<Finding> {
  file.findings.filter(each => each.record == record and stands(file, each))
}

fn covers(finding: Finding, day: Day) -> Bool {
  (finding.from else day) <= day and day <= (finding.to else day)
}

fn days_of(testimony: Testimony) -> List<Day> {
  List.filled_by(testimony.to.number - testimony.from.number + 1, n => testimony.from.plus(n))
}

// Says whether two standing findings are about one record, and not about separate days of it.
pub fn has_overlap(file: CaseFile) -> Bool {
  file.findings.any(finding => {
    standing = standing_about(file, finding.record)
    if standing.size < 2 { return false }
    testimony = file.testimony.first_where(each => each.id == finding.record) else return true
    days_of(testimony).any(day => standing.count(each => covers(each, day)) > 1)
  })
}

// Returns the file with its records as the standing findings leave them.
pub fn as_found(file: CaseFile) -> CaseFile {
  CaseFile {
    ..file,
    testimony: file.testimony.flat_map(each => pieces_of(each, standing_about(file, each.id))),
    transfers: file.transfers.filter(each => standing_about(file, each.id).is_empty()),
    absences: file.absences.filter(each => standing_about(file, each.id).is_empty()),
    disputes: file.disputes.filter(each => standing_about(file, each.id).is_empty()),
    findings: [],
  }
}

fn pieces_of(testimony: Testimony, standing: [Finding]) -> List<Testimony> {
  if standing.is_empty() { return [testimony] }

  var pieces = List<Testimony>()
  days = days_of(testimony)
  for run in days.chunks_by(day => standing.find_where(each => covers(each, day))) {
    finding = standing.first_where(each => covers(each, run[0]))
    if finding?.kind == :set_aside { continue }
    holder = finding?.granted_by else testimony.holder
    pieces.push(Testimony { ..testimony, holder, from: run[0], to: run[run.size - 1] })
  }

  pieces
}

// Returns the findings that a part of these plots lists, each with whether it stands.
pub fn listed_for(file: CaseFile, plots: [Name]) -> List<(Finding, Bool)> {
  file.findings
    .filter(each => plots.has(plot_of(file, each.id)))
    .sorted_by(each => "{each.date} {each.id}")
    .map(each => (as_shown(file, each), stands(file, each)))
}

fn plot_of(file: CaseFile, record: Name) -> Name {
  if file.findings.first_where(each => each.id == record) is some(finding) {
    return plot_of(file, finding.record)
  }

  file.testimony.first_where(each => each.id == record)?.plot
    else file.transfers.first_where(each => each.id == record)?.plot
    else file.absences.first_where(each => each.id == record)?.plot
    else file.disputes.first_where(each => each.id == record)?.plot
    else panic("a finding names a record")
}

fn as_shown(file: CaseFile, finding: Finding) -> Finding {
  testimony = file.testimony.first_where(each => each.id == finding.record) else return finding
  days = days_of(testimony).filter(day => covers(finding, day))
  Finding { ..finding, from: days.min(), to: days.max() }
}
