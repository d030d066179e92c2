// Short ways to write the cases that tests need, and to hear them.
import time
import ./calendar { Day, Span }
import ./chain { Chain }
import ./docket { Docket }
import ./dossier { Archive, Dossier }
import ./land { Land }
import ./possession { assess }
import ./records {
  Absence, AbsenceKind, CaseFile, Claim, Dispute, Division, Finding, Merger, Name, Piece, Rule,
  Testimony, Transfer, TransferKind,
}
import ./refusal { Refusal }
import ./wording { word_report }

pub fn day(text: Str) -> Day {
  Day.of(time.Date.parse(text) else panic("a test's dates are real"))
}

pub fn span(from: Str, to: Str) -> Span { Span { from: day(from), to: day(to) } }

// A case file that's being written. A record's id is a letter and its place in its list, as in T1.
pub data Draft { file: CaseFile }

// Every case starts from this, and says for itself what it changes. It has no records or claims.
pub fn draft() -> Draft {
  rule = Rule {
    id: "R1",
    from: day("1950-01-01"),
    required_years: 30,
    dispute: :restart,
    forced_absence: :pause,
    voluntary_absence: :pause,
    restart_after_days_away: 365,
  }

  people: List<Name> = ["Keza", "Mugabo", "Uwase", "Gatete"]
  Draft { file: CaseFile { as_of: day("2020-12-31"), rules: [rule], people, plots: ["A", "B"] } }
}

// A marsh of that many plots, which is pooled and shared out twice, with no `within`.
pub fn marsh(plots: Size, first_shares: Size, second_shares: Size) -> Draft {
  var file = CaseFile { ..draft().file, plots: List.filled_by(plots, n => plot_name(0, n)) }
  var standing = copy file.plots
  for (round, shares) in [(1, first_shares), (2, second_shares)] {
    pooled: Name = "marsh{round}"
    date = day("200{round}-01-01")
    file.mergers.push(Merger { id: "M{round}", date, plots: standing, into: pooled })
    standing = List.filled_by(shares, n => plot_name(round, n))
    into = standing.map(plot => Piece { plot })
    file.divisions.push(Division { id: "V{round}", date, plot: pooled, into })
  }

  Draft { file }
}

fn plot_name(round: Int, number: Int) -> Name { "p{round}-{number}" }

pub fn Draft.heard_on(take self, as_of: Str) -> Draft {
  @file.as_of = day(as_of)
  self
}

pub fn Draft.divided(take self, plot: Name, first: Name, second: Name, date: Str) -> Draft {
  into: List<Piece> = [Piece { plot: first }, Piece { plot: second }]
  @file.divisions.push(Division { id: "V{@file.divisions.size + 1}", date: day(date), plot, into })
  self
}

pub fn Draft.merged(take self, first: Name, second: Name, into: Name, date: Str) -> Draft {
  id: Name = "M{@file.mergers.size + 1}"
  @file.mergers.push(Merger { id, date: day(date), plots: [first, second], into })
  self
}

pub fn Draft.occupied(
  take self,
  holder: Name,
  plot: Name,
  from: Str,
  to: Str = "2020-12-31",
  witness: Name = "a neighbor",
) -> Draft {
  id: Name = "T{@file.testimony.size + 1}"
  @file.testimony.push(Testimony {
    id,
    witness,
    given: day(to),
    holder,
    plot,
    from: day(from),
    to: day(to),
  })

  self
}

pub fn Draft.sold(take self, from: Name, to: Name, plot: Name, date: Str) -> Draft {
  @transferred(:sale, from, to, plot, date)
}

pub fn Draft.inherited(take self, from: Name, to: Name, plot: Name, date: Str) -> Draft {
  @transferred(:inheritance, from, to, plot, date)
}

pub fn Draft.transferred(
  take self,
  kind: TransferKind,
  from: Name,
  to: Name,
  plot: Name,
  date: Str,
) -> Draft {
  id: Name = "S{@file.transfers.size + 1}"
  @file.transfers.push(Transfer { id, date: day(date), kind, plot, from, to })
  self
}

pub fn Draft.away(
  take self,
  holder: Name,
  plot: Name,
  kind: AbsenceKind,
  from: Str,
  to: Str?,
) -> Draft {
  id: Name = "A{@file.absences.size + 1}"
  @file.absences.push(Absence {
    id,
    kind,
    holder,
    plot,
    from: day(from),
    to: to.map(text => day(text)),
  })

  self
}

pub fn Draft.disputed(take self, raised_by: Name, plot: Name, from: Str, to: Str?) -> Draft {
  id: Name = "D{@file.disputes.size + 1}"
  @file.disputes.push(Dispute {
    id,
    raised_by,
    plot,
    from: day(from),
    to: to.map(text => day(text)),
  })

  self
}

pub fn Draft.claimed(take self, claimant: Name, plot: Name) -> Draft {
  @file.claims.push(Claim { id: "C{@file.claims.size + 1}", claimant, plot })
  self
}

const finding_date = "2025-06-01"

pub fn Draft.set_aside(
  take self,
  record: Name,
  from: Str? = none,
  to: Str? = none,
  date: Str = finding_date,
  officer: Name = "Uwera",
) -> Draft {
  @found(record, none, from, to, date, officer)
}

pub fn Draft.permitted(
  take self,
  record: Name,
  granted_by: Name,
  from: Str? = none,
  to: Str? = none,
  date: Str = finding_date,
  officer: Name = "Uwera",
) -> Draft {
  @found(record, granted_by, from, to, date, officer)
}

fn Draft.found(
  take self,
  record: Name,
  granted_by: Name?,
  from: Str?,
  to: Str?,
  date: Str,
  officer: Name,
) -> Draft {
  @file.findings.push(Finding {
    id: "F{@file.findings.size + 1}",
    date: day(date),
    officer,
    kind: if granted_by is none { :set_aside } else { :permission },
    record,
    granted_by,
    from: from.map(text => day(text)),
    to: to.map(text => day(text)),
  })

  self
}

// Adds a rule that is a changed copy of the last one.
pub fn Draft.amended(take self, from: Str, change: fn(edit Rule)) -> Draft {
  last = @file.rules[@file.rules.size - 1]
  var rule = Rule { ..last, id: "R{@file.rules.size + 1}", from: day(from) }
  change(edit rule)
  @file.rules.push(rule)
  self
}

// `route` is the part's plots, with spaces between them.
pub fn Draft.dossier(self, route: Str) -> Dossier {
  parts = Land.trace(@file, @file.plots).parts()
  part = parts.first_where(each => each.plots().join(" ") == route) else panic("that's a part")
  Archive.new(@file, Docket.new(@file.findings)).dossier(part)
}

// Returns the part's dossier, and the chain that leads to Keza on it.
pub fn Draft.traced_to_keza(self, route: Str = "A") -> (Dossier, Chain) {
  dossier = @dossier(route)
  chain = Chain.trace("Keza", dossier.transfers)
  (dossier, chain)
}

pub fn worded(case: Draft) -> Text { word_report(assess(case.file)) }

pub fn refusal_of(file: CaseFile) -> Refusal? {
  _ = assess(file) catch refusal { return refusal }
  none
}

// Returns the refusal as it's printed, or "none".
pub fn complaint(case: Draft) -> Text {
  if refusal_of(case.file) is some(refusal) { "{refusal}" } else { "none" }
}
