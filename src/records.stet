// What officers supply: a case file, and each kind of record in it.
import json { Json }
import ./calendar { Day, Span, Years }

// Names are printed in the report, where a line break could pass for a finding.
pub type Name = Text where is_printable(it), "must not be blank or hold a control character"

fn is_printable(text: Str) -> Bool {
  not text.is_blank() and not text.chars.any(char => char.is_unsafe_to_print())
}

pub data CaseFile {
  as_of: Day,  // The last day that can be counted.
  rules: List<Rule>,
  people: List<Name>,
  plots: List<Name>,  // The original plots. Divisions and mergers name the others.
  divisions: List<Division> = [],
  mergers: List<Merger> = [],
  transfers: List<Transfer> = [],
  testimony: List<Testimony> = [],
  absences: List<Absence> = [],
  disputes: List<Dispute> = [],
  claims: List<Claim> = [],
  findings: List<Finding> = [],
}

pub CaseFile is Json

// A field that isn't known is refused, since a misspelled "disputes" would hide them all.
pub fn CaseFile.from_json(source: [u8]) -> CaseFile { json.decode_strict<CaseFile>(source) }

pub type Interruption = pause | restart
pub type DayCount = Int where it >= 0

// The law from one day until the next rule begins.
pub data Rule {
  id: Name,
  from: Day,
  required_years: Years,
  dispute: Interruption,
  forced_absence: Interruption,
  voluntary_absence: Interruption,
  restart_after_days_away: DayCount? = none,  // A longer voluntary absence restarts the count.
}

pub spec fn are_in_order(rules: [Rule]) -> Bool {
  every i in 1..rules.size { rules[i - 1].from < rules[i].from }
}

// The last of the rules to have begun by that day.
pub spec fn rule_on(rules: [Rule], day: Day) -> Rule? {
  at = rules.find_last_where(rule => rule.from <= day) else return none
  rules[at]
}

// Returns how many more days of voluntary absence the rule allows, or none if it sets no limit.
pub fn Rule.days_away_left(self, days_away: DayCount) -> DayCount? {
  max(try @restart_after_days_away - days_away, 0)
}

pub data Division { id: Name, date: Day, plot: Name, into: List<Piece> }
  where into.size >= 2, "a division makes at least two plots"

// A plot that a division makes. If the divided plot had been merged, `within` can name the earlier
// plots that this one lies in. Without that, it's taken to hold some of each.
pub data Piece { plot: Name, within: List<Name> = [] }

pub data Merger { id: Name, date: Day, plots: List<Name>, into: Name }
  where plots.size >= 2, "a merger joins at least two plots"

pub type TransferKind = inheritance | sale | gift

pub data Transfer { id: Name, date: Day, kind: TransferKind, plot: Name, from: Name, to: Name }
  where from != to, "a transfer is between two different people"

// A witness's word that the holder occupied the plot.
pub data Testimony {
  id: Name,
  witness: Name,
  given: Day,
  holder: Name,
  plot: Name,
  from: Day,
  to: Day,
} where from <= to <= given, "testimony can't end before it begins, or after it was given"

pub fn Testimony.span(self) -> Span { Span { from: @from, to: @to } }

pub type AbsenceKind = forced | voluntary

// With no `to`, the holder hasn't come back.
pub data Absence {
  id: Name,
  kind: AbsenceKind,
  holder: Name,
  plot: Name,
  from: Day,
  to: Day? = none,
} where from <= (to else from), "an absence can't end before it begins"

pub fn Absence.span(self) -> Span { Span.open_ended(@from, @to) }

// With no `to`, the dispute hasn't been settled.
pub data Dispute { id: Name, raised_by: Name, plot: Name, from: Day, to: Day? = none }
  where from <= (to else from), "a dispute can't end before it begins"

pub fn Dispute.span(self) -> Span { Span.open_ended(@from, @to) }

pub data Claim { id: Name, claimant: Name, plot: Name }

pub type FindingKind = set_aside | permission

// What an officer decided about a record. One that's about another finding is an appeal.
pub data Finding {
  id: Name,
  date: Day,
  officer: Name,
  kind: FindingKind,
  record: Name,
  granted_by: Name? = none,
  from: Day? = none,  // `from` and `to` can narrow it to some days of a testimony.
  to: Day? = none,
}
  where (kind == :permission) == (granted_by is not none),
    "a permission needs granted_by, and no other finding can have it"

// The days that it covers of the testimony that it's about.
pub fn Finding.first_day(self, testimony: Testimony) -> Day { @from else testimony.from }
pub fn Finding.last_day(self, testimony: Testimony) -> Day { @to else testimony.to }

// A record that is about one plot.
pub trait Filed { filed_under(self) -> Name }

pub Transfer is Filed {
  fn filed_under(self) -> Name { @plot }
}

pub Testimony is Filed {
  fn filed_under(self) -> Name { @plot }
}

pub Absence is Filed {
  fn filed_under(self) -> Name { @plot }
}

pub Dispute is Filed {
  fn filed_under(self) -> Name { @plot }
}

pub Claim is Filed {
  fn filed_under(self) -> Name { @plot }
}
