// Short ways to write the values that tests need.
import time
import ./calendar { Day, Span }
import ./records { CaseFile, Division, Merger, Name, Piece, Rule }

pub fn day(text: Str) -> Day {
  Day.of(time.Date.parse(text) else panic("a test's dates are real"))
}

pub fn span(from: Str, to: Str) -> Span { Span { from: day(from), to: day(to) } }

// A case file that's being written. A record's id is a letter and its place in its list, as in T1.
pub data Draft { file: CaseFile }

// Starts a case that's heard at the end of 2020, under one rule that requires 30 years.
pub fn draft() -> Draft {
  rule = Rule {
    id: "R1",
    from: day("1950-01-01"),
    required_years: 30,
    dispute: :restart,
    forced_absence: :pause,
    voluntary_absence: :pause,
    restart_after_days_away: 365,
  }

  people: List<Name> = ["Keza", "Mugabo", "Uwase", "Gatete"]
  Draft { file: CaseFile { as_of: day("2020-12-31"), rules: [rule], people, plots: ["A", "B"] } }
}

pub fn Draft.divided(take self, plot: Name, first: Name, second: Name, date: Str) -> Draft {
  into: List<Piece> = [Piece { plot: first }, Piece { plot: second }]
  @file.divisions.push(Division { id: "V{@file.divisions.size + 1}", date: day(date), plot, into })
  self
}

pub fn Draft.merged(take self, first: Name, second: Name, into: Name, date: Str) -> Draft {
  id: Name = "M{@file.mergers.size + 1}"
  @file.mergers.push(Merger { id, date: day(date), plots: [first, second], into })
  self
}
