// Makes up small, crowded case files, whose dates often fall on or beside each other.
import random
import ./calendar { Day }
import ./findings_model { has_overlap }
import ./helpers { day, draft }
import ./land_model { plot_names, routes_to, standing_on }
import ./records {
  Absence, AbsenceKind, CaseFile, Claim, Dispute, Division, Finding, Interruption, Merger, Name,
  Piece, Rule, Testimony, Transfer, TransferKind,
}

const people: List<Name> = ["Keza", "Keza", "Keza", "Mugabo", "Mugabo", "Uwase", "Gatete"]

pub fn random_case(seed: u64) -> CaseFile {
  var dice = Dice { rng: random.new(seed) }
  var file = dice.land(5)
  file.rules = [dice.rule("R1", day("1998-01-01")), dice.rule("R2", dice.day())]
  for days_ahead in [1, 200] {
    if dice.rng.chance(0.3) {
      file.rules.push(dice.rule("R+{days_ahead}", as_of().plus(days_ahead)))
    }
  }

  // The original plots come up most, since their records reach the most parts.
  plots = file.plots + file.plots + plot_names(file)
  for n in 0..dice.rng.below(8) { file.testimony.push(dice.testimony("T{n}", plots)) }

  // By chance alone, a parcel of several parts would hardly ever be met.
  if dice.rng.chance(0.3) {
    for plot in file.plots {
      file.testimony.push(Testimony {
        ..dice.testimony("T{plot}", [plot]),
        holder: "Keza",
        to: as_of(),
      })
    }
  }

  for n in 0..dice.rng.below(5) { file.transfers.push(dice.transfer("S{n}", file)) }
  for n in 0..dice.rng.below(5) {
    (from, to) = dice.interruption()
    kind = dice.pick(AbsenceKind.all)
    file.absences.push(Absence {
      id: "A{n}",
      kind,
      holder: dice.pick(people),
      plot: dice.pick(plots),
      from,
      to,
    })
  }

  for n in 0..dice.rng.below(3) {
    (from, to) = dice.interruption()
    file.disputes.push(Dispute {
      id: "D{n}",
      raised_by: dice.pick(people),
      plot: dice.pick(plots),
      from,
      to,
    })
  }

  for n in 0..=dice.rng.below(2) {
    file.claims.push(Claim { id: "C{n}", claimant: dice.pick(people), plot: dice.pick(plots) })
  }

  for edit each in file.testimony {
    if dice.rng.chance(0.7) { each.witness = dice.pick(people) }
  }

  file
}

// Returns a case in which each transfer is also made the other way, that day or on another.
pub fn random_case_with_returns(seed: u64) -> CaseFile {
  var file = random_case(seed), dice = Dice { rng: random.new(seed) }
  for first in copy file.transfers {
    other = if dice.rng.chance(0.3) { first } else { dice.transfer(first.id, file) }
    file.transfers.push(Transfer { ..other, id: "{first.id} back", from: first.to, to: first.from })
  }

  file
}

// Each finding fits its record. Unless `may_overlap` is set, the whole file is one to accept.
pub fn random_case_with_findings(seed: u64, may_overlap: Bool = false) -> CaseFile {
  var file = random_case(seed), dice = Dice { rng: random.new(~seed) }
  records = file.testimony.flat_map(each => List.filled(4, each.id))
    + file.transfers.map(each => each.id)
    + file.absences.map(each => each.id)
    + file.disputes.map(each => each.id)
  if records.is_empty() { return file }

  for n in 0..=dice.rng.below(8) {
    size_before = file.findings.size
    file.findings.push(dice.finding("F{n}", dice.pick(records), file))
    for appeal in 0..dice.pick([0, 0, 0, 0, 1, 2, 3]) {
      file.findings.push(dice.appeal("F{n}.{appeal}", dice.pick(file.findings[size_before..])))
    }

    if not may_overlap and has_overlap(file) { file.findings.truncate(size_before) }
  }

  dice.rng.shuffle(edit file.findings)
  file
}

// Returns a case with findings, in which everyone who was there by permission was also away.
pub fn random_case_with_caretakers_away(seed: u64) -> CaseFile {
  var file = random_case_with_findings(seed), dice = Dice { rng: random.new(seed) }
  plots = file.plots + plot_names(file)
  for each in file.testimony {
    if not file.findings.any(found => found.record == each.id and found.kind == :permission) {
      continue
    }

    (from, to) = dice.interruption()
    (kind, plot) = (dice.pick(AbsenceKind.all), dice.pick([each.plot, dice.pick(plots)]))
    file.absences.push(Absence { id: "{each.id} away", kind, holder: each.holder, plot, from, to })
  }

  file
}

// Returns a file that has only plots, but more divisions and mergers than a whole case does.
pub fn random_land(seed: u64) -> CaseFile {
  var dice = Dice { rng: random.new(seed) }
  dice.land(10)
}

fn as_of() -> Day { day("2001-12-31") }

type Dice { rng: random.Rng }

fn Dice.pick<T: Copy>(edit self, items: [T]) -> T { items[@rng.below(items.size)] }

// Returns one of 24 days, in pairs, from early in 1999 to as_of.
fn Dice.day(edit self) -> Day { as_of().plus(-96 * @rng.below(12) - @rng.below(2)) }

fn Dice.land(edit self, max_changes: Size) -> CaseFile {
  var file = CaseFile { ..draft().file, as_of: as_of(), plots: ["A", "B", "C"] }
  file.plots.truncate(@pick([1, 2, 2, 3]))
  var dates = List<Day>()
  for _ in 0..@rng.below(max_changes + 1) { dates.push(@day()) }
  for n, date in dates.sorted() {
    var standing = standing_on(file, date)
    @rng.shuffle(edit standing)
    if standing.size >= 2 and @rng.chance(0.5) {
      standing.truncate(@pick([2, 2, 3]))
      file.mergers.push(Merger { id: "M{n}", date, plots: standing, into: "m{n}" })
    } else {
      file.divisions.push(@division(n, date, standing[0], file))
    }
  }

  @rng.shuffle(edit file.divisions)
  @rng.shuffle(edit file.mergers)
  file
}

fn Dice.division(edit self, n: Int, date: Day, plot: Name, file: CaseFile) -> Division {
  routes = routes_to(file, plot)
  earlier_plots = routes.flat_map(route => route)
  var into = List<Piece>()
  for letter in ["x", "y", "z"].first_items(@pick([2, 2, 3])) {
    var within = List<Name>()
    for _ in 0..@pick([0, 1, 1, 2]) { within.push(@pick(earlier_plots)) }
    into.push(Piece { plot: "{letter}{n}", within })
  }

  // A division has to give every part to some new plot.
  is_whole = routes.all(route => {
    into.any(piece => piece.within.is_empty() or piece.within.any(name => route.has(name)))
  })

  if not is_whole { into[0].within.clear() }
  Division { id: "V{n}", date, plot, into }
}

fn Dice.rule(edit self, id: Name, from: Day) -> Rule {
  allowance = @pick([0, 1, 96, 97, 150])
  Rule {
    id,
    from,
    required_years: @pick([1, 1, 2]),
    dispute: @pick(Interruption.all),
    forced_absence: @pick([Interruption.pause, :pause, :restart]),
    voluntary_absence: @pick([Interruption.pause, :pause, :restart]),
    restart_after_days_away: if @rng.chance(0.7) { allowance } else { none },
  }
}

fn Dice.testimony(edit self, id: Name, plots: [Name]) -> Testimony {
  ends = [@day(), if @rng.chance(0.4) { as_of().plus(@pick([0, 0, 1])) } else { @day() }].sorted()
  holder = @pick(people)
  Testimony {
    id,
    witness: "W",
    given: as_of().plus(1),
    holder,
    plot: @pick(plots),
    from: ends[0],
    to: ends[1],
  }
}

// A transfer has to name a plot that stood on its day.
fn Dice.transfer(edit self, id: Name, file: CaseFile) -> Transfer {
  date = @day()
  standing = standing_on(file, date.plus(-1)) + standing_on(file, date)
  to = @pick(people)
  from = @pick(people.filter(person => person != to))
  Transfer { id, date, kind: @pick(TransferKind.all), plot: @pick(standing), from, to }
}

fn Dice.interruption(edit self) -> (Day, Day?) {
  from = @day()
  to = from.plus(@pick([0, 1, 95, 96, 192]))
  (from, if @rng.chance(0.15) { none } else { to })
}

fn Dice.finding(edit self, id: Name, record: Name, file: CaseFile) -> Finding {
  date = as_of().plus(@rng.below(3))
  var finding = Finding { id, date, officer: "O", kind: :set_aside, record }
  testimony = file.testimony.first_where(each => each.id == record) else return finding
  ends = [@day(), @day()].sorted()
  if testimony.span().has(ends[0]) { finding.from = ends[0] }
  if testimony.span().has(ends[1]) { finding.to = ends[1] }
  if @rng.chance(0.4) { return finding }

  // Grantors are often people who were away.
  away = file.absences.flat_map(each => List.filled(people.size, each.holder))
  granted_by = @pick((people + away).filter(person => person != testimony.holder))
  Finding { ..finding, kind: :permission, granted_by }
}

fn Dice.appeal(edit self, id: Name, finding: Finding) -> Finding {
  date = finding.date.plus(1 + @rng.below(2))
  Finding { id, date, officer: "P", kind: :set_aside, record: finding.id }
}
