// Makes up small, crowded case files, whose dates often fall on or beside each other.
import random
import ./calendar { Day }
import ./helpers { day, draft }
import ./records {
  Absence, AbsenceKind, CaseFile, Claim, Dispute, Interruption, Name, Rule, Testimony, Transfer,
}

const people: List<Name> = ["Keza", "Keza", "Keza", "Mugabo", "Mugabo", "Uwase", "Gatete"]
const plots: List<Name> = ["A", "A", "A", "B", "B", "X", "Y", "M", "P", "Q"]

// In every case, A is divided into X and Y, then X and B are merged into M, and then M is divided
// into P, which lies within X, and Q. These are the parts that result.
pub const routes: List<Text> = ["A X M P", "A X M Q", "A Y", "B M Q"]

pub fn random_case(seed: u64) -> CaseFile {
  var dice = Dice { rng: random.new(seed) }
  changes = [dice.day(), dice.day(), dice.day()].sorted()
  var file = draft()
    .divided("A", "X", "Y", "{changes[0]}")
    .merged("X", "B", "M", "{changes[1]}")
    .divided("M", "P", "Q", "{changes[2]}").file
  file.divisions[1].into[0].within = ["X"]
  file.as_of = as_of()
  file.rules = [dice.rule("R1", day("1998-01-01")), dice.rule("R2", dice.day())]

  for n in 0..dice.rng.below(8) { file.testimony.push(dice.testimony("T{n}")) }
  for n in 0..dice.rng.below(5) { file.transfers.push(dice.transfer("S{n}", changes)) }
  for n in 0..dice.rng.below(5) {
    (from, to) = dice.interruption()
    kind = dice.pick(AbsenceKind.all)
    file.absences.push(Absence {
      id: "A{n}",
      kind,
      holder: dice.pick(people),
      plot: dice.pick(plots),
      from,
      to,
    })
  }

  for n in 0..dice.rng.below(3) {
    (from, to) = dice.interruption()
    file.disputes.push(Dispute {
      id: "D{n}",
      raised_by: dice.pick(people),
      plot: dice.pick(plots),
      from,
      to,
    })
  }

  for n in 0..=dice.rng.below(2) {
    file.claims.push(Claim { id: "C{n}", claimant: dice.pick(people), plot: dice.pick(plots) })
  }

  file
}

fn as_of() -> Day { day("2001-12-31") }

type Dice { rng: random.Rng }

fn Dice.pick<T: Copy>(edit self, items: [T]) -> T { items[@rng.below(items.size)] }

// Returns one of 24 days, in pairs, from early in 1999 to as_of.
fn Dice.day(edit self) -> Day { as_of().plus(-96 * @rng.below(12) - @rng.below(2)) }

fn Dice.rule(edit self, id: Name, from: Day) -> Rule {
  allowance = @pick([0, 1, 96, 97, 150])
  Rule {
    id,
    from,
    required_years: @pick([1, 1, 2]),
    dispute: @pick(Interruption.all),
    forced_absence: @pick([Interruption.pause, :pause, :restart]),
    voluntary_absence: @pick([Interruption.pause, :pause, :restart]),
    restart_after_days_away: if @rng.chance(0.7) { allowance } else { none },
  }
}

fn Dice.testimony(edit self, id: Name) -> Testimony {
  ends = [@day(), if @rng.chance(0.4) { as_of() } else { @day() }].sorted()
  holder = @pick(people)
  Testimony {
    id,
    witness: "W",
    given: as_of(),
    holder,
    plot: @pick(plots),
    from: ends[0],
    to: ends[1],
  }
}

// A transfer has to name a plot that stood on its day.
fn Dice.transfer(edit self, id: Name, changes: [Day]) -> Transfer {
  date = @day()
  standing: List<Name> = match changes.count(change => change <= date) {
    0 => ["A", "B"]
    1 => ["X", "Y", "B"]
    2 => ["M", "Y"]
    else => ["P", "Q", "Y"]
  }

  to = @pick(people)
  from = @pick(people.filter(person => person != to))
  Transfer { id, date, kind: :sale, plot: @pick(standing), from, to }
}

fn Dice.interruption(edit self) -> (Day, Day?) {
  from = @day()
  to = from.plus(@pick([0, 1, 95, 96, 192]))
  (from, if @rng.chance(0.15) { none } else { to })
}
