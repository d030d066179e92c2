// Sorts out what the absences show about a day on which nobody in the chain was there.
import ./calendar { Day }
import ./holding { Holding }
import ./presence { Absences, Presence }
import ./records { Absence, AbsenceKind, Name }
import ./succession { Succession }

// Only `of_holders` can pause or restart the count. The others say why a day is in doubt.
pub data Vacancy {
  of_holders: List<Absence> = [],    // This is empty unless every holder was away.
  unplaced: List<Absence> = [],      // Those of `of_holders` that a later merger leaves in doubt.
  inconclusive: List<Absence> = [],  // The chain's other absences.
  of_caretakers: List<Absence> = [],
}

// Says whether every holder had left the part.
pub fn Vacancy.is_left(self) -> Bool { not @of_holders.is_empty() }

pub fn Vacancy.has_absence(self, kind: AbsenceKind) -> Bool {
  claim result == has_kind(@of_holders, kind)

  @of_holders.any(absence => absence.kind == kind)
}

pub spec fn Vacancy.is_empty(self) -> Bool {
  @of_holders.is_empty() and @unplaced.is_empty() and @of_caretakers.is_empty()
}

pub spec fn Vacancy.is_of(self, holding: Holding, day: Day) -> Bool {
  every kind: AbsenceKind { has_kind(@of_holders, kind) == holding.is_left(kind, day) }
    and @is_left() == (holding.is_left(:forced, day) or holding.is_left(:voluntary, day))
    and @unplaced.is_empty() == (not @is_left() or holding.has_own_record(day))
}

pub fn Vacancy.on(
  day: Day,
  succession: Succession,
  absences: Absences,
  presence: Presence,
) -> Vacancy {
  spec holding = succession.holding()
  proved require succession.has_reached(day) and absences.are_of(holding, day)
  proved require presence.present.is_empty() == not holding.is_occupied(day)
  proved require presence.has_own_testimony == holding.has_own_testimony(day)

  claim result.is_of(holding, day)
  claim if holding.is_occupied(day) { result.is_empty() }

  if not presence.present.is_empty() or absences.all.is_empty() { return Vacancy {} }

  away = of_all_holders(absences, succession, day)
  prove if away.first() is some(first) { away.has(first) and holding.are_all_away(day) }
  proof explains_absences(away, holding, day)
  Vacancy {
    of_holders: away,
    unplaced: away.filter(
      each => not presence.has_own_testimony and not absences.has_away_from_part(each.holder)
    ),
    inconclusive: absences.all.filter(
      each => succession.chain.carries(each.holder, day) and not away.has(each)
    ),
    of_caretakers: of_caretakers(absences, succession, day),
  }
}

// Returns the absences of that day's holders, or nothing if one of them isn't accounted for. So
// an heir's travels before they inherited can't explain a gap in their parent's time.
fn of_all_holders(absences: Absences, succession: Succession, day: Day) -> List<Absence> {
  spec holding = succession.holding()
  spec are_all_away = every person: Name {
    absences.has_away(person) or not holding.is_holder(person, day)
  }

  proved require succession.has_reached(day) and not holding.is_occupied(day)

  claim every each: Absence {
    result.has(each)
      == (are_all_away and absences.all.has(each) and holding.is_holder(each.holder, day))
  }

  holders = succession.holders_on(day)
  if not holders.all(holder => absences.has_away(holder)) { return [] }
  absences.all.filter(absence => holders.has(absence.holder))
}

// Returns the absences that override testimony which a permission gives to the chain on that day.
fn of_caretakers(absences: Absences, succession: Succession, day: Day) -> List<Absence> {
  permitted = succession.dossier.occupations.filter(
    each => each.span().has(day)
      and each.occupant != each.holder
      and succession.chain.carries(each.holder, day)
  )
  absences.all.filter(absence => permitted.any(each => each.occupant == absence.holder))
}

spec fn has_kind(absences: [Absence], kind: AbsenceKind) -> Bool {
  any each in absences { each.kind == kind }
}

proof fn explains_absences(away: [Absence], holding: Holding, day: Day) {
  require every each in away {
    holding.dossier.absences.has(each) and holding.interrupts(each, day)
  }

  require every each in holding.dossier.absences {
    away.has(each) or not holding.interrupts(each, day)
  }

  claim every kind: AbsenceKind { has_kind(away, kind) == holding.is_left(kind, day) }
  claim (away.is_empty() or holding.has_own_record(day)) == every each in away {
    holding.has_own_testimony(day) or holding.is_away_from_part(each.holder, day)
  }
}
