// Works out whom the witnesses place on a part on one day, once the absences are allowed for.
import ./calendar { Day }
import ./chain { Chain }
import ./dossier { Dossier }
import ./holding { Holding }
import ./occupation { Occupation }
import ./records { Absence, Name }

// The absences that cover one day. Each is an exception to testimony about that occupant. One that
// names a plot which was merged later may be about another part, so only `own` can ever help the
// claimant.
pub data Absences { all: List<Absence>, own: List<Absence> }

pub spec fn Absences.are_of(self, holding: Holding, day: Day) -> Bool {
  every each: Absence {
    @all.has(each)
      == (holding.dossier.absences.has(each) and each.from <= day <= (each.to else day))
  }
    and every name: Name {
      @has_away(name) == holding.is_away(name, day)
        and @has_away_from_part(name) == holding.is_away_from_part(name, day)
    }
}

pub fn Absences.on(day: Day, dossier: Dossier) -> Absences {
  claim every chain: Chain { result.are_of(Holding { dossier, chain }, day) }

  all = dossier.absences.filter(absence => absence.span().has(day))
  own = all.filter(absence => dossier.part.is_spoken_for(absence.plot, day))
  Absences { all, own }
}

pub fn Absences.has_away(self, person: Str) -> Bool { @all.any(each => each.holder == person) }

pub fn Absences.has_away_from_part(self, person: Str) -> Bool {
  @own.any(each => each.holder == person)
}

// The testimony that covers one day, and that the absences leave.
pub data Presence {
  present: List<Occupation>,   // This is for the chain.
  unplaced: List<Occupation>,  // These would be in `present`, but for a later merger.
  outsiders: List<Occupation>,
  has_own_testimony: Bool,  // Whether the chain is present, by the part's own records alone.
}

pub fn Presence.on(day: Day, dossier: Dossier, chain: Chain, absences: Absences) -> Presence {
  spec holding = Holding { dossier, chain }
  proved require absences.are_of(holding, day)

  claim result.present.is_empty() == not holding.is_occupied(day)
  claim are_witnesses(result.present, holding, day)
  claim result.outsiders.is_empty() == not holding.is_contested(day)
  claim result.has_own_testimony == holding.has_own_testimony(day)

  part = dossier.part
  occupants = dossier.occupations.filter(
    each => each.span().has(day) and not absences.has_away_from_part(each.occupant)
  )
  outsiders = occupants.filter(each => not chain.carries(each.holder, day))
  carried = occupants.filter(each => chain.carries(each.holder, day))
  has_own_testimony = carried.any(each => part.is_spoken_for(each.plot, day))
  present = carried.filter(
    each => part.is_spoken_for(each.plot, day) and not absences.has_away(each.occupant)
  )
  unplaced = carried.filter(
    each => not part.is_spoken_for(each.plot, day) and not absences.has_away(each.occupant)
  )

  prove every name: Name {
    part.is_spoken_for(name, day) == holding.is_own_plot(name, day)
  }

  prove outsiders.is_empty() == not holding.is_contested(day)

  prove are_witnesses(present, holding, day) by {
    prove every each in occupants {
      dossier.occupations.has(each) and each.from <= day <= each.to
    }

    prove every each in carried { occupants.has(each) and chain.includes(each.holder, day) }
    prove every each in present {
      carried.has(each)
        and holding.is_own_plot(each.plot, day)
        and not holding.is_away(each.occupant, day)
    }

    prove every each in dossier.occupations {
      occupants.has(each) or not holding.rests_on(each, day)
    }
  }

  prove if present.first() is some(first) {
    dossier.occupations.has(first) and holding.rests_on(first, day)
  }

  Presence { present, unplaced, outsiders, has_own_testimony }
}

// Says that these are just the testimony that the day rests on.
pub spec fn are_witnesses(present: [Occupation], holding: Holding, day: Day) -> Bool {
  opaque

  every each in present {
    holding.dossier.occupations.has(each) and holding.rests_on(each, day)
  }
    and every each in holding.dossier.occupations {
      present.has(each) or not holding.rests_on(each, day)
    }
}
