// Finds the records that an officer should look at again before relying on a part's count. Nothing
// else in a report depends on them.
part proofs/cautions

import ./calendar { Day }
import ./chain { Chain }
import ./dossier { Dossier }
import ./holding { Holding }
import ./occupation { Occupation }
import ./reasons { cites_witnesses }
import ./records { Absence, Name, Rule, Transfer }
import ./timeline { Stretch, is_consecutive, is_timeline }

pub type CautionKind =
  | left_before_transfer  // A predecessor may have abandoned the land before transferring it.
  | own_witness           // The claimant is the only witness to some counted day.

// `person` is the predecessor who left, or the claimant who testified.
pub data Caution { kind: CautionKind, record: Name, person: Name }

// Says that the part's records give rise to this caution.
pub spec fn is_caution(found: Caution, holding: Holding, as_of: Day) -> Bool {
  opaque

  match found.kind {
    :left_before_transfer => is_departure(found, holding.dossier.absences, holding.chain)
    :own_witness => found.person == holding.chain.claimant and any day: Day {
      day <= as_of and is_on_own_word(holding, day) and any each in holding.dossier.occupations {
        each.id == found.record and holding.rests_on(each, day)
      }
    }
  }
}

spec fn is_departure(found: Caution, absences: [Absence], chain: Chain) -> Bool {
  any each in absences {
    (found.record, found.person) == (each.id, each.holder)
      and each.kind == :voluntary
      and each.holder != chain.claimant
      and any link in chain.links {
        link.from == each.holder
          and each.from.number <= link.date.number - 1 <= (each.to else link.date).number
      }
  }
}

// Says that the day is counted, and that the claimant gave all of the testimony that it rests on.
// This goes by ids, which no two records of an accepted file share. A testimony's pieces share its
// id, but also its witness.
pub spec fn is_on_own_word(holding: Holding, day: Day) -> Bool {
  occupations = holding.dossier.occupations
  holding.qualifies(day) and every each in occupations {
    if holding.rests_on(each, day) { is_given_by(holding.chain.claimant, each.id, occupations) }
  }
}

spec fn is_given_by(witness: Name, id: Name, occupations: [Occupation]) -> Bool {
  any each in occupations { each.id == id and each.witness == witness }
}

pub fn find_cautions(dossier: Dossier, chain: Chain, stretches: [Stretch]) -> List<Caution> {
  claim if cites_own_days(stretches, dossier.occupations) {
    are_cautions_of(result, dossier, chain, stretches)
  }

  departures(dossier.absences, chain) + own_word(dossier.occupations, chain.claimant, stretches)
}

fn departures(absences: [Absence], chain: Chain) -> List<Caution> {
  claim every each: Caution {
    result.has(each) == (each.kind == :left_before_transfer and is_departure(each, absences, chain))
  }

  absences
    .filter(
      each => each.kind == :voluntary
        and each.holder != chain.claimant
        and chain.links.any(link => is_made_after_leaving(link, each))
    )
    .sorted_by(each => (each.from, each.id))
    .map(each => Caution { kind: :left_before_transfer, record: each.id, person: each.holder })
}

// Says whether the absence is the giver's, and covers the day before the transfer.
fn is_made_after_leaving(transfer: Transfer, absence: Absence) -> Bool {
  absence.from < transfer.date
    and transfer.date.plus(-1) <= absence.span().to
    and transfer.from == absence.holder
}

fn own_word(occupations: [Occupation], claimant: Name, stretches: [Stretch]) -> List<Caution> {
  claim if cites_own_days(stretches, occupations) {
    every each: Caution {
      result.has(each)
        == (each.kind == :own_witness
          and each.person == claimant
          and is_cited_alone(each.record, claimant, occupations, stretches))
    }
  }

  own = occupations.filter(each => each.witness == claimant)
  ids = Set.of(own.map(each => each.id))
  prove every id: Name { ids.has(id) == is_given_by(claimant, id, occupations) }

  // A testimony that's in pieces is listed once, in the place of the first that's cited alone.
  unsupported = cited_alone(ids, stretches)
  cited = occupations
    .filter(each => unsupported.get(each.id) is some(first) and each.span().has(first))
    .sorted_by(each => (each.from, each.id))
  prove if cites_own_days(stretches, occupations) {
    every id: Name {
      unsupported.has(id) == any each in cited { each.id == id }
    }
  }

  cited.map(each => Caution { kind: :own_witness, record: each.id, person: claimant })
}

// Returns the records that are cited for a counted day which cites none but these, each with the
// first such day.
fn cited_alone(records: Set<Name>, stretches: [Stretch]) -> Map<Name, Day> {
  claim every id: Name {
    result.has(id) == any stretch in stretches {
      stretch.is_counted()
        and every reason in stretch.reasons { records.has(reason.record) }
        and any reason in stretch.reasons { reason.record == id }
    }
  }

  claim every id, day in result {
    any stretch in stretches {
      stretch.is_counted()
        and stretch.span.from == day
        and any reason in stretch.reasons { reason.record == id }
    }
  }

  var found = Map<Name, Day>()
  for stretch in stretches {
    if stretch.is_counted() and stretch.reasons.all(reason => records.has(reason.record)) {
      for reason in stretch.reasons {
        if not found.has(reason.record) { found[reason.record] = stretch.span.from }
      }
    }
  }

  found
}
