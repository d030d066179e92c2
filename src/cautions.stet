// Finds the records that an officer should look at again before relying on a part's count. Nothing
// else in a report depends on them.
import ./chain { Chain }
import ./dossier { Dossier }
import ./records { Absence, Name, Testimony, Transfer }
import ./timeline { Stretch }

pub type CautionKind =
  | left_before_transfer  // A predecessor may have abandoned the land before transferring it.
  | own_witness           // The claimant is the only witness to some counted day.

// `person` is the predecessor who left, or the claimant who testified.
pub data Caution { kind: CautionKind, record: Name, person: Name }

pub fn find_cautions(dossier: Dossier, chain: Chain, history: [Stretch]) -> List<Caution> {
  departures(dossier.absences, chain) + own_word(dossier.testimony, chain.claimant, history)
}

fn departures(absences: [Absence], chain: Chain) -> List<Caution> {
  absences
    .filter(
      each => each.kind == :voluntary
        and each.holder != chain.claimant
        and chain.links.any(link => is_made_after_leaving(link, each))
    )
    .sorted_by(each => (each.from, each.id))
    .map(each => Caution { kind: :left_before_transfer, record: each.id, person: each.holder })
}

// Says whether the absence is the giver's, and covers the day before the transfer.
fn is_made_after_leaving(transfer: Transfer, absence: Absence) -> Bool {
  absence.from < transfer.date
    and transfer.date.plus(-1) <= absence.span().to
    and transfer.from == absence.holder
}

fn own_word(testimony: [Testimony], claimant: Name, history: [Stretch]) -> List<Caution> {
  own = testimony.filter(each => each.witness == claimant)
  unsupported = cited_alone(Set.of(own.map(each => each.id)), history)
  own
    .filter(each => unsupported.has(each.id))
    .sorted_by(each => (each.from, each.id))
    .map(each => Caution { kind: :own_witness, record: each.id, person: claimant })
}

// Returns the records that are cited for a counted day which cites none but these.
fn cited_alone(records: Set<Name>, history: [Stretch]) -> Set<Name> {
  var found = Set<Name>()
  for stretch in history {
    if stretch.is_counted() and stretch.reasons.all(reason => records.has(reason.record)) {
      found.extend(stretch.reasons.map(reason => reason.record))
    }
  }

  found
}
