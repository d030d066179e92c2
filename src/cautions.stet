// Finds the records that an officer should look at again before relying on a part's count. Nothing
// else in a report depends on them.
import ./chain { Chain }
import ./dossier { Dossier }
import ./records { Absence, Name, Transfer }

pub type CautionKind =
  // A predecessor may have abandoned the land, and only then transferred it.
  | left_before_transfer

pub data Caution { kind: CautionKind, record: Name, person: Name }

pub fn find_cautions(dossier: Dossier, chain: Chain) -> List<Caution> {
  departures(dossier.absences, chain)
}

fn departures(absences: [Absence], chain: Chain) -> List<Caution> {
  absences
    .filter(
      each => each.kind == :voluntary
        and each.holder != chain.claimant
        and chain.links.any(link => is_made_after_leaving(link, each))
    )
    .sorted_by(each => (each.from, each.id))
    .map(each => Caution { kind: :left_before_transfer, record: each.id, person: each.holder })
}

// Says whether the absence is the giver's, and covers the day before the transfer.
fn is_made_after_leaving(transfer: Transfer, absence: Absence) -> Bool {
  absence.from < transfer.date
    and transfer.date.plus(-1) <= absence.span().to
    and transfer.from == absence.holder
}
