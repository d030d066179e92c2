// Finds the records that set someone else's interest in a part against its claimant's.
import ./calendar { Day }
import ./chain { Chain }
import ./dossier { Dossier }
import ./records { Claim, Name }

pub type ConflictKind =
  | rival_claim
  | open_dispute
  | transfer_elsewhere  // A transfer that doesn't lead to the claimant.
  | other_occupant
  | displaced_occupant  // Someone outside the chain was forced to be away.

// `person` is the one whose interest it is.
pub data Conflict { kind: ConflictKind, record: Name, person: Name }

pub spec fn names_rival(conflicts: [Conflict], rival: Claim) -> Bool {
  conflicts.has(Conflict { kind: :rival_claim, record: rival.id, person: rival.claimant })
}

pub fn find_conflicts(dossier: Dossier, chain: Chain, as_of: Day) -> List<Conflict> {
  claim every rival in dossier.claims {
    if rival.claimant != chain.claimant { names_rival(result, rival) }
  }

  rivals = dossier.claims
    .filter(rival => rival.claimant != chain.claimant)
    .map(rival => conflict(:rival_claim, rival.id, rival.claimant))
  disputes = dossier.disputes
    .filter(dispute => dispute.span().to >= as_of)
    .map(dispute => conflict(:open_dispute, dispute.id, dispute.raised_by))
  transfers = dossier.transfers
    .filter(transfer => not chain.leads_to_claimant(transfer))
    .map(transfer => conflict(:transfer_elsewhere, transfer.id, transfer.to))
  rivals + disputes + transfers + other_occupants(dossier, chain)
}

// Someone who had left before the chain arrived isn't in conflict with it.
fn other_occupants(dossier: Dossier, chain: Chain) -> List<Conflict> {
  arrived = first_arrival(dossier, chain)
  var found = List<Conflict>()
  for each in dossier.testimony {
    if not chain.carries(each.holder, each.to) and not is_before(each.to, arrived) {
      found.push(conflict(:other_occupant, each.id, each.holder))
    }
  }

  for absence in dossier.absences {
    if absence.kind != :forced or chain.carries(absence.holder, absence.from) { continue }
    if not is_before(absence.span().to, arrived) {
      found.push(conflict(:displaced_occupant, absence.id, absence.holder))
    }
  }

  found
}

fn first_arrival(dossier: Dossier, chain: Chain) -> Day? {
  carried = dossier.testimony.filter(each => chain.carries(each.holder, each.from))
  (carried.map(each => each.from) + chain.links.map(link => link.date)).min()
}

fn is_before(day: Day, arrived: Day?) -> Bool { arrived is some(first) and day < first }

fn conflict(kind: ConflictKind, record: Name, person: Name) -> Conflict {
  Conflict { kind, record, person }
}
