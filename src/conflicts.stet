// Finds the records that set someone else's interest in a part against its claimant's.
import ./calendar { Day }
import ./chain { Chain, is_in_circle }
import ./dossier { Dossier }
import ./records { Name }

pub type ConflictKind =
  | rival_claim
  | open_dispute
  | transfer_elsewhere  // A transfer that doesn't lead to the claimant.
  | circular_transfer   // One that leads to the claimant only if it wasn't the last of its day.
  | other_occupant
  | displaced_occupant  // Someone outside the chain was forced to be away.

// `person` is the one whose interest it is.
pub data Conflict { kind: ConflictKind, record: Name, person: Name }

// Says that a record in the dossier gives rise to this conflict.
pub spec fn is_conflict(found: Conflict, dossier: Dossier, chain: Chain, as_of: Day) -> Bool {
  cited = (found.record, found.person)
  match found.kind {
    :rival_claim => any each in dossier.claims {
      cited == (each.id, each.claimant) and each.claimant != chain.claimant
    }
    :open_dispute => any each in dossier.disputes {
      cited == (each.id, each.raised_by) and as_of <= (each.to else as_of)
    }
    :transfer_elsewhere => any each in dossier.transfers {
      cited == (each.id, each.to) and not chain.includes(each.to, each.date)
    }
    :circular_transfer => any link in chain.links {
      cited == (link.id, link.to)
        and link.to != chain.claimant
        and not any later in chain.links { later.from == link.to and link.date < later.date }
        and is_in_circle(link, chain.links)
    }
    :other_occupant => any each in dossier.occupations {
      cited == (each.id, each.holder)
        and not chain.includes(each.holder, each.to)
        and not ended_before_arrival(each.to, dossier, chain)
    }
    :displaced_occupant => any each in dossier.absences {
      cited == (each.id, each.holder)
        and each.kind == :forced
        and not chain.includes(each.holder, each.from)
        and not ended_before_arrival(each.to, dossier, chain)
    }
  }
}

// Says that the chain has some testimony or transfer, and that all of those begin after `end`.
pub spec fn ended_before_arrival(end: Day?, dossier: Dossier, chain: Chain) -> Bool {
  last = end else return false
  (not chain.links.is_empty()
      or any each in dossier.occupations { chain.includes(each.holder, each.from) })
    and every link in chain.links { last < link.date }
    and every each in dossier.occupations {
      last < each.from or not chain.includes(each.holder, each.from)
    }
}

pub fn find_conflicts(dossier: Dossier, chain: Chain, as_of: Day) -> List<Conflict> {
  claim every each: Conflict { result.has(each) == is_conflict(each, dossier, chain, as_of) }

  rivals = dossier.claims
    .filter(rival => rival.claimant != chain.claimant)
    .map(rival => conflict(:rival_claim, rival.id, rival.claimant))
  disputes = dossier.disputes
    .filter(dispute => dispute.span().to >= as_of)
    .map(dispute => conflict(:open_dispute, dispute.id, dispute.raised_by))
  transfers = dossier.transfers
    .filter(transfer => not chain.leads_to_claimant(transfer))
    .map(transfer => conflict(:transfer_elsewhere, transfer.id, transfer.to))
  circles = chain.links
    .filter(link => chain.may_be_undone_by(link))
    .map(link => conflict(:circular_transfer, link.id, link.to))
  rivals + disputes + transfers + circles + other_occupants(dossier, chain)
}

// Someone who had left before the chain arrived isn't in conflict with it.
fn other_occupants(dossier: Dossier, chain: Chain) -> List<Conflict> {
  arrived = first_arrival(dossier, chain)
  present = dossier.occupations
    .filter(each => not chain.carries(each.holder, each.to) and not is_before(each.to, arrived))
    .map(each => conflict(:other_occupant, each.id, each.holder))
  displaced = dossier.absences
    .filter(
      each => each.kind == :forced
        and not chain.carries(each.holder, each.from)
        and not is_before(each.span().to, arrived)
    )
    .map(each => conflict(:displaced_occupant, each.id, each.holder))

  // Several pieces of one testimony can give the same conflict.
  Set.of(present).keys() + displaced
}

fn first_arrival(dossier: Dossier, chain: Chain) -> Day? {
  claim every day: Day {
    is_before(day, result) == ended_before_arrival(day, dossier, chain)
  }

  carried = dossier.occupations.filter(each => chain.carries(each.holder, each.from))
  (carried.map(each => each.from) + chain.links.map(link => link.date)).min()
}

fn is_before(day: Day, arrived: Day?) -> Bool { arrived is some(first) and day < first }

fn conflict(kind: ConflictKind, record: Name, person: Name) -> Conflict {
  Conflict { kind, record, person }
}
