// Chooses the records that a line of the history cites, and their order.
part proofs/reasons

import ./calendar { Day, Span }
import ./holding { Holding }
import ./occupation { Occupation }
import ./presence { are_witnesses }
import ./records { Name }
import ./scene { Scene, is_steady }

pub type ReasonKind =
  | occupation
  | merged_plot_testimony
  | other_occupation
  | forced_absence
  | voluntary_absence
  | overlong_absence
  | merged_plot_absence
  | inconclusive_absence
  | dispute
  | transfer_away
  | caretaker_absence

// A record that an officer can look up, and the person who occupied, left, disputed or received.
pub data Reason { kind: ReasonKind, record: Name, person: Name }

pub fn reasons_for(scene: Scene, is_overdue: Bool) -> List<Reason> {
  claim if is_untroubled(scene) { cites_just(result, scene.presence.present) }

  Scene { presence, vacancy, .. } = scene
  var reasons = presence.present.map(each => reason(:occupation, each.id, each.holder))
  if not scene.is_occupied() {
    for each in presence.unplaced {
      reasons.push(reason(:merged_plot_testimony, each.id, each.holder))
    }
  }

  for each in presence.outsiders {
    reasons.push(reason(:other_occupation, each.id, each.holder))
  }

  for absence in vacancy.of_holders {
    kind: ReasonKind = match absence.kind {
      :forced => :forced_absence
      :voluntary => if is_overdue { :overlong_absence } else { :voluntary_absence }
    }

    reasons.push(reason(kind, absence.id, absence.holder))
  }

  for absence in vacancy.unplaced {
    reasons.push(reason(:merged_plot_absence, absence.id, absence.holder))
  }

  if scene.doubt() is not none {
    for absence in vacancy.inconclusive {
      reasons.push(reason(:inconclusive_absence, absence.id, absence.holder))
    }
  }

  for dispute in scene.disputes {
    reasons.push(reason(:dispute, dispute.id, dispute.raised_by))
  }

  for transfer in scene.transfers_away {
    reasons.push(reason(:transfer_away, transfer.id, transfer.to))
  }

  for absence in vacancy.of_caretakers {
    if not reasons.any(cited => cited.record == absence.id) {
      reasons.push(reason(:caretaker_absence, absence.id, absence.holder))
    }
  }

  reasons
}

fn reason(kind: ReasonKind, record: Name, person: Name) -> Reason {
  Reason { kind, record, person }
}
