// Works out what the records say about some days on one part, and what the law makes of that.
part proofs/scene

import ./calendar { Day, Span }
import ./chain { Chain }
import ./count { Effect }
import ./dossier { Dossier }
import ./holding { Holding }
import ./occupation { Occupation }
import ./records { Absence, AbsenceKind, Dispute, Name, Rule, Transfer }
import ./succession { Succession }

// Why it isn't known that the claimant's chain held the part.
pub type Doubt =
  | no_testimony
  | caretaker_away    // Someone was there by the chain's permission, but for their absence.
  | holder_unknown    // Someone in the chain was away, but it may have been held by another.
  | merged_plot_only  // The only record is about a merged plot, before its merger.
  | other_occupant    // Someone else occupied it, and no transfer leads from them to the claimant.
  | contested         // There's testimony for the chain, and for someone else too.

// The records that bear on a run of days, in which none of them begins or ends.
pub data Scene {
  present: List<Occupation>,
  unplaced: List<Occupation>,  // These would be in `present`, but for a later merger.
  outsiders: List<Occupation>,
  absences: List<Absence>,               // This is empty unless every holder was away.
  unplaced_absences: List<Absence>,      // Those of `absences` that a later merger leaves in doubt.
  inconclusive_absences: List<Absence>,  // The chain's other absences, if nobody is present.
  caretaker_absences: List<Absence>,     // Those of the chain's caretakers, if nobody is present.
  disputes: List<Dispute>,
  transfers_away: List<Transfer>,
}

// Looks at one day. The scene holds until the next day on which a record begins or ends.
pub fn Scene.observe(succession: Succession, day: Day) -> Scene {
  spec holding = succession.holding()
  proved require succession.has_reached(day)

  claim result.present.is_empty() == not holding.is_occupied(day)
  claim are_witnesses(result.present, holding, day)
  claim result.present.is_empty() or result.caretaker_absences.is_empty()
  claim result.outsiders.is_empty() == not holding.is_contested(day)
  claim result.disputes.is_empty() == not holding.is_disputed(day)
  claim result.transfers_away.is_empty() == not holding.is_handed_away(day)
  claim every kind: AbsenceKind { result.has_absence(kind) == holding.is_left(kind, day) }
  claim result.unplaced_absences.is_empty()
    == (result.absences.is_empty() or holding.has_own_record(day))

  Succession { dossier, chain, .. } = succession
  disputes = dossier.disputes.filter(dispute => dispute.span().has(day))
  prove disputes.is_empty() == not holding.is_disputed(day)

  transfers_away =
    dossier.transfers.filter(transfer => transfer.date == day and chain.is_broken_by(transfer))
  prove transfers_away.is_empty() == not holding.is_handed_away(day)

  // An absence is an exception to testimony about that occupant. One that names a plot which was
  // merged later may be about another part, so only `own_absences` can ever help the claimant.
  part = dossier.part
  absences = dossier.absences.filter(absence => absence.span().has(day))
  prove every each in absences {
    dossier.absences.has(each) and each.from <= day <= (each.to else day)
  }

  own_absences = absences.filter(absence => part.is_spoken_for(absence.plot, day))
  prove every name: Name {
    is_away(absences, name) == holding.is_away(name, day)
      and is_away(own_absences, name) == holding.is_away_from_part(name, day)
      and part.is_spoken_for(name, day) == holding.is_own_plot(name, day)
  }

  occupants = dossier.testimony.filter(
    each => each.span().has(day) and not is_away(own_absences, each.occupant)
  )
  outsiders = occupants.filter(each => not chain.carries(each.holder, day))
  prove outsiders.is_empty() == not holding.is_contested(day)

  carried = occupants.filter(each => chain.carries(each.holder, day))
  has_own_testimony = carried.any(each => part.is_spoken_for(each.plot, day))
  prove has_own_testimony == holding.has_own_testimony(day)

  present = carried.filter(
    each => part.is_spoken_for(each.plot, day) and not is_away(absences, each.occupant)
  )
  prove are_witnesses(present, holding, day) by {
    prove every each in occupants { dossier.testimony.has(each) and each.from <= day <= each.to }
    prove every each in carried { occupants.has(each) and chain.includes(each.holder, day) }
    prove every each in present {
      carried.has(each)
        and holding.is_own_plot(each.plot, day)
        and not holding.is_away(each.occupant, day)
    }

    prove every each in dossier.testimony { occupants.has(each) or not holding.rests_on(each, day) }
    prove every each in dossier.testimony { carried.has(each) or not holding.rests_on(each, day) }
  }

  prove if present.first() is some(first) {
    dossier.testimony.has(first) and holding.rests_on(first, day)
  }

  prove present.is_empty() == not holding.is_occupied(day)

  away = if present.is_empty() { of_all_holders(absences, succession, day) } else { [] }

  prove every each in away { absences.has(each) and holding.is_holder(each.holder, day) }
  prove if away.first() is some(first) { away.has(first) and holding.are_all_away(day) }
  prove away.is_empty() or holding.are_all_away(day)
  proof explains_absences(away, holding, day)
  Scene {
    present,
    unplaced: carried.filter(
      each => not part.is_spoken_for(each.plot, day) and not is_away(absences, each.occupant)
    ),
    outsiders,
    absences: away,
    unplaced_absences: away.filter(
      each => not has_own_testimony and not is_away(own_absences, each.holder)
    ),
    inconclusive_absences: absences.filter(
      each => present.is_empty() and chain.carries(each.holder, day) and not away.has(each)
    ),
    caretaker_absences: if present.is_empty() {
      of_caretakers(absences, dossier, chain, day)
    } else {
      []
    },
    disputes,
    transfers_away,
  }
}

fn is_away(absences: [Absence], person: Str) -> Bool {
  absences.any(absence => absence.holder == person)
}

// Returns the absences that override testimony which a permission gives to the chain on that day.
fn of_caretakers(absences: [Absence], dossier: Dossier, chain: Chain, day: Day) -> List<Absence> {
  if absences.is_empty() { return [] }
  permitted = dossier.testimony.filter(
    each => each.span().has(day)
      and each.occupant != each.holder
      and chain.carries(each.holder, day)
  )
  absences.filter(absence => permitted.any(each => each.occupant == absence.holder))
}

// Returns the absences of that day's holders, or nothing if one of them isn't accounted for. So
// an heir's travels before they inherited can't explain a gap in their parent's time.
fn of_all_holders(absences: [Absence], succession: Succession, day: Day) -> List<Absence> {
  spec holding = succession.holding()
  spec are_all_away = every person: Name {
    is_away(absences, person) or not holding.is_holder(person, day)
  }

  proved require succession.has_reached(day) and not holding.is_occupied(day)

  claim every each: Absence {
    result.has(each)
      == (are_all_away and absences.has(each) and holding.is_holder(each.holder, day))
  }

  if absences.is_empty() { return [] }
  holders = succession.holders_on(day)
  if not holders.all(holder => is_away(absences, holder)) { return [] }
  absences.filter(absence => holders.has(absence.holder))
}

pub fn Scene.has_absence(self, kind: AbsenceKind) -> Bool {
  claim result == has_kind(@absences, kind)

  @absences.any(absence => absence.kind == kind)
}

// Returns what these days do to the count, supposing that any doubt is settled for the claimant.
// `is_overdue` says that a voluntary absence has outlasted what the rule allows.
pub fn Scene.effect(self, rule: Rule, is_overdue: Bool) -> Effect {
  claim if @outsiders.is_empty() or @absences.is_empty() {
    (result == :counts)
      == (@transfers_away.is_empty() and @disputes.is_empty() and @absences.is_empty())
  }

  is_restarted = not @transfers_away.is_empty()
    or (not @disputes.is_empty() and rule.dispute == :restart)
    or (@has_absence(:forced) and rule.forced_absence == :restart)
    or (@has_absence(:voluntary) and (is_overdue or rule.voluntary_absence == :restart))
  if is_restarted { return :restarts }

  // A transfer would bring an outsider into the chain, and then the part wasn't left empty.
  is_left_empty = not @absences.is_empty() and @outsiders.is_empty()
  if is_left_empty or not @disputes.is_empty() { :pauses } else { :counts }
}

pub fn Scene.doubt(self) -> Doubt? {
  is_occupied = not @present.is_empty()
  if not @outsiders.is_empty() {
    return if is_occupied { :contested } else { :other_occupant }
  }

  if is_occupied { return none }
  if not @unplaced_absences.is_empty() { return :merged_plot_only }
  if not @absences.is_empty() { return none }
  if not @inconclusive_absences.is_empty() { return :holder_unknown }
  if not @unplaced.is_empty() { return :merged_plot_only }
  if @caretaker_absences.is_empty() { :no_testimony } else { :caretaker_away }
}
