// Works out what the records say about some days on one part, and what the law makes of that.
part proofs/scene

import ./calendar { Day, Span }
import ./count { Effect }
import ./holding { Holding }
import ./presence { Absences, Presence, are_witnesses }
import ./records { Dispute, Name, Rule, Transfer }
import ./succession { Succession }
import ./vacancy { Vacancy }

// Why it isn't known that the claimant's chain held the part.
pub type Doubt =
  | no_testimony
  | caretaker_away    // Someone was there by the chain's permission, but for their absence.
  | holder_unknown    // Someone in the chain was away, but it may have been held by another.
  | merged_plot_only  // The only record is about a merged plot, before its merger.
  | other_occupant    // Someone else occupied it, and no transfer leads from them to the claimant.
  | contested         // There's testimony for the chain, and for someone else too.

// The records that bear on a run of days, in which none of them begins or ends.
pub data Scene {
  presence: Presence,
  vacancy: Vacancy,  // This is empty if anyone in the chain is present.
  disputes: List<Dispute>,
  transfers_away: List<Transfer>,
}

// Looks at one day. The scene holds until the next day on which a record begins or ends.
pub fn Scene.observe(succession: Succession, day: Day) -> Scene {
  spec holding = succession.holding()
  proved require succession.has_reached(day)

  claim result.is_occupied() == holding.is_occupied(day)
  claim are_witnesses(result.presence.present, holding, day)
  claim if result.is_occupied() { result.vacancy.is_empty() }
  claim result.is_contested() == holding.is_contested(day)
  claim result.disputes.is_empty() == not holding.is_disputed(day)
  claim result.transfers_away.is_empty() == not holding.is_handed_away(day)
  claim result.vacancy.is_of(holding, day)

  Succession { dossier, chain, .. } = succession
  absences = Absences.on(day, dossier)
  presence = Presence.on(day, dossier, chain, absences)
  vacancy = Vacancy.on(day, succession, absences, presence)
  disputes = dossier.disputes.filter(dispute => dispute.span().has(day))
  transfers_away =
    dossier.transfers.filter(transfer => transfer.date == day and chain.is_broken_by(transfer))
  Scene { presence, vacancy, disputes, transfers_away }
}

pub fn Scene.is_occupied(self) -> Bool { not @presence.present.is_empty() }

pub fn Scene.is_contested(self) -> Bool { not @presence.outsiders.is_empty() }

// Returns what these days do to the count, supposing that any doubt is settled for the claimant.
// `is_overdue` says that a voluntary absence has outlasted what the rule allows.
pub fn Scene.effect(self, rule: Rule, is_overdue: Bool) -> Effect {
  claim if not (@is_contested() and @vacancy.is_left()) {
    (result == :counts)
      == (@transfers_away.is_empty() and @disputes.is_empty() and not @vacancy.is_left())
  }

  is_restarted = not @transfers_away.is_empty()
    or (not @disputes.is_empty() and rule.dispute == :restart)
    or (@vacancy.has_absence(:forced) and rule.forced_absence == :restart)
    or (@vacancy.has_absence(:voluntary) and (is_overdue or rule.voluntary_absence == :restart))
  if is_restarted { return :restarts }

  // A transfer would bring an outsider into the chain, and then the part wasn't left empty.
  is_left_empty = @vacancy.is_left() and not @is_contested()
  if is_left_empty or not @disputes.is_empty() { :pauses } else { :counts }
}

pub fn Scene.doubt(self) -> Doubt? {
  if @is_contested() {
    return if @is_occupied() { :contested } else { :other_occupant }
  }

  if @is_occupied() { return none }
  if not @vacancy.unplaced.is_empty() { return :merged_plot_only }
  if @vacancy.is_left() { return none }
  if not @vacancy.inconclusive.is_empty() { return :holder_unknown }
  if not @presence.unplaced.is_empty() { return :merged_plot_only }
  if @vacancy.of_caretakers.is_empty() { :no_testimony } else { :caretaker_away }
}
