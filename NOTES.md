# Notes

## Open questions about the spec
1. **Does a restart clear a period that was already met?** The spec says that a restart clears the
   days, with no exception, so it does. The report still gives the day on which the period was
   first met, for an officer who holds that the right was earned then.
2. **Is a gap in the testimony a pause or a restart?** It could hide either, so it is neither. Its
   days aren't counted and it clears nothing, but a part isn't reported as met across it. That
   includes a gap just before the day of the hearing.
3. **Which required period applies when the rules change?** The one in force on each day that is
   counted. A longer period doesn't undo one that was already met. A shorter one is met no earlier
   than the first counted day under it.
4. **Can people hold land jointly?** The spec only speaks of succession. Two heirs of one plot, or
   two spouses who each claim it, are flagged as a conflict. To avoid that, list the household as
   one person.
5. **Does it matter how a dispute ended?** No. Even a dismissed one pauses or restarts the count,
   as the rule of its time says.
6. **Can an absence from a merged plot explain days before the merger?** No, since it may have been
   from only one of the parts, and would then lend that part's history to the others. A part with no
   record of its own for those days needs evidence. To settle that, record the absence for each part.
7. **Can a late transfer revive abandoned time?** Yes. If Mugabo leaves for good in 2000, Keza moves
   in before his allowance runs out, and he sells to her in 2020, she gets all his years, and her
   date can be earlier than the sale. The alternative is that his absence restarts his count.
8. **Does an absence show who held the land?** No. A refugee with no testimony from before her flight
   has a gap for those years, and may be NEEDS EVIDENCE. So may an heir, for the one day of a
   transfer from a parent who was away. The alternative is to let such an absence explain those days.
9. **Can claimants be their own witnesses?** Yes. Nothing checks who the witness is, and the report
   cites only the record. The alternative is to flag such testimony, or not to count it.
10. **Does the claimant's own dispute count against them?** Yes. It pauses or restarts the count, and
    is a CONFLICT while it's open, since it has some other side. The alternative is to only flag it.
11. **Should there be a limit on the number of parts?** There's none, so a small file can use up the
    memory (README.md, "Size"). That matters if files come from people who aren't trusted.

## Rules that must always hold
1. A predecessor's time is added to mine only through recorded transfers that lead to me.
2. A pause keeps the days that I have already counted, and adds none.
3. A restart clears the days that I have already counted.
4. A merged parcel never lends one part's longer history to another.
5. If somebody else claims any of the same ground, both claims are flagged.
6. No day is counted without testimony, and no day is counted twice.
7. A part is never reported as met before the required period has been counted.

## Other rules
Counting:
- A period of years runs from the first counted day to the eve of its anniversary, and each paused
  day puts that off by a day. The anniversary of 29 February is 1 March in other years.
- A part's history begins at its first record. "Days counted" is the counted days since the last
  restart, on both sides of any gap.
- Each day of an absence or a dispute is under the rule of that day. A restart outweighs a pause,
  and the new count begins only when the event has ended.
- A day is a gap if nobody in the chain is known to have been there or away, or if there's testimony
  for an outsider who wasn't away. Only the latest gaps are asked about, as many as it takes.
- An outsider's days in a gap are supposed to count once it's filled, even if the holder was away.
  A restart is never a gap, so no evidence is asked for that might lift one.
- A short part's date for the future supposes that the claimant stays, and that nothing new is
  filed. It uses every rule and record that's on file for those years, so there's no date while a
  dispute or the claimant's absence has no end.

Holders:
- A predecessor's time is added up to and including the day of their transfer. A gift carries time
  as a sale does. The claimant's own time counts even from before they received the land.
- A transfer from the chain to an outsider restarts the count, unless later transfers lead from
  that outsider to the claimant.
- Someone in the chain holds a part from any day on which they received it or a witness places them
  on it, until they next transfer it. So a seller who stays on until buying it back still holds it.
- An absence overrides the same person's testimony. It pauses or restarts the count only if nobody
  in the chain was there, and everyone who then held the part was away. If it leaves a gap, the
  report cites it, and asks who held the part.
- Voluntary absences share one allowance until a day that isn't an absence. Forced days between
  them neither use it up nor renew it.

Plots:
- A record follows the ground through later divisions and mergers, and applies to earlier days too.
  The exception is testimony or an absence that names a merged plot, or a piece of one, for days
  before the merger. It never adds a day, closes a gap or makes anyone a holder, though it can count
  against a claimant. So such an absence still pauses or restarts the count, but doesn't override an
  outsider's testimony.
- A claim can name a plot that has since been divided or merged, and covers that same ground.

Conflicts:
- A rival claim is flagged however weak it is. Two claims by one person don't conflict.
- A dispute is open if it covers `as_of`, and is then flagged even if the claimant raised it.
- Any transfer that doesn't lead to the claimant is flagged.
- If one day's transfers go in a circle, any of them could have been the last. So each that's to
  someone else is flagged, unless that person passed the land on later. The time is still added.
- An outsider's occupation or forced absence is flagged unless it ended before the chain's first
  testimony or transfer.

Refusals, of which only the first is reported:
- Names are compared exactly. An unknown field, person or plot is refused, as is a repeated id,
  person or plot name, and a name that's blank or holds a control character.
- No record can begin after `as_of`, and none but a division or a merger before the first rule.
  Testimony can't speak of days after it was given.
- A transfer, a division or a merger has to name plots that stood on its day. On the day of a
  change, a transfer can name the old plots or the new ones. A division has to give every part to
  some new plot.
