# Notes

## Rules that must always hold
1. A predecessor's time is added to mine only through recorded transfers that lead to me.
2. A pause keeps the days that I have already counted, and adds none.
3. A restart clears the days that I have already counted.
4. A merged parcel never lends one part's longer history to another.
5. If somebody else claims any of the same ground, both claims are flagged. Choosing only one of
   them doesn't lift its flag.
6. No day is counted without testimony, and no day is counted twice.
7. A part is never reported as met before the required period has been counted.
8. A caution never changes a verdict, a date or a count.
9. If a counted day rests only on the claimant's own word, the report says so.
10. Settling the gaps from the day that's called enough meets the period, and settling them only
    from a later day doesn't.
11. No finding changes a part's answer without being listed in that part.
12. Apart from that list, setting a record aside gives the same report as removing it, and an
    overturned finding changes nothing.
13. Days by permission count for the occupant only if recorded transfers lead from the grantor to
    the occupant.
14. Each chosen claim gets exactly one report, and no other claim gets one.
15. A file that's refused without a choice of claims is refused with one, in the same words.
16. A late transfer from someone who left before I came never breaks my own count. This has three
    limits. Say that Mugabo left in 1969, and Keza came in 1970.
    - He sells to Gasana in 2000. Her inheritance from him in 2010 puts him in her chain, so that
      sale restarts her count. She is CONFLICT with or without the inheritance.
    - She sells to Gasana in 1990, and later buys it back. An inheritance dated 1992 makes her a
      holder again, so Gasana's flight in 1994 is a gap unless she is on record as there or away.
    - The rule doesn't cover a deed that also brings earlier transfers into her chain.
17. Each gap that I'm asked about is a whole line of my history.
18. If my caretaker's absence costs me a day, the report cites it.

## Other rules
Counting:
- A period of years runs from the first counted day to the eve of its anniversary, and each paused
  day puts that off by a day. The anniversary of 29 February is 1 March in other years.
- The period that's required is the one in force on each counted day. A longer period doesn't undo
  one that was already met. A shorter one is met no earlier than the first counted day under it.
- Each day of an absence or a dispute is under the rule of that day. A dispute pauses or restarts
  the count however it ended, and even if the claimant raised it.
- A restart outweighs a pause, and the new count begins only when the event has ended. It clears
  even a period that was met, though the report still gives the day on which it first was.
- Voluntary absences share one allowance until a day that isn't an absence. Forced days between
  them neither use it up nor renew it.

Gaps and dates:
- A part's history begins at its first record, whoever that's about. A day from then until `as_of`
  is a gap if nobody in the chain is known to have been there or away, or if there's testimony for
  an outsider who wasn't away. A restart is never a gap, so no evidence is asked for to lift one.
- Only the latest gaps are asked about, as many as it takes, and the date that's offered is the one
  that filling all of those would bring. An outsider's days are supposed to count once their gap is
  filled, even if the holder was away.
- The day that's called enough is printed only if it's later than the first day asked about, though
  JSON always has it, as `enough_from`. Settling only the days from it onward may meet the period
  later than the date that goes with the whole list.
- A short part's date for the future supposes that the claimant stays, and that nothing new is
  filed. It uses every rule and record that's on file for those years, so there's no date while a
  dispute has no end. Nor is there while the claimant's absence has none, unless a caretaker's
  testimony on file completes the period. It never supposes that a caretaker stays beyond that.
- A short part that was never restarted is told that earlier evidence could help, even if no rule
  goes back that far.

Holders:
- A predecessor's time is added up to and including the day of their transfer, of whatever kind, and
  even if they had already left. The claimant's own time counts even from before they received the
  land. So a part's date can be earlier than its transfer.
- A transfer from the chain to an outsider restarts the count, unless later transfers lead from
  that outsider to the claimant.
- Someone in the chain holds a part from any day on which they received it or a witness places them
  on it, until they next transfer it. So a seller who stays on until buying it back still holds it.
- A predecessor also stops holding it once someone else in the chain is there, and not away, on a
  day after all of the predecessor's testimony and after they last received it. That testimony
  includes days by their permission, and days after their transfer or `as_of`. Receiving the part
  later makes them a holder again. The claimant never stops in this way.
- An absence overrides testimony that the same person was there. It pauses or restarts the count
  only if nobody in the chain was there, and everyone who then held the part was away. Otherwise a
  gap cites it, and asks who held the part. That happens if a parent's testimony runs up to the eve
  of the heir's flight, and the inheritance is later.
- An absence doesn't show who held the land. So a refugee with no testimony from before her flight
  has a gap for those years. So may an heir, for the day of a transfer from a parent who was away.
- Transfers are listed by date, but one day's may not be in the order in which they were made.

Plots:
- A record follows the ground through later divisions and mergers, and applies to earlier days too.
  The exception is testimony or an absence that names a merged plot, or a piece of one, for days
  before the merger. It never adds a day, closes a gap, or makes or keeps anyone a holder, though it
  can count against a claimant. So such an absence still pauses or restarts the count, gets a
  caution and is cited, but doesn't override an outsider's testimony.
- A claim can name a plot that has since been divided or merged, and covers that same ground.
- A neighbor's division or merger can change how a claim's parts are numbered.

Conflicts:
- A rival claim is flagged however weak it is. Two claims by one person don't conflict.
- Nobody holds land jointly. Two heirs of one plot, or two spouses who each claim it, are in
  conflict, unless the household is listed as one person.
- A dispute is open if it covers `as_of`, and is then flagged even if the claimant raised it.
- Any transfer that doesn't lead to the claimant is flagged. If one day's transfers go in a circle,
  any of them could have been the last. So each that's to someone else is flagged too, unless that
  person passed the land on later, though the time is added.

Cautions:
- A voluntary absence gets one if its holder isn't the claimant, and it covers the day before one of
  the part's listed transfers from that holder, even if a caretaker was there.
- If every testimony that's cited for a counted day has the claimant as its witness, each gets one,
  whoever its holder is. That includes the days before a restart, but no pause or gap.
- Absences come first, and each kind is in order of `from`, then of id as text, so A10 is before A2.
  A record appears once at most in a part. Testimony that findings have cut goes by the `from` of
  its first piece that gets a caution.
- In JSON, each has a `record`, a `person` and a `kind`, which is `left_before_transfer` or
  `own_witness`.

Findings:
- A finding's date may be after `as_of`, and never limits which days it affects. Its officer can be
  anyone, even the claimant or someone who isn't in `people`.
- A caretaker is someone who was there by permission. Their absence overrides that testimony, and so
  leaves a gap unless the grantor is on record as there or away. If it was forced, it's flagged
  until an officer sets it aside.
- Wherever nobody in the chain is there, a line ends with each absence of the chain's caretakers
  that it hasn't yet cited, even if the testimony names a plot that was merged later. In JSON its
  kind is `caretaker_absence`. If the line would otherwise have "no testimony", its doubt is
  `caretaker_away`, and the officer is asked whether the grantor was there or away.
- Standing findings cut a testimony into pieces, which each act as a testimony, in order of days. A
  conflict is listed once for each person whom they name. A piece that begins after `as_of` isn't
  refused, and adds no day, but can still be flagged.
- A part's findings are listed even if they change nothing, in order of date, then of id as text. In
  JSON each is as in the case file, with `stands` added, and one about testimony always has `from`
  and `to`.

Choosing claims:
- Each `--claim` takes the next argument as one whole id, even if it's blank, holds a comma or
  begins with a dash.

Refusals, of which only the first is reported:
- Names are compared exactly. An unknown field, person or plot is refused, as is a repeated id,
  person or plot name, and a name that's blank or holds a control character.
- An optional list that's null is refused. Any other optional field that's null counts as missing.
- A record that's set aside, and a finding that's overturned, are checked like any other.
- No record but a finding can begin after `as_of`, and none but a division or a merger before the
  first rule. Testimony can't speak of days after it was given.
- A transfer, a division or a merger has to name plots that stood on its day. On the day of a
  change, a transfer can name the old plots or the new ones. A division has to give every part to
  some new plot.
- One day's changes may be taken in any possible order, and one that only waits for a mistaken one
  is never named. Of those that can't be made, with divisions before mergers, the first is named
  that lacks a plot which none of them would form. If there's none, the first is named that's in a
  circle of changes waiting for each other.
- The limit on parts covers unclaimed ground too, and counts both original and later plot names. The
  division that first passes it is named, before its parts are made.
- Only a `permission` has `granted_by`, who is in `people` and isn't the occupant. Only a finding
  about testimony can have `from` or `to`, which run forward within the testimony's days.
- A finding can't be dated before its record's `from` or `date`, though it can be before testimony
  was `given`. An appeal is dated later than its finding.
- Two standing findings can't be about one record, unless they cover separate days of a testimony.
  That goes for two appeals against one finding too.
