# Notes

## Open questions about the spec
1. **Does a restart clear a period that was already met?** The spec says that a restart clears the
   days, with no exception, so it does. The report still gives the day on which the period was
   first met, for an officer who holds that the right was earned then.
2. **Is a gap in the testimony a pause or a restart?** It could hide either, so it is neither. Its
   days aren't counted and it clears nothing, but a part isn't reported as met across it. That
   includes a gap just before the day of the hearing.
3. **Which required period applies when the rules change?** The one in force on each day that is
   counted. A longer period doesn't undo one that was already met. A shorter one is met no earlier
   than the first counted day under it.
4. **Can people hold land jointly?** The spec only speaks of succession. Two heirs of one plot, or
   two spouses who each claim it, are flagged as a conflict. To avoid that, list the household as
   one person.
5. **Does it matter how a dispute ended?** No. Even a dismissed one pauses or restarts the count,
   as the rule of its time says.

## Rules that must always hold
1. A predecessor's time is added to mine only through recorded transfers that lead to me.
2. A pause keeps the days that I have already counted, and adds none.
3. A restart clears the days that I have already counted.
4. A merged parcel never lends one part's longer history to another.
5. If somebody else claims any of the same ground, both claims are flagged.
6. No day is counted without testimony, and no day is counted twice.
7. A part is never reported as met before the required period has been counted.
