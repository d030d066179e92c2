# Reviews

## 2027-01-08, at 9e1ccca
I found one bug, in time and memory. I found no wrong verdict, count or met date, and no panic.

What I tried, all through the built command:
- The 24 given cases, which match, and about 20 of my own, at the edges of the rules and the calendar.
- 10,000 random files with divisions, mergers, changes of rule and findings. Each was heard again
  with `--claim` and with its records shuffled, and most with a record set aside, removed and restored
  on appeal. I recounted each part's history by the day, and heard each short part again on its date.
- Odd ids and options (`--claim --json`, `--claim --`, blank, not UTF-8), odd names, dates and
  numbers, repeated JSON fields, a file that's doubled or cut short, the report as input, and a full
  or closed output.
- Long histories beside a chosen claim.

Unless a case below says otherwise, `as_of` is 2025-12-31, one rule from 1900 requires 30 years and
makes everything a pause, and Keza has the claim C1 to the plot `hill`.

### Bug
**With `--claim`, a simple claim still waits for a neighbour's very long history of divisions or
mergers.** Here an unrelated, unclaimed estate has had 10,000 plots cut from it, one at a time:

    python3 - > /tmp/estate.json <<'END'
    import datetime, json
    day = lambda n: str(datetime.date(1960, 1, 1) + datetime.timedelta(n))
    print(json.dumps({
      "as_of": "2025-12-31", "people": ["Keza"], "plots": ["hill", "r0"],
      "rules": [{"id": "R1", "from": "1900-01-01", "required_years": 30, "dispute": "pause",
                 "forced_absence": "pause", "voluntary_absence": "pause"}],
      "testimony": [{"id": "T1", "witness": "W", "given": "2025-12-31", "holder": "Keza",
                     "plot": "hill", "from": "1980-01-01", "to": "2025-12-31"}],
      "claims": [{"id": "C1", "claimant": "Keza", "plot": "hill"}],
      "divisions": [{"id": f"V{n}", "date": day(n), "plot": f"r{n}",
                     "into": [{"plot": f"p{n}"}, {"plot": f"r{n + 1}"}]} for n in range(10000)]}))
    END
    tmp/main --claim C1 /tmp/estate.json

The answer should take about as long as reading this 1 MB file, since the ticket says "A simple claim
shouldn't wait for a neighbour's very long history". README.md has one claim in a 92 MB file taking a
second. The program gives the right report, but takes **11 seconds and 7.6 GB**, which an officer's
laptop may not have. README.md does say that all the ground is cut into parts, and that the limit on
parts doesn't cap memory. All of these files are within that limit:

| The neighbour | File | Time | Memory |
|-|-|-|-|
| 1,000 plots cut off in turn | 0.1 MB | 0.1 s | 67 MB |
| 5,000 plots cut off in turn | 0.5 MB | 2 to 3 s | 1.9 GB |
| 10,000 plots cut off in turn | 1 MB | 11 s | 7.6 GB |
| A parcel that grew by 10,000 mergers | 0.9 MB | 8 s | 6.4 GB |
| 20,000 plots pooled by one merger, then divided back, each `within` its old plot | 1.2 MB | 4 s | 24 MB |
| The same with 100,000 plots, which is beyond a likely file | 6 MB | 119 s | 126 MB |

### For the owner to decide
I saw each of these. They look deliberate, but could hurt somebody.
1. **Should an earlier occupant who was forced off be flagged?** Gasana has testimony from 1950 to
   1994-04-06, and a forced absence until 1994-12-31. Keza has testimony from 1995-01-01, and no
   transfer. She is MET with no conflict or caution, and his forced absence is nowhere in the report.
   If his absence has no end, but he sold to her on 1994-05-01 and she was there from 1994-04-07, she
   is MET on his years, and again the absence isn't shown.
2. **Should a short part's date be the first day on which it would be met?** Keza has testimony from
   1996-03-01 to `as_of`. She is away by choice from 2025-01-01 to 2026-07-01, under a rule that makes
   that a restart. A caretaker is there by her permission from 2025-01-01 to 2026-06-30. The report
   says "it will be met on 2056-07-01", yet the same file heard on 2026-02-28 is MET. The restart on
   2026-07-01, which explains the 30 years, isn't shown.
3. **Should a gap that costs a short part decades be asked about?** With testimony from 1996-02-01 to
   `as_of`, the date is 2026-01-31. If the testimony ends one day sooner, it's 2055-12-31. The history
   shows that day as a gap, but the only evidence that's suggested is from before 1996.
4. **Should somebody else's old record turn SHORT into NEEDS EVIDENCE?** With testimony only from
   2020, Keza is SHORT. Add a dispute raised by Gasana on 1950-01-01 and ended the next day, and her
   period "could be met on 1980-01-02", given evidence for 70 years.
5. **Should the report suggest evidence from before the first rule?** If the first rule and Keza's
   testimony both begin on 2000-01-01, it says "Evidence of occupation before 2000-01-01 could add to
   the count". Filing that gets the whole file refused, unless an earlier rule is added too.
6. **Should a claimant be able to act as the officer?** A finding whose officer is Keza sets aside an
   open dispute against her, and she is MET. The finding is listed, with no caution.
7. **Should a stray space hide a caution?** If her only witness is `"Keza "`, she is MET with no
   caution about her own word. The report doesn't name witnesses, so a reader can't notice.
8. **Should an unchosen rival still give CONFLICT?** It does, against the ticket's "as though the
   chosen claims were the only ones on file". This is the open question in NOTES.md. I would keep it,
   since SPEC.md says that conflicting claims are always flagged.

Two small things:
- NOTES.md says that there's no date for the future while the claimant's absence has no end. There
  is one if a caretaker's testimony already on file completes the period. That date is right.
- One day's transfers can be listed backward. If Keza inherits and sells on one day, and buys the
  plot back later, her sale is listed before her inheritance, though the file has them in order.
