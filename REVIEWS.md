# Reviews
All three bugs below have been fixed. The owner has settled the first review's question 8, and the
second's questions 1 and 5. The other questions are still open.

## 2027-01-08, at 9e1ccca
I found one bug, in time and memory. I found no wrong verdict, count or met date, and no panic.

What I tried, all through the built command:
- The 24 given cases, which match, and about 20 of my own, at the edges of the rules and the calendar.
- 10,000 random files with divisions, mergers, changes of rule and findings. Each was heard again
  with `--claim` and with its records shuffled, and most with a record set aside, removed and restored
  on appeal. I recounted each part's history by the day, and heard each short part again on its date.
- Odd ids and options (`--claim --json`, `--claim --`, blank, not UTF-8), odd names, dates and
  numbers, repeated JSON fields, a file that's doubled or cut short, the report as input, and a full
  or closed output.
- Long histories beside a chosen claim.

Unless a case below says otherwise, `as_of` is 2025-12-31, one rule from 1900 requires 30 years and
makes everything a pause, and Keza has the claim C1 to the plot `hill`.

### Bug
**With `--claim`, a simple claim still waits for a neighbour's very long history of divisions or
mergers.** Here an unrelated, unclaimed estate has had 10,000 plots cut from it, one at a time:

    python3 - > /tmp/estate.json <<'END'
    import datetime, json
    day = lambda n: str(datetime.date(1960, 1, 1) + datetime.timedelta(n))
    print(json.dumps({
      "as_of": "2025-12-31", "people": ["Keza"], "plots": ["hill", "r0"],
      "rules": [{"id": "R1", "from": "1900-01-01", "required_years": 30, "dispute": "pause",
                 "forced_absence": "pause", "voluntary_absence": "pause"}],
      "testimony": [{"id": "T1", "witness": "W", "given": "2025-12-31", "holder": "Keza",
                     "plot": "hill", "from": "1980-01-01", "to": "2025-12-31"}],
      "claims": [{"id": "C1", "claimant": "Keza", "plot": "hill"}],
      "divisions": [{"id": f"V{n}", "date": day(n), "plot": f"r{n}",
                     "into": [{"plot": f"p{n}"}, {"plot": f"r{n + 1}"}]} for n in range(10000)]}))
    END
    tmp/main --claim C1 /tmp/estate.json

The answer should take about as long as reading this 1 MB file, since the ticket says "A simple claim
shouldn't wait for a neighbour's very long history". README.md has one claim in a 92 MB file taking a
second. The program gives the right report, but takes **11 seconds and 7.6 GB**, which an officer's
laptop may not have. README.md does say that all the ground is cut into parts, and that the limit on
parts doesn't cap memory. All of these files are within that limit:

| The neighbour | File | Time | Memory |
|-|-|-|-|
| 1,000 plots cut off in turn | 0.1 MB | 0.1 s | 67 MB |
| 5,000 plots cut off in turn | 0.5 MB | 2 to 3 s | 1.9 GB |
| 10,000 plots cut off in turn | 1 MB | 11 s | 7.6 GB |
| A parcel that grew by 10,000 mergers | 0.9 MB | 8 s | 6.4 GB |
| 20,000 plots pooled by one merger, then divided back, each `within` its old plot | 1.2 MB | 4 s | 24 MB |
| The same with 100,000 plots, which is beyond a likely file | 6 MB | 119 s | 126 MB |

### For the owner to decide
I saw each of these. They look deliberate, but could hurt somebody.
1. **Should an earlier occupant who was forced off be flagged?** Gasana has testimony from 1950 to
   1994-04-06, and a forced absence until 1994-12-31. Keza has testimony from 1995-01-01, and no
   transfer. She is MET with no conflict or caution, and his forced absence is nowhere in the report.
   If his absence has no end, but he sold to her on 1994-05-01 and she was there from 1994-04-07, she
   is MET on his years, and again the absence isn't shown.
2. **Should a short part's date be the first day on which it would be met?** Keza has testimony from
   1996-03-01 to `as_of`. She is away by choice from 2025-01-01 to 2026-07-01, under a rule that makes
   that a restart. A caretaker is there by her permission from 2025-01-01 to 2026-06-30. The report
   says "it will be met on 2056-07-01", yet the same file heard on 2026-02-28 is MET. The restart on
   2026-07-01, which explains the 30 years, isn't shown.
3. **Should a gap that costs a short part decades be asked about?** With testimony from 1996-02-01 to
   `as_of`, the date is 2026-01-31. If the testimony ends one day sooner, it's 2055-12-31. The history
   shows that day as a gap, but the only evidence that's suggested is from before 1996.
4. **Should somebody else's old record turn SHORT into NEEDS EVIDENCE?** With testimony only from
   2020, Keza is SHORT. Add a dispute raised by Gasana on 1950-01-01 and ended the next day, and her
   period "could be met on 1980-01-02", given evidence for 70 years.
5. **Should the report suggest evidence from before the first rule?** If the first rule and Keza's
   testimony both begin on 2000-01-01, it says "Evidence of occupation before 2000-01-01 could add to
   the count". Filing that gets the whole file refused, unless an earlier rule is added too.
6. **Should a claimant be able to act as the officer?** A finding whose officer is Keza sets aside an
   open dispute against her, and she is MET. The finding is listed, with no caution.
7. **Should a stray space hide a caution?** If her only witness is `"Keza "`, she is MET with no
   caution about her own word. The report doesn't name witnesses, so a reader can't notice.
8. **Should an unchosen rival still give CONFLICT?** It does, against the ticket's "as though the
   chosen claims were the only ones on file". This is the open question in NOTES.md. I would keep it,
   since SPEC.md says that conflicting claims are always flagged.

Two small things:
- NOTES.md says that there's no date for the future while the claimant's absence has no end. There
  is one if a caretaker's testimony already on file completes the period. That date is right.
- One day's transfers can be listed backward. If Keza inherits and sells on one day, and buys the
  plot back later, her sale is listed before her inheritance, though the file has them in order.

## 2027-01-08, a second review, at 6b97aa3
I found two bugs, in what the program tells the officer. I found no verdict, count or met date that
breaks the rules, and no panic. The code hasn't changed, so the bug above is still open.

What I tried, where the first review hadn't looked:
- 6,000 random files. I compared the printed history with the JSON and with the days of each record
  that it cites. Each file was heard again with its evidence and findings filed twice, and with its
  absences and disputes cut in two. About 1,000 were given the testimony that they asked for, and
  all were then met on the promised day.
- About 30 cases of my own, on caretakers, late deeds, sellers who stay on, overlapping absences,
  `within`, and which record a refusal names.
- Files reached through links and pipes, a folder, odd file names, other encodings, and deep nesting.
- README.md's library example from another module, and a case file and a report through JSON and back.
- Large files without `--claim`: an estate sold in 30,000 lots, 140 rules, 1,000 testimonies about
  one plot, and 3,400 weekly absences. Each takes under a second. For a pooled marsh, see question 6.

The cases below have the same defaults as the first review's. Testimony with no end runs to `as_of`.

### Bugs
1. **When a caretaker's absence breaks the count, the report never cites it, and says that there's
   no testimony.** T1 places Gasana on `hill` from 1980-01-01, and F1 finds that to be by Keza's
   permission. She is MET on 2009-12-31. Add A1, Gasana's voluntary absence from 2005-08-01 to
   2005-08-07, and she is NEEDS EVIDENCE, with these lines:

       2005-08-01 to 2005-08-07  testimony of occupation, or a record of absence
       ...
       2005-08-01 to 2005-08-07      7 d  gap      no testimony

   The gap is right by NOTES.md. But its line should cite A1, since README.md promises "a history
   that cites the record behind every day". A1 is nowhere in the text or the JSON, and the officer is
   asked for testimony or an absence, which are both on file. A second witness for Gasana, with
   permission, leaves the same line. Setting A1 aside restores the MET, but nothing points to it.
   If Keza has also been away by choice since 1980, under a rule that makes that a restart, the same
   week turns MET into SHORT. Then only her own absence is cited, and A1 is again missing.
2. **A refusal can name a sound record, and not the one with the mistake.** `plots` has `hill` and
   `marsh`. On 2000-01-01, M1 merges `hill` and the misspelled `marhs` into `farm`, and V1 divides
   `farm` into `x` and `y`. README.md says that a refusal "names the record at fault", which is M1.
   The program names neither M1 nor the misspelling:

       possession: V1: there was no plot farm on 2000-01-01

   Correcting M1 alone gets the file accepted. With V1 a day later, M1 and `marhs` are rightly named.

### For the owner to decide
I saw each of these. The written rules allow them, but they could hurt somebody.
1. **Should a late deed take away a MET?** Mugabo has testimony for 1950 to 1969. Keza has it from
   1970, and was forced away from 1994-04-07 to 1996-11-30. She is MET on her own years. Record her
   inheritance from him, dated 2010, and she is NEEDS EVIDENCE. He still counts as a holder in 1994,
   so her flight becomes a gap.
2. **Should a record of absence be suggested where it can't be enough?** Keza has testimony from
   1994-01-01 to 1994-04-06, and from 1997. Her period "could be met on 2023-12-31", given "testimony
   of occupation, or a record of absence". She files a forced absence for just those days, and is SHORT.
3. **Should a seller who stays a month be said to have made no transfer?** Mugabo sells to Keza on
   2001-06-01. His testimony runs from 1960 to 2001-06-30, and hers from the next day. She is CONFLICT.
   The report lists his sale, yet says "occupied by Mugabo, with no transfer to the claimant", and asks
   for "a recorded transfer from the other occupant". It never says that he stayed past the sale.
4. **Should testimony be overridden without a word?** Keza has testimony from 1980 to 1994-04-06, and
   again from 1996. Nobody entered the end of her forced absence from 1994-04-07. She is SHORT, and
   the testimony for her last 30 years is nowhere in the report.
5. **Should a record that changes no day move the date that's offered?** Keza buys on 1965-01-01, and
   has testimony from 1997. Her period "could be met on 1995-01-01", given evidence from 1965. Add a
   stranger's voluntary absence for the first two days of 1990, and it's 2020-01-02, given evidence
   from 1990-01-03. Both statements are true, but the printed history is the same, so nothing explains
   the 25 years. A merger during the gap does this too.
6. **Should a pooled marsh's report be shortened, or refused?** 100 people merge their plots, and
   share the marsh out once, without `within`. Each has one testimony that names the marsh, from a day
   of their own, and claims a share. This 21 kB file has a tenth of the parts that are allowed, but
   takes **19 seconds and 8 GB**, for a 3 GB report. I stopped a similar file of 150 people at 12 GB.
   README.md warns that memory isn't capped, but its figure for one claim to a marsh at the limit is
   250 MB. With `within` or `--claim`, the 100 take under a second.

Four small things:
- `within` gives a new plot ground from any of the plots listed. If `hill` was divided into `upper`
  and `lower` and merged again, a piece within `["hill", "lower"]` gets some of `upper` too, and is in
  CONFLICT with its occupant. README.md's "the earlier plots that the new one lies in" invites that.
- A claim's parts can be renumbered by a neighbour. If `hill` was divided in 2000, `upper` is Part 1.
  Divide the unrelated `marsh` in 2010, and `lower` is Part 1.
- A seller's forced absence that runs past the sale isn't flagged. Filed as two records, of which the
  second begins after the sale, the same days turn MET into CONFLICT.
- NOTES.md says that a field that's null counts as missing. A null `within`, `disputes`, `claims` or
  `findings` is refused, though each can be left out.
