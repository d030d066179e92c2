# Years of Unbroken Possession

This program is for the officers of a land titling program, who hear claims that rest on long
occupation. It reads a case file of testimony, transfers, absences and disputes, traces each part of
a claimed parcel back through its holders, and adds up their time. It then reports when that part
met the required period, or which gap needs evidence.

The report is for an officer's review, and decides nothing. No law is built in. The rules come from
the case file, and those in the examples are made up. The program is a library, written in Stet,
with a small command that drives it.

## Running it
Build the command, and give it a case file:

    stet build
    tmp/main examples/hillside.json

It reports on every claim in the file. [The whole report](examples/hillside.txt) has two, and this
is the first:

    2 claims as of 2024-12-31, for an officer's review

    Claim C1 by Keza to plot farm: NEEDS EVIDENCE
      Part 1 of 2: hill > lower > farm
        The period was met on 2010-09-26, counting from 1978-02-01.
        Days counted: 16,167
        Transfers:
          2001-06-01  inheritance from Mugabo to Keza [S1]
        History:
          Under old-rule, which requires 30 years:
            1978-02-01 to 1994-04-06  5,909 d  counts   occupied by Mugabo [T1]
            1994-04-07 to 1996-11-30    969 d  pause    Mugabo forced away [A1]
            1996-12-01 to 2001-05-31  1,643 d  counts   occupied by Mugabo [T1]
            2001-06-01 to 2005-09-14  1,567 d  counts   occupied by Keza [T2]
          Under new-rule, which requires 30 years:
            2005-09-15 to 2012-02-29  2,359 d  counts   occupied by Keza [T2]
            2012-03-01 to 2024-12-31  4,689 d  counts   occupied by Keza [T4]
      Part 2 of 2: marsh > farm
        The period could be met on 2017-12-31, given evidence for:
          2009-01-01 to 2012-02-29  testimony of occupation, or a record of absence
        Days counted: 12,360
        Transfers:
          2012-03-01  sale from Gatete to Keza [S3]
        History:
          Under old-rule, which requires 30 years:
            1988-01-01 to 2005-09-14  6,467 d  counts   occupied by Gatete [T3]
          Under new-rule, which requires 30 years:
            2005-09-15 to 2008-12-31  1,204 d  counts   occupied by Gatete [T3]
            2009-01-01 to 2012-02-29  1,155 d  gap      no testimony
            2012-03-01 to 2024-12-31  4,689 d  counts   occupied by Keza [T4]

Keza's farm was merged from two plots, so it has two parts, which are judged separately. On the
first, she inherited Mugabo's years, and his flight only paused the count. The second has a gap of
three years that no record covers, so the claim needs evidence.

There are two options. The command reads standard input if no file is named.

    tmp/main --json < examples/hillside.json
    tmp/main --claim C1 --claim C10 examples/district.json

`--json` prints the same report for another program to read. `--claim` reports only the claims that
you choose, each once and in the file's order. The whole file is still checked, and each claim gets
the report that it would have without the option, so a rival is flagged even if it wasn't chosen.

The command exits with 0 for a report, whatever its verdicts. It exits with 1 for a mistake in the
case file, with 2 for a wrong option, a wrong id or a file that can't be read, and with 3 if the
output was lost. A closed pipe ends it with 141.

## Reading a report
A claim gets the first of these verdicts that applies.

| Verdict | Meaning |
|-|-|
| CONFLICT | Some of the ground is in an open dispute, or someone else claims it, was transferred it, occupied it, or was forced off it. |
| SHORT | A part wouldn't meet the period even if its gaps were filled. |
| NEEDS EVIDENCE | A part would meet it if the listed gaps were filled. |
| MET | Every part has met it. The date is that of the last one. |

Each part shows its conflicts, its cautions, its outcome, the transfers that lead to the claimant,
the officers' findings about its records, and its history. The claimant and those who made these
transfers are her *chain*. Each line of the history cites its records, and says what its days do:

| Line | Meaning |
|-|-|
| `counts` | The days are added to the count. |
| `pause` | They add nothing, but the days already counted are kept. |
| `restart` | The days already counted are cleared. |
| `gap` | The records leave them in doubt. They aren't counted and clear nothing, but a part isn't met across them. |

A caution points to a record that deserves a second look, and changes no verdict, date or count. It
says either that a predecessor had left by choice before transferring the land, or that some counted
days rest only on the claimant's own word.

In JSON, a line whose `doubt` is set is a gap, and its `effect` says what its days would do if the
gap were filled.

### What to watch for
- An earlier occupant who was forced off may not be flagged. "Other conflicts", below, says when.
- A seller who stays past the sale is shown as having made no transfer, and is a conflict.
- An absence with no end overrides all its holder's later testimony, which then isn't shown.
- Filling a gap with a record of absence can leave a part SHORT, since those days add nothing.
- A short part's date can be decades off. One missing day can do that, and so can a restart after
  `as_of`, which the report doesn't show.
- There's no caution for a departure that isn't recorded, or for a witness whose name is spelled
  differently from the claimant's, even by a space.

## The case file
A case file is one JSON object, like [examples/hillside.json](examples/hillside.json), and can hold
any number of claims. The first four fields are required. Every rule and record has an `id` of its
own. Dates are written as 1994-04-07, and `from` and `to` are both included. A `?` marks what's
optional.

| Field | Holds |
|-|-|
| `as_of` | The last day that can be counted. |
| `rules` | In order of date: `from`, `required_years`, and `"pause"` or `"restart"` for each of `dispute`, `forced_absence` and `voluntary_absence`. With `restart_after_days_away`?, a longer voluntary absence restarts the count. |
| `people` | The name of everyone who holds, claims or disputes. |
| `plots` | The names of the original plots. Divisions and mergers name the others. |
| `divisions` | `date`, `plot`, and `into`, a list of `{plot, within?}`. Where a merged plot is divided, a new plot gets some of each of its parts, unless `within` lists earlier plots. |
| `mergers` | `date`, `plots`, `into`. |
| `transfers` | `date`, `kind` (`inheritance`, `sale` or `gift`), `plot`, and the people `from` and `to`. |
| `testimony` | `witness`, the date `given`, `holder`, `plot`, `from`, `to`. |
| `absences` | `kind` (`forced` or `voluntary`), `holder`, `plot`, `from`, `to`?. |
| `disputes` | `raised_by`, `plot`, `from`, `to`?. |
| `claims` | `claimant`, `plot`. |
| `findings` | `date`, `officer`, `kind` (`set_aside` or `permission`), and `record`, the id of what it's about. A permission has `granted_by`. With `from`? or `to`?, a finding covers only some days of a testimony. |

`within` takes ground from any of the plots listed. So if `hill` was divided into `upper` and
`lower` and merged again, a piece within `["hill", "lower"]` gets some of `upper` too.

A `set_aside` leaves a testimony, transfer, absence or dispute out of every claim. It can also name
an earlier finding, as an appeal, and a finding stands unless one that stands sets it aside. A
`permission` makes a testimony count for the grantor in place of the occupant, even while the
grantor is away.

[NOTES.md](NOTES.md) has the finer rules.

## The library
Only src/main.stet reads or prints, so another module in src/ can assess a file like this:

    import ./possession { assess }
    import ./records { CaseFile }

    fn parcels_met(source: [u8]) -> List<Text> {
      report = assess(CaseFile.from_json(source))
      report.claims.filter(each => each.verdict is :met(_)).map(each => "{each.plot}")
    }

A `CaseFile` can also be built from the types in src/records.stet. `assess` fails with a `Refusal`,
which names the record at fault, if the records don't fit together.

`assess_chosen(file, ids)` does what `--claim` does, and reports on no claims if `ids` is empty. It
fails with the same `Refusal`, or else with an `UnknownClaim` (src/choice.stet) that has the wrong
id.

The library checks every division and merger (`land`, `change`, `census`), but traces only claimed
ground (`lineage`). For each part, it gathers the records (`dossier`) as the findings leave them
(`docket`, `occupation`), and traces the transfers (`chain`). It then rules on each run of days
(`timeline`, `scene`), from who was there (`presence`), who held the part (`succession`) and who was
away (`vacancy`), and cites the records (`reasons`). Last, it adds up the days (`count`, `outcome`),
and looks for `conflicts` and `cautions`.

## What's proved, and what's tested
`stet prove --thorough` checks the proofs, and `stet test --thorough --scripts` runs the tests.

### Proved of every report
These hold of the report that `assess` or `assess_chosen` returns, for every case file that it
accepts. The files that are named say exactly what each one means. From "No unearned MET" onward,
whatever is set aside counts as not on file, and days by permission count as the grantor's.
- **Findings.** A finding stands unless one that stands sets it aside. A part is judged without what
  standing findings set aside, and with the days of a standing permission as testimony for the
  grantor. No other finding changes a record (src/standing.stet).
- **No hidden finding.** A part lists just the findings about the records of its ground and all
  their appeals, and says rightly which of them stand (src/listing.stet).
- **No unearned MET.** If a verdict is MET, then by that date each part of the plot had a whole
  period of undisputed days, with testimony for the claimant or for someone who then transferred
  that ground, and no record that its occupant was away. Every day from the start of that period to
  `as_of` has testimony or an absence, and no dispute that its rule treats as a restart. Testimony
  or an absence that names a plot which was only merged later doesn't supply such a day
  (src/deserving.stet).
- **Parts.** A claim's parts are just those that the recorded divisions and mergers make of its
  plot (src/routes.stet). Each is judged on all of the records about the plots that it has been in,
  and on no others (src/dossier.stet).
- **Predecessors.** A part's transfers are just the recorded ones that lead to the claimant without
  going back in time. Only the time of those who made them is added to the claimant's own
  (src/chain.stet).
- **Counted days.** "Days counted" is exactly the number of qualifying days since the last restart,
  on both sides of any pause or gap, and no day is counted twice. Whether a day qualifies, pauses,
  restarts or is a gap follows from the part's records and the rule of that day (src/holding.stet).
- **Meeting the period.** A part is met if and only if its count since the last restart or gap has
  reached the period in force, and the date is the first counted day on which it did
  (src/period.stet). A period has exactly the days up to its anniversary, by Stet's calendar.
- **Rival claims.** If two people claim plots that share a part, both verdicts are CONFLICT, and
  either is still CONFLICT if it's chosen without the other (src/possession.stet).
- **Other conflicts.** A part lists every open dispute, every transfer that may have left it with
  someone else, and every record that someone else occupied it or was forced off it. There are two
  exceptions. An occupation or a forced absence isn't flagged if it ended before the first testimony
  or transfer of the claimant and their predecessors. Nor is a predecessor's occupation up to their
  transfer, or a forced absence of theirs that had begun by then. Besides these conflicts and rival
  claims, none is listed (src/conflicts.stet).
- **Cautions.** Every caution of the two kinds is listed, and nothing else is (src/cautions.stet).
  So if a counted day rests only on the claimant's own word, its part says so. A MET always has that
  caution if the claimant is some part's only witness (src/candor.stet). The verdicts, dates and
  counts in this list are all defined without the cautions.
- **Whole gaps.** Each gap that's asked about is a whole line of the part's history, and every later
  gap is asked about too (src/outcome.stet).
- **Enough evidence.** The day in "Evidence from … onward would be enough" is in a gap. Filling the
  gaps from that day onward meets the period by `as_of`, and filling them only from a later gap day
  doesn't (src/settling.stet). This supposes that each filled day has its gap's `effect`, and that
  no other day changes. Real evidence can uncover a further gap or a restart.
- **Verdicts.** A verdict is the first in the table that applies to any part's report, and the date
  of a MET is that of the last part (src/promises.stet).
- **Chosen claims.** `assess_chosen` has one report for each claim whose id was given, in the file's
  order, and no other. If an id isn't a claim's, nothing is reported (src/possession.stet). The
  check of the ids names the first wrong one, and never rejects a right one (src/choice.stet).

### Proved of how a day is judged
These two are proved of the definition in src/holding.stet, which "Counted days" relies on. They
aren't claims of `assess`. They too go by the records as the standing findings leave them.
- **Permission.** The days of a standing permission can count only for the grantor, or for a
  claimant to whom transfers lead from the grantor. That holds whatever other testimony there is,
  unless the occupant is recorded as away (src/permission.stet).
- **Late deeds.** Say that someone's testimony and other transfers all ended before a day on which
  the claimant was there. A transfer from them, which she gets while she holds the part, doesn't
  change whether any day from that one onward counts, pauses, restarts or is a gap
  (src/late_deeds.stet). This doesn't cover a deed that also brings earlier transfers into her
  chain.

### Only tested
- Which record a refusal names.
- Which files are accepted, and that `assess` always finishes without a panic. The proofs would
  hold of a library that refused everything. The checks on a file run on every call, including the
  limit on parts, the one that a transfer names a plot which stood on its day, and those that a
  finding fits its record and overlaps no other that stands. "Permission" relies on the check that a
  finding's days lie within its testimony's.
- That a division is refused if it leaves ground out. For claimed ground, this is checked again on
  every call, and the program panics rather than lose any.
- That a choice of claims changes neither a file's refusal nor anything in a chosen claim's report,
  that a refusal comes ahead of a wrong id, and that the other claims aren't assessed.
- That the whole report, apart from its list of findings, is the same whether a record is set aside
  or removed, and with or without an overturned finding.
- For a part that isn't met: whether it's SHORT or NEEDS EVIDENCE, how many gaps are asked about,
  and its dates other than `enough_from`.
- The day on which an earlier count had met the period.
- The history as it's shown, with its kinds of gap and the records that it cites. That includes
  citing a caretaker's absence on each day that it costs.
- That a late deed never takes away a part's met date, or makes it later, in the cases above.
- That no part, conflict, caution or finding is listed twice, and the order of transfers, cautions
  and findings.
- Reading the options and the case file, and printing the report.

Besides examples, the tests compare the report with a model that walks through a case a day at a
time. Its random cases each have their own divisions, mergers and rules, and some have findings. The
model reads the rules just as the code does, so src/laws.tests and src/finding_laws.tests also
change cases and hear them again. For example, they supply the evidence that a gap asks for, and
check a short part's date at a later hearing.

## Size
| Case | Time | Memory |
|-|-|-|
| A district of 100,000 merged parcels, in a 92 MB file | 3 seconds | 650 MB |
| One claim in that file, with `--claim` | 1 second | 420 MB |
| A plot with 1,000 holders who were each away once | 2 seconds | 20 MB |
| One claim to a pooled marsh of 100,000 parts | under a second | 250 MB |
| 100 claims to a marsh of 100 plots, shared out without `within` | 20 seconds | 8 GB |

**Many claims to a marsh that was shared out without `within` can take gigabytes.** Each share then
has some of every plot that was pooled, and each of those parts is reported for each claim to it.
Use `within` to say where each share lies, or hear the claims a few at a time with `--claim`. A
chosen claim doesn't wait for its neighbors' parts.

A file's ground may fall into 100,000 parts, plus one for each plot name. A division that would pass
that limit is refused:

    possession: V2: this makes too many parts; use within to say where each new plot lies

The limit doesn't cap memory, since each claimed part lists every plot that it has been in, and
every finding about its records. Ground that's halved and merged again doubles its parts each time.
