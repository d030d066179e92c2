# Years of Unbroken Possession

Adds up a land claimant's years of occupation, through inheritance and sale. It traces each part of
a claimed parcel back through its holders, and reports when that part met the required period, or
which gap needs evidence. The report is for an officer's review, and decides nothing. No law is
built in: the rules come from the case file, and the example's are made up.

## Running it
    stet build
    tmp/main examples/hillside.json           # prints examples/hillside.txt
    tmp/main --json < examples/hillside.json  # the same report, for another program
    tmp/main --claim C1 --claim C10 examples/district.json  # just those claims

The first report begins like this:

    Claim C1 by Keza to plot farm: NEEDS EVIDENCE
      Part 1 of 2: hill > lower > farm
        The period was met on 2010-09-26, counting from 1978-02-01.
        ...
      Part 2 of 2: marsh > farm
        The period could be met on 2017-12-31, given evidence for:
          2009-01-01 to 2012-02-29  testimony of occupation, or a record of absence

A claim gets the first of these verdicts that applies. Each part also shows its transfers, and a
history that cites the record behind every day.

| Verdict | Meaning |
|-|-|
| CONFLICT | Some of the ground is in an open dispute, or someone else claims it, was transferred it, occupied it, or was forced off it. Some earlier occupants aren't flagged: see "Other conflicts" below. |
| SHORT | A part wouldn't meet the period even if its gaps were filled. |
| NEEDS EVIDENCE | A part would meet it if the listed gaps were filled. |
| MET | Every part has met it. The date is that of the last one. |

Where only the later days of those gaps are needed, the list is followed by a line such as "Evidence
from 1995-01-01 onward would be enough." In JSON, `needs_evidence` always has that day, as
`enough_from`.

An absence explains a day only if everyone who then held the part was away. A predecessor whose
transfer came late stops holding it once someone else in the chain is there, and not away, on a day
after all of that predecessor's testimony and after they last received it. **Without such a day, the
gap stays.** So if a parent's testimony runs up to the eve of the heir's flight, and the inheritance
is later, the officer is still asked who held the land during that flight.

A part can also have cautions, after its conflicts. They change no verdict, date or count. In JSON
they're in each part's `cautions`, with a `kind`, a `record` and a `person`.

| Kind | Example | There's none for |
|-|-|-|
| `left_before_transfer` | Caution: Mugabo had left before transferring it [A1]. | A departure that isn't recorded, or was forced. |
| `own_witness` | Caution: some counted days rest only on Keza's own word [T1]. | A witness's name that's spelled differently from the claimant's. |

Just before its history, a part lists the officers' findings about its records, with their appeals:

    Findings:
      2020-01-10  Uwera set aside D1 [F1], overturned
      2021-03-01  Habimana set aside F1 [F2]
      2025-06-01  Uwera found T2 to be by Keza's permission, 2000-01-01 to 2019-12-31 [F4]

In JSON, every part has `findings`. Each is as in the case file, with `stands` added, and one about
testimony always has `from` and `to`.

Wherever nobody in the chain is there, a line of the history ends with each absence that overrides
testimony which a permission gives to the chain, unless the line cites it already. In JSON its kind
is `caretaker_absence`. If the line would otherwise be a gap with "no testimony", its doubt is
`caretaker_away`, and the officer is asked "whether the grantor was there or away".

    2005-08-01 to 2005-08-07      7 d  gap      caretaker Gasana away [A1]

With `--claim ID`, which can be repeated, only the chosen claims are assessed, counted and reported,
each once and in the file's order. Each has the report that it would have without the option, so **a
rival's claim is flagged even if it wasn't chosen**. The whole file is checked first. Then the first
id that isn't exactly a claim's is named, and nothing is reported.

The command exits with 0 for a report, whatever its verdicts, with 1 for a mistake in the case file,
with 2 for a wrong option, a wrong id or a file that can't be read, and with 3 if the output was
lost. A closed pipe ends it with 141.

In JSON, a stretch of history whose `doubt` is set is a gap, and its days weren't counted. Its
`effect` says what they would do if the gap were filled.

## The case file
It is one JSON object, like [examples/hillside.json](examples/hillside.json), and can hold any
number of claims. The first four fields are required. Every rule and record has an `id` of its own.
Dates are written as 1994-04-07, and `from` and `to` are both included. A `?` marks what's optional.

| Field | Holds |
|-|-|
| `as_of` | The last day that can be counted. |
| `rules` | In order of date: `from`, `required_years`, and `"pause"` or `"restart"` for each of `dispute`, `forced_absence` and `voluntary_absence`. With `restart_after_days_away`?, a longer voluntary absence restarts the count. |
| `people` | The name of everyone who holds, claims or disputes. |
| `plots` | The names of the original plots. Divisions and mergers name the others. |
| `divisions` | `date`, `plot`, and `into`, a list of `{plot, within?}`. Where a merged plot is divided, `within` lists the earlier plots that the new one lies in. |
| `mergers` | `date`, `plots`, `into`. |
| `transfers` | `date`, `kind` (`inheritance`, `sale` or `gift`), `plot`, and the people `from` and `to`. |
| `testimony` | `witness`, the date `given`, `holder`, `plot`, `from`, `to`. |
| `absences` | `kind` (`forced` or `voluntary`), `holder`, `plot`, `from`, `to`?. |
| `disputes` | `raised_by`, `plot`, `from`, `to`?. |
| `claims` | `claimant`, `plot`. |
| `findings` | `date`, `officer`, `kind` (`set_aside` or `permission`), and `record`, the id of what it's about. A permission has `granted_by`. With `from`? or `to`?, a finding covers only some days of a testimony. |

A `set_aside` leaves a testimony, transfer, absence or dispute out of every claim. It can also name
an earlier finding, as an appeal, and a finding stands unless one that stands sets it aside. A
`permission` makes a testimony count for the grantor in place of the occupant, even while the
grantor is away.

[NOTES.md](NOTES.md) has the finer rules.

## The library
Only src/main.stet reads or prints. From a module in src/:

    import ./possession { assess }
    import ./records { CaseFile }

    fn parcels_met(source: [u8]) -> List<Text> {
      report = assess(CaseFile.from_json(source))
      report.claims.filter(each => each.verdict is :met(_)).map(each => "{each.plot}")
    }

A `CaseFile` can also be built from the types in src/records.stet. `assess` fails with a `Refusal`,
which names the record at fault, if the records don't fit together.

`assess_chosen(file, ids)` does what `--claim` does, and reports on no claims if `ids` is empty. It
fails with the same `Refusal`, or else with an `UnknownClaim` (src/choice.stet) that has the wrong id.

It checks every division and merger (`change`, `census`), but traces only claimed ground (`lineage`).
For each part (`land`), it gathers the records (`dossier`) as the findings leave them (`docket`,
`occupation`), traces the transfers (`chain`), rules on each run of days (`scene`, `timeline`), adds
them up (`count`, `outcome`) and looks for `conflicts` and `cautions`.

## What's proved, and what's tested
These are proved of the report that `assess` or `assess_chosen` returns, for every case file that it
accepts. The files that are named say exactly what each one means. From "No unearned MET" onward,
whatever is set aside counts as not on file, and days by permission count as the grantor's.
- **Findings.** A finding stands unless one that stands sets it aside. A part is judged without what
  standing findings set aside, and with the days of a standing permission as testimony for the
  grantor. No other finding changes a record (src/standing.stet).
- **No hidden finding.** A part lists just the findings about the records of its ground and all
  their appeals, and says rightly which of them stand (src/listing.stet).
- **Permission.** The days of a standing permission can count only for the grantor, or for a claimant
  to whom transfers lead from the grantor. That holds whatever other testimony there is, unless the
  occupant is recorded as away (src/harm.stet).
- **No unearned MET.** If a verdict is MET, then by that date each part of the plot had a whole
  period of undisputed days, with testimony for the claimant or for someone who then transferred
  that ground, and no record that its occupant was away. Every day from the start of that period to
  `as_of` has testimony or an absence, and no dispute that its rule treats as a restart. Testimony or
  an absence that names a plot which was only merged later doesn't supply such a day (src/harm.stet).
- **Parts.** A claim's parts are just those that the recorded divisions and mergers make of its
  plot (src/routes.stet). Each is judged on all of the records about the plots that it has been in,
  and on no others (src/dossier.stet).
- **Predecessors.** A part's transfers are just the recorded ones that lead to the claimant without
  going back in time. Only the time of those who made them is added to the claimant's own
  (src/chain.stet).
- **Late deeds.** Say that someone's testimony and other transfers all ended before a day on which the
  claimant was there. A transfer from them, which she gets while she holds the part, doesn't change
  whether any day from that one onward counts, pauses, restarts or is a gap (src/harm.stet). This
  doesn't cover a deed that also brings earlier transfers into her chain.
- **Counted days.** "Days counted" is exactly the number of qualifying days since the last restart,
  on both sides of any pause or gap, and no day is counted twice. Whether a day qualifies, pauses,
  restarts or is a gap follows from the part's records and the rule of that day (src/holding.stet).
- **Meeting the period.** A part is met if and only if its count since the last restart or gap has
  reached the period in force, and the date is the first counted day on which it did
  (src/period.stet). A period has exactly the days up to its anniversary, by Stet's calendar.
- **Rival claims.** If two people claim plots that share a part, both verdicts are CONFLICT, and
  either is still CONFLICT if it's chosen without the other (src/possession.stet).
- **Other conflicts.** A part lists every open dispute, every transfer that may have left it with
  someone else, and every record that someone else occupied it or was forced off it. There are two
  exceptions. An occupation or a forced absence isn't flagged if it ended before the first testimony
  or transfer of the claimant and their predecessors. Nor is a predecessor's occupation up to their
  transfer, or a forced absence of theirs that had begun by then. Besides these conflicts and rival
  claims, none is listed (src/conflicts.stet).
- **Cautions.** Every caution of the two kinds is listed, and nothing else is (src/cautions.stet). So
  if a counted day rests only on the claimant's own word, its part says so. A MET always has that
  caution if the claimant is some part's only witness (src/harm.stet). The verdicts, dates and counts
  in this list are all defined without the cautions.
- **Whole gaps.** Each gap that's asked about is a whole line of the part's history, and every later
  gap is asked about too (src/outcome.stet).
- **Enough evidence.** The day in "Evidence from … onward would be enough" is in a gap. Filling the
  gaps from that day onward meets the period by `as_of`, and filling them only from a later gap day
  doesn't (src/settling.stet). This supposes that each filled day has its gap's `effect`, and that no
  other day changes. Real evidence can uncover a further gap or a restart.
- **Verdicts.** A verdict is the first in the table that applies to any part's report, and the date
  of a MET is that of the last part (src/promises.stet).
- **Chosen claims.** `assess_chosen` has one report for each claim whose id was given, in the file's
  order, and no other. If an id isn't a claim's, nothing is reported (src/possession.stet). The check
  of the ids names the first wrong one, and never rejects a right one (src/choice.stet).

These are only tested:
- Which record a refusal names.
- Which files are accepted, and that `assess` always finishes without a panic. The proofs would
  hold of a library that refused everything. The checks on a file run on every call, including the
  limit on parts, the one that a transfer names a plot which stood on its day, and those that a
  finding fits its record and overlaps no other that stands. "Permission" relies on the check that a
  finding's days lie within its testimony's.
- That a choice of claims changes neither a file's refusal nor anything in a chosen claim's report,
  that a refusal comes ahead of a wrong id, and that the other claims aren't assessed.
- That the whole report, apart from its list of findings, is the same whether a record is set aside
  or removed, and with or without an overturned finding.
- For a part that isn't met: whether it's SHORT or NEEDS EVIDENCE, how many gaps are asked about,
  and its dates other than `enough_from`.
- The day on which an earlier count had met the period.
- The history as it's shown, with its kinds of gap and the records that it cites. That includes
  citing a caretaker's absence on each day that it costs.
- That a late deed never takes away a part's met date, or makes it later, in the cases above.
- That no part, conflict, caution or finding is listed twice, and the order of transfers, cautions
  and findings.
- Reading the options and the case file, and printing the report.

Besides examples, the tests compare the report with a model that walks through a case a day at a
time. Its random cases each have their own divisions, mergers and rules, and some have findings. The
model reads the rules just as the code does, so src/laws.tests and src/finding_laws.tests also change
cases and hear them again. For example, they supply the evidence that a gap asks for, and check a
short part's date at a later hearing.

## Size
A 92 MB file of 100,000 merged parcels takes about 3 seconds and 650 MB. Each new piece of a merged
plot gets all of that plot's parts, unless `within` narrows it. So if the same ground is halved and
merged again n times, it has 2^n parts, even if nobody claims it.

A file's ground may fall into 100,000 parts, plus one for each plot name. The division that would
pass that limit is refused, with exit 1, before any of its parts are made:

    possession: V2: this makes too many parts; use within to say where each new plot lies

A claim to a marsh at the limit takes under a second and 250 MB. The limit doesn't cap memory,
since each part of claimed ground lists every plot that it has been in, and is reported for each
claim to it. A claim to sixteen halvings takes 400 MB, or 4 GB after 300 earlier divisions, even if a
seventeenth is then refused.

One very long history is slow too. It takes 1 second for 5,000 gaps, 2 for 1,000 holders who were
each away once, and 1 for a parcel that grew by 1,000 mergers. A claim also pays for the whole history
of any parcel that its plot was cut from.

A claim that's heard doesn't wait for its neighbours' parts. The whole file is still read, checked and
indexed, so with `--claim`, one takes 1 second in the 92 MB file. Beside 10,000 plots cut off in turn,
10,000 mergers, or 20,000 plots pooled and divided back, it takes under a twentieth of a second and
30 MB. Checking a `within` can still take a step for each part of the plots concerned, which adds up
over thousands of divisions of a large parcel. The slowest 1 MB file that was tried, 4,000 mergers
undone one at a time, takes half a second and 100 MB.

With a permission for each of its 300,000 testimonies, the large file above takes 4 seconds and
860 MB. A finding is listed in every part that its record reaches, so 100 findings about a marsh at
the limit make a 650 MB report, which takes 6 seconds and 3 GB.
