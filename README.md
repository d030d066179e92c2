# Years of Unbroken Possession

Adds up a land claimant's years of occupation, through inheritance and sale. It traces each part of
a claimed parcel back through its holders, and reports when that part met the required period, or
which gap needs evidence. The report is for an officer's review, and decides nothing. No law is
built in: the rules come from the case file, and the example's are made up.

## Running it
    stet build
    tmp/main examples/hillside.json           # prints examples/hillside.txt
    tmp/main --json < examples/hillside.json  # the same report, for another program

The report begins like this:

    Claim C1 by Keza to plot farm: NEEDS EVIDENCE
      Part 1 of 2: hill > lower > farm
        The period was met on 2010-09-26, counting from 1978-02-01.
        ...
      Part 2 of 2: marsh > farm
        The period could be met on 2017-12-31, given evidence for:
          2009-01-01 to 2012-02-29  testimony of occupation, or a record of absence

A claim gets the first of these verdicts that applies. Each part also shows its transfers, and a
history that cites the record behind every day.

| Verdict | Meaning |
|-|-|
| CONFLICT | Someone else claims some of the ground, has an open dispute over it, was transferred it, occupied it, or was forced off it. |
| SHORT | A part wouldn't meet the period even if its gaps were filled. |
| NEEDS EVIDENCE | A part would meet it if the listed gaps were filled. |
| MET | Every part has met it. The date is that of the last one. |

The command exits with 0 for a report, whatever its verdicts, with 1 for a mistake in the case file,
with 2 for a wrong option or a file that can't be read, and with 3 if the output was lost.

## The case file
It is one JSON object, like [examples/hillside.json](examples/hillside.json), and can hold any
number of claims. The first four fields are required. Every rule and record has an `id` of its own.
Dates are written as 1994-04-07, and `from` and `to` are both included. A `?` marks what's optional.

| Field | Holds |
|-|-|
| `as_of` | The last day that can be counted. |
| `rules` | In order of date: `from`, `required_years`, and `"pause"` or `"restart"` for each of `dispute`, `forced_absence` and `voluntary_absence`. With `restart_after_days_away`?, a longer voluntary absence restarts the count. |
| `people` | The name of everyone who holds, claims or disputes. |
| `plots` | The names of the original plots. Divisions and mergers name the others. |
| `divisions` | `date`, `plot`, and `into`, a list of `{plot, within?}`. Where a merged plot is divided, `within` lists the earlier plots that the new one lies in. |
| `mergers` | `date`, `plots`, `into`. |
| `transfers` | `date`, `kind` (`inheritance`, `sale` or `gift`), `plot`, and the people `from` and `to`. |
| `testimony` | `witness`, the date `given`, `holder`, `plot`, `from`, `to`. |
| `absences` | `kind` (`forced` or `voluntary`), `holder`, `plot`, `from`, `to`?. |
| `disputes` | `raised_by`, `plot`, `from`, `to`?. |
| `claims` | `claimant`, `plot`. |

[NOTES.md](NOTES.md) has the finer rules, and the questions that the specification leaves open.

## The library
Only src/main.stet reads or prints. From a module in src/:

    import ./possession { assess }
    import ./records { CaseFile }

    fn parcels_met(source: [u8]) -> List<Text> {
      report = assess(CaseFile.from_json(source))
      report.claims.filter(each => each.verdict is :met(_)).map(each => "{each.plot}")
    }

A `CaseFile` can also be built from the types in src/records.stet. `assess` fails with a `Refusal`,
which names the record at fault, if the records don't fit together.

For each part (`land`), it gathers the records (`dossier`), traces the transfers (`chain`), rules on
each run of days (`scene`, `timeline`), adds them up (`count`, `outcome`) and looks for `conflicts`.

## What's proved, and what's tested
These are proved for every input, of the functions that do each job:
- **Predecessors.** Every link in a chain is a recorded transfer on that ground, and the links lead
  to the claimant in order of date. No transfer in the part's dossier that does so is left out.
- **Counted days.** A counted day has testimony for the claimant, or for a predecessor who hadn't yet
  passed the land on. No absence of theirs and no dispute in the dossier covers it. No day appears
  twice in a history. That every day which deserves to count does so is only tested.
- **Pauses and restarts.** A pause leaves the count as it was, and a restart clears it. Which of the
  two an event is, and which rule was in force, are only tested.
- **Meeting the period.** A part is met only on a counted day by which the count had reached the
  period, with no restart or gap since that count began. That it's the first such day, and the
  exact number of days in so many years, are only tested.
- **Merged parcels.** A part's testimony and transfers are all about plots that it has been in.
  Testimony about a merged plot isn't counted for days before the merger, and a parcel isn't met
  before each of its parts is.
- **Rival claims.** If two people claim plots that share a part, both verdicts are CONFLICT. The
  other kinds of conflict are only tested.

Cutting the land into parts, refusing a bad file, choosing the gaps to ask about, passing each
step's answer to the next and printing the report are only tested. Besides examples, the tests
compare random cases with a model that walks through them a day at a time.

## Size
A 92 MB file of 100,000 merged parcels takes about 3 seconds and 650 MB. Each new piece of a merged
plot gets all of that plot's parts, unless `within` narrows it. So if the same ground is halved and
merged again n times, the report has 2^n parts, which takes a second at n = 16.
