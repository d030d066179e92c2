#!/usr/bin/env python3
"""Runs large case files through the built program, $PROGRAM, and checks every verdict."""
import datetime
import json
import os
import random
import resource
import subprocess
import sys
import time

SCALE = int(sys.argv[1]) if len(sys.argv) > 1 else 1
AS_OF = "2024-12-31"


def new_case():
    rule = {"id": "rule", "from": "1900-01-01", "required_years": 30, "dispute": "restart",
            "forced_absence": "pause", "voluntary_absence": "pause"}
    lists = ["people", "plots", "divisions", "mergers", "transfers", "testimony", "absences", "claims",
             "findings"]
    return {"as_of": AS_OF, "rules": [rule], **{name: [] for name in lists}}


def add(case, section, **fields):
    record = {name.rstrip("_"): value for name, value in fields.items()}
    case[section].append({"id": f"{section}-{len(case[section])}", **record})


def occupy(case, holder, plot, first, last=AS_OF):
    add(case, "testimony", witness="W", given=AS_OF, holder=holder, plot=plot, from_=first, to=last)


def find(case, kind, record, date=AS_OF, **fields):
    add(case, "findings", date=date, officer="O", kind=kind, record=record["id"], **fields)


def day(number):
    return (datetime.date(1960, 1, 1) + datetime.timedelta(days=number)).isoformat()


def district(parcels):
    """Each parcel is an inherited plot that was merged with a newer one."""
    case = new_case()
    for n in range(parcels):
        parent, heir, old, new, parcel = (f"{name}{n}" for name in ["parent", "heir", "a", "b", "m"])
        case["people"] += [parent, heir]
        case["plots"] += [old, new]
        occupy(case, parent, old, "1970-01-01", "1999-12-31")
        add(case, "absences", kind="forced", holder=parent, plot=old, from_="1994-04-07", to="1996-11-30")
        add(case, "transfers", date="2000-01-01", kind="inheritance", plot=old, from_=parent, to=heir)
        occupy(case, heir, old, "2000-01-01")
        occupy(case, heir, new, "1990-01-01")
        add(case, "mergers", date="2010-01-01", plots=[old, new], into=parcel)
        add(case, "claims", claimant=heir, plot=parcel)
    return case, {"met": "2019-12-31"}


def long_chain(holders):
    """One plot changes hands every few days."""
    case = new_case()
    case["people"] = [f"p{n}" for n in range(holders + 1)]
    case["plots"] = ["a"]
    for n in range(holders):
        occupy(case, f"p{n}", "a", day(n * 2), day(n * 2 + 1))
        add(case, "transfers", date=day(n * 2 + 2), kind="sale", plot="a", from_=f"p{n}", to=f"p{n + 1}")
    occupy(case, f"p{holders}", "a", day(holders * 2))
    add(case, "claims", claimant=f"p{holders}", plot="a")
    return case, {"met": "1989-12-31"}


def reshuffled(rounds):
    """One plot is divided and merged again and again, which doubles its parts each time."""
    case = new_case()
    case["people"] = ["p"]
    case["plots"] = ["m0"]
    occupy(case, "p", "m0", "1960-01-01")
    for n in range(rounds):
        halves = [f"x{n}", f"y{n}"]
        add(case, "divisions", date=day(n), plot=f"m{n}", into=[{"plot": half} for half in halves])
        add(case, "mergers", date=day(n), plots=halves, into=f"m{n + 1}")
    add(case, "claims", claimant="p", plot=f"m{rounds}")
    return case, {"met": "1989-12-31"}


def marsh(last_shares):
    """27 plots are pooled and shared out twice. With 106 last shares, the parts just reach the limit."""
    case = new_case()
    case["people"] = ["p"]
    case["plots"] = plots = [f"a{n}" for n in range(27)]
    for n, shares in enumerate([35, last_shares]):
        add(case, "mergers", date=day(n), plots=plots, into=f"m{n}")
        plots = [f"m{n}-{share}" for share in range(shares)]
        add(case, "divisions", date=day(n), plot=f"m{n}", into=[{"plot": plot} for plot in plots])
    occupy(case, "p", "m0", "1960-01-01")
    add(case, "claims", claimant="p", plot="m1")
    return case, {"met": "1989-12-31"}


def caretakers(parcels):
    """A district in which every testimony turns out to be about a caretaker."""
    case, verdict = district(parcels)
    case["people"].append("caretaker")
    for testimony in case["testimony"]:
        find(case, "permission", testimony, granted_by=testimony["holder"])
        testimony["holder"] = "caretaker"
    return case, verdict


def kept_plot():
    """The only testimony for the owner's plot is about her caretaker."""
    case = new_case()
    case["people"] = ["owner", "caretaker"]
    case["plots"] = ["a"]
    occupy(case, "caretaker", "a", day(0))
    add(case, "claims", claimant="owner", plot="a")
    return case


def appeals(rounds):
    """A permission is overturned and restored again and again."""
    case = kept_plot()
    find(case, "permission", case["testimony"][0], day(0), granted_by="owner")
    for n in range(rounds * 2):
        find(case, "set_aside", case["findings"][-1], day(n + 1))
    return case, {"met": "1989-12-31"}


def pieces(days):
    """Each of a testimony's first days has a permission of its own."""
    case = kept_plot()
    for n in range(days):
        find(case, "permission", case["testimony"][0], granted_by="owner", from_=day(n), to=day(n))
    find(case, "permission", case["testimony"][0], granted_by="owner", from_=day(days))
    return case, {"met": "1989-12-31"}


def troubled_chain(holders):
    """A long chain in which each holder was away once."""
    case, _ = long_chain(holders)
    for n in range(holders):
        add(case, "absences", kind="forced", holder=f"p{n}", plot="a", from_=day(n * 2 + 1), to=day(n * 2 + 1))
    return case


def grown(mergers):
    """One parcel takes in a new plot every day."""
    case = new_case()
    case["people"] = ["p"]
    case["plots"] = ["m0"] + [f"a{n}" for n in range(mergers)]
    for n in range(mergers):
        add(case, "mergers", date=day(n), plots=[f"m{n}", f"a{n}"], into=f"m{n + 1}")
    add(case, "claims", claimant="p", plot=f"m{mergers}")
    return case


def estate(cuts):
    """One plot is cut off an estate every day."""
    case = new_case()
    case["plots"] = ["r0"]
    for n in range(cuts):
        add(case, "divisions", date=day(n), plot=f"r{n}", into=[{"plot": f"p{n}"}, {"plot": f"r{n + 1}"}])
    return case


def pool(plots):
    case = new_case()
    case["plots"] = [f"a{n}" for n in range(plots)]
    add(case, "mergers", date=day(0), plots=list(case["plots"]), into="r0")
    return case


def divided_back(case):
    add(case, "divisions", date=AS_OF, plot=case["mergers"][-1]["into"],
        into=[{"plot": f"new {plot}", "within": [plot]} for plot in case["plots"]])
    return case


def pooled(plots):
    """Plots are pooled by one merger, and divided back with `within`."""
    return divided_back(pool(plots))


def grown_and_divided(mergers):
    return divided_back(grown(mergers))


def pooled_and_cut(plots):
    """Plots are pooled, and a piece of each is cut off in turn."""
    case = {**pool(plots), "divisions": estate(plots)["divisions"]}
    for plot, division in zip(case["plots"], case["divisions"]):
        division["into"][0]["within"] = [plot]
    return case


def cut_on_one_side(cuts):
    """An estate was once two plots, and every cut is from the first."""
    case = {**pool(2), "divisions": estate(cuts)["divisions"]}
    for division in case["divisions"]:
        division["into"][0]["within"] = ["a0"]
    return case


def as_made(case):
    return case


def mirrored(case):
    for division in case["divisions"]:
        division["into"].reverse()
    for merger in case["mergers"]:
        merger["plots"].reverse()
    return case


def shuffled_on_one_day(case):
    for changes in [case["divisions"], case["mergers"]]:
        random.Random(0).shuffle(changes)
        for change in changes:
            change["date"] = day(0)
    return case


def hear_chosen(case):
    """Returns the run for the last claim alone, and its seconds of processor time."""
    before = resource.getrusage(resource.RUSAGE_CHILDREN)
    run = subprocess.run([os.environ["PROGRAM"], "--json", "--claim", case["claims"][-1]["id"]],
                         input=json.dumps(case), capture_output=True, text=True, timeout=30)
    after = resource.getrusage(resource.RUSAGE_CHILDREN)
    return run, after.ru_utime + after.ru_stime - before.ru_utime - before.ru_stime


def check_simple_claim(name, case):
    """A claim to an untouched plot has to cost about as much as reading the file."""
    case["people"].append("simple")
    case["plots"].append("z")
    occupy(case, "simple", "z", day(0))
    add(case, "claims", claimant="simple", plot="z")

    # This is refused as soon as it has been read.
    run, reading = hear_chosen({**case, "plots": ["z", "z"] + case["plots"]})
    assert run.stderr == "possession: plots: z is used twice\n", run

    run, hearing = hear_chosen(case)
    print(f"a claim beside {name}: {hearing:.2f} s, of which reading is {reading:.2f} s")
    reported = [(claim["id"], claim["verdict"]) for claim in json.loads(run.stdout)["claims"]]
    assert (run.returncode, reported) == (0, [(case["claims"][-1]["id"], {"met": "1989-12-31"})]), run
    assert hearing <= 10 * reading + 0.2, f"the claim waited for {name}"


for make, size in [(district, 20_000 * SCALE), (long_chain, 1_000 * SCALE), (reshuffled, 16), (marsh, 106),
                   (caretakers, 20_000 * SCALE), (appeals, 100_000 * SCALE), (pieces, 20_000)]:
    case, verdict = make(size)
    source = json.dumps(case).encode()
    started = time.monotonic()
    run = subprocess.run([os.environ["PROGRAM"], "--json"], input=source, stdout=subprocess.PIPE, check=True)
    print(f"{make.__name__} of {size}: {len(source) // 1000} kB in {time.monotonic() - started:.2f} s")
    verdicts = [claim["verdict"] for claim in json.loads(run.stdout)["claims"]]
    assert verdicts == [verdict] * len(case["claims"]), verdicts[:3]

# This would have 2^200 parts. The 17th halving is the first to pass the limit.
source = json.dumps(reshuffled(200)[0])
run = subprocess.run([os.environ["PROGRAM"]], input=source, capture_output=True, text=True, timeout=60)
refusal = "possession: divisions-16: this makes too many parts; use within to say where each new plot lies\n"
assert (run.returncode, run.stdout, run.stderr) == (1, "", refusal), run

check_simple_claim("troubled_chain of 10000", troubled_chain(10_000))
for make, size in [(estate, 10_000), (grown, 10_000), (pooled, 20_000), (grown_and_divided, 10_000),
                   (pooled_and_cut, 10_000), (cut_on_one_side, 10_000)]:
    for arrange in [as_made, mirrored, shuffled_on_one_day]:
        check_simple_claim(f"{make.__name__} of {size}, {arrange.__name__}", arrange(make(size)))
