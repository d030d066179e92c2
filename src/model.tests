// Compares the library with a slow model, which walks through a case one day at a time. The model
// shares none of the library's logic, and has to stay that way.
import random
import time
import ./calendar { Day, Span }
import ./land_model { Route, is_merged_later, routes }
import ./possession { PartReport, Verdict, assess }
import ./random_case { random_case }
import ./records { Absence, CaseFile, Interruption, Name, Transfer }
import ./scene { ReasonKind }

// One claimant on one part.
type Model { file: CaseFile, plots: Route, claimant: Name }

// `effect` is "counts", "pauses" or "restarts".
data Ruling { day: Day, effect: Text, is_gap: Bool, years: Int }

fn is_during(day: Day, from: Day, to: Day?) -> Bool { from <= day and day <= (to else day) }

fn Model.transfers(self) -> List<Transfer> { @file.transfers.filter(each => @plots.has(each.plot)) }

// Follows transfers forward, using each at most once.
fn Model.reaches(self, person: Str, day: Day, unused: [Transfer]) -> Bool {
  person == @claimant or unused.any(transfer => {
    transfer.from == person
      and transfer.date >= day
      and @reaches(transfer.to, transfer.date, unused.filter(other => other != transfer))
  })
}

fn Model.is_in_chain(self, person: Str, day: Day) -> Bool { @reaches(person, day, @transfers()) }

fn Model.is_holder(self, person: Str, day: Day) -> Bool {
  links = @transfers().filter(each => @is_in_chain(each.to, each.date) and each.date <= day)
  arrivals = @file.testimony
      .filter(each => @plots.has(each.plot) and each.holder == person and each.from <= day)
      .map(each => each.from)
    + links.filter(link => link.to == person).map(link => link.date)
  arrived = arrivals.max() else return false
  @is_in_chain(person, day) and not links.any(link => link.from == person and link.date >= arrived)
}

fn Model.rule_on(self, day: Day, edit days_away: Int) -> Ruling {
  rule = @file.rules[if day >= @file.rules[1].from { 1 } else { 0 }]
  absences =
    @file.absences.filter(each => @plots.has(each.plot) and is_during(day, each.from, each.to))
  var is_present = false, has_stranger = false
  for each in @file.testimony {
    if not @plots.has(each.plot) or not is_during(day, each.from, each.to) { continue }
    if absences.any(absence => absence.holder == each.holder) { continue }
    if not @is_in_chain(each.holder, day) {
      has_stranger = true
    } else if not is_merged_later(@file, @plots, each.plot, day) {
      is_present = true
    }
  }

  away = if is_present or absences.is_empty() { [] } else { @holders_away(day, absences) }
  var events = List<Interruption>()
  if away.is_empty() { days_away = 0 }
  if away.any(absence => absence.kind == :forced) { events.push(rule.forced_absence) }
  if away.any(absence => absence.kind == :voluntary) {
    days_away += 1
    events.push(rule.voluntary_absence)
    if rule.restart_after_days_away is some(limit) and days_away > limit { events.push(:restart) }
  }

  for each in @file.disputes {
    if @plots.has(each.plot) and is_during(day, each.from, each.to) { events.push(rule.dispute) }
  }

  for each in @file.transfers {
    if each.date != day or not @plots.has(each.plot) { continue }
    if @is_in_chain(each.from, day) and not @is_in_chain(each.to, day) { events.push(:restart) }
  }

  years = rule.required_years
  if events.has(:restart) {
    return Ruling { day, effect: "restarts", is_gap: false, years }
  }

  is_gap = has_stranger or (not is_present and away.is_empty())
  Ruling { day, effect: if events.is_empty() { "counts" } else { "pauses" }, is_gap, years }
}

fn Model.holders_away(self, day: Day, absences: [Absence]) -> List<Absence> {
  holders = @file.people.filter(person => @is_holder(person, day))
  away = absences.filter(absence => holders.has(absence.holder))
  if holders.all(holder => away.any(absence => absence.holder == holder)) { away } else { [] }
}

fn Model.rulings(self) -> List<Ruling> {
  file = @file
  starts = file.testimony.map(each => (each.from, each.plot))
    + file.transfers.map(each => (each.date, each.plot))
    + file.absences.map(each => (each.from, each.plot))
    + file.disputes.map(each => (each.from, each.plot))
  first = starts.filter(start => @plots.has(start.1)).map(start => start.0).min() else file.as_of
  var rulings = List<Ruling>(), days_away = 0
  for number in first.number..=file.as_of.number {
    rulings.push(@rule_on(Day { number }, edit days_away))
  }

  rulings
}

// Returns the days counted, and the day that the period was met. `gap` is what a gap does, or
// "settled".
fn walk(rulings: [Ruling], gap: Str) -> (Int, Day?) {
  var days = 0, since: time.Date? = none, met_on: Day? = none
  for ruling in rulings {
    effect: Str = if ruling.is_gap and gap != "settled" { gap } else { ruling.effect }
    if effect == "restarts" {
      days = 0
      since = none
      met_on = none
    }

    if effect != "counts" { continue }
    start = since else ruling.day.date()
    since = start
    days += 1
    year = start.year + ruling.years
    anniversary = time.Date.of(year, start.month, start.day)
      else time.Date.of(year, 3, 1)
      else panic("it's a date")
    if met_on is none and days >= time.days_between(start, anniversary) { met_on = ruling.day }
  }

  (days, met_on)
}

fn compare(part: PartReport, model: Model) {
  rulings = model.rulings()
  var reported = List<Ruling>()
  for stretch in part.history {
    for number in stretch.span.from.number..=stretch.span.to.number {
      is_gap = stretch.doubt is not none
      reported.push(Ruling {
        day: Day { number },
        effect: stretch.effect.name,
        is_gap,
        years: stretch.required_years,
      })
    }
  }

  expect reported.size == rulings.size
  for at, ruling in rulings { expect reported[at] == ruling }
  expect part.counted_days == walk(rulings, "pauses").0
  expect part.met_on() == walk(rulings, "restarts").1
  expect (part.outcome is :short(_)) == (walk(rulings, "settled").1 is none)

  // Settling the gaps that are asked for meets the period, and the earliest of them is needed.
  if part.outcome is :needs_evidence(needed) {
    asked = needed.gaps.map(gap => gap.span)
    expect walk(settle(rulings, asked), "restarts").1 == needed.could_be_met_on
    expect walk(settle(rulings, asked[1..]), "restarts").1 is none
  }
}

fn settle(rulings: [Ruling], gaps: [Span]) -> List<Ruling> {
  rulings.map(ruling => Ruling {
    ..ruling,
    is_gap: ruling.is_gap and not gaps.any(gap => is_during(ruling.day, gap.from, gap.to)),
  })
}

fn check_case(file: CaseFile) {
  report = assess(file)
  expect report.claims.map(each => each.id) == file.claims.map(each => each.id)
  for assessed in report.claims {
    expect assessed.parts.map(part => part.route).sorted()
      == routes(file).filter(route => route.has(assessed.plot))
    for part in assessed.parts {
      plots = part.route
      compare(part, Model { file, plots, claimant: assessed.claimant })
      rivals =
        file.claims.filter(each => each.claimant != assessed.claimant and plots.has(each.plot))
      expect part.conflicts
          .filter(each => each.kind == :rival_claim)
          .map(each => each.record)
          .sorted()
        == rivals.map(each => each.id)
    }
  }
}

test "each part's history and outcome match the model's" (seed: u64) {
  check_case(random_case(seed))
}

test "they match on fixed cases too, which reach every outcome and every kind of reason" {
  set_time_limit(120s)
  var seen = Set<Text>()
  for seed in 0..400 {
    file = random_case(u64(seed))
    check_case(file)
    for part in assess(file).claims.flat_map(each => each.parts) {
      seen.add(match part.outcome {
        :met(_) => "met"
        :needs_evidence(_) => "gap"
        :short(_) => "short"
      })

      for stretch in part.history { seen.extend(stretch.reasons.map(reason => "{reason.kind}")) }
    }
  }

  expect seen.size == 3 + ReasonKind.all.size
}

test "the order of the records changes no outcome" (seed: u64) {
  file = random_case(seed)
  var shuffled = copy file, rng = random.new(seed)
  rng.shuffle(edit shuffled.testimony)
  rng.shuffle(edit shuffled.transfers)
  rng.shuffle(edit shuffled.absences)
  rng.shuffle(edit shuffled.disputes)
  rng.shuffle(edit shuffled.divisions)
  rng.shuffle(edit shuffled.mergers)
  expect outcomes(shuffled) == outcomes(file)
}

fn outcomes(file: CaseFile) -> List<(Verdict, List<(Int, Day?, Int)>)> {
  assess(file).claims.map(
    each => (
      each.verdict,
      each.parts
        .sorted_by(part => part.route)
        .map(part => (part.counted_days, part.met_on(), part.conflicts.size)),
    )
  )
}
