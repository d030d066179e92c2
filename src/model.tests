// Compares the library with a slow model, which walks through a case one day at a time. The model
// shares none of the library's logic, and has to stay that way.
import random
import time
import ./calendar { Day, Span }
import ./cautions { CautionKind }
import ./conflicts { ConflictKind }
import ./findings_model { as_found, has_overlap, listed_for }
import ./helpers { draft }
import ./land_model { Route, is_merged_later, routes }
import ./outcome { NeedsEvidence, Outcome, Short }
import ./possession { ClaimReport, PartReport, Verdict, assess }
import ./random_case {
  random_case, random_case_with_caretakers_away, random_case_with_findings,
  random_case_with_returns,
}
import ./reasons { ReasonKind }
import ./records { Absence, CaseFile, Interruption, Name, Rule, Testimony, Transfer }
import ./refusal { Refusal }
import ./scene { Doubt }
import ./timeline { Stretch }

// One claimant on one part. `file` is as the findings leave it, and `as_given` is its testimony
// before them.
type Model { file: CaseFile, as_given: List<Testimony>, plots: Route, claimant: Name }

// `effect` is "counts", "pauses" or "restarts".
data Ruling { day: Day, effect: Text, doubt: Doubt?, rule: Name, years: Int }

fn is_during(day: Day, from: Day, to: Day?) -> Bool { from <= day and day <= (to else day) }

fn Model.transfers(self) -> List<Transfer> { @file.transfers.filter(each => @plots.has(each.plot)) }

// Returns the person whom the witness named, whoever the testimony is now for.
fn Model.occupant(self, testimony: Testimony) -> Name {
  @as_given.first_where(each => each.id == testimony.id)?.holder else testimony.holder
}

// Follows transfers forward, using each at most once.
fn Model.reaches(self, person: Str, day: Day, unused: [Transfer]) -> Bool {
  person == @claimant or unused.any(transfer => {
    transfer.from == person
      and transfer.date >= day
      and @reaches(transfer.to, transfer.date, unused.filter(other => other != transfer))
  })
}

fn Model.is_in_chain(self, person: Str, day: Day) -> Bool { @reaches(person, day, @transfers()) }

fn Model.links(self) -> List<Transfer> {
  @transfers().filter(each => @is_in_chain(each.to, each.date))
}

// `seen` has the latest day so far on which each member of the chain was there.
fn Model.is_succeeded(self, person: Str, day: Day, seen: Map<Name, Day>) -> Bool {
  own_days = @file.testimony
      .filter(each => @plots.has(each.plot) and each.holder == person)
      .filter(each => not is_merged_later(@file, @plots, each.plot, each.to))
      .map(each => each.to)
    + @transfers().filter(each => each.to == person and each.date <= day).map(each => each.date)
  person != @claimant
    and seen.any((other, there) => other != person and own_days.all(own => own < there))
}

fn Model.is_holder(self, person: Str, day: Day) -> Bool {
  links = @links().filter(link => link.date <= day)
  days_held = @file.testimony
      .filter(each => @plots.has(each.plot) and each.holder == person and each.from <= day)
      .filter(each => not is_merged_later(@file, @plots, each.plot, min(each.to, day)))
      .map(each => min(each.to, day))
    + links.filter(link => link.to == person).map(link => link.date)
  last = days_held.max() else return false
  @is_in_chain(person, day) and not links.any(link => link.from == person and link.date >= last)
}

fn Model.law_on(self, day: Day) -> Rule {
  @file.rules[@file.rules.count(rule => rule.from <= day) - 1]
}

fn Model.rule_on(self, day: Day, edit days_away: Int, edit seen: Map<Name, Day>) -> Ruling {
  rule = @law_on(day)
  absences =
    @file.absences.filter(each => @plots.has(each.plot) and is_during(day, each.from, each.to))
  own_absences = absences.filter(each => not is_merged_later(@file, @plots, each.plot, day))
  var is_present = false, has_stranger = false, is_unplaced = false, has_own_record = false
  for each in @file.testimony {
    if not @plots.has(each.plot) or not is_during(day, each.from, each.to) { continue }
    if own_absences.any(absence => absence.holder == @occupant(each)) { continue }
    is_home = not absences.any(absence => absence.holder == @occupant(each))
    if not @is_in_chain(each.holder, day) {
      has_stranger = true
    } else if not is_merged_later(@file, @plots, each.plot, day) {
      has_own_record = true
      if is_home {
        is_present = true
        seen[each.holder] = day
      }
    } else if is_home {
      is_unplaced = true
    }
  }

  // Any absence can interrupt the count, but only the part's own records can explain a day.
  away = if is_present { [] } else { @holders_away(day, absences, seen) }
  if not @holders_away(day, own_absences, seen).is_empty() { has_own_record = true }
  is_explained = has_own_record and not away.is_empty()
  var events = List<Interruption>()
  if away.is_empty() { days_away = 0 }
  if away.any(absence => absence.kind == :forced) { events.push(rule.forced_absence) }
  if away.any(absence => absence.kind == :voluntary) {
    days_away += 1
    events.push(rule.voluntary_absence)
    if rule.restart_after_days_away is some(limit) and days_away > limit { events.push(:restart) }
  }

  is_disputed =
    @file.disputes.any(each => @plots.has(each.plot) and is_during(day, each.from, each.to))
  if is_disputed { events.push(rule.dispute) }

  for each in @file.transfers {
    if each.date != day or not @plots.has(each.plot) { continue }
    if @is_in_chain(each.from, day) and not @is_in_chain(each.to, day) { events.push(:restart) }
  }

  years = rule.required_years
  if events.has(:restart) {
    return Ruling { day, effect: "restarts", doubt: none, rule: rule.id, years }
  }

  is_inconclusive = away.is_empty() and absences.any(each => @is_in_chain(each.holder, day))
  doubt = doubt_of(
    has_stranger,
    is_present,
    is_explained,
    is_inconclusive,
    is_unplaced or not away.is_empty(),
    absences.any(each => @is_of_caretaker(each, day)),
  )
  effect = if events.is_empty() or (has_stranger and not is_disputed) { "counts" } else { "pauses" }
  Ruling { day, effect, doubt, rule: rule.id, years }
}

fn Model.is_of_caretaker(self, absence: Absence, day: Day) -> Bool {
  @plots.has(absence.plot)
    and is_during(day, absence.from, absence.to)
    and @file.testimony.any(
      each => @plots.has(each.plot)
        and is_during(day, each.from, each.to)
        and @occupant(each) == absence.holder
        and each.holder != absence.holder
        and @is_in_chain(each.holder, day)
    )
}

table doubt_of(
  has_stranger: Bool,
  is_present: Bool,
  is_explained: Bool,
  is_inconclusive: Bool,
  is_unplaced: Bool,
  is_caretaker_away: Bool,
) -> Doubt? {
  true  | true  | _     | _     | _     | _     => :contested
  true  | false | _     | _     | _     | _     => :other_occupant
  false | false | false | true  | _     | _     => :holder_unknown
  false | false | false | false | true  | _     => :merged_plot_only
  false | false | false | false | false | true  => :caretaker_away
  false | false | false | false | false | false => :no_testimony
  _     | _     | _     | _     | _     | _     => none
}

fn Model.holders_away(self, day: Day, absences: [Absence], seen: Map<Name, Day>) -> List<Absence> {
  if absences.is_empty() { return [] }
  holders =
    @file.people.filter(person => @is_holder(person, day) and not @is_succeeded(person, day, seen))
  away = absences.filter(absence => holders.has(absence.holder))
  if holders.all(holder => away.any(absence => absence.holder == holder)) { away } else { [] }
}

fn Model.rulings(self) -> List<Ruling> {
  file = @file
  starts = file.testimony.map(each => (each.from, each.plot))
    + file.transfers.map(each => (each.date, each.plot))
    + file.absences.map(each => (each.from, each.plot))
    + file.disputes.map(each => (each.from, each.plot))
  first = starts.filter(start => @plots.has(start.1)).map(start => start.0).min() else file.as_of
  var rulings = List<Ruling>(), days_away = 0, seen = Map<Name, Day>()
  for number in first.number..=file.as_of.number {
    rulings.push(@rule_on(Day { number }, edit days_away, edit seen))
  }

  rulings
}

// Returns the kind, the record and the person of each conflict, once.
fn Model.conflicts(self) -> List<Text> {
  var found = List<Text>()
  for each in @file.claims {
    if @plots.has(each.plot) and each.claimant != @claimant {
      found.push("rival_claim {each.id} {each.claimant}")
    }
  }

  for each in @file.disputes {
    if @plots.has(each.plot) and is_during(@file.as_of, each.from, each.to) {
      found.push("open_dispute {each.id} {each.raised_by}")
    }
  }

  for each in @transfers() {
    if not @links().has(each) { found.push("transfer_elsewhere {each.id} {each.to}") }
  }

  for link in @links() {
    if not @is_in_chain(link.to, link.date.plus(1)) and @is_returned(link) {
      found.push("circular_transfer {link.id} {link.to}")
    }
  }

  for each in @file.testimony {
    if not @plots.has(each.plot) or @is_before_the_chain(each.to) { continue }
    if not @is_in_chain(each.holder, each.to) {
      found.push("other_occupant {each.id} {each.holder}")
    }
  }

  for each in @file.absences {
    if not @plots.has(each.plot) or (each.to is some(to) and @is_before_the_chain(to)) { continue }
    if each.kind == :forced and not @is_in_chain(each.holder, each.from) {
      found.push("displaced_occupant {each.id} {each.holder}")
    }
  }

  Set.of(found).keys().sorted()
}

fn Model.is_returned(self, link: Transfer) -> Bool {
  giver = Model { ..self, claimant: link.from }
  giver.reaches(link.to, link.date, @transfers().filter(each => each.date == link.date))
}

fn Model.is_before_the_chain(self, day: Day) -> Bool {
  own = @file.testimony.filter(
    each => @plots.has(each.plot) and @is_in_chain(each.holder, each.from)
  )
  arrivals = own.map(each => each.from) + @links().map(link => link.date)
  not arrivals.is_empty() and arrivals.all(arrival => day < arrival)
}

// Returns the kind, the record and the person of each caution about an absence, in order.
fn Model.departures(self) -> List<Text> {
  var found = Set<(Day, Name, Name)>()
  for link in @links().filter(each => each.from != @claimant) {
    for each in @file.absences {
      if not @plots.has(each.plot) or each.kind == :forced or each.holder != link.from { continue }
      if is_during(link.date.plus(-1), each.from, each.to) {
        found.add((each.from, each.id, each.holder))
      }
    }
  }

  found.keys().sorted().map(((_, id, holder)) => "left_before_transfer {id} {holder}")
}

// The same, for the claimant's own testimony.
fn Model.own_word(self, rulings: [Ruling]) -> List<Text> {
  var found = Set<(Day, Name)>()
  for ruling in rulings {
    if ruling.effect != "counts" or ruling.doubt is not none { continue }
    cited = @file.testimony.filter(each => @is_cited(each, ruling.day))
    if cited.all(each => each.witness == @claimant) {
      found.extend(cited.map(each => (each.from, each.id)))
    }
  }

  Set.of(found.keys().sorted().map(((_, id)) => "own_witness {id} {@claimant}")).keys()
}

fn Model.is_cited(self, testimony: Testimony, counted: Day) -> Bool {
  is_during(counted, testimony.from, testimony.to)
    and @plots.has(testimony.plot)
    and not is_merged_later(@file, @plots, testimony.plot, counted)
    and @is_in_chain(testimony.holder, counted)
    and not @file.absences.any(
      each => each.holder == @occupant(testimony)
        and @plots.has(each.plot)
        and is_during(counted, each.from, each.to)
    )
}

// `cleared` has the days on which earlier counts had met the period.
data Walked { days: Int, since: Day?, met_on: Day?, cleared: List<Day> }

// `gap` is what a gap does, or "settled".
fn walk(rulings: [Ruling], gap: Str) -> Walked {
  var days = 0, since: time.Date? = none, met_on: Day? = none, cleared = List<Day>()
  for ruling in rulings {
    effect: Str = if ruling.doubt is not none and gap != "settled" { gap } else { ruling.effect }
    if effect == "restarts" {
      if met_on is some(day) { cleared.push(day) }
      days = 0
      since = none
      met_on = none
    }

    if effect != "counts" { continue }
    start = since else ruling.day.date()
    since = start
    days += 1
    year = start.year + ruling.years
    anniversary = time.Date.of(year, start.month, start.day)
      else time.Date.of(year, 3, 1)
      else panic("it's a date")
    if met_on is none and days >= time.days_between(start, anniversary) { met_on = ruling.day }
  }

  Walked { days, since: since.map(date => Day.of(date)), met_on, cleared }
}

// Returns the case as it would be if the claimant stayed long enough to outlast each record that
// has an end, and then to meet any of the rules.
fn Model.heard_later(self) -> Model {
  longest = @file.rules.map(rule => rule.required_years).max() else panic("a case has a rule")
  ends = @file.testimony.map(each => each.to)
    + @file.absences.filter_map(each => each.to)
    + @file.disputes.filter_map(each => each.to)
  to = max(ends.max() else @file.as_of, @file.as_of).plus(366 * longest)
  stayed = Testimony {
    id: "stayed",
    witness: "W",
    given: to,
    holder: @claimant,
    plot: @plots[0],
    from: @file.as_of.plus(1),
    to,
  }

  Model { ..self, file: CaseFile { ..@file, as_of: to, testimony: @file.testimony + [stayed] } }
}

fn day_by_day(stretches: [Stretch]) -> List<Ruling> {
  var rulings = List<Ruling>()
  for stretch in stretches {
    for number in stretch.span.from.number..=stretch.span.to.number {
      rulings.push(Ruling {
        day: Day { number },
        effect: stretch.effect.name,
        doubt: stretch.doubt,
        rule: stretch.rule,
        years: stretch.required_years,
      })
    }
  }

  rulings
}

// Returns the id, the person and the plot of each record that could be cited in this way on that
// day.
fn citable(file: CaseFile, kind: ReasonKind, day: Day) -> List<(Name, Name, Name)> {
  match kind {
    :occupation | :merged_plot_testimony | :other_occupation => file.testimony
      .filter(each => is_during(day, each.from, each.to))
      .map(each => (each.id, each.holder, each.plot))
    :forced_absence | :voluntary_absence | :overlong_absence => file.absences
      .filter(each => is_during(day, each.from, each.to))
      .filter(each => (each.kind == :forced) == (kind == :forced_absence))
      .map(each => (each.id, each.holder, each.plot))
    :merged_plot_absence | :inconclusive_absence | :caretaker_absence => file.absences
      .filter(each => is_during(day, each.from, each.to))
      .map(each => (each.id, each.holder, each.plot))
    :dispute => file.disputes
      .filter(each => is_during(day, each.from, each.to))
      .map(each => (each.id, each.raised_by, each.plot))
    :transfer_away =>
      file.transfers.filter(each => each.date == day).map(each => (each.id, each.to, each.plot))
  }
}

fn check_citations(stretch: Stretch, model: Model) {
  expect stretch.doubt == :no_testimony or not stretch.reasons.is_empty()
  for reason in stretch.reasons {
    for day in [stretch.span.from, stretch.span.to] {
      expect citable(model.file, reason.kind, day).any(
        ((id, person, plot)) => id == reason.record
          and person == reason.person
          and model.plots.has(plot)
      )
    }
  }
}

// Unless the chain was there, a line ends with each caretaker's absence that it hasn't yet cited.
fn check_caretakers(stretch: Stretch, model: Model) {
  others = stretch.reasons.filter(each => each.kind != :caretaker_absence)
  uncited = model.file.absences.filter(
    absence => not others.any(each => each.kind == :occupation or each.record == absence.id)
  )
  for day in [stretch.span.from, stretch.span.to] {
    expect stretch.reasons[others.size..].map(each => each.record).sorted()
      == uncited.filter(each => model.is_of_caretaker(each, day)).map(each => each.id).sorted()
  }
}

// Returns the verdict that the model would give this part by itself.
fn compare(part: PartReport, model: Model) -> Verdict {
  rulings = model.rulings()
  reported = day_by_day(part.history)
  expect reported.size == rulings.size
  for at, ruling in rulings { expect reported[at] == ruling }
  for stretch in part.history {
    check_citations(stretch, model)
    check_caretakers(stretch, model)
  }

  expect part.counted_days == walk(rulings, "pauses").days
  expect part.met_earlier_on == walk(rulings, "restarts").cleared.first()
  expect part.transfers.sorted_by(link => link.id) == model.links().sorted_by(link => link.id)
  expect part.transfers.map(link => link.date).is_sorted()
  expect part.cautions.map(each => "{each.kind.name} {each.record} {each.person}")
    == model.departures() + model.own_word(rulings)

  if part.outcome is :needs_evidence(needed) {
    expect needed.gaps.all(gap => part.history.has(gap))
  }

  conflicts = model.conflicts()
  expect part.conflicts.map(each => "{each.kind.name} {each.record} {each.person}").sorted()
    == conflicts
  verdict = compare_outcome(part.outcome, model, rulings)
  if conflicts.is_empty() { verdict } else { :conflict }
}

fn compare_outcome(outcome: Outcome, model: Model, rulings: [Ruling]) -> Verdict {
  proven = walk(rulings, "restarts")
  could_be_met = walk(rulings, "settled").met_on is not none
  expect (outcome is :short(_)) == not could_be_met
  if proven.met_on is some(day) {
    expect outcome is :met(met) and met.on == day and met.since == proven.since
    return :met(day)
  }

  if could_be_met {
    expect outcome is :needs_evidence(_)
    if outcome is :needs_evidence(needed) { compare_gaps(needed, rulings) }
    return :needs_evidence
  }

  was_restarted = rulings.any(ruling => ruling.effect == "restarts")
  expect outcome == :short(Short {
    on_course_for: walk(model.heard_later().rulings(), "restarts").met_on,
    evidence_before: if was_restarted { none } else { rulings[0].day },
  })

  :short
}

// The gaps that are asked for are the latest. Settling them meets the period, and the earliest of
// them is needed.
fn compare_gaps(needed: NeedsEvidence, rulings: [Ruling]) {
  asked = needed.gaps.map(gap => gap.span)
  expect day_by_day(needed.gaps)
    == rulings.filter(ruling => ruling.doubt is not none and ruling.day >= asked[0].from)
  expect walk(settle(rulings, asked), "restarts").met_on == needed.could_be_met_on
  expect walk(settle(rulings, asked[1..]), "restarts").met_on is none
  compare_enough(needed.enough_from, rulings)
}

// Of the later gap days, this tries the next one, and the first two of each later run of them.
fn compare_enough(enough_from: Day, rulings: [Ruling]) {
  days =
    rulings.filter(each => each.doubt is not none and each.day >= enough_from).map(each => each.day)
  expect days.first() == enough_from
  for at, from in days {
    if at >= 2 and days[at - 2] == from.plus(-2) { continue }
    settled = settle(rulings, [Span.open_ended(from, none)])
    expect (walk(settled, "restarts").met_on is not none) == (from == enough_from)
  }
}

fn settle(rulings: [Ruling], gaps: [Span]) -> List<Ruling> {
  rulings.map(ruling => {
    is_settled = gaps.any(gap => is_during(ruling.day, gap.from, gap.to))
    Ruling { ..ruling, doubt: if is_settled { none } else { ruling.doubt } }
  })
}

// A weaker verdict has a lower rank, and so does a later day.
fn rank(verdict: Verdict) -> (Int, Int) {
  match verdict {
    :conflict => (0, 0)
    :short => (1, 0)
    :needs_evidence => (2, 0)
    :met(day) => (3, -day.number)
  }
}

fn check_case(file: CaseFile) {
  report = assess(file)
  expect report.as_of == file.as_of
  expect report.claims.map(each => (each.id, each.claimant, each.plot))
    == file.claims.map(each => (each.id, each.claimant, each.plot))
  for assessed in report.claims {
    expect assessed.parts.map(part => part.route).sorted()
      == routes(file).filter(route => route.has(assessed.plot))
    verdicts = assessed.parts.map(part => compare(part, Model {
      file: as_found(file),
      as_given: file.testimony,
      plots: part.route,
      claimant: assessed.claimant,
    }))

    expect assessed.verdict == verdicts.min_by(rank)
    for part in assessed.parts {
      expect part.findings.map(each => (each.finding.value, each.stands))
        == listed_for(file, part.route)
    }
  }
}

test "the whole report matches the model's" (seed: u64) { check_case(random_case(seed)) }

test "it matches where land comes back, too" (seed: u64) {
  check_case(random_case_with_returns(seed))
}

test "it matches where officers have made findings, unless two overlap" (seed: u64) {
  file = random_case_with_findings(seed, may_overlap: true)
  if has_overlap(file) {
    expect assess(file) fails Refusal { problem: :both_stand(_, _), .. }
  } else {
    check_case(file)
  }
}

test "it matches where caretakers are away" (seed: u64) {
  check_case(random_case_with_caretakers_away(seed))
}

test "it matches on fixed cases with findings, where days count while their grantor is away" {
  set_time_limit(120s)
  var with_absent_grantor = 0
  for seed in 0..800 {
    file = random_case_with_findings(u64(seed))
    check_case(file)
    parts = assess(file).claims.flat_map(each => each.parts)
    if parts.any(part => counts_for_absent_holder(part, file)) { with_absent_grantor += 1 }
  }

  expect with_absent_grantor >= 10
}

fn counts_for_absent_holder(part: PartReport, file: CaseFile) -> Bool {
  as_found(file).absences.any(
    absence => part.route.has(absence.plot)
      and part.history.any(
        each => each.is_counted()
          and each.reasons[0].person == absence.holder
          and is_during(each.span.from, absence.from, absence.to)
      )
  )
}

fn features_of(assessed: ClaimReport) -> List<Text> {
  var features: List<Text> = [
    "verdict {rank(assessed.verdict).0}, parts {min(assessed.parts.size, 2)}",
  ]
  for part in assessed.parts {
    outcome = match part.outcome {
      :met(_) => "met"
      :needs_evidence(_) => "gap"
      :short(_) => "short"
    }

    features.push("outcome {outcome}, met earlier {part.met_earlier_on is not none}")
    features.extend(part.conflicts.map(each => "conflict {each.kind}"))
    features.extend(part.cautions.map(each => "caution {each.kind}"))
    for stretch in part.history {
      if stretch.doubt is some(doubt) { features.push("doubt {doubt}") }
      features.extend(stretch.reasons.map(reason => "reason {reason.kind}"))
    }
  }

  features
}

test "it matches on fixed cases too, which reach every verdict and each kind of line in a report" {
  set_time_limit(120s)
  var seen = Set<Text>()
  for seed in 0..1200 {
    file = if seed < 1000 {
      random_case(u64(seed))
    } else {
      random_case_with_caretakers_away(u64(seed))
    }

    check_case(file)
    for assessed in assess(file).claims { seen.extend(features_of(assessed)) }
  }

  expect seen.count(each => each.starts_with("verdict")) == 4 * 2
  expect seen.count(each => each.starts_with("outcome")) == 3 * 2
  expect seen.count(each => each.starts_with("conflict")) == ConflictKind.all.size
  expect seen.count(each => each.starts_with("caution")) == CautionKind.all.size
  expect seen.count(each => each.starts_with("doubt")) == Doubt.all.size
  expect seen.count(each => each.starts_with("reason")) == ReasonKind.all.size
}

test "overridden testimony leaves a gap if another holder isn't accounted for" {
  case = draft()
    .occupied("Keza", "A", "2020-01-01")
    .occupied("Gatete", "A", "2020-01-01", "2020-01-31")
    .away("Keza", "M", :forced, "2020-02-01", "2020-02-29")
    .merged("A", "B", "M", "2020-06-01")
    .sold("Gatete", "Keza", "M", "2020-07-01")
    .claimed("Keza", "A")
  expect assess(case.file).claims[0].parts[0].history[1].doubt == :holder_unknown
  check_case(case.file)

  // A long search found this random case of the same kind, on which the model once counted a day.
  check_case(random_case(18_446_744_069_414_584_448))
}

test "the order of the records changes no outcome" (seed: u64) {
  file = random_case(seed)
  var shuffled = copy file, rng = random.new(seed)
  rng.shuffle(edit shuffled.testimony)
  rng.shuffle(edit shuffled.transfers)
  rng.shuffle(edit shuffled.absences)
  rng.shuffle(edit shuffled.disputes)
  rng.shuffle(edit shuffled.divisions)
  rng.shuffle(edit shuffled.mergers)
  expect outcomes(shuffled) == outcomes(file)
}

fn outcomes(file: CaseFile) -> List<(Verdict, List<(Int, Day?, Int)>)> {
  assess(file).claims.map(
    each => (
      each.verdict,
      each.parts
        .sorted_by(part => part.route)
        .map(part => (part.counted_days, part.met_on(), part.conflicts.size)),
    )
  )
}
