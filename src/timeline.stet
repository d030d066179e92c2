// Lays out a part's timeline for one claimant, as stretches of days that are each treated alike.
// Any record cuts the stretches, even one that changes no day. A part's history is what `condense`
// makes of them, and a gap is only whole there.
part proofs/timeline

import ./calendar { Day, Span, Years, last_day }
import ./chain { Chain }
import ./count { Effect }
import ./dossier { Dossier }
import ./holding { Holding }
import ./occupation { Occupation }
import ./reasons { Reason, cites_witnesses, is_untroubled, reasons_for, witnesses_are_cited }
import ./records { Name, Rule, rule_on }
import ./scene { Doubt, Scene, days_are_alike, is_all_or_none, is_steady }
import ./succession { Succession }

pub data Stretch {
  span: Span,
  rule: Name,
  required_years: Years,
  effect: Effect,  // If there's a doubt, this is the effect once it's settled for the claimant.
  doubt: Doubt?,
  reasons: List<Reason>,
}

pub fn Stretch.is_counted(self) -> Bool { @effect == :counts and @doubt is none }

// Covers every day from the part's first record to `as_of`. The rules have to be in order, and the
// first has to be in force by then.
pub fn lay_out(dossier: Dossier, chain: Chain, rules: [Rule], as_of: Day) -> List<Stretch> {
  spec holding = Holding { dossier, chain }
  proved require every link in chain.links { dossier.transfers.has(link) }

  claim is_timeline(result, holding, rules, as_of)

  spans = record_spans(dossier)
  cuts = find_cuts(spans, dossier, rules)
  var from = first_day(spans, as_of)
  spec start = from
  var stretches = List<Stretch>(), days_away = 0, succession = Succession(dossier, chain)
  loop {
    invariant from <= as_of and is_consecutive(stretches)
    invariant if stretches.last() is some(last) { from.number == last.span.to.number + 1 }
    invariant every stretch in stretches { is_faithful(stretch, holding, rules) }
    invariant (stretches.first()?.span.from else from) == start

    // These two are all that one stretch hands on to the next.
    invariant days_away == holding.days_away_before(from) and succession.has_reached(from)

    rule = rules.last_where(each => each.from <= from)
      else panic("a checked file has a rule for every record")
    whole = until_next_cut(from, cuts, as_of)
    proof nothing_changes_between_cuts(holding, rules, spans, cuts, whole)
    prove rule_on(rules, from) == rule
    stretch = next_stretch(edit succession, rule, whole, edit days_away)
    to = stretch.span.to
    stretches.push(stretch)
    if to == as_of { return stretches }
    from = to.plus(1)
  }
}

// Lays out the timeline to the end of the calendar, supposing that a witness will place the
// claimant there on every day after `as_of`. Records that run past `as_of` still have their effect.
pub fn lay_out_forecast(
  dossier: Dossier,
  chain: Chain,
  rules: [Rule],
  as_of: Day,
) -> List<Stretch> {
  proved require every link in chain.links { dossier.transfers.has(link) }

  var supposed = copy dossier
  if as_of < last_day {
    supposed.occupations.push(Occupation {
      id: "forecast",
      witness: "forecast",
      holder: chain.claimant,
      occupant: chain.claimant,
      plot: dossier.part.route[0].plot,
      from: as_of.plus(1),
      to: last_day,
    })
  }

  lay_out(supposed, chain, rules, last_day)
}

// Says that no day from the first testimony to `as_of` is left out, appears twice or is misjudged.
pub spec fn is_timeline(stretches: [Stretch], holding: Holding, rules: [Rule], as_of: Day) -> Bool {
  is_consecutive(stretches)
    and stretches.last()?.span.to == as_of
    and every each in holding.dossier.occupations { stretches[0].span.from <= each.from }
    and every stretch in stretches { is_faithful(stretch, holding, rules) }
}

pub spec fn is_consecutive(stretches: [Stretch]) -> Bool {
  every i in 1..stretches.size {
    stretches[i].span.from.number == stretches[i - 1].span.to.number + 1
  }
}

// Says that each of the stretch's days is treated as the records and the rule of that day require.
spec fn is_faithful(stretch: Stretch, holding: Holding, rules: [Rule]) -> Bool {
  every day: Day {
    if stretch.span.has(day) {
      rule_on(rules, day) is some(rule) and is_ruling_on(stretch, day, holding, rule)
    }
  }
}

spec fn is_ruling_on(stretch: Stretch, day: Day, holding: Holding, rule: Rule) -> Bool {
  effect: Effect? = if stretch.doubt is none { stretch.effect } else { none }
  effect == holding.effect_on(day, rule)
    and stretch.required_years == rule.required_years
    and (stretch.doubt is none or stretch.effect == holding.effect_once_settled(day))
    and (effect != :counts or cites_witnesses(stretch.reasons, holding, day))
}

// Rules on the days of `whole`, or just on its first ones if a voluntary absence uses up the rule's
// allowance partway through. `days_away` is how much of that has been used.
fn next_stretch(
  edit succession: Succession,
  rule: Rule,
  whole: Span,
  edit days_away: Int,
) -> Stretch {
  spec holding = (old succession).holding()
  proved require is_steady(holding, whole) and days_away == holding.days_away_before(whole.from)
  proved require succession.has_reached(whole.from)

  claim result.span.from == whole.from and result.span.to <= whole.to
  claim every day: Day {
    if result.span.has(day) { is_ruling_on(result, day, holding, rule) }
  } by {
    days_are_alike(holding, whole, day)
    absence_grows(holding, whole, day)
  }

  claim days_away
      == holding.days_away_after(result.span.to, holding.days_away_before(result.span.to)) by {
    days_are_alike(holding, whole, result.span.to)

    // This is why a whole span's days can be added at once.
    absence_grows(holding, whole, result.span.to)
  }

  claim if result.span.to < last_day { succession.has_reached(result.span.to.plus(1)) }

  scene = Scene.observe(succession, whole.from)
  is_away_by_choice = scene.vacancy.has_absence(:voluntary)
  days_left = if is_away_by_choice { rule.days_away_left(days_away) } else { none }
  span = if days_left is some(days) and days > 0 { whole.first_days(days) } else { whole }
  is_overdue = days_left == 0

  // Forced days don't use up the allowance, but only a return renews it.
  if is_away_by_choice {
    days_away += span.days()
  } else if not scene.vacancy.is_left() {
    days_away = 0
  }

  if scene.is_occupied() { succession.note_occupied(span.to) }

  reasons = reasons_for(scene, is_overdue)
  prove every day: Day {
    if whole.has(day) and is_untroubled(scene) { cites_witnesses(reasons, holding, day) }
  } by {
    witnesses_are_cited(scene, reasons, holding, whole, day)
  }

  effect = scene.effect(rule, is_overdue)
  Stretch {
    span,
    rule: rule.id,
    required_years: rule.required_years,
    effect,
    doubt: if effect == :restarts { none } else { scene.doubt() },
    reasons,
  }
}

fn record_spans(dossier: Dossier) -> List<Span> {
  claim has_every_record(result, dossier)

  dossier.occupations.map(each => each.span())
    + dossier.absences.map(absence => absence.span())
    + dossier.disputes.map(dispute => dispute.span())
    + dossier.transfers.map(transfer => Span { from: transfer.date, to: transfer.date })
}

fn first_day(spans: [Span], as_of: Day) -> Day {
  min(spans.map(span => span.from).min() else as_of, as_of)
}

// Returns the numbers of the days that may differ from the day before, in order. The last may be
// past the end of the calendar.
fn find_cuts(spans: [Span], dossier: Dossier, rules: [Rule]) -> List<Int> {
  claim result.is_sorted() and has_every_cut(result, spans, dossier, rules)

  var days = List<Int>()
  for span in spans { days.extend([span.from.number, span.to.number + 1]) }
  for rule in rules { days.push(rule.from.number) }
  for stage in dossier.part.route {
    if stage.merged_on is some(day) { days.push(day.number) }
  }

  days.sorted()
}

fn until_next_cut(from: Day, cuts: [Int], as_of: Day) -> Span {
  claim result.from == from and result.to <= as_of
  claim if cuts.is_sorted() { is_uncut(result, cuts) }

  next = cuts.get(cuts.partition_point(cut => cut <= from.number))
  Span {
    from,
    to: if next is some(cut) and cut <= as_of.number { Day { number: cut - 1 } } else { as_of },
  }
}

// Makes the lines of a history, by joining neighbors that differ only in their days.
pub fn condense(stretches: [Stretch]) -> List<Stretch> {
  runs = stretches.chunks_by(each => (each.rule, each.effect, each.doubt, each.reasons))
  runs.map(run => Stretch {
    ..run[0],
    span: Span { from: run[0].span.from, to: run[run.size - 1].span.to },
  })
}
