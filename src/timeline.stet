// Lays out a part's history for one claimant, as stretches of days that are each treated alike.
import ./calendar { Day, Span, Years }
import ./chain { Chain }
import ./count { Effect }
import ./dossier { Dossier }
import ./records { Name, Rule }
import ./scene { Doubt, Reason, Scene }

pub data Stretch {
  span: Span,
  rule: Name,
  required_years: Years,
  effect: Effect,  // If there's a doubt, this is the effect once it's settled for the claimant.
  doubt: Doubt?,
  reasons: List<Reason>,
}

// Covers every day from the part's first record to `as_of`. The rules have to be in order, and the
// first has to be in force by then.
pub fn lay_out(dossier: Dossier, chain: Chain, rules: [Rule], as_of: Day) -> List<Stretch> {
  spans = record_spans(dossier)
  var from = first_day(spans, as_of).number
  var stretches = List<Stretch>(), days_away = 0
  for cut in cuts(spans, dossier, rules, as_of) {
    while from < cut {
      whole = Span { from: Day { number: from }, to: Day { number: cut - 1 } }
      rule = rules.last_where(each => each.from <= whole.from)
        else panic("a checked file has a rule for every record")
      scene = Scene.observe(dossier, chain, whole)

      // A voluntary absence is cut in two on the day that it outlasts the rule's allowance.
      is_away_by_choice = scene.has_absence(:voluntary)
      days_left = if is_away_by_choice { rule.days_away_left(days_away) } else { none }
      span = if days_left is some(days) and days > 0 { whole.first_days(days) } else { whole }
      is_overdue = days_left == 0

      stretches.push(stretch_of(scene, span, rule, is_overdue))
      from = span.to.number + 1

      // Forced days don't use up the allowance, but only a return renews it.
      if is_away_by_choice {
        days_away += span.days()
      } else if scene.absences.is_empty() {
        days_away = 0
      }
    }
  }

  stretches
}

fn stretch_of(scene: Scene, span: Span, rule: Rule, is_overdue: Bool) -> Stretch {
  effect = scene.effect(rule, is_overdue)
  Stretch {
    span,
    rule: rule.id,
    required_years: rule.required_years,
    effect,
    doubt: if effect == :restarts { none } else { scene.doubt() },
    reasons: scene.reasons(is_overdue),
  }
}

fn record_spans(dossier: Dossier) -> List<Span> {
  dossier.testimony.map(each => each.span())
    + dossier.absences.map(absence => absence.span())
    + dossier.disputes.map(dispute => dispute.span())
    + dossier.transfers.map(transfer => Span { from: transfer.date, to: transfer.date })
}

fn first_day(spans: [Span], as_of: Day) -> Day {
  min(spans.map(span => span.from).min() else as_of, as_of)
}

// Returns the numbers of the days that may differ from the day before, in order. The last is the
// day after `as_of`, which may be past the end of the calendar.
fn cuts(spans: [Span], dossier: Dossier, rules: [Rule], as_of: Day) -> List<Int> {
  var days = List<Int>()
  for span in spans { days.extend([span.from.number, span.to.number + 1]) }
  for rule in rules { days.push(rule.from.number) }
  for stage in dossier.part.route {
    if stage.merged_on is some(day) { days.push(day.number) }
  }

  days.filter(day => day <= as_of.number).sorted() + [as_of.number + 1]
}

// Joins neighbors that differ only in their days, for a person to read.
pub fn condense(stretches: [Stretch]) -> List<Stretch> {
  runs = stretches.chunks_by(each => (each.rule, each.effect, each.doubt, each.reasons))
  runs.map(run => Stretch {
    ..run[0],
    span: Span { from: run[0].span.from, to: run[run.size - 1].span.to },
  })
}
