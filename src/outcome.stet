// Decides whether a part's timeline meets the required period, and if it doesn't, what would.
import ./calendar { Day }
import ./count { Effect, Step, count, days_kept, first_day_kept, is_earned, is_prompt }
import ./enough { find_enough }
import ./settling { is_latest_enough }
import ./timeline { Stretch, condense, is_consecutive }

pub type Outcome = met(Met) | needs_evidence(NeedsEvidence) | short(Short)

// The count that began on `since` reached the period, and nothing has broken it or is in doubt.
pub data Met { on: Day, since: Day }

// The period would be met if these gaps were settled for the claimant. They're the latest ones,
// and no more of them than it takes.
pub data NeedsEvidence {
  gaps: List<Stretch>,
  could_be_met_on: Day,
  enough_from: Day,  // Settling just the gap days from this one onward would meet it by `as_of`.
}

// The period wouldn't be met even if every gap were settled.
pub data Short {
  on_course_for: Day?,    // When it will be, if the claimant stays and nothing new is filed.
  evidence_before: Day?,  // Evidence from before this day could add to it, as nothing restarted it.
}

pub data Reckoning {
  outcome: Outcome,
  counted_days: Int,     // The undoubted days since the last restart.
  met_earlier_on: Day?,  // The period was met on this day, before a restart or a gap.
}

// `forecast` gives the timeline as it would go on, and is only called if the part is short.
pub fn reckon(stretches: [Stretch], forecast: fn() -> List<Stretch>) -> Reckoning {
  require not stretches.is_empty()
  proved require is_consecutive(stretches)

  claim is_outcome_of(result.outcome, steps_of(stretches, if_in_doubt: :restarts))
  claim if result.outcome is :needs_evidence(needed) {
    is_latest_enough(stretches, needed.enough_from)
      and are_latest_gaps(needed.gaps, condense(stretches))
  }

  claim result.counted_days == days_kept(steps_of(stretches, if_in_doubt: :pauses))

  // A gap could hide a restart, so the period is met only if it's met even then.
  proven = count(steps(stretches, if_in_doubt: :restarts))
  outcome: Outcome = if proven.met_on is some(on) {
    :met(Met { on, since: proven.since else panic("a count that's met has begun") })
  } else if find_gaps(stretches) is some(needed) {
    :needs_evidence(needed)
  } else {
    :short(shortfall(stretches, forecast()))
  }

  Reckoning {
    outcome,
    counted_days: count(steps(stretches, if_in_doubt: :pauses)).days,
    met_earlier_on: if proven.first_met_on == proven.met_on { none } else { proven.first_met_on },
  }
}

// Says that the outcome is met just if the steps earn the period, and on the first day that they
// do.
pub spec fn is_outcome_of(outcome: Outcome, steps: [Step]) -> Bool {
  :met(met) = outcome else return is_prompt(steps, none)
  first_day_kept(steps) == met.since
    and is_earned(steps, met.since, met.on)
    and is_prompt(steps, met.on)
}

// Says that these are whole lines of the history, and are just its gaps from some line onward.
pub spec fn are_latest_gaps(gaps: [Stretch], history: [Stretch]) -> Bool {
  opaque

  any start in 0..history.size {
    gaps == history[start..].filter(line => line.doubt is not none)
  }
}

pub spec fn steps_of(stretches: [Stretch], if_in_doubt: Effect?) -> [Step] {
  stretches.map(each => Step {
    span: each.span,
    effect: if each.doubt is not none and if_in_doubt is some(effect) {
      effect
    } else {
      each.effect
    },
    required_years: each.required_years,
  })
}

// With no `if_in_doubt`, each doubt is settled for the claimant.
pub fn steps(stretches: [Stretch], if_in_doubt: Effect?) -> List<Step> {
  claim result == steps_of(stretches, if_in_doubt)

  stretches.map(stretch => Step {
    span: stretch.span,
    effect: if stretch.doubt is none { stretch.effect } else { if_in_doubt else stretch.effect },
    required_years: stretch.required_years,
  })
}

// Settles the gaps one at a time, from the latest back, until the period is met. It goes by the
// lines of the history, since any record cuts the stretches, even one that changes no day.
fn find_gaps(stretches: [Stretch]) -> NeedsEvidence? {
  proved require is_consecutive(stretches)

  claim if result is some(needed) {
    is_latest_enough(stretches, needed.enough_from)
      and are_latest_gaps(needed.gaps, condense(stretches))
  }

  history = condense(stretches)
  settled = steps(history, if_in_doubt: none)
  for start in reverse 0..history.size {
    if start > 0 and history[start - 1].doubt is none { continue }
    if count(settled[start..]).met_on is some(could_be_met_on) {
      gaps = history[start..].filter(line => line.doubt is not none)
      enough_from = find_enough(stretches) else panic("settling all of these gaps is enough")
      return NeedsEvidence { gaps, could_be_met_on, enough_from }
    }
  }

  none
}

fn shortfall(stretches: [Stretch], forecast: [Stretch]) -> Short {
  was_restarted = stretches.any(stretch => stretch.effect == :restarts)
  Short {
    on_course_for: count(steps(forecast, if_in_doubt: :restarts)).met_on,
    evidence_before: if was_restarted { none } else { stretches[0].span.from },
  }
}
