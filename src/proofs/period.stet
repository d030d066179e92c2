// Shows that adding up a timeline's steps gives what counting its days one at a time would.
part of period

spec fn Hearing.agrees_with(self, step: Step) -> Bool {
  every day: Day {
    if step.span.has(day) {
      step.effect == @effect_on(day)
        and (step.effect == :counts) == @holding.qualifies(day)
        and rule_on(@rules, day)?.required_years == step.required_years
    }
  }
}

spec fn Hearing.is_told_by(self, steps: [Step], end: Day) -> Bool {
  steps.last()?.span.to == end
    and are_consecutive(steps)
    and every step in steps { @agrees_with(step) }
    and every day: Day {
      if day < steps[0].span.from { not @holding.qualifies(day) }
    }
}

proof fn counts_through_a_step(hearing: Hearing, step: Step, since: Day, day: Day) {
  require hearing.agrees_with(step), step.span.has(day), since <= step.span.from
  decreases day.number - step.span.from.number

  spec from = step.span.from
  spec earlier = if since < from {
    qualifying_days(hearing.holding, since, Day { number: from.number - 1 })
  } else {
    0
  }

  claim qualifying_days(hearing.holding, since, day)
    == earlier + if step.effect == :counts { day.number - from.number + 1 } else { 0 }

  if day > from {
    counts_through_a_step(hearing, step, since, Day { number: day.number - 1 })
  }
}

proof fn counts_begin_alike(hearing: Hearing, steps: [Step], end: Day) {
  require hearing.is_told_by(steps, end)
  decreases steps.size

  claim if first_day_kept(steps) is some(since) { hearing.is_kept(since, end) }
  claim every day: Day {
    if hearing.is_kept(day, end) { first_day_kept(steps) is some(since) and since <= day }
  }

  if steps.size > 1 {
    counts_begin_alike(hearing, steps[..steps.size - 1], steps[steps.size - 2].span.to)
  }
}

proof fn counts_grow_alike(hearing: Hearing, steps: [Step], end: Day, day: Day) {
  require hearing.is_told_by(steps, end)
  decreases steps.size

  claim if first_day_kept(steps) is some(since) {
    since <= end and days_kept(steps) == qualifying_days(hearing.holding, since, end)
  } else {
    days_kept(steps) == 0
  }

  claim if first_day_kept(steps) is some(since) {
    is_earned(steps, since, day) == (day <= end and hearing.has_reached_period(since, day))
  }

  last = steps[steps.size - 1]
  if steps.size > 1 {
    counts_grow_alike(hearing, steps[..steps.size - 1], steps[steps.size - 2].span.to, day)
  }

  if first_day_kept(steps) is some(since) { counts_through_a_step(hearing, last, since, end) }
}

proof fn outcome_follows(outcome: Outcome, hearing: Hearing, steps: [Step], end: Day) {
  require hearing.gap == :restarts, hearing.is_told_by(steps, end), is_outcome_of(outcome, steps)

  claim is_met_in_time(outcome, hearing.holding, hearing.rules, end)

  counts_begin_alike(hearing, steps, end)
  if first_day_kept(steps) is some(since) {
    prove every day: Day {
      is_earned(steps, since, day) == (day <= end and hearing.has_reached_period(since, day))
    } by {
      counts_grow_alike(hearing, steps, end, day)
    }
  }
}

proof fn day_count_follows(hearing: Hearing, steps: [Step], end: Day) {
  require hearing.gap == :pauses, hearing.is_told_by(steps, end)

  claim is_day_count(days_kept(steps), hearing.holding, hearing.rules, end)

  counts_begin_alike(hearing, steps, end)
  counts_grow_alike(hearing, steps, end, end)
}

proof fn steps_follow_the_timeline(hearing: Hearing, stretches: [Stretch], end: Day) {
  require hearing.gap != :counts
  require is_timeline(stretches, hearing.holding, hearing.rules, end)

  spec steps = steps_of(stretches, hearing.gap)
  claim hearing.is_told_by(steps, end)
}

pub proof fn reckoning_follows(
  reckoning: Reckoning,
  stretches: [Stretch],
  holding: Holding,
  rules: [Rule],
  as_of: Day,
) {
  require is_timeline(stretches, holding, rules, as_of)
  require is_outcome_of(reckoning.outcome, steps_of(stretches, :restarts))
  require reckoning.counted_days == days_kept(steps_of(stretches, :pauses))

  claim is_met_in_time(reckoning.outcome, holding, rules, as_of)
  claim is_day_count(reckoning.counted_days, holding, rules, as_of)

  strict = Hearing { holding, rules, gap: :restarts }

  // A gap could hide a restart, so the outcome takes it for one. The day count doesn't.
  steps_follow_the_timeline(strict, stretches, as_of)
  outcome_follows(reckoning.outcome, strict, steps_of(stretches, :restarts), as_of)
  lenient = Hearing { holding, rules, gap: :pauses }
  steps_follow_the_timeline(lenient, stretches, as_of)
  day_count_follows(lenient, steps_of(stretches, :pauses), as_of)
}
