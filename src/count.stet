// Adds up qualifying days, and finds the day on which they reach the required period.
import ./calendar { Day, Span, Years, days_in_years, days_to_anniversary }

// What a day does to the count.
pub type Effect = counts | pauses | restarts

// Days that all have one effect, with the period that was required during them.
pub data Step { span: Span, effect: Effect, required_years: Years }

// The count since the last restart.
pub type Tally {
  pub readonly days: Int = 0,
  pub readonly since: Day? = none,  // The first day that was counted.
  pub readonly met_on: Day? = none,
  pub readonly first_met_on: Day? = none,  // A restart leaves this, for the officer to see.
}
  claim @days >= 0 and (@since is none) == (@days == 0)

pub fn Tally.new() -> Tally { Tally {} }

// Takes the next step. Steps have to come in the order of their days.
pub fn Tally.add(edit self, step: Step) {
  claim if step.effect == :pauses { self == old self }
  claim if step.effect == :restarts { @days == 0 and @met_on is none }
  claim if step.effect == :counts {
    @days == old @days + step.span.days() and @since == (old @since else step.span.from)
  }

  // Only a restart undoes a period that was met.
  claim if step.effect != :restarts and old @met_on is not none { @met_on == old @met_on }

  match step.effect {
    :pauses => {}
    :restarts => self = Tally { first_met_on: @first_met_on }
    :counts => {
      since = @since else step.span.from
      missing = days_in_years(since, step.required_years) - @days
      @met_on = @met_on else day_that_completes(step.span, missing)
      @first_met_on = @first_met_on else @met_on
      @since = since
      @days += step.span.days()
    }
  }
}

// Returns the first day of the span by whose end `missing` more days have been counted. If the
// law has just shortened the period, none may be missing.
fn day_that_completes(span: Span, missing: Int) -> Day? {
  claim (result is none) == (span.days() < missing)
  claim if result is some(day) { span.from <= day <= span.to }
  claim if result is some(day) { day.number - span.from.number + 1 == max(missing, 1) }

  if span.days() < missing { none } else { span.from.plus(max(missing, 1) - 1) }
}

pub fn count(steps: [Step]) -> Tally {
  claim result.days == days_kept(steps)
  claim result.since == first_day_kept(steps)
  claim if result.met_on is some(day) { is_earned(steps, result.since, day) }
  claim if are_consecutive(steps) { is_prompt(steps, result.met_on) }

  var tally = Tally {}
  for at, step in steps {
    invariant tally.days == days_kept(steps[..at])
    invariant tally.since == first_day_kept(steps[..at])

    // If the steps so far have earned the period, the tally has the first day on which they did.
    invariant if are_consecutive(steps) { is_prompt(steps[..at], tally.met_on) }
    invariant if are_consecutive(steps) and tally.met_on is some(day) {
      at > 0 and day <= steps[at - 1].span.to
    }

    invariant if tally.met_on is some(day) { is_earned(steps[..at], tally.since, day) }

    tally.add(step)
  }

  tally
}

// The counted days that no restart has cleared.
pub spec fn days_kept(steps: [Step]) -> Int {
  last = steps.last() else return 0
  match last.effect {
    :counts => days_kept(steps[..steps.size - 1]) + last.span.days()
    :pauses => days_kept(steps[..steps.size - 1])
    :restarts => 0
  }
}

pub spec fn first_day_kept(steps: [Step]) -> Day? {
  last = steps.last() else return none
  match last.effect {
    :counts => first_day_kept(steps[..steps.size - 1]) else last.span.from
    :pauses => first_day_kept(steps[..steps.size - 1])
    :restarts => none
  }
}

// Says that `day` was counted, that by its end the count had reached the period in force, and
// that no restart has followed.
pub spec fn is_earned(steps: [Step], since: Day?, day: Day) -> Bool {
  claim if result { first_day_kept(steps) is not none }

  last = steps.last() else return false
  start = since else return false
  earlier = steps[..steps.size - 1]
  counted = days_kept(earlier) + day.number - last.span.from.number + 1
  is_earned_in_last = last.effect == :counts
    and last.span.from <= day <= last.span.to
    and counted >= days_to_anniversary(start, last.required_years)
  is_earned_in_last or (last.effect != :restarts and is_earned(earlier, since, day))
}

// Says that if the period was earned on any day, then `met_on` is no later.
pub spec fn is_prompt(steps: [Step], met_on: Day?) -> Bool {
  every day: Day {
    if is_earned(steps, first_day_kept(steps), day) { met_on is some(first) and first <= day }
  }
}

pub spec fn are_consecutive(steps: [Step]) -> Bool {
  every i in 1..steps.size { steps[i].span.from.number == steps[i - 1].span.to.number + 1 }
}
