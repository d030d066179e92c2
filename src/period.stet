// Says when a part has met its period, in terms of single days, for the claims of `assess`. None of
// this runs, and it has to stay apart from the code that it judges.
part proofs/period

import ./calendar { Day, days_to_anniversary }
import ./count { Effect, Step, are_consecutive, days_kept, first_day_kept, is_earned }
import ./holding { Holding }
import ./outcome { Outcome, Reckoning, is_outcome_of, steps_of }
import ./records { Rule, rule_on }
import ./timeline { Stretch, is_timeline }

// Says that a part is met just if its count has reached the period, and on the first day that it
// did.
pub spec fn is_met_in_time(outcome: Outcome, holding: Holding, rules: [Rule], as_of: Day) -> Bool {
  opaque

  hearing = Hearing { holding, rules, gap: :restarts }
  if outcome is :met(met) {
    hearing.count_begins(met.since, as_of)
      and met.on <= as_of
      and hearing.has_reached_period(met.since, met.on)
      and every day: Day {
        if day < met.on { not hearing.has_reached_period(met.since, day) }
      }
  } else {
    every since: Day {
      every day: Day {
        if hearing.count_begins(since, as_of) and day <= as_of {
          not hearing.has_reached_period(since, day)
        }
      }
    }
  }
}

// Says that `days` is the number of qualifying days since the last restart, across any gaps.
pub spec fn is_day_count(days: Int, holding: Holding, rules: [Rule], as_of: Day) -> Bool {
  opaque

  hearing = Hearing { holding, rules, gap: :pauses }
  any since: Day {
    hearing.count_begins(since, as_of) and days == qualifying_days(holding, since, as_of)
  } or (days == 0 and not any since: Day { hearing.is_kept(since, as_of) })
}

// `gap` is what a gap is taken to do.
spec data Hearing { holding: Holding, rules: List<Rule>, gap: Effect }

spec fn Hearing.effect_on(self, day: Day) -> Effect {
  rule = rule_on(@rules, day) else return :restarts
  @holding.effect_on(day, rule) else @gap
}

// Says that `counted` qualifies, and that nothing has cleared it by `end`.
spec fn Hearing.is_kept(self, counted: Day, end: Day) -> Bool {
  counted <= end and @holding.qualifies(counted) and every day: Day {
    if counted <= day <= end { @effect_on(day) != :restarts }
  }
}

spec fn Hearing.count_begins(self, since: Day, end: Day) -> Bool {
  @is_kept(since, end) and every day: Day {
    if day < since { not @is_kept(day, end) }
  }
}

spec fn Hearing.has_reached_period(self, since: Day, day: Day) -> Bool {
  rule = rule_on(@rules, day) else return false
  since <= day
    and @holding.qualifies(day)
    and qualifying_days(@holding, since, day) >= days_to_anniversary(since, rule.required_years)
}

pub spec fn qualifying_days(holding: Holding, from: Day, to: Day) -> Int {
  decreases to.number - from.number

  earlier = if from < to {
    qualifying_days(holding, from, Day { number: to.number - 1 })
  } else {
    0
  }

  if from <= to and holding.qualifies(to) { earlier + 1 } else { earlier }
}
