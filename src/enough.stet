// Finds how far back the evidence for a part's gaps has to reach.
import ./calendar { Day, Span }
import ./count { Step, Tally }
import ./settling { Count, count_settling, earlier_day_is_enough, is_enough, is_latest_enough }
import ./timeline { Stretch, is_consecutive }

// Returns the latest gap day such that settling just the gap days from it onward meets the period.
pub fn find_enough(stretches: [Stretch]) -> Day? {
  proved require is_consecutive(stretches)

  claim if result is some(day) { is_latest_enough(stretches, day) }

  for at, gap in reverse stretches {
    invariant every i in at..stretches.size {
      every day: Day {
        if stretches[i].doubt is not none and stretches[i].span.has(day) {
          not is_enough(stretches, day)
        }
      }
    }

    if gap.doubt is none { continue }

    // A gap's first day is tried by itself. Settling it joins the count to an earlier one, whose
    // period may have more leap days.
    Span { from, to } = gap.span
    prove every early: Day {
      every late: Day {
        if from < early <= late <= to and is_enough(stretches, late) { is_enough(stretches, early) }
      }
    } by {
      earlier_day_is_enough(stretches, at, early, late)
    }

    if from < to and meets_period(stretches, from.plus(1)) {
      return latest_enough(stretches, Span { from: from.plus(1), to })
    }

    if meets_period(stretches, from) { return from }
  }

  none
}

// Searches days of one gap, after its first.
fn latest_enough(stretches: [Stretch], days: Span) -> Day {
  proved require is_enough(stretches, days.from)

  claim days.has(result) and is_enough(stretches, result)
  claim result == days.to or not is_enough(stretches, result.plus(1))

  var enough = days.from, last = days.to
  while enough < last {
    // The search keeps to these days, and always holds one that's enough.
    invariant days.from <= enough <= last <= days.to and is_enough(stretches, enough)

    // The answer is never later than `last`.
    invariant last == days.to or not is_enough(stretches, last.plus(1))

    middle = enough.plus((last.number - enough.number + 1) / 2)
    if meets_period(stretches, middle) { enough = middle } else { last = middle.plus(-1) }
  }

  enough
}

// A gap day that's left unsettled could hide a restart, so the count begins after the last of them.
fn meets_period(stretches: [Stretch], settled_from: Day) -> Bool {
  claim result == is_enough(stretches, settled_from)

  start = stretches.find_last_where(
    each => each.doubt is not none and each.span.from < settled_from
  ) else 0
  var tally = Tally()
  for at in start..stretches.size {
    invariant if at == start {
      tally.days == 0 and tally.met_on is none
    } else {
      count_settling(stretches[..at], settled_from)
        == Count { since: tally.since, days: tally.days, is_met: tally.met_on is not none }
    }

    Stretch { span, effect, required_years, doubt, .. } = stretches[at]
    from = if doubt is none { span.from } else { max(span.from, settled_from) }
    if from <= span.to {
      tally.add(Step { span: Span { from, to: span.to }, effect, required_years })
    }
  }

  tally.met_on is not none
}
