// Finds how far back the evidence for a part's gaps has to reach.
import ./calendar { Day, Span }
import ./count { Step, Tally }
import ./timeline { Stretch }

// Returns the latest gap day such that settling just the gap days from it onward meets the period.
pub fn find_enough(stretches: [Stretch]) -> Day? {
  for gap in reverse stretches {
    if gap.doubt is none { continue }

    // A gap's first day is tried by itself. Settling it joins the count to an earlier one, whose
    // period may have more leap days.
    Span { from, to } = gap.span
    if from < to and meets_period(stretches, from.plus(1)) {
      return latest_enough(stretches, Span { from: from.plus(1), to })
    }

    if meets_period(stretches, from) { return from }
  }

  none
}

// Searches days of one gap, after its first. The earliest of them has to be enough.
fn latest_enough(stretches: [Stretch], days: Span) -> Day {
  var enough = days.from, last = days.to
  while enough < last {
    middle = enough.plus((last.number - enough.number + 1) / 2)
    if meets_period(stretches, middle) { enough = middle } else { last = middle.plus(-1) }
  }

  enough
}

// A gap day that's left unsettled could hide a restart, so the count begins after the last of them.
fn meets_period(stretches: [Stretch], settled_from: Day) -> Bool {
  start = stretches.find_last_where(
    each => each.doubt is not none and each.span.from < settled_from
  ) else 0
  var tally = Tally()
  for stretch in stretches[start..] {
    Stretch { span, effect, required_years, doubt, .. } = stretch
    from = if doubt is none { span.from } else { max(span.from, settled_from) }
    if from <= span.to {
      tally.add(Step { span: Span { from, to: span.to }, effect, required_years })
    }
  }

  tally.met_on is not none
}
