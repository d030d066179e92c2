// Says what it means for evidence from some day onward to be enough, for the claims of `assess`.
// None of this runs, and it has to stay apart from the code that it judges.
part proofs/settling

import time
import ./calendar { Day, Years, days_to_anniversary }
import ./timeline { Stretch, is_consecutive }

// Says that `day` is in a gap and is enough, and that no later day in a gap is.
pub spec fn is_latest_enough(stretches: [Stretch], day: Day) -> Bool {
  is_gap_day(stretches, day) and is_enough(stretches, day) and every later: Day {
    if day < later and is_gap_day(stretches, later) { not is_enough(stretches, later) }
  }
}

pub spec fn is_gap_day(stretches: [Stretch], day: Day) -> Bool {
  any each in stretches {
    each.doubt is not none and each.span.from <= day <= each.span.to
  }
}

pub spec fn is_enough(stretches: [Stretch], day: Day) -> Bool {
  count_settling(stretches, day).is_met
}

pub spec data Count { since: Day?, days: Int, is_met: Bool }

// The count at the timeline's end, if the gap days from `day` onward are settled, and each earlier
// one is taken for a restart.
pub spec fn count_settling(stretches: [Stretch], day: Day) -> Count {
  cleared = Count { since: none, days: 0, is_met: false }
  last = stretches.last() else return cleared
  has_unsettled_day = last.doubt is not none and last.span.from < day
  first = if has_unsettled_day { day } else { last.span.from }
  if last.span.to < first or last.effect == :restarts { return cleared }

  before = if has_unsettled_day {
    cleared
  } else {
    count_settling(stretches[..stretches.size - 1], day)
  }

  if last.effect == :pauses { return before }

  since = before.since else first
  days = before.days + last.span.to.number - first.number + 1
  Count {
    since,
    days,
    is_met: before.is_met or days >= days_to_anniversary(since, last.required_years),
  }
}
