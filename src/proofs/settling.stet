// Shows that the days of a gap after its first can be searched by halves: if one is enough, then so
// is each earlier one.
part of settling

proof fn anniversaries_keep_order(early: Day, late: Day, years: Years) {
  require early <= late

  claim early.number + days_to_anniversary(early, years)
    <= late.number + days_to_anniversary(late, years)

  first = time.date_of_epoch_day(early.number)
  second = time.date_of_epoch_day(late.number)
  time.day_number_matches_epoch_day(first)
  later_dates_stay_later(first, second, years)
}

proof fn later_dates_stay_later(first: time.Date, second: time.Date, years: Years) {
  require first.year < second.year
    or (first.year == second.year
      and (first.month < second.month or (first.month == second.month and first.day <= second.day)))

  claim time.day_number(first.year + years, first.month, first.day)
    <= time.day_number(second.year + years, second.month, second.day)
}

proof fn stretches_are_in_order(stretches: [Stretch], first: Int, second: Int) {
  require is_consecutive(stretches), 0 <= first < second < stretches.size
  decreases second

  claim stretches[first].span.to < stretches[second].span.from

  if first < second - 1 { stretches_are_in_order(stretches, first, second - 1) }
}

pub proof fn earlier_day_is_enough(stretches: [Stretch], at: Int, early: Day, late: Day) {
  require is_consecutive(stretches), 0 <= at < stretches.size, stretches[at].doubt is not none
  require stretches[at].span.from < early <= late <= stretches[at].span.to
  decreases stretches.size

  spec longer = count_settling(stretches, early)
  spec shorter = count_settling(stretches, late)
  claim if shorter.is_met { longer.is_met }
  claim longer == shorter
    or (longer.since == early
      and shorter.since == late
      and longer.days - shorter.days == late.number - early.number)

  last = stretches.size - 1
  anniversaries_keep_order(early, late, stretches[last].required_years)
  if at < last {
    stretches_are_in_order(stretches, at, last)
    earlier_day_is_enough(stretches[..last], at, early, late)
  }
}
