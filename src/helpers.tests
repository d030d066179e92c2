// Short ways to write the values that tests need.
import time
import ./calendar { Day, Span }

pub fn day(text: Str) -> Day {
  Day.of(time.Date.parse(text) else panic("a test's dates are real"))
}

pub fn span(from: Str, to: Str) -> Span { Span { from: day(from), to: day(to) } }
