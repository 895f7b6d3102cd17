// Short ways to write the values that many tests need.
import time { Date }
import ./days { Span }

pub fn date(text: Str) -> Date { Date.read(text) else panic("a test's date is valid") }

pub fn span(first: Str, last: Str) -> Span {
  Span.between(date(first), date(last)) else panic("a test's dates are in order")
}
