// Runs of whole days. Days are numbered, so that comparing and counting them is plain arithmetic.
import time { Date, DayNumber }

// Both ends are included, as they are when a curator writes "1 March to 31 May".
pub data Span { first: DayNumber, last: DayNumber } where first <= last

// Returns none if the dates are the wrong way round.
pub fn Span.between(first: Date, last: Date) -> Span? {
  Span.of_days(first.day_number(), last.day_number())
}

// Returns none if there are no such days, or they run off the calendar.
pub fn Span.of_days(first: Int, last: Int) -> Span? {
  claim if result is some(span) { span.first == first and span.last == last }

  if first > last { return none }
  Span { first: try DayNumber.of(first), last: try DayNumber.of(last) }
}

pub fn Span.size(self) -> Int { @last - @first + 1 }
pub fn Span.first_date(self) -> Date { Date.from_day_number(@first) }
pub fn Span.last_date(self) -> Date { Date.from_day_number(@last) }
pub fn Span.has(self, day: Int) -> Bool { @first <= day <= @last }
pub fn Span.contains(self, other: Span) -> Bool { @first <= other.first and other.last <= @last }

pub fn Span.overlaps(self, other: Span) -> Bool {
  claim result == any day: Int { @has(day) and other.has(day) }

  @first <= other.last and other.first <= @last
}

// This is 0 if one follows straight on from the other, and negative if they overlap.
pub fn Span.days_between(self, other: Span) -> Int {
  max(@first, other.first) - min(@last, other.last) - 1
}

// The days from `first` through `last` may be none at all, or run off the calendar.
pub fn Span.has_any_of(self, first: Int, last: Int) -> Bool {
  claim result == any day in first..=last { @has(day) }

  max(first, @first) <= min(last, @last)
}

pub Span is Shown {
  fn text(self) -> Text { "{@first_date()} to {@last_date()}" }
}
