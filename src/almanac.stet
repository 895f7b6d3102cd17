// Questions for Python's calendar. almanac.py answers them, and the callers check its answers.
import time { Date }
import ./days { Span }

// The days that Python's calendar has: 0001-01-01 to 9999-12-31.
pub const known_days = Span { first: -719_162, last: 2_932_896 }

expect "{known_days}" == "0001-01-01 to 9999-12-31"

pub table CalendarError | message: Str {
  out_of_range          | "the dates and windows must stay within the years 1 to 9999"
  wrong_answer          | "Python's calendar gave an answer that failed its check"
}

pub type Minutes = Int where 0 <= it <= 24 * 60

pub port Almanac {
  // Returns how long a gallery is open on each day from `first` through `last`. `week` starts on
  // Monday, and `exceptions` overrides it.
  open_minutes(first: Date, last: Date, week: [Minutes], exceptions: Map<Date, Minutes>) readonly
    -> List<Minutes>

  // Returns the last day of the window of `months` months that opens on each day from `first`
  // through `last`.
  window_ends(first: Date, last: Date, months: Int) readonly -> List<Date>
}
