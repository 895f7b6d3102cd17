// The rolling windows over which an allowance is counted. One opens every day.
import time { Date, DayNumber }
import ./almanac { Almanac, CalendarError, known_days }
import ./days { Span }

pub type Months = Int where 1 <= it <= 12 * 9999  // No longer one fits in the calendar.

pub const longest_month = 31

// Every window that includes a day of `reach`, in order, after a few that end just before it.
pub type Windows {
  pub readonly months: Months,
  pub readonly reach: Span,
  pub readonly spans: List<Span>,
}
  // No opening day is skipped, from long enough before `reach` until its end.
  claim @spans.size == longest_month * @months + @reach.size()
  claim every at, span in @spans { span.first == @reach.first - longest_month * @months + at }
  claim every span in @spans { is_rolling_window(span, @months) }
  claim every i in 0..@spans.size {
    every j in i..@spans.size { @spans[i].last <= @spans[j].last }
  }

// A window has each day from its first until the same date comes round, `months` later. If that
// month is too short to have the date, the window takes in all of it.
pub spec fn is_rolling_window(span: Span, months: Int) -> Bool {
  opening = time.date_of_epoch_day(span.first)
  closing = month_and_day(opening) + 31 * months
  month_and_day(time.date_of_epoch_day(span.last))
    < closing
    <= month_and_day(time.date_of_epoch_day(span.last + 1))
}

// Numbers the dates as if each month had 31 days, so that 30 February has a place in the order too.
spec fn month_and_day(date: Date) -> Int { 31 * (12 * date.year + date.month) + date.day }

fn is_window(span: Span, months: Months) -> Bool {
  claim result == is_rolling_window(span, months)

  if span.last == known_days.last { return false }  // No date comes round after that.
  proof next_date(span.last)
  first = span.first_date()
  last = span.last_date()
  months_apart = 12 * (last.year - first.year) + (last.month - first.month)
  month_end = time.days_in_month(last.year, last.month)
  if first.day == 1 {
    months_apart == months - 1 and last.day == month_end
  } else {
    months_apart == months and last.day == min(first.day - 1, month_end)
  }
}

pub fn Windows.covering(reach: Span, months: Months) -> Windows {
  claim if succeeds { result.reach == reach and result.months == months }

  margin = longest_month * months
  if reach.first - margin < known_days.first or reach.last + margin > known_days.last {
    fail CalendarError.out_of_range
  }

  openings = Span { first: reach.first - margin, last: reach.last }
  ends = Almanac.window_ends(openings.first_date(), openings.last_date(), months)
  if ends.size != openings.size() { fail CalendarError.wrong_answer }

  var spans = List<Span>()
  for at, end in ends {
    span = Span.of_days(openings.first + at, end.day_number()) else fail CalendarError.wrong_answer
    is_in_order = at == 0 or spans[at - 1].last <= span.last
    if not is_in_order or not is_window(span, months) { fail CalendarError.wrong_answer }

    spans.push(span)
  }

  Windows { months, reach, spans }
}

pub proof fn no_window_is_longer(window: Span, months: Int) {
  require is_rolling_window(window, months)
  claim window.size() <= longest_month * months

  dates_keep_up_with_days(window.first, window.last)
}

// No window that includes a day of the reach is left out of the list. None is longer than the
// list's head start, and only one opens on each day.
pub proof fn every_window_is_listed(windows: Windows, window: Span) {
  require is_rolling_window(window, windows.months) and window.overlaps(windows.reach)
  claim windows.spans.has(window)

  no_window_is_longer(window, windows.months)
  spec listed = windows.spans[window.first - windows.spans[0].first]
  prove listed.first == window.first
  if listed.last < window.last { dates_keep_up_with_days(listed.last + 1, window.last) }
  if window.last < listed.last { dates_keep_up_with_days(window.last + 1, listed.last) }
  prove listed == window
}

proof fn dates_keep_up_with_days(earlier: DayNumber, later: DayNumber) {
  require earlier <= later
  decreases later - earlier
  claim month_and_day(time.date_of_epoch_day(later))
      - month_and_day(time.date_of_epoch_day(earlier))
    >= later - earlier

  if earlier < later {
    dates_keep_up_with_days(earlier, later - 1)
    next_date(later - 1)  // Each day moves the date on by at least one.
  }
}

// The day after a date is the next in its month, or else the first of the next month.
proof fn next_date(day: DayNumber) {
  require day < known_days.last

  spec today = time.date_of_epoch_day(day)
  spec tomorrow = time.date_of_epoch_day(day + 1)
  claim if today.day < time.month_length(today.year, today.month) {
    month_and_day(tomorrow) == month_and_day(today) + 1
  } else {
    month_and_day(tomorrow) == month_and_day(today) - today.day + 31 + 1
  }

  if today.day < time.month_length(today.year, today.month) {
    time.epoch_day_round_trip(Date { ..today, day: today.day + 1 })
  } else if today.month < 12 {
    time.epoch_day_round_trip(Date { year: today.year, month: today.month + 1, day: 1 })
  } else {
    time.year_length(today.year)  // This is New Year's Eve.

    // So tomorrow is 1 January.
    time.epoch_day_round_trip(Date { year: today.year + 1, month: 1, day: 1 })
  }
}
