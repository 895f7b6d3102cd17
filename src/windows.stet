// The rolling windows over which an allowance is counted. One opens every day.
import time { Date }
import ./almanac { Almanac, CalendarError, known_days }
import ./days { Span }

pub type Months = Int where 1 <= it <= 12 * 9999  // No longer one fits in the calendar.

pub const longest_month = 31

// Every window that includes a day of `reach`, in order, after a few that end just before it.
pub type Windows {
  pub readonly months: Months,
  pub readonly reach: Span,
  pub readonly spans: List<Span>,
}
  // No opening day is skipped, from long enough before `reach` until its end.
  claim @spans.size == longest_month * @months + @reach.size()
  claim every at, span in @spans { span.first == @reach.first - longest_month * @months + at }
  claim every span in @spans { is_window(span.first_date(), span.last_date(), @months) }
  claim every i in 0..@spans.size {
    every j in i..@spans.size { @spans[i].last <= @spans[j].last }
  }

// A window ends on the day before the same date, `months` later. If that month is too short to have
// the date, the window takes in all of it.
fn is_window(first: Date, last: Date, months: Months) -> Bool {
  months_apart = 12 * (last.year - first.year) + (last.month - first.month)
  month_end = time.days_in_month(last.year, last.month)
  if first.day == 1 {
    months_apart == months - 1 and last.day == month_end
  } else {
    months_apart == months and last.day == min(first.day - 1, month_end)
  }
}

pub fn Windows.covering(reach: Span, months: Months) -> Windows {
  claim if succeeds { result.reach == reach and result.months == months }

  margin = longest_month * months
  if reach.first - margin < known_days.first or reach.last + margin > known_days.last {
    fail CalendarError.out_of_range
  }

  openings = Span { first: reach.first - margin, last: reach.last }
  ends = Almanac.window_ends(openings.first_date(), openings.last_date(), months)
  if ends.size != openings.size() { fail CalendarError.wrong_answer }

  var spans = List<Span>()
  for at, end in ends {
    span = Span.of_days(openings.first + at, end.day_number()) else fail CalendarError.wrong_answer
    is_in_order = at == 0 or spans[at - 1].last <= span.last
    if not is_in_order or not is_window(span.first_date(), span.last_date(), months) {
      fail CalendarError.wrong_answer
    }

    spans.push(span)
  }

  Windows { months, reach, spans }
}
