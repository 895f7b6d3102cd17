// Short ways to write the values that many tests need.
import time { Date }
import ./almanac { Minutes }
import ./days { Span }
import ./light { Display, Lux }
import ./windows { Months, Windows }
import ./work { Commitment, LuxHours, Work }

pub fn date(text: Str) -> Date { Date.read(text) else panic("a test's date is valid") }

pub fn span(first: Str, last: Str) -> Span {
  Span.between(date(first), date(last)) else panic("a test's dates are in order")
}

// A display that's lit for an hour a day, so that each day adds `lux` lux-hours.
pub fn lit(days: Span, lux: Lux = 1) -> Display {
  an_hour: Minutes = 60
  Display(days, lux, List.filled(days.size(), an_hour))
}

// A work that can be planned for in 2027 and 2028.
pub fn drawing(allowance: LuxHours, months: Months = 1, loans: [Display] = []) -> Work {
  Work {
    id: "drawing",
    title: "",
    allowance,
    windows: Frozen.of(Windows.covering(span("2027-01-01", "2028-12-31"), months)),
    commitments: loans.map(display => Commitment { kind: :loan, gallery: "Abroad", display }),
  }
}
