import ./helpers { drawing, lit, span }

test "a work can use all of its allowance, and no more" {
  ten_days = lit(span("2027-03-01", "2027-03-10"))
  expect drawing(10).can_take([], ten_days)
  expect not drawing(9).can_take([], ten_days)
}

test "the allowance is for each window, and not for the whole display" {
  a_year = lit(span("2027-01-01", "2027-12-31"))
  expect drawing(31).can_take([], a_year)
  expect not drawing(30).can_take([], a_year)
}

test "a later loan counts while it shares a window with the display" {
  work = drawing(10, 12, [lit(span("2028-06-01", "2028-06-01"), 10)])
  expect work.can_take([], lit(span("2027-06-01", "2027-06-01")))
  expect not work.can_take([], lit(span("2027-06-02", "2027-06-02")))
}

test "light on 31 January still counts on 28 February" {
  work = drawing(10, 1, [lit(span("2027-01-31", "2027-01-31"), 10)])
  expect not work.can_take([], lit(span("2027-02-28", "2027-02-28")))
  expect work.can_take([], lit(span("2027-03-01", "2027-03-01")))
}

test "a work that was overexposed can hang once that has left its windows" {
  work = drawing(10, 1, [lit(span("2027-01-01", "2027-01-10"), 500)])
  expect not work.can_take([], lit(span("2027-02-09", "2027-02-09")))
  expect work.can_take([], lit(span("2027-02-10", "2027-02-10")))
}

test "a work that's elsewhere can't hang, even in the dark" {
  away = lit(span("2027-03-01", "2027-03-10"), 0)
  last_day = lit(span("2027-03-10", "2027-03-11"), 0)
  expect not drawing(99, 1, [away]).can_take([], last_day)
  expect not drawing(99).can_take([away], last_day)
  expect drawing(99).can_take([away], lit(span("2027-03-11", "2027-03-11")))
}

test "the peak is the fullest window that includes one of the days" {
  work = drawing(10, 1, [lit(span("2027-01-01", "2027-01-10"), 5)])
  planned = lit(span("2027-02-05", "2027-02-20"))
  expect work.peak([planned], planned.days)
    == Peak { window: span("2027-01-06", "2027-02-05"), lux_hours: 26 }
}

type Offset = Int where 0 <= it < 100
type Dim = Int where 0 <= it < 3

test "the peak is the first of the fullest windows, as trying each one finds" (
  showings: [(Offset, Offset, Dim); 3],
  asked: Offset,
) {
  start = span("2027-01-01", "2027-01-01").first
  planned = showings.map(
    ((from, more, lux)) => lit(Span { first: start + from, last: start + from + more }, lux)
  )
  days = Span { first: start + asked, last: start + asked + 2 }
  work = drawing(0, 2)
  peaks = work.windows.spans
    .filter(window => window.overlaps(days))
    .map(window => Peak { window, lux_hours: work.exposure(planned, window) })

  expect work.peak(planned, days) == peaks.sorted_by(peak => -peak.lux_hours)[0]
}
