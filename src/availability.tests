import time { Date }
import ./helpers { drawing, lit, span }

// The first date in 2027 from which the work could hang for ten days, at a lux-hour a day.
fn available(work: Work, planned: [Display] = []) -> Text {
  trial = Trial { lighting: lit(work.windows.reach), days: 10 }
  day = first_available(work, planned, trial, span("2027-01-01", "2027-12-31")) else return "none"
  "{Date.from_day_number(day)}"
}

test "a rested work is available at once, unless its allowance is too small" {
  expect available(drawing(10)) == "2027-01-01"
  expect available(drawing(9)) == "none"
}

test "a work is available once old light leaves its windows as fast as new light comes in" {
  used_up = lit(span("2026-06-01", "2026-06-10"))
  expect available(drawing(10, 12, [used_up])) == "2027-06-01"
  expect available(drawing(13, 12, [used_up])) == "2027-05-29"
}

test "a work rests before a loan or a planned display that needs its light, as well as after" {
  later = lit(span("2027-03-01", "2027-03-10"))
  expect available(drawing(10, 6, [later])) == "2027-09-01"
  expect available(drawing(10, 6), [later]) == "2027-09-01"
  expect available(drawing(10, 1), [later]) == "2027-01-01"
}

test "the whole display has to fit between other ones" {
  expect available(drawing(99, 1, [lit(span("2027-01-10", "2027-01-20"))])) == "2027-01-21"
  expect available(drawing(99, 1, [lit(span("2027-01-11", "2027-01-20"))])) == "2027-01-01"
}
