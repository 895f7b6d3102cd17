import time { Date }
import ./helpers { date, drawing, lit, span }
import ./hours { Hours, Week }

// Ten days, at a lux-hour a day.
fn ten_days() -> Trial {
  hour = Hours { opens: 600, closes: 660 }
  hours = Week {
    monday: hour,
    tuesday: hour,
    wednesday: hour,
    thursday: hour,
    friday: hour,
    saturday: hour,
    sunday: hour,
  }

  Trial { gallery: Gallery { name: "Hall", lux: 1, hours }, days: 10 }
}

fn outlook(work: Work, planned: [Display] = []) -> Outlook {
  outlook_of(work, planned, ten_days(), lit(work.windows.reach))
}

fn available(work: Work, planned: [Display] = []) -> Text {
  match outlook(work, planned).next {
    :from(day) => "{Date.from_day_number(day)}"
    :not_by(day) => "not by {Date.from_day_number(day)}"
  }
}

test "a rested work is available at once, unless its allowance is too small" {
  expect available(drawing(10)) == "2027-01-01"
  expect available(drawing(9)) == "not by 2028-12-22"
}

test "a work is available once old light leaves its windows as fast as new light comes in" {
  used_up = lit(span("2026-06-01", "2026-06-10"))
  expect available(drawing(10, 12, [used_up])) == "2027-06-01"
  expect available(drawing(13, 12, [used_up])) == "2027-05-29"
}

test "a work rests before a loan or a planned display that needs its light, as well as after" {
  later = lit(span("2027-03-01", "2027-03-10"))
  expect available(drawing(10, 6, [later])) == "2027-09-01"
  expect available(drawing(10, 6), [later]) == "2027-09-01"
  expect available(drawing(10, 1), [later]) == "2027-01-01"
}

test "the whole display has to fit between other ones" {
  expect available(drawing(99, 1, [lit(span("2027-01-10", "2027-01-20"))])) == "2027-01-21"
  expect available(drawing(99, 1, [lit(span("2027-01-11", "2027-01-20"))])) == "2027-01-01"
}

test "a second search starts after the last booking, unless that's in the past" {
  today = date("2027-01-01").day_number()
  expect outlook(drawing(99, 1, [lit(span("2026-12-01", "2026-12-31"))])).last_booking is none
  expect outlook(drawing(99, 1, [lit(span("2026-12-01", "2027-01-01"))])).last_booking
    == LastBooking { day: today, then: :from(today + 1) }
  expect outlook(drawing(99), [lit(span("2027-01-11", "2027-01-21"))]) == Outlook {
    next: :from(today),
    last_booking: LastBooking { day: today + 20, then: :from(today + 21) },
  }
}
