import ./helpers { date, span }

fn hours(text: Str) -> Hours { Hours.read(text) else panic("a test's hours are valid") }

fn never_open() -> Timetable { Timetable { week: Week {}, exceptions: Map() } }

expect hours("10:00-17:30").minutes() == 450
expect hours("9:05-9:06").minutes() == 1
expect hours("00:00-24:00").minutes() == 1440
expect hours("closed").minutes() == 0

test "hours that are malformed, empty or overnight are refused" {
  text = each(
    "",
    "10-17",
    "10:00",
    "10:60-17:00",
    "10:00-24:01",
    "22:00-02:00",
    "00:00-00:00",
    "10:0-17:00",
    "+1:00-17:00",
    "99999999999999999:00-17:00",
  )

  expect Hours.read(text) is none
}

test "hours read back as they're written" (written: Hours) {
  expect hours("{written}").minutes() == written.minutes()
}

test "each day gets its weekday's hours, unless it's an exception" {
  week = json.decode<Week>("""
    \{"monday": "10:00-11:00", "tuesday": "10:00-12:00", "wednesday": "10:00-13:00",
     "thursday": "10:00-14:00", "friday": "10:00-15:00", "saturday": "10:00-16:00"}
    """)
  exceptions = Map.of_pairs([
    (date("2028-02-29"), closed),
    (date("2028-03-05"), hours("18:00-18:30")),
    (date("0000-01-01"), closed),
  ])

  // This starts on a Sunday.
  expect Timetable { week, exceptions }.minutes_lit(span("2028-02-27", "2028-03-07"))
    == [0, 60, 0, 180, 240, 300, 360, 30, 60, 120]
}

test "an answer that skips a day is refused" {
  Almanac.open_minutes.answer_next([60])
  expect never_open().minutes_lit(span("2027-01-01", "2027-01-02")) fails :wrong_answer
}

test "an answer with a wrong figure for any day is refused" {
  timetable = Timetable {
    week: Week { friday: hours("10:00-17:00"), sunday: hours("10:00-11:00") },
    exceptions: Map.of_pairs([(date("2027-01-02"), hours("10:00-12:00"))]),
  }

  friday_to_sunday = span("2027-01-01", "2027-01-03")
  var minutes = timetable.minutes_lit(friday_to_sunday)
  expect minutes == [420, 120, 60]

  minutes[each(0..3)] += each(-60, -1, 1)
  Almanac.open_minutes.answer_next(minutes)
  expect timetable.minutes_lit(friday_to_sunday) fails :wrong_answer
}

test "Python passes the check anywhere in its calendar" (week: Week, first: DayNumber) {
  days = Span.of_days(first, first + 20) else return
  if not known_days.contains(days) { return }
  exceptions = Map.of_pairs([(days.last_date(), hours("00:00-24:00"))])
  expect Timetable { week, exceptions }.minutes_lit(days).last() == 1440
}

test "days before the calendar begins are refused" {
  expect never_open().minutes_lit(span("0000-12-31", "0001-01-01")) fails :out_of_range
}

// Open for an hour on Fridays, except for the two in this closure of 20 days.
fn closed_2_to_21_january() -> Timetable {
  exceptions = Map.of_pairs([(date("2027-01-08"), closed), (date("2027-01-15"), closed)])
  Timetable { week: Week { friday: hours("10:00-11:00") }, exceptions }
}

test "a closure's length includes its days outside those that are asked about" {
  friday = each("2027-01-08", "2027-01-15")
  expect closed_2_to_21_january().minutes_charged(span(friday, friday)) == [60]
  expect closed_2_to_21_january().minutes_lit(span(friday, friday)) == [0]
}

test "opening for a minute ends a closure, and that day is charged its own hours" {
  (opening, total) = each(
    ("2027-01-06", 121),
    ("2027-01-07", 1),
    ("2027-01-08", 1),
    ("2027-01-16", 1),
    ("2027-01-17", 121),
  )

  var timetable = closed_2_to_21_january()
  timetable.exceptions[date(opening)] = hours("10:00-10:01")
  expect timetable.minutes_charged(span("2027-01-02", "2027-01-21")).sum() == total
}
