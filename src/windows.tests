import ./helpers { date, span }

fn window_end(first: Str, months: Months) -> Text {
  windows = Windows.covering(span(first, first), months)
  "{windows.spans[windows.spans.size - 1].last_date()}"
}

test "a window ends the day before the same date" {
  expect window_end("2027-03-15", 60) == "2032-03-14"
  expect window_end("2027-12-01", 1) == "2027-12-31"
  expect window_end("2027-01-28", 1) == "2027-02-27"
  expect window_end("2027-02-28", 1) == "2027-03-27"
}

test "a window takes in all of a last month that's too short" {
  expect window_end(each("2027-01-29", "2027-01-30", "2027-01-31"), 1) == "2027-02-28"
  expect window_end("2028-01-31", 1) == "2028-02-29"
  expect window_end("2027-08-31", 1) == "2027-09-30"
  expect window_end("2028-02-29", 12) == "2029-02-28"
  expect window_end("2028-02-29", 48) == "2032-02-28"
  expect window_end("2096-02-29", 48) == "2100-02-28"
}

test "Python passes the check on every day of a leap cycle, and the list starts early enough" {
  reach = span("2027-01-01", "2031-01-01")
  windows = Windows.covering(reach, each(1, 2, 11, 12, 18, 60, 120))
  expect windows.spans[0].last < reach.first
}

test "a wrong answer from Python is refused" {
  reach = span("2027-02-28", "2027-02-28")
  var ends = Windows.covering(reach, 1).spans.map(window => window.last_date())
  expect ends[3] == date("2027-02-28")  // This window opens on 31 January.

  match each("short", "long", "backward", "endless", "missing") {
    "short" => ends[3] = date("2027-02-27")
    "long" => ends[3] = date("2027-03-02")
    "backward" => ends[3] = date("2026-02-28")
    "endless" => ends[3] = date("9999-12-31")
    else => _ = ends.pop()
  }

  Almanac.window_ends.answer_next(ends)
  expect Windows.covering(reach, 1) fails :wrong_answer
}

test "windows can't run off the calendar" {
  day = each("0001-06-01", "9999-06-01")
  expect Windows.covering(span(day, day), 12) fails :out_of_range
}
