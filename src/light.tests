import ./helpers { span }

expect lux_hours(50, 7 * 60) == 350
expect lux_hours(35, 450) == 263  // 262.5
expect lux_hours(1, 1) == 1
expect lux_hours(50, 0) == 0

test "a window counts only the display's days that are inside it" {
  display = Display(span("2027-03-01", "2027-03-04"), 50, [60, 0, 120, 240])
  expect display.exposure(span("2026-01-01", "2028-01-01")) == 350
  expect display.exposure(span("2027-02-01", "2027-03-01")) == 50
  expect display.exposure(span("2027-03-04", "2027-04-01")) == 200
  expect display.exposure(span("2027-03-02", "2027-03-02")) == 0
  expect display.exposure(span("2027-03-05", "2027-04-01")) == 0
  expect display.lit_days() == 3
}

test "a part of a display has none of the light of the other days" {
  whole = Display(span("2027-03-01", "2027-03-04"), 50, [60, 0, 120, 240])
  part = whole.part(span("2027-03-02", "2027-03-03"))
  expect part.exposure(whole.days) == 100 and part.lit_days() == 1
}
