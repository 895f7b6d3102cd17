// How much light falls on a work while it's on display, in whole lux-hours.
import ./almanac { Minutes }
import ./days { Span }

pub type Lux = Int where 0 <= it <= 1_000_000  // Direct sunlight is about a tenth of this.

// Part of a lux-hour counts as a whole one, so that rounding never hides any light.
pub spec fn whole_lux_hours(lux: Int, minutes: Int) -> Int {
  claim 60 * (result - 1) < lux * minutes <= 60 * result

  (lux * minutes + 59).floor_div(60)
}

fn lux_hours(lux: Lux, minutes: Minutes) -> Int {
  claim result == whole_lux_hours(lux, minutes)

  (lux * minutes).ceil_div(60)
}

// A run of days in one place. `totals[n]` is the light in the n days from `origin`, so the light in
// any window takes one subtraction. A part of a display shares the totals of the whole.
pub type Display { pub readonly days: Span, origin: Int, totals: Frozen<List<Int>> }
  claim @origin <= @days.first and @days.last - @origin + 1 < @totals.value.size
  claim @totals.value.is_sorted()

// `minutes` says how long the lights are on, for each of the days.
pub fn Display.new(days: Span, lux: Lux, minutes: [Minutes]) -> Display {
  require minutes.size == days.size()
  claim result.days == days
  claim every at, lit in minutes {
    result.exposure_on(days.first + at) == whole_lux_hours(lux, lit)
  }

  var totals: List<Int> = [0]
  for at, lit in minutes { totals.push(totals[at] + lux_hours(lux, lit)) }

  Display { days, origin: days.first, totals: Frozen.of(totals) }
}

// The same place, for only some of the days.
pub fn Display.part(self, days: Span) -> Display {
  require @days.contains(days)
  claim result.days == days
  claim every day in days.first..=days.last { result.exposure_on(day) == @exposure_on(day) }

  Display { days, origin: @origin, totals: @totals }
}

// The running total on the morning of `day`. It stands still before and after the display.
spec fn Display.total_before(self, day: Int) -> Int {
  @totals.value[min(max(day, @days.first), @days.last + 1) - @origin]
}

pub spec fn Display.exposure_on(self, day: Int) -> Int {
  @total_before(day + 1) - @total_before(day)
}

pub spec fn Display.exposure_in(self, window: Span) -> Int {
  claim result >= 0
  claim if not @days.overlaps(window) { result == 0 }

  @total_before(window.last + 1) - @total_before(window.first)
}

pub fn Display.exposure(self, window: Span) -> Int {
  claim result == @exposure_in(window)

  if not @days.overlaps(window) { return 0 }
  first = max(@days.first, window.first)
  last = min(@days.last, window.last)
  @totals.value[last + 1 - @origin] - @totals.value[first - @origin]
}

pub fn Display.is_unlit(self) -> Bool {
  claim if result {
    every window: Span { @exposure_in(window) == 0 }
  }

  @totals.value[@days.first - @origin] == @totals.value[@days.last + 1 - @origin]
}

pub fn Display.lit_days(self) -> Int {
  var count = 0
  for day in @days.first..=@days.last {
    if @exposure(Span { first: day, last: day }) > 0 { count += 1 }
  }

  count
}

// The running totals give just what adding up the window's days would.
pub proof fn exposure_adds_up_the_days(display: Display, window: Span) {
  decreases window.size()
  claim display.exposure_in(window)
    == range_list(window.first, window.last + 1).sum(day => display.exposure_on(day))

  if window.first < window.last {
    exposure_adds_up_the_days(display, Span { first: window.first, last: window.last - 1 })
  }
}
