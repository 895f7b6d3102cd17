// When a gallery's lights are on.
import json { Json }
import time { Date, DayNumber }
import ./almanac { Almanac, CalendarError, Minutes, known_days }
import ./days { Span }

// One day's hours, written as "10:00-17:30" or "closed". The times are minutes since midnight.
pub data Hours { opens: Minutes, closes: Minutes } where opens <= closes

const closed = Hours { opens: 0, closes: 0 }

fn Hours.minutes(self) -> Minutes { @closes - @opens }

fn read_time(text: Str) -> Minutes? {
  (hour, some(minute)) = text.cut(':') else return none
  if not (1 <= hour.size <= 2) or minute.size != 2 { return none }
  past_the_hour = try minute.parse_digits(10)
  if past_the_hour >= 60 { return none }
  whole_hours = try hour.parse_digits(10)
  Minutes.of(60 * whole_hours + past_the_hour)
}

fn time_text(time_of_day: Minutes) -> Text {
  "{(time_of_day / 60).zero_pad(2)}:{(time_of_day % 60).zero_pad(2)}"
}

pub Hours is Shown {
  fn text(self) -> Text {
    if @opens == @closes { "closed" } else { "{time_text(@opens)}-{time_text(@closes)}" }
  }
}

pub Hours is FromText {
  misfit = "must be hours within one day, such as 10:00-17:30, or closed"

  fn read(text: Str) -> Hours? {
    if text == "closed" { return closed }
    (from, some(to)) = text.cut('-') else return none
    opens = try read_time(from)
    closes = try read_time(to)

    // "00:00-00:00" might mean all day, so it mustn't be taken for no light at all.
    if opens < closes { Hours { opens, closes } } else { none }
  }
}

pub data Week is Json {
  monday: Hours = closed,
  tuesday: Hours = closed,
  wednesday: Hours = closed,
  thursday: Hours = closed,
  friday: Hours = closed,
  saturday: Hours = closed,
  sunday: Hours = closed,
}

// Monday comes first.
fn Week.days(self) -> [Hours; 7] {
  [@monday, @tuesday, @wednesday, @thursday, @friday, @saturday, @sunday]
}

// Day 0, which is 1 January 1970, was a Thursday.
spec fn Week.minutes_on(self, day: Int) -> Int {
  hours = match day.floor_mod(7) {
    0 => @thursday
    1 => @friday
    2 => @saturday
    3 => @sunday
    4 => @monday
    5 => @tuesday
    else => @wednesday
  }

  hours.closes - hours.opens
}

pub spec fn Week.has_an_open_day(self) -> Bool {
  any day in 0..7 { @minutes_on(day) > 0 }
}

pub fn Week.ever_opens(self) -> Bool {
  claim result == @has_an_open_day()

  @days().any(hours => hours.minutes() > 0)
}

fn Week.hours_on(self, day: DayNumber) -> Hours {
  claim result.minutes() == @minutes_on(day)

  @days()[Date.from_day_number(day).weekday() - 1]
}

pub data Timetable { week: Week, exceptions: Map<Date, Hours> }

// A date's own hours come before its weekday's.
pub spec fn Timetable.minutes_on(self, day: Int) -> Int {
  claim 0 <= result <= 24 * 60

  hours = @exceptions.get(time.date_of_epoch_day(day)) else return @week.minutes_on(day)
  hours.closes - hours.opens
}

pub spec fn Timetable.is_closed_for(self, days: Span) -> Bool {
  every day in days.first..=days.last { @minutes_on(day) == 0 }
}

pub fn Timetable.opens_during(self, days: Span) -> Bool {
  claim result == not @is_closed_for(days)

  for day in days.first..days.last + 1 {
    if @hours_on(day).minutes() > 0 { return true }
  }

  false
}

spec fn Timetable.is_in_long_closure(self, day: Int) -> Bool {
  any closure: Span {
    closure.first <= day <= closure.last and closure.size() > 14 and @is_closed_for(closure)
  }
}

// Any work could hang in the dark, so availability charges a long closure the usual weekly hours.
pub spec fn Timetable.minutes_charged_on(self, day: Int) -> Int {
  claim @minutes_on(day) <= result <= 24 * 60

  if @is_in_long_closure(day) { @week.minutes_on(day) } else { @minutes_on(day) }
}

// Returns how long the lights are on, for each of the days. A figure that's too low would hide
// light, so each of Python's is checked.
pub fn Timetable.minutes_lit(self, days: Span) -> List<Minutes> {
  claim if succeeds { result.size == days.size() }
  claim if succeeds {
    every at, lit in result { lit == @minutes_on(days.first + at) }
  }

  if not known_days.contains(days) { fail CalendarError.out_of_range }

  // Python takes a year 0 for an error, even among exceptions that it wouldn't look at.
  var exceptions = Map<Date, Minutes>()
  for date, hours in @exceptions {
    if days.has(date.day_number()) { exceptions[date] = hours.minutes() }
  }

  week = @week.days().map(hours => hours.minutes())
  minutes = Almanac.open_minutes(days.first_date(), days.last_date(), week, exceptions)
  if minutes.size != days.size() { fail CalendarError.wrong_answer }
  for at, lit in minutes {
    if lit != @hours_on(days.first + at).minutes() { fail CalendarError.wrong_answer }
  }

  minutes
}

// Returns how long availability takes the lights to be on, for each of the days.
pub fn Timetable.minutes_charged(self, days: Span) -> List<Minutes> {
  claim if succeeds { result.size == days.size() }
  claim if succeeds {
    every at, charged in result { charged == @minutes_charged_on(days.first + at) }
  }

  var charged = List<Minutes>()
  for at, lit in @minutes_lit(days) {
    day = days.first + at
    usual = @week.hours_on(day).minutes()
    charged.push(if lit < usual and @is_long_closed(day) { usual } else { lit })
  }

  charged
}

const longest_short_closure = 14  // days

// Any run of closed days that's long enough, and lies this near to the day, includes it.
fn Timetable.is_long_closed(self, day: DayNumber) -> Bool {
  claim result == @is_in_long_closure(day)

  var closed_since = day - longest_short_closure
  for near in day - longest_short_closure..day + longest_short_closure + 1 {
    invariant day - longest_short_closure
      <= closed_since
      <= near
      <= closed_since + longest_short_closure
    invariant every seen in closed_since..near {
      DayNumber.of(seen) is not none and @minutes_on(seen) == 0
    }

    invariant every closure: Span {
      if closure.first <= day <= closure.last
          and closure.size() > longest_short_closure
          and @is_closed_for(closure) {
        closed_since <= max(closure.first, day - longest_short_closure)
      }
    }

    is_closed = DayNumber.of(near) is some(known) and @hours_on(known).minutes() == 0
    if not is_closed { closed_since = near + 1 }
    if near - closed_since >= longest_short_closure {
      prove @is_closed_for(Span { first: closed_since, last: near })
      return true
    }
  }

  false
}

fn Timetable.hours_on(self, day: DayNumber) -> Hours {
  claim result.minutes() == @minutes_on(day)

  @exceptions.get(Date.from_day_number(day)) else @week.hours_on(day)
}
