// The file that curators write. README.md describes its fields.
import json { Json }
import time { Date }
import ./days { Span }
import ./hours { Hours, Timetable, Week }
import ./light { Display, Lux, whole_lux_hours }
import ./place { Place }
import ./windows { Months }
import ./work { LongestDays, LuxHours, RestDays, TravelDays, without_direction_marks }

// A mistake in the file.
pub data Mistake { message: Text }

fn is_one_line(text: Str) -> Bool {
  not text.is_blank() and not text.chars.any(c => c.is_unsafe_to_print())
}

pub type Name = Text where is_one_line(it), "must be one line of text, and not blank"

pub type Title = Text
  where is_one_line(without_direction_marks(it)), "must be one line of text, and not blank"

pub type Galleries = List<Gallery> where not it.is_empty(), "must have a gallery"

pub data Museum is Json {
  as_of: Date,
  galleries: Galleries,
  works: List<WorkRecord>,
  exhibitions: List<Exhibition> = [],
}

pub data Gallery is Json { name: Name, lux: Lux, hours: Week, exceptions: Map<Date, Hours> = Map() }

pub data WorkRecord {
  id: Name,
  title: Title,
  allowance: LuxHours,
  window_months: Months,
  rest_days: RestDays = 0,
  longest_days: LongestDays?,
  history: List<Showing> = [],
  loans: List<Loan> = [],
}

pub WorkRecord is Json { null_is_none = false }

pub data Showing is Json {
  gallery: Name,
  from: Date,
  to: Date,
  lux: Lux?,
  travel_days: json.RawJson? = none,  // The message for an unknown field wouldn't name it.
}
  where from <= to, "ends before it begins",
    travel_days is none, "isn't a loan, so it can't have travel_days"

pub data Loan is Json {
  gallery: Name,
  from: Date,
  to: Date,
  lux: Lux?,
  travel_days: TravelDays = 0,
} where from <= to, "ends before it begins"

pub data Exhibition is Json {
  name: Name,
  from: Date,
  to: Date,
  changeover_days: List<Date> = [],
  positions: List<Position>,
} where from <= to, "ends before it begins"

pub data Position is Json {
  name: Name,
  gallery: Name,
  lux: Lux?,
  choices: List<Name>,
  hung: Map<Date, Name?> = Map(),      // By each begun period's first day. An empty wall is none.
  announced: Map<Text, Text> = Map(),  // The message for a bad Date or Name wouldn't give the key.
  hung_light: Map<Text, HungLight> = Map(),
}

// The light that an entry in `hung` had. `hours_of` names a gallery, if not the position's.
pub data HungLight is Json { lux: Lux, hours_of: Text? }

pub fn Position.place(self) -> Place {
  claim result.gallery == @gallery and result.name == @name

  Place { gallery: @gallery, name: @name }
}

// Returns the id of the work that's announced for the period that starts on this day.
pub fn Position.announced_for(self, first: Date) -> Text? { @announced.get(first.text()) }

pub fn Position.hung_light_for(self, first: Date) -> HungLight? { @hung_light.get(first.text()) }

pub fn Loan.showing(self) -> Showing {
  claim result.from == @from and result.to == @to
  claim result.gallery == @gallery and result.lux == @lux

  Showing { gallery: @gallery, from: @from, to: @to, lux: @lux }
}

pub fn Showing.days(self) -> Span {
  claim result.first == time.epoch_day(@from) and result.last == time.epoch_day(@to)

  Span.between(@from, @to) else panic("its dates are in order")
}

pub fn Exhibition.days(self) -> Span {
  claim result.first == time.epoch_day(@from) and result.last == time.epoch_day(@to)

  Span.between(@from, @to) else panic("its dates are in order")
}

// An unknown field is refused, since a misspelled "loans" would leave their light uncounted.
pub fn Museum.read(source: [u8]) -> Museum {
  claim if succeeds {
    has_no_repeats(result.galleries.map(gallery => gallery.name))
      and has_no_repeats(result.works.map(record => record.id))
  }

  // Hours that were left out are never taken for darkness.
  claim if succeeds {
    every gallery in result.galleries { gallery.hours.has_an_open_day() }
  }

  museum = json.decode_strict<Museum>(source) catch e { fail Mistake { message: "{e}" } }
  refuse_repeats(museum.galleries.map(gallery => gallery.name), "the galleries")
  refuse_repeats(museum.works.map(record => record.id), "the works")
  if museum.galleries.first_where(gallery => not gallery.hours.ever_opens()) is some(shut) {
    fail Mistake {
      message: "{shut.name}: its weekly hours never open. "
        + "For a dark store, give it hours and a lux of 0",
    }
  }

  museum
}

pub spec fn has_no_repeats(names: [Name]) -> Bool {
  every at, name in names { not names[..at].has(name) }
}

pub fn refuse_repeats(names: [Name], among: Str) {
  claim succeeds == has_no_repeats(names)

  var seen = Set<Text>()
  for name in names {
    if not seen.add(name) {
      fail Mistake { message: "{name} is listed twice in {among}" }
    }
  }
}

// The light that the file gives a work on one day in the named gallery, if there is one.
pub spec fn Museum.light_on(self, day: Int, name: Str, own_lux: Lux?) -> Int {
  at = @galleries.find_where(gallery => gallery.name == name) else return 0
  @galleries[at].light_on(day, own_lux)
}

pub spec fn Museum.lights(self, display: Display, name: Str, own_lux: Lux?) -> Bool {
  @galleries.any(gallery => gallery.name == name)
    and every day in display.days.first..=display.days.last {
      display.exposure_on(day) == @light_on(day, name, own_lux)
    }
}

pub spec fn Museum.is_closed_for(self, days: Span, name: Str) -> Bool {
  at = @galleries.find_where(gallery => gallery.name == name) else return false
  @galleries[at].timetable().is_closed_for(days)
}

// The light of a display from `first` through `last` that falls in the window, a day at a time.
pub spec fn Museum.light_in(
  self,
  window: Span,
  first: Int,
  last: Int,
  name: Str,
  own_lux: Lux?,
) -> Int {
  range_list(window.first, window.last + 1)
    .sum(day => if first <= day <= last { @light_on(day, name, own_lux) } else { 0 })
}

pub spec fn showing_light(museum: Museum, showing: Showing, window: Span) -> Int {
  museum.light_in(
    window,
    time.epoch_day(showing.from),
    time.epoch_day(showing.to),
    showing.gallery,
    showing.lux,
  )
}

pub proof fn exposure_is_the_files(
  museum: Museum,
  display: Display,
  name: Str,
  own_lux: Lux?,
  window: Span,
) {
  require museum.lights(display, name, own_lux)
  claim display.exposure_in(window)
    == museum.light_in(window, display.days.first, display.days.last, name, own_lux)

  light.exposure_adds_up_the_days(display, window)
}

// `used_by` says who named it, for the message if there's no such gallery.
pub fn Museum.gallery(self, name: Str, used_by: Str) -> read Gallery {
  claim succeeds == @galleries.any(gallery => gallery.name == name)
  claim if succeeds {
    every display: Display, own_lux: Lux? {
      if result.lights(display, own_lux) { @lights(display, name, own_lux) }
    }
  }

  claim if succeeds {
    every days: Span {
      result.timetable().is_closed_for(days) == @is_closed_for(days, name)
    }
  }

  @galleries.first_where(gallery => gallery.name == name)
    else fail Mistake { message: "{used_by}: there's no gallery named {name}" }
}

pub fn Gallery.timetable(self) -> Timetable { Timetable { week: @hours, exceptions: @exceptions } }

// A work may be lit more or less brightly than the rest of its gallery.
pub spec fn Gallery.light_on(self, day: Int, own_lux: Lux?) -> Int {
  whole_lux_hours(own_lux else @lux, @timetable().minutes_on(day))
}

// The light that availability charges for the day. It's never less than a work would really get.
pub spec fn Gallery.charge_on(self, day: Int) -> Int {
  claim result >= @light_on(day, none)

  whole_lux_hours(@lux, @timetable().minutes_charged_on(day))
}

pub spec fn Gallery.charges(self, display: Display) -> Bool {
  every day in display.days.first..=display.days.last {
    display.exposure_on(day) == @charge_on(day)
  }
}

// After this day, only the weekly hours apply.
pub spec fn Gallery.is_regular_after(self, day: Int) -> Bool {
  every date, _ in @exceptions { time.epoch_day(date) <= day }
}

// Each day of the display has the light that the file gives this gallery on that day.
pub spec fn Gallery.lights(self, display: Display, own_lux: Lux?) -> Bool {
  every day in display.days.first..=display.days.last {
    display.exposure_on(day) == @light_on(day, own_lux)
  }
}

pub fn Gallery.display(self, days: Span, own_lux: Lux? = none) -> Display {
  claim if succeeds { result.days == days and @lights(result, own_lux) }

  Display(days, own_lux else @lux, @timetable().minutes_lit(days))
}

// A display for availability to ask about. History, loans and the plan use the real hours.
pub fn Gallery.charged_display(self, days: Span) -> Display {
  claim if succeeds { result.days == days and @charges(result) }

  Display(days, @lux, @timetable().minutes_charged(days))
}
