// The file that curators write. README.md describes its fields.
import json { Json }
import time { Date }
import ./days { Span }
import ./hours { Hours, Timetable, Week }
import ./light { Display, Lux, whole_lux_hours }
import ./windows { Months }
import ./work { LuxHours }

// A mistake in the file.
pub data Mistake { message: Text }

pub type Name = Text
  where not it.is_blank() and not it.chars.any(c => c.is_unsafe_to_print()),
    "must be one line of text, and not blank"

pub type Galleries = List<Gallery> where not it.is_empty(), "must have a gallery"

pub data Museum is Json {
  as_of: Date,
  galleries: Galleries,
  works: List<WorkRecord>,
  exhibitions: List<Exhibition> = [],
}

pub data Gallery is Json { name: Name, lux: Lux, hours: Week, exceptions: Map<Date, Hours> = Map() }

pub data WorkRecord is Json {
  id: Name,
  title: Name,
  allowance: LuxHours,
  window_months: Months,
  history: List<Showing> = [],
  loans: List<Showing> = [],
}

pub data Showing is Json { gallery: Name, from: Date, to: Date, lux: Lux? }
  where from <= to, "ends before it begins"

pub data Exhibition is Json {
  name: Name,
  from: Date,
  to: Date,
  changeover_days: List<Date> = [],
  positions: List<Position>,
} where from <= to, "ends before it begins"

pub data Position is Json { name: Name, gallery: Name, lux: Lux?, choices: List<Name> }

pub fn Showing.days(self) -> Span {
  Span.between(@from, @to) else panic("its dates are in order")
}

pub fn Exhibition.days(self) -> Span {
  Span.between(@from, @to) else panic("its dates are in order")
}

// An unknown field is refused, since a misspelled "loans" would leave their light uncounted.
pub fn Museum.read(source: [u8]) -> Museum {
  museum = json.decode_strict<Museum>(source) catch e { fail Mistake { message: "{e}" } }
  refuse_repeats(museum.galleries.map(gallery => gallery.name), "the galleries")
  refuse_repeats(museum.works.map(record => record.id), "the works")
  museum
}

pub fn refuse_repeats(names: [Name], among: Str) {
  var seen = Set<Text>()
  for name in names {
    if not seen.add(name) {
      fail Mistake { message: "{name} is listed twice in {among}" }
    }
  }
}

// `used_by` says who named it, for the message if there's no such gallery.
pub fn Museum.gallery(self, name: Str, used_by: Str) -> read Gallery {
  @galleries.first_where(gallery => gallery.name == name)
    else fail Mistake { message: "{used_by}: there's no gallery named {name}" }
}

// A work may be lit more or less brightly than the rest of its gallery.
pub spec fn Gallery.light_on(self, day: Int, own_lux: Lux?) -> Int {
  timetable = Timetable { week: @hours, exceptions: @exceptions }
  whole_lux_hours(own_lux else @lux, timetable.minutes_on(day))
}

// Each day of the display has the light that the file gives this gallery on that day.
pub spec fn Gallery.lights(self, display: Display, own_lux: Lux?) -> Bool {
  every day in display.days.first..=display.days.last {
    display.exposure_on(day) == @light_on(day, own_lux)
  }
}

pub fn Gallery.display(self, days: Span, own_lux: Lux? = none) -> Display {
  claim if succeeds { result.days == days and @lights(result, own_lux) }

  timetable = Timetable { week: @hours, exceptions: @exceptions }
  Display(days, own_lux else @lux, timetable.minutes_lit(days))
}
