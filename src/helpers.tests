// Short ways to write the values that many tests need. Whole museum files are in samples.tests.
import time { Date }
import ./almanac { CalendarError, Minutes }
import ./collection { works_of }
import ./days { Span }
import ./light { Display, Lux }
import ./museum { Mistake, Museum }
import ./place { Place }
import ./plan { Slot }
import ./planner { arrange }
import ./windows { Months, Windows }
import ./work { Commitment, LuxHours, RestDays, Work }

pub fn date(text: Str) -> Date { Date.read(text) else panic("a test's date is valid") }

pub fn span(first: Str, last: Str) -> Span {
  Span.between(date(first), date(last)) else panic("a test's dates are in order")
}

// The ten days that start on 1 February 2027, or an earlier or later ten.
pub fn period(nth: Int) -> Span {
  first = date("2027-02-01").day_number() + 10 * nth
  Span { first, last: first + 9 }
}

// A display that's lit for an hour a day, so that each day adds `lux` lux-hours.
pub fn lit(days: Span, lux: Lux = 1) -> Display {
  an_hour: Minutes = 60
  Display(days, lux, List.filled(days.size(), an_hour))
}

// A work that can be planned for in 2027 and 2028.
pub fn drawing(allowance: LuxHours, months: Months = 1, loans: [Display] = []) -> Work {
  Work {
    id: "drawing",
    title: "",
    allowance,
    windows: Frozen.of(Windows.covering(span("2027-01-01", "2028-12-31"), months)),
    commitments: loans.map(display => Commitment { kind: :loan(0), gallery: "Abroad", display }),
    last_start: date("2028-12-22").day_number(),
  }
}

// A work with light to spare, which is on loan in the periods that it's `away`.
pub fn sturdy(rest_days: RestDays = 0, away: [Int] = []) -> Work {
  Work { ..drawing(999, 1, away.map(nth => lit(period(nth)))), rest_days }
}

pub fn slot(days: Span, choices: [Size]) -> Slot {
  Slot {
    exhibition: "Show",
    place: Place { gallery: "Hall", name: "North" },
    display: lit(days),
    choices,
  }
}

pub fn announced(days: Span, work: Size) -> Slot {
  Slot { ..slot(days, [work]), is_announced: true }
}

// An entry in `hung` for this position, in the period before the first.
pub fn hung_at(name: Str) -> Commitment {
  place = Place { gallery: "Hall", name }
  Commitment { kind: :hung(place), gallery: "Hall", display: lit(period(-1)) }
}

// Each position is its choices, and the work that's announced for each period, with a dot for none.
// Returns what hangs in the same form, with a dash for a gap, or else the message.
pub fn walls(works: [Work], positions: [(Str, Str)]) -> Text {
  var slots = List<Slot>()
  for nth in 0..positions[0].1.size {
    for at, (choices, periods) in positions {
      var made = match periods[nth].to_digit(10) {
        some(work) => announced(period(nth), work)
        none => slot(period(nth), choices.bytes.map(digit => Size(digit - '0')))
      }

      made.place.name = "Wall {at}"
      slots.push(made)
    }
  }

  plan = arrange(works, slots) catch mistake { return mistake.message }
  var rows = List.filled<Text>(positions.size, "")
  for at, chosen in plan.hung {
    rows[at % positions.size].add(if chosen is some(work) { "{work}" } else { "-" })
  }

  rows.join(" ")
}

pub fn read_works(museum: Museum) -> List<Work> { works_of(museum, 0) }

// Returns the message with which the file is refused, as it's read or by the step after that.
pub fn mistake_in<T>(file: Str, step: fn(Museum) -> T fails Mistake | CalendarError) -> Text {
  _ = step(Museum.read(file)) catch Mistake(mistake) { return mistake.message }
  "no mistake"
}
