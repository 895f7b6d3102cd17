// Short ways to write the values that many tests need.
import time { Date }
import ./almanac { Minutes }
import ./days { Span }
import ./light { Display, Lux }
import ./plan { Slot, Wall }
import ./windows { Months, Windows }
import ./work { Commitment, LuxHours, Work }

pub fn date(text: Str) -> Date { Date.read(text) else panic("a test's date is valid") }

pub fn span(first: Str, last: Str) -> Span {
  Span.between(date(first), date(last)) else panic("a test's dates are in order")
}

// A display that's lit for an hour a day, so that each day adds `lux` lux-hours.
pub fn lit(days: Span, lux: Lux = 1) -> Display {
  an_hour: Minutes = 60
  Display(days, lux, List.filled(days.size(), an_hour))
}

// A work that can be planned for in 2027 and 2028.
pub fn drawing(allowance: LuxHours, months: Months = 1, loans: [Display] = []) -> Work {
  Work {
    id: "drawing",
    title: "",
    allowance,
    windows: Frozen.of(Windows.covering(span("2027-01-01", "2028-12-31"), months)),
    commitments: loans.map(display => Commitment { kind: :loan, gallery: "Abroad", display }),
  }
}

pub fn slot(days: Span, choices: [Size]) -> Slot {
  Slot {
    wall: Wall { exhibition: "Show", gallery: "Hall", name: "North" },
    display: lit(days),
    choices,
  }
}

// A museum file with two galleries. Hall gives 100 lux-hours every day, and Abroad gives 350 on
// Mondays alone.
pub fn museum_file(works: Str, exhibitions: Str = "") -> Text {
  every_day = ["monday", "tuesday", "wednesday", "thursday", "friday", "saturday", "sunday"]
    .map(day => "\"{day}\": \"10:00-12:00\"")
    .join(", ")

  """
    \{"as_of": "2027-01-01",
     "galleries": [\{"name": "Hall", "lux": 50, "hours": \{{every_day}}},
                   \{"name": "Abroad", "lux": 50, "hours": \{"monday": "10:00-17:00"}}],
     "works": [{works}],
     "exhibitions": [{exhibitions}]}
    """
}

// A work in a museum file. `more` holds any other fields.
pub fn work_json(id: Str, allowance: Int = 10_000, more: Str = "") -> Text {
  rest = if more.is_empty() { "" } else { ", {more}" }
  """
    \{"id": "{id}", "title": "Study {id}", "allowance": {allowance}, "window_months": 12{rest}}
    """
}

// An exhibition in Hall from January to March 2027, with a changeover on the first of each month.
// Each position is a name and its choices, as in ("North", "A B").
pub fn exhibition_json(positions: [(Str, Str)]) -> Text {
  listed = positions.map(((name, choices)) => {
    ids = choices.words().map(id => "\"{id}\"").join(", ")
    "\{\"name\": \"{name}\", \"gallery\": \"Hall\", \"choices\": [{ids}]}"
  })

  """
    \{"name": "Winter", "from": "2027-01-01", "to": "2027-03-31",
     "changeover_days": ["2027-03-01", "2027-02-01"], "positions": [{listed.join(", ")}]}
    """
}
