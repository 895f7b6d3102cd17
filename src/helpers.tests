// Short ways to write the values that many tests need.
import time { Date }
import ./almanac { Minutes }
import ./days { Span }
import ./light { Display, Lux }
import ./plan { Slot, Wall }
import ./planner { arrange }
import ./windows { Months, Windows }
import ./work { Commitment, LuxHours, RestDays, Work }

pub fn date(text: Str) -> Date { Date.read(text) else panic("a test's date is valid") }

pub fn span(first: Str, last: Str) -> Span {
  Span.between(date(first), date(last)) else panic("a test's dates are in order")
}

// The ten days that start on 1 February 2027, or an earlier or later ten.
pub fn period(nth: Int) -> Span {
  first = date("2027-02-01").day_number() + 10 * nth
  Span { first, last: first + 9 }
}

// A display that's lit for an hour a day, so that each day adds `lux` lux-hours.
pub fn lit(days: Span, lux: Lux = 1) -> Display {
  an_hour: Minutes = 60
  Display(days, lux, List.filled(days.size(), an_hour))
}

// A work that can be planned for in 2027 and 2028.
pub fn drawing(allowance: LuxHours, months: Months = 1, loans: [Display] = []) -> Work {
  Work {
    id: "drawing",
    title: "",
    allowance,
    windows: Frozen.of(Windows.covering(span("2027-01-01", "2028-12-31"), months)),
    commitments: loans.map(display => Commitment { kind: :loan(0), gallery: "Abroad", display }),
    last_start: date("2028-12-22").day_number(),
  }
}

// A work with light to spare, which is on loan in the periods that it's `away`.
pub fn sturdy(rest_days: RestDays = 0, away: [Int] = []) -> Work {
  Work { ..drawing(999, 1, away.map(nth => lit(period(nth)))), rest_days }
}

pub fn slot(days: Span, choices: [Size]) -> Slot {
  Slot {
    wall: Wall { exhibition: "Show", gallery: "Hall", name: "North" },
    display: lit(days),
    choices,
  }
}

pub fn announced(days: Span, work: Size) -> Slot {
  Slot { ..slot(days, [work]), is_announced: true }
}

// Each position is its choices, and the work that's announced for each period, with a dot for none.
// Returns what hangs in the same form, with a dash for a gap, or else the message.
pub fn walls(works: [Work], positions: [(Str, Str)]) -> Text {
  var slots = List<Slot>()
  for nth in 0..positions[0].1.size {
    for at, (choices, periods) in positions {
      var made = match periods[nth].to_digit(10) {
        some(work) => announced(period(nth), work)
        none => slot(period(nth), choices.bytes.map(digit => Size(digit - '0')))
      }

      made.wall.name = "Wall {at}"
      slots.push(made)
    }
  }

  plan = arrange(works, slots) catch mistake { return mistake.message }
  var rows = List.filled<Text>(positions.size, "")
  for at, chosen in plan.hung {
    rows[at % positions.size].add(if chosen is some(work) { "{work}" } else { "-" })
  }

  rows.join(" ")
}

// A museum file with two galleries. Hall gives 100 lux-hours every day, and Abroad gives 350 on
// Mondays alone.
pub fn museum_file(works: Str, exhibitions: Str = "") -> Text {
  every_day = ["monday", "tuesday", "wednesday", "thursday", "friday", "saturday", "sunday"]
    .map(day => "\"{day}\": \"10:00-12:00\"")
    .join(", ")

  """
    \{"as_of": "2027-01-01",
     "galleries": [\{"name": "Hall", "lux": 50, "hours": \{{every_day}}},
                   \{"name": "Abroad", "lux": 50, "hours": \{"monday": "10:00-17:00"}}],
     "works": [{works}],
     "exhibitions": [{exhibitions}]}
    """
}

fn also(fields: Str) -> Text {
  if fields.is_empty() { "" } else { ", {fields}" }
}

// A work in a museum file. `more` holds any other fields.
pub fn work_json(id: Str, allowance: Int = 10_000, more: Str = "") -> Text {
  rest = also(more)
  """
    \{"id": "{id}", "title": "Study {id}", "allowance": {allowance}, "window_months": 12{rest}}
    """
}

// An exhibition in Hall from January to March 2027, with a changeover on the first of each month.
// Each position is a name and its choices, as in ("North", "A B").
pub fn exhibition_json(positions: [(Str, Str)]) -> Text {
  listed = positions.map(((name, choices)) => {
    ids = choices.words().map(id => "\"{id}\"").join(", ")
    "\{\"name\": \"{name}\", \"gallery\": \"Hall\", \"choices\": [{ids}]}"
  })

  """
    \{"name": "Winter", "from": "2027-01-01", "to": "2027-03-31",
     "changeover_days": ["2027-03-01", "2027-02-01"], "positions": [{listed.join(", ")}]}
    """
}

// A museum file on a later date, with these entries in `hung` for each position named North.
pub fn replanned(file: Str, as_of: Str, hung: Str) -> Text {
  file
    .replace(`"as_of": "2027-01-01"`, "\"as_of\": \"{as_of}\"")
    .replace(`"North",`, "\"North\", \"hung\": \{{hung}},")
}

// README.md's example on another date. `north` and `alcove` hold any other fields of its positions.
pub fn print_room(as_of: Str, north: Str = "", alcove: Str = "") -> Text {
  """
    \{"as_of": "{as_of}",
     "galleries": [
       \{"name": "Print Room", "lux": 50,
        "hours": \{"tuesday": "10:00-17:00", "wednesday": "10:00-17:00", "thursday": "10:00-17:00",
                  "friday": "10:00-20:30", "saturday": "10:00-17:00", "sunday": "11:00-17:00"},
        "exceptions": \{"2027-03-26": "closed", "2027-05-31": "10:00-17:00"}},
       \{"name": "Basel", "lux": 40,
        "hours": \{"thursday": "10:00-18:00", "friday": "10:00-18:00", "saturday": "10:00-18:00"}}],
     "works": [
       \{"id": "D1", "title": "Hare", "allowance": 75000, "window_months": 60,
        "history": [\{"gallery": "Print Room", "from": "2023-09-01", "to": "2023-12-31"}]},
       \{"id": "D2", "title": "Harbour at Dusk", "allowance": 150000, "window_months": 60,
        "loans": [\{"gallery": "Basel", "from": "2027-10-01", "to": "2028-01-31"}]},
       \{"id": "D3", "title": "Study of Hands", "allowance": 100000, "window_months": 36},
       \{"id": "D4", "title": "Irises", "allowance": 60000, "window_months": 60}],
     "exhibitions": [
       \{"name": "Lines of Light", "from": "2027-03-02", "to": "2027-11-28",
        "changeover_days": ["2027-06-01", "2027-08-31"],
        "positions": [
          \{"name": "North", "gallery": "Print Room", "choices": ["D1", "D3"]{also(north)}},
          \{"name": "Alcove", "gallery": "Print Room", "lux": 35,
           "choices": ["D2", "D4"]{also(alcove)}}]}]}
    """
}

// The galleries of README.md's example, with other works and exhibitions. The works are the first
// of D1 to D4, each with light to spare and with the fields in its item of `fields`.
pub fn print_room_with(as_of: Str, fields: [Text], exhibitions: [Text] = []) -> Text {
  titles = ["Hare", "Harbour at Dusk", "Study of Hands", "Irises"]
  works = List.filled_by(fields.size, at => {
    "\{\"id\": \"D{at + 1}\", \"title\": \"{titles[at]}\", "
      + "\"allowance\": 300000, \"window_months\": 36{also(fields[at])}}"
  })

  example = print_room(as_of)
  (start, _) = example.cut_text(`"works"`)
  "{start}\"works\": [{works.join(", ")}], \"exhibitions\": [{exhibitions.join(", ")}]}"
}

// A position in the Print Room. `hung` is the id of any work that it has had since 2 March 2027.
pub fn position_json(name: Str, choices: Str, hung: Str = "") -> Text {
  ids = choices.words().map(id => "\"{id}\"").join(", ")
  entry = if hung.is_empty() { "" } else { "\"2027-03-02\": \"{hung}\"" }
  """
    \{"name": "{name}", "gallery": "Print Room", "choices": [{ids}], "hung": \{{entry}}}
    """
}

// README.md's exhibition, with its three periods.
pub fn lines_of_light(positions: [Text]) -> Text {
  """
    \{"name": "Lines of Light", "from": "2027-03-02", "to": "2027-11-28",
     "changeover_days": ["2027-06-01", "2027-08-31"], "positions": [{positions.join(", ")}]}
    """
}

pub fn one_period(name: Str, from: Str, to: Str, positions: [Text]) -> Text {
  """
    \{"name": "{name}", "from": "{from}", "to": "{to}", "positions": [{positions.join(", ")}]}
    """
}

// A work's field `loans`. Each is a gallery, its first and last dates, and its travel days.
pub fn loans_json(loans: [(Str, Str, Str, Int)]) -> Text {
  listed = loans.map(((gallery, from, to, travel_days)) => """
    \{"gallery": "{gallery}", "from": "{from}", "to": "{to}", "travel_days": {travel_days}}
    """)

  "\"loans\": [{listed.join(", ")}]"
}

// A museum whose galleries open for seven hours on every day but Monday. Its works are the first of
// D1 to D15, each with an allowance and any other fields.
pub fn drawings_file(as_of: Str, works: [(Int, Text)], exhibitions: [Text]) -> Text {
  titles =
    "Hare Harbour Hands Irises Mill Owl Reeds Bridge Poplars Shell Quarry Ferry Thistle".words()
        .list()
      + ["Orchard", "Heron"]
  listed = List.filled_by(works.size, at => {
    (allowance, fields) = works[at]
    "\{\"id\": \"D{at + 1}\", \"title\": \"{titles[at]}\", "
      + "\"allowance\": {allowance}, \"window_months\": 36{also(fields)}}"
  })

  hours = ["tuesday", "wednesday", "thursday", "friday", "saturday", "sunday"]
    .map(day => "\"{day}\": \"10:00-17:00\"")
    .join(", ")

  """
    \{"as_of": "{as_of}",
     "galleries": [\{"name": "Print Room", "lux": 50, "hours": \{{hours}}},
                   \{"name": "Basel", "lux": 40, "hours": \{{hours}}}],
     "works": [{listed.join(", ")}],
     "exhibitions": [{exhibitions.join(", ")}]}
    """
}

// A work for `drawings_file` that has light to spare.
pub fn limited(rest_days: Int, longest_days: Int, more: Str = "") -> (Int, Text) {
  (150_000, "\"rest_days\": {rest_days}, \"longest_days\": {longest_days}{also(more)}")
}

// `dates` has the opening, the changeover days and the close.
pub fn in_periods(name: Str, dates: Str, positions: [Text]) -> Text {
  days = dates.words().map(day => "\"{day}\"")
  last = days.size - 1
  """
    \{"name": "{name}", "from": {days[0]}, "to": {days[last]},
     "changeover_days": [{days[1..last].join(", ")}], "positions": [{positions.join(", ")}]}
    """
}

// A has light for two of the three months.
pub fn winter(choices: Str) -> Text {
  museum_file("{work_json("A", 6000)}, {work_json("B")}", exhibition_json([("North", choices)]))
}

pub const last_autumn =
  `"history": [{"gallery": "Print Room", "from": "2026-10-01", "to": "2026-12-31"}]`
