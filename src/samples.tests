// Museum files for tests. A test changes a sample through its fields, and `text` writes its JSON.
// These records share nothing with the program's own, so a misspelled field there would be noticed.
import time { Date }
import ./days { Span }

pub data MuseumJson {
  as_of: Text,
  galleries: List<GalleryJson>,
  works: List<WorkJson>,
  exhibitions: List<ExhibitionJson>,
}

// `hours`, `exceptions` and `more` hold JSON fields, as in `"rest_days": 90`.
pub data GalleryJson { name: Text, lux: Int, hours: List<Text>, exceptions: List<Text> = [] }
pub data WorkJson { id: Text, title: Text, allowance: Int, window_months: Int, more: List<Text> }
pub data PositionJson { name: Text, gallery: Text, choices: Text, more: List<Text> }
pub data ExhibitionJson { name: Text, dates: Text, positions: List<PositionJson> }

// `label` is the id and then the title, as in "D1 Hare". By default, it has light to spare.
pub fn work_json(
  label: Str,
  more: [Text] = [],
  allowance: Int = 300_000,
  window_months: Int = 36,
) -> WorkJson {
  (id, some(title)) = label.cut(' ') else panic("a test's work has an id and a title")
  WorkJson { id, title, allowance, window_months, more }
}

// `choices` are ids, as in "D1 D3".
pub fn position_json(
  name: Str,
  choices: Str,
  more: [Text] = [],
  gallery: Str = "Print Room",
) -> PositionJson {
  PositionJson { name, gallery, choices, more }
}

// `dates` has the opening, any changeover days and the close, with spaces between them.
pub fn exhibition_json(name: Str, dates: Str, positions: [PositionJson]) -> ExhibitionJson {
  ExhibitionJson { name, dates, positions }
}

pub const every_day = "monday tuesday wednesday thursday friday saturday sunday"
pub const all_but_monday = "tuesday wednesday thursday friday saturday sunday"

// A gallery's hours, which are the same on each of these weekdays.
pub fn open_on(weekdays: Str, hours: Str) -> List<Text> {
  quoted(weekdays).map(weekday => "{weekday}: \"{hours}\"")
}

// A gallery's exceptions, which close it on each of these days.
pub fn closed_for(days: Span) -> List<Text> {
  List.filled_by(days.size(), nth => "\"{Date.from_day_number(days.first + nth)}\": \"closed\"")
}

// A position's field `hung`, with this work in the period that began on 2 March 2027.
pub fn opened_with(id: Str) -> Text { "\"hung\": \{\"2027-03-02\": \"{id}\"}" }

// A work's field `loans`. Each is a gallery, its first and last dates, and its travel days.
pub fn loans_json(loans: [(Str, Str, Str, Int)]) -> Text {
  listed = loans.map(((gallery, from, to, travel_days)) => """
    \{"gallery": "{gallery}", "from": "{from}", "to": "{to}", "travel_days": {travel_days}}
    """)

  "\"loans\": [{listed.join(", ")}]"
}

pub const last_autumn =
  `"history": [{"gallery": "Print Room", "from": "2026-10-01", "to": "2026-12-31"}]`

fn object(fields: [Text]) -> Text { "\{{fields.join(", ")}}" }
fn array(items: [Text]) -> Text { "[{items.join(", ")}]" }
fn quoted(words: Str) -> List<Text> { words.words().map(word => "\"{word}\"") }

// The first position is on line 6, which a few messages mention.
pub fn MuseumJson.text(self) -> Text {
  var fields: List<Text> = [
    "\"as_of\": \"{@as_of}\"",
    "\n\"galleries\": {array(@galleries.map(gallery => gallery.text()))}",
    "\n\"works\": {array(@works.map(work => work.text()))}",
  ]

  listed = @exhibitions.map(exhibition => "\n{exhibition.text()}")
  if not listed.is_empty() { fields.push("\n\"exhibitions\": {array(listed)}") }
  object(fields)
}

fn GalleryJson.text(self) -> Text {
  var fields: List<Text> = ["\"name\": \"{@name}\", \"lux\": {@lux}, \"hours\": {object(@hours)}"]
  if not @exceptions.is_empty() { fields.push("\"exceptions\": {object(@exceptions)}") }
  object(fields)
}

fn WorkJson.text(self) -> Text {
  fields: List<Text> = [
    "\"id\": \"{@id}\", \"title\": \"{@title}\"",
    "\"allowance\": {@allowance}, \"window_months\": {@window_months}",
  ]

  object(fields + @more)
}

fn PositionJson.text(self) -> Text {
  fields: List<Text> = [
    "\"name\": \"{@name}\", \"gallery\": \"{@gallery}\", \"choices\": {array(quoted(@choices))}",
  ]

  object(fields + @more)
}

fn ExhibitionJson.text(self) -> Text {
  days = quoted(@dates)
  last = days.size - 1
  var fields: List<Text> = ["\"name\": \"{@name}\", \"from\": {days[0]}, \"to\": {days[last]}"]
  if last > 1 { fields.push("\"changeover_days\": {array(days[1..last])}") }
  fields.push("\"positions\": {array(@positions.map(position => "\n{position.text()}"))}")
  object(fields)
}

// A museum with round figures. Hall gives 100 lux-hours every day, and Abroad gives 350 on Mondays
// alone.
pub fn hall(works: [WorkJson], exhibitions: [ExhibitionJson] = []) -> MuseumJson {
  galleries: List<GalleryJson> = [
    GalleryJson { name: "Hall", lux: 50, hours: open_on(every_day, "10:00-12:00") },
    GalleryJson { name: "Abroad", lux: 50, hours: open_on("monday", "10:00-17:00") },
  ]

  MuseumJson { as_of: "2027-01-01", galleries, works, exhibitions }
}

pub fn study(id: Str, more: [Text] = [], allowance: Int = 10_000) -> WorkJson {
  work_json("{id} Study {id}", more, allowance, window_months: 12)
}

// An exhibition in Hall from January to March 2027, with a changeover on the first of each month,
// listed out of order. Each position is a name and its choices, as in ("North", "A B").
pub fn winter_show(positions: [(Str, Str)]) -> ExhibitionJson {
  in_hall = positions.map(((name, choices)) => position_json(name, choices, gallery: "Hall"))
  exhibition_json("Winter", "2027-01-01 2027-03-01 2027-02-01 2027-03-31", in_hall)
}

// Hall with one wall in that exhibition. A has light for two of the three months, and B for all.
pub fn winter(choices: Str) -> MuseumJson {
  hall([study("A", allowance: 6000), study("B")], [winter_show([("North", choices)])])
}

// The file on a later date, with these entries in `hung` for each position.
pub fn replanned(take file: MuseumJson, as_of: Str, hung: Str) -> MuseumJson {
  file.as_of = as_of
  for edit exhibition in file.exhibitions {
    for edit position in exhibition.positions { position.more.push("\"hung\": \{{hung}}") }
  }

  file
}

// The galleries of README.md's example, with other works and exhibitions.
pub fn print_room(
  works: [WorkJson],
  exhibitions: [ExhibitionJson] = [],
  as_of: Str = "2027-01-07",
) -> MuseumJson {
  hours = open_on("tuesday wednesday thursday saturday", "10:00-17:00")
    + open_on("friday", "10:00-20:30")
    + open_on("sunday", "11:00-17:00")
  exceptions: List<Text> = [`"2027-03-26": "closed"`, `"2027-05-31": "10:00-17:00"`]
  galleries: List<GalleryJson> = [
    GalleryJson { name: "Print Room", lux: 50, hours, exceptions },
    GalleryJson {
      name: "Basel",
      lux: 40,
      hours: open_on("thursday friday saturday", "10:00-18:00"),
    },
  ]

  MuseumJson { as_of, galleries, works, exhibitions }
}

// README.md's exhibition, with its three periods.
pub fn lines_of_light(positions: [PositionJson]) -> ExhibitionJson {
  exhibition_json("Lines of Light", "2027-03-02 2027-06-01 2027-08-31 2027-11-28", positions)
}

// README.md's example. `north` and `alcove` hold any other fields of its positions.
pub fn example(as_of: Str = "2027-01-07", north: [Text] = [], alcove: [Text] = []) -> MuseumJson {
  history = `"history": [{"gallery": "Print Room", "from": "2023-09-01", "to": "2023-12-31"}]`
  loans = `"loans": [{"gallery": "Basel", "from": "2027-10-01", "to": "2028-01-31"}]`
  works = [
    work_json("D1 Hare", [history], allowance: 75_000, window_months: 60),
    work_json("D2 Harbour at Dusk", [loans], allowance: 150_000, window_months: 60),
    work_json("D3 Study of Hands", allowance: 100_000, window_months: 36),
    work_json("D4 Irises", allowance: 60_000, window_months: 60),
  ]

  dimmed: List<Text> = [`"lux": 35`]
  positions = [
    position_json("North", "D1 D3", north),
    position_json("Alcove", "D2 D4", dimmed + alcove),
  ]
  print_room(works, [lines_of_light(positions)], as_of)
}

// Opens each gallery for seven hours on every day but Monday, so that every week has equal light.
pub fn with_plain_hours(take file: MuseumJson) -> MuseumJson {
  for edit gallery in file.galleries {
    gallery.hours = open_on(all_but_monday, "10:00-17:00")
    gallery.exceptions = []
  }

  file
}

// Hare needs 90 days of rest, but went back up at North on 2 March, after only 29.
pub fn up_too_soon(as_of: Str) -> MuseumJson {
  january = `"history": [{"gallery": "Print Room", "from": "2027-01-05", "to": "2027-01-31"}]`
  works = [
    work_json("D1 Hare", [`"rest_days": 90`, january], allowance: 150_000),
    work_json("D2 Harbour", allowance: 150_000),
  ]

  north = position_json("North", "D1 D2", [opened_with("D1")])
  show = exhibition_json("Lines of Light", "2027-03-02 2027-06-01 2027-08-30", [north])
  with_plain_hours(print_room(works, [show], as_of))
}
