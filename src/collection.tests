import json
import ./helpers { mistake_in, read_works, span }
import ./samples { hall, study }

// A file whose one work, A, has these fields.
fn file_with(more: [Text]) -> Text { hall([study("A", more)]).text() }

const shown = `"history": [{"gallery": "Hall", "from": "2026-12-01", "to": "2026-12-10"}]`

test "history and loans are lit by their galleries, unless they have their own lux" {
  loans = `"loans": [{"gallery": "Abroad", "from": "2027-03-01", "to": "2027-03-14"},`
    + `{"gallery": "Hall", "from": "2027-02-01", "to": "2027-02-02", "lux": 7}]`
  work = read_works(Museum.read(file_with([shown, loans])))[0]
  all_time = span("2000-01-01", "2100-01-01")
  expect work.commitments.map(each => (each.kind, each.display.exposure(all_time)))
    == [(:shown, 1000), (:loan(0), 28), (:loan(0), 700)]
  expect work.windows.reach.contains(span("2027-01-01", "2028-03-21"))
}

test "a work that's already in two places is refused" {
  loans = `"loans": [{"gallery": "Abroad", "from": "2026-12-10", "to": "2027-03-14"}]`
  expect mistake_in(file_with([shown, loans]), read_works)
    == "A is in two places at once: 2026-12-01 to 2026-12-10, and 2026-12-10 to 2027-03-14"
}

test "a list that's given twice is refused, since one would go uncounted" {
  expect mistake_in(file_with([shown, `"history": []`]), read_works)
    == `"works[0].history": appears twice`
}

test "names have to be known and unique" {
  file = file_with([shown.replace("Hall", "Attic")])
  expect mistake_in(file, read_works) == "A: there's no gallery named Attic"
  expect mistake_in(file.replace("Abroad", "Hall"), read_works)
    == "Hall is listed twice in the galleries"
  expect mistake_in(hall([study("A"), study("A")]).text(), read_works)
    == "A is listed twice in the works"
}

test "a gallery has to open on a weekday, whatever its exceptions and its lux, even if it's unused" {
  hours = each(`{}`, `{"monday": "closed"}`, `{}, "exceptions": {"2027-01-04": "10:00-17:00"}`)
  file = file_with([]).replace(`"lux": 50`, each(`"lux": 50`, `"lux": 0`))
  expect mistake_in(file, read_works) == "no mistake"
  expect mistake_in(file.replace(`{"monday": "10:00-17:00"}`, hours), read_works)
    .starts_with("Abroad: its weekly hours never open")
}

test "a bad value is refused, with where it is" {
  (good, bad, place) = each(
    ("history", "histroy", "histroy"),
    ("monday", "mondy", "mondy"),
    ("10:00-17:00", "17:00-10:00", "galleries[1].hours.monday"),
    (`"lux": 50`, `"lux": -1`, "galleries[0].lux"),
    (`"lux": 50`, `"lux": 49.5`, "galleries[0].lux"),
    ("10000", "-1", "works[0].allowance"),
    (`"window_months": 12`, `"window_months": 0`, "works[0].window_months"),
    ("2026-12-10", "2027-02-29", "works[0].history[0].to"),
    ("2026-12-10", "2026-11-30", "ends before it begins"),
    ("Study A", `Study\nA`, "works[0].title"),
  )

  expect mistake_in(file_with([shown]).replace(good, bad), read_works).contains(place)
}

test "rest_days is a whole number from 0 to 3,660" {
  file = file_with([`"rest_days": DAYS`])
  expect mistake_in(file.replace("DAYS", each("0", "3660")), read_works) == "no mistake"
  expect mistake_in(
    file.replace("DAYS", each("-1", "3661", "1.5", `"7"`, "null", "true")),
    read_works,
  ).contains("works[0].rest_days")
}

test "longest_days is a whole number from 1 to 3,660" {
  file = file_with([`"longest_days": DAYS`])
  expect mistake_in(file.replace("DAYS", each("1", "3660")), read_works) == "no mistake"
  expect mistake_in(
    file.replace("DAYS", each("0", "3661", "1.5", `"7"`, "null", "true")),
    read_works,
  ).contains("works[0].longest_days")
}

test "a loan's travel_days is a whole number from 0 to 366" {
  loan = shown.replace("history", "loans").replace("}", `, "travel_days": DAYS}`)
  file = file_with([loan])
  expect mistake_in(file.replace("DAYS", each("0", "366")), read_works) == "no mistake"
  expect mistake_in(
    file.replace("DAYS", each("-1", "367", "1.5", `"7"`, "null", "true")),
    read_works,
  ).contains("works[0].loans[0].travel_days")
}

test "a history entry can't have travel_days" {
  entry = shown.replace("}", ", \"travel_days\": {each("0", "7", "null")}}")
  expect mistake_in(file_with([entry]), read_works).contains("travel_days")
}

// Returns how the work is printed, or none if it's refused.
fn label_of(id: Str, title: Str) -> Text? {
  file = file_with([]).replace(`"A"`, json.quote(id)).replace(`"Study A"`, json.quote(title))
  works = read_works(Museum.read(file)) catch Mistake(_) { return none }
  works[0].label()
}

type Treatment = shown | blank | left_out | refused

// The three marks, their neighbours in Unicode, and other kinds of character that get pasted.
table Pasted         | character: Str | treatment: Treatment {
  latin              | "x"            | :shown
  hebrew             | "\u{5d0}"      | :shown
  arabic_semicolon   | "\u{61b}"      | :shown
  hyphen             | "\u{2010}"     | :shown
  space              | " "            | :blank
  joiner             | "\u{200d}"     | :blank
  left_to_right_mark | "\u{200e}"     | :left_out
  right_to_left_mark | "\u{200f}"     | :left_out
  arabic_letter_mark | "\u{61c}"      | :left_out
  line_break         | "\n"           | :refused
  direction_override | "\u{202e}"     | :refused
  direction_isolate  | "\u{2067}"     | :refused
}

test "a title prints without its marks, and an id can't have any" (pieces: [Pasted?; 4]) {
  pasted = pieces.filter_map(piece => piece)
  text = pasted.map(piece => piece.character).join("")
  printed =
    pasted.filter(piece => piece.treatment != :left_out).map(piece => piece.character).join("")
  treatments = pasted.map(piece => piece.treatment)
  is_title = treatments.has(:shown) and not treatments.has(:refused)

  expect label_of("A", text) == if is_title { some("A {printed}") } else { none }
  expect (label_of(text, "Study") is not none) == (is_title and not treatments.has(:left_out))
}
