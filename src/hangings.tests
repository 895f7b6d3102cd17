import ./handling
import ./helpers { mistake_in, read_works }
import ./samples {
  MuseumJson, exhibition_json, hall, position_json, replanned, study, winter, winter_show,
}

fn describe_commitments(file: MuseumJson) -> List<Text> {
  read_works(Museum.read(file.text())).flat_map(work => work.commitments.map(commitment => {
    days = commitment.display.days
    "{work.id} {commitment.kind.phrase()} {commitment.gallery} {days} {commitment.display.exposure(days)}"
  }))
}

// A has these fields, and went up yesterday.
fn opened_with_a(more: [Text] = []) -> MuseumJson {
  file = hall([study("A", more), study("B")], [winter_show([("North", "A")])])
  replanned(file, "2027-01-02", `"2027-01-01": "A"`)
}

test "an entry counts for its whole period at the position's lux, even if it isn't a choice" {
  var file =
    replanned(winter("A"), "2027-03-02", `"2027-03-01": "B", "2027-01-01": "A", "2027-02-01": null`)
  file.exhibitions[0].positions[0].more.push(`"lux": 5`)
  expect describe_commitments(file) == [
    "A on display in Hall 2027-01-01 to 2027-01-31 310",
    "B on display in Hall 2027-03-01 to 2027-03-31 310",
  ]
}

test "an entry keeps its position, and a history entry has none" {
  shown = `"history": [{"gallery": "Hall", "from": "2026-12-01", "to": "2026-12-31"}]`
  work = read_works(Museum.read(opened_with_a([shown]).text()))[0]
  expect handling.spells_of(work, []).map(spell => spell.place)
    == [none, Place { gallery: "Hall", name: "North" }]
}

test "a period needs an entry from its second day on, even after the close" {
  (as_of, hung) = each(("2027-01-01", ""), ("2027-02-01", `"2027-01-01": "A"`))
  expect mistake_in(replanned(winter("A"), as_of, hung).text(), read_works) == "no mistake"

  later = replanned(winter("A"), each("2027-02-02", "2040-01-01"), `"2027-01-01": "A"`)
  expect mistake_in(later.text(), read_works)
    == "Winter: Hall, North needs an entry in hung for 2027-02-01"
}

test "a key has to be the first day of a period that has begun" {
  key = each("2026-12-31", "2027-01-02", "2027-02-01", "2027-03-01", "2027-04-01")
  hung = "\"2027-01-01\": null, \"{key}\": {each("null", `"A"`)}"
  expect mistake_in(replanned(winter("A"), "2027-02-01", hung).text(), read_works)
    == "Winter: Hall, North has {key} in hung, "
      + "which isn't the first day of a period that began before 2027-02-01"
}

test "a repeated key, an unknown id and an unknown gallery are refused" {
  file = opened_with_a().text()
  expect mistake_in(file.replace(`"A"}`, `"A", "2027-01-01": null}`), read_works)
    == `"exhibitions[0].positions[0].hung.*, line 6": appears twice`
  expect mistake_in(file.replace(`"A"}`, `"Z"}`), read_works)
    == "Winter: Hall, North has Z in hung, but there's no work with that id"
  expect mistake_in(file.replace(`"gallery": "Hall"`, `"gallery": "Attic"`), read_works)
    == "Winter, North: there's no gallery named Attic"
}

test "an entry can't overlap a loan that's still to come, or an entry for another wall" {
  loan = `"loans": [{"gallery": "Abroad", "from": "2027-01-31", "to": "2027-02-05"}]`
  expect mistake_in(opened_with_a([loan]).text(), read_works)
    == "A is in two places at once: 2027-01-01 to 2027-01-31, and 2027-01-31 to 2027-02-05"

  here = winter_show([("North", "A")])
  abroad = exhibition_json("Other", here.dates, [position_json("North", "A", gallery: "Abroad")])
  file = hall([study("A")], [here, abroad])
  expect mistake_in(replanned(file, "2027-01-02", `"2027-01-01": "A"`).text(), read_works)
    == "A is in two places at once: 2027-01-01 to 2027-01-31, and 2027-01-01 to 2027-01-31"
}

// A has hung through January and February, on a wall that's now at 5 lux.
fn with_hung_light(entries: Str) -> MuseumJson {
  var file = replanned(winter("A"), "2027-03-01", `"2027-01-01": "A", "2027-02-01": "A"`)
  file.exhibitions[0].positions[0].more.push("\"lux\": 5, \"hung_light\": \{{entries}}")
  file
}

test "recorded light counts for its own entry alone, and doesn't move the work" {
  (light, lux_hours) =
    each((`{"lux": 20}`, 1240), (`{"lux": 0}`, 0), (`{"lux": 20, "hours_of": "Abroad"}`, 560))

  expect describe_commitments(with_hung_light("\"2027-01-01\": {light}")) == [
    "A on display in Hall 2027-01-01 to 2027-01-31 {lux_hours}",
    "A on display in Hall 2027-02-01 to 2027-02-28 280",
  ]
}

test "a key in hung_light has to be in hung" {
  key = each("2027-03-01", "2027-01-02", "2027-1-1", "2027-02-30", "January")
  expect mistake_in(with_hung_light("\"{key}\": \{\"lux\": 20}").text(), read_works)
    == "Winter: Hall, North has {key} in hung_light, but not in hung"
}

test "hours_of has to name a gallery, even if the wall was empty" {
  name = each("Attic", "hall", "")
  file = with_hung_light("\"2027-01-01\": \{\"lux\": 20, \"hours_of\": \"{name}\"}").text()
  expect mistake_in(each(file, file.replace(`01": "A"`, `01": null`)), read_works)
    == "Winter: Hall, North, hung_light for 2027-01-01: there's no gallery named {name}"
}

test "recorded light needs its lux, and can't be given twice" {
  light = each(
    `{"hours_of": "Abroad"}`,
    `{"lux": null}`,
    `{"lux": -1}`,
    `{"lux": 20, "hours": "Abroad"}`,
    `{"lux": 20}, "2027-01-01": {"lux": 5}`,
  )

  expect mistake_in(with_hung_light("\"2027-01-01\": {light}").text(), read_works)
    .contains("positions[0].hung_light")
}
