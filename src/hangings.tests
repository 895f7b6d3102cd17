import ./collection { works_of }
import ./helpers { exhibition_json, museum_file, replanned, work_json }

fn winter(more_of_a: Str = "") -> Text {
  works = "{work_json("A", more: more_of_a)}, {work_json("B")}"
  museum_file(works, exhibition_json([("North", "A")]))
}

fn describe_commitments(file: Str) -> List<Text> {
  works_of(Museum.read(file), 0).flat_map(work => work.commitments.map(commitment => {
    days = commitment.display.days
    "{work.id} {commitment.kind.phrase()} {commitment.gallery} {days} {commitment.display.exposure(days)}"
  }))
}

fn mistake_in(file: Str) -> Text {
  _ = describe_commitments(file) catch Mistake(mistake) { return mistake.message }
  "no mistake"
}

test "an entry counts for its whole period at the position's lux, even if it isn't a choice" {
  file =
    replanned(winter(), "2027-03-02", `"2027-03-01": "B", "2027-01-01": "A", "2027-02-01": null`)
  expect describe_commitments(file.replace(`"North",`, `"North", "lux": 5,`)) == [
    "A on display in Hall 2027-01-01 to 2027-01-31 310",
    "B on display in Hall 2027-03-01 to 2027-03-31 310",
  ]
}

test "an entry keeps its position, and a history entry has none" {
  shown = `"history": [{"gallery": "Hall", "from": "2026-12-01", "to": "2026-12-31"}]`
  work = works_of(Museum.read(replanned(winter(shown), "2027-01-02", `"2027-01-01": "A"`)), 0)[0]
  expect handling.spells_of(work, []).map(spell => spell.place)
    == [none, Place { gallery: "Hall", name: "North" }]
}

test "a period needs an entry from its second day on, even after the close" {
  expect mistake_in(replanned(winter(), "2027-01-01", "")) == "no mistake"
  expect mistake_in(replanned(winter(), "2027-02-01", `"2027-01-01": "A"`)) == "no mistake"
  expect mistake_in(replanned(winter(), each("2027-02-02", "2040-01-01"), `"2027-01-01": "A"`))
    == "Winter: Hall, North needs an entry in hung for 2027-02-01"
}

test "a key has to be the first day of a period that has begun" {
  key = each("2026-12-31", "2027-01-02", "2027-02-01", "2027-03-01", "2027-04-01")
  expect mistake_in(
    replanned(winter(), "2027-02-01", "\"2027-01-01\": null, \"{key}\": {each("null", `"A"`)}")
  )
    == "Winter: Hall, North has {key} in hung, "
      + "which isn't the first day of a period that began before 2027-02-01"
}

test "a repeated key, an unknown id and an unknown gallery are refused" {
  file = replanned(winter(), "2027-01-02", `"2027-01-01": "A"`)
  expect mistake_in(file.replace(`"A"}`, `"A", "2027-01-01": null}`))
    == `"exhibitions[0].positions[0].hung.*, line 6": appears twice`
  expect mistake_in(file.replace(`"A"}`, `"Z"}`))
    == "Winter: Hall, North has Z in hung, but there's no work with that id"
  expect mistake_in(file.replace(`"gallery": "Hall"`, `"gallery": "Attic"`))
    == "Winter, North: there's no gallery named Attic"
}

test "an entry can't overlap a loan that's still to come, or an entry for another wall" {
  loan = `"loans": [{"gallery": "Abroad", "from": "2027-01-31", "to": "2027-02-05"}]`
  expect mistake_in(replanned(winter(loan), "2027-01-02", `"2027-01-01": "A"`))
    == "A is in two places at once: 2027-01-01 to 2027-01-31, and 2027-01-31 to 2027-02-05"

  here = exhibition_json([("North", "A")])
  abroad = here.replace("Winter", "Other").replace("Hall", "Abroad")
  file = museum_file(work_json("A"), "{here}, {abroad}")
  expect mistake_in(replanned(file, "2027-01-02", `"2027-01-01": "A"`))
    == "A is in two places at once: 2027-01-01 to 2027-01-31, and 2027-01-01 to 2027-01-31"
}

// A has hung through January and February, on a wall that's now at 5 lux.
fn with_hung_light(entries: Str) -> Text {
  replanned(winter(), "2027-03-01", `"2027-01-01": "A", "2027-02-01": "A"`)
    .replace(`"North",`, "\"North\", \"lux\": 5, \"hung_light\": \{{entries}},")
}

test "recorded light counts for its own entry alone, and doesn't move the work" {
  (light, lux_hours) =
    each((`{"lux": 20}`, 1240), (`{"lux": 0}`, 0), (`{"lux": 20, "hours_of": "Abroad"}`, 560))

  expect describe_commitments(with_hung_light("\"2027-01-01\": {light}")) == [
    "A on display in Hall 2027-01-01 to 2027-01-31 {lux_hours}",
    "A on display in Hall 2027-02-01 to 2027-02-28 280",
  ]
}

test "a key in hung_light has to be in hung" {
  key = each("2027-03-01", "2027-01-02", "2027-1-1", "2027-02-30", "January")
  expect mistake_in(with_hung_light("\"{key}\": \{\"lux\": 20}"))
    == "Winter: Hall, North has {key} in hung_light, but not in hung"
}

test "hours_of has to name a gallery, even if the wall was empty" {
  name = each("Attic", "hall", "")
  file = with_hung_light("\"2027-01-01\": \{\"lux\": 20, \"hours_of\": \"{name}\"}")
  expect mistake_in(each(file, file.replace(`01": "A"`, `01": null`)))
    == "Winter: Hall, North, hung_light for 2027-01-01: there's no gallery named {name}"
}

test "recorded light needs its lux, and can't be given twice" {
  light = each(
    `{"hours_of": "Abroad"}`,
    `{"lux": null}`,
    `{"lux": -1}`,
    `{"lux": 20, "hours": "Abroad"}`,
    `{"lux": 20}, "2027-01-01": {"lux": 5}`,
  )

  expect mistake_in(with_hung_light("\"2027-01-01\": {light}")).contains("positions[0].hung_light")
}
