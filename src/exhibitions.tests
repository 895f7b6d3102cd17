import ./helpers { exhibition_json, museum_file, work_json }

fn file_with(exhibitions: Str) -> Text {
  museum_file("{work_json("A")}, {work_json("B")}", exhibitions)
}

fn describe_slots(file: Str) -> List<Text> {
  slots_of(Museum.read(file)).map(slot => {
    "{slot.wall.name} {slot.display.days} {slot.display.exposure(slot.display.days)} {slot.choices}"
  })
}

fn mistake_in(exhibitions: Str) -> Text {
  _ = describe_slots(file_with(exhibitions)) catch Mistake(mistake) { return mistake.message }
  "no mistake"
}

test "positions are cut at the changeover days, and may have their own lux" {
  file = file_with(exhibition_json([("North", "B A"), ("South", "A")]))
    .replace(`"South",`, `"South", "lux": 5,`)

  expect describe_slots(file) == [
    "North 2027-01-01 to 2027-01-31 3100 [1, 0]",
    "South 2027-01-01 to 2027-01-31 310 [0]",
    "North 2027-02-01 to 2027-02-28 2800 [1, 0]",
    "South 2027-02-01 to 2027-02-28 280 [0]",
    "North 2027-03-01 to 2027-03-31 3100 [1, 0]",
    "South 2027-03-01 to 2027-03-31 310 [0]",
  ]
}

test "a changeover day may be repeated, or be the first or the last day" {
  file = file_with(exhibition_json([("North", "A")]))
    .replace(`"2027-03-01", "2027-02-01"`, `"2027-03-31", "2027-01-01", "2027-03-31"`)

  expect describe_slots(file)
    == ["North 2027-01-01 to 2027-03-30 8900 [0]", "North 2027-03-31 to 2027-03-31 100 [0]"]
}

test "a period that has begun isn't planned" {
  file = file_with(exhibition_json([("North", "A")]))
    .replace(`"as_of": "2027-01-01"`, `"as_of": "2027-02-02"`)

  expect describe_slots(file) == ["North 2027-03-01 to 2027-03-31 3100 [0]"]
}

test "mistakes in an exhibition are refused" {
  winter = exhibition_json([("North", "A")])
  expect mistake_in(winter.replace("2027-02-01", "2028-02-01"))
    == "Winter: the changeover day 2028-02-01 is outside its run"
  expect mistake_in(winter.replace("Hall", "Attic"))
    == "Winter, North: there's no gallery named Attic"
  expect mistake_in(exhibition_json([("North", "A Z")]))
    == "Hall, North: there's no work with the id Z"
  expect mistake_in(exhibition_json([("North", "A B A")]))
    == "A is listed twice in the choices for Hall, North"
  expect mistake_in("{winter}, {winter}") == "Winter is listed twice in the exhibitions"
}

test "a position can be used again, but not at the same time" {
  winter = exhibition_json([("North", "A")])
  expect mistake_in("{winter}, {winter.replace("Winter", "Other")}")
    == "Other: Hall, North is used twice at once"
  expect mistake_in("{winter}, {winter.replace("Winter", "Other").replace("2027", "2028")}")
    == "no mistake"
}

test "a position can't be listed twice, or be shared for a single day" {
  expect mistake_in(exhibition_json([("North", "A"), ("South", "A"), ("North", "B")]))
    == "Winter: Hall, North is used twice at once"

  winter = exhibition_json([("North", "A")])
  spring = `{"name": "Spring", "from": "2027-03-31", "to": "2027-04-30",`
    + ` "positions": [{"name": "North", "gallery": "Hall", "choices": ["B"]}]}`
  expect mistake_in("{spring}, {winter}") == "Winter: Hall, North is used twice at once"
  expect mistake_in("{spring.replace("03-31", "04-01")}, {winter}") == "no mistake"
  expect mistake_in("{spring.replace("Hall", "Abroad")}, {winter}") == "no mistake"
}
