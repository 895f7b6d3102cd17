import ./helpers { mistake_in }
import ./samples {
  ExhibitionJson, MuseumJson, exhibition_json, hall, position_json, study, winter_show,
}

fn file_with(exhibitions: [ExhibitionJson]) -> Text {
  hall([study("A"), study("B")], exhibitions).text()
}

fn describe_slots(file: Str) -> List<Text> {
  slots_of(Museum.read(file)).map(slot => {
    "{slot.place.name} {slot.display.days} {slot.display.exposure(slot.display.days)} {slot.choices}"
  })
}

test "positions are cut at the changeover days, and may have their own lux" {
  var winter = winter_show([("North", "B A"), ("South", "A")])
  winter.positions[1].more.push(`"lux": 5`)
  file = file_with([winter])
  expect describe_slots(file) == [
    "North 2027-01-01 to 2027-01-31 3100 [1, 0]",
    "South 2027-01-01 to 2027-01-31 310 [0]",
    "North 2027-02-01 to 2027-02-28 2800 [1, 0]",
    "South 2027-02-01 to 2027-02-28 280 [0]",
    "North 2027-03-01 to 2027-03-31 3100 [1, 0]",
    "South 2027-03-01 to 2027-03-31 310 [0]",
  ]
}

test "a changeover day may be repeated, or be the first or the last day" {
  var winter = winter_show([("North", "A")])
  winter.dates = "2027-01-01 2027-03-31 2027-01-01 2027-03-31 2027-03-31"
  file = file_with([winter])
  expect describe_slots(file)
    == ["North 2027-01-01 to 2027-03-30 8900 [0]", "North 2027-03-31 to 2027-03-31 100 [0]"]
}

test "a period that has begun isn't planned" {
  file = MuseumJson { ..samples.winter("A"), as_of: "2027-02-02" }.text()
  expect describe_slots(file) == ["North 2027-03-01 to 2027-03-31 3100 [0]"]
}

test "mistakes in an exhibition are refused" {
  winter = winter_show([("North", "A")])
  expect mistake_in(file_with([winter]).replace("2027-02-01", "2028-02-01"), slots_of)
    == "Winter: the changeover day 2028-02-01 is outside its run"

  attic = exhibition_json("Winter", winter.dates, [position_json("North", "A", gallery: "Attic")])
  expect mistake_in(file_with([attic]), slots_of) == "Winter, North: there's no gallery named Attic"
  expect mistake_in(file_with([winter_show([("North", "A Z")])]), slots_of)
    == "Hall, North: there's no work with the id Z"
  expect mistake_in(file_with([winter_show([("North", "A B A")])]), slots_of)
    == "A is listed twice in the choices for Hall, North"
  expect mistake_in(file_with([winter, winter]), slots_of)
    == "Winter is listed twice in the exhibitions"
}

test "a position can be used again, but not at the same time" {
  (year, message) =
    each(("2027", "Other: Hall, North is used twice at once"), ("2028", "no mistake"))
  winter = winter_show([("North", "A")])
  other = exhibition_json("Other", winter.dates.replace("2027", year), winter.positions)
  expect mistake_in(file_with([winter, other]), slots_of) == message
}

test "a position can't be listed twice, or be shared for a single day" {
  used_twice = "Winter: Hall, North is used twice at once"
  repeated = winter_show([("North", "A"), ("South", "A"), ("North", "B")])
  expect mistake_in(file_with([repeated]), slots_of) == used_twice

  (opening, gallery, message) = each(
    ("2027-03-31", "Hall", used_twice),
    ("2027-04-01", "Hall", "no mistake"),
    ("2027-03-31", "Abroad", "no mistake"),
  )

  north = position_json("North", "B", gallery: gallery)
  spring = exhibition_json("Spring", "{opening} 2027-04-30", [north])
  expect mistake_in(file_with([spring, winter_show([("North", "A")])]), slots_of) == message
}
