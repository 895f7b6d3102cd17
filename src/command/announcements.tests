// Tests of the whole command: dates that have been announced.
import ../main { run }
import ../samples { MuseumJson, example, lines_of_light, position_json, print_room, work_json }

with main

fn announcing(first: Str, id: Str) -> Text { "\"announced\": \{\"{first}\": \"{id}\"}" }

test "a work's light is kept for the date that was announced" {
  expect run(example(north: [announcing("2027-08-31", "D1")])) == 0
  expect Stdout.out == """
    Hanging plan as of 2027-01-07

    Lines of Light, 2027-03-02 to 2027-11-28
      Position            From        To          Work                Days lit  Lux-hours
      Print Room, North   2027-03-02  2027-08-30  D3 Study of Hands        156     57,675
      Print Room, North   2027-08-31  2027-11-28  D1 Hare                   78     28,925
      Print Room, Alcove  2027-03-02  2027-08-30  D2 Harbour at Dusk       156     40,385
      Print Room, Alcove  2027-08-31  2027-11-28  D4 Irises                 78     20,254

      Swaps
        2027-08-31  Print Room, North   take down D3, hang D1
        2027-08-31  Print Room, Alcove  take down D2, hang D4

      Higher choices passed over
        Print Room, North   2027-03-02  D1 would get 96,675 lux-hours in 2022-11-29 to 2027-11-28, and is allowed 75,000
        Print Room, North   2027-06-01  D1 would get 96,850 lux-hours in 2022-11-29 to 2027-11-28, and is allowed 75,000
        Print Room, Alcove  2027-08-31  D2 is on loan to Basel, 2027-10-01 to 2028-01-31

    Availability for 90 days in Print Room at 50 lux
      Work                On 2027-01-07  Next available  Last booked day  Available after that
      D1 Hare             resting        2028-08-10      2027-11-28       2028-08-10
      D2 Harbour at Dusk  resting        2028-02-01      2028-01-31       2028-02-01
      D3 Study of Hands   resting        2027-08-31      2027-08-30       2027-08-31
      D4 Irises           resting        2027-01-07      2027-11-28       2027-11-29

    """
}

test "an announced period has no lines for the choices that it passes over" {
  var file = example(north: [`"announced": {}`], alcove: [announcing("2027-06-01", "D4")])
  file.exhibitions[0].positions[0].choices = "D3"
  expect run(file) == 0
  expect Stdout.out == """
    Hanging plan as of 2027-01-07

    Lines of Light, 2027-03-02 to 2027-11-28
      Position            From        To          Work                Days lit  Lux-hours
      Print Room, North   2027-03-02  2027-11-28  D3 Study of Hands        234     86,600
      Print Room, Alcove  2027-03-02  2027-05-31  D2 Harbour at Dusk        78     20,131
      Print Room, Alcove  2027-06-01  2027-11-28  D4 Irises                156     40,508

      Swaps
        2027-06-01  Print Room, Alcove  take down D2, hang D4

      Higher choices passed over
        Print Room, Alcove  2027-08-31  D2 is on loan to Basel, 2027-10-01 to 2028-01-31

    Availability for 90 days in Print Room at 50 lux
      Work                On 2027-01-07  Next available  Last booked day  Available after that
      D1 Hare             resting        2027-01-07
      D2 Harbour at Dusk  resting        2027-06-01      2028-01-31       2028-02-01
      D3 Study of Hands   resting        2030-01-21      2027-11-28       2030-01-21
      D4 Irises           resting        2032-04-12      2027-11-28       2032-04-12

    """
}

test "an announced work doesn't go to a position that ranks it higher" {
  var file = example(alcove: [announcing("2027-03-02", "D1")])
  file.exhibitions[0].positions[1].choices = "D2 D4 D1"
  expect run(file) == 0
  expect Stdout.out == """
    Hanging plan as of 2027-01-07

    Lines of Light, 2027-03-02 to 2027-11-28
      Position            From        To          Work                Days lit  Lux-hours
      Print Room, North   2027-03-02  2027-11-28  D3 Study of Hands        234     86,600
      Print Room, Alcove  2027-03-02  2027-05-31  D1 Hare                   78     20,131
      Print Room, Alcove  2027-06-01  2027-08-30  D2 Harbour at Dusk        78     20,254
      Print Room, Alcove  2027-08-31  2027-11-28  D4 Irises                 78     20,254

      Swaps
        2027-06-01  Print Room, Alcove  take down D1, hang D2
        2027-08-31  Print Room, Alcove  take down D2, hang D4

      Higher choices passed over
        Print Room, North   2027-03-02  D1 hangs at Print Room, Alcove
        Print Room, North   2027-06-01  D1 would get 88,056 lux-hours in 2022-08-30 to 2027-08-29, and is allowed 75,000
        Print Room, North   2027-08-31  D1 would get 88,056 lux-hours in 2022-11-29 to 2027-11-28, and is allowed 75,000
        Print Room, Alcove  2027-08-31  D2 is on loan to Basel, 2027-10-01 to 2028-01-31

    Availability for 90 days in Print Room at 50 lux
      Work                On 2027-01-07  Next available  Last booked day  Available after that
      D1 Hare             resting        2028-07-14      2027-05-31       2028-07-14
      D2 Harbour at Dusk  resting        2027-01-07      2028-01-31       2028-02-01
      D3 Study of Hands   resting        2030-01-21      2027-11-28       2030-01-21
      D4 Irises           resting        2027-01-07      2027-11-28       2027-11-29

    """
}

test "an announced work stays put, though another wall is left empty" {
  var file = example(alcove: [announcing("2027-06-01", "D3")])
  file.exhibitions[0].positions[0].choices = "D3"
  file.exhibitions[0].positions[1].choices = "D2 D4 D3"
  expect run(file) == 1
  expect Stdout.out == """
    Hanging plan as of 2027-01-07

    Lines of Light, 2027-03-02 to 2027-11-28
      Position            From        To          Work                Days lit  Lux-hours
      Print Room, North   2027-03-02  2027-05-31  D3 Study of Hands         78     28,750
      Print Room, North   2027-06-01  2027-08-30  EMPTY
      Print Room, North   2027-08-31  2027-11-28  D3 Study of Hands         78     28,925
      Print Room, Alcove  2027-03-02  2027-05-31  D2 Harbour at Dusk        78     20,131
      Print Room, Alcove  2027-06-01  2027-08-30  D3 Study of Hands         78     20,254
      Print Room, Alcove  2027-08-31  2027-11-28  D4 Irises                 78     20,254

      Swaps
        2027-06-01  Print Room, North   take down D3
        2027-06-01  Print Room, Alcove  take down D2, hang D3
        2027-08-31  Print Room, North   hang D3
        2027-08-31  Print Room, Alcove  take down D3, hang D4

      Higher choices passed over
        Print Room, North   2027-06-01  D3 hangs at Print Room, Alcove
        Print Room, Alcove  2027-08-31  D2 is on loan to Basel, 2027-10-01 to 2028-01-31

    Availability for 90 days in Print Room at 50 lux
      Work                On 2027-01-07  Next available  Last booked day  Available after that
      D1 Hare             resting        2027-01-07
      D2 Harbour at Dusk  resting        2027-06-01      2028-01-31       2028-02-01
      D3 Study of Hands   resting        2029-12-23      2027-11-28       2029-12-23
      D4 Irises           resting        2027-01-07      2027-11-28       2027-11-29

    """
}

test "an announcement changes nothing once its period has begun" {
  north = `"announced": {"2027-03-02": "D1", "2027-08-31": "D1"}, "hung": {"2027-03-02": "D3"}`
  alcove = `"hung": {"2027-03-02": "D2"}, "announced": {"2027-06-01": "D4"}`
  expect run(example("2027-06-01", [north], [alcove])) == 0
  expect Stdout.out == """
    Hanging plan as of 2027-06-01

    Lines of Light, 2027-03-02 to 2027-11-28
      Periods that began before 2027-06-01 aren't planned.
      Position            From        To          Work               Days lit  Lux-hours
      Print Room, North   2027-06-01  2027-08-30  D3 Study of Hands        78     28,925
      Print Room, North   2027-08-31  2027-11-28  D1 Hare                  78     28,925
      Print Room, Alcove  2027-06-01  2027-11-28  D4 Irises               156     40,508

      Swaps
        2027-06-01  Print Room, Alcove  take down D2, hang D4
        2027-08-31  Print Room, North   take down D3, hang D1

      Higher choices passed over
        Print Room, North   2027-06-01  D1 would get 96,850 lux-hours in 2022-11-29 to 2027-11-28, and is allowed 75,000
        Print Room, Alcove  2027-08-31  D2 is on loan to Basel, 2027-10-01 to 2028-01-31

    Availability for 90 days in Print Room at 50 lux
      Work                On 2027-06-01       Next available  Last booked day  Available after that
      D1 Hare             resting             2028-08-10      2027-11-28       2028-08-10
      D2 Harbour at Dusk  resting             2027-06-01      2028-01-31       2028-02-01
      D3 Study of Hands   hanging as planned  2027-08-31      2027-08-30       2027-08-31
      D4 Irises           hanging as planned  2032-04-12      2027-11-28       2032-04-12

    """
}

// README.md's example with this field at North, before it opens or after it has closed.
fn before_or_after(field: Str) -> MuseumJson {
  empty = `"hung": {"2027-03-02": null, "2027-06-01": null, "2027-08-31": null}`
  each(example(north: [field]), example("2028-01-07", [field, empty], [empty]))
}

test "an announcement's key has to be the first day of a period" {
  key = each("2027-07-01", "2027-03-01", "2027-11-29", "2027-02-30", "2027-8-31", "31 August")
  expect run(before_or_after(announcing(key, "D1"))) == 2 and Stdout.out == ""
  expect Log.lines == [
    "light-budget: Lines of Light: Print Room, North has {key} in announced, "
      + "which isn't the first day of a period",
  ]
}

test "an announced work has to be one of the position's choices" {
  id = each("D4", "D9", "d1", "")
  expect run(before_or_after(announcing("2027-06-01", id))) == 2 and Stdout.out == ""
  expect Log.lines == [
    "light-budget: Lines of Light: Print Room, North has {id} announced for 2027-06-01, "
      + "but that isn't one of its choices",
  ]
}

test "a repeated key in announced is refused, and so is a value that isn't text" {
  (value, problem) = each(
    (`"D1", "2027-06-01": "D1"`, "appears twice"),
    ("null", "is null"),
    (each("1", `["D1"]`), "must be a string"),
  )

  expect run(before_or_after("\"announced\": \{\"2027-06-01\": {value}}")) == 2
  expect Stdout.out == ""
  expect Log.lines
    == ["light-budget: \"exhibitions[0].positions[0].announced.*, line 6\": {problem}"]
}

test "there's no plan if the announcements would overexpose a work" {
  north = `"announced": {"2027-08-31": "D1", "2027-03-02": "D1"}`
  expect run(example(north: [north])) == 2 and Stdout.out == ""
  expect Log.lines == [
    "light-budget: Lines of Light: Print Room, North has D1 announced for 2027-08-31, "
      + "but D1 would get 96,675 lux-hours in 2022-11-29 to 2027-11-28, and is allowed 75,000",
  ]
}

test "a work stays up between two announcements that are too near for it to rest" {
  works = [
    work_json("D3 Study of Hands", [`"rest_days": 180`], allowance: 100_000),
    work_json("D4 Irises", allowance: 60_000, window_months: 60),
  ]

  north = position_json("North", "D4 D3", [`"announced": {"2027-03-02": "D3", "2027-08-31": "D3"}`])
  expect run(print_room(works, [lines_of_light([north])])) == 0
  expect Stdout.out == """
    Hanging plan as of 2027-01-07

    Lines of Light, 2027-03-02 to 2027-11-28
      Position           From        To          Work               Days lit  Lux-hours
      Print Room, North  2027-03-02  2027-11-28  D3 Study of Hands       234     86,600

      Higher choices passed over
        Print Room, North  2027-06-01  D4 would interrupt D3

    Availability for 90 days in Print Room at 50 lux
      Work               On 2027-01-07  Next available  Last booked day  Available after that
      D3 Study of Hands  resting        2030-01-21      2027-11-28       2030-01-21
      D4 Irises          resting        2027-01-07

    """
}

test "there's no plan if an announced work would be away on loan" {
  expect run(example(alcove: [announcing("2027-08-31", "D2")])) == 2 and Stdout.out == ""
  expect Log.lines == [
    "light-budget: Lines of Light: Print Room, Alcove has D2 announced for 2027-08-31, "
      + "but D2 is on loan to Basel, 2027-10-01 to 2028-01-31",
  ]
}
