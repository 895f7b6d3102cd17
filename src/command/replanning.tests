// Tests of the whole command: planning again once an exhibition has opened.
import ../main { run }
import ../samples {
  GalleryJson, MuseumJson, every_day, example, open_on, opened_with, replanned, winter,
}

with main

test "the plan says when periods were left out" {
  hung = `"2027-01-01": "A", "2027-02-01": "A", "2027-03-01": null`
  expect run(replanned(winter("A"), "2027-03-02", hung)) == 0
  expect Stdout.out.contains("  Periods that began before 2027-03-02 aren't planned.\n")
  expect not Stdout.out.contains("Hall, North")
}

test "the next changeover of an exhibition that's under way is listed" {
  (on_wall, choices, jobs) = each(
    (`"A"`, "A B", "take down A, hang B"),
    (`"A"`, "A", "take down A"),
    ("null", "B", "hang B"),
  )

  _ = run(
    replanned(winter(choices), "2027-02-15", "\"2027-02-01\": {on_wall}, \"2027-01-01\": \"A\"")
  )
  expect Stdout.out.contains("  Swaps\n    2027-03-01  Hall, North  {jobs}\n")
}

test "there's no swap if the wall stays as it is" {
  (on_wall, choices, exit_code) = each((`"B"`, "B", 0), ("null", "", 1))
  hung = "\"2027-02-01\": {on_wall}, \"2027-01-01\": \"A\""
  expect run(replanned(winter(choices), "2027-02-15", hung)) == exit_code
  expect not Stdout.out.contains("Swaps")
}

test "replanning is refused until the file says what hung" {
  expect run(example("2027-05-01")) == 2 and Stdout.out == ""
  expect Log.lines
    == ["light-budget: Lines of Light: Print Room, North needs an entry in hung for 2027-03-02"]
}

fn example_in_may() -> MuseumJson {
  example("2027-05-01", [opened_with("D1")], [opened_with("D2")])
}

test "replanning counts the rest of the running period, and takes its work down" {
  expect run(example_in_may()) == 0
  expect Stdout.out == """
    Hanging plan as of 2027-05-01

    Lines of Light, 2027-03-02 to 2027-11-28
      Periods that began before 2027-05-01 aren't planned.
      Position            From        To          Work                Days lit  Lux-hours
      Print Room, North   2027-06-01  2027-11-28  D3 Study of Hands        156     57,850
      Print Room, Alcove  2027-06-01  2027-08-30  D2 Harbour at Dusk        78     20,254
      Print Room, Alcove  2027-08-31  2027-11-28  D4 Irises                 78     20,254

      Swaps
        2027-06-01  Print Room, North   take down D1, hang D3
        2027-08-31  Print Room, Alcove  take down D2, hang D4

      Higher choices passed over
        Print Room, North   2027-06-01  D1 would get 96,675 lux-hours in 2022-08-30 to 2027-08-29, and is allowed 75,000
        Print Room, North   2027-08-31  D1 would get 96,675 lux-hours in 2022-11-29 to 2027-11-28, and is allowed 75,000
        Print Room, Alcove  2027-08-31  D2 is on loan to Basel, 2027-10-01 to 2028-01-31

    Availability for 90 days in Print Room at 50 lux
      Work                On 2027-05-01             Next available  Last booked day  Available after that
      D1 Hare             on display in Print Room  2028-08-10      2027-05-31       2028-08-10
      D2 Harbour at Dusk  on display in Print Room  2028-02-01      2028-01-31       2028-02-01
      D3 Study of Hands   resting                   2027-11-29      2027-11-28       2027-11-29
      D4 Irises           resting                   2027-05-01      2027-11-28       2027-11-29

    """
}

test "replanning on a changeover day starts from the walls of the day before" {
  north = `"hung": {"2027-03-02": "D1", "2027-06-01": null}`
  alcove = `"hung": {"2027-03-02": "D2", "2027-06-01": "D3"}`
  expect run(example("2027-08-31", [north], [alcove])) == 0
  expect Stdout.out == """
    Hanging plan as of 2027-08-31

    Lines of Light, 2027-03-02 to 2027-11-28
      Periods that began before 2027-08-31 aren't planned.
      Position            From        To          Work               Days lit  Lux-hours
      Print Room, North   2027-08-31  2027-11-28  D3 Study of Hands        78     28,925
      Print Room, Alcove  2027-08-31  2027-11-28  D4 Irises                78     20,254

      Swaps
        2027-08-31  Print Room, North   hang D3
        2027-08-31  Print Room, Alcove  take down D3, hang D4

      Higher choices passed over
        Print Room, North   2027-08-31  D1 would get 96,675 lux-hours in 2022-11-29 to 2027-11-28, and is allowed 75,000
        Print Room, Alcove  2027-08-31  D2 is on loan to Basel, 2027-10-01 to 2028-01-31

    Availability for 90 days in Print Room at 50 lux
      Work                On 2027-08-31       Next available  Last booked day  Available after that
      D1 Hare             resting             2028-08-10
      D2 Harbour at Dusk  resting             2028-02-01      2028-01-31       2028-02-01
      D3 Study of Hands   hanging as planned  2027-11-29      2027-11-28       2027-11-29
      D4 Irises           hanging as planned  2027-11-29      2027-11-28       2027-11-29

    """
}

test "a period that's in the history too is refused" {
  history = `"history": [{"gallery": "Print Room", "from": "2027-03-02", "to": "2027-04-30"}, `
    + `{"gallery": "Print Room", "from": "2023-09-01", "to": "2023-12-31"}]`
  var file = example_in_may()
  file.works[0].more = [history]
  expect run(file) == 2 and Stdout.out == ""
  expect Log.lines == [
    "light-budget: D1 is in two places at once: "
      + "2027-03-02 to 2027-04-30, and 2027-03-02 to 2027-05-31",
  ]
}

// README.md's example on its first changeover day, with these fields at North.
fn after_spring(north: Str) -> MuseumJson { example("2027-06-01", [north], [opened_with("D2")]) }

test "dimming a wall doesn't dim the light that's recorded for its past" {
  north = `"lux": 30, "hung": {"2027-03-02": "D1"}, "hung_light": {"2027-03-02": {"lux": 50}}`
  expect run(after_spring(north)) == 0
  expect Stdout.out == """
    Hanging plan as of 2027-06-01

    Lines of Light, 2027-03-02 to 2027-11-28
      Periods that began before 2027-06-01 aren't planned.
      Position            From        To          Work                Days lit  Lux-hours
      Print Room, North   2027-06-01  2027-11-28  D3 Study of Hands        156     34,710
      Print Room, Alcove  2027-06-01  2027-08-30  D2 Harbour at Dusk        78     20,254
      Print Room, Alcove  2027-08-31  2027-11-28  D4 Irises                 78     20,254

      Swaps
        2027-06-01  Print Room, North   take down D1, hang D3
        2027-08-31  Print Room, Alcove  take down D2, hang D4

      Higher choices passed over
        Print Room, North   2027-06-01  D1 would get 85,105 lux-hours in 2022-08-30 to 2027-08-29, and is allowed 75,000
        Print Room, North   2027-08-31  D1 would get 85,105 lux-hours in 2022-11-29 to 2027-11-28, and is allowed 75,000
        Print Room, Alcove  2027-08-31  D2 is on loan to Basel, 2027-10-01 to 2028-01-31

    Availability for 90 days in Print Room at 50 lux
      Work                On 2027-06-01       Next available  Last booked day  Available after that
      D1 Hare             resting             2028-08-10
      D2 Harbour at Dusk  hanging as planned  2028-02-01      2028-01-31       2028-02-01
      D3 Study of Hands   hanging as planned  2027-11-29      2027-11-28       2027-11-29
      D4 Irises           resting             2027-06-01      2027-11-28       2027-11-29

    """
}

test "an entry counts at another gallery's hours and exceptions, and its stay carries on" {
  north = `"hung": {"2027-03-02": "D3"}, `
    + `"hung_light": {"2027-03-02": {"lux": 50, "hours_of": "Old hours"}}`
  var file = after_spring(north)
  file.galleries.insert(1, GalleryJson {
    name: "Old hours",
    lux: 10,
    hours: open_on(every_day, "09:00-19:00"),
    exceptions: [`"2027-04-01": "closed"`],
  })

  file.works[2].more.push(`"rest_days": 180`)
  file.exhibitions[0].positions[0].choices = "D3 D1"
  expect run(file) == 0
  expect Stdout.out == """
    Hanging plan as of 2027-06-01

    Lines of Light, 2027-03-02 to 2027-11-28
      Periods that began before 2027-06-01 aren't planned.
      Position            From        To          Work                Days lit  Lux-hours
      Print Room, North   2027-06-01  2027-08-30  D3 Study of Hands         78     28,925
      Print Room, North   2027-08-31  2027-11-28  D1 Hare                   78     28,925
      Print Room, Alcove  2027-06-01  2027-08-30  D2 Harbour at Dusk        78     20,254
      Print Room, Alcove  2027-08-31  2027-11-28  D4 Irises                 78     20,254

      Swaps
        2027-08-31  Print Room, North   take down D3, hang D1
        2027-08-31  Print Room, Alcove  take down D2, hang D4

      Higher choices passed over
        Print Room, North   2027-08-31  D3 would get 102,850 lux-hours in 2024-11-29 to 2027-11-28, and is allowed 100,000
        Print Room, Alcove  2027-08-31  D2 is on loan to Basel, 2027-10-01 to 2028-01-31

    Availability for 90 days in Print Room at 50 lux
      Work                On 2027-06-01       Next available  Last booked day  Available after that
      D1 Hare             resting             2028-08-10      2027-11-28       2028-08-10
      D2 Harbour at Dusk  hanging as planned  2028-02-01      2028-01-31       2028-02-01
      D3 Study of Hands   hanging as planned  2029-12-10      2027-08-30       2029-12-10
      D4 Irises           resting             2027-06-01      2027-11-28       2027-11-29

    """
}
