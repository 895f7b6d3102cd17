import system { FakeDisk, FakeEnv, FakeLog, FakeStdout }
import time { Date }
import ./almanac { Almanac }
import ./helpers {
  date, drawings_file, exhibition_json, in_periods, limited, lines_of_light, loans_json,
  museum_file, one_period, position_json, print_room, print_room_with, replanned, span, work_json,
}

with Env = FakeEnv.new(),
  Fs, Disk = FakeDisk.new(),
  Log = FakeLog.new(),
  Stdout, Console = FakeStdout.new()

fn run(file: Str, options: [Str] = []) -> u8 {
  Fs.files["museum.json"] = copy file.bytes
  Env.arguments = ["museum.json"]
  for option in options { Env.arguments.push(option) }
  main()
}

// A has light for two of the three months.
fn winter(choices: Str) -> Text {
  museum_file("{work_json("A", 6000)}, {work_json("B")}", exhibition_json([("North", choices)]))
}

test "a substitute takes over at a changeover" {
  expect run(winter("A B")) == 0
  expect Stdout.out == """
    Hanging plan as of 2027-01-01

    Winter, 2027-01-01 to 2027-03-31
      Position     From        To          Work       Days lit  Lux-hours
      Hall, North  2027-01-01  2027-02-28  A Study A        59      5,900
      Hall, North  2027-03-01  2027-03-31  B Study B        31      3,100

      Swaps
        2027-03-01  Hall, North  take down A, hang B

      Higher choices passed over
        Hall, North  2027-03-01  A would get 9,000 lux-hours in 2026-04-01 to 2027-03-31, and is allowed 6,000

    Availability for 90 days in Hall at 50 lux
      Work       On 2027-01-01       Next available     Last booked day  Available after that
      A Study A  hanging as planned  not by 2028-04-14  2027-02-28       not by 2028-04-14
      B Study B  resting             2027-12-23         2027-03-31       2027-12-23

    """
}

test "a gap is shown, and the exit code is 1" {
  expect run(winter("A")) == 1
  expect Stdout.out.contains("Hall, North  2027-03-01  2027-03-31  EMPTY\n")
  expect Stdout.out.contains("2027-03-01  Hall, North  take down A\n")
}

test "the plan says where a choice is instead" {
  loan = `"loans": [{"gallery": "Abroad", "from": "2027-02-27", "to": "2027-02-28"}]`
  works = [work_json("A", more: loan), work_json("B"), work_json("C")].join(", ")
  expect run(museum_file(works, exhibition_json([("North", "A B C"), ("South", "B")]))) == 0
  expect Stdout.out.contains("""
      Swaps
        2027-02-01  Hall, North  take down A, hang C
        2027-03-01  Hall, North  take down C, hang A

      Higher choices passed over
        Hall, North  2027-02-01  A is on loan to Abroad, 2027-02-27 to 2027-02-28
        Hall, North  2027-02-01  B hangs at Hall, South
    """)
}

test "the options say what a work has to be available for" {
  expect run(winter("A B"), ["--days", "7", "--gallery", "Abroad"]) == 0
  expect Stdout.out.ends_with("""
    Availability for 7 days in Abroad at 50 lux
      Work       On 2027-01-01       Next available  Last booked day  Available after that
      A Study A  hanging as planned  2027-12-28      2027-02-28       2027-12-28
      B Study B  resting             2027-01-01      2027-03-31       2027-04-01

    """)
}

test "a display that's too much by one date may still fit in a shorter month" {
  file = museum_file(work_json("A", 2800)).replace(`"window_months": 12`, `"window_months": 1`)
  (as_of, answer) = each(("2027-03-01", "not by 2027-04-09"), ("2028-12-31", "2029-02-01"))
  expect run(file.replace("2027-01-01", as_of), ["--days", "30"]) == 0
  expect Stdout.out.contains("resting        {answer}\n")
}

test "a work that only fits across a later closure gets that date, whatever else is on loan" {
  loan = `"loans": [{"gallery": "Abroad", "from": "2027-12-01", "to": "2027-12-31"}]`
  file = museum_file("{work_json("A", 8900)}, {work_json("B", more: each(loan, ""))}")
    .replace(`"Hall",`, `"Hall", "exceptions": {"2028-12-25": "closed"},`)

  expect run(file) == 0
  expect Stdout.out.contains("A Study A  resting        2028-09-27\n")
}

// D1 has used all of its allowance. The gallery is shut on Mondays, and for each of the closures.
fn spent_work(closures: [(Str, Str)]) -> Text {
  var exceptions = List<Text>()
  for (first, last) in closures {
    closure = span(first, last)
    for day in closure.first..=closure.last {
      date = Date.from_day_number(day)
      if date.weekday() != 1 { exceptions.push("\"{date}\": \"closed\"") }
    }
  }

  hours = ["tuesday", "wednesday", "thursday", "friday", "saturday", "sunday"].map(
    day => "\"{day}\": \"10:00-18:00\""
  )

  """
    \{"as_of": "2027-01-07",
     "galleries": [\{"name": "Print Room", "lux": 50, "hours": \{{hours.join(", ")}},
                    "exceptions": \{{exceptions.join(", ")}}}],
     "works": [
       \{"id": "D1", "title": "Hare", "allowance": 40000, "window_months": 36,
        "history": [\{"gallery": "Print Room", "from": "2026-09-01", "to": "2026-12-25"}]},
       \{"id": "D2", "title": "Irises", "allowance": 40000, "window_months": 36}]}
    """
}

test "a spent work isn't available during a refit" {
  expect run(spent_work([("2027-02-01", "2027-05-31")])) == 0
  expect Stdout.out == """
    Hanging plan as of 2027-01-07

    Availability for 90 days in Print Room at 50 lux
      Work       On 2027-01-07  Next available  Last booked day  Available after that
      D1 Hare    resting        2029-09-01
      D2 Irises  resting        2027-01-07

    """
}

test "a closure of 15 days is charged, counting its Mondays, and one of 14 isn't" {
  file = spent_work([("2027-02-01", "2027-02-15"), ("2027-03-03", "2027-03-16")])
  expect run(file, ["--days", "14"]) == 0
  expect Stdout.out == """
    Hanging plan as of 2027-01-07

    Availability for 14 days in Print Room at 50 lux
      Work       On 2027-01-07  Next available  Last booked day  Available after that
      D1 Hare    resting        2027-03-03
      D2 Irises  resting        2027-01-07

    """
}

test "a closure's days before as_of count toward its length" {
  (first, answer) = each(("2026-12-26", "2027-01-11"), ("2026-12-27", "2027-01-07"))
  expect run(spent_work([(first, "2027-01-09")]), ["--days", "1"]) == 0
  expect Stdout.out.contains("D1 Hare    resting        {answer}\n")
}

test "bad options are refused" {
  expect run(winter("A B"), each(["--days", "0"], ["--gallery", "Attic"])) == 2 and Stdout.out == ""
}

test "a loan that's already too much gets a warning" {
  loan = `"loans": [{"gallery": "Abroad", "from": "2027-01-01", "to": "2027-01-31"}]`
  expect run(museum_file(work_json("A", 1399, loan))) == 0
  expect Stdout.out.contains("A Study A  on loan to Abroad")
  expect Stdout.out.ends_with("""
    Warning: over the allowance from history and loans alone
      A gets 1,400 lux-hours in 2026-01-26 to 2027-01-25, and is allowed 1,399

    """)
}

test "the plan says when periods were left out" {
  hung = `"2027-01-01": "A", "2027-02-01": "A", "2027-03-01": null`
  expect run(replanned(winter("A"), "2027-03-02", hung)) == 0
  expect Stdout.out.contains("  Periods that began before 2027-03-02 aren't planned.\n")
  expect not Stdout.out.contains("Hall, North")
}

test "the next changeover of an exhibition that's under way is listed" {
  (on_wall, choices, jobs) = each(
    (`"A"`, "A B", "take down A, hang B"),
    (`"A"`, "A", "take down A"),
    ("null", "B", "hang B"),
  )

  _ = run(
    replanned(winter(choices), "2027-02-15", "\"2027-02-01\": {on_wall}, \"2027-01-01\": \"A\"")
  )
  expect Stdout.out.contains("  Swaps\n    2027-03-01  Hall, North  {jobs}\n")
}

test "there's no swap if the wall stays as it is" {
  (on_wall, choices, exit_code) = each((`"B"`, "B", 0), ("null", "", 1))
  hung = "\"2027-02-01\": {on_wall}, \"2027-01-01\": \"A\""
  expect run(replanned(winter(choices), "2027-02-15", hung)) == exit_code
  expect not Stdout.out.contains("Swaps")
}

test "replanning is refused until the file says what hung" {
  expect run(print_room("2027-05-01")) == 2 and Stdout.out == ""
  expect Log.lines
    == ["light-budget: Lines of Light: Print Room, North needs an entry in hung for 2027-03-02"]
}

fn print_room_in_may() -> Text {
  print_room("2027-05-01", `"hung": {"2027-03-02": "D1"}`, `"hung": {"2027-03-02": "D2"}`)
}

test "replanning counts the rest of the running period, and takes its work down" {
  expect run(print_room_in_may()) == 0
  expect Stdout.out == """
    Hanging plan as of 2027-05-01

    Lines of Light, 2027-03-02 to 2027-11-28
      Periods that began before 2027-05-01 aren't planned.
      Position            From        To          Work                Days lit  Lux-hours
      Print Room, North   2027-06-01  2027-11-28  D3 Study of Hands        156     57,850
      Print Room, Alcove  2027-06-01  2027-08-30  D2 Harbour at Dusk        78     20,254
      Print Room, Alcove  2027-08-31  2027-11-28  D4 Irises                 78     20,254

      Swaps
        2027-06-01  Print Room, North   take down D1, hang D3
        2027-08-31  Print Room, Alcove  take down D2, hang D4

      Higher choices passed over
        Print Room, North   2027-06-01  D1 would get 96,675 lux-hours in 2022-08-30 to 2027-08-29, and is allowed 75,000
        Print Room, North   2027-08-31  D1 would get 96,675 lux-hours in 2022-11-29 to 2027-11-28, and is allowed 75,000
        Print Room, Alcove  2027-08-31  D2 is on loan to Basel, 2027-10-01 to 2028-01-31

    Availability for 90 days in Print Room at 50 lux
      Work                On 2027-05-01             Next available  Last booked day  Available after that
      D1 Hare             on display in Print Room  2028-08-10      2027-05-31       2028-08-10
      D2 Harbour at Dusk  on display in Print Room  2028-02-01      2028-01-31       2028-02-01
      D3 Study of Hands   resting                   2027-11-29      2027-11-28       2027-11-29
      D4 Irises           resting                   2027-05-01      2027-11-28       2027-11-29

    """
}

test "replanning on a changeover day starts from the walls of the day before" {
  north = `"hung": {"2027-03-02": "D1", "2027-06-01": null}`
  alcove = `"hung": {"2027-03-02": "D2", "2027-06-01": "D3"}`
  expect run(print_room("2027-08-31", north, alcove)) == 0
  expect Stdout.out == """
    Hanging plan as of 2027-08-31

    Lines of Light, 2027-03-02 to 2027-11-28
      Periods that began before 2027-08-31 aren't planned.
      Position            From        To          Work               Days lit  Lux-hours
      Print Room, North   2027-08-31  2027-11-28  D3 Study of Hands        78     28,925
      Print Room, Alcove  2027-08-31  2027-11-28  D4 Irises                78     20,254

      Swaps
        2027-08-31  Print Room, North   hang D3
        2027-08-31  Print Room, Alcove  take down D3, hang D4

      Higher choices passed over
        Print Room, North   2027-08-31  D1 would get 96,675 lux-hours in 2022-11-29 to 2027-11-28, and is allowed 75,000
        Print Room, Alcove  2027-08-31  D2 is on loan to Basel, 2027-10-01 to 2028-01-31

    Availability for 90 days in Print Room at 50 lux
      Work                On 2027-08-31       Next available  Last booked day  Available after that
      D1 Hare             resting             2028-08-10
      D2 Harbour at Dusk  resting             2028-02-01      2028-01-31       2028-02-01
      D3 Study of Hands   hanging as planned  2027-11-29      2027-11-28       2027-11-29
      D4 Irises           hanging as planned  2027-11-29      2027-11-28       2027-11-29

    """
}

test "a period that's in the history too is refused" {
  again = `"history": [{"gallery": "Print Room", "from": "2027-03-02", "to": "2027-04-30"}, `
  expect run(print_room_in_may().replace(`"history": [`, again)) == 2 and Stdout.out == ""
  expect Log.lines == [
    "light-budget: D1 is in two places at once: "
      + "2027-03-02 to 2027-04-30, and 2027-03-02 to 2027-05-31",
  ]
}

test "too much light in an exhibition that has closed gets a warning" {
  north = `"hung": {"2027-03-02": "D1", "2027-06-01": "D1", "2027-08-31": "D3"}`
  alcove = `"hung": {"2027-03-02": "D2", "2027-06-01": "D2", "2027-08-31": "D4"}`
  expect run(print_room("2027-12-01", north, alcove)) == 0
  expect Stdout.out == """
    Hanging plan as of 2027-12-01

    Lines of Light, 2027-03-02 to 2027-11-28
      Periods that began before 2027-12-01 aren't planned.

    Availability for 90 days in Print Room at 50 lux
      Work                On 2027-12-01     Next available  Last booked day  Available after that
      D1 Hare             resting           2032-01-09
      D2 Harbour at Dusk  on loan to Basel  2028-02-01      2028-01-31       2028-02-01
      D3 Study of Hands   resting           2027-12-01
      D4 Irises           resting           2027-12-01

    Warning: over the allowance from history and loans alone
      D1 gets 96,675 lux-hours in 2022-12-02 to 2027-12-01, and is allowed 75,000

    """
}

test "direction marks in a title are accepted, and aren't printed" {
  file = print_room("2027-01-07")
    .replace("Hare", `Hare\u200f`)
    .replace("Study of", `\u200eStudy of\u061c`)
  expect run(file) == 0
  expect Stdout.out == """
    Hanging plan as of 2027-01-07

    Lines of Light, 2027-03-02 to 2027-11-28
      Position            From        To          Work                Days lit  Lux-hours
      Print Room, North   2027-03-02  2027-05-31  D1 Hare                   78     28,750
      Print Room, North   2027-06-01  2027-11-28  D3 Study of Hands        156     57,850
      Print Room, Alcove  2027-03-02  2027-08-30  D2 Harbour at Dusk       156     40,385
      Print Room, Alcove  2027-08-31  2027-11-28  D4 Irises                 78     20,254

      Swaps
        2027-06-01  Print Room, North   take down D1, hang D3
        2027-08-31  Print Room, Alcove  take down D2, hang D4

      Higher choices passed over
        Print Room, North   2027-06-01  D1 would get 96,675 lux-hours in 2022-08-30 to 2027-08-29, and is allowed 75,000
        Print Room, North   2027-08-31  D1 would get 96,675 lux-hours in 2022-11-29 to 2027-11-28, and is allowed 75,000
        Print Room, Alcove  2027-08-31  D2 is on loan to Basel, 2027-10-01 to 2028-01-31

    Availability for 90 days in Print Room at 50 lux
      Work                On 2027-01-07  Next available  Last booked day  Available after that
      D1 Hare             resting        2028-08-10      2027-05-31       2028-08-10
      D2 Harbour at Dusk  resting        2028-02-01      2028-01-31       2028-02-01
      D3 Study of Hands   resting        2027-01-07      2027-11-28       2027-11-29
      D4 Irises           resting        2027-01-07      2027-11-28       2027-11-29

    """
}

test "of two journeys in a period, the earlier loan's is named" {
  loans = loans_json([
    ("Print Room", "2027-06-01", "2027-06-30", 1),
    ("Basel", "2027-02-01", "2027-03-01", 1),
  ])
  expect run(
    print_room_with("2027-01-07", [loans], [lines_of_light([position_json("North", "D1")])])
  ) == 1
  expect Stdout.out.contains("2027-03-02  D1 travels for its loan to Basel\n")
}

test "a work doesn't hang while it travels to a loan, or back" {
  loans = [
    loans_json([("Basel", "2027-06-15", "2027-08-15", 15)]),
    loans_json([("Basel", "2027-06-15", "2027-08-17", 14)]),
  ]

  positions = [position_json("North", "D1 D3"), position_json("Alcove", "D2 D4")]
  file = print_room_with("2027-01-07", loans + ["", ""], [lines_of_light(positions)])
  expect run(file) == 0
  expect Stdout.out == """
    Hanging plan as of 2027-01-07

    Lines of Light, 2027-03-02 to 2027-11-28
      Position            From        To          Work                Days lit  Lux-hours
      Print Room, North   2027-03-02  2027-08-30  D3 Study of Hands        156     57,675
      Print Room, North   2027-08-31  2027-11-28  D1 Hare                   78     28,925
      Print Room, Alcove  2027-03-02  2027-05-31  D2 Harbour at Dusk        78     28,750
      Print Room, Alcove  2027-06-01  2027-11-28  D4 Irises                156     57,850

      Swaps
        2027-06-01  Print Room, Alcove  take down D2, hang D4
        2027-08-31  Print Room, North   take down D3, hang D1

      Higher choices passed over
        Print Room, North   2027-03-02  D1 travels for its loan to Basel
        Print Room, North   2027-06-01  D1 is on loan to Basel, 2027-06-15 to 2027-08-15
        Print Room, Alcove  2027-06-01  D2 is on loan to Basel, 2027-06-15 to 2027-08-17
        Print Room, Alcove  2027-08-31  D2 travels for its loan to Basel

    Availability for 90 days in Print Room at 50 lux
      Work                On 2027-01-07  Next available  Last booked day  Available after that
      D1 Hare             resting        2027-01-07      2027-11-28       2027-11-29
      D2 Harbour at Dusk  resting        2027-09-01      2027-08-31       2027-09-01
      D3 Study of Hands   resting        2027-08-31      2027-08-30       2027-08-31
      D4 Irises           resting        2027-01-07      2027-11-28       2027-11-29

    """
}

fn with_monthly_windows(file: Str) -> Text {
  file.replace(`"window_months": 12`, `"window_months": 1`)
}

test "a journey that outlasts the window only delays that work" {
  loan = loans_json([("Abroad", "2026-12-01", "2026-12-31", 366)])
  works = [work_json("A", more: loan), work_json("B", 1, loan), work_json("C", 1)]
  expect run(with_monthly_windows(museum_file(works.join(", ")))) == 0
  expect Stdout.out.contains("""
      A Study A  travelling     2028-01-02         2028-01-01       2028-01-02
      B Study B  travelling     not by 2028-01-10  2028-01-01       not by 2028-01-10
      C Study C  resting        not by 2027-02-09
    """)
}

test "a longest showing of no days is refused" {
  expect run(print_room_with("2027-01-07", [`"longest_days": 0`])) == 2 and Stdout.out == ""
  expect Log.lines == [`light-budget: "works[0].longest_days": must be 1 to 3660`]
}

test "a work comes down before it has been on show too long" {
  works = [work_json("A", more: `"longest_days": 59`), work_json("B")].join(", ")
  expect run(museum_file(works, exhibition_json([("North", "A B")]))) == 0
  expect Stdout.out.contains("2027-03-01  Hall, North  take down A, hang B\n")
  expect Stdout.out.contains("2027-03-01  A would be on show for 90 days, and is allowed 59\n")
}

test "only a shorter display has its length added, even to a not by" {
  works = [
    work_json("A", 100, `"longest_days": 1`),
    work_json("B", 100, `"longest_days": 2`),
    work_json("C", 100, `"longest_days": 90`),
  ]

  expect run(museum_file(works.join(", "))) == 0
  expect Stdout.out.ends_with("""
      A Study A  resting        2027-01-01 (1 day)
      B Study B  resting        not by 2028-01-16 (2 days)
      C Study C  resting        not by 2028-01-16

    """)
}

const last_autumn =
  `"history": [{"gallery": "Print Room", "from": "2026-10-01", "to": "2026-12-31"}]`

test "a work rests after its history and before a loan, and travel counts as rest" {
  works = [
    `"rest_days": 61, ` + last_autumn,
    `"rest_days": 31, ` + loans_json([("Basel", "2027-07-01", "2027-07-31", 0)]),
    "\"rest_days\": 60, {last_autumn}, " + loans_json([("Basel", "2027-07-31", "2027-08-31", 10)]),
  ]

  north = position_json("North", "D1 D2 D3")
  spring = one_period("Lines of Light", "2027-03-02", "2027-05-31", [north])
  file = print_room_with("2027-01-07", works, [spring])
  expect run(file) == 0
  expect Stdout.out == """
    Hanging plan as of 2027-01-07

    Lines of Light, 2027-03-02 to 2027-05-31
      Position           From        To          Work               Days lit  Lux-hours
      Print Room, North  2027-03-02  2027-05-31  D3 Study of Hands        78     28,750

      Higher choices passed over
        Print Room, North  2027-03-02  D1 needs 61 days of rest
        Print Room, North  2027-03-02  D2 needs 31 days of rest

    Availability for 90 days in Print Room at 50 lux
      Work                On 2027-01-07  Next available  Last booked day  Available after that
      D1 Hare             resting        2027-03-03
      D2 Harbour at Dusk  resting        2027-01-07      2027-07-31       2027-09-01
      D3 Study of Hands   resting        2027-10-31      2027-09-10       2027-10-31

    """
}

test "a stay carries on from hung, until it would be too long" {
  file = print_room_with(
    "2027-05-01",
    [`"longest_days": 182, "rest_days": 365`, `"longest_days": 181, "rest_days": 365`, "", ""],
    [
      lines_of_light([
        position_json("North", "D1 D3", "D1"),
        position_json("Alcove", "D2 D4", "D2"),
      ]),
    ],
  )

  expect run(file) == 0
  expect Stdout.out == """
    Hanging plan as of 2027-05-01

    Lines of Light, 2027-03-02 to 2027-11-28
      Periods that began before 2027-05-01 aren't planned.
      Position            From        To          Work               Days lit  Lux-hours
      Print Room, North   2027-06-01  2027-08-30  D1 Hare                  78     28,925
      Print Room, North   2027-08-31  2027-11-28  D3 Study of Hands        78     28,925
      Print Room, Alcove  2027-06-01  2027-11-28  D4 Irises               156     57,850

      Swaps
        2027-06-01  Print Room, Alcove  take down D2, hang D4
        2027-08-31  Print Room, North   take down D1, hang D3

      Higher choices passed over
        Print Room, North   2027-08-31  D1 would be on show for 272 days, and is allowed 182
        Print Room, Alcove  2027-06-01  D2 would be on show for 182 days, and is allowed 181
        Print Room, Alcove  2027-08-31  D2 needs 365 days of rest

    Availability for 90 days in Print Room at 50 lux
      Work                On 2027-05-01             Next available  Last booked day  Available after that
      D1 Hare             on display in Print Room  2028-08-30      2027-08-30       2028-08-30
      D2 Harbour at Dusk  on display in Print Room  2028-05-31      2027-05-31       2028-05-31
      D3 Study of Hands   resting                   2027-05-01      2027-11-28       2027-11-29
      D4 Irises           resting                   2027-11-29      2027-11-28       2027-11-29

    """
}

test "a stay carries on into the next exhibition, and a run carries on to another wall" {
  spring = one_period("Spring", "2027-03-02", "2027-05-31", [
    position_json("North", "D1", "D1"),
    position_json("Alcove", "D3", "D3"),
    position_json("South", "D2", "D2"),
  ])

  summer = one_period("Summer", "2027-06-01", "2027-08-30", [
    position_json("North", "D1"),
    position_json("East", "D2 D3 D4"),
  ])
  works: List<Text> = [`"rest_days": 90`, `"rest_days": 1`, `"longest_days": 120`, ""]
  file = print_room_with("2027-05-01", works, [spring, summer])
  expect run(file) == 0
  expect Stdout.out == """
    Hanging plan as of 2027-05-01

    Spring, 2027-03-02 to 2027-05-31
      Periods that began before 2027-05-01 aren't planned.

    Summer, 2027-06-01 to 2027-08-30
      Position           From        To          Work       Days lit  Lux-hours
      Print Room, North  2027-06-01  2027-08-30  D1 Hare          78     28,925
      Print Room, East   2027-06-01  2027-08-30  D4 Irises        78     28,925

      Higher choices passed over
        Print Room, East  2027-06-01  D2 needs 1 day of rest
        Print Room, East  2027-06-01  D3 would be on show for 182 days, and is allowed 120

    Availability for 90 days in Print Room at 50 lux
      Work                On 2027-05-01             Next available  Last booked day  Available after that
      D1 Hare             on display in Print Room  2027-11-29      2027-08-30       2027-11-29
      D2 Harbour at Dusk  on display in Print Room  2027-06-02      2027-05-31       2027-06-02
      D3 Study of Hands   on display in Print Room  2027-06-02      2027-05-31       2027-06-02
      D4 Irises           resting                   2027-08-31      2027-08-30       2027-08-31

    """
}

test "availability keeps all three rules" {
  two_loans = loans_json([
    ("Basel", "2027-01-01", "2027-02-28", 10),
    ("Print Room", "2027-03-05", "2027-04-30", 10),
  ])
  works = [
    `"rest_days": 730, ` + last_autumn,
    loans_json([("Basel", "2026-10-01", "2027-01-03", 7)]),
    `"longest_days": 42, ` + loans_json([("Basel", "2027-03-01", "2027-03-31", 5)]),
    `"longest_days": 30, "rest_days": 100, ` + two_loans,
  ]

  file = print_room_with("2027-01-07", works)
    .replace(`300000, "window_months": 36, "rest_days"`, `40000, "window_months": 3, "rest_days"`)
  expect run(file) == 0
  expect Stdout.out == """
    Hanging plan as of 2027-01-07

    Availability for 90 days in Print Room at 50 lux
      Work                On 2027-01-07     Next available        Last booked day  Available after that
      D1 Hare             resting           2028-12-31
      D2 Harbour at Dusk  travelling        2027-01-11            2027-01-10       2027-01-11
      D3 Study of Hands   resting           2027-01-07 (42 days)  2027-04-05       2027-04-06 (42 days)
      D4 Irises           on loan to Basel  2027-08-09 (30 days)  2027-05-10       2027-08-09 (30 days)

    """
}

test "too much light is given as the reason before rest is" {
  file = print_room_with(
    "2027-05-01",
    [`"longest_days": 100, "rest_days": 180`, `"rest_days": 365, ` + last_autumn],
    [lines_of_light([position_json("North", "D1 D2", "D1")])],
  ).replace(`300000, "window_months": 36, "rest_days"`, `50000, "window_months": 36, "rest_days"`)

  expect run(file) == 1
  expect Stdout.out == """
    Hanging plan as of 2027-05-01

    Lines of Light, 2027-03-02 to 2027-11-28
      Periods that began before 2027-05-01 aren't planned.
      Position           From        To          Work   Days lit  Lux-hours
      Print Room, North  2027-06-01  2027-11-28  EMPTY

      Swaps
        2027-06-01  Print Room, North  take down D1

      Higher choices passed over
        Print Room, North  2027-06-01  D1 would be on show for 182 days, and is allowed 100
        Print Room, North  2027-06-01  D2 would get 58,200 lux-hours in 2024-08-30 to 2027-08-29, and is allowed 50,000
        Print Room, North  2027-08-31  D1 needs 180 days of rest
        Print Room, North  2027-08-31  D2 would get 58,200 lux-hours in 2024-11-29 to 2027-11-28, and is allowed 50,000

    Availability for 90 days in Print Room at 50 lux
      Work                On 2027-05-01             Next available  Last booked day  Available after that
      D1 Hare             on display in Print Room  2027-11-28      2027-05-31       2027-11-28
      D2 Harbour at Dusk  resting                   2029-07-28

    """
}

test "a substitute stays up, if the first choice would leave a gap while it rests" {
  loans =
    loans_json([("Basel", "2027-03-01", "2027-04-30", 0), ("Basel", "2027-10-01", "2027-10-31", 0)])
  file = print_room_with(
    "2027-01-07",
    [loans, `"rest_days": 180`],
    [lines_of_light([position_json("North", "D1 D3")])],
  ).replace(`"D2", "title": "Harbour at Dusk"`, `"D3", "title": "Study of Hands"`)

  expect run(file) == 0
  expect Stdout.out == """
    Hanging plan as of 2027-01-07

    Lines of Light, 2027-03-02 to 2027-11-28
      Position           From        To          Work               Days lit  Lux-hours
      Print Room, North  2027-03-02  2027-11-28  D3 Study of Hands       234     86,600

      Higher choices passed over
        Print Room, North  2027-03-02  D1 is on loan to Basel, 2027-03-01 to 2027-04-30
        Print Room, North  2027-06-01  D1 would interrupt D3
        Print Room, North  2027-08-31  D1 is on loan to Basel, 2027-10-01 to 2027-10-31

    Availability for 90 days in Print Room at 50 lux
      Work               On 2027-01-07  Next available  Last booked day  Available after that
      D1 Hare            resting        2027-05-01      2027-10-31       2027-11-01
      D3 Study of Hands  resting        2028-05-27      2027-11-28       2028-05-27

    """
}

fn quarterly(positions: [Text]) -> Text {
  in_periods("Lines of Light", "2027-03-02 2027-06-01 2027-08-31 2027-11-30 2028-02-27", positions)
}

// These have only one full plan for a year of quarters.
fn four_drawings() -> List<(Int, Text)> {
  [limited(365, 190), limited(180, 100), limited(180, 100), limited(180, 190)]
}

fn two_walls() -> List<Text> {
  [position_json("North", "D2 D3 D4"), position_json("South", "D1 D4 D2")]
}

test "two walls are both rehung, if that's the only way to fill them" {
  file = drawings_file("2027-01-07", four_drawings(), [quarterly(two_walls())])
  expect run(file) == 0
  expect Stdout.out == """
    Hanging plan as of 2027-01-07

    Lines of Light, 2027-03-02 to 2028-02-27
      Position           From        To          Work        Days lit  Lux-hours
      Print Room, North  2027-03-02  2027-05-31  D3 Hands          78     27,300
      Print Room, North  2027-06-01  2027-11-29  D4 Irises        156     54,600
      Print Room, North  2027-11-30  2028-02-27  D3 Hands          78     27,300
      Print Room, South  2027-03-02  2027-05-31  D2 Harbour        78     27,300
      Print Room, South  2027-06-01  2027-11-29  D1 Hare          156     54,600
      Print Room, South  2027-11-30  2028-02-27  D2 Harbour        78     27,300

      Swaps
        2027-06-01  Print Room, North  take down D3, hang D4
        2027-06-01  Print Room, South  take down D2, hang D1
        2027-11-30  Print Room, North  take down D4, hang D3
        2027-11-30  Print Room, South  take down D1, hang D2

      Higher choices passed over
        Print Room, North  2027-03-02  D2 hangs at Print Room, South
        Print Room, North  2027-06-01  D2 needs 180 days of rest
        Print Room, North  2027-06-01  D3 needs 180 days of rest
        Print Room, North  2027-08-31  D2 needs 180 days of rest
        Print Room, North  2027-08-31  D3 needs 180 days of rest
        Print Room, North  2027-11-30  D2 hangs at Print Room, South
        Print Room, South  2027-03-02  D1 would be on show for 273 days, and is allowed 190
        Print Room, South  2027-03-02  D4 needs 180 days of rest
        Print Room, South  2027-11-30  D1 would be on show for 272 days, and is allowed 190
        Print Room, South  2027-11-30  D4 needs 180 days of rest

    Availability for 90 days in Print Room at 50 lux
      Work        On 2027-01-07  Next available  Last booked day  Available after that
      D1 Hare     resting        2028-11-29      2027-11-29       2028-11-29
      D2 Harbour  resting        2028-08-26      2028-02-27       2028-08-26
      D3 Hands    resting        2028-08-26      2028-02-27       2028-08-26
      D4 Irises   resting        2028-05-28      2027-11-29       2028-05-28

    """
}

test "a full plan is found around loans and their travel" {
  works = [
    limited(365, 190, loans_json([("Basel", "2027-01-15", "2027-03-15", 14)])),
    limited(365, 190),
    limited(365, 190, loans_json([("Basel", "2028-09-01", "2028-10-30", 14)])),
    limited(180, 100),
    limited(180, 190),
  ]

  walls = [position_json("North", "D3 D5 D1 D4"), position_json("South", "D5 D1 D4 D2")]
  file = drawings_file("2027-01-07", works, [quarterly(walls)])
  expect run(file) == 0
  expect Stdout.out == """
    Hanging plan as of 2027-01-07

    Lines of Light, 2027-03-02 to 2028-02-27
      Position           From        To          Work        Days lit  Lux-hours
      Print Room, North  2027-03-02  2027-08-30  D3 Hands         156     54,600
      Print Room, North  2027-08-31  2028-02-27  D5 Mill          156     54,600
      Print Room, South  2027-03-02  2027-05-31  D4 Irises         78     27,300
      Print Room, South  2027-06-01  2027-11-29  D2 Harbour       156     54,600
      Print Room, South  2027-11-30  2028-02-27  D4 Irises         78     27,300

      Swaps
        2027-06-01  Print Room, South  take down D4, hang D2
        2027-08-31  Print Room, North  take down D3, hang D5
        2027-11-30  Print Room, South  take down D2, hang D4

      Higher choices passed over
        Print Room, North  2027-08-31  D3 needs 365 days of rest
        Print Room, North  2027-11-30  D3 needs 365 days of rest
        Print Room, South  2027-03-02  D5 needs 180 days of rest
        Print Room, South  2027-03-02  D1 is on loan to Basel, 2027-01-15 to 2027-03-15
        Print Room, South  2027-06-01  D5 needs 180 days of rest
        Print Room, South  2027-06-01  D1 needs 365 days of rest
        Print Room, South  2027-06-01  D4 needs 180 days of rest
        Print Room, South  2027-08-31  D5 hangs at Print Room, North
        Print Room, South  2027-08-31  D1 needs 365 days of rest
        Print Room, South  2027-08-31  D4 needs 180 days of rest
        Print Room, South  2027-11-30  D5 hangs at Print Room, North
        Print Room, South  2027-11-30  D1 needs 365 days of rest

    Availability for 90 days in Print Room at 50 lux
      Work        On 2027-01-07  Next available  Last booked day  Available after that
      D1 Hare     travelling     2028-03-15      2027-03-29       2028-03-15
      D2 Harbour  resting        2028-11-29      2027-11-29       2028-11-29
      D3 Hands    resting        2029-10-31      2028-11-13       2029-10-31
      D4 Irises   resting        2028-08-26      2028-02-27       2028-08-26
      D5 Mill     resting        2028-08-26      2028-02-27       2028-08-26

    """
}

test "a full plan is found when only the light is tight" {
  works: List<(Int, Text)> = [(75_000, ""), (40_000, ""), (40_000, ""), (75_000, ""), (75_000, "")]
  walls = [position_json("North", "D5 D2 D1"), position_json("South", "D3 D2 D1")]
  dates = "2027-03-02 2027-05-04 2027-08-31 2027-11-16 2028-02-27"
  file = drawings_file("2027-01-07", works, [in_periods("Lines of Light", dates, walls)])
  expect run(file) == 0
  expect Stdout.out == """
    Hanging plan as of 2027-01-07

    Lines of Light, 2027-03-02 to 2028-02-27
      Position           From        To          Work        Days lit  Lux-hours
      Print Room, North  2027-03-02  2027-05-03  D5 Mill           54     18,900
      Print Room, North  2027-05-04  2027-08-30  D2 Harbour       102     35,700
      Print Room, North  2027-08-31  2028-02-27  D5 Mill          156     54,600
      Print Room, South  2027-03-02  2027-05-03  D1 Hare           54     18,900
      Print Room, South  2027-05-04  2027-08-30  D3 Hands         102     35,700
      Print Room, South  2027-08-31  2028-02-27  D1 Hare          156     54,600

      Swaps
        2027-05-04  Print Room, North  take down D5, hang D2
        2027-05-04  Print Room, South  take down D1, hang D3
        2027-08-31  Print Room, North  take down D2, hang D5
        2027-08-31  Print Room, South  take down D3, hang D1

      Higher choices passed over
        Print Room, North  2027-05-04  D5 would get 109,200 lux-hours in 2025-02-28 to 2028-02-27, and is allowed 75,000
        Print Room, South  2027-03-02  D3 would get 54,600 lux-hours in 2024-08-30 to 2027-08-29, and is allowed 40,000
        Print Room, South  2027-03-02  D2 would get 54,600 lux-hours in 2024-08-30 to 2027-08-29, and is allowed 40,000
        Print Room, South  2027-08-31  D3 would get 58,800 lux-hours in 2024-11-15 to 2027-11-14, and is allowed 40,000
        Print Room, South  2027-08-31  D2 would get 58,800 lux-hours in 2024-11-15 to 2027-11-14, and is allowed 40,000
        Print Room, South  2027-11-16  D3 would get 67,200 lux-hours in 2025-02-28 to 2028-02-27, and is allowed 40,000
        Print Room, South  2027-11-16  D2 would get 67,200 lux-hours in 2025-02-28 to 2028-02-27, and is allowed 40,000

    Availability for 90 days in Print Room at 50 lux
      Work        On 2027-01-07  Next available  Last booked day  Available after that
      D1 Hare     resting        2030-06-24      2028-02-27       2030-06-24
      D2 Harbour  resting        2030-04-20      2027-08-30       2030-04-20
      D3 Hands    resting        2030-04-20      2027-08-30       2030-04-20
      D4 Irises   resting        2027-01-07
      D5 Mill     resting        2030-06-24      2028-02-27       2030-06-24

    """
}

test "a group of 16 periods gets its full plan, in a file that has more" {
  (one_quarter, two_quarters) = (limited(180, 100), limited(180, 190))
  works = [
    two_quarters,
    two_quarters,
    one_quarter,
    limited(365, 190),
    one_quarter,
    two_quarters,
    one_quarter,
    one_quarter,
    (150_000, ""),
  ]

  walls = [
    position_json("North", "D1 D7 D2"),
    position_json("South", "D3 D6 D7"),
    position_json("Alcove", "D9"),
    position_json("East", "D5 D1 D3"),
    position_json("West", "D8 D4 D7"),
  ]

  file = drawings_file("2027-01-07", works, [quarterly(walls)])
  expect run(file) == 0
  expect Stdout.out == """
    Hanging plan as of 2027-01-07

    Lines of Light, 2027-03-02 to 2028-02-27
      Position            From        To          Work        Days lit  Lux-hours
      Print Room, North   2027-03-02  2027-05-31  D7 Reeds          78     27,300
      Print Room, North   2027-06-01  2027-11-29  D2 Harbour       156     54,600
      Print Room, North   2027-11-30  2028-02-27  D7 Reeds          78     27,300
      Print Room, South   2027-03-02  2027-05-31  D3 Hands          78     27,300
      Print Room, South   2027-06-01  2027-11-29  D6 Owl           156     54,600
      Print Room, South   2027-11-30  2028-02-27  D3 Hands          78     27,300
      Print Room, Alcove  2027-03-02  2028-02-27  D9 Poplars       312    109,200
      Print Room, East    2027-03-02  2027-05-31  D5 Mill           78     27,300
      Print Room, East    2027-06-01  2027-11-29  D1 Hare          156     54,600
      Print Room, East    2027-11-30  2028-02-27  D5 Mill           78     27,300
      Print Room, West    2027-03-02  2027-05-31  D8 Bridge         78     27,300
      Print Room, West    2027-06-01  2027-11-29  D4 Irises        156     54,600
      Print Room, West    2027-11-30  2028-02-27  D8 Bridge         78     27,300

      Swaps
        2027-06-01  Print Room, North  take down D7, hang D2
        2027-06-01  Print Room, South  take down D3, hang D6
        2027-06-01  Print Room, East   take down D5, hang D1
        2027-06-01  Print Room, West   take down D8, hang D4
        2027-11-30  Print Room, North  take down D2, hang D7
        2027-11-30  Print Room, South  take down D6, hang D3
        2027-11-30  Print Room, East   take down D1, hang D5
        2027-11-30  Print Room, West   take down D4, hang D8

      Higher choices passed over
        Print Room, North  2027-03-02  D1 needs 180 days of rest
        Print Room, North  2027-06-01  D1 hangs at Print Room, East
        Print Room, North  2027-06-01  D7 needs 180 days of rest
        Print Room, North  2027-08-31  D1 hangs at Print Room, East
        Print Room, North  2027-08-31  D7 needs 180 days of rest
        Print Room, North  2027-11-30  D1 needs 180 days of rest
        Print Room, South  2027-06-01  D3 needs 180 days of rest
        Print Room, South  2027-08-31  D3 needs 180 days of rest
        Print Room, East   2027-06-01  D5 needs 180 days of rest
        Print Room, East   2027-08-31  D5 needs 180 days of rest
        Print Room, West   2027-06-01  D8 needs 180 days of rest
        Print Room, West   2027-08-31  D8 needs 180 days of rest

    Availability for 90 days in Print Room at 50 lux
      Work        On 2027-01-07  Next available  Last booked day  Available after that
      D1 Hare     resting        2028-05-28      2027-11-29       2028-05-28
      D2 Harbour  resting        2028-05-28      2027-11-29       2028-05-28
      D3 Hands    resting        2028-08-26      2028-02-27       2028-08-26
      D4 Irises   resting        2028-11-29      2027-11-29       2028-11-29
      D5 Mill     resting        2028-08-26      2028-02-27       2028-08-26
      D6 Owl      resting        2028-05-28      2027-11-29       2028-05-28
      D7 Reeds    resting        2028-08-26      2028-02-27       2028-08-26
      D8 Bridge   resting        2028-08-26      2028-02-27       2028-08-26
      D9 Poplars  resting        2028-02-28      2028-02-27       2028-02-28

    """
}

test "walls are filled beside one that can't be" {
  window = `{"name": "Window", "gallery": "Print Room", "lux": 500, "choices": ["D1"]}`
  file = drawings_file("2027-01-07", four_drawings(), [quarterly([window] + two_walls())])
  expect run(file) == 1
  expect Stdout.out == """
    Hanging plan as of 2027-01-07

    Lines of Light, 2027-03-02 to 2028-02-27
      Position            From        To          Work        Days lit  Lux-hours
      Print Room, Window  2027-03-02  2028-02-27  EMPTY
      Print Room, North   2027-03-02  2027-05-31  D3 Hands          78     27,300
      Print Room, North   2027-06-01  2027-11-29  D4 Irises        156     54,600
      Print Room, North   2027-11-30  2028-02-27  D3 Hands          78     27,300
      Print Room, South   2027-03-02  2027-05-31  D2 Harbour        78     27,300
      Print Room, South   2027-06-01  2027-11-29  D1 Hare          156     54,600
      Print Room, South   2027-11-30  2028-02-27  D2 Harbour        78     27,300

      Swaps
        2027-06-01  Print Room, North  take down D3, hang D4
        2027-06-01  Print Room, South  take down D2, hang D1
        2027-11-30  Print Room, North  take down D4, hang D3
        2027-11-30  Print Room, South  take down D1, hang D2

      Higher choices passed over
        Print Room, Window  2027-03-02  D1 would get 327,600 lux-hours in 2024-11-29 to 2027-11-28, and is allowed 150,000
        Print Room, Window  2027-06-01  D1 hangs at Print Room, South
        Print Room, Window  2027-08-31  D1 hangs at Print Room, South
        Print Room, Window  2027-11-30  D1 would get 327,600 lux-hours in 2025-02-28 to 2028-02-27, and is allowed 150,000
        Print Room, North   2027-03-02  D2 hangs at Print Room, South
        Print Room, North   2027-06-01  D2 needs 180 days of rest
        Print Room, North   2027-06-01  D3 needs 180 days of rest
        Print Room, North   2027-08-31  D2 needs 180 days of rest
        Print Room, North   2027-08-31  D3 needs 180 days of rest
        Print Room, North   2027-11-30  D2 hangs at Print Room, South
        Print Room, South   2027-03-02  D1 would be on show for 273 days, and is allowed 190
        Print Room, South   2027-03-02  D4 needs 180 days of rest
        Print Room, South   2027-11-30  D1 would be on show for 272 days, and is allowed 190
        Print Room, South   2027-11-30  D4 needs 180 days of rest

    Availability for 90 days in Print Room at 50 lux
      Work        On 2027-01-07  Next available  Last booked day  Available after that
      D1 Hare     resting        2028-11-29      2027-11-29       2028-11-29
      D2 Harbour  resting        2028-08-26      2028-02-27       2028-08-26
      D3 Hands    resting        2028-08-26      2028-02-27       2028-08-26
      D4 Irises   resting        2028-05-28      2027-11-29       2028-05-28

    """
}

test "a full plan is found across back-to-back exhibitions" {
  file = drawings_file("2027-01-07", four_drawings(), [
    in_periods("Lines of Light", "2027-03-02 2027-06-01 2027-08-30", two_walls()),
    in_periods("Winter Lines", "2027-08-31 2027-11-30 2028-02-27", two_walls()),
  ])

  expect run(file) == 0
  expect Stdout.out == """
    Hanging plan as of 2027-01-07

    Lines of Light, 2027-03-02 to 2027-08-30
      Position           From        To          Work        Days lit  Lux-hours
      Print Room, North  2027-03-02  2027-05-31  D3 Hands          78     27,300
      Print Room, North  2027-06-01  2027-08-30  D4 Irises         78     27,300
      Print Room, South  2027-03-02  2027-05-31  D2 Harbour        78     27,300
      Print Room, South  2027-06-01  2027-08-30  D1 Hare           78     27,300

      Swaps
        2027-06-01  Print Room, North  take down D3, hang D4
        2027-06-01  Print Room, South  take down D2, hang D1

      Higher choices passed over
        Print Room, North  2027-03-02  D2 hangs at Print Room, South
        Print Room, North  2027-06-01  D2 needs 180 days of rest
        Print Room, North  2027-06-01  D3 needs 180 days of rest
        Print Room, South  2027-03-02  D1 would be on show for 273 days, and is allowed 190
        Print Room, South  2027-03-02  D4 needs 180 days of rest

    Winter Lines, 2027-08-31 to 2028-02-27
      Position           From        To          Work        Days lit  Lux-hours
      Print Room, North  2027-08-31  2027-11-29  D4 Irises         78     27,300
      Print Room, North  2027-11-30  2028-02-27  D3 Hands          78     27,300
      Print Room, South  2027-08-31  2027-11-29  D1 Hare           78     27,300
      Print Room, South  2027-11-30  2028-02-27  D2 Harbour        78     27,300

      Swaps
        2027-11-30  Print Room, North  take down D4, hang D3
        2027-11-30  Print Room, South  take down D1, hang D2

      Higher choices passed over
        Print Room, North  2027-08-31  D2 needs 180 days of rest
        Print Room, North  2027-08-31  D3 needs 180 days of rest
        Print Room, North  2027-11-30  D2 hangs at Print Room, South
        Print Room, South  2027-11-30  D1 would be on show for 272 days, and is allowed 190
        Print Room, South  2027-11-30  D4 needs 180 days of rest

    Availability for 90 days in Print Room at 50 lux
      Work        On 2027-01-07  Next available  Last booked day  Available after that
      D1 Hare     resting        2028-11-29      2027-11-29       2028-11-29
      D2 Harbour  resting        2028-08-26      2028-02-27       2028-08-26
      D3 Hands    resting        2028-08-26      2028-02-27       2028-08-26
      D4 Irises   resting        2028-05-28      2027-11-29       2028-05-28

    """
}

test "fifteen works that can each hang once leave the last of sixteen periods empty" {
  opens = date("2027-03-02").day_number()
  starts = List.filled_by(16, nth => "{Date.from_day_number(opens + 28 * nth)}")
  north = position_json("North", List.filled_by(15, at => "D{at + 1}").join(" "))
  show = in_periods("Lines of Light", starts.join(" ") + " 2028-05-22", [north])
  var passed_over = ""
  for nth in 1..16 {
    row = "    Print Room, North  {starts[nth]}"
    for earlier in 1..nth {
      passed_over.add("{row}  D{earlier} needs 730 days of rest\n")
    }

    passed_over.add("{row}  D{nth} would be on show for 56 days, and is allowed 42\n")
  }

  expect run(drawings_file("2027-01-07", List.filled(15, limited(730, 42)), [show])) == 1
  expect Stdout.out == """
    Hanging plan as of 2027-01-07

    Lines of Light, 2027-03-02 to 2028-05-22
      Position           From        To          Work         Days lit  Lux-hours
      Print Room, North  2027-03-02  2027-03-29  D1 Hare            24      8,400
      Print Room, North  2027-03-30  2027-04-26  D2 Harbour         24      8,400
      Print Room, North  2027-04-27  2027-05-24  D3 Hands           24      8,400
      Print Room, North  2027-05-25  2027-06-21  D4 Irises          24      8,400
      Print Room, North  2027-06-22  2027-07-19  D5 Mill            24      8,400
      Print Room, North  2027-07-20  2027-08-16  D6 Owl             24      8,400
      Print Room, North  2027-08-17  2027-09-13  D7 Reeds           24      8,400
      Print Room, North  2027-09-14  2027-10-11  D8 Bridge          24      8,400
      Print Room, North  2027-10-12  2027-11-08  D9 Poplars         24      8,400
      Print Room, North  2027-11-09  2027-12-06  D10 Shell          24      8,400
      Print Room, North  2027-12-07  2028-01-03  D11 Quarry         24      8,400
      Print Room, North  2028-01-04  2028-01-31  D12 Ferry          24      8,400
      Print Room, North  2028-02-01  2028-02-28  D13 Thistle        24      8,400
      Print Room, North  2028-02-29  2028-03-27  D14 Orchard        24      8,400
      Print Room, North  2028-03-28  2028-04-24  D15 Heron          24      8,400
      Print Room, North  2028-04-25  2028-05-22  EMPTY

      Swaps
        2027-03-30  Print Room, North  take down D1, hang D2
        2027-04-27  Print Room, North  take down D2, hang D3
        2027-05-25  Print Room, North  take down D3, hang D4
        2027-06-22  Print Room, North  take down D4, hang D5
        2027-07-20  Print Room, North  take down D5, hang D6
        2027-08-17  Print Room, North  take down D6, hang D7
        2027-09-14  Print Room, North  take down D7, hang D8
        2027-10-12  Print Room, North  take down D8, hang D9
        2027-11-09  Print Room, North  take down D9, hang D10
        2027-12-07  Print Room, North  take down D10, hang D11
        2028-01-04  Print Room, North  take down D11, hang D12
        2028-02-01  Print Room, North  take down D12, hang D13
        2028-02-29  Print Room, North  take down D13, hang D14
        2028-03-28  Print Room, North  take down D14, hang D15
        2028-04-25  Print Room, North  take down D15

      Higher choices passed over
    {passed_over}
    Availability for 90 days in Print Room at 50 lux
      Work         On 2027-01-07  Next available        Last booked day  Available after that
      D1 Hare      resting        2029-03-29 (42 days)  2027-03-29       2029-03-29 (42 days)
      D2 Harbour   resting        2029-04-26 (42 days)  2027-04-26       2029-04-26 (42 days)
      D3 Hands     resting        2029-05-24 (42 days)  2027-05-24       2029-05-24 (42 days)
      D4 Irises    resting        2029-06-21 (42 days)  2027-06-21       2029-06-21 (42 days)
      D5 Mill      resting        2029-07-19 (42 days)  2027-07-19       2029-07-19 (42 days)
      D6 Owl       resting        2029-08-16 (42 days)  2027-08-16       2029-08-16 (42 days)
      D7 Reeds     resting        2029-09-13 (42 days)  2027-09-13       2029-09-13 (42 days)
      D8 Bridge    resting        2029-10-11 (42 days)  2027-10-11       2029-10-11 (42 days)
      D9 Poplars   resting        2029-11-08 (42 days)  2027-11-08       2029-11-08 (42 days)
      D10 Shell    resting        2029-12-06 (42 days)  2027-12-06       2029-12-06 (42 days)
      D11 Quarry   resting        2030-01-03 (42 days)  2028-01-03       2030-01-03 (42 days)
      D12 Ferry    resting        2030-01-31 (42 days)  2028-01-31       2030-01-31 (42 days)
      D13 Thistle  resting        2030-02-28 (42 days)  2028-02-28       2030-02-28 (42 days)
      D14 Orchard  resting        2030-03-28 (42 days)  2028-03-27       2030-03-28 (42 days)
      D15 Heron    resting        2030-04-25 (42 days)  2028-04-24       2030-04-25 (42 days)

    """
}

test "a work that went up without its rest may stay up" {
  january = `"history": [{"gallery": "Print Room", "from": "2027-01-05", "to": "2027-01-31"}]`
  works: List<(Int, Text)> = [(150_000, `"rest_days": 90, ` + january), (150_000, "")]
  north = position_json("North", "D1 D2", "D1")
  show = in_periods("Lines of Light", "2027-03-02 2027-06-01 2027-08-30", [north])
  file = drawings_file("2027-04-01", works, [show])
  expect run(file) == 0
  expect Stdout.out == """
    Hanging plan as of 2027-04-01

    Lines of Light, 2027-03-02 to 2027-08-30
      Periods that began before 2027-04-01 aren't planned.
      Position           From        To          Work     Days lit  Lux-hours
      Print Room, North  2027-06-01  2027-08-30  D1 Hare        78     27,300

    Availability for 90 days in Print Room at 50 lux
      Work        On 2027-04-01             Next available  Last booked day  Available after that
      D1 Hare     on display in Print Room  2027-11-29      2027-08-30       2027-11-29
      D2 Harbour  resting                   2027-04-01

    Warning: handling limits broken if left up
      D1 needs 90 days of rest

    """
}

fn announcing(first: Str, id: Str) -> Text { "\"announced\": \{\"{first}\": \"{id}\"}" }

test "a work's light is kept for the date that was announced" {
  expect run(print_room("2027-01-07", announcing("2027-08-31", "D1"))) == 0
  expect Stdout.out == """
    Hanging plan as of 2027-01-07

    Lines of Light, 2027-03-02 to 2027-11-28
      Position            From        To          Work                Days lit  Lux-hours
      Print Room, North   2027-03-02  2027-08-30  D3 Study of Hands        156     57,675
      Print Room, North   2027-08-31  2027-11-28  D1 Hare                   78     28,925
      Print Room, Alcove  2027-03-02  2027-08-30  D2 Harbour at Dusk       156     40,385
      Print Room, Alcove  2027-08-31  2027-11-28  D4 Irises                 78     20,254

      Swaps
        2027-08-31  Print Room, North   take down D3, hang D1
        2027-08-31  Print Room, Alcove  take down D2, hang D4

      Higher choices passed over
        Print Room, North   2027-03-02  D1 would get 96,675 lux-hours in 2022-11-29 to 2027-11-28, and is allowed 75,000
        Print Room, North   2027-06-01  D1 would get 96,850 lux-hours in 2022-11-29 to 2027-11-28, and is allowed 75,000
        Print Room, Alcove  2027-08-31  D2 is on loan to Basel, 2027-10-01 to 2028-01-31

    Availability for 90 days in Print Room at 50 lux
      Work                On 2027-01-07  Next available  Last booked day  Available after that
      D1 Hare             resting        2028-08-10      2027-11-28       2028-08-10
      D2 Harbour at Dusk  resting        2028-02-01      2028-01-31       2028-02-01
      D3 Study of Hands   resting        2027-08-31      2027-08-30       2027-08-31
      D4 Irises           resting        2027-01-07      2027-11-28       2027-11-29

    """
}

test "an announced period has no lines for the choices that it passes over" {
  file = print_room("2027-01-07", `"announced": {}`, announcing("2027-06-01", "D4"))
  expect run(file.replace(`["D1", "D3"]`, `["D3"]`)) == 0
  expect Stdout.out == """
    Hanging plan as of 2027-01-07

    Lines of Light, 2027-03-02 to 2027-11-28
      Position            From        To          Work                Days lit  Lux-hours
      Print Room, North   2027-03-02  2027-11-28  D3 Study of Hands        234     86,600
      Print Room, Alcove  2027-03-02  2027-05-31  D2 Harbour at Dusk        78     20,131
      Print Room, Alcove  2027-06-01  2027-11-28  D4 Irises                156     40,508

      Swaps
        2027-06-01  Print Room, Alcove  take down D2, hang D4

      Higher choices passed over
        Print Room, Alcove  2027-08-31  D2 is on loan to Basel, 2027-10-01 to 2028-01-31

    Availability for 90 days in Print Room at 50 lux
      Work                On 2027-01-07  Next available  Last booked day  Available after that
      D1 Hare             resting        2027-01-07
      D2 Harbour at Dusk  resting        2027-06-01      2028-01-31       2028-02-01
      D3 Study of Hands   resting        2030-01-21      2027-11-28       2030-01-21
      D4 Irises           resting        2032-04-12      2027-11-28       2032-04-12

    """
}

test "an announced work doesn't go to a position that ranks it higher" {
  file = print_room("2027-01-07", alcove: announcing("2027-03-02", "D1"))
  expect run(file.replace(`"D4"]`, `"D4", "D1"]`)) == 0
  expect Stdout.out == """
    Hanging plan as of 2027-01-07

    Lines of Light, 2027-03-02 to 2027-11-28
      Position            From        To          Work                Days lit  Lux-hours
      Print Room, North   2027-03-02  2027-11-28  D3 Study of Hands        234     86,600
      Print Room, Alcove  2027-03-02  2027-05-31  D1 Hare                   78     20,131
      Print Room, Alcove  2027-06-01  2027-08-30  D2 Harbour at Dusk        78     20,254
      Print Room, Alcove  2027-08-31  2027-11-28  D4 Irises                 78     20,254

      Swaps
        2027-06-01  Print Room, Alcove  take down D1, hang D2
        2027-08-31  Print Room, Alcove  take down D2, hang D4

      Higher choices passed over
        Print Room, North   2027-03-02  D1 hangs at Print Room, Alcove
        Print Room, North   2027-06-01  D1 would get 88,056 lux-hours in 2022-08-30 to 2027-08-29, and is allowed 75,000
        Print Room, North   2027-08-31  D1 would get 88,056 lux-hours in 2022-11-29 to 2027-11-28, and is allowed 75,000
        Print Room, Alcove  2027-08-31  D2 is on loan to Basel, 2027-10-01 to 2028-01-31

    Availability for 90 days in Print Room at 50 lux
      Work                On 2027-01-07  Next available  Last booked day  Available after that
      D1 Hare             resting        2028-07-14      2027-05-31       2028-07-14
      D2 Harbour at Dusk  resting        2027-01-07      2028-01-31       2028-02-01
      D3 Study of Hands   resting        2030-01-21      2027-11-28       2030-01-21
      D4 Irises           resting        2027-01-07      2027-11-28       2027-11-29

    """
}

test "an announced work stays put, though another wall is left empty" {
  file = print_room("2027-01-07", alcove: announcing("2027-06-01", "D3"))
  expect run(file.replace(`["D1", "D3"]`, `["D3"]`).replace(`"D4"]`, `"D4", "D3"]`)) == 1
  expect Stdout.out == """
    Hanging plan as of 2027-01-07

    Lines of Light, 2027-03-02 to 2027-11-28
      Position            From        To          Work                Days lit  Lux-hours
      Print Room, North   2027-03-02  2027-05-31  D3 Study of Hands         78     28,750
      Print Room, North   2027-06-01  2027-08-30  EMPTY
      Print Room, North   2027-08-31  2027-11-28  D3 Study of Hands         78     28,925
      Print Room, Alcove  2027-03-02  2027-05-31  D2 Harbour at Dusk        78     20,131
      Print Room, Alcove  2027-06-01  2027-08-30  D3 Study of Hands         78     20,254
      Print Room, Alcove  2027-08-31  2027-11-28  D4 Irises                 78     20,254

      Swaps
        2027-06-01  Print Room, North   take down D3
        2027-06-01  Print Room, Alcove  take down D2, hang D3
        2027-08-31  Print Room, North   hang D3
        2027-08-31  Print Room, Alcove  take down D3, hang D4

      Higher choices passed over
        Print Room, North   2027-06-01  D3 hangs at Print Room, Alcove
        Print Room, Alcove  2027-08-31  D2 is on loan to Basel, 2027-10-01 to 2028-01-31

    Availability for 90 days in Print Room at 50 lux
      Work                On 2027-01-07  Next available  Last booked day  Available after that
      D1 Hare             resting        2027-01-07
      D2 Harbour at Dusk  resting        2027-06-01      2028-01-31       2028-02-01
      D3 Study of Hands   resting        2029-12-23      2027-11-28       2029-12-23
      D4 Irises           resting        2027-01-07      2027-11-28       2027-11-29

    """
}

test "an announcement changes nothing once its period has begun" {
  north = `"announced": {"2027-03-02": "D1", "2027-08-31": "D1"}, "hung": {"2027-03-02": "D3"}`
  alcove = `"hung": {"2027-03-02": "D2"}, "announced": {"2027-06-01": "D4"}`
  expect run(print_room("2027-06-01", north, alcove)) == 0
  expect Stdout.out == """
    Hanging plan as of 2027-06-01

    Lines of Light, 2027-03-02 to 2027-11-28
      Periods that began before 2027-06-01 aren't planned.
      Position            From        To          Work               Days lit  Lux-hours
      Print Room, North   2027-06-01  2027-08-30  D3 Study of Hands        78     28,925
      Print Room, North   2027-08-31  2027-11-28  D1 Hare                  78     28,925
      Print Room, Alcove  2027-06-01  2027-11-28  D4 Irises               156     40,508

      Swaps
        2027-06-01  Print Room, Alcove  take down D2, hang D4
        2027-08-31  Print Room, North   take down D3, hang D1

      Higher choices passed over
        Print Room, North   2027-06-01  D1 would get 96,850 lux-hours in 2022-11-29 to 2027-11-28, and is allowed 75,000
        Print Room, Alcove  2027-08-31  D2 is on loan to Basel, 2027-10-01 to 2028-01-31

    Availability for 90 days in Print Room at 50 lux
      Work                On 2027-06-01       Next available  Last booked day  Available after that
      D1 Hare             resting             2028-08-10      2027-11-28       2028-08-10
      D2 Harbour at Dusk  resting             2027-06-01      2028-01-31       2028-02-01
      D3 Study of Hands   hanging as planned  2027-08-31      2027-08-30       2027-08-31
      D4 Irises           hanging as planned  2032-04-12      2027-11-28       2032-04-12

    """
}

// README.md's example with this field at North, before it opens or after it has closed.
fn before_or_after(field: Str) -> Text {
  empty = `"hung": {"2027-03-02": null, "2027-06-01": null, "2027-08-31": null}`
  each(print_room("2027-01-07", field), print_room("2028-01-07", "{field}, {empty}", empty))
}

test "an announcement's key has to be the first day of a period" {
  key = each("2027-07-01", "2027-03-01", "2027-11-29", "2027-02-30", "2027-8-31", "31 August")
  expect run(before_or_after(announcing(key, "D1"))) == 2 and Stdout.out == ""
  expect Log.lines == [
    "light-budget: Lines of Light: Print Room, North has {key} in announced, "
      + "which isn't the first day of a period",
  ]
}

test "an announced work has to be one of the position's choices" {
  id = each("D4", "D9", "d1", "")
  expect run(before_or_after(announcing("2027-06-01", id))) == 2 and Stdout.out == ""
  expect Log.lines == [
    "light-budget: Lines of Light: Print Room, North has {id} announced for 2027-06-01, "
      + "but that isn't one of its choices",
  ]
}

test "a repeated key in announced is refused, and so is a value that isn't text" {
  (value, problem) = each(
    (`"D1", "2027-06-01": "D1"`, "appears twice"),
    ("null", "is null"),
    (each("1", `["D1"]`), "must be a string"),
  )

  expect run(before_or_after("\"announced\": \{\"2027-06-01\": {value}}")) == 2
  expect Stdout.out == ""
  expect Log.lines
    == ["light-budget: \"exhibitions[0].positions[0].announced.*, line 20\": {problem}"]
}

test "there's no plan if the announcements would overexpose a work" {
  north = `"announced": {"2027-08-31": "D1", "2027-03-02": "D1"}`
  expect run(print_room("2027-01-07", north)) == 2 and Stdout.out == ""
  expect Log.lines == [
    "light-budget: Lines of Light: Print Room, North has D1 announced for 2027-08-31, "
      + "but D1 would get 96,675 lux-hours in 2022-11-29 to 2027-11-28, and is allowed 75,000",
  ]
}

// README.md's example on its first changeover day, with these fields at North.
fn after_spring(north: Str) -> Text {
  print_room("2027-06-01", north, `"hung": {"2027-03-02": "D2"}`)
}

test "dimming a wall doesn't dim the light that's recorded for its past" {
  north = `"lux": 30, "hung": {"2027-03-02": "D1"}, "hung_light": {"2027-03-02": {"lux": 50}}`
  expect run(after_spring(north)) == 0
  expect Stdout.out == """
    Hanging plan as of 2027-06-01

    Lines of Light, 2027-03-02 to 2027-11-28
      Periods that began before 2027-06-01 aren't planned.
      Position            From        To          Work                Days lit  Lux-hours
      Print Room, North   2027-06-01  2027-11-28  D3 Study of Hands        156     34,710
      Print Room, Alcove  2027-06-01  2027-08-30  D2 Harbour at Dusk        78     20,254
      Print Room, Alcove  2027-08-31  2027-11-28  D4 Irises                 78     20,254

      Swaps
        2027-06-01  Print Room, North   take down D1, hang D3
        2027-08-31  Print Room, Alcove  take down D2, hang D4

      Higher choices passed over
        Print Room, North   2027-06-01  D1 would get 85,105 lux-hours in 2022-08-30 to 2027-08-29, and is allowed 75,000
        Print Room, North   2027-08-31  D1 would get 85,105 lux-hours in 2022-11-29 to 2027-11-28, and is allowed 75,000
        Print Room, Alcove  2027-08-31  D2 is on loan to Basel, 2027-10-01 to 2028-01-31

    Availability for 90 days in Print Room at 50 lux
      Work                On 2027-06-01       Next available  Last booked day  Available after that
      D1 Hare             resting             2028-08-10
      D2 Harbour at Dusk  hanging as planned  2028-02-01      2028-01-31       2028-02-01
      D3 Study of Hands   hanging as planned  2027-11-29      2027-11-28       2027-11-29
      D4 Irises           resting             2027-06-01      2027-11-28       2027-11-29

    """
}

test "an entry counts at another gallery's hours and exceptions, and its stay carries on" {
  hours = ["monday", "tuesday", "wednesday", "thursday", "friday", "saturday", "sunday"].map(
    day => "\"{day}\": \"09:00-19:00\""
  )
  old_hours = """
    \{"name": "Old hours", "lux": 10, "hours": \{{hours.join(", ")}},
     "exceptions": \{"2027-04-01": "closed"}}
    """

  north = `"hung": {"2027-03-02": "D3"}, `
    + `"hung_light": {"2027-03-02": {"lux": 50, "hours_of": "Old hours"}}`
  file = after_spring(north)
    .replace(`{"name": "Basel"`, "{old_hours}, \{\"name\": \"Basel\"")
    .replace(`"window_months": 36`, `"window_months": 36, "rest_days": 180`)
    .replace(`["D1", "D3"]`, `["D3", "D1"]`)

  expect run(file) == 0
  expect Stdout.out == """
    Hanging plan as of 2027-06-01

    Lines of Light, 2027-03-02 to 2027-11-28
      Periods that began before 2027-06-01 aren't planned.
      Position            From        To          Work                Days lit  Lux-hours
      Print Room, North   2027-06-01  2027-08-30  D3 Study of Hands         78     28,925
      Print Room, North   2027-08-31  2027-11-28  D1 Hare                   78     28,925
      Print Room, Alcove  2027-06-01  2027-08-30  D2 Harbour at Dusk        78     20,254
      Print Room, Alcove  2027-08-31  2027-11-28  D4 Irises                 78     20,254

      Swaps
        2027-08-31  Print Room, North   take down D3, hang D1
        2027-08-31  Print Room, Alcove  take down D2, hang D4

      Higher choices passed over
        Print Room, North   2027-08-31  D3 would get 102,850 lux-hours in 2024-11-29 to 2027-11-28, and is allowed 100,000
        Print Room, Alcove  2027-08-31  D2 is on loan to Basel, 2027-10-01 to 2028-01-31

    Availability for 90 days in Print Room at 50 lux
      Work                On 2027-06-01       Next available  Last booked day  Available after that
      D1 Hare             resting             2028-08-10      2027-11-28       2028-08-10
      D2 Harbour at Dusk  hanging as planned  2028-02-01      2028-01-31       2028-02-01
      D3 Study of Hands   hanging as planned  2029-12-10      2027-08-30       2029-12-10
      D4 Irises           resting             2027-06-01      2027-11-28       2027-11-29

    """
}

test "a loan to a gallery with no hours is refused, and isn't counted as dark" {
  file = print_room("2027-01-07")
    .replace(
      `{"thursday": "10:00-18:00", "friday": "10:00-18:00", "saturday": "10:00-18:00"}`,
      `{}`,
    )
    .replace("150000", "50000")

  expect run(file) == 2 and Stdout.out == ""
  expect Log.lines == [
    "light-budget: Basel: its weekly hours never open. For a dark store, give it hours and a lux of 0",
  ]
}

test "extending an exhibition warns of a work that would be up too long" {
  north = `"hung": {"2027-03-02": "D1", "2027-06-01": "D3", "2027-08-31": "D3"}`
  alcove = `"hung": {"2027-03-02": "D2", "2027-06-01": "D2", "2027-08-31": "D4"}`
  file = print_room("2027-11-01", north, alcove)
    .replace("2027-11-28", "2028-02-27")
    .replace(`"Irises",`, `"Irises", "longest_days": 92,`)

  expect run(file) == 0
  expect Stdout.out == """
    Hanging plan as of 2027-11-01

    Lines of Light, 2027-03-02 to 2028-02-27
      Periods that began before 2027-11-01 aren't planned.

    Availability for 90 days in Print Room at 50 lux
      Work                On 2027-11-01             Next available  Last booked day  Available after that
      D1 Hare             resting                   2028-08-10
      D2 Harbour at Dusk  on loan to Basel          2028-02-01      2028-01-31       2028-02-01
      D3 Study of Hands   on display in Print Room  2030-04-21      2028-02-27       2030-04-21
      D4 Irises           on display in Print Room  2032-07-12      2028-02-27       2032-07-12

    Warning: handling limits broken if left up
      D4 would be on show for 181 days, and is allowed 92

    """
}

test "each work that's up gets one warning, and travel comes before rest" {
  july = loans_json([("Basel", "2027-07-01", "2027-07-14", 0)])
  file = print_room("2027-04-01", `"hung": {"2027-03-02": "D1"}`, `"hung": {"2027-03-02": "D2"}`)
    .replace(`"Hare",`, "\"Hare\", \"rest_days\": 90, {july},")
    .replace(`at Dusk",`, `at Dusk", "rest_days": 30,`)
    .replace(`"2027-10-01",`, `"2027-06-05", "travel_days": 14,`)

  expect run(file) == 0
  expect Stdout.out == """
    Hanging plan as of 2027-04-01

    Lines of Light, 2027-03-02 to 2027-11-28
      Periods that began before 2027-04-01 aren't planned.
      Position            From        To          Work               Days lit  Lux-hours
      Print Room, North   2027-06-01  2027-11-28  D3 Study of Hands       156     57,850
      Print Room, Alcove  2027-06-01  2027-11-28  D4 Irises               156     40,508

      Swaps
        2027-06-01  Print Room, North   take down D1, hang D3
        2027-06-01  Print Room, Alcove  take down D2, hang D4

      Higher choices passed over
        Print Room, North   2027-06-01  D1 is on loan to Basel, 2027-07-01 to 2027-07-14
        Print Room, North   2027-08-31  D1 would get 98,595 lux-hours in 2022-11-29 to 2027-11-28, and is allowed 75,000
        Print Room, Alcove  2027-06-01  D2 is on loan to Basel, 2027-06-05 to 2028-01-31
        Print Room, Alcove  2027-08-31  D2 is on loan to Basel, 2027-06-05 to 2028-01-31

    Availability for 90 days in Print Room at 50 lux
      Work                On 2027-04-01             Next available  Last booked day  Available after that
      D1 Hare             on display in Print Room  2028-08-16      2027-07-14       2028-08-16
      D2 Harbour at Dusk  on display in Print Room  2028-03-02      2028-02-14       2028-03-02
      D3 Study of Hands   resting                   2027-11-29      2027-11-28       2027-11-29
      D4 Irises           resting                   2032-04-12      2027-11-28       2032-04-12

    Warning: handling limits broken if left up
      D1 needs 90 days of rest
      D2 travels for its loan to Basel

    """
}

test "a work that went up too soon is warned of until its rest has passed" {
  (as_of, is_warned) = each(("2027-05-01", true), ("2027-05-02", false))
  january = `"history": [{"gallery": "Print Room", "from": "2027-01-05", "to": "2027-01-31"}]`
  works: List<(Int, Text)> = [(150_000, "\"rest_days\": 90, {january}"), (150_000, "")]
  show = in_periods("Lines of Light", "2027-03-02 2027-06-01 2027-08-30", [
    position_json("North", "D1 D2", "D1"),
  ])

  expect run(drawings_file(as_of, works, [show])) == 0
  expect Stdout.out.contains("2027-06-01  2027-08-30  D1 Hare")
  warning = "\n\nWarning: handling limits broken if left up\n  D1 needs 90 days of rest\n"
  expect Stdout.out.ends_with(warning) == is_warned and Stdout.out.contains("Warning") == is_warned
}

// README.md's example with Hare spent, and Print Room closed for the second period.
fn closed_all_summer() -> Text {
  summer = span("2027-06-01", "2027-08-30")
  var closed = ""
  for day in summer.first..=summer.last {
    closed.add("\"{Date.from_day_number(day)}\": \"closed\", ")
  }

  print_room("2027-01-07")
    .replace("75000", "40000")
    .replace(`"exceptions": {`, "\"exceptions\": \{{closed}")
}

test "a work isn't hung just for a closure" {
  expect run(closed_all_summer()) == 0
  expect Stdout.out == """
    Hanging plan as of 2027-01-07

    Lines of Light, 2027-03-02 to 2027-11-28
      Position            From        To          Work                Days lit  Lux-hours
      Print Room, North   2027-03-02  2027-11-28  D3 Study of Hands        156     57,675
      Print Room, Alcove  2027-03-02  2027-08-30  D2 Harbour at Dusk        78     20,131
      Print Room, Alcove  2027-08-31  2027-11-28  D4 Irises                 78     20,254

      Swaps
        2027-08-31  Print Room, Alcove  take down D2, hang D4

      Higher choices passed over
        Print Room, North   2027-03-02  D1 would get 67,750 lux-hours in 2022-06-01 to 2027-05-31, and is allowed 40,000
        Print Room, North   2027-08-31  D1 would get 67,925 lux-hours in 2022-11-29 to 2027-11-28, and is allowed 40,000
        Print Room, Alcove  2027-08-31  D2 is on loan to Basel, 2027-10-01 to 2028-01-31

    Availability for 90 days in Print Room at 50 lux
      Work                On 2027-01-07  Next available  Last booked day  Available after that
      D1 Hare             resting        2028-08-30
      D2 Harbour at Dusk  resting        2028-02-01      2028-01-31       2028-02-01
      D3 Study of Hands   resting        2027-11-29      2027-11-28       2027-11-29
      D4 Irises           resting        2027-01-07      2027-11-28       2027-11-29

    """
}

test "the next work goes up for a closure, if the last can't stay" {
  loan = loans_json([("Basel", "2027-07-01", "2027-09-30", 0)])
  file = closed_all_summer().replace(`"Study of Hands",`, "\"Study of Hands\", {loan},")
  (start, _) = file.cut_text(`"exhibitions"`)
  expect run("{start}\"exhibitions\": [{lines_of_light([position_json("North", "D1 D3 D4")])}]}")
    == 0
  expect Stdout.out == """
    Hanging plan as of 2027-01-07

    Lines of Light, 2027-03-02 to 2027-11-28
      Position           From        To          Work               Days lit  Lux-hours
      Print Room, North  2027-03-02  2027-05-31  D3 Study of Hands        78     28,750
      Print Room, North  2027-06-01  2027-11-28  D4 Irises                78     28,925

      Swaps
        2027-06-01  Print Room, North  take down D3, hang D4

      Higher choices passed over
        Print Room, North  2027-03-02  D1 would get 67,750 lux-hours in 2022-06-01 to 2027-05-31, and is allowed 40,000
        Print Room, North  2027-08-31  D1 would get 67,925 lux-hours in 2022-11-29 to 2027-11-28, and is allowed 40,000
        Print Room, North  2027-08-31  D3 is on loan to Basel, 2027-07-01 to 2027-09-30

    Availability for 90 days in Print Room at 50 lux
      Work                On 2027-01-07  Next available  Last booked day  Available after that
      D1 Hare             resting        2028-08-30
      D2 Harbour at Dusk  resting        2027-01-07      2028-01-31       2028-02-01
      D3 Study of Hands   resting        2027-10-01      2027-09-30       2027-10-01
      D4 Irises           resting        2027-01-07      2027-11-28       2027-11-29

    """
}

test "a mistake in the file gives a message and no plan" {
  expect run(winter("A Z")) == 2 and Stdout.out == ""
  expect Log.lines == ["light-budget: Hall, North: there's no work with the id Z"]
}

test "dates beyond the calendar are a mistake in the file" {
  expect run(winter("A").replace("2027", each("0000", "0001", "9999"))) == 2
  expect Log.lines == ["light-budget: the dates and windows must stay within the years 1 to 9999"]
}

test "a wrong answer from Python gives no plan" {
  Almanac.window_ends.answer_next([])
  expect run(winter("A B")) == 3 and Stdout.out == ""
}

test "too little light from Python gives no plan" {
  Almanac.open_minutes.answer_next(List.filled(31, 119))
  expect run(winter("A B")) == 3 and Stdout.out == ""
}
