// Tests of the whole command: a plain plan, and the ways to get none. Each other feature has a file
// in command/.
import ./almanac { Almanac }
import ./samples {
  GalleryJson, MuseumJson, every_day, example, exhibition_json, hall, open_on, position_json,
  print_room, study, winter, winter_show, work_json,
}

with main

pub fn run(file: MuseumJson, options: [Str] = []) -> u8 { run_text(file.text(), options) }

fn run_text(file: Str, options: [Str] = []) -> u8 {
  Fs.files["museum.json"] = copy file.bytes
  Env.arguments = ["museum.json"]
  for option in options { Env.arguments.push(option) }
  main()
}

test "a substitute takes over at a changeover" {
  expect run(winter("A B")) == 0
  expect Stdout.out == """
    Hanging plan as of 2027-01-01

    Winter, 2027-01-01 to 2027-03-31
      Position     From        To          Work       Days lit  Lux-hours
      Hall, North  2027-01-01  2027-02-28  A Study A        59      5,900
      Hall, North  2027-03-01  2027-03-31  B Study B        31      3,100

      Swaps
        2027-03-01  Hall, North  take down A, hang B

      Higher choices passed over
        Hall, North  2027-03-01  A would get 9,000 lux-hours in 2026-04-01 to 2027-03-31, and is allowed 6,000

    Availability for 90 days in Hall at 50 lux
      Work       On 2027-01-01       Next available     Last booked day  Available after that
      A Study A  hanging as planned  not by 2028-04-14  2027-02-28       not by 2028-04-14
      B Study B  resting             2027-12-23         2027-03-31       2027-12-23

    """
}

test "the plan says where a choice is instead" {
  loan = `"loans": [{"gallery": "Abroad", "from": "2027-02-27", "to": "2027-02-28"}]`
  works = [study("A", [loan]), study("B"), study("C")]
  expect run(hall(works, [winter_show([("North", "A B C"), ("South", "B")])])) == 0
  expect Stdout.out.contains("""
      Swaps
        2027-02-01  Hall, North  take down A, hang C
        2027-03-01  Hall, North  take down C, hang A

      Higher choices passed over
        Hall, North  2027-02-01  A is on loan to Abroad, 2027-02-27 to 2027-02-28
        Hall, North  2027-02-01  B hangs at Hall, South
    """)
}

test "light on 31 January, rounded up, still counts on a leap day" {
  history = `"history": [{"gallery": "Print Room", "from": "2028-01-31", "to": "2028-01-31"}]`
  north = position_json("North", "D1 D2")
  file = MuseumJson {
    as_of: "2028-02-01",
    galleries: [
      GalleryJson { name: "Print Room", lux: 35, hours: open_on(every_day, "10:00-17:30") },
    ],
    works: [
      work_json("D1 Hare", [history], allowance: 525, window_months: 1),
      work_json("D2 Irises", allowance: 60_000, window_months: 60),
    ],
    exhibitions: [exhibition_json("Study Days", "2028-02-29 2028-03-01 2028-03-01", [north])],
  }

  expect run(file, ["--days", "1"]) == 0
  expect Stdout.out == """
    Hanging plan as of 2028-02-01

    Study Days, 2028-02-29 to 2028-03-01
      Position           From        To          Work       Days lit  Lux-hours
      Print Room, North  2028-02-29  2028-02-29  D2 Irises         1        263
      Print Room, North  2028-03-01  2028-03-01  D1 Hare           1        263

      Swaps
        2028-03-01  Print Room, North  take down D2, hang D1

      Higher choices passed over
        Print Room, North  2028-02-29  D1 would get 526 lux-hours in 2028-01-30 to 2028-02-29, and is allowed 525

    Availability for 1 day in Print Room at 35 lux
      Work       On 2028-02-01  Next available  Last booked day  Available after that
      D1 Hare    resting        2028-04-01      2028-03-01       2028-04-01
      D2 Irises  resting        2028-02-01      2028-02-29       2028-03-01

    """
}

test "a contested work goes to the position that ranks it higher, or else is listed first" {
  works = ["D1 Hare", "D2 Harbour at Dusk", "D3 Study of Hands", "D4 Irises"].map(
    label => work_json(label)
  )
  spring = exhibition_json("Lines of Light", "2027-03-02 2027-05-31", [
    position_json("South", "D2 D4"),
    position_json("North", "D2 D1 D3"),
    position_json("Alcove", "D1 D4"),
  ])

  expect run(print_room(works, [spring])) == 0
  expect Stdout.out == """
    Hanging plan as of 2027-01-07

    Lines of Light, 2027-03-02 to 2027-05-31
      Position            From        To          Work                Days lit  Lux-hours
      Print Room, South   2027-03-02  2027-05-31  D2 Harbour at Dusk        78     28,750
      Print Room, North   2027-03-02  2027-05-31  D3 Study of Hands         78     28,750
      Print Room, Alcove  2027-03-02  2027-05-31  D1 Hare                   78     28,750

      Higher choices passed over
        Print Room, North  2027-03-02  D2 hangs at Print Room, South
        Print Room, North  2027-03-02  D1 hangs at Print Room, Alcove

    Availability for 90 days in Print Room at 50 lux
      Work                On 2027-01-07  Next available  Last booked day  Available after that
      D1 Hare             resting        2027-06-01      2027-05-31       2027-06-01
      D2 Harbour at Dusk  resting        2027-06-01      2027-05-31       2027-06-01
      D3 Study of Hands   resting        2027-06-01      2027-05-31       2027-06-01
      D4 Irises           resting        2027-01-07

    """
}

test "the list of exhibitions may be empty" {
  expect run_text(hall([study("A")]).text().replace(`"works"`, `"exhibitions": [], "works"`)) == 0
  expect Stdout.out.starts_with("Hanging plan as of 2027-01-01\n\nAvailability")
}

test "bad options are refused" {
  expect run(winter("A B"), each(["--days", "0"], ["--gallery", "Attic"])) == 2 and Stdout.out == ""
}

test "direction marks in a title are accepted, and aren't printed" {
  var file = example()
  file.works[0].title = `Hare\u200f`
  file.works[2].title = `\u200eStudy of\u061c Hands`
  expect run(file) == 0
  expect Stdout.out == """
    Hanging plan as of 2027-01-07

    Lines of Light, 2027-03-02 to 2027-11-28
      Position            From        To          Work                Days lit  Lux-hours
      Print Room, North   2027-03-02  2027-05-31  D1 Hare                   78     28,750
      Print Room, North   2027-06-01  2027-11-28  D3 Study of Hands        156     57,850
      Print Room, Alcove  2027-03-02  2027-08-30  D2 Harbour at Dusk       156     40,385
      Print Room, Alcove  2027-08-31  2027-11-28  D4 Irises                 78     20,254

      Swaps
        2027-06-01  Print Room, North   take down D1, hang D3
        2027-08-31  Print Room, Alcove  take down D2, hang D4

      Higher choices passed over
        Print Room, North   2027-06-01  D1 would get 96,675 lux-hours in 2022-08-30 to 2027-08-29, and is allowed 75,000
        Print Room, North   2027-08-31  D1 would get 96,675 lux-hours in 2022-11-29 to 2027-11-28, and is allowed 75,000
        Print Room, Alcove  2027-08-31  D2 is on loan to Basel, 2027-10-01 to 2028-01-31

    Availability for 90 days in Print Room at 50 lux
      Work                On 2027-01-07  Next available  Last booked day  Available after that
      D1 Hare             resting        2028-08-10      2027-05-31       2028-08-10
      D2 Harbour at Dusk  resting        2028-02-01      2028-01-31       2028-02-01
      D3 Study of Hands   resting        2027-01-07      2027-11-28       2027-11-29
      D4 Irises           resting        2027-01-07      2027-11-28       2027-11-29

    """
}

test "a loan to a gallery with no hours is refused, and isn't counted as dark" {
  var file = example()
  file.galleries[1].hours = []
  file.works[1].allowance = 50_000
  expect run(file) == 2 and Stdout.out == ""
  expect Log.lines == [
    "light-budget: Basel: its weekly hours never open. For a dark store, give it hours and a lux of 0",
  ]
}

test "a mistake in the file gives a message and no plan" {
  expect run(winter("A Z")) == 2 and Stdout.out == ""
  expect Log.lines == ["light-budget: Hall, North: there's no work with the id Z"]
}

test "dates beyond the calendar are a mistake in the file" {
  expect run_text(winter("A").text().replace("2027", each("0000", "0001", "9999"))) == 2
  expect Log.lines == ["light-budget: the dates and windows must stay within the years 1 to 9999"]
}

test "a wrong answer from Python gives no plan" {
  Almanac.window_ends.answer_next([])
  expect run(winter("A B")) == 3 and Stdout.out == ""
}

test "too little light from Python gives no plan" {
  Almanac.open_minutes.answer_next(List.filled(31, 119))
  expect run(winter("A B")) == 3 and Stdout.out == ""
}
