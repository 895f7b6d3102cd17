// Tests of the whole command: rest, longest showings and travel.
import ../main { run }
import ../samples {
  exhibition_json, hall, last_autumn, lines_of_light, loans_json, opened_with, position_json,
  print_room, study, up_too_soon, winter_show, work_json,
}

with main

test "of two journeys in a period, the earlier loan's is named" {
  loans = loans_json([
    ("Print Room", "2027-06-01", "2027-06-30", 1),
    ("Basel", "2027-02-01", "2027-03-01", 1),
  ])
  show = lines_of_light([position_json("North", "D1")])
  expect run(print_room([work_json("D1 Hare", [loans])], [show])) == 1
  expect Stdout.out.contains("2027-03-02  D1 travels for its loan to Basel\n")
}

test "a work doesn't hang while it travels to a loan, or back" {
  works = [
    work_json("D1 Hare", [loans_json([("Basel", "2027-06-15", "2027-08-15", 15)])]),
    work_json("D2 Harbour at Dusk", [loans_json([("Basel", "2027-06-15", "2027-08-17", 14)])]),
    work_json("D3 Study of Hands"),
    work_json("D4 Irises"),
  ]

  show = lines_of_light([position_json("North", "D1 D3"), position_json("Alcove", "D2 D4")])
  expect run(print_room(works, [show])) == 0
  expect Stdout.out == """
    Hanging plan as of 2027-01-07

    Lines of Light, 2027-03-02 to 2027-11-28
      Position            From        To          Work                Days lit  Lux-hours
      Print Room, North   2027-03-02  2027-08-30  D3 Study of Hands        156     57,675
      Print Room, North   2027-08-31  2027-11-28  D1 Hare                   78     28,925
      Print Room, Alcove  2027-03-02  2027-05-31  D2 Harbour at Dusk        78     28,750
      Print Room, Alcove  2027-06-01  2027-11-28  D4 Irises                156     57,850

      Swaps
        2027-06-01  Print Room, Alcove  take down D2, hang D4
        2027-08-31  Print Room, North   take down D3, hang D1

      Higher choices passed over
        Print Room, North   2027-03-02  D1 travels for its loan to Basel
        Print Room, North   2027-06-01  D1 is on loan to Basel, 2027-06-15 to 2027-08-15
        Print Room, Alcove  2027-06-01  D2 is on loan to Basel, 2027-06-15 to 2027-08-17
        Print Room, Alcove  2027-08-31  D2 travels for its loan to Basel

    Availability for 90 days in Print Room at 50 lux
      Work                On 2027-01-07  Next available  Last booked day  Available after that
      D1 Hare             resting        2027-01-07      2027-11-28       2027-11-29
      D2 Harbour at Dusk  resting        2027-09-01      2027-08-31       2027-09-01
      D3 Study of Hands   resting        2027-08-31      2027-08-30       2027-08-31
      D4 Irises           resting        2027-01-07      2027-11-28       2027-11-29

    """
}

test "a longest showing of no days is refused" {
  expect run(print_room([work_json("D1 Hare", [`"longest_days": 0`])])) == 2 and Stdout.out == ""
  expect Log.lines == [`light-budget: "works[0].longest_days": must be 1 to 3660`]
}

test "a work comes down before it has been on show too long" {
  works = [study("A", [`"longest_days": 59`]), study("B")]
  expect run(hall(works, [winter_show([("North", "A B")])])) == 0
  expect Stdout.out.contains("2027-03-01  Hall, North  take down A, hang B\n")
  expect Stdout.out.contains("2027-03-01  A would be on show for 90 days, and is allowed 59\n")
}

test "a work rests after its history and before a loan, and travel counts as rest" {
  in_july = loans_json([("Basel", "2027-07-01", "2027-07-31", 0)])
  in_august = loans_json([("Basel", "2027-07-31", "2027-08-31", 10)])
  works = [
    work_json("D1 Hare", [`"rest_days": 61`, last_autumn]),
    work_json("D2 Harbour at Dusk", [`"rest_days": 31`, in_july]),
    work_json("D3 Study of Hands", [`"rest_days": 60`, last_autumn, in_august]),
  ]

  north = position_json("North", "D1 D2 D3")
  spring = exhibition_json("Lines of Light", "2027-03-02 2027-05-31", [north])
  expect run(print_room(works, [spring])) == 0
  expect Stdout.out == """
    Hanging plan as of 2027-01-07

    Lines of Light, 2027-03-02 to 2027-05-31
      Position           From        To          Work               Days lit  Lux-hours
      Print Room, North  2027-03-02  2027-05-31  D3 Study of Hands        78     28,750

      Higher choices passed over
        Print Room, North  2027-03-02  D1 needs 61 days of rest
        Print Room, North  2027-03-02  D2 needs 31 days of rest

    Availability for 90 days in Print Room at 50 lux
      Work                On 2027-01-07  Next available  Last booked day  Available after that
      D1 Hare             resting        2027-03-03
      D2 Harbour at Dusk  resting        2027-01-07      2027-07-31       2027-09-01
      D3 Study of Hands   resting        2027-10-31      2027-09-10       2027-10-31

    """
}

test "a stay carries on from hung, until it would be too long" {
  works = [
    work_json("D1 Hare", [`"longest_days": 182, "rest_days": 365`]),
    work_json("D2 Harbour at Dusk", [`"longest_days": 181, "rest_days": 365`]),
    work_json("D3 Study of Hands"),
    work_json("D4 Irises"),
  ]

  show = lines_of_light([
    position_json("North", "D1 D3", [opened_with("D1")]),
    position_json("Alcove", "D2 D4", [opened_with("D2")]),
  ])

  expect run(print_room(works, [show], as_of: "2027-05-01")) == 0
  expect Stdout.out == """
    Hanging plan as of 2027-05-01

    Lines of Light, 2027-03-02 to 2027-11-28
      Periods that began before 2027-05-01 aren't planned.
      Position            From        To          Work               Days lit  Lux-hours
      Print Room, North   2027-06-01  2027-08-30  D1 Hare                  78     28,925
      Print Room, North   2027-08-31  2027-11-28  D3 Study of Hands        78     28,925
      Print Room, Alcove  2027-06-01  2027-11-28  D4 Irises               156     57,850

      Swaps
        2027-06-01  Print Room, Alcove  take down D2, hang D4
        2027-08-31  Print Room, North   take down D1, hang D3

      Higher choices passed over
        Print Room, North   2027-08-31  D1 would be on show for 272 days, and is allowed 182
        Print Room, Alcove  2027-06-01  D2 would be on show for 182 days, and is allowed 181
        Print Room, Alcove  2027-08-31  D2 needs 365 days of rest

    Availability for 90 days in Print Room at 50 lux
      Work                On 2027-05-01             Next available  Last booked day  Available after that
      D1 Hare             on display in Print Room  2028-08-30      2027-08-30       2028-08-30
      D2 Harbour at Dusk  on display in Print Room  2028-05-31      2027-05-31       2028-05-31
      D3 Study of Hands   resting                   2027-05-01      2027-11-28       2027-11-29
      D4 Irises           resting                   2027-11-29      2027-11-28       2027-11-29

    """
}

test "a stay carries on into the next exhibition, and a run carries on to another wall" {
  works = [
    work_json("D1 Hare", [`"rest_days": 90`]),
    work_json("D2 Harbour at Dusk", [`"rest_days": 1`]),
    work_json("D3 Study of Hands", [`"longest_days": 120`]),
    work_json("D4 Irises"),
  ]

  spring = exhibition_json("Spring", "2027-03-02 2027-05-31", [
    position_json("North", "D1", [opened_with("D1")]),
    position_json("Alcove", "D3", [opened_with("D3")]),
    position_json("South", "D2", [opened_with("D2")]),
  ])

  summer = exhibition_json("Summer", "2027-06-01 2027-08-30", [
    position_json("North", "D1"),
    position_json("East", "D2 D3 D4"),
  ])

  expect run(print_room(works, [spring, summer], as_of: "2027-05-01")) == 0
  expect Stdout.out == """
    Hanging plan as of 2027-05-01

    Spring, 2027-03-02 to 2027-05-31
      Periods that began before 2027-05-01 aren't planned.

    Summer, 2027-06-01 to 2027-08-30
      Position           From        To          Work       Days lit  Lux-hours
      Print Room, North  2027-06-01  2027-08-30  D1 Hare          78     28,925
      Print Room, East   2027-06-01  2027-08-30  D4 Irises        78     28,925

      Higher choices passed over
        Print Room, East  2027-06-01  D2 needs 1 day of rest
        Print Room, East  2027-06-01  D3 would be on show for 182 days, and is allowed 120

    Availability for 90 days in Print Room at 50 lux
      Work                On 2027-05-01             Next available  Last booked day  Available after that
      D1 Hare             on display in Print Room  2027-11-29      2027-08-30       2027-11-29
      D2 Harbour at Dusk  on display in Print Room  2027-06-02      2027-05-31       2027-06-02
      D3 Study of Hands   on display in Print Room  2027-06-02      2027-05-31       2027-06-02
      D4 Irises           resting                   2027-08-31      2027-08-30       2027-08-31

    """
}

test "too much light is given as the reason before rest is" {
  works = [
    work_json("D1 Hare", [`"longest_days": 100, "rest_days": 180`]),
    work_json("D2 Harbour at Dusk", [`"rest_days": 365`, last_autumn], allowance: 50_000),
  ]

  show = lines_of_light([position_json("North", "D1 D2", [opened_with("D1")])])
  expect run(print_room(works, [show], as_of: "2027-05-01")) == 1
  expect Stdout.out == """
    Hanging plan as of 2027-05-01

    Lines of Light, 2027-03-02 to 2027-11-28
      Periods that began before 2027-05-01 aren't planned.
      Position           From        To          Work   Days lit  Lux-hours
      Print Room, North  2027-06-01  2027-11-28  EMPTY

      Swaps
        2027-06-01  Print Room, North  take down D1

      Higher choices passed over
        Print Room, North  2027-06-01  D1 would be on show for 182 days, and is allowed 100
        Print Room, North  2027-06-01  D2 would get 58,200 lux-hours in 2024-08-30 to 2027-08-29, and is allowed 50,000
        Print Room, North  2027-08-31  D1 needs 180 days of rest
        Print Room, North  2027-08-31  D2 would get 58,200 lux-hours in 2024-11-29 to 2027-11-28, and is allowed 50,000

    Availability for 90 days in Print Room at 50 lux
      Work                On 2027-05-01             Next available  Last booked day  Available after that
      D1 Hare             on display in Print Room  2027-11-28      2027-05-31       2027-11-28
      D2 Harbour at Dusk  resting                   2029-07-28

    """
}

test "a substitute stays up, if the first choice would leave a gap while it rests" {
  loans =
    loans_json([("Basel", "2027-03-01", "2027-04-30", 0), ("Basel", "2027-10-01", "2027-10-31", 0)])
  works = [work_json("D1 Hare", [loans]), work_json("D3 Study of Hands", [`"rest_days": 180`])]
  expect run(print_room(works, [lines_of_light([position_json("North", "D1 D3")])])) == 0
  expect Stdout.out == """
    Hanging plan as of 2027-01-07

    Lines of Light, 2027-03-02 to 2027-11-28
      Position           From        To          Work               Days lit  Lux-hours
      Print Room, North  2027-03-02  2027-11-28  D3 Study of Hands       234     86,600

      Higher choices passed over
        Print Room, North  2027-03-02  D1 is on loan to Basel, 2027-03-01 to 2027-04-30
        Print Room, North  2027-06-01  D1 would interrupt D3
        Print Room, North  2027-08-31  D1 is on loan to Basel, 2027-10-01 to 2027-10-31

    Availability for 90 days in Print Room at 50 lux
      Work               On 2027-01-07  Next available  Last booked day  Available after that
      D1 Hare            resting        2027-05-01      2027-10-31       2027-11-01
      D3 Study of Hands  resting        2028-05-27      2027-11-28       2028-05-27

    """
}

test "a work that went up without its rest may stay up" {
  expect run(up_too_soon("2027-04-01")) == 0
  expect Stdout.out == """
    Hanging plan as of 2027-04-01

    Lines of Light, 2027-03-02 to 2027-08-30
      Periods that began before 2027-04-01 aren't planned.
      Position           From        To          Work     Days lit  Lux-hours
      Print Room, North  2027-06-01  2027-08-30  D1 Hare        78     27,300

    Availability for 90 days in Print Room at 50 lux
      Work        On 2027-04-01             Next available  Last booked day  Available after that
      D1 Hare     on display in Print Room  2027-11-29      2027-08-30       2027-11-29
      D2 Harbour  resting                   2027-04-01

    Warning: handling limits broken if left up
      D1 needs 90 days of rest

    """
}
