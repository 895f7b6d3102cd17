// Tests of the whole command: empty walls, and moving works to fill them.
import time { Date }
import ../helpers { date }
import ../main { run }
import ../samples {
  MuseumJson, PositionJson, WorkJson, exhibition_json, loans_json, position_json, print_room,
  winter, with_plain_hours, work_json,
}

with main

test "a gap is shown, and the exit code is 1" {
  expect run(winter("A")) == 1
  expect Stdout.out.contains("Hall, North  2027-03-01  2027-03-31  EMPTY\n")
  expect Stdout.out.contains("2027-03-01  Hall, North  take down A\n")
}

const quarters = "2027-03-02 2027-06-01 2027-08-31 2027-11-30 2028-02-27"

fn one_show(works: [WorkJson], positions: [PositionJson], dates: Str = quarters) -> MuseumJson {
  with_plain_hours(print_room(works, [exhibition_json("Lines of Light", dates, positions)]))
}

// A work that has light to spare, but handling limits.
fn limited(label: Str, rest_days: Int, longest_days: Int, more: [Text] = []) -> WorkJson {
  limits: List<Text> = ["\"rest_days\": {rest_days}", "\"longest_days\": {longest_days}"]
  work_json(label, limits + more, allowance: 150_000)
}

// These have only one full plan for a year of quarters.
fn four_drawings() -> List<WorkJson> {
  [
    limited("D1 Hare", 365, 190),
    limited("D2 Harbour", 180, 100),
    limited("D3 Hands", 180, 100),
    limited("D4 Irises", 180, 190),
  ]
}

fn two_walls() -> List<PositionJson> {
  [position_json("North", "D2 D3 D4"), position_json("South", "D1 D4 D2")]
}

test "two walls are both rehung, if that's the only way to fill them" {
  expect run(one_show(four_drawings(), two_walls())) == 0
  expect Stdout.out == """
    Hanging plan as of 2027-01-07

    Lines of Light, 2027-03-02 to 2028-02-27
      Position           From        To          Work        Days lit  Lux-hours
      Print Room, North  2027-03-02  2027-05-31  D3 Hands          78     27,300
      Print Room, North  2027-06-01  2027-11-29  D4 Irises        156     54,600
      Print Room, North  2027-11-30  2028-02-27  D3 Hands          78     27,300
      Print Room, South  2027-03-02  2027-05-31  D2 Harbour        78     27,300
      Print Room, South  2027-06-01  2027-11-29  D1 Hare          156     54,600
      Print Room, South  2027-11-30  2028-02-27  D2 Harbour        78     27,300

      Swaps
        2027-06-01  Print Room, North  take down D3, hang D4
        2027-06-01  Print Room, South  take down D2, hang D1
        2027-11-30  Print Room, North  take down D4, hang D3
        2027-11-30  Print Room, South  take down D1, hang D2

      Higher choices passed over
        Print Room, North  2027-03-02  D2 hangs at Print Room, South
        Print Room, North  2027-06-01  D2 needs 180 days of rest
        Print Room, North  2027-06-01  D3 needs 180 days of rest
        Print Room, North  2027-08-31  D2 needs 180 days of rest
        Print Room, North  2027-08-31  D3 needs 180 days of rest
        Print Room, North  2027-11-30  D2 hangs at Print Room, South
        Print Room, South  2027-03-02  D1 would be on show for 273 days, and is allowed 190
        Print Room, South  2027-03-02  D4 needs 180 days of rest
        Print Room, South  2027-11-30  D1 would be on show for 272 days, and is allowed 190
        Print Room, South  2027-11-30  D4 needs 180 days of rest

    Availability for 90 days in Print Room at 50 lux
      Work        On 2027-01-07  Next available  Last booked day  Available after that
      D1 Hare     resting        2028-11-29      2027-11-29       2028-11-29
      D2 Harbour  resting        2028-08-26      2028-02-27       2028-08-26
      D3 Hands    resting        2028-08-26      2028-02-27       2028-08-26
      D4 Irises   resting        2028-05-28      2027-11-29       2028-05-28

    """
}

test "a full plan is found around loans and their travel" {
  works = [
    limited("D1 Hare", 365, 190, [loans_json([("Basel", "2027-01-15", "2027-03-15", 14)])]),
    limited("D2 Harbour", 365, 190),
    limited("D3 Hands", 365, 190, [loans_json([("Basel", "2028-09-01", "2028-10-30", 14)])]),
    limited("D4 Irises", 180, 100),
    limited("D5 Mill", 180, 190),
  ]

  walls = [position_json("North", "D3 D5 D1 D4"), position_json("South", "D5 D1 D4 D2")]
  expect run(one_show(works, walls)) == 0
  expect Stdout.out == """
    Hanging plan as of 2027-01-07

    Lines of Light, 2027-03-02 to 2028-02-27
      Position           From        To          Work        Days lit  Lux-hours
      Print Room, North  2027-03-02  2027-08-30  D3 Hands         156     54,600
      Print Room, North  2027-08-31  2028-02-27  D5 Mill          156     54,600
      Print Room, South  2027-03-02  2027-05-31  D4 Irises         78     27,300
      Print Room, South  2027-06-01  2027-11-29  D2 Harbour       156     54,600
      Print Room, South  2027-11-30  2028-02-27  D4 Irises         78     27,300

      Swaps
        2027-06-01  Print Room, South  take down D4, hang D2
        2027-08-31  Print Room, North  take down D3, hang D5
        2027-11-30  Print Room, South  take down D2, hang D4

      Higher choices passed over
        Print Room, North  2027-08-31  D3 needs 365 days of rest
        Print Room, North  2027-11-30  D3 needs 365 days of rest
        Print Room, South  2027-03-02  D5 needs 180 days of rest
        Print Room, South  2027-03-02  D1 is on loan to Basel, 2027-01-15 to 2027-03-15
        Print Room, South  2027-06-01  D5 needs 180 days of rest
        Print Room, South  2027-06-01  D1 needs 365 days of rest
        Print Room, South  2027-06-01  D4 needs 180 days of rest
        Print Room, South  2027-08-31  D5 hangs at Print Room, North
        Print Room, South  2027-08-31  D1 needs 365 days of rest
        Print Room, South  2027-08-31  D4 needs 180 days of rest
        Print Room, South  2027-11-30  D5 hangs at Print Room, North
        Print Room, South  2027-11-30  D1 needs 365 days of rest

    Availability for 90 days in Print Room at 50 lux
      Work        On 2027-01-07  Next available  Last booked day  Available after that
      D1 Hare     travelling     2028-03-15      2027-03-29       2028-03-15
      D2 Harbour  resting        2028-11-29      2027-11-29       2028-11-29
      D3 Hands    resting        2029-10-31      2028-11-13       2029-10-31
      D4 Irises   resting        2028-08-26      2028-02-27       2028-08-26
      D5 Mill     resting        2028-08-26      2028-02-27       2028-08-26

    """
}

test "a full plan is found when only the light is tight" {
  works = [
    work_json("D1 Hare", allowance: 75_000),
    work_json("D2 Harbour", allowance: 40_000),
    work_json("D3 Hands", allowance: 40_000),
    work_json("D4 Irises", allowance: 75_000),
    work_json("D5 Mill", allowance: 75_000),
  ]

  walls = [position_json("North", "D5 D2 D1"), position_json("South", "D3 D2 D1")]
  dates = "2027-03-02 2027-05-04 2027-08-31 2027-11-16 2028-02-27"
  expect run(one_show(works, walls, dates)) == 0
  expect Stdout.out == """
    Hanging plan as of 2027-01-07

    Lines of Light, 2027-03-02 to 2028-02-27
      Position           From        To          Work        Days lit  Lux-hours
      Print Room, North  2027-03-02  2027-05-03  D5 Mill           54     18,900
      Print Room, North  2027-05-04  2027-08-30  D2 Harbour       102     35,700
      Print Room, North  2027-08-31  2028-02-27  D5 Mill          156     54,600
      Print Room, South  2027-03-02  2027-05-03  D1 Hare           54     18,900
      Print Room, South  2027-05-04  2027-08-30  D3 Hands         102     35,700
      Print Room, South  2027-08-31  2028-02-27  D1 Hare          156     54,600

      Swaps
        2027-05-04  Print Room, North  take down D5, hang D2
        2027-05-04  Print Room, South  take down D1, hang D3
        2027-08-31  Print Room, North  take down D2, hang D5
        2027-08-31  Print Room, South  take down D3, hang D1

      Higher choices passed over
        Print Room, North  2027-05-04  D5 would get 109,200 lux-hours in 2025-02-28 to 2028-02-27, and is allowed 75,000
        Print Room, South  2027-03-02  D3 would get 54,600 lux-hours in 2024-08-30 to 2027-08-29, and is allowed 40,000
        Print Room, South  2027-03-02  D2 would get 54,600 lux-hours in 2024-08-30 to 2027-08-29, and is allowed 40,000
        Print Room, South  2027-08-31  D3 would get 58,800 lux-hours in 2024-11-15 to 2027-11-14, and is allowed 40,000
        Print Room, South  2027-08-31  D2 would get 58,800 lux-hours in 2024-11-15 to 2027-11-14, and is allowed 40,000
        Print Room, South  2027-11-16  D3 would get 67,200 lux-hours in 2025-02-28 to 2028-02-27, and is allowed 40,000
        Print Room, South  2027-11-16  D2 would get 67,200 lux-hours in 2025-02-28 to 2028-02-27, and is allowed 40,000

    Availability for 90 days in Print Room at 50 lux
      Work        On 2027-01-07  Next available  Last booked day  Available after that
      D1 Hare     resting        2030-06-24      2028-02-27       2030-06-24
      D2 Harbour  resting        2030-04-20      2027-08-30       2030-04-20
      D3 Hands    resting        2030-04-20      2027-08-30       2030-04-20
      D4 Irises   resting        2027-01-07
      D5 Mill     resting        2030-06-24      2028-02-27       2030-06-24

    """
}

test "a group of 16 periods gets its full plan, in a file that has more" {
  (one_quarter, two_quarters) = (100, 190)
  works = [
    limited("D1 Hare", 180, two_quarters),
    limited("D2 Harbour", 180, two_quarters),
    limited("D3 Hands", 180, one_quarter),
    limited("D4 Irises", 365, two_quarters),
    limited("D5 Mill", 180, one_quarter),
    limited("D6 Owl", 180, two_quarters),
    limited("D7 Reeds", 180, one_quarter),
    limited("D8 Bridge", 180, one_quarter),
    work_json("D9 Poplars", allowance: 150_000),
  ]

  walls = [
    position_json("North", "D1 D7 D2"),
    position_json("South", "D3 D6 D7"),
    position_json("Alcove", "D9"),
    position_json("East", "D5 D1 D3"),
    position_json("West", "D8 D4 D7"),
  ]

  expect run(one_show(works, walls)) == 0
  expect Stdout.out == """
    Hanging plan as of 2027-01-07

    Lines of Light, 2027-03-02 to 2028-02-27
      Position            From        To          Work        Days lit  Lux-hours
      Print Room, North   2027-03-02  2027-05-31  D7 Reeds          78     27,300
      Print Room, North   2027-06-01  2027-11-29  D2 Harbour       156     54,600
      Print Room, North   2027-11-30  2028-02-27  D7 Reeds          78     27,300
      Print Room, South   2027-03-02  2027-05-31  D3 Hands          78     27,300
      Print Room, South   2027-06-01  2027-11-29  D6 Owl           156     54,600
      Print Room, South   2027-11-30  2028-02-27  D3 Hands          78     27,300
      Print Room, Alcove  2027-03-02  2028-02-27  D9 Poplars       312    109,200
      Print Room, East    2027-03-02  2027-05-31  D5 Mill           78     27,300
      Print Room, East    2027-06-01  2027-11-29  D1 Hare          156     54,600
      Print Room, East    2027-11-30  2028-02-27  D5 Mill           78     27,300
      Print Room, West    2027-03-02  2027-05-31  D8 Bridge         78     27,300
      Print Room, West    2027-06-01  2027-11-29  D4 Irises        156     54,600
      Print Room, West    2027-11-30  2028-02-27  D8 Bridge         78     27,300

      Swaps
        2027-06-01  Print Room, North  take down D7, hang D2
        2027-06-01  Print Room, South  take down D3, hang D6
        2027-06-01  Print Room, East   take down D5, hang D1
        2027-06-01  Print Room, West   take down D8, hang D4
        2027-11-30  Print Room, North  take down D2, hang D7
        2027-11-30  Print Room, South  take down D6, hang D3
        2027-11-30  Print Room, East   take down D1, hang D5
        2027-11-30  Print Room, West   take down D4, hang D8

      Higher choices passed over
        Print Room, North  2027-03-02  D1 needs 180 days of rest
        Print Room, North  2027-06-01  D1 hangs at Print Room, East
        Print Room, North  2027-06-01  D7 needs 180 days of rest
        Print Room, North  2027-08-31  D1 hangs at Print Room, East
        Print Room, North  2027-08-31  D7 needs 180 days of rest
        Print Room, North  2027-11-30  D1 needs 180 days of rest
        Print Room, South  2027-06-01  D3 needs 180 days of rest
        Print Room, South  2027-08-31  D3 needs 180 days of rest
        Print Room, East   2027-06-01  D5 needs 180 days of rest
        Print Room, East   2027-08-31  D5 needs 180 days of rest
        Print Room, West   2027-06-01  D8 needs 180 days of rest
        Print Room, West   2027-08-31  D8 needs 180 days of rest

    Availability for 90 days in Print Room at 50 lux
      Work        On 2027-01-07  Next available  Last booked day  Available after that
      D1 Hare     resting        2028-05-28      2027-11-29       2028-05-28
      D2 Harbour  resting        2028-05-28      2027-11-29       2028-05-28
      D3 Hands    resting        2028-08-26      2028-02-27       2028-08-26
      D4 Irises   resting        2028-11-29      2027-11-29       2028-11-29
      D5 Mill     resting        2028-08-26      2028-02-27       2028-08-26
      D6 Owl      resting        2028-05-28      2027-11-29       2028-05-28
      D7 Reeds    resting        2028-08-26      2028-02-27       2028-08-26
      D8 Bridge   resting        2028-08-26      2028-02-27       2028-08-26
      D9 Poplars  resting        2028-02-28      2028-02-27       2028-02-28

    """
}

test "walls are filled beside one that can't be" {
  window = position_json("Window", "D1", [`"lux": 500`])
  expect run(one_show(four_drawings(), [window] + two_walls())) == 1
  expect Stdout.out == """
    Hanging plan as of 2027-01-07

    Lines of Light, 2027-03-02 to 2028-02-27
      Position            From        To          Work        Days lit  Lux-hours
      Print Room, Window  2027-03-02  2028-02-27  EMPTY
      Print Room, North   2027-03-02  2027-05-31  D3 Hands          78     27,300
      Print Room, North   2027-06-01  2027-11-29  D4 Irises        156     54,600
      Print Room, North   2027-11-30  2028-02-27  D3 Hands          78     27,300
      Print Room, South   2027-03-02  2027-05-31  D2 Harbour        78     27,300
      Print Room, South   2027-06-01  2027-11-29  D1 Hare          156     54,600
      Print Room, South   2027-11-30  2028-02-27  D2 Harbour        78     27,300

      Swaps
        2027-06-01  Print Room, North  take down D3, hang D4
        2027-06-01  Print Room, South  take down D2, hang D1
        2027-11-30  Print Room, North  take down D4, hang D3
        2027-11-30  Print Room, South  take down D1, hang D2

      Higher choices passed over
        Print Room, Window  2027-03-02  D1 would get 327,600 lux-hours in 2024-11-29 to 2027-11-28, and is allowed 150,000
        Print Room, Window  2027-06-01  D1 hangs at Print Room, South
        Print Room, Window  2027-08-31  D1 hangs at Print Room, South
        Print Room, Window  2027-11-30  D1 would get 327,600 lux-hours in 2025-02-28 to 2028-02-27, and is allowed 150,000
        Print Room, North   2027-03-02  D2 hangs at Print Room, South
        Print Room, North   2027-06-01  D2 needs 180 days of rest
        Print Room, North   2027-06-01  D3 needs 180 days of rest
        Print Room, North   2027-08-31  D2 needs 180 days of rest
        Print Room, North   2027-08-31  D3 needs 180 days of rest
        Print Room, North   2027-11-30  D2 hangs at Print Room, South
        Print Room, South   2027-03-02  D1 would be on show for 273 days, and is allowed 190
        Print Room, South   2027-03-02  D4 needs 180 days of rest
        Print Room, South   2027-11-30  D1 would be on show for 272 days, and is allowed 190
        Print Room, South   2027-11-30  D4 needs 180 days of rest

    Availability for 90 days in Print Room at 50 lux
      Work        On 2027-01-07  Next available  Last booked day  Available after that
      D1 Hare     resting        2028-11-29      2027-11-29       2028-11-29
      D2 Harbour  resting        2028-08-26      2028-02-27       2028-08-26
      D3 Hands    resting        2028-08-26      2028-02-27       2028-08-26
      D4 Irises   resting        2028-05-28      2027-11-29       2028-05-28

    """
}

test "a full plan is found across back-to-back exhibitions" {
  file = print_room(four_drawings(), [
    exhibition_json("Lines of Light", "2027-03-02 2027-06-01 2027-08-30", two_walls()),
    exhibition_json("Winter Lines", "2027-08-31 2027-11-30 2028-02-27", two_walls()),
  ])

  expect run(with_plain_hours(file)) == 0
  expect Stdout.out == """
    Hanging plan as of 2027-01-07

    Lines of Light, 2027-03-02 to 2027-08-30
      Position           From        To          Work        Days lit  Lux-hours
      Print Room, North  2027-03-02  2027-05-31  D3 Hands          78     27,300
      Print Room, North  2027-06-01  2027-08-30  D4 Irises         78     27,300
      Print Room, South  2027-03-02  2027-05-31  D2 Harbour        78     27,300
      Print Room, South  2027-06-01  2027-08-30  D1 Hare           78     27,300

      Swaps
        2027-06-01  Print Room, North  take down D3, hang D4
        2027-06-01  Print Room, South  take down D2, hang D1

      Higher choices passed over
        Print Room, North  2027-03-02  D2 hangs at Print Room, South
        Print Room, North  2027-06-01  D2 needs 180 days of rest
        Print Room, North  2027-06-01  D3 needs 180 days of rest
        Print Room, South  2027-03-02  D1 would be on show for 273 days, and is allowed 190
        Print Room, South  2027-03-02  D4 needs 180 days of rest

    Winter Lines, 2027-08-31 to 2028-02-27
      Position           From        To          Work        Days lit  Lux-hours
      Print Room, North  2027-08-31  2027-11-29  D4 Irises         78     27,300
      Print Room, North  2027-11-30  2028-02-27  D3 Hands          78     27,300
      Print Room, South  2027-08-31  2027-11-29  D1 Hare           78     27,300
      Print Room, South  2027-11-30  2028-02-27  D2 Harbour        78     27,300

      Swaps
        2027-11-30  Print Room, North  take down D4, hang D3
        2027-11-30  Print Room, South  take down D1, hang D2

      Higher choices passed over
        Print Room, North  2027-08-31  D2 needs 180 days of rest
        Print Room, North  2027-08-31  D3 needs 180 days of rest
        Print Room, North  2027-11-30  D2 hangs at Print Room, South
        Print Room, South  2027-11-30  D1 would be on show for 272 days, and is allowed 190
        Print Room, South  2027-11-30  D4 needs 180 days of rest

    Availability for 90 days in Print Room at 50 lux
      Work        On 2027-01-07  Next available  Last booked day  Available after that
      D1 Hare     resting        2028-11-29      2027-11-29       2028-11-29
      D2 Harbour  resting        2028-08-26      2028-02-27       2028-08-26
      D3 Hands    resting        2028-08-26      2028-02-27       2028-08-26
      D4 Irises   resting        2028-05-28      2027-11-29       2028-05-28

    """
}

test "fifteen works that can each hang once leave the last of sixteen periods empty" {
  opens = date("2027-03-02").day_number()
  starts = List.filled_by(16, nth => "{Date.from_day_number(opens + 28 * nth)}")
  titles = "Hare Harbour Hands Irises Mill Owl Reeds Bridge Poplars Shell Quarry Ferry Thistle "
    + "Orchard Heron"
  var works = List<WorkJson>()
  for title in titles.words() { works.push(limited("D{works.size + 1} {title}", 730, 42)) }

  north = position_json("North", works.map(work => work.id).join(" "))
  var passed_over = ""
  for nth in 1..16 {
    row = "    Print Room, North  {starts[nth]}"
    for earlier in 1..nth {
      passed_over.add("{row}  D{earlier} needs 730 days of rest\n")
    }

    passed_over.add("{row}  D{nth} would be on show for 56 days, and is allowed 42\n")
  }

  expect run(one_show(works, [north], starts.join(" ") + " 2028-05-22")) == 1
  expect Stdout.out == """
    Hanging plan as of 2027-01-07

    Lines of Light, 2027-03-02 to 2028-05-22
      Position           From        To          Work         Days lit  Lux-hours
      Print Room, North  2027-03-02  2027-03-29  D1 Hare            24      8,400
      Print Room, North  2027-03-30  2027-04-26  D2 Harbour         24      8,400
      Print Room, North  2027-04-27  2027-05-24  D3 Hands           24      8,400
      Print Room, North  2027-05-25  2027-06-21  D4 Irises          24      8,400
      Print Room, North  2027-06-22  2027-07-19  D5 Mill            24      8,400
      Print Room, North  2027-07-20  2027-08-16  D6 Owl             24      8,400
      Print Room, North  2027-08-17  2027-09-13  D7 Reeds           24      8,400
      Print Room, North  2027-09-14  2027-10-11  D8 Bridge          24      8,400
      Print Room, North  2027-10-12  2027-11-08  D9 Poplars         24      8,400
      Print Room, North  2027-11-09  2027-12-06  D10 Shell          24      8,400
      Print Room, North  2027-12-07  2028-01-03  D11 Quarry         24      8,400
      Print Room, North  2028-01-04  2028-01-31  D12 Ferry          24      8,400
      Print Room, North  2028-02-01  2028-02-28  D13 Thistle        24      8,400
      Print Room, North  2028-02-29  2028-03-27  D14 Orchard        24      8,400
      Print Room, North  2028-03-28  2028-04-24  D15 Heron          24      8,400
      Print Room, North  2028-04-25  2028-05-22  EMPTY

      Swaps
        2027-03-30  Print Room, North  take down D1, hang D2
        2027-04-27  Print Room, North  take down D2, hang D3
        2027-05-25  Print Room, North  take down D3, hang D4
        2027-06-22  Print Room, North  take down D4, hang D5
        2027-07-20  Print Room, North  take down D5, hang D6
        2027-08-17  Print Room, North  take down D6, hang D7
        2027-09-14  Print Room, North  take down D7, hang D8
        2027-10-12  Print Room, North  take down D8, hang D9
        2027-11-09  Print Room, North  take down D9, hang D10
        2027-12-07  Print Room, North  take down D10, hang D11
        2028-01-04  Print Room, North  take down D11, hang D12
        2028-02-01  Print Room, North  take down D12, hang D13
        2028-02-29  Print Room, North  take down D13, hang D14
        2028-03-28  Print Room, North  take down D14, hang D15
        2028-04-25  Print Room, North  take down D15

      Higher choices passed over
    {passed_over}
    Availability for 90 days in Print Room at 50 lux
      Work         On 2027-01-07  Next available        Last booked day  Available after that
      D1 Hare      resting        2029-03-29 (42 days)  2027-03-29       2029-03-29 (42 days)
      D2 Harbour   resting        2029-04-26 (42 days)  2027-04-26       2029-04-26 (42 days)
      D3 Hands     resting        2029-05-24 (42 days)  2027-05-24       2029-05-24 (42 days)
      D4 Irises    resting        2029-06-21 (42 days)  2027-06-21       2029-06-21 (42 days)
      D5 Mill      resting        2029-07-19 (42 days)  2027-07-19       2029-07-19 (42 days)
      D6 Owl       resting        2029-08-16 (42 days)  2027-08-16       2029-08-16 (42 days)
      D7 Reeds     resting        2029-09-13 (42 days)  2027-09-13       2029-09-13 (42 days)
      D8 Bridge    resting        2029-10-11 (42 days)  2027-10-11       2029-10-11 (42 days)
      D9 Poplars   resting        2029-11-08 (42 days)  2027-11-08       2029-11-08 (42 days)
      D10 Shell    resting        2029-12-06 (42 days)  2027-12-06       2029-12-06 (42 days)
      D11 Quarry   resting        2030-01-03 (42 days)  2028-01-03       2030-01-03 (42 days)
      D12 Ferry    resting        2030-01-31 (42 days)  2028-01-31       2030-01-31 (42 days)
      D13 Thistle  resting        2030-02-28 (42 days)  2028-02-28       2030-02-28 (42 days)
      D14 Orchard  resting        2030-03-28 (42 days)  2028-03-27       2030-03-28 (42 days)
      D15 Heron    resting        2030-04-25 (42 days)  2028-04-24       2030-04-25 (42 days)

    """
}

test "in a group of 18, a work's light is saved for when its substitute is away" {
  loan = `"loans": [{"gallery": "Basel", "from": "2027-06-22", "to": "2027-07-20"}]`
  works = [
    work_json("D1 Hare", [`"longest_days": 14`], allowance: 4450),
    work_json("D2 Irises", [loan], allowance: 150_000),
  ]

  opens = date("2027-03-02").day_number()
  starts = List.filled_by(18, nth => "{Date.from_day_number(opens + 7 * nth)}")
  north = position_json("North", "D1 D2")
  show = exhibition_json("Lines of Light", starts.join(" ") + " 2027-07-05", [north])
  expect run(print_room(works, [show])) == 0
  expect Stdout.out == """
    Hanging plan as of 2027-01-07

    Lines of Light, 2027-03-02 to 2027-07-05
      Position           From        To          Work       Days lit  Lux-hours
      Print Room, North  2027-03-02  2027-06-21  D2 Irises        96     35,425
      Print Room, North  2027-06-22  2027-07-05  D1 Hare          12      4,450

      Swaps
        2027-06-22  Print Room, North  take down D2, hang D1

      Higher choices passed over
        Print Room, North  2027-03-02  D1 would get 6,675 lux-hours in 2024-07-05 to 2027-07-04, and is allowed 4,450
        Print Room, North  2027-03-09  D1 would get 6,675 lux-hours in 2024-07-05 to 2027-07-04, and is allowed 4,450
        Print Room, North  2027-03-16  D1 would get 6,675 lux-hours in 2024-07-05 to 2027-07-04, and is allowed 4,450
        Print Room, North  2027-03-23  D1 would get 6,150 lux-hours in 2024-07-05 to 2027-07-04, and is allowed 4,450
        Print Room, North  2027-03-30  D1 would get 6,675 lux-hours in 2024-07-05 to 2027-07-04, and is allowed 4,450
        Print Room, North  2027-04-06  D1 would get 6,675 lux-hours in 2024-07-05 to 2027-07-04, and is allowed 4,450
        Print Room, North  2027-04-13  D1 would get 6,675 lux-hours in 2024-07-05 to 2027-07-04, and is allowed 4,450
        Print Room, North  2027-04-20  D1 would get 6,675 lux-hours in 2024-07-05 to 2027-07-04, and is allowed 4,450
        Print Room, North  2027-04-27  D1 would get 6,675 lux-hours in 2024-07-05 to 2027-07-04, and is allowed 4,450
        Print Room, North  2027-05-04  D1 would get 6,675 lux-hours in 2024-07-05 to 2027-07-04, and is allowed 4,450
        Print Room, North  2027-05-11  D1 would get 6,675 lux-hours in 2024-07-05 to 2027-07-04, and is allowed 4,450
        Print Room, North  2027-05-18  D1 would get 6,675 lux-hours in 2024-07-05 to 2027-07-04, and is allowed 4,450
        Print Room, North  2027-05-25  D1 would get 7,025 lux-hours in 2024-07-05 to 2027-07-04, and is allowed 4,450
        Print Room, North  2027-06-01  D1 would get 6,675 lux-hours in 2024-07-05 to 2027-07-04, and is allowed 4,450
        Print Room, North  2027-06-08  D1 would get 6,675 lux-hours in 2024-07-05 to 2027-07-04, and is allowed 4,450
        Print Room, North  2027-06-15  D1 would get 6,675 lux-hours in 2024-07-05 to 2027-07-04, and is allowed 4,450

    Availability for 90 days in Print Room at 50 lux
      Work       On 2027-01-07  Next available        Last booked day  Available after that
      D1 Hare    resting        2030-06-22 (14 days)  2027-07-05       2030-06-22 (14 days)
      D2 Irises  resting        2027-07-21            2027-07-20       2027-07-21

    """
}
