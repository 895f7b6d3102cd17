// Tests of the whole command: the warnings that end the output.
import ../helpers { span }
import ../main { run }
import ../samples { closed_for, example, hall, loans_json, opened_with, study, up_too_soon }

with main

test "a loan that's already too much gets a warning" {
  loan = `"loans": [{"gallery": "Abroad", "from": "2027-01-01", "to": "2027-01-31"}]`
  expect run(hall([study("A", [loan], allowance: 1399)])) == 0
  expect Stdout.out.contains("A Study A  on loan to Abroad")
  expect Stdout.out.ends_with("""
    Warning: over the allowance from history and loans alone
      A gets 1,400 lux-hours in 2026-01-26 to 2027-01-25, and is allowed 1,399

    """)
}

test "too much light in an exhibition that has closed gets a warning" {
  north = `"hung": {"2027-03-02": "D1", "2027-06-01": "D1", "2027-08-31": "D3"}`
  alcove = `"hung": {"2027-03-02": "D2", "2027-06-01": "D2", "2027-08-31": "D4"}`
  expect run(example("2027-12-01", [north], [alcove])) == 0
  expect Stdout.out == """
    Hanging plan as of 2027-12-01

    Lines of Light, 2027-03-02 to 2027-11-28
      Periods that began before 2027-12-01 aren't planned.

    Availability for 90 days in Print Room at 50 lux
      Work                On 2027-12-01     Next available  Last booked day  Available after that
      D1 Hare             resting           2032-01-09
      D2 Harbour at Dusk  on loan to Basel  2028-02-01      2028-01-31       2028-02-01
      D3 Study of Hands   resting           2027-12-01
      D4 Irises           resting           2027-12-01

    Warning: over the allowance from history and loans alone
      D1 gets 96,675 lux-hours in 2022-12-02 to 2027-12-01, and is allowed 75,000

    """
}

test "extending an exhibition warns of a work that would be up too long" {
  north = `"hung": {"2027-03-02": "D1", "2027-06-01": "D3", "2027-08-31": "D3"}`
  alcove = `"hung": {"2027-03-02": "D2", "2027-06-01": "D2", "2027-08-31": "D4"}`
  var file = example("2027-11-01", [north], [alcove])
  file.exhibitions[0].dates = "2027-03-02 2027-06-01 2027-08-31 2028-02-27"
  file.works[3].more.push(`"longest_days": 92`)
  expect run(file) == 0
  expect Stdout.out == """
    Hanging plan as of 2027-11-01

    Lines of Light, 2027-03-02 to 2028-02-27
      Periods that began before 2027-11-01 aren't planned.

    Availability for 90 days in Print Room at 50 lux
      Work                On 2027-11-01             Next available  Last booked day  Available after that
      D1 Hare             resting                   2028-08-10
      D2 Harbour at Dusk  on loan to Basel          2028-02-01      2028-01-31       2028-02-01
      D3 Study of Hands   on display in Print Room  2030-04-21      2028-02-27       2030-04-21
      D4 Irises           on display in Print Room  2032-07-12      2028-02-27       2032-07-12

    Warning: handling limits broken if left up
      D4 would be on show for 181 days, and is allowed 92

    """
}

test "each work that's up gets one warning, and travel comes before rest" {
  in_july = loans_json([("Basel", "2027-07-01", "2027-07-14", 0)])
  from_june = loans_json([("Basel", "2027-06-05", "2028-01-31", 14)])
  var file = example("2027-04-01", [opened_with("D1")], [opened_with("D2")])
  file.works[0].more.append([`"rest_days": 90`, in_july])
  file.works[1].more = [`"rest_days": 30`, from_june]
  expect run(file) == 0
  expect Stdout.out == """
    Hanging plan as of 2027-04-01

    Lines of Light, 2027-03-02 to 2027-11-28
      Periods that began before 2027-04-01 aren't planned.
      Position            From        To          Work               Days lit  Lux-hours
      Print Room, North   2027-06-01  2027-11-28  D3 Study of Hands       156     57,850
      Print Room, Alcove  2027-06-01  2027-11-28  D4 Irises               156     40,508

      Swaps
        2027-06-01  Print Room, North   take down D1, hang D3
        2027-06-01  Print Room, Alcove  take down D2, hang D4

      Higher choices passed over
        Print Room, North   2027-06-01  D1 is on loan to Basel, 2027-07-01 to 2027-07-14
        Print Room, North   2027-08-31  D1 would get 98,595 lux-hours in 2022-11-29 to 2027-11-28, and is allowed 75,000
        Print Room, Alcove  2027-06-01  D2 is on loan to Basel, 2027-06-05 to 2028-01-31
        Print Room, Alcove  2027-08-31  D2 is on loan to Basel, 2027-06-05 to 2028-01-31

    Availability for 90 days in Print Room at 50 lux
      Work                On 2027-04-01             Next available  Last booked day  Available after that
      D1 Hare             on display in Print Room  2028-08-16      2027-07-14       2028-08-16
      D2 Harbour at Dusk  on display in Print Room  2028-03-02      2028-02-14       2028-03-02
      D3 Study of Hands   resting                   2027-11-29      2027-11-28       2027-11-29
      D4 Irises           resting                   2032-04-12      2027-11-28       2032-04-12

    Warning: handling limits broken if left up
      D1 needs 90 days of rest
      D2 travels for its loan to Basel

    """
}

test "a work that went up too soon is warned of until its rest has passed" {
  (as_of, is_warned) = each(("2027-05-01", true), ("2027-05-02", false))
  expect run(up_too_soon(as_of)) == 0
  expect Stdout.out.contains("2027-06-01  2027-08-30  D1 Hare")
  warning = "\n\nWarning: handling limits broken if left up\n  D1 needs 90 days of rest\n"
  expect Stdout.out.ends_with(warning) == is_warned and Stdout.out.contains("Warning") == is_warned
}

test "the warning about light comes first, in a plan whose dark stay remains" {
  var file = example("2027-05-01", [opened_with("D1")], [opened_with("D4")])
  file.galleries[0].exceptions.append(closed_for(span("2027-06-01", "2027-06-07")))
  file.works[0].allowance = 60_000
  file.works[3].more.push(`"longest_days": 90`)
  file.works.retain(work => work.id != "D2")
  file.exhibitions[0].dates = "2027-03-02 2027-06-01 2027-06-07"
  file.exhibitions[0].positions[1].choices = "D4"
  expect run(file) == 1
  expect Stdout.out == """
    Hanging plan as of 2027-05-01

    Lines of Light, 2027-03-02 to 2027-06-07
      Periods that began before 2027-05-01 aren't planned.
      Position            From        To          Work               Days lit  Lux-hours
      Print Room, North   2027-06-01  2027-06-07  D3 Study of Hands         0          0
      Print Room, Alcove  2027-06-01  2027-06-07  EMPTY

      Swaps
        2027-06-01  Print Room, North   take down D1, hang D3
        2027-06-01  Print Room, Alcove  take down D4

      Higher choices passed over
        Print Room, Alcove  2027-06-01  D4 would be on show for 98 days, and is allowed 90

    Availability for 90 days in Print Room at 50 lux
      Work               On 2027-05-01             Next available  Last booked day  Available after that
      D1 Hare            on display in Print Room  2028-09-25      2027-05-31       2028-09-25
      D3 Study of Hands  resting                   2027-06-08      2027-06-07       2027-06-08
      D4 Irises          on display in Print Room  2027-06-02      2027-05-31       2027-06-02

    Warning: over the allowance from history and loans alone
      D1 gets 67,750 lux-hours in 2022-06-01 to 2027-05-31, and is allowed 60,000

    Warning: handling limits broken if left up
      D4 would be on show for 91 days, and is allowed 90

    """
}
