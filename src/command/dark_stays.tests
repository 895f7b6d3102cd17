// Tests of the whole command: periods in which the gallery never opens.
import ../helpers { span }
import ../main { run }
import ../samples { MuseumJson, closed_for, example, lines_of_light, loans_json, position_json }

with main

// README.md's example with Hare spent, and Print Room closed for the second period.
fn closed_all_summer() -> MuseumJson {
  var file = example()
  file.works[0].allowance = 40_000
  file.galleries[0].exceptions.append(closed_for(span("2027-06-01", "2027-08-30")))
  file
}

test "a work isn't hung just for a closure" {
  expect run(closed_all_summer()) == 0
  expect Stdout.out == """
    Hanging plan as of 2027-01-07

    Lines of Light, 2027-03-02 to 2027-11-28
      Position            From        To          Work                Days lit  Lux-hours
      Print Room, North   2027-03-02  2027-11-28  D3 Study of Hands        156     57,675
      Print Room, Alcove  2027-03-02  2027-08-30  D2 Harbour at Dusk        78     20,131
      Print Room, Alcove  2027-08-31  2027-11-28  D4 Irises                 78     20,254

      Swaps
        2027-08-31  Print Room, Alcove  take down D2, hang D4

      Higher choices passed over
        Print Room, North   2027-03-02  D1 would get 67,750 lux-hours in 2022-06-01 to 2027-05-31, and is allowed 40,000
        Print Room, North   2027-08-31  D1 would get 67,925 lux-hours in 2022-11-29 to 2027-11-28, and is allowed 40,000
        Print Room, Alcove  2027-08-31  D2 is on loan to Basel, 2027-10-01 to 2028-01-31

    Availability for 90 days in Print Room at 50 lux
      Work                On 2027-01-07  Next available  Last booked day  Available after that
      D1 Hare             resting        2028-08-30
      D2 Harbour at Dusk  resting        2028-02-01      2028-01-31       2028-02-01
      D3 Study of Hands   resting        2027-11-29      2027-11-28       2027-11-29
      D4 Irises           resting        2027-01-07      2027-11-28       2027-11-29

    """
}

test "the next work goes up for a closure, if the last can't stay" {
  var file = closed_all_summer()
  file.works[2].more.push(loans_json([("Basel", "2027-07-01", "2027-09-30", 0)]))
  file.exhibitions = [lines_of_light([position_json("North", "D1 D3 D4")])]
  expect run(file) == 0
  expect Stdout.out == """
    Hanging plan as of 2027-01-07

    Lines of Light, 2027-03-02 to 2027-11-28
      Position           From        To          Work               Days lit  Lux-hours
      Print Room, North  2027-03-02  2027-05-31  D3 Study of Hands        78     28,750
      Print Room, North  2027-06-01  2027-11-28  D4 Irises                78     28,925

      Swaps
        2027-06-01  Print Room, North  take down D3, hang D4

      Higher choices passed over
        Print Room, North  2027-03-02  D1 would get 67,750 lux-hours in 2022-06-01 to 2027-05-31, and is allowed 40,000
        Print Room, North  2027-08-31  D1 would get 67,925 lux-hours in 2022-11-29 to 2027-11-28, and is allowed 40,000
        Print Room, North  2027-08-31  D3 is on loan to Basel, 2027-07-01 to 2027-09-30

    Availability for 90 days in Print Room at 50 lux
      Work                On 2027-01-07  Next available  Last booked day  Available after that
      D1 Hare             resting        2028-08-30
      D2 Harbour at Dusk  resting        2027-01-07      2028-01-31       2028-02-01
      D3 Study of Hands   resting        2027-10-01      2027-09-30       2027-10-01
      D4 Irises           resting        2027-01-07      2027-11-28       2027-11-29

    """
}
