// Tests of the whole command: the dates on which works are next available.
import time { Date }
import ../helpers { span }
import ../main { run }
import ../samples {
  GalleryJson, MuseumJson, all_but_monday, example, hall, last_autumn, loans_json, open_on,
  print_room, study, winter, work_json,
}

with main

test "the options say what a work has to be available for" {
  expect run(winter("A B"), ["--days", "7", "--gallery", "Abroad"]) == 0
  expect Stdout.out.ends_with("""
    Availability for 7 days in Abroad at 50 lux
      Work       On 2027-01-01       Next available  Last booked day  Available after that
      A Study A  hanging as planned  2027-12-28      2027-02-28       2027-12-28
      B Study B  resting             2027-01-01      2027-03-31       2027-04-01

    """)
}

test "asking about a borrower's gallery changes the dates, and not the plan" {
  expect run(example(), ["--days", "30", "--gallery", "Basel"]) == 0
  expect Stdout.out == """
    Hanging plan as of 2027-01-07

    Lines of Light, 2027-03-02 to 2027-11-28
      Position            From        To          Work                Days lit  Lux-hours
      Print Room, North   2027-03-02  2027-05-31  D1 Hare                   78     28,750
      Print Room, North   2027-06-01  2027-11-28  D3 Study of Hands        156     57,850
      Print Room, Alcove  2027-03-02  2027-08-30  D2 Harbour at Dusk       156     40,385
      Print Room, Alcove  2027-08-31  2027-11-28  D4 Irises                 78     20,254

      Swaps
        2027-06-01  Print Room, North   take down D1, hang D3
        2027-08-31  Print Room, Alcove  take down D2, hang D4

      Higher choices passed over
        Print Room, North   2027-06-01  D1 would get 96,675 lux-hours in 2022-08-30 to 2027-08-29, and is allowed 75,000
        Print Room, North   2027-08-31  D1 would get 96,675 lux-hours in 2022-11-29 to 2027-11-28, and is allowed 75,000
        Print Room, Alcove  2027-08-31  D2 is on loan to Basel, 2027-10-01 to 2028-01-31

    Availability for 30 days in Basel at 40 lux
      Work                On 2027-01-07  Next available  Last booked day  Available after that
      D1 Hare             resting        2027-01-07      2027-05-31       2027-06-01
      D2 Harbour at Dusk  resting        2027-01-07      2028-01-31       2028-02-01
      D3 Study of Hands   resting        2027-01-07      2027-11-28       2027-11-29
      D4 Irises           resting        2027-01-07      2027-11-28       2027-11-29

    """
}

test "a display that's too much by one date may still fit in a shorter month" {
  (as_of, answer) = each(("2027-03-01", "not by 2027-04-09"), ("2028-12-31", "2029-02-01"))
  file = hall([work_json("A Study A", allowance: 2800, window_months: 1)])
  expect run(MuseumJson { ..file, as_of }, ["--days", "30"]) == 0
  expect Stdout.out.contains("resting        {answer}\n")
}

test "a work that only fits across a later closure gets that date, whatever else is on loan" {
  loan = `"loans": [{"gallery": "Abroad", "from": "2027-12-01", "to": "2027-12-31"}]`
  var file = hall([study("A", allowance: 8900), each(study("B", [loan]), study("B"))])
  file.galleries[0].exceptions = [`"2028-12-25": "closed"`]
  expect run(file) == 0
  expect Stdout.out.contains("A Study A  resting        2028-09-27\n")
}

// D1 has used all of its allowance. The gallery is shut on Mondays, and for each of the closures.
fn spent_work(closures: [(Str, Str)]) -> MuseumJson {
  var exceptions = List<Text>()
  for (first, last) in closures {
    closure = span(first, last)
    for day in closure.first..=closure.last {
      date = Date.from_day_number(day)
      if date.weekday() != 1 { exceptions.push("\"{date}\": \"closed\"") }
    }
  }

  history = `"history": [{"gallery": "Print Room", "from": "2026-09-01", "to": "2026-12-25"}]`
  works = [
    work_json("D1 Hare", [history], allowance: 40_000),
    work_json("D2 Irises", allowance: 40_000),
  ]
  hours = open_on(all_but_monday, "10:00-18:00")
  gallery = GalleryJson { name: "Print Room", lux: 50, hours, exceptions }
  MuseumJson { ..print_room(works), galleries: [gallery] }
}

test "a spent work isn't available during a refit" {
  expect run(spent_work([("2027-02-01", "2027-05-31")])) == 0
  expect Stdout.out == """
    Hanging plan as of 2027-01-07

    Availability for 90 days in Print Room at 50 lux
      Work       On 2027-01-07  Next available  Last booked day  Available after that
      D1 Hare    resting        2029-09-01
      D2 Irises  resting        2027-01-07

    """
}

test "a closure of 15 days is charged, counting its Mondays, and one of 14 isn't" {
  file = spent_work([("2027-02-01", "2027-02-15"), ("2027-03-03", "2027-03-16")])
  expect run(file, ["--days", "14"]) == 0
  expect Stdout.out == """
    Hanging plan as of 2027-01-07

    Availability for 14 days in Print Room at 50 lux
      Work       On 2027-01-07  Next available  Last booked day  Available after that
      D1 Hare    resting        2027-03-03
      D2 Irises  resting        2027-01-07

    """
}

test "a closure's days before as_of count toward its length" {
  (first, answer) = each(("2026-12-26", "2027-01-11"), ("2026-12-27", "2027-01-07"))
  expect run(spent_work([(first, "2027-01-09")]), ["--days", "1"]) == 0
  expect Stdout.out.contains("D1 Hare    resting        {answer}\n")
}

test "a journey that outlasts the window only delays that work" {
  loan = loans_json([("Abroad", "2026-12-01", "2026-12-31", 366)])
  var file = hall([study("A", [loan]), study("B", [loan], allowance: 1), study("C", allowance: 1)])
  for edit work in file.works { work.window_months = 1 }
  expect run(file) == 0
  expect Stdout.out.contains("""
      A Study A  travelling     2028-01-02         2028-01-01       2028-01-02
      B Study B  travelling     not by 2028-01-10  2028-01-01       not by 2028-01-10
      C Study C  resting        not by 2027-02-09
    """)
}

test "only a shorter display has its length added, even to a not by" {
  works = [
    study("A", [`"longest_days": 1`], allowance: 100),
    study("B", [`"longest_days": 2`], allowance: 100),
    study("C", [`"longest_days": 90`], allowance: 100),
  ]

  expect run(hall(works)) == 0
  expect Stdout.out.ends_with("""
      A Study A  resting        2027-01-01 (1 day)
      B Study B  resting        not by 2028-01-16 (2 days)
      C Study C  resting        not by 2028-01-16

    """)
}

test "availability keeps all three rules" {
  just_ended = loans_json([("Basel", "2026-10-01", "2027-01-03", 7)])
  in_march = loans_json([("Basel", "2027-03-01", "2027-03-31", 5)])
  two_loans = loans_json([
    ("Basel", "2027-01-01", "2027-02-28", 10),
    ("Print Room", "2027-03-05", "2027-04-30", 10),
  ])
  works = [
    work_json("D1 Hare", [`"rest_days": 730`, last_autumn], allowance: 40_000, window_months: 3),
    work_json("D2 Harbour at Dusk", [just_ended]),
    work_json("D3 Study of Hands", [`"longest_days": 42`, in_march]),
    work_json("D4 Irises", [`"longest_days": 30, "rest_days": 100`, two_loans]),
  ]

  expect run(print_room(works)) == 0
  expect Stdout.out == """
    Hanging plan as of 2027-01-07

    Availability for 90 days in Print Room at 50 lux
      Work                On 2027-01-07     Next available        Last booked day  Available after that
      D1 Hare             resting           2028-12-31
      D2 Harbour at Dusk  travelling        2027-01-11            2027-01-10       2027-01-11
      D3 Study of Hands   resting           2027-01-07 (42 days)  2027-04-05       2027-04-06 (42 days)
      D4 Irises           on loan to Basel  2027-08-09 (30 days)  2027-05-10       2027-08-09 (30 days)

    """
}

test "a search ends after the window or a longer rest, unless a shorter display fits" {
  works = [
    work_json("D1 Hare", allowance: 15_000, window_months: 12),
    work_json("D2 Harbour at Dusk", [`"rest_days": 730`], allowance: 15_000, window_months: 12),
    work_json("D3 Study of Hands", [`"longest_days": 42`], allowance: 15_000, window_months: 12),
  ]

  expect run(print_room(works)) == 0
  expect Stdout.out == """
    Hanging plan as of 2027-01-07

    Availability for 90 days in Print Room at 50 lux
      Work                On 2027-01-07  Next available        Last booked day  Available after that
      D1 Hare             resting        not by 2028-06-14
      D2 Harbour at Dusk  resting        not by 2029-06-07
      D3 Study of Hands   resting        2027-01-07 (42 days)

    """
}
