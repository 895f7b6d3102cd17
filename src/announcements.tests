import ./helpers { drawing, hung_at, lit, period, sturdy, walls }
import ./work { Commitment, Work }

test "an announced period gets the light before earlier ones do" {
  expect walls([drawing(20, 12), drawing(999)], [("01", "...0")]) == "0110"
}

test "an announced work hangs however it's ranked, here or elsewhere" {
  works = List.filled(3, drawing(999))
  expect walls(works, [("01", "..."), ("20", ".0.")]) == "010 202"
}

test "an announced work isn't moved to fill a gap, in a small group or a large one" {
  more = each(0, 20)
  dots = ".".repeat(more)
  expect walls(List.filled(2, drawing(999)), [("0", "..{dots}"), ("10", ".0{dots}")])
    == "0-{"0".repeat(more)} 10{"1".repeat(more)}"
}

test "an announced work's other periods still give it up to fill a gap" {
  more = each(0, 20)
  works = [drawing(20, 12), drawing(999, 1, [lit(period(3))])]
  expect walls(works, [("01", "..0.{".".repeat(more)}")]) == "1100{"1".repeat(more)}"
}

test "an announcement that would break a rule is refused, with the reason" {
  loan = Commitment { kind: :loan(1), gallery: "Abroad", display: lit(period(2)) }
  (work, reason) = each<(Work, Text)>(
    (drawing(19), "would get 20 lux-hours in 2027-01-21 to 2027-02-20, and is allowed 19"),
    (drawing(999, 1, [lit(period(1))]), "is on loan to Abroad, 2027-02-11 to 2027-02-20"),
    (Work { ..drawing(999), commitments: [loan] }, "travels for its loan to Abroad"),
    (Work { ..drawing(999, 1, [lit(period(2))]), rest_days: 5 }, "needs 5 days of rest"),
    (Work { ..drawing(999), longest_days: 19 }, "would be on show for 20 days, and is allowed 19"),
  )

  expect walls([work, drawing(999)], [("01", "00")])
    == "Show: Hall, Wall 0 has drawing announced for 2027-02-11, but drawing {reason}"
}

test "a work that's announced for two places at once is refused" {
  expect walls([drawing(999)], [("0", "0"), ("0", "0")])
    == "Show: Hall, Wall 1 has drawing announced for 2027-02-01, but drawing hangs at Hall, Wall 0"
}

test "a work stays up between its announced periods, just if it couldn't rest" {
  works = [sturdy(30), drawing(999)]
  expect walls(works, [("10", ".0..0.")]) == "100001"
  expect walls(works, [("10", "0...0.")]) == "011101"
}

test "a work stays up from hung to reach its announced period" {
  works = [Work { ..sturdy(30), commitments: [hung_at("Wall 0")] }, drawing(999)]
  expect walls(works, [("10", "..0.")]) == "0001"
}

test "a first choice that needs rest goes up early, and stays into its announced period" {
  expect walls([sturdy(30), sturdy(30)], [("01", "...0.")]) == "00000"
}

test "an earlier stay isn't joined to an announced one, if no period between is free by itself" {
  expect walls([sturdy(30), sturdy(30)], [("01", "....0.")]) == "011100"
}

test "those stays are joined if there's no substitute, in a small group or a large one" {
  more = each(0, 20)
  expect walls([sturdy(30)], [("0", "....0.{".".repeat(more)}")]) == "0".repeat(6 + more)
}

test "a work that can neither rest nor stay up is refused" {
  (work, periods) = each<(Work, Text)>(
    (sturdy(30), "0.10"),
    (Work { ..sturdy(30), longest_days: each(20, 39) }, "0..0"),
    (Work { ..drawing(39, 12), rest_days: 30 }, "0..0"),
  )

  expect walls([work, drawing(999)], [("10", periods)])
    == "Show: Hall, Wall 0 has drawing announced for 2027-03-03, but drawing needs 30 days of rest"
}
