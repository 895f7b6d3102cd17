import ./days { Span }
import ./helpers { drawing, hung_at, period, slot }
import ./work { Work }

// Fills one position from nothing, with these choices for each period.
fn filled(works: [Work], wanted: [List<Size>]) -> List<Size?> {
  var plan = Plan.empty(works, List.filled_by(wanted.size, nth => slot(period(nth), wanted[nth])))
  fill(edit plan)
  plan.hung
}

fn up_already() -> Work {
  Work { ..drawing(999), rest_days: 365, commitments: [hung_at("North")] }
}

test "a work stays up from hung, through periods that it couldn't have alone" {
  expect filled([drawing(999), up_already()], [[0, 1], [0, 1], [1]]) == [1, 1, 1]
}

test "a work can't return to a gap without its rest" {
  expect filled([drawing(999), up_already()], [[0, 1], [0], [1]]) == [0, 0, none]
}

test "one work may have all 16 periods, and a group of 17 is left alone" {
  (size, chosen) = each<(Size, Size?)>((16, 0), (17, none))
  expect filled([up_already()], List.filled<List<Size>>(size, [0])) == List.filled(size, chosen)
}

test "a period isn't emptied, even to fill two others" {
  twice_as_long = Span { first: period(2).first, last: period(3).last }
  slots = [period(0), period(1), twice_as_long].map(days => slot(days, [0]))
  var plan = Plan.empty([drawing(20, 12)], slots)
  expect plan.try_hang(2, 0)
  fill(edit plan)
  expect plan.hung == [none, none, 0]
}
