import ./helpers { drawing, slot, span }

fn either_work(first: Str, last: Str) -> Slot { slot(span(first, last), [0, 1]) }

test "a work can't hang in two slots that share a day" {
  var plan = Plan.empty(
    [drawing(99), drawing(99)],
    [either_work("2027-03-01", "2027-03-10"), either_work("2027-03-10", "2027-03-20")],
  )

  expect plan.try_hang(0, 0)
  expect not plan.try_hang(1, 0)
  expect plan.hung == [0, none]
}

test "planned displays use up the allowance, until they're taken down or replaced" {
  var plan = Plan.empty(
    [drawing(19), drawing(19)],
    [either_work("2027-03-01", "2027-03-10"), either_work("2027-03-11", "2027-03-20")],
  )

  expect plan.try_hang(1, 0)
  expect not plan.try_hang(0, 0)
  if each(true, false) { expect plan.try_take_down(1) } else { expect plan.try_hang(1, 1) }
  expect plan.try_hang(0, 0)
}

test "the middle of a stay can only be emptied or replaced if it's as long as the rest" {
  (rest_days, is_allowed) = each((10, true), (11, false))
  var plan = Plan.empty(
    [Work { ..drawing(99), rest_days }, drawing(99)],
    [
      either_work("2027-03-01", "2027-03-10"),
      either_work("2027-03-11", "2027-03-20"),
      either_work("2027-03-21", "2027-03-30"),
    ],
  )

  for at in 0..3 { expect plan.try_hang(at, 0) }
  is_done = if each(true, false) { plan.try_take_down(1) } else { plan.try_hang(1, 1) }
  expect is_done == is_allowed and (plan.hung[1] != 0) == is_allowed
}
