import ./helpers { drawing, slot, span }

fn either_work(first: Str, last: Str) -> Slot { slot(span(first, last), [0, 1]) }

test "a work can't hang in two slots that share a day" {
  var plan = Plan.empty(
    [drawing(99), drawing(99)],
    [either_work("2027-03-01", "2027-03-10"), either_work("2027-03-10", "2027-03-20")],
  )

  expect plan.try_hang(0, 0)
  expect not plan.try_hang(1, 0)
  expect plan.hung == [0, none]
}

test "planned displays use up the allowance, until they're taken down or replaced" {
  var plan = Plan.empty(
    [drawing(19), drawing(19)],
    [either_work("2027-03-01", "2027-03-10"), either_work("2027-03-11", "2027-03-20")],
  )

  expect plan.try_hang(1, 0)
  expect not plan.try_hang(0, 0)
  if each(true, false) { plan.take_down(1) } else { expect plan.try_hang(1, 1) }
  expect plan.try_hang(0, 0)
}
