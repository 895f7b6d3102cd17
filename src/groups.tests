import ./helpers { drawing, slot, span }

fn plan_with(wanted: [List<Size>]) -> Plan {
  january = span("2027-01-01", "2027-01-31")
  Plan.empty(List.filled(20, drawing(99)), wanted.map(choices => slot(january, choices)))
}

test "slots are in one group if they share a choice, directly or through others" {
  plan = plan_with([[0], [3], [1, 2], [], [2, 0], [3, 4]])
  expect small_group_of(plan, each(0, 2, 4)) == [0, 2, 4]
  expect small_group_of(plan, each(1, 5)) == [1, 5]
  expect small_group_of(plan, 3) == [3]
}

test "a group of 16 is small, and one of 17 isn't" {
  size = each(16, 17)
  plan = plan_with(List.filled_by<List<Size>>(size, at => [at, at + 1]))
  expect (small_group_of(plan, each(0, 8, 15)) is none) == (size == 17)
}
