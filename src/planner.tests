import ./days { Span }
import ./helpers { drawing, lit, slot, span }

fn january() -> Span { span("2027-01-01", "2027-01-31") }
fn february() -> Span { span("2027-02-01", "2027-02-28") }
fn march() -> Span { span("2027-03-01", "2027-03-31") }

test "a first choice stays up while it has light, and then a substitute takes over" {
  works = [drawing(60, 12), drawing(99, 12)]
  slots = [january(), february(), march()].map(days => slot(days, [0, 1]))
  expect arrange(works, slots).hung == [0, 0, 1]
}

test "a substitute covers a loan, and the first choice comes back" {
  works = [drawing(99, 12, [lit(span("2027-02-10", "2027-02-12"))]), drawing(99, 12)]
  slots = [january(), february(), march()].map(days => slot(days, [0, 1]))
  expect arrange(works, slots).hung == [0, 1, 0]
}

test "a work goes to the position that ranks it highest, and the earlier one wins a tie" {
  works = [drawing(99), drawing(99), drawing(99), drawing(99)]
  slots = [slot(january(), [0, 3]), slot(january(), [0, 1, 2]), slot(january(), [1, 3])]
  expect arrange(works, slots).hung == [0, 2, 1]
}

test "a slot is left empty rather than overexpose a work" {
  expect arrange([drawing(30)], [slot(january(), [0]), slot(march(), [])]).hung == [none, none]
}

expect arrange([], []).hung == []
