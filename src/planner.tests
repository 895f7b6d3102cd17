import ./days { Span }
import ./helpers { drawing, lit, slot, span, sturdy, walls }

fn january() -> Span { span("2027-01-01", "2027-01-31") }
fn february() -> Span { span("2027-02-01", "2027-02-28") }
fn march() -> Span { span("2027-03-01", "2027-03-31") }

test "a first choice stays up while it has light, and then a substitute takes over" {
  works = [drawing(60, 12), drawing(99, 12)]
  slots = [january(), february(), march()].map(days => slot(days, [0, 1]))
  expect arrange(works, slots).hung == [0, 0, 1]
}

test "a substitute covers a loan, and the first choice comes back" {
  works = [drawing(99, 12, [lit(span("2027-02-10", "2027-02-12"))]), drawing(99, 12)]
  slots = [january(), february(), march()].map(days => slot(days, [0, 1]))
  expect arrange(works, slots).hung == [0, 1, 0]
}

test "a work goes to the position that ranks it highest, and the earlier one wins a tie" {
  works = [drawing(99), drawing(99), drawing(99), drawing(99)]
  slots = [slot(january(), [0, 3]), slot(january(), [0, 1, 2]), slot(january(), [1, 3])]
  expect arrange(works, slots).hung == [0, 2, 1]
}

test "a slot is left empty rather than overexpose a work" {
  expect arrange([drawing(30)], [slot(january(), [0]), slot(march(), [])]).hung == [none, none]
}

expect arrange([], []).hung == []

test "a position gives up its first choice to one that has no other" {
  works = [drawing(99), drawing(99)]
  expect arrange(works, [slot(january(), [0, 1]), slot(january(), [0])]).hung == [1, 0]
}

test "a chain of positions moves along to fill a gap" {
  works = List.filled(41, drawing(99))
  slots = List.filled_by(40, at => slot(january(), [at, at + 1])) + [slot(january(), [0])]
  expect arrange(works, slots).hung == List.filled_by<Size?>(41, at => (at + 1) % 41)
}

test "light is saved for the period when the substitute is away" {
  works = [drawing(60, 12), drawing(99, 12, [lit(march())])]
  slots = [january(), february(), march()].map(days => slot(days, [0, 1]))
  expect arrange(works, slots).hung == [1, 0, 0]
}

test "two short periods give up a work for a long one" {
  works = [drawing(61, 12), drawing(99, 12)]
  spring = span("2027-04-01", "2027-05-31")
  slots = [slot(january(), [0, 1]), slot(february(), [0, 1]), slot(spring, [0])]
  expect arrange(works, slots).hung == [1, 1, 0]
}

test "nothing moves if the gap would only move too" {
  works = [drawing(99), drawing(99)]
  slots = [slot(january(), [0, 1]), slot(january(), [1, 0]), slot(january(), [0, 1])]
  expect arrange(works, slots).hung == [0, 1, none]
}

type Choice = Int where 0 <= it < 5

// Tries every way to give the positions different works.
fn most_fillable(positions: [List<Size>], taken: [Size]) -> Int {
  choices = positions.first() else return 0
  var best = most_fillable(positions[1..], taken)
  for work in choices {
    if not taken.has(work) {
      best = max(best, 1 + most_fillable(positions[1..], taken + [work]))
    }
  }

  best
}

test "in a single period, as many positions are filled as can be" (wanted: [(Choice, Choice); 6]) {
  positions = wanted.map(((first, second)) => Set.of<Size>([first, second]).keys())
  plan = arrange(List.filled(5, drawing(99)), positions.map(choices => slot(january(), choices)))
  expect plan.hung.count(work => work is not none) == most_fillable(positions, [])
}

test "a chain that runs into a dead end is undone, before another fills the gap" {
  works = List.filled(5, drawing(99))
  wanted: List<List<Size>> = [[0, 1], [1, 0], [2, 3], [3, 4], [0, 2]]
  slots = wanted.map(choices => slot(january(), choices))
  expect arrange(works, slots).hung == [0, 1, 3, 4, 2]
}

test "a stay carries on through several periods to reach a gap" {
  expect walls([sturdy(0, [0, 4]), sturdy(99)], [("01", ".....")]) == "11111"
}

test "two stays are joined to fill a gap between them" {
  expect walls([sturdy(0, [0, 2, 4]), sturdy(each(20, 30))], [("01", ".....")]) == "11111"
}

test "a whole stay gives up its work to a gap that's alongside the middle of it" {
  works = [sturdy(99), sturdy(0), sturdy(0, [1])]
  expect walls(works, [("01", "..."), ("20", "...")]) == "111 202"
}

test "a long stay gives up only what the work needs for a gap, and its rest on each side" {
  works = [sturdy(15), sturdy(0), sturdy(0, [4])]
  expect walls(works, [("01", "........."), ("20", ".........")]) == "001111100 222202222"
}

test "a stay starts later, if it can't last until the substitute is back" {
  works = [Work { ..sturdy(each(0, 99)), longest_days: 20 }, sturdy(0, [1, 2])]
  expect walls(works, [("01", "...")]) == "100"
}

test "a gap is left, if filling it would break a rest or make a run too long" {
  substitute = Work { ..sturdy(99), longest_days: 29 }
  expect walls([sturdy(0, [0, 2]), substitute], [("01", "...")]) == "10-"
}

test "all of a position's stays shift, if that's the only way to fill it" {
  works = [Work { ..sturdy(99), longest_days: 20 }, Work { ..sturdy(20), longest_days: 20 }]
  expect walls(works, [("01", ".....")]) == "10011"
}

test "a position with too many arrangements to try is left as it was" {
  // The period before the loan would run straight on into it.
  works = List.filled(9, Work { ..sturdy(0, [31]), longest_days: 10 })
  expect walls(works, [("012345678", ".".repeat(32))]) == "01".repeat(15) + "--"
}
