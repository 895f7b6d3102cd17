import ./helpers { drawing, span }

// Days of March 2027.
fn spell(first: Int, last: Int) -> Spell {
  Spell { days: span("2027-03-{first.zero_pad(2)}", "2027-03-{last.zero_pad(2)}") }
}

test "a run takes in the spells on both sides, in any order, until there's a day off" {
  spells = [spell(16, 20), spell(6, 10), spell(13, 15), spell(22, 30), spell(3, 5), spell(1, 1)]
  expect objection(Work { ..drawing(0), longest_days: 18 }, spells, spell(11, 12)) is none
  expect objection(Work { ..drawing(0), longest_days: 17 }, spells, spell(11, 12))
    == :too_long(18, 17)
}

test "a run that's already too long doesn't stop a separate one" {
  expect objection(Work { ..drawing(0), longest_days: 2 }, [spell(1, 9)], spell(11, 12)) is none
}
