import ./helpers { drawing, span }

// Days of March 2027.
fn spell(first: Int, last: Int) -> Spell {
  Spell { days: span("2027-03-{first.zero_pad(2)}", "2027-03-{last.zero_pad(2)}") }
}

test "a run takes in the spells on both sides, in any order, until there's a day off" {
  spells = [spell(16, 20), spell(6, 10), spell(13, 15), spell(22, 30), spell(3, 5), spell(1, 1)]
  expect objection(Work { ..drawing(0), longest_days: 18 }, spells, spell(11, 12)) is none
  expect objection(Work { ..drawing(0), longest_days: 17 }, spells, spell(11, 12))
    == :too_long(18, 17)
}

test "a run that's already too long doesn't stop a separate one" {
  expect objection(Work { ..drawing(0), longest_days: 2 }, [spell(1, 9)], spell(11, 12)) is none
}

fn at(name: Str, first: Int, last: Int, gallery: Str = "Hall") -> Spell {
  Spell { ..spell(first, last), place: Place { gallery, name } }
}

fn resting(rest_days: RestDays) -> Work { Work { ..drawing(0), rest_days } }

test "rest is the days in between, before a spell or after it" {
  other = each(spell(1, 5), at("North", 1, 5), spell(17, 20), at("North", 17, 20))
  expect objection(resting(4), [other], at("North", 10, 12)) is none
  expect objection(resting(5), [other], at("North", 10, 12)) == :needs_rest
}

test "a stay carries on only at the same position in the same gallery" {
  stay = [at("North", 1, 5), at("North", 6, 9), at("North", 13, 20)]
  expect objection(resting(99), stay, at("North", 10, 12)) is none
  other = each(at("South", 1, 9), at("North", 1, 9, "Abroad"), spell(1, 9))
  expect objection(resting(1), [other], each(at("North", 10, 12), spell(10, 12))) == :needs_rest
}

test "rest is counted from the planned days, and not from the start of their stay" {
  too_soon = [spell(1, 4), at("North", 5, 9)]
  expect objection(resting(5), too_soon, at("North", 10, 12)) is none
  expect objection(resting(6), too_soon, at("North", 10, 12)) == :needs_rest
}
