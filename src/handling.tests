import ./helpers { drawing, span }

// Days of March 2027.
fn spell(first: Int, last: Int) -> Spell {
  Spell { days: span("2027-03-{first.zero_pad(2)}", "2027-03-{last.zero_pad(2)}") }
}

test "a run takes in the spells on both sides, in any order, until there's a day off" {
  spells = [spell(16, 20), spell(6, 10), spell(13, 15), spell(22, 30), spell(3, 5), spell(1, 1)]
  expect objection(Work { ..drawing(0), longest_days: 18 }, spells, spell(11, 12)) is none
  expect objection(Work { ..drawing(0), longest_days: 17 }, spells, spell(11, 12))
    == :too_long(18, 17)
}

test "a run that's already too long doesn't stop a separate one" {
  expect objection(Work { ..drawing(0), longest_days: 2 }, [spell(1, 9)], spell(11, 12)) is none
}

const north = Place { gallery: "Hall", name: "North" }
const south = Place { gallery: "Hall", name: "South" }
const north_abroad = Place { gallery: "Abroad", name: "North" }

fn at(place: Place, first: Int, last: Int) -> Spell { Spell { ..spell(first, last), place } }

fn resting(rest_days: RestDays) -> Work { Work { ..drawing(0), rest_days } }

test "rest is the days in between, before a spell or after it" {
  other = each(spell(1, 5), at(north, 1, 5), spell(17, 20), at(north, 17, 20))
  expect objection(resting(4), [other], at(north, 10, 12)) is none
  expect objection(resting(5), [other], at(north, 10, 12)) == :needs_rest
}

test "a stay carries on only at the same position in the same gallery" {
  stay = [at(north, 1, 5), at(north, 6, 9), at(north, 13, 20)]
  expect objection(resting(99), stay, at(north, 10, 12)) is none
  other = each(at(south, 1, 9), at(north_abroad, 1, 9), spell(1, 9))
  expect objection(resting(1), [other], each(at(north, 10, 12), spell(10, 12))) == :needs_rest
}

test "rest is counted from the planned days, and not from the start of their stay" {
  too_soon = [spell(1, 4), at(north, 5, 9)]
  expect objection(resting(5), too_soon, at(north, 10, 12)) is none
  expect objection(resting(6), too_soon, at(north, 10, 12)) == :needs_rest
}
