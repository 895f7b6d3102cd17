// The limits on how a work is handled, whatever light it has to spare.
import ./days { Span }
import ./work { Work }

// Days on show: a history entry, a loan, or one period on a wall.
pub data Spell { days: Span }

// A journey names the borrower, and a run that's too long gives its whole length.
pub type Objection = travels(Text) | too_long(days: Int, allowed: Int)

pub fn committed_spells(work: Work) -> List<Spell> {
  work.commitments.map(commitment => Spell { days: commitment.display.days })
}

// Returns the first rule that `spell` would break, if the work also has `spells`.
pub fn objection(work: Work, spells: [Spell], spell: Spell) -> Objection? {
  if work.journey_during(spell.days) is some(loan) { return :travels(loan.gallery) }
  if work.longest_days is some(allowed) {
    days = run_around(spells, spell.days).size()
    if days > allowed { return :too_long(days, allowed) }
  }

  none
}

// Widens the days for as long as the spells carry on without a break. Spells that are in order of
// date take one pass each way.
fn run_around(spells: [Spell], days: Span) -> Span {
  var first = days.first, last = days.last
  while spells.any(spell => spell.days.has(first - 1)) {
    for spell in reverse spells {
      if spell.days.has(first - 1) { first = spell.days.first }
    }
  }

  while spells.any(spell => spell.days.has(last + 1)) {
    for spell in spells {
      if spell.days.has(last + 1) { last = spell.days.last }
    }
  }

  Span { first, last }
}
