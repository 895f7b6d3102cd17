// The limits on how a work is handled, whatever light it has to spare.
import ./days { Span }
import ./work { Commitment, Work }

// A wall position, whichever exhibition has it.
pub data Place { gallery: Text, name: Text }

// Days on show: a history entry, a loan, or one period on a wall. Spells that follow on at one
// place make up a stay, and one that has no place is a stay of its own.
pub data Spell { days: Span, place: Place? = none }

// A journey names the borrower, and a run that's too long gives its whole length.
pub type Objection = travels(Text) | too_long(days: Int, allowed: Int)

fn spell_for(commitment: Commitment) -> Spell {
  days = commitment.display.days
  :hung(name) = commitment.kind else return Spell { days }
  Spell { days, place: Place { gallery: commitment.gallery, name } }
}

pub fn committed_spells(work: Work) -> List<Spell> {
  work.commitments.map(commitment => spell_for(commitment))
}

// Returns the first rule that `spell` would break, if the work also has `spells`.
pub fn objection(work: Work, spells: [Spell], spell: Spell) -> Objection? {
  if work.journey_during(spell.days) is some(loan) { return :travels(loan.gallery) }
  if work.longest_days is some(allowed) {
    days = run_around(spells, spell.days).size()
    if days > allowed { return :too_long(days, allowed) }
  }

  none
}

// Widens the days for as long as the spells carry on without a break. Spells that are in order of
// date take one pass each way.
fn run_around(spells: [Spell], days: Span) -> Span {
  var first = days.first, last = days.last
  while spells.any(spell => spell.days.has(first - 1)) {
    for spell in reverse spells {
      if spell.days.has(first - 1) { first = spell.days.first }
    }
  }

  while spells.any(spell => spell.days.has(last + 1)) {
    for spell in spells {
      if spell.days.has(last + 1) { last = spell.days.last }
    }
  }

  Span { first, last }
}
