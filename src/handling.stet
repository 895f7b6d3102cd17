// The limits on how a work is handled, whatever light it has to spare.
import ./days { Span }
import ./work { Commitment, RestDays, Work }

// A wall position, whichever exhibition has it.
pub data Place { gallery: Text, name: Text }

// Days on show: a history entry, a loan, or one period on a wall. Spells that follow on at one
// place make up a stay, and one that has no place is a stay of its own.
pub data Spell { days: Span, place: Place? = none }

// A journey names the borrower, and a run that's too long gives its whole length.
pub type Objection = travels(Text) | needs_rest | too_long(days: Int, allowed: Int)

fn spell_for(commitment: Commitment) -> Spell {
  days = commitment.display.days
  :hung(name) = commitment.kind else return Spell { days }
  Spell { days, place: Place { gallery: commitment.gallery, name } }
}

pub fn spells_of(work: Work, planned: [Spell]) -> List<Spell> {
  work.commitments.map(commitment => spell_for(commitment)) + planned
}

// Returns the first rule that `spell` would break, if the work also has `spells`.
pub fn objection(work: Work, spells: [Spell], spell: Spell) -> Objection? {
  if work.journey_during(spell.days) is some(loan) { return :travels(loan.gallery) }
  if cuts_rest_short(spells, spell, work.rest_days) { return :needs_rest }
  if work.longest_days is some(allowed) {
    days = run_around(spells, spell.days).size()
    if days > allowed { return :too_long(days, allowed) }
  }

  none
}

fn cuts_rest_short(spells: [Spell], spell: Spell, rest_days: RestDays) -> Bool {
  if rest_days == 0 { return false }
  stay = stay_of(spells, spell)
  spells.any(other => {
    other.days.has_any_of(spell.days.first - rest_days, stay.first - 1)
      or other.days.has_any_of(stay.last + 1, spell.days.last + rest_days)
  })
}

// Returns the days of the stay that `spell` is part of, or would be.
pub fn stay_of(spells: [Spell], spell: Spell) -> Span {
  if spell.place is none { return spell.days }
  run_around(spells.filter(other => other.place == spell.place), spell.days)
}

// Whether the work would come down for these days, and return without its rest. It was planned for
// them, and `planned` is what's left.
pub fn would_interrupt(work: Work, planned: [Spell], days: Span) -> Bool {
  spells = spells_of(work, planned)
  comes_down = spells.any(spell => spell.days.has(days.first - 1))
  goes_up = spells.any(spell => spell.days.has(days.last + 1))
  planned.any(spell => {
    (comes_down and spell.days.has_any_of(days.last + 1, days.first - 1 + work.rest_days))
      or (goes_up and spell.days.has_any_of(days.last + 1 - work.rest_days, days.first - 1))
  })
}

// Widens the days for as long as the spells carry on without a break. Spells that are in order of
// date take one pass each way.
fn run_around(spells: [Spell], days: Span) -> Span {
  var first = days.first, last = days.last
  while spells.any(spell => spell.days.has(first - 1)) {
    for spell in reverse spells {
      if spell.days.has(first - 1) { first = spell.days.first }
    }
  }

  while spells.any(spell => spell.days.has(last + 1)) {
    for spell in spells {
      if spell.days.has(last + 1) { last = spell.days.last }
    }
  }

  Span { first, last }
}
