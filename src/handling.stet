// The limits on how a work is handled, whatever light it has to spare.
part proofs/handling

import time { DayNumber }
import ./days { Span }
import ./place { Place }
import ./work { Commitment, RestDays, Work }

// Days on show: a history entry, a loan, or one period on a wall. Spells that follow on at one
// place make up a stay, and one that has no place is a stay of its own. The place is borrowed,
// since the planner makes millions of these.
pub data Spell { days: Span, place: read Place? = none }

// A journey names the borrower, and a run that's too long gives its whole length.
pub type Objection = travels(Text) | needs_rest | too_long(days: Int, allowed: Int)

pub spec fn is_on_show(spells: [Spell], day: Int) -> Bool {
  any spell in spells { spell.days.first <= day <= spell.days.last }
}

pub spec fn is_at(spells: [Spell], place: Place?, day: Int) -> Bool {
  place is not none and any spell in spells {
    spell.place == place and spell.days.first <= day <= spell.days.last
  }
}

// The work is at the place for all of these days, but not the day before or the day after.
pub spec fn is_stay(spells: [Spell], place: Place?, days: Span) -> Bool {
  every day in days.first..=days.last { is_at(spells, place, day) }
    and not is_at(spells, place, days.first - 1)
    and not is_at(spells, place, days.last + 1)
}

// Any day on show that's too near the spell is in its stay, so the work doesn't move in between.
pub spec fn is_rested(spells: [Spell], spell: Spell, rest_days: Int) -> Bool {
  first = spell.days.first
  last = spell.days.last
  every shown: Int, between: Int {
    if is_on_show(spells, shown)
        and (first - rest_days <= shown <= between < first
          or last < between <= shown <= last + rest_days) {
      is_at(spells, spell.place, between)
    }
  }
}

// If the work hung for `days`, it would be on show for all of the run around them.
pub spec fn is_run(spells: [Spell], days: Span, run: Span) -> Bool {
  run.contains(days)
    and every day in run.first..=run.last { days.has(day) or is_on_show(spells, day) }
}

pub spec fn is_short_enough(spells: [Spell], days: Span, longest_days: Int) -> Bool {
  every run: Span {
    if is_run(spells, days, run) { run.size() <= longest_days }
  }
}

// The spell keeps all three rules, if the work also has `spells`.
pub spec fn allows(work: Work, spells: [Spell], spell: Spell) -> Bool {
  every day in spell.days.first..=spell.days.last { not work.travels_on(day) }
    and is_rested(spells, spell, work.rest_days)
    and if work.longest_days is some(longest) { is_short_enough(spells, spell.days, longest) }
}

pub spec fn is_well_handled(work: Work, planned: [Spell]) -> Bool {
  opaque
  every spell in planned { allows(work, all_spells(work, planned), spell) }
}

pub spec fn all_spells(work: Work, planned: [Spell]) -> [Spell] {
  work.commitments.map(commitment => spell_for(commitment)) + planned
}

fn spell_for(commitment: Commitment) -> Spell {
  days = commitment.display.days
  :hung(place) = commitment.kind else return Spell { days }
  Spell { days, place }
}

pub fn spells_of(work: Work, take planned: List<Spell>) -> List<Spell> {
  claim result == all_spells(work, old planned)

  work.commitments.map(commitment => spell_for(commitment)) + planned
}

// If `hung` has the work anywhere from `start` on, it has been there since the day before.
pub spec fn went_up_before(work: Work, start: Int) -> Bool {
  every place: Place, day: Int, earlier: Int {
    if is_at(all_spells(work, []), place, day) and start - 1 <= earlier <= day {
      is_at(all_spells(work, []), place, earlier)
    }
  }
}

// Whether an entry in `hung` has the work at the place on that day.
pub fn is_up_at(work: Work, place: Place, day: Int) -> Bool {
  claim result == is_at(all_spells(work, []), place, day)

  work.commitments.any(commitment => {
    commitment.display.days.has(day) and spell_for(commitment).place == place
  })
}

// Returns the first rule that `spell` would break, if the work also has `spells`.
pub fn objection(work: Work, spells: [Spell], spell: Spell) -> Objection? {
  claim (result is none) == allows(work, spells, spell)

  if work.journey_during(spell.days) is some(loan) { return :travels(loan.gallery) }
  if cuts_rest_short(spells, spell, work.rest_days) { return :needs_rest }
  if work.longest_days is some(allowed) {
    days = run_around(spells, spell.days).size()
    if days > allowed { return :too_long(days, allowed) }
  }

  none
}

// Judges the days of the work's entries in `hung`, from today on, as if they were planned.
pub fn objection_if_left_up(work: Work, spells: [Spell], today: DayNumber) -> Objection? {
  claim (result is none) == every commitment in work.commitments {
    if commitment.kind is :hung(_) and remainder(spell_for(commitment), today) is some(left) {
      allows(work, spells, left)
    }
  }

  for commitment in work.commitments {
    if commitment.kind is not :hung(_) { continue }
    left = remainder(spell_for(commitment), today) else continue
    if objection(work, spells, left) is some(found) { return found }
  }

  none
}

fn remainder(spell: Spell, today: DayNumber) -> Spell? {
  claim every day: Int {
    (result is some(left) and left.place == spell.place and left.days.has(day))
      == (spell.days.has(day) and day >= today)
  }

  days = try Span.of_days(max(spell.days.first, today), spell.days.last)
  Spell { days, place: spell.place }
}

fn cuts_rest_short(spells: [Spell], spell: Spell, rest_days: RestDays) -> Bool {
  claim result == not is_rested(spells, spell, rest_days)

  if rest_days == 0 { return false }
  stay = stay_of(spells, spell)
  spells.any(other => {
    other.days.has_any_of(spell.days.first - rest_days, stay.first - 1)
      or other.days.has_any_of(stay.last + 1, spell.days.last + rest_days)
  })
}

// Returns the days of the stay that `spell` is part of, or would be.
pub fn stay_of(spells: [Spell], spell: Spell) -> Span {
  claim result.contains(spell.days)
  claim every day in result.first..=result.last {
    spell.days.has(day) or is_at(spells, spell.place, day)
  }

  claim not is_at(spells, spell.place, result.first - 1)
    and not is_at(spells, spell.place, result.last + 1)

  if spell.place is none { return spell.days }
  run_around(spells.filter(other => other.place == spell.place), spell.days)
}

// The work would come down for these days, and return without its rest. It was planned for them,
// and `planned` is what's left.
pub spec fn is_interrupted(work: Work, planned: [Spell], days: Span) -> Bool {
  any spell in planned {
    is_interruption(all_spells(work, planned), days, spell, work.rest_days)
  }
}

spec fn is_interruption(spells: [Spell], days: Span, spell: Spell, rest_days: Int) -> Bool {
  (is_on_show(spells, days.first - 1) and days.last < spell.days.first < days.first + rest_days)
    or (is_on_show(spells, days.last + 1) and days.last - rest_days < spell.days.last < days.first)
}

// Widens the days for as long as the spells carry on without a break. Spells that are in order of
// date take one pass each way.
fn run_around(spells: [Spell], days: Span) -> Span {
  claim is_run(spells, days, result)
  claim not is_on_show(spells, result.first - 1) and not is_on_show(spells, result.last + 1)

  var first = days.first, last = days.last
  while spells.any(spell => spell.days.has(first - 1)) {
    decreases first - Int.min_value()
    invariant first <= days.first and every day in first..days.first { is_on_show(spells, day) }

    spec before = first
    for spell in reverse spells {
      invariant first <= before and every day in first..days.first { is_on_show(spells, day) }

      if spell.days.has(first - 1) { first = spell.days.first }
    }
  }

  while spells.any(spell => spell.days.has(last + 1)) {
    decreases Int.max_value() - last

    // This mirrors the loop above.
    invariant days.last <= last and every day in days.last + 1..=last { is_on_show(spells, day) }

    spec before = last
    for spell in spells {
      invariant before <= last and every day in days.last + 1..=last { is_on_show(spells, day) }

      if spell.days.has(last + 1) { last = spell.days.last }
    }
  }

  Span { first, last }
}
