// Any work has the light to hang while its gallery is closed, but it would be handled for nothing.
part proofs/dark_stays

import ./days { Span }
import ./handling { all_spells, is_at }
import ./place { Place }
import ./plan { Plan, is_in_date_order, slots_make_up_the_stay }

// No work hangs only in the dark where the one before or after it could take its place.
pub spec fn has_no_needless_dark_stay(plan: Plan) -> Bool {
  opaque
  every opening in 0..plan.slots.size { not opens_needless_stay(plan, opening) }
}

spec fn opens_needless_stay(plan: Plan, opening: Size) -> Bool {
  opaque
  any days: Span {
    plan.is_dark_stay(opening, days)
      and (has_heir_on(plan, opening, days, days.first - 1)
        or has_heir_on(plan, opening, days, days.last + 1))
  }
}

// The work that the position has on this day could take all of the stay.
spec fn has_heir_on(plan: Plan, opening: Size, days: Span, day: Int) -> Bool {
  any heir: Size { is_heir_on(plan, opening, days, day, heir) }
}

spec fn is_heir_on(plan: Plan, opening: Size, days: Span, day: Int, heir: Size) -> Bool {
  opening < plan.slots.size
    and is_at(plan.spells(heir), plan.slots[opening].spell().place, day)
    and plan.could_hand_over(opening, days, heir)
}

// Has stays give way until none can, since each frees a work that another may be waiting for.
pub fn give_way(edit plan: Plan) {
  proved require is_in_date_order(plan.works, plan.slots)
  claim plan.has_same_works_and_slots(old plan)
  claim has_no_needless_dark_stay(plan) and differs_only_in_the_dark(old plan, plan)

  loop {
    decreases stay_count(plan)
    invariant differs_only_in_the_dark(old plan, plan)

    spec at_start = stay_count(plan)
    var has_changed = false
    for opening in 0..plan.slots.size {
      invariant stay_count(plan) + Int(has_changed) <= at_start
      invariant has_changed or every done in 0..opening { not opens_needless_stay(plan, done) }

      if try_give_way(edit plan, opening) { has_changed = true }
    }

    if not has_changed { return }
  }
}

// No slot is filled or emptied, and no work that can be seen is changed.
spec fn differs_only_in_the_dark(before: Plan, after: Plan) -> Bool {
  before.has_same_works_and_slots(after) and every slot, chosen in after.hung {
    chosen == before.hung[slot]
      or (before.slots[slot].is_dark and chosen is not none and before.hung[slot] is not none)
  }
}

fn try_give_way(edit plan: Plan, opening: Size) -> Bool {
  proved require is_in_date_order(plan.works, plan.slots) and opening < plan.slots.size
  claim result == opens_needless_stay(old plan, opening)
  claim if result { has_fewer_stays(old plan, plan) } else { identical(plan, old plan) }

  days = dark_stay_from(plan, opening) else return false
  try_heir_on(edit plan, opening, days, days.first - 1)
    or try_heir_on(edit plan, opening, days, days.last + 1)
}

// Returns the days of the stay that opens with the slot, if there is one and it's wholly dark.
fn dark_stay_from(plan: Plan, opening: Size) -> Span? {
  require opening < plan.slots.size
  claim every days: Span { (result == days) == plan.is_dark_stay(opening, days) }

  if not plan.slots[opening].is_dark { return none }
  work = try plan.hung[opening]
  days = handling.stay_of(plan.spells_of(work), plan.slots[opening].spell())
  is_dark = days.first == plan.slots[opening].display.days.first
    and plan.works[work].commitment_during(days) is none
    and plan.slots_during(work, days).all(slot => plan.slots[slot].is_dark)

  if is_dark { days } else { none }
}

fn try_heir_on(edit plan: Plan, opening: Size, days: Span, day: Int) -> Bool {
  proved require is_in_date_order(plan.works, plan.slots) and plan.is_dark_stay(opening, days)
  proved require day == days.first - 1 or day == days.last + 1
  claim result == has_heir_on(old plan, opening, days, day)
  claim if result { has_fewer_stays(old plan, plan) } else { identical(plan, old plan) }

  choices = copy plan.slots[opening].choices
  for at, heir in choices {
    invariant identical(plan, old plan)
    invariant every tried in choices[..at] { not is_heir_on(old plan, opening, days, day, tried) }

    if has_at(plan, heir, opening, day) and plan.try_hand_over(opening, days, heir) {
      proof two_stays_become_one(old plan, plan, opening, days, day, heir)
      return true
    }
  }

  false
}

// Whether the work is at the slot's position on that day, by `hung` or by the plan.
fn has_at(plan: Plan, work: Size, slot: Size, day: Int) -> Bool {
  claim result == is_at(plan.spells(work), plan.slots[slot].spell().place, day)

  place = plan.slots[slot].spell().place
  plan.spells_of(work).any(spell => spell.days.has(day) and spell.place == place)
}
