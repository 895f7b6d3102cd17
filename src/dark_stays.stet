// Any work has the light to hang while its gallery is closed, but it would be handled for nothing.
import ./handling { is_at }
import ./plan { Plan }
import ./days { Span }

// No work hangs only in the dark where the one before or after it could take its place.
pub spec fn has_no_needless_dark_stay(plan: Plan) -> Bool {
  opaque
  every opening in 0..plan.slots.size { not opens_needless_stay(plan, opening) }
}

spec fn opens_needless_stay(plan: Plan, opening: Size) -> Bool {
  opaque
  any days: Span {
    plan.is_dark_stay(opening, days)
      and (has_heir_on(plan, opening, days, days.first - 1)
        or has_heir_on(plan, opening, days, days.last + 1))
  }
}

// The work that the position has on this day could take all of the stay.
spec fn has_heir_on(plan: Plan, opening: Size, days: Span, day: Int) -> Bool {
  opening < plan.slots.size and any heir: Size {
    is_at(plan.spells(heir), plan.slots[opening].spell().place, day)
      and plan.could_hand_over(opening, days, heir)
  }
}
