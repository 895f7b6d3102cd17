// Says why a work can't have a slot.
import ./plan { Plan }

// The work mustn't be free to hang there, so that one of these reasons applies.
pub fn why_not(plan: Plan, index: Size, wanted_for: Size) -> Text {
  work = plan.works[index]
  display = plan.slots[wanted_for].display
  if work.commitment_during(display.days) is some(commitment) {
    return "is {commitment.kind.phrase()} {commitment.gallery}, {commitment.display.days}"
  }

  for at, slot in plan.slots {
    if plan.hung[at] == index and slot.display.days.overlaps(display.days) {
      return "hangs at {slot.wall}"
    }
  }

  peak = work.peak(plan.displays_of(index) + [display], display.days)
  if peak.lux_hours > work.allowance {
    return "would get {peak.lux_hours.with_commas()} lux-hours in {peak.window}, "
      + "and is allowed {work.allowance.with_commas()}"
  }

  match plan.objection(wanted_for, index) {
    some(:travels(gallery)) => "travels for its loan to {gallery}"
    some(:needs_rest) => "needs {work.rest_days.with_noun("day")} of rest"
    some(:too_long(days, allowed)) =>
      "would be on show for {days.with_noun("day")}, and is allowed {allowed.with_commas()}"
    none => {
      chosen = plan.hung[wanted_for] else panic("a wall isn't left empty while a choice is free")
      "would interrupt {plan.works[chosen].id}"
    }
  }
}
