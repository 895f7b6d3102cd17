// Says why a work can't have a slot. The warnings use the same words.
import ./handling { Objection }
import ./plan { Plan }
import ./work { Peak, Work }

// The work mustn't be free to hang there, so that one of these reasons applies.
pub fn why_not(plan: Plan, index: Size, wanted_for: Size) -> Text {
  work = plan.works[index]
  display = plan.slots[wanted_for].display
  if work.commitment_during(display.days) is some(commitment) {
    return "is {commitment.kind.phrase()} {commitment.gallery}, {commitment.display.days}"
  }

  for holder in plan.slots_with(index) {
    slot = plan.slots[holder]
    if slot.display.days.overlaps(display.days) { return "hangs at {slot.place}" }
  }

  peak = work.peak(plan.displays_of(index) + [display], display.days)
  if peak.lux_hours > work.allowance { return "would get {overexposure_text(work, peak)}" }

  if plan.objection(wanted_for, index) is some(objection) { return objection_text(work, objection) }
  chosen = plan.hung[wanted_for] else panic("a wall isn't left empty while a choice is free")
  "would interrupt {plan.works[chosen].id}"
}

pub fn overexposure_text(work: Work, peak: Peak) -> Text {
  "{peak.lux_hours.with_commas()} lux-hours in {peak.window}, "
    + "and is allowed {work.allowance.with_commas()}"
}

pub fn objection_text(work: Work, objection: Objection) -> Text {
  match objection {
    :travels(gallery) => "travels for its loan to {gallery}"
    :needs_rest => "needs {work.rest_days.with_noun("day")} of rest"
    :too_long(days, allowed) =>
      "would be on show for {days.with_noun("day")}, and is allowed {allowed.with_commas()}"
  }
}
