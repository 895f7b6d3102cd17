// Hangs the works that the public has been told about, before anything else is planned.
import ./museum { Mistake }
import ./plan { Plan }
import ./reasons { why_not }

// Fails if they can't all hang within the rules.
pub fn hang_all(edit plan: Plan) {
  for slot in 0..plan.slots.size {
    if not plan.slots[slot].is_announced { continue }
    work = plan.slots[slot].choices[0]
    if not plan.try_hang(slot, work) { fail cannot_be_kept(plan, slot, work) }
  }
}

fn cannot_be_kept(plan: Plan, index: Size, work: Size) -> Mistake {
  slot = plan.slots[index]
  id = plan.works[work].id
  Mistake {
    message: "{slot.wall.exhibition}: {slot.wall} has {id} announced for "
      + "{slot.display.days.first_date()}, but {id} {why_not(plan, work, index)}",
  }
}
