// Hangs the works that the public has been told about, before anything else is planned.
import ./museum { Mistake }
import ./plan { Plan, keeps_filled }
import ./reasons { why_not }

pub spec fn has_all_announced(plan: Plan) -> Bool {
  every at, slot in plan.slots {
    if slot.is_announced { plan.hung[at] == slot.choices[0] }
  }
}

// Fails if they can't all hang within the rules.
pub fn hang_all(edit plan: Plan) {
  claim identical(plan.works, old plan.works) and identical(plan.slots, old plan.slots)
  claim if succeeds { has_all_announced(plan) }

  for slot in 0..plan.slots.size {
    if plan.slots[slot].is_announced { hang(edit plan, slot, plan.slots[slot].choices[0]) }
  }
}

// A work that couldn't rest after its last stay here has to stay up through the periods between.
fn hang(edit plan: Plan, slot: Size, work: Size) {
  proved require slot < plan.slots.size and plan.slots[slot].choices.has(work)
  claim identical(plan.works, old plan.works) and identical(plan.slots, old plan.slots)
  claim if succeeds {
    keeps_filled(old plan.hung, plan.hung) and plan.hung[slot] == work
  }

  way = plan.way_to(slot, work)
  for step in way {
    if not plan.try_hang(step, work) { break }
  }

  if plan.try_hang(slot, work) { return }

  // The reason mustn't count periods that nobody announced.
  for step in reverse way { _ = plan.try_take_down(step) }
  fail cannot_be_kept(plan, slot, work)
}

fn cannot_be_kept(plan: Plan, index: Size, work: Size) -> Mistake {
  slot = plan.slots[index]
  id = plan.works[work].id
  Mistake {
    message: "{slot.wall.exhibition}: {slot.wall} has {id} announced for "
      + "{slot.display.days.first_date()}, but {id} {why_not(plan, work, index)}",
  }
}
