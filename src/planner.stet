// Chooses the work for each slot. Slots that come first in the list win ties.
import ./gaps
import ./plan { Plan, Slot }
import ./work { Work }

pub fn arrange(take works: List<Work>, take slots: List<Slot>) -> Plan {
  claim identical(result.works, old works) and identical(result.slots, old slots)
  claim is_settled(result)

  var plan = Plan.empty(works, slots)
  settle(edit plan)
  loop {
    has_filled = gaps.fill(edit plan)
    settle(edit plan)
    if not has_filled { return plan }
  }
}

// A choice that's free to hang in a slot is never passed over for a lower one, or for an empty
// wall.
pub spec fn is_settled(plan: Plan) -> Bool {
  every slot in 0..plan.slots.size {
    every rank in 0..plan.slots[slot].choices.size { not is_wrongly_passed_over(plan, slot, rank) }
  }
}

spec fn is_wrongly_passed_over(plan: Plan, slot: Int, rank: Int) -> Bool {
  choices = plan.slots[slot].choices
  plan.is_free(choices[rank], plan.slots[slot].display)
    and every higher in 0..=rank { plan.hung[slot] != choices[higher] }
}

// Moves slots up to higher choices until none can move. All the first choices are tried before any
// second choice, so a work isn't used up as a substitute when another position wants it most.
fn settle(edit plan: Plan) {
  claim identical(plan.works, old plan.works) and identical(plan.slots, old plan.slots)
  claim is_settled(plan)

  ranks = plan.slots.map(slot => slot.choices.size).max() else return
  loop {
    var has_changed = false
    for rank in 0..ranks {
      invariant has_changed or every done in 0..rank { is_rank_settled(plan, done) }

      if promote(edit plan, rank) { has_changed = true }
    }

    if not has_changed { return }
  }
}

spec fn is_rank_settled(plan: Plan, rank: Int) -> Bool {
  every slot in 0..plan.slots.size {
    if 0 <= rank < plan.slots[slot].choices.size { not is_wrongly_passed_over(plan, slot, rank) }
  }
}

// Gives each slot its choice of this rank, if that's a step up and it's free. Returns whether any
// slot changed.
fn promote(edit plan: Plan, rank: Size) -> Bool {
  claim identical(plan.works, old plan.works) and identical(plan.slots, old plan.slots)
  claim result or (identical(plan, old plan) and is_rank_settled(plan, rank))

  var has_changed = false
  for slot in 0..plan.slots.size {
    invariant has_changed or identical(plan, old plan)
    invariant has_changed or every done in 0..slot {
      if rank < plan.slots[done].choices.size { not is_wrongly_passed_over(plan, done, rank) }
    }

    if rank < plan.rank(slot) and plan.try_hang(slot, plan.slots[slot].choices[rank]) {
      has_changed = true
    }
  }

  has_changed
}
