// Hangs the works that the public has been told about, before anything else is planned.
part proofs/announcements

import ./exhibitions { has_no_double_booking }
import ./handling { all_spells, is_at, is_on_show }
import ./museum { Mistake }
import ./plan { Plan, Slot, is_free_unless_resting, is_in_date_order, keeps_filled, planned_spells }
import ./reasons { why_not }
import ./staying_up { has_no_stay_from, is_on_the_way, way_to }
import ./work { Work }

pub spec fn has_all_announced(plan: Plan) -> Bool {
  every at, slot in plan.slots {
    if slot.is_announced { plan.hung[at] == slot.choices[0] }
  }
}

// Some plan keeps every announcement. Like any plan, it keeps every rule.
pub spec fn can_all_be_kept(works: List<Work>, slots: List<Slot>) -> Bool {
  any plan: Plan {
    identical(plan.works, works) and identical(plan.slots, slots) and has_all_announced(plan)
  }
}

pub fn hang_all(edit plan: Plan) {
  proved require is_in_date_order(plan.works, plan.slots)
  proved require every chosen in plan.hung { chosen is none }
  claim plan.has_same_works_and_slots(old plan)
  claim if succeeds { has_all_announced(plan) }
  claim if fails and has_no_double_booking(plan.slots) {
    not can_all_be_kept(plan.works, plan.slots)
  }

  for slot in 0..plan.slots.size {
    // Whatever has been hung so far, no plan could do without.
    invariant every other: Plan {
      if has_no_double_booking(plan.slots)
          and plan.has_same_works_and_slots(other)
          and has_all_announced(other) {
        is_start_of(plan, other, slot)
      }
    }

    if plan.slots[slot].is_announced { hang(edit plan, slot, plan.slots[slot].choices[0]) }
  }
}

// A work that couldn't rest after its last stay here has to stay up through the periods between.
fn hang(edit plan: Plan, slot: Size, work: Size) {
  proved require is_in_date_order(plan.works, plan.slots)
  proved require slot < plan.slots.size and plan.slots[slot].choices.has(work)
  claim plan.has_same_works_and_slots(old plan)
  claim if succeeds {
    keeps_filled(old plan.hung, plan.hung) and plan.hung[slot] == work
  }

  claim every other: Plan {
    if is_next_in(old plan, other, slot, work) { succeeds and is_start_of(plan, other, slot + 1) }
  }

  spec before = plan
  way = way_to(plan, slot, work) + [slot]
  prove every other: Plan {
    if is_next_in(before, other, slot, work) { is_whole_way(before, way, slot, work) }
  } by {
    no_stay_comes_later(before, other, slot, work)
  }

  for at, step in way {
    // Only the steps so far have changed.
    invariant has_taken(before, plan, way[..at], work)

    prove every other: Plan {
      if is_next_in(before, other, slot, work) {
        other.hung[step] == work and plan.is_free(work, step)
      }
    } by {
      next_step_is_free(before, plan, other, way, at, slot, work)
    }

    if plan.try_hang(step, work) { continue }

    // The reason mustn't count periods that nobody announced.
    for taken in reverse way[..at] { _ = plan.try_take_down(taken) }
    fail cannot_be_kept(plan, slot, work)
  }
}

fn cannot_be_kept(plan: Plan, index: Size, work: Size) -> Mistake {
  slot = plan.slots[index]
  id = plan.works[work].id
  Mistake {
    message: "{slot.place.label_in(slot.exhibition)} has {id} announced for "
      + "{slot.display.days.first_date()}, but {id} {why_not(plan, work, index)}",
  }
}
