// Slots are in one group if they share a choice, directly or through other slots. What hangs in one
// group makes no difference to any other.
part proofs/groups

import ./covers { largest_group }
import ./plan { Plan, Slot }

// None of the members' choices is wanted anywhere else, so they make up whole groups.
spec fn is_self_contained(slots: [Slot], members: [Size]) -> Bool {
  every member in members { has_rivals_of(slots, members, member) }
}

spec fn has_rivals_of(slots: [Slot], members: [Size], member: Size) -> Bool {
  member < slots.size
    and every work in slots[member].choices { has_all_wanting(slots, members, work) }
}

spec fn has_all_wanting(slots: [Slot], members: [Size], work: Size) -> Bool {
  every slot in 0..slots.size {
    if slots[slot].choices.has(work) { members.has(slot) }
  }
}

pub spec fn is_in_small_group(slots: [Slot], slot: Size) -> Bool {
  any members: List<Size> {
    members.has(slot) and members.size <= 16 and is_self_contained(slots, members)
  }
}

pub spec fn is_small_group(slots: [Slot], members: [Size]) -> Bool {
  members.size <= largest_group
    and members.strictly_sorted((a, b) => a < b)
    and is_self_contained(slots, members)
}

// Returns the slot's group in order, or none as soon as it's known to be too large.
pub fn small_group_of(plan: Plan, slot: Size) -> List<Size>? {
  require slot < plan.slots.size
  claim (result is not none) == is_in_small_group(plan.slots, slot)
  claim if result is some(group) { group.has(slot) and is_small_group(plan.slots, group) }

  var members: List<Size> = [slot], done: Size = 0
  while done < members.size {
    decreases largest_group - done
    invariant done <= members.size <= largest_group and members.has(slot)
    invariant are_in_group_of(plan.slots, members, slot)
    invariant every member in members[..done] { has_rivals_of(plan.slots, members, member) }

    member = members[done]
    for at, work in plan.slots[member].choices {
      invariant every seen in plan.slots[member].choices[..at] {
        has_all_wanting(plan.slots, members, seen)
      }

      wanted = plan.wanting(work)
      prove every other in wanted { is_linked(plan.slots, slot, other) }
      if not try_add(edit members, wanted) {
        proof too_many_are_linked(plan.slots, members, slot)
        return none
      }
    }

    done += 1
  }

  members.sorted()
}

// Returns false as soon as there are too many.
fn try_add(edit members: List<Size>, more: [Size]) -> Bool {
  proved require members.size <= largest_group and members.all_distinct(member => member)
  claim result == (members.size <= largest_group) and members.all_distinct(member => member)
  claim (old members).is_prefix_of(members)
  claim every member in members { (old members).has(member) or more.has(member) }
  claim if result {
    every slot in more { members.has(slot) }
  }

  for slot in more {
    members.push_unique(slot)
    if members.size > largest_group { return false }
  }

  true
}
