// Slots are in one group if they share a choice, directly or through other slots. What hangs in one
// group makes no difference to any other.
import ./covers { largest_group }
import ./plan { Plan, Slot }

// None of the members' choices is wanted anywhere else, so they make up whole groups.
pub spec fn is_self_contained(slots: [Slot], members: [Size]) -> Bool {
  every member in members {
    member < slots.size and every work in slots[member].choices {
      every other in 0..slots.size {
        if slots[other].choices.has(work) { members.has(other) }
      }
    }
  }
}

pub spec fn is_in_small_group(slots: [Slot], slot: Size) -> Bool {
  any members: List<Size> {
    members.has(slot) and members.size <= 16 and is_self_contained(slots, members)
  }
}

// Returns the slot's group in order, or none as soon as it's known to be too large.
pub fn small_group_of(plan: Plan, slot: Size) -> List<Size>? {
  var members: List<Size> = [slot], done: Size = 0
  while done < members.size {
    for work in plan.slots[members[done]].choices {
      for other in plan.wanted_in[work] {
        members.push_unique(other)
        if members.size > largest_group { return none }
      }
    }

    done += 1
  }

  members.sorted()
}
