// Slots are in one group if they share a choice, directly or through other slots. What hangs in one
// group makes no difference to any other.
import ./plan { Slot }

// None of the members' choices is wanted anywhere else, so they make up whole groups.
pub spec fn is_self_contained(slots: [Slot], members: [Size]) -> Bool {
  every member in members {
    member < slots.size and every work in slots[member].choices {
      every other in 0..slots.size {
        if slots[other].choices.has(work) { members.has(other) }
      }
    }
  }
}

pub spec fn is_in_small_group(slots: [Slot], slot: Size) -> Bool {
  any members: List<Size> {
    members.has(slot) and members.size <= 16 and is_self_contained(slots, members)
  }
}
