part of groups

spec fn is_linked(slots: [Slot], slot: Size, other: Size) -> Bool {
  other < slots.size and every members: List<Size> {
    if is_self_contained(slots, members) and members.has(slot) { members.has(other) }
  }
}

spec fn are_in_group_of(slots: [Slot], members: [Size], slot: Size) -> Bool {
  members.all_distinct(member => member)
    and every member in members { is_linked(slots, slot, member) }
}

proof fn too_many_are_linked(slots: [Slot], linked: [Size], slot: Size) {
  require are_in_group_of(slots, linked, slot) and linked.size > largest_group
  claim not is_in_small_group(slots, slot)

  prove every members: List<Size> {
    if is_self_contained(slots, members) and members.has(slot) { members.size >= linked.size }
  } by {
    pigeonhole(linked, member => member, members)
  }
}
