part of plan

// Checking the work that goes up and the one that comes down is as good as checking the whole plan.
proof fn only_two_works_are_affected(plan: Plan, slot: Size, chosen: Size?) {
  require slot < plan.slots.size
  require if chosen is some(work) { plan.has_room(work, plan.slots[slot].display) }

  spec after = plan.hung.with_item_at(slot, chosen)
  claim handles_works_well(plan.works, plan.slots, after)
    == (not plan.is_needed_for_stay(slot)
      and if chosen is some(work) { plan.would_allow(slot, work) })

  prove every work in 0..plan.works.size {
    is_well_handled(plan.works[work], planned_spells(plan.slots, after, work))
      == if chosen == work {
        plan.would_allow(slot, work)
      } else {
        plan.hung[slot] != work or not plan.is_needed_for_stay(slot)
      }
  } by {
    if chosen == work {
      going_up(plan, slot, work)
    } else if plan.hung[slot] == work {
      coming_down(plan, slot, work)
      same_spells(plan.slots, after, plan.hung.with_item_at(slot, none), work)
    }
  }
}

proof fn going_up(plan: Plan, slot: Size, work: Size) {
  require slot < plan.slots.size and plan.has_room(work, plan.slots[slot].display)

  spec fewer = planned_spells(plan.slots, plan.hung, work)
  spec more = planned_spells(plan.slots, plan.hung.with_item_at(slot, work), work)
  claim is_well_handled(plan.works[work], more) == plan.would_allow(slot, work)

  handling.only_the_new_spell_matters(plan.works[work], fewer, more, plan.slots[slot].spell())
}

proof fn coming_down(plan: Plan, slot: Size, work: Size) {
  require slot < plan.slots.size and plan.hung[slot] == work

  spec fewer = planned_spells(plan.slots, plan.hung.with_item_at(slot, none), work)
  spec more = planned_spells(plan.slots, plan.hung, work)
  claim is_well_handled(plan.works[work], fewer) == not plan.is_needed_for_stay(slot)

  handling.only_an_interruption_matters(plan.works[work], fewer, more, plan.slots[slot].spell())
}

proof fn same_spells(slots: [Slot], one: [Size?], other: [Size?], work: Int) {
  require every slot in 0..slots.size { holds(one, slot, work) == holds(other, slot, work) }
  claim planned_spells(slots, one, work) == planned_spells(slots, other, work)

  filter_same(
    range_list(0, slots.size),
    slot => holds(one, slot, work),
    slot => holds(other, slot, work),
  )
}

proof fn filter_twice(
  items: [Int],
  first: fn(Int) -> Bool,
  second: fn(Int) -> Bool,
  both: fn(Int) -> Bool,
) {
  require every item in items { both(item) == (first(item) and second(item)) }
  decreases items.size
  claim items.filter(first).filter(second) == items.filter(both)

  if items.size > 0 { filter_twice(items[..items.size - 1], first, second, both) }
}

proof fn only_holders_give_light(
  slots: [Slot],
  hung: [Size?],
  work: Int,
  window: Span,
  count: Int,
) {
  require count >= 0
  decreases count
  claim range_list(0, count)
      .filter(slot => holds(hung, slot, work))
      .sum(slot => exposure_from(slots, hung, slot, work, window))
    == range_list(0, count).sum(slot => exposure_from(slots, hung, slot, work, window))

  if count > 0 {
    only_holders_give_light(slots, hung, work, window, count - 1)
  }
}
