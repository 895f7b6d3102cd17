part of plan

// A change to one slot takes its light from the work that was there, and gives it to the new one.
proof fn hanging_moves_the_light(slots: [Slot], hung: [Size?], slot: Size, chosen: Size?) {
  require slot < slots.size == hung.size

  spec after = hung.with_item_at(slot, chosen)
  claim every work: Size, window: Span {
    planned_exposure(slots, after, work, window)
      == planned_exposure(slots, hung, work, window)
        - exposure_from(slots, hung, slot, work, window)
        + exposure_from(slots, after, slot, work, window)
  } by {
    sum_differs_at(
      range_list(0, slots.size),
      slot,
      at => exposure_from(slots, hung, at, work, window),
      at => exposure_from(slots, after, at, work, window),
    )
  }
}

// Checking the work that goes up and the one that comes down is as good as checking the whole plan.
proof fn only_two_works_are_affected(plan: Plan, slot: Size, chosen: Size?) {
  require slot < plan.slots.size
  require if chosen is some(work) { plan.has_room(work, plan.slots[slot].display) }

  spec after = plan.hung.with_item_at(slot, chosen)
  claim handles_works_well(plan.works, plan.slots, after)
    == (not plan.is_needed_for_stay(slot)
      and if chosen is some(work) { plan.would_allow(slot, work) })

  prove every work in 0..plan.works.size {
    is_well_handled(plan.works[work], planned_spells(plan.slots, after, work))
      == if chosen == work {
        plan.would_allow(slot, work)
      } else {
        plan.hung[slot] != work or not plan.is_needed_for_stay(slot)
      }
  } by {
    if chosen == work {
      going_up(plan, slot, work)
    } else if plan.hung[slot] == work {
      coming_down(plan, slot, work)
      same_spells(plan.slots, after, plan.hung.with_item_at(slot, none), work)
    }
  }
}

proof fn going_up(plan: Plan, slot: Size, work: Size) {
  require slot < plan.slots.size and plan.has_room(work, plan.slots[slot].display)

  spec fewer = planned_spells(plan.slots, plan.hung, work)
  spec more = planned_spells(plan.slots, plan.hung.with_item_at(slot, work), work)
  claim is_well_handled(plan.works[work], more) == plan.would_allow(slot, work)

  handling.only_the_new_spell_matters(plan.works[work], fewer, more, plan.slots[slot].spell())
}

proof fn coming_down(plan: Plan, slot: Size, work: Size) {
  require slot < plan.slots.size and plan.hung[slot] == work

  spec fewer = planned_spells(plan.slots, plan.hung.with_item_at(slot, none), work)
  spec more = planned_spells(plan.slots, plan.hung, work)
  claim is_well_handled(plan.works[work], fewer) == not plan.is_needed_for_stay(slot)

  handling.only_an_interruption_matters(plan.works[work], fewer, more, plan.slots[slot].spell())
}

// The work could have the slot, if it had no others but these earlier ones.
pub spec fn Plan.is_free_after(self, earlier: [Size], slot: Size, work: Size) -> Bool {
  opaque
  slot < @slots.size
    and work < @works.size
    and every other in earlier { other < @slots.size }
    and @slots[slot].choices.has(work)
    and allows(
      @works[work],
      all_spells(@works[work], earlier.map(other => @slots[other].spell())),
      @slots[slot].spell(),
    )
    and @works[work].fits(earlier.map(other => @slots[other].display), @slots[slot].display)
}

// Any plan can be built up in order of date, so trying the slots in that order misses none.
pub proof fn fits_after_earlier_slots(
  plan: Plan,
  other: Plan,
  earlier: [Size],
  slot: Size,
  work: Size,
) {
  require plan.has_same_works_and_slots(other) and is_in_date_order(plan.works, plan.slots)
  require holds(other.hung, slot, work) and earlier.strictly_sorted((a, b) => a < b)
  require every at: Size {
    earlier.has(at) == (at < slot and holds(other.hung, at, work))
  }

  claim plan.is_free_after(earlier, slot, work)

  prove every at in earlier {
    at < slot and plan.slots[at].display.days.last < plan.slots[slot].display.days.first
  }

  spec spells = earlier.map(at => plan.slots[at].spell())
  spec displays = earlier.map(at => plan.slots[at].display)

  handling.later_spells_are_not_needed(
    plan.works[work],
    planned_spells(plan.slots, other.hung, work),
    spells,
    plan.slots[slot].spell(),
  )

  spec holders = range_list(0, slot).filter(at => holds(other.hung, at, work))
  prove every at in 0..slot {
    if holds(other.hung, at, work) { holders.has(at) }
  }

  prove every at in earlier { holders.has(at) }
  prove every at in holders { 0 <= at < slot and earlier.has(at) }
  same_members_sorted<Int>(earlier, holders, (a, b) => a < b)
  prove every window: Span {
    displays.sum(display => display.exposure_in(window))
        + plan.slots[slot].display.exposure_in(window)
      <= planned_exposure(plan.slots, other.hung, work, window)
  } by {
    prove displays.sum(display => display.exposure_in(window))
      == earlier.sum(at => exposure_from(plan.slots, other.hung, at, work, window))
    only_holders_give_light(plan.slots, other.hung, work, window, slot)
    later_slots_add_light(plan.slots, other.hung, work, window, slot)
  }

  prove plan.works[work].fits(displays, plan.slots[slot].display)
}

pub proof fn fits_alone_or_stayed_up(plan: Plan, other: Plan, slot: Size, work: Size) {
  require plan.has_same_works_and_slots(other) and is_in_date_order(plan.works, plan.slots)
  require holds(other.hung, slot, work)

  spec start = plan.slots[0].display.days.first
  spec spell = plan.slots[slot].spell()
  spec was_up = handling.is_at(all_spells(plan.works[work], []), spell.place, start - 1)
  claim was_up or plan.is_free_after([], slot, work)

  if not was_up {
    handling.no_spells_are_needed(
      plan.works[work],
      planned_spells(plan.slots, other.hung, work),
      spell,
      start,
    )
  }

  prove every window: Span {
    plan.slots[slot].display.exposure_in(window)
      <= planned_exposure(plan.slots, other.hung, work, window)
  } by {
    later_slots_add_light(plan.slots, other.hung, work, window, slot)
  }
}

// A work can have a slot that another plan gives it, when it has only some of the earlier ones.
pub proof fn is_free_unless_resting(plan: Plan, other: Plan, slot: Size, work: Size) {
  require plan.has_same_works_and_slots(other) and is_in_date_order(plan.works, plan.slots)
  require holds(other.hung, slot, work) and plan.hung[slot] is none
  require every at, chosen in plan.hung {
    if chosen == work { at < slot and other.hung[at] == work }
  }

  spec spell = plan.slots[slot].spell()

  require not handling.is_resting(plan.spells(work), spell.days.first, plan.works[work].rest_days)

  claim plan.is_free(work, slot)

  prove every window: Span {
    planned_exposure(plan.slots, plan.hung, work, window)
        + plan.slots[slot].display.exposure_in(window)
      <= planned_exposure(plan.slots, other.hung, work, window)
  } by {
    hanging_moves_the_light(plan.slots, plan.hung, slot, work)
  }

  handling.earlier_spells_are_not_needed(
    plan.works[work],
    planned_spells(plan.slots, other.hung, work),
    planned_spells(plan.slots, plan.hung, work),
    spell,
  )

  only_two_works_are_affected(plan, slot, work)
}

proof fn later_slots_add_light(slots: [Slot], hung: [Size?], work: Size, window: Span, slot: Size) {
  require slot < slots.size and holds(hung, slot, work)
  claim range_list(0, slot).sum(at => exposure_from(slots, hung, at, work, window))
      + slots[slot].display.exposure_in(window)
    <= planned_exposure(slots, hung, work, window)
}

proof fn same_spells(slots: [Slot], one: [Size?], other: [Size?], work: Int) {
  require every slot in 0..slots.size { holds(one, slot, work) == holds(other, slot, work) }
  claim planned_spells(slots, one, work) == planned_spells(slots, other, work)

  filter_same(
    range_list(0, slots.size),
    slot => holds(one, slot, work),
    slot => holds(other, slot, work),
  )
}

proof fn only_holders_give_light(
  slots: [Slot],
  hung: [Size?],
  work: Int,
  window: Span,
  count: Int,
) {
  require count >= 0
  decreases count
  claim range_list(0, count)
      .filter(slot => holds(hung, slot, work))
      .sum(slot => exposure_from(slots, hung, slot, work, window))
    == range_list(0, count).sum(slot => exposure_from(slots, hung, slot, work, window))

  if count > 0 {
    only_holders_give_light(slots, hung, work, window, count - 1)
  }
}
