part of plan

// Checking the work that goes up and the one that comes down is as good as checking the whole plan.
proof fn only_two_works_are_affected(plan: Plan, slot: Size, chosen: Size?) {
  require slot < plan.slots.size
  require if chosen is some(work) { plan.has_room(work, plan.slots[slot].display) }

  spec after = plan.hung.with_item_at(slot, chosen)
  claim handles_works_well(plan.works, plan.slots, after)
    == (not plan.is_needed_for_stay(slot)
      and if chosen is some(work) { plan.would_allow(slot, work) })

  prove every work in 0..plan.works.size {
    is_well_handled(plan.works[work], planned_spells(plan.slots, after, work))
      == if chosen == work {
        plan.would_allow(slot, work)
      } else {
        plan.hung[slot] != work or not plan.is_needed_for_stay(slot)
      }
  } by {
    if chosen == work {
      going_up(plan, slot, work)
    } else if plan.hung[slot] == work {
      coming_down(plan, slot, work)
      same_spells(plan.slots, after, plan.hung.with_item_at(slot, none), work)
    }
  }
}

proof fn going_up(plan: Plan, slot: Size, work: Size) {
  require slot < plan.slots.size and plan.has_room(work, plan.slots[slot].display)

  spec fewer = planned_spells(plan.slots, plan.hung, work)
  spec more = planned_spells(plan.slots, plan.hung.with_item_at(slot, work), work)
  claim is_well_handled(plan.works[work], more) == plan.would_allow(slot, work)

  handling.only_the_new_spell_matters(plan.works[work], fewer, more, plan.slots[slot].spell())
}

proof fn coming_down(plan: Plan, slot: Size, work: Size) {
  require slot < plan.slots.size and plan.hung[slot] == work

  spec fewer = planned_spells(plan.slots, plan.hung.with_item_at(slot, none), work)
  spec more = planned_spells(plan.slots, plan.hung, work)
  claim is_well_handled(plan.works[work], fewer) == not plan.is_needed_for_stay(slot)

  handling.only_an_interruption_matters(plan.works[work], fewer, more, plan.slots[slot].spell())
}

// The work could have the slot, if it had no others but these earlier ones.
pub spec fn Plan.is_free_after(self, earlier: [Size], slot: Size, work: Size) -> Bool {
  opaque
  slot < @slots.size
    and work < @works.size
    and every other in earlier { other < @slots.size }
    and @slots[slot].choices.has(work)
    and allows(
      @works[work],
      all_spells(@works[work], earlier.map(other => @slots[other].spell())),
      @slots[slot].spell(),
    )
    and @works[work].fits(earlier.map(other => @slots[other].display), @slots[slot].display)
}

// Any plan can be built up in order of date, so trying the slots in that order misses none.
pub proof fn fits_after_earlier_slots(
  plan: Plan,
  other: Plan,
  earlier: [Size],
  slot: Size,
  work: Size,
) {
  require plan.has_same_works_and_slots(other) and is_in_date_order(plan.works, plan.slots)
  require holds(other.hung, slot, work) and earlier.strictly_sorted((a, b) => a < b)
  require every at: Size {
    earlier.has(at) == (at < slot and holds(other.hung, at, work))
  }

  claim plan.is_free_after(earlier, slot, work)

  prove every at in earlier {
    at < slot and plan.slots[at].display.days.last < plan.slots[slot].display.days.first
  }

  spec spells = earlier.map(at => plan.slots[at].spell())
  spec displays = earlier.map(at => plan.slots[at].display)

  handling.later_spells_are_not_needed(
    plan.works[work],
    planned_spells(plan.slots, other.hung, work),
    spells,
    plan.slots[slot].spell(),
  )

  spec holders = range_list(0, slot).filter(at => holds(other.hung, at, work))
  prove every at in 0..slot {
    if holds(other.hung, at, work) { holders.has(at) }
  }

  prove every at in earlier { holders.has(at) }
  prove every at in holders { 0 <= at < slot and earlier.has(at) }
  same_members_sorted<Int>(earlier, holders, (a, b) => a < b)
  prove every window: Span {
    displays.sum(display => display.exposure_in(window))
        + plan.slots[slot].display.exposure_in(window)
      <= planned_exposure(plan.slots, other.hung, work, window)
  } by {
    prove displays.sum(display => display.exposure_in(window))
      == earlier.sum(at => exposure_from(plan.slots, other.hung, at, work, window))
    only_holders_give_light(plan.slots, other.hung, work, window, slot)
    later_slots_add_light(plan.slots, other.hung, work, window, slot)
  }

  prove plan.works[work].fits(displays, plan.slots[slot].display)
}

pub proof fn fits_alone_or_stayed_up(plan: Plan, other: Plan, slot: Size, work: Size) {
  require plan.has_same_works_and_slots(other) and is_in_date_order(plan.works, plan.slots)
  require holds(other.hung, slot, work)

  spec start = plan.slots[0].display.days.first
  spec spell = plan.slots[slot].spell()
  spec was_up = handling.is_at(all_spells(plan.works[work], []), spell.place, start - 1)
  claim was_up or plan.is_free_after([], slot, work)

  if not was_up {
    handling.no_spells_are_needed(
      plan.works[work],
      planned_spells(plan.slots, other.hung, work),
      spell,
      start,
    )
  }

  prove every window: Span {
    plan.slots[slot].display.exposure_in(window)
      <= planned_exposure(plan.slots, other.hung, work, window)
  } by {
    later_slots_add_light(plan.slots, other.hung, work, window, slot)
  }
}

// A work can have a slot that another plan gives it, when it has only some of the earlier ones.
pub proof fn is_free_unless_resting(plan: Plan, other: Plan, slot: Size, work: Size) {
  require plan.has_same_works_and_slots(other) and is_in_date_order(plan.works, plan.slots)
  require holds(other.hung, slot, work) and plan.hung[slot] is none
  require every at, chosen in plan.hung {
    if chosen == work { at < slot and other.hung[at] == work }
  }

  spec spell = plan.slots[slot].spell()

  require not handling.is_resting(plan.spells(work), spell.days.first, plan.works[work].rest_days)

  claim plan.is_free(work, slot)

  prove every window: Span {
    planned_exposure(plan.slots, plan.hung, work, window)
        + plan.slots[slot].display.exposure_in(window)
      <= planned_exposure(plan.slots, other.hung, work, window)
  } by {
    hanging_moves_the_light(plan.slots, plan.hung, slot, work)
  }

  handling.earlier_spells_are_not_needed(
    plan.works[work],
    planned_spells(plan.slots, other.hung, work),
    planned_spells(plan.slots, plan.hung, work),
    spell,
  )

  only_two_works_are_affected(plan, slot, work)
}

proof fn later_slots_add_light(slots: [Slot], hung: [Size?], work: Size, window: Span, slot: Size) {
  require slot < slots.size and holds(hung, slot, work)
  claim range_list(0, slot).sum(at => exposure_from(slots, hung, at, work, window))
      + slots[slot].display.exposure_in(window)
    <= planned_exposure(slots, hung, work, window)
}

proof fn same_spells(slots: [Slot], one: [Size?], other: [Size?], work: Int) {
  require every slot in 0..slots.size { holds(one, slot, work) == holds(other, slot, work) }
  claim planned_spells(slots, one, work) == planned_spells(slots, other, work)

  filter_same(
    range_list(0, slots.size),
    slot => holds(one, slot, work),
    slot => holds(other, slot, work),
  )
}

proof fn only_holders_give_light(
  slots: [Slot],
  hung: [Size?],
  work: Int,
  window: Span,
  count: Int,
) {
  require count >= 0
  decreases count
  claim range_list(0, count)
      .filter(slot => holds(hung, slot, work))
      .sum(slot => exposure_from(slots, hung, slot, work, window))
    == range_list(0, count).sum(slot => exposure_from(slots, hung, slot, work, window))

  if count > 0 {
    only_holders_give_light(slots, hung, work, window, count - 1)
  }
}

spec fn is_handover(
  plan: Plan,
  after: [Size?],
  opening: Size,
  days: Span,
  work: Size,
  heir: Size,
) -> Bool {
  opening < plan.slots.size
    and plan.hung[opening] == work
    and heir != work
    and heir < plan.works.size
    and plan.is_dark_stay(opening, days)
    and plan.is_handed_over(after, opening, days, heir)
}

spec fn has_room_for_stay(plan: Plan, days: Span, work: Size, heir: Size) -> Bool {
  every slot in 0..plan.slots.size {
    if plan.has_during(slot, work, days) {
      plan.slots[slot].choices.has(heir) and plan.has_room(heir, plan.slots[slot].display)
    }
  }
}

pub proof fn slots_make_up_the_stay(plan: Plan, opening: Size, days: Span, work: Size) {
  require opening < plan.slots.size
    and plan.hung[opening] == work
    and plan.is_dark_stay(opening, days)

  spec place = plan.slots[opening].spell().place
  spec planned = planned_spells(plan.slots, plan.hung, work)
  claim every day in days.first..=days.last { is_at(planned, place, day) }
  claim every slot in 0..plan.slots.size {
    if plan.has_during(slot, work, days) {
      plan.slots[slot].spell().place == place and days.contains(plan.slots[slot].display.days)
    }
  } by {
    prove is_at(planned, place, max(days.first, plan.slots[slot].display.days.first))
    prove plan.spells(work).has(plan.slots[slot].spell())
  }
}

proof fn only_the_heir_can_object(
  plan: Plan,
  after: [Size?],
  opening: Size,
  days: Span,
  work: Size,
  heir: Size,
) {
  require is_handover(plan, after, opening, days, work, heir)
  require has_room_for_stay(plan, days, work, heir)

  spec stay = Spell { days, place: plan.slots[opening].wall.place() }
  claim handles_works_well(plan.works, plan.slots, after)
    == allows(plan.works[heir], plan.spells(heir), stay)

  giving_way(plan, after, opening, days, work, heir)
  taking_over(plan, after, opening, days, work, heir)
  prove every other in 0..plan.works.size {
    if other != work and other != heir {
      is_well_handled(plan.works[other], planned_spells(plan.slots, after, other))
    }
  } by {
    same_spells(plan.slots, after, plan.hung, other)
  }
}

proof fn giving_way(plan: Plan, after: [Size?], opening: Size, days: Span, work: Size, heir: Size) {
  require is_handover(plan, after, opening, days, work, heir)

  spec fewer = planned_spells(plan.slots, after, work)
  claim is_well_handled(plan.works[work], fewer)

  slots_make_up_the_stay(plan, opening, days, work)
  spec more = planned_spells(plan.slots, plan.hung, work)
  spec stay = Spell { days, place: plan.slots[opening].wall.place() }
  handling.a_stay_can_be_dropped(plan.works[work], fewer, more, stay)
}

proof fn taking_over(
  plan: Plan,
  after: [Size?],
  opening: Size,
  days: Span,
  work: Size,
  heir: Size,
) {
  require is_handover(plan, after, opening, days, work, heir)
  require has_room_for_stay(plan, days, work, heir)

  spec more = planned_spells(plan.slots, after, heir)
  spec stay = Spell { days, place: plan.slots[opening].wall.place() }
  claim is_well_handled(plan.works[heir], more) == allows(plan.works[heir], plan.spells(heir), stay)

  slots_make_up_the_stay(plan, opening, days, work)

  spec fewer = planned_spells(plan.slots, plan.hung, heir)
  prove every commitment in plan.works[heir].commitments {
    not commitment.display.days.overlaps(days)
  }

  prove every spell in fewer { not spell.days.overlaps(days) }

  handling.only_the_whole_matters(plan.works[heir], fewer, more, stay)
}

proof fn a_handover_moves_no_light(
  plan: Plan,
  after: [Size?],
  opening: Size,
  days: Span,
  work: Size,
  heir: Size,
) {
  require is_handover(plan, after, opening, days, work, heir)
  claim every other: Size, window: Span {
    planned_exposure(plan.slots, after, other, window)
      == planned_exposure(plan.slots, plan.hung, other, window)
  }
}

proof fn the_heir_has_room(
  plan: Plan,
  other: Plan,
  opening: Size,
  days: Span,
  work: Size,
  heir: Size,
) {
  require plan.has_same_works_and_slots(other)
    and is_handover(plan, other.hung, opening, days, work, heir)
  claim has_room_for_stay(plan, days, work, heir)

  a_handover_moves_no_light(plan, other.hung, opening, days, work, heir)
}

proof fn is_a_possible_handover(plan: Plan, other: Plan, opening: Size, days: Span, heir: Size) {
  require plan.has_same_works_and_slots(other)
    and plan.is_handed_over(other.hung, opening, days, heir)
  claim plan.could_hand_over(opening, days, heir)
}
