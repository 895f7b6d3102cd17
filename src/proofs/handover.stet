part of plan

spec fn is_handover(
  plan: Plan,
  after: [Size?],
  opening: Size,
  days: Span,
  work: Size,
  heir: Size,
) -> Bool {
  opening < plan.slots.size
    and plan.hung[opening] == work
    and heir != work
    and heir < plan.works.size
    and plan.is_dark_stay(opening, days)
    and plan.is_handed_over(after, opening, days, heir)
}

spec fn has_room_for_stay(plan: Plan, days: Span, work: Size, heir: Size) -> Bool {
  every slot in 0..plan.slots.size {
    if plan.has_during(slot, work, days) {
      plan.slots[slot].choices.has(heir) and plan.has_room(heir, plan.slots[slot].display)
    }
  }
}

pub proof fn slots_make_up_the_stay(plan: Plan, opening: Size, days: Span, work: Size) {
  require opening < plan.slots.size
    and plan.hung[opening] == work
    and plan.is_dark_stay(opening, days)

  spec place = plan.slots[opening].spell().place
  spec planned = planned_spells(plan.slots, plan.hung, work)
  claim every day in days.first..=days.last { is_at(planned, place, day) }
  claim every slot in 0..plan.slots.size {
    if plan.has_during(slot, work, days) {
      plan.slots[slot].spell().place == place and days.contains(plan.slots[slot].display.days)
    }
  } by {
    prove is_at(planned, place, max(days.first, plan.slots[slot].display.days.first))
    prove plan.spells(work).has(plan.slots[slot].spell())
  }
}

proof fn only_the_heir_can_object(
  plan: Plan,
  after: [Size?],
  opening: Size,
  days: Span,
  work: Size,
  heir: Size,
) {
  require is_handover(plan, after, opening, days, work, heir)
  require has_room_for_stay(plan, days, work, heir)

  spec stay = Spell { days, place: plan.slots[opening].place }
  claim handles_works_well(plan.works, plan.slots, after)
    == allows(plan.works[heir], plan.spells(heir), stay)

  giving_way(plan, after, opening, days, work, heir)
  taking_over(plan, after, opening, days, work, heir)
  prove every other in 0..plan.works.size {
    if other != work and other != heir {
      is_well_handled(plan.works[other], planned_spells(plan.slots, after, other))
    }
  } by {
    same_spells(plan.slots, after, plan.hung, other)
  }
}

proof fn giving_way(plan: Plan, after: [Size?], opening: Size, days: Span, work: Size, heir: Size) {
  require is_handover(plan, after, opening, days, work, heir)

  spec fewer = planned_spells(plan.slots, after, work)
  claim is_well_handled(plan.works[work], fewer)

  slots_make_up_the_stay(plan, opening, days, work)
  spec more = planned_spells(plan.slots, plan.hung, work)
  spec stay = Spell { days, place: plan.slots[opening].place }
  handling.a_stay_can_be_dropped(plan.works[work], fewer, more, stay)
}

proof fn taking_over(
  plan: Plan,
  after: [Size?],
  opening: Size,
  days: Span,
  work: Size,
  heir: Size,
) {
  require is_handover(plan, after, opening, days, work, heir)
  require has_room_for_stay(plan, days, work, heir)

  spec more = planned_spells(plan.slots, after, heir)
  spec stay = Spell { days, place: plan.slots[opening].place }
  claim is_well_handled(plan.works[heir], more) == allows(plan.works[heir], plan.spells(heir), stay)

  slots_make_up_the_stay(plan, opening, days, work)

  spec fewer = planned_spells(plan.slots, plan.hung, heir)
  prove every commitment in plan.works[heir].commitments {
    not commitment.display.days.overlaps(days)
  }

  prove every spell in fewer { not spell.days.overlaps(days) }

  handling.only_the_whole_matters(plan.works[heir], fewer, more, stay)
}

proof fn a_handover_moves_no_light(
  plan: Plan,
  after: [Size?],
  opening: Size,
  days: Span,
  work: Size,
  heir: Size,
) {
  require is_handover(plan, after, opening, days, work, heir)
  claim every other: Size, window: Span {
    planned_exposure(plan.slots, after, other, window)
      == planned_exposure(plan.slots, plan.hung, other, window)
  }
}

proof fn the_heir_has_room(
  plan: Plan,
  other: Plan,
  opening: Size,
  days: Span,
  work: Size,
  heir: Size,
) {
  require plan.has_same_works_and_slots(other)
    and is_handover(plan, other.hung, opening, days, work, heir)
  claim has_room_for_stay(plan, days, work, heir)

  a_handover_moves_no_light(plan, other.hung, opening, days, work, heir)
}

proof fn is_a_possible_handover(plan: Plan, other: Plan, opening: Size, days: Span, heir: Size) {
  require plan.has_same_works_and_slots(other)
    and plan.is_handed_over(other.hung, opening, days, heir)
  claim plan.could_hand_over(opening, days, heir)
}
