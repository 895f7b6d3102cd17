part of announcements

// Only the first `count` slots have been filled, and `other` has the same works in them.
spec fn is_start_of(plan: Plan, other: Plan, count: Int) -> Bool {
  plan.has_same_works_and_slots(other) and every at, chosen in plan.hung {
    chosen is none or (at < count and other.hung[at] == chosen)
  }
}

spec fn is_next_in(plan: Plan, other: Plan, slot: Size, work: Size) -> Bool {
  is_in_date_order(plan.works, plan.slots)
    and has_no_double_booking(plan.slots)
    and slot < plan.slots.size
    and is_start_of(plan, other, slot)
    and other.hung[slot] == work
}

spec fn is_whole_way(plan: Plan, way: [Size], slot: Size, work: Size) -> Bool {
  way.strictly_sorted((a, b) => a < b) and every step: Size {
    way.has(step) == (step == slot or is_on_the_way(plan, step, slot, work))
  }
}

spec fn has_taken(before: Plan, now: Plan, steps: [Size], work: Size) -> Bool {
  before.has_same_works_and_slots(now) and every at, chosen in now.hung {
    if steps.has(at) { chosen == work } else { chosen == before.hung[at] }
  }
}

proof fn no_stay_comes_later(plan: Plan, other: Plan, slot: Size, work: Size) {
  require is_next_in(plan, other, slot, work)
  claim has_no_stay_from(plan, slot, slot, work)

  spec goal = plan.slots[slot].spell()

  prove not is_at(all_spells(plan.works[work], []), goal.place, goal.days.first)
}

// On a day that both plans show the work, they have it in the same place.
proof fn places_agree(plan: Plan, other: Plan, slot: Size, work: Size) {
  require is_next_in(plan, other, slot, work)

  spec place = plan.slots[slot].spell().place
  claim every day: Int {
    if is_on_show(plan.spells(work), day) {
      is_on_show(other.spells(work), day)
        and is_at(plan.spells(work), place, day) == is_at(other.spells(work), place, day)
    }
  }
}

proof fn the_way_is_forced(plan: Plan, other: Plan, step: Size, slot: Size, work: Size) {
  require is_next_in(plan, other, slot, work)
  require is_on_the_way(plan, step, slot, work)
  claim other.hung[step] == work

  spec goal = plan.slots[slot].spell()
  spec day = plan.slots[step].display.days.first
  prove handling.allows(plan.works[work], other.spells(work), goal)
  places_agree(plan, other, slot, work)
  prove is_at(other.spells(work), goal.place, day) and not is_at(plan.spells(work), goal.place, day)
  prove is_at(planned_spells(plan.slots, other.hung, work), goal.place, day)
}

// Between the work's last day on show and the slot, each day is in a slot that's on the way.
proof fn the_way_is_unbroken(
  plan: Plan,
  other: Plan,
  step: Size,
  slot: Size,
  work: Size,
  shown: Int,
) {
  require is_next_in(plan, other, slot, work)
  require step < plan.slots.size and has_no_stay_from(plan, step, slot, work)

  spec goal = plan.slots[slot].spell()
  spec eve = plan.slots[step].display.days.first - 1

  require is_on_show(plan.spells(work), shown)
    and goal.days.first - plan.works[work].rest_days <= shown <= eve < goal.days.first

  claim is_on_show(plan.spells(work), eve) or any earlier in 0..step {
    is_on_the_way(plan, earlier, slot, work) and plan.slots[earlier].display.days.has(eve)
  }

  prove handling.allows(plan.works[work], other.spells(work), goal)
  places_agree(plan, other, slot, work)
  prove is_at(other.spells(work), goal.place, eve) and is_at(plan.spells(work), goal.place, shown)
  if not is_on_show(plan.spells(work), eve) {
    prove is_at(planned_spells(plan.slots, other.hung, work), goal.place, eve)
    prove every at, held in plan.slots {
      if other.hung[at] == work
          and held.spell().place == goal.place
          and held.display.days.has(eve) {
        at < step and is_on_the_way(plan, at, slot, work)
      }
    } by {
      prove plan.hung[at] != work
      prove shown < held.display.days.first
    }
  }
}

proof fn next_step_is_free(
  before: Plan,
  now: Plan,
  other: Plan,
  way: [Size],
  at: Size,
  slot: Size,
  work: Size,
) {
  require is_next_in(before, other, slot, work)
  require is_whole_way(before, way, slot, work) and at < way.size
  require has_taken(before, now, way[..at], work)

  spec step = way[at]
  claim step < now.slots.size and other.hung[step] == work and now.is_free(work, step)

  spec goal = before.slots[slot].spell()
  spec first = before.slots[step].display.days.first
  spec rest_days = before.works[work].rest_days
  no_stay_comes_later(before, other, slot, work)
  prove every taken in way { other.hung[taken] == work } by {
    if taken != slot { the_way_is_forced(before, other, taken, slot, work) }
  }

  prove has_no_stay_from(before, step, slot, work)
  prove every held in 0..before.slots.size {
    if before.hung[held] == work { held < step }
  } by {
    prove handling.allows(before.works[work], other.spells(work), goal)
    places_agree(before, other, slot, work)
    prove is_on_show(before.spells(work), before.slots[held].display.days.first)
    prove before.slots[held].display.days.first < goal.days.first
  }

  prove every earlier in 0..step {
    if is_on_the_way(before, earlier, slot, work) { now.hung[earlier] == work }
  }

  prove every shown in goal.days.first - rest_days..first {
    if is_on_show(before.spells(work), shown) { is_on_show(now.spells(work), first - 1) }
  } by {
    the_way_is_unbroken(before, other, step, slot, work, shown)
  }

  prove not handling.is_resting(now.spells(work), first, rest_days)
  is_free_unless_resting(now, other, step, work)
}
