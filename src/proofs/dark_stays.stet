part of dark_stays

spec fn opens_a_stay(plan: Plan, slot: Int) -> Bool {
  some(some(work)) = plan.hung.get(slot) else return false
  not is_at(
    plan.spells(work),
    plan.slots[slot].spell().place,
    plan.slots[slot].display.days.first - 1,
  )
}

spec fn stay_count(plan: Plan) -> Int {
  opaque

  claim result >= 0

  range_list(0, plan.slots.size).count(slot => opens_a_stay(plan, slot))
}

spec fn has_fewer_stays(before: Plan, after: Plan) -> Bool {
  differs_only_in_the_dark(before, after) and stay_count(after) < stay_count(before)
}

spec fn is_handover(before: Plan, after: Plan, opening: Size, days: Span, heir: Size) -> Bool {
  opening < before.slots.size
    and before.has_same_works_and_slots(after)
    and before.is_dark_stay(opening, days)
    and before.is_handed_over(after.hung, opening, days, heir)
}

// Giving way comes to an end, since the heir's stay takes in the dark one.
proof fn two_stays_become_one(
  before: Plan,
  after: Plan,
  opening: Size,
  days: Span,
  day: Int,
  heir: Size,
) {
  require is_in_date_order(before.works, before.slots)
    and is_handover(before, after, opening, days, heir)
  require day == days.first - 1 or day == days.last + 1
  require is_at(before.spells(heir), before.slots[opening].spell().place, day)
  claim has_fewer_stays(before, after)

  prove every slot in 0..before.slots.size {
    if opens_a_stay(after, slot) { opens_a_stay(before, slot) }
  } by {
    no_stay_is_split(before, after, opening, days, heir, slot)
  }

  if day > days.last { joining_the_next_stay(before, after, opening, days, heir) }

  fewer_open(before, after)
}

proof fn fewer_open(before: Plan, after: Plan) {
  require before.slots.size == after.slots.size
  require every slot in 0..before.slots.size {
    if opens_a_stay(after, slot) { opens_a_stay(before, slot) }
  }

  require any slot in 0..before.slots.size {
    opens_a_stay(before, slot) and not opens_a_stay(after, slot)
  }

  claim stay_count(after) < stay_count(before)
}

spec fn is_planned_at(plan: Plan, slot: Int, work: Size, place: Place?, day: Int) -> Bool {
  0 <= slot < plan.slots.size
    and plan.hung[slot] == work
    and plan.slots[slot].spell().place == place
    and plan.slots[slot].display.days.first <= day <= plan.slots[slot].display.days.last
}

proof fn is_hung_or_planned(plan: Plan, work: Size, place: Place?, day: Int) {
  require work < plan.works.size
  claim is_at(plan.spells(work), place, day)
    == (is_at(all_spells(plan.works[work], []), place, day)
      or any slot in 0..plan.slots.size { is_planned_at(plan, slot, work, place, day) })
}

proof fn no_stay_is_split(
  before: Plan,
  after: Plan,
  opening: Size,
  days: Span,
  heir: Size,
  slot: Size,
) {
  require is_handover(before, after, opening, days, heir) and slot < before.slots.size
  claim if opens_a_stay(after, slot) { opens_a_stay(before, slot) }

  if before.hung[opening] is some(work)
      and before.hung[slot] is some(was)
      and after.hung[slot] is some(now) {
    spec place = before.slots[slot].spell().place
    spec eve = before.slots[slot].display.days.first - 1
    slots_make_up_the_stay(before, opening, days, work)
    is_hung_or_planned(before, was, place, eve)
    is_hung_or_planned(before, was, place, eve + 1)
    is_hung_or_planned(after, now, place, eve)
    prove is_planned_at(before, slot, was, place, eve + 1)
    prove every other in 0..before.slots.size {
      if is_planned_at(before, other, was, place, eve) {
        is_planned_at(after, other, now, place, eve)
      }
    }
  }
}

proof fn joining_the_next_stay(before: Plan, after: Plan, opening: Size, days: Span, heir: Size) {
  require is_in_date_order(before.works, before.slots)
    and is_handover(before, after, opening, days, heir)

  spec place = before.slots[opening].spell().place

  require is_at(before.spells(heir), place, days.last + 1)

  claim any slot in 0..before.slots.size {
    opens_a_stay(before, slot) and not opens_a_stay(after, slot)
  }

  if before.hung[opening] is some(work) {
    is_hung_or_planned(before, work, place, days.last)
    prove any slot in 0..before.slots.size {
      is_planned_at(before, slot, work, place, days.last)
        and is_planned_at(after, slot, heir, place, days.last)
    }

    is_hung_or_planned(after, heir, place, days.last)
    is_hung_or_planned(before, heir, place, days.last)
    prove is_at(after.spells(heir), place, days.last)
      and not is_at(before.spells(heir), place, days.last)
    prove not is_at(all_spells(before.works[heir], []), place, days.last + 1)
  }
}
