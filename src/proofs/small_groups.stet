part of small_groups

spec fn can_search(plan: Plan, group: [Size]) -> Bool {
  is_in_date_order(plan.works, plan.slots) and is_small_group(plan.slots, group)
}

// Of the group's first `count` slots, `members` has just those in the subset, in order.
spec fn are_members(members: [Size], group: [Size], count: Int, subset: Subset) -> Bool {
  count <= group.size <= largest_group
    and members.strictly_sorted((a, b) => a < b)
    and every at in 0..count {
      if includes(subset, only(at)) { members.has(group[at]) }
    }
    and every member in members {
      any at in 0..count { group[at] == member and includes(subset, only(at)) }
    }
}

spec fn has_one_of(hung: [Size?], slot: Size, from: Int, to: Int) -> Bool {
  hung.get(slot) is some(some(work)) and from <= work < to
}

// Those of the group's first `count` slots that have one of the works in `from..to`.
spec fn held_by(hung: [Size?], group: [Size], count: Int, from: Int, to: Int) -> Subset {
  decreases count

  if not (0 < count <= group.size <= largest_group) { return 0 }
  earlier = held_by(hung, group, count - 1, from, to)
  if has_one_of(hung, group[count - 1], from, to) { earlier | only(count - 1) } else { earlier }
}

proof fn bits_of_held(hung: [Size?], group: [Size], count: Size, from: Int, to: Int) {
  require count <= group.size <= largest_group
  decreases count
  claim every at in 0..largest_group {
    includes(held_by(hung, group, count, from, to), only(at))
      == (at < count and has_one_of(hung, group[at], from, to))
  }

  if count > 0 { bits_of_held(hung, group, count - 1, from, to) }
}

// Whatever any plan gives the work, of the group's first `count` slots, is one of the options.
spec fn has_every_option(
  plan: Plan,
  group: [Size],
  count: Int,
  work: Size,
  options: [Subset],
) -> Bool {
  every other: Plan {
    if plan.has_same_works_and_slots(other) {
      options.has(held_by(other.hung, group, count, work, work + 1))
    }
  }
}

proof fn next_slot_fits(
  plan: Plan,
  other: Plan,
  group: [Size],
  earlier: [Size],
  at: Size,
  work: Size,
) {
  require can_search(plan, group) and at < group.size
  require plan.has_same_works_and_slots(other) and other.hung[group[at]] == work
  require are_members(earlier, group, group.size, held_by(other.hung, group, at, work, work + 1))
  claim plan.is_free_after(earlier, group[at], work)

  bits_of_held(other.hung, group, at, work, work + 1)
  prove every slot in earlier { slot < group[at] and other.hung[slot] == work }
  prove every slot in 0..group[at] {
    if other.hung[slot] == work { earlier.has(slot) }
  } by {
    prove group.has(slot)
  }

  fits_after_earlier_slots(plan, other, earlier, group[at], work)
}

spec fn leads_on_in(
  plan: Plan,
  other: Plan,
  group: [Size],
  option: Subset,
  at: Size,
  work: Size,
) -> Bool {
  at < group.size
    and plan.has_same_works_and_slots(other)
    and has_one_of(other.hung, group[at], work, work + 1)
    and option == held_by(other.hung, group, at, work, work + 1)
}

// Some plan gives the work the slot at `at`, and just this option of those before it.
spec fn leads_on(plan: Plan, group: [Size], option: Subset, at: Size, work: Size) -> Bool {
  any other: Plan { leads_on_in(plan, other, group, option, at, work) }
}

// Whatever any plan fills with the first `works` works, the covers can fill.
spec fn covers_every_plan(plan: Plan, group: [Size], works: Int, covers: Covers) -> Bool {
  every other: Plan {
    if plan.has_same_works_and_slots(other) {
      covers.can_fill(held_by(other.hung, group, group.size, 0, works))
    }
  }
}

spec fn is_never_in(plan: Plan, slot: Size, work: Size) -> Bool {
  every other: Plan {
    if plan.has_same_works_and_slots(other) { not has_one_of(other.hung, slot, work, work + 1) }
  }
}

// The rest of the group is well supplied.
spec fn are_all_in_need(in_need: [Size], group: [Size], covers: Covers) -> Bool {
  group.size <= largest_group
    and every slot in in_need { group.has(slot) }
    and every at, slot in group { in_need.has(slot) or covers.can_always_add(only(at)) }
}

spec fn fills(hung: [Size?], group: [Size], subset: Subset) -> Bool {
  group.size <= largest_group and every at, slot in group {
    if includes(subset, only(at)) { hung.get(slot) is some(some(_)) }
  }
}

proof fn held_splits(hung: [Size?], group: [Size], count: Size, work: Size) {
  require count <= group.size <= largest_group
  decreases count

  spec rest = held_by(hung, group, count, 0, work)
  spec share = held_by(hung, group, count, work, work + 1)
  claim held_by(hung, group, count, 0, work + 1) == rest | share
  claim rest & share == 0 and rest | share < 1 << count

  if count > 0 { held_splits(hung, group, count - 1, work) }
}

proof fn no_works_fill_nothing(plan: Plan, group: [Size], covers: Covers) {
  require group.size <= largest_group
  claim covers_every_plan(plan, group, 0, covers)
}

proof fn every_option_is_added(
  plan: Plan,
  group: [Size],
  work: Size,
  options: [Subset],
  before: Covers,
  after: Covers,
) {
  require group.size <= largest_group and covers_every_plan(plan, group, work, before)
  require has_every_option(plan, group, group.size, work, options)
  require every option in options { after.builds_on(before, option) }
  claim every other: Plan {
    if plan.has_same_works_and_slots(other) {
      after.can_fill(held_by(other.hung, group, group.size, 0, work + 1))
    }
  } by {
    held_splits(other.hung, group, group.size, work)
    prove after.builds_on(before, held_by(other.hung, group, group.size, work, work + 1))
  }
}

proof fn a_spare_work_adds_nothing(
  plan: Plan,
  group: [Size],
  work: Size,
  covers: Covers,
  in_need: [Size],
) {
  require covers_every_plan(plan, group, work, covers) and are_all_in_need(in_need, group, covers)
  require every slot in in_need { is_never_in(plan, slot, work) }
  claim every other: Plan {
    if plan.has_same_works_and_slots(other) {
      covers.can_fill(held_by(other.hung, group, group.size, 0, work + 1))
    }
  } by {
    held_splits(other.hung, group, group.size, work)
    spare_slots_add_up(
      other.hung,
      group,
      group.size,
      work,
      covers,
      held_by(other.hung, group, group.size, 0, work),
    )
  }
}

proof fn spare_slots_add_up(
  hung: [Size?],
  group: [Size],
  count: Size,
  work: Size,
  covers: Covers,
  rest: Subset,
) {
  require count <= group.size <= largest_group and covers.can_fill(rest)
  require every at, slot in group {
    if has_one_of(hung, slot, work, work + 1) { covers.can_always_add(only(at)) }
  }

  decreases count
  claim covers.can_fill(rest | held_by(hung, group, count, work, work + 1))

  if count > 0 {
    spare_slots_add_up(hung, group, count - 1, work, covers, rest)
    if has_one_of(hung, group[count - 1], work, work + 1) {
      spec earlier = rest | held_by(hung, group, count - 1, work, work + 1)
      prove earlier | only(count - 1) == rest | held_by(hung, group, count, work, work + 1)
    }
  }
}

proof fn fullest_has_no_needless_gap(plan: Plan, group: [Size], covers: Covers, fullest: Subset) {
  require can_search(plan, group) and covers_every_plan(plan, group, plan.works.size, covers)
  require fills(plan.hung, group, fullest) and fullest < 1 << group.size
  require every more: Subset {
    if covers.can_fill(more) and includes(more, fullest) { more == fullest }
  }

  claim every slot in group { not plan.is_needless_gap(slot) }

  prove every other: Plan {
    if plan.has_same_works_and_slots(other) and keeps_filled(plan.hung, other.hung) {
      every slot in group { other.hung[slot] is none or plan.hung[slot] is not none }
    }
  } by {
    spec held = held_by(other.hung, group, group.size, 0, plan.works.size)
    bits_of_held(other.hung, group, group.size, 0, plan.works.size)
    includes_each(held, fullest, group.size)
  }
}

proof fn includes_each(whole: Subset, part: Subset, count: Size) {
  require count <= largest_group and part < 1 << count
  require every at in 0..16 {
    if at < count and includes(part, only(at)) { includes(whole, only(at)) }
  }

  claim includes(whole, part)
}
