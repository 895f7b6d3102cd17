// Fills every gap that can be filled in a small group, by planning the whole group afresh. Each
// rule is about one work, so it lists what each work could have, and leaves it to `Covers` to fit
// those together.
part proofs/small_groups

import ./covers { Covers, Share, Subset, includes, largest_group, only }
import ./groups { is_in_small_group, is_small_group, small_group_of }
import ./handling
import ./plan {
  Plan, fits_after_earlier_slots, fits_alone_or_stayed_up, is_in_date_order, keeps_filled,
}

pub fn fill(edit plan: Plan) {
  proved require is_in_date_order(plan.works, plan.slots)
  claim plan.has_same_works_and_slots(old plan)
  claim keeps_filled(old plan.hung, plan.hung)
  claim every slot in 0..plan.slots.size {
    if is_in_small_group(plan.slots, slot) { not plan.is_needless_gap(slot) }
  }

  var is_done = List.filled(plan.slots.size, false)
  for slot in 0..plan.slots.size {
    invariant every seen in 0..plan.slots.size {
      if is_done[seen] or (seen < slot and is_in_small_group(plan.slots, seen)) {
        not plan.is_needless_gap(seen)
      }
    }

    if plan.hung[slot] is not none or is_done[slot] { continue }
    group = small_group_of(plan, slot) else continue
    fill_group(edit plan, group)
    for member in group { is_done[member] = true }
  }
}

// A group that can't be any fuller is left just as it is.
fn fill_group(edit plan: Plan, group: [Size]) {
  proved require can_search(plan, group)
  claim plan.has_same_works_and_slots(old plan)
  claim keeps_filled(old plan.hung, plan.hung)
  claim every slot in group { not plan.is_needless_gap(slot) }

  covers = covers_of(plan, group)
  filled = filled_in(plan, group)
  fullest = covers.fullest(filled)
  if fullest != filled { hang_shares(edit plan, group, covers.share_out(fullest)) }
  prove fills(plan.hung, group, fullest)
  prove every at in 0..group.size {
    if includes(filled, only(at)) { includes(fullest, only(at)) }
  }

  proof fullest_has_no_needless_gap(plan, group, covers, fullest)
}

fn covers_of(plan: Plan, group: [Size]) -> Covers {
  proved require can_search(plan, group)
  claim covers_every_plan(plan, group, plan.works.size, result)

  var covers = Covers(group.size), in_need = copy group
  proof no_works_fill_nothing(plan, group, covers)
  for work in 0..plan.works.size {
    // Nothing that the works so far could fill has been missed.
    invariant covers_every_plan(plan, group, work, covers)

    // A position may have hundreds of choices, but only a few can add to what the others fill.
    if not might_hang_in_any(plan, in_need, work) {
      proof a_spare_work_adds_nothing(plan, group, work, covers, in_need)
      continue
    }

    spec before = covers
    options = options_for(plan, group, work)
    covers.add(work, options)
    proof every_option_is_added(plan, group, work, options, before, covers)
    in_need = slots_in_need(group, covers)
  }

  covers
}

fn slots_in_need(group: [Size], covers: Covers) -> List<Size> {
  proved require group.size <= largest_group and group.strictly_sorted((a, b) => a < b)
  claim are_all_in_need(result, group, covers)

  members_of(group, ~covers.well_supplied())
}

fn might_hang_in_any(plan: Plan, slots: [Size], work: Size) -> Bool {
  proved require is_in_date_order(plan.works, plan.slots)
    and every slot in slots { slot < plan.slots.size }
  claim result or every slot in slots { is_never_in(plan, slot, work) }

  slots.any(slot => might_hang(plan, slot, work))
}

// This is only false if no plan has the work in the slot. One that can't have the slot alone could
// only reach it by staying up, from before the plan begins.
fn might_hang(plan: Plan, slot: Size, work: Size) -> Bool {
  proved require is_in_date_order(plan.works, plan.slots) and slot < plan.slots.size
  claim every other: Plan {
    if plan.has_same_works_and_slots(other) and other.hung[slot] == work { result }
  } by {
    fits_alone_or_stayed_up(plan, other, slot, work)
  }

  could_follow(plan, [], slot, work)
    or handling.is_up_at(
      plan.works[work],
      plan.slots[slot].place,
      plan.slots[0].display.days.first - 1,
    )
}

// Whether the work could have the slot, if it had no others but these earlier ones.
fn could_follow(plan: Plan, earlier: [Size], slot: Size, work: Size) -> Bool {
  claim result == plan.is_free_after(earlier, slot, work)

  if not plan.slots[slot].choices.has(work) { return false }
  spells = handling.spells_of(plan.works[work], earlier.map(other => plan.slots[other].spell()))
  handling.objection(plan.works[work], spells, plan.slots[slot].spell()) is none
    and plan.works[work].can_take(
      earlier.map(other => plan.slots[other].display),
      plan.slots[slot].display,
    )
}

// Returns each subset of the group that the work could have, all together.
fn options_for(plan: Plan, group: [Size], work: Size) -> List<Subset> {
  proved require can_search(plan, group)
  claim every option in result { option < 1 << group.size }
  claim has_every_option(plan, group, group.size, work, result)

  var options: List<Subset> = [0]
  for at, slot in group {
    invariant has_every_option(plan, group, at, work, options)

    if might_hang(plan, slot, work) { options.append(extended(plan, group, options, at, work)) }
  }

  options
}

// Adds the slot at `at` to each of the options that has room for it, and leaves out the rest.
fn extended(plan: Plan, group: [Size], options: [Subset], at: Size, work: Size) -> List<Subset> {
  proved require can_search(plan, group) and at < group.size
  proved require every option in options { option < 1 << at }
  claim every option in result { option < 1 << (at + 1) }
  claim every option in options {
    if leads_on(plan, group, option, at, work) { result.has(option | only(at)) }
  }

  var longer = List<Subset>()
  for option in options {
    invariant every seen in longer { seen < 1 << (at + 1) }

    earlier = members_of(group, option)
    prove every other: Plan {
      if leads_on_in(plan, other, group, option, at, work) {
        plan.is_free_after(earlier, group[at], work)
      }
    } by {
      next_slot_fits(plan, other, group, earlier, at, work)
    }

    if could_follow(plan, earlier, group[at], work) { longer.push(option | only(at)) }
  }

  longer
}

fn members_of(group: [Size], subset: Subset) -> List<Size> {
  proved require group.size <= largest_group and group.strictly_sorted((a, b) => a < b)
  claim are_members(result, group, group.size, subset)

  var members = List<Size>()
  for at, slot in group {
    if includes(subset, only(at)) { members.push(slot) }
  }

  members
}

fn filled_in(plan: Plan, group: [Size]) -> Subset {
  proved require can_search(plan, group)
  claim result < 1 << group.size
  claim every at, slot in group { includes(result, only(at)) == (plan.hung[slot] is not none) }

  var filled: Subset = 0
  for at, slot in group {
    invariant every seen in 0..group.size {
      includes(filled, only(seen)) == (seen < at and plan.hung[group[seen]] is not none)
    }

    if plan.hung[slot] is not none { filled |= only(at) }
  }

  filled
}

// Empties the group, and gives each work its share. Works come down from the last day and go up
// from the first, so no stay is split on the way.
fn hang_shares(edit plan: Plan, group: [Size], shares: [Share]) {
  proved require can_search(plan, group)
  claim plan.has_same_works_and_slots(old plan)
  claim every slot in 0..plan.slots.size {
    group.has(slot) or plan.hung[slot] == old plan.hung[slot]
  }

  claim every share in shares { fills(plan.hung, group, share.slots) }

  for slot in reverse group {
    if not plan.try_take_down(slot) { panic("a work's last slot can be emptied") }
  }

  for share in shares {
    hang_in(edit plan, members_of(group, share.slots), share.work)
  }
}

fn hang_in(edit plan: Plan, slots: [Size], work: Size) {
  claim plan.has_same_works_and_slots(old plan)
  claim every slot, chosen in plan.hung {
    if slots.has(slot) { chosen == work } else { chosen == old plan.hung[slot] }
  }

  for slot in slots {
    is_up = plan.slots[slot].choices.has(work) and plan.try_hang(slot, work)
    if not is_up { panic("a work can have any of its options") }
  }
}
