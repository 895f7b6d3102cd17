// Chooses the work for each slot. Slots that come first in the list win ties.
import ./announcements { can_all_be_kept, has_all_announced }
import ./dark_stays { has_no_needless_dark_stay }
import ./exhibitions { has_no_double_booking }
import ./gaps
import ./groups { is_in_small_group }
import ./plan { Plan, Slot, is_in_date_order, keeps_filled }
import ./small_groups
import ./work { Work }

pub fn arrange(take works: List<Work>, take slots: List<Slot>) -> Plan {
  proved require is_in_date_order(works, slots)
  claim if succeeds {
    identical(result.works, old works) and identical(result.slots, old slots)
  }

  claim if succeeds {
    has_all_announced(result) and is_settled(result) and fills_small_groups(result)
  }

  claim if succeeds { has_no_needless_dark_stay(result) }
  claim if fails and has_no_double_booking(old slots) { not can_all_be_kept(old works, old slots) }
  claim terminates

  var plan = Plan.empty(works, slots)
  announcements.hang_all(edit plan)
  _ = settle(edit plan, :everywhere)
  loop {
    decreases plan.gap_count()

    has_filled = gaps.fill(edit plan)
    _ = settle(edit plan, :everywhere)
    if not has_filled { break }
  }

  // This comes later, since it may move every work in a group where a few moves would have done.
  small_groups.fill(edit plan)
  _ = settle(edit plan, :everywhere)

  // A work that gives way may be free for another slot, and leave that one's work only in the dark.
  loop {
    decreases total_rank(plan, :unless_dark)

    dark_stays.give_way(edit plan)
    if not settle(edit plan, :unless_dark) { return plan }
  }
}

// In a group of 16 slots or fewer, none is empty that could be filled without emptying another.
pub spec fn fills_small_groups(plan: Plan) -> Bool {
  every slot in 0..plan.slots.size {
    if is_in_small_group(plan.slots, slot) { not plan.is_needless_gap(slot) }
  }
}

// Where a filled slot moves up to a higher choice. An empty one always does.
type Ranking = everywhere | unless_dark

fn Ranking.binds(self, plan: Plan, slot: Size) -> Bool {
  require slot < plan.slots.size

  self == :everywhere or not plan.slots[slot].is_dark or plan.hung[slot] is none
}

// A choice that's free to hang in a slot is never passed over for an empty wall, or for a lower
// choice unless the slot is dark.
pub spec fn is_settled(plan: Plan) -> Bool {
  every slot in 0..plan.slots.size {
    if not plan.slots[slot].is_dark or plan.hung[slot] is none {
      every rank in 0..plan.slots[slot].choices.size {
        not is_wrongly_passed_over(plan, slot, rank)
      }
    }
  }
}

spec fn is_wrongly_passed_over(plan: Plan, slot: Int, rank: Int) -> Bool {
  choices = plan.slots[slot].choices
  plan.is_free(choices[rank], slot)
    and every higher in 0..=rank { plan.hung[slot] != choices[higher] }
}

spec fn binding_rank(plan: Plan, ranking: Ranking, slot: Int) -> Int {
  claim result >= 0

  if 0 <= slot < plan.slots.size and ranking.binds(plan, slot) { plan.rank_of(slot) } else { 0 }
}

// How many choices are passed over in the whole plan.
spec fn total_rank(plan: Plan, ranking: Ranking) -> Int {
  claim result >= 0

  range_list(0, plan.slots.size).sum(slot => binding_rank(plan, ranking, slot))
}

// No slot is emptied, or moved down to a lower choice.
spec fn is_no_worse(before: Plan, after: Plan) -> Bool {
  keeps_filled(before.hung, after.hung)
    and every slot in 0..before.slots.size { after.rank_of(slot) <= before.rank_of(slot) }
}

// Moves slots up to higher choices until none can move, and returns whether any did. All the first
// choices are tried before any second choice, so a work isn't used up as a substitute when another
// position wants it most.
fn settle(edit plan: Plan, ranking: Ranking) -> Bool {
  claim plan.has_same_works_and_slots(old plan)
  claim is_settled(plan) and is_no_worse(old plan, plan)
  claim plan.gap_count() <= (old plan).gap_count()
  claim if result {
    total_rank(plan, ranking) < total_rank(old plan, ranking)
  } else {
    identical(plan, old plan)
  }

  ranks = plan.slots.map(slot => slot.choices.size).max() else return false
  var has_moved = false
  loop {
    decreases total_rank(plan, ranking)
    invariant is_no_worse(old plan, plan)

    spec at_start = total_rank(plan, ranking)
    var has_changed = false
    for rank in 0..ranks {
      invariant total_rank(plan, ranking) + Int(has_changed) <= at_start
      invariant has_changed or every done in 0..rank { is_rank_settled(plan, ranking, done) }

      if promote(edit plan, ranking, rank) { has_changed = true }
    }

    if not has_changed { return has_moved }
    has_moved = true
  }
}

spec fn is_rank_settled(plan: Plan, ranking: Ranking, rank: Int) -> Bool {
  every slot in 0..plan.slots.size {
    if 0 <= rank < plan.slots[slot].choices.size and ranking.binds(plan, slot) {
      not is_wrongly_passed_over(plan, slot, rank)
    }
  }
}

// Gives each slot its choice of this rank, if that's a step up and it's free. Returns whether any
// slot changed.
fn promote(edit plan: Plan, ranking: Ranking, rank: Size) -> Bool {
  claim plan.has_same_works_and_slots(old plan)
  claim result or (identical(plan, old plan) and is_rank_settled(plan, ranking, rank))
  claim is_no_worse(old plan, plan)
    and total_rank(plan, ranking) + Int(result) <= total_rank(old plan, ranking)

  var has_changed = false
  for slot in 0..plan.slots.size {
    invariant is_no_worse(old plan, plan)
    invariant has_changed == any done in 0..slot {
      binding_rank(plan, ranking, done) < binding_rank(old plan, ranking, done)
    }

    invariant has_changed or identical(plan, old plan)
    invariant has_changed or every done in 0..slot {
      if rank < plan.slots[done].choices.size and ranking.binds(plan, done) {
        not is_wrongly_passed_over(plan, done, rank)
      }
    }

    is_step_up = ranking.binds(plan, slot) and rank < plan.rank(slot)
    if is_step_up and plan.try_hang(slot, plan.slots[slot].choices[rank]) { has_changed = true }
  }

  has_changed
}
