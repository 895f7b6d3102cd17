// Fills empty slots by moving works that other slots can do without. It's a search that may miss a
// way, since packing displays into allowances is as hard as bin packing.
import ./plan { Plan, fits_where_it_hung, keeps_filled }

// Short chains of moves are tried first, since each move may cost a position a higher choice.
const chain_lengths = [1, 2, 4, 16, 256]

// Rehanging a position gives up after this many tries, since it could take exponentially many.
const tries_per_rehang = 1000

// What was in a slot before a change. Only the proofs keep the whole plan.
data Change { slot: Size, was: Size?, before: ProofOnly<Plan> }

// A slot is only refilled once in each pass over the gaps, which keeps a pass from trying every
// combination of moves.
type Pass { is_visited: List<Bool>, changes: List<Change> = [], tries: Int = 0 }

// What was hung when there had been only `count` of the changes that led to `plan`.
spec fn hung_after(changes: [Change], plan: Plan, count: Int) -> [Size?] {
  if 0 <= count < changes.size { changes[count].before.hung } else { plan.hung }
}

// No change to the plan is missing from the list, so undoing them goes back through valid plans.
spec fn lead_to(changes: [Change], plan: Plan) -> Bool {
  every at, change in changes { is_step(change, plan, hung_after(changes, plan, at + 1)) }
}

spec fn is_step(change: Change, plan: Plan, after: [Size?]) -> Bool {
  identical(change.before.works, plan.works)
    and identical(change.before.slots, plan.slots)
    and change.slot < change.before.hung.size == after.size
    and change.before.hung[change.slot] == change.was
    and after == change.before.hung.with_item_at(change.slot, after[change.slot])
    and (change.was is none or after[change.slot] != change.was)
}

// `changes` carries on from `kept`, which led to `earlier`, so undoing the rest would restore that.
spec fn follows(changes: [Change], plan: Plan, kept: [Change], earlier: Plan) -> Bool {
  identical(plan.works, earlier.works)
    and identical(plan.slots, earlier.slots)
    and lead_to(changes, plan)
    and kept.size <= changes.size
    and every count in 0..=kept.size {
      hung_after(changes, plan, count) == hung_after(kept, earlier, count)
    }
}

// Returns whether it filled any.
pub fn fill(edit plan: Plan) -> Bool {
  claim terminates
  claim identical(plan.works, old plan.works) and identical(plan.slots, old plan.slots)
  claim keeps_filled(old plan.hung, plan.hung)
  claim if result { plan.gap_count() < (old plan).gap_count() } else { plan.hung == old plan.hung }

  for moves in chain_lengths {
    var pass = Pass { is_visited: List.filled(plan.slots.size, false) }, has_filled = false
    for slot in 0..plan.slots.size {
      invariant if has_filled {
        plan.gap_count() < (old plan).gap_count()
      } else {
        plan.hung == old plan.hung
      }

      if plan.hung[slot] is none and pass.refill(edit plan, slot, moves) { has_filled = true }
    }

    if has_filled { return true }
  }

  fill_by_rehanging(edit plan)
}

// Stays that can't be split or made longer may all have to shift, which a chain of moves seldom
// finds.
fn fill_by_rehanging(edit plan: Plan) -> Bool {
  claim identical(plan.works, old plan.works) and identical(plan.slots, old plan.slots)
  claim keeps_filled(old plan.hung, plan.hung)
  claim if result { plan.gap_count() < (old plan).gap_count() } else { plan.hung == old plan.hung }

  var has_filled = false
  for slot in 0..plan.slots.size {
    has_limits = plan.slots[slot].choices.any(work => plan.works[work].limits_its_stays())
    if has_limits and plan.hung[slot] is none and rehang(edit plan, slot) { has_filled = true }
  }

  has_filled
}

// Plans the gap's position afresh, so that the gap is filled too, or else leaves the plan as it
// was.
fn rehang(edit plan: Plan, gap: Size) -> Bool {
  require gap < plan.slots.size and plan.hung[gap] is none
  claim identical(plan.works, old plan.works) and identical(plan.slots, old plan.slots)
  claim keeps_filled(old plan.hung, plan.hung)
  claim if result { plan.gap_count() < (old plan).gap_count() } else { plan.hung == old plan.hung }

  place = plan.slots[gap].wall.place()
  var slots = List<Size>()
  for at, slot in plan.slots {
    invariant at <= gap or slots.has(gap)

    if at == gap or (plan.hung[at] is not none and slot.wall.place() == place) { slots.push(at) }
  }

  var pass = Pass { is_visited: [] }
  if pass.take_down_all(edit plan, slots) and pass.hang_in_turn(edit plan, slots) { return true }

  pass.undo_to(edit plan, 0)
  false
}

fn Pass.take_down_all(edit self, edit plan: Plan, slots: [Size]) -> Bool {
  proved require lead_to(@changes, plan)
  claim follows(@changes, plan, old @changes, old plan)
  claim keeps_filled_except(old plan.hung, plan.hung, slots)

  for slot in reverse slots {
    if not @try_take_down(edit plan, slot) { return false }
  }

  true
}

// Gives each of the slots the best choice that leaves one for all of those after it.
fn Pass.hang_in_turn(edit self, edit plan: Plan, slots: [Size]) -> Bool {
  proved require lead_to(@changes, plan)
  decreases slots.size
  claim follows(@changes, plan, old @changes, old plan)
  claim if result {
    keeps_filled(old plan.hung, plan.hung)
      and every slot in slots { plan.hung.get(slot) is some(some(_)) }
  }

  slot = slots.first() else return true
  choices = copy plan.slots[slot].choices
  for work in choices {
    invariant follows(@changes, plan, old @changes, old plan) and plan.hung == old plan.hung

    if @tries == tries_per_rehang { return false }
    @tries += 1
    start = @changes.size
    if @try_hang(edit plan, slot, work) and @hang_in_turn(edit plan, slots[1..]) { return true }
    @undo_to(edit plan, start)
  }

  false
}

// Finds a work for an empty slot, or else leaves the plan as it was.
fn Pass.refill(edit self, edit plan: Plan, slot: Size, moves: Size) -> Bool {
  proved require lead_to(@changes, plan)
  decreases (moves, 1)
  claim follows(@changes, plan, old @changes, old plan)
  claim if result {
    keeps_filled(old plan.hung, plan.hung) and plan.hung[slot] is not none
  } else {
    plan.hung == old plan.hung
  }

  claim if result and old plan.hung[slot] is none { plan.gap_count() < (old plan).gap_count() }

  if plan.hung[slot] is not none { return true }  // A stay was carried on through it.
  @is_visited[slot] = true
  choices = copy plan.slots[slot].choices
  for work in choices {
    invariant follows(@changes, plan, old @changes, old plan) and plan.hung == old plan.hung

    if @try_hang(edit plan, slot, work) { return true }
  }

  if moves == 0 { return false }
  for work in choices {
    invariant follows(@changes, plan, old @changes, old plan) and plan.hung == old plan.hung

    if @try_carry_on(edit plan, slot, work) { return true }
  }

  for work in choices {
    invariant follows(@changes, plan, old @changes, old plan) and plan.hung == old plan.hung

    if not plan.works[work].can_take([], plan.slots[slot].display) { continue }

    // The clashing slots must give the work up. The others may have to, for its light or its
    // handling, and the latest go first so that a substitute takes over partway through.
    holders = plan.slots_with(work).reversed()
    clashing = clashing_slots(plan, slot, work).reversed()
    others = holders.filter(holder => not clashing.has(holder) and not @is_visited[holder])

    for skipped in 0..max(others.size, 1) {
      invariant follows(@changes, plan, old @changes, old plan) and plan.hung == old plan.hung

      if clashing.any(holder => @is_visited[holder]) { break }
      donors = copy clashing + others[skipped..]
      start = @changes.size
      if @move_work(edit plan, work, slot, donors, moves) { return true }

      // The changes still record the plan from before the attempt.
      prove hung_after(@changes, plan, start) == old plan.hung
      @undo_to(edit plan, start)
    }
  }

  false
}

// Returns the work's slots that share a day with this one, or are elsewhere and too near it to
// rest. A work that needs rest can only come down from one end of a stay, so each takes what
// follows it too.
fn clashing_slots(plan: Plan, slot: Size, work: Size) -> List<Size> {
  goal = plan.slots[slot].spell()
  rest_days = plan.works[work].rest_days
  var clashing = List<Size>()
  for holder in plan.slots_with(work) {
    held = plan.slots[holder].spell()
    needed = if held.place == goal.place { 0 } else { rest_days }
    follows_on = clashing.last() is some(previous)
      and plan.slots[previous].display.days.days_between(held.days) < rest_days
    if held.days.days_between(goal.days) < needed or follows_on { clashing.push(holder) }
  }

  clashing
}

// Takes the work down from as many of `donors` as it needs to hang in `slot`, and refills those.
fn Pass.move_work(
  edit self,
  edit plan: Plan,
  work: Size,
  slot: Size,
  donors: [Size],
  moves: Size,
) -> Bool {
  require moves > 0
  proved require slot < plan.slots.size and plan.slots[slot].choices.has(work)
  proved require lead_to(@changes, plan)
  decreases (moves, 0)
  claim follows(@changes, plan, old @changes, old plan)
  claim if result {
    keeps_filled(old plan.hung, plan.hung) and plan.hung[slot] is not none
  }

  for at, donor in donors {
    // Only the donors so far have been emptied.
    invariant keeps_filled_except(old plan.hung, plan.hung, donors[..at])

    if @is_visited[donor] or not @try_take_down(edit plan, donor) { return false }
    if not @try_carry_on(edit plan, slot, work) { continue }

    for count, emptied in donors[..=at] {
      invariant keeps_filled_except(old plan.hung, plan.hung, donors[count..at + 1])

      if not @refill(edit plan, emptied, moves - 1) { return false }
    }

    return true
  }

  false
}

spec fn keeps_filled_except(before: [Size?], after: [Size?], emptied: [Size]) -> Bool {
  every slot, chosen in before {
    chosen is none or after.get(slot) is some(some(_)) or emptied.has(slot)
  }
}

// Hangs the work in the slot, and in place of any others between there and a stay that's too near
// for it to rest. Otherwise it leaves the plan as it was.
fn Pass.try_carry_on(edit self, edit plan: Plan, slot: Size, work: Size) -> Bool {
  proved require slot < plan.slots.size and plan.slots[slot].choices.has(work)
  proved require lead_to(@changes, plan)
  claim follows(@changes, plan, old @changes, old plan)
  claim if result {
    keeps_filled(old plan.hung, plan.hung) and plan.hung[slot] is not none
  } else {
    plan.hung == old plan.hung
  }

  start = @changes.size
  for step in plan.way_to(slot, work) {
    if not @try_hang(edit plan, step, work) { break }
  }

  if @try_hang(edit plan, slot, work) { return true }
  @undo_to(edit plan, start)
  false
}

fn Pass.try_hang(edit self, edit plan: Plan, slot: Size, work: Size) -> Bool {
  proved require slot < plan.slots.size and plan.slots[slot].choices.has(work)
  proved require lead_to(@changes, plan)
  claim follows(@changes, plan, old @changes, old plan)
  claim plan.hung == if result { (old plan.hung).with_item_at(slot, work) } else { old plan.hung }

  change = Change { slot, was: plan.hung[slot], before: proof_only(plan) }
  if not plan.try_hang(slot, work) { return false }
  @changes.push(change)
  true
}

fn Pass.try_take_down(edit self, edit plan: Plan, slot: Size) -> Bool {
  proved require lead_to(@changes, plan)
  claim follows(@changes, plan, old @changes, old plan)
  claim plan.hung == if result { (old plan.hung).with_item_at(slot, none) } else { old plan.hung }

  change = Change { slot, was: plan.hung[slot], before: proof_only(plan) }
  if not plan.try_take_down(slot) { return false }
  @changes.push(change)
  true
}

fn Pass.undo_to(edit self, edit plan: Plan, size: Size) {
  proved require size <= @changes.size and lead_to(@changes, plan)
  claim @changes.size == size and follows(old @changes, old plan, @changes, plan)
  claim lead_to(@changes, plan)

  while @changes.size > size {
    invariant @changes.size >= size and lead_to(@changes, plan)

    change = @changes.pop() else panic("there are more than `size`")
    match change.was {
      none => {
        prove plan.hung.with_item_at(change.slot, none) == change.before.hung
        is_back = plan.try_take_down(change.slot)
        prove is_back
      }
      some(work) => {
        proof fits_where_it_hung(change.before, plan, change.slot, work)
        is_back = plan.try_hang(change.slot, work)

        // Undoing can't be refused, since it only goes back to a plan that kept the rules.
        prove is_back
      }
    }
  }
}
