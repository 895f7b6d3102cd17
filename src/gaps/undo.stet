// Logs the changes that a search makes to a plan, so that it can back out of a dead end.
import ../plan { Plan, keeps_filled_except }

// What was in a slot before a change. Only the proofs keep the whole plan.
data Change { slot: Size, was: Size?, before: ProofOnly<Plan> }

pub type UndoLog { changes: List<Change> }

pub fn UndoLog.new() -> UndoLog { UndoLog { changes: [] } }

pub fn UndoLog.size(self) -> Size { @changes.size }

// Returns the slots that have changed since the log was this size.
pub fn UndoLog.changed_since(self, size: Size) -> List<Size> {
  @changes[size..].map(change => change.slot)
}

// What was hung when there had been only `count` of the changes that led to `plan`.
pub spec fn UndoLog.hung_after(self, plan: Plan, count: Int) -> [Size?] {
  if 0 <= count < @changes.size { @changes[count].before.hung } else { plan.hung }
}

// No change to the plan is missing from the log, so undoing them goes back through valid plans.
pub spec fn UndoLog.leads_to(self, plan: Plan) -> Bool {
  every at, change in @changes { is_step(change, plan, @hung_after(plan, at + 1)) }
}

spec fn is_step(change: Change, plan: Plan, after: [Size?]) -> Bool {
  plan.has_same_works_and_slots(change.before)
    and change.slot < change.before.hung.size == after.size
    and change.before.hung[change.slot] == change.was
    and after == change.before.hung.with_item_at(change.slot, after[change.slot])
}

// The log carries on from `kept`, which led to `earlier`, so undoing the rest would restore that.
pub spec fn UndoLog.follows(self, plan: Plan, kept: UndoLog, earlier: Plan) -> Bool {
  plan.has_same_works_and_slots(earlier)
    and @leads_to(plan)
    and kept.changes.size <= @changes.size
    and every count in 0..=kept.changes.size {
      @hung_after(plan, count) == kept.hung_after(earlier, count)
    }
}

pub fn UndoLog.try_hang(edit self, edit plan: Plan, slot: Size, work: Size) -> Bool {
  proved require slot < plan.slots.size and plan.slots[slot].choices.has(work)
  proved require @leads_to(plan)
  claim @follows(plan, old self, old plan)
  claim plan.hung == if result { (old plan.hung).with_item_at(slot, work) } else { old plan.hung }

  change = Change { slot, was: plan.hung[slot], before: proof_only(plan) }
  if not plan.try_hang(slot, work) { return false }
  @changes.push(change)
  true
}

pub fn UndoLog.try_take_down(edit self, edit plan: Plan, slot: Size) -> Bool {
  proved require @leads_to(plan)
  claim @follows(plan, old self, old plan)
  claim plan.hung == if result { (old plan.hung).with_item_at(slot, none) } else { old plan.hung }

  change = Change { slot, was: plan.hung[slot], before: proof_only(plan) }
  if not plan.try_take_down(slot) { return false }
  @changes.push(change)
  true
}

// Goes from the last slot to the first, and stops at one that can't be emptied, undoing nothing.
pub fn UndoLog.take_down_all(edit self, edit plan: Plan, slots: [Size]) -> Bool {
  proved require @leads_to(plan)
  claim @follows(plan, old self, old plan)
  claim keeps_filled_except(old plan.hung, plan.hung, slots)

  for slot in reverse slots {
    if not @try_take_down(edit plan, slot) { return false }
  }

  true
}

pub fn UndoLog.undo_to(edit self, edit plan: Plan, size: Size) {
  proved require size <= @changes.size and @leads_to(plan)
  claim @changes.size == size and (old self).follows(old plan, self, plan)
  claim @leads_to(plan)

  while @changes.size > size {
    invariant @changes.size >= size and @leads_to(plan)

    change = @changes.pop() else panic("there are more than `size`")
    plan.go_back(change.slot, change.was, change.before)
  }
}
