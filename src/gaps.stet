// Fills empty slots by moving works that other slots can do without. It's a search that may miss a
// way, since packing displays into allowances is as hard as bin packing.
import ./plan { Plan }

// Short chains of moves are tried first, since each move may cost a position a higher choice.
const chain_lengths = [1, 2, 4, 16, 256]

// What was in a slot before a change.
data Change { slot: Size, was: Size? }

// A slot is only refilled once in each pass over the gaps, which keeps a pass from trying every
// combination of moves.
type Pass { is_visited: List<Bool>, changes: List<Change> = [] }

// Returns whether it filled any. A slot that had a work always ends up with one.
pub fn fill(edit plan: Plan) -> Bool {
  claim identical(plan.works, old plan.works) and identical(plan.slots, old plan.slots)

  for moves in chain_lengths {
    var pass = Pass { is_visited: List.filled(plan.slots.size, false) }, has_filled = false
    for slot in 0..plan.slots.size {
      if plan.hung[slot] is none and pass.refill(edit plan, slot, moves) { has_filled = true }
    }

    if has_filled { return true }
  }

  false
}

// Finds a work for an empty slot, or else leaves the plan as it was.
fn Pass.refill(edit self, edit plan: Plan, slot: Size, moves: Size) -> Bool {
  claim identical(plan.works, old plan.works) and identical(plan.slots, old plan.slots)

  @is_visited[slot] = true
  choices = copy plan.slots[slot].choices
  for work in choices {
    if @try_hang(edit plan, slot, work) { return true }
  }

  if moves == 0 { return false }
  for work in choices {
    if not plan.works[work].can_take([], plan.slots[slot].display) { continue }

    // The slots that share a day with this one must give the work up. The rest may have to, for
    // its light, and the latest go first so that a substitute takes over partway through.
    days = plan.slots[slot].display.days
    holders = plan.slots_with(work).reversed()
    clashing = holders.filter(holder => plan.slots[holder].display.days.overlaps(days))
    others = holders.filter(holder => not clashing.has(holder) and not @is_visited[holder])

    for skipped in 0..max(others.size, 1) {
      if clashing.any(holder => @is_visited[holder]) { break }
      donors = copy clashing + others[skipped..]
      start = @changes.size
      if @move_work(edit plan, work, slot, donors, moves) { return true }
      @undo_to(edit plan, start)
    }
  }

  false
}

// Takes the work down from as many of `donors` as it needs to hang in `slot`, and refills those.
fn Pass.move_work(
  edit self,
  edit plan: Plan,
  work: Size,
  slot: Size,
  donors: [Size],
  moves: Size,
) -> Bool {
  require moves > 0
  proved require slot < plan.slots.size and plan.slots[slot].choices.has(work)
  claim identical(plan.works, old plan.works) and identical(plan.slots, old plan.slots)

  for at, donor in donors {
    if @is_visited[donor] { return false }
    @changes.push(Change { slot: donor, was: work })
    plan.take_down(donor)
    if not @try_hang(edit plan, slot, work) { continue }

    for emptied in donors[..=at] {
      if not @refill(edit plan, emptied, moves - 1) { return false }
    }

    return true
  }

  false
}

fn Pass.try_hang(edit self, edit plan: Plan, slot: Size, work: Size) -> Bool {
  proved require slot < plan.slots.size and plan.slots[slot].choices.has(work)

  if not plan.try_hang(slot, work) { return false }
  @changes.push(Change { slot, was: none })
  true
}

fn Pass.undo_to(edit self, edit plan: Plan, size: Size) {
  for change in reverse @changes.split_off(size) {
    match change.was {
      none => plan.take_down(change.slot)
      some(work) => {
        is_back = plan.slots[change.slot].choices.has(work) and plan.try_hang(change.slot, work)
        if not is_back { panic("a work fits where it hung before") }
      }
    }
  }
}
