// Fills a gap by a chain of moves: it takes a work from other slots, and then refills those in the
// same way.
import ../covers { largest_group }
import ../plan { Plan, keeps_filled, keeps_filled_except }
import ../staying_up { might_stay_up, way_to }
import ./undo { UndoLog }

// Short chains of moves are tried first, since each move may cost a position a higher choice.
const chain_lengths = [1, 2, 4, 16, 256]

// A slot is only refilled once in each pass over the gaps, which keeps a pass from trying every
// combination of moves. `changes_often` gives the one exception.
type Pass { is_visited: List<Bool>, log: UndoLog = UndoLog() }

// Returns whether it filled any gap.
pub fn fill(edit plan: Plan) -> Bool {
  claim terminates
  claim plan.has_same_works_and_slots(old plan)
  claim keeps_filled(old plan.hung, plan.hung)
  claim if result { plan.gap_count() < (old plan).gap_count() } else { plan.hung == old plan.hung }

  for moves in chain_lengths {
    if make_pass(edit plan, moves) { return true }
  }

  false
}

// Tries each gap once, with chains of up to this many moves. Returns whether it filled any.
fn make_pass(edit plan: Plan, moves: Size) -> Bool {
  claim plan.has_same_works_and_slots(old plan)
  claim keeps_filled(old plan.hung, plan.hung)
  claim if result { plan.gap_count() < (old plan).gap_count() } else { plan.hung == old plan.hung }

  var pass = Pass { is_visited: List.filled(plan.slots.size, false) }, has_filled = false
  for slot in 0..plan.slots.size {
    start = pass.log.size()
    if plan.hung[slot] is not none or not pass.refill(edit plan, slot, moves) { continue }
    has_filled = true
    if changes_often(plan, slot) {
      for helper in pass.log.changed_since(start) { pass.is_visited[helper] = false }
    }
  }

  has_filled
}

// Three weeks takes in daily, weekly and fortnightly changeovers, but not four-weekly or monthly
// ones. Those are planned quickly anyway, and using slots again could leave their walls emptier.
const short_period_days = 21

// Whether the slot's position has more short periods in its exhibition than a small group could
// hold. A gap there may be many periods long, and each may need the same slots to give up their
// work. So a pass may use those again, or else the gap would take a whole pass for each period.
fn changes_often(plan: Plan, slot: Size) -> Bool {
  gap = plan.slots[slot]
  short_periods = plan.slots.count(other => {
    other.display.days.size() <= short_period_days
      and other.place == gap.place
      and other.exhibition == gap.exhibition
  })

  short_periods > largest_group
}

// Finds a work for an empty slot, or else leaves the plan as it was.
fn Pass.refill(edit self, edit plan: Plan, slot: Size, moves: Size) -> Bool {
  require slot < plan.slots.size
  proved require @log.leads_to(plan)
  decreases (moves, 3)
  claim @log.follows(plan, old @log, old plan)
  claim if result {
    keeps_filled(old plan.hung, plan.hung) and plan.hung[slot] is not none
  } else {
    plan.hung == old plan.hung
  }

  claim if result and old plan.hung[slot] is none { plan.gap_count() < (old plan).gap_count() }

  if plan.hung[slot] is not none { return true }  // A stay was carried on through it.
  @is_visited[slot] = true
  choices = copy plan.slots[slot].choices
  for work in choices {
    if @log.try_hang(edit plan, slot, work) { return true }
  }

  if moves == 0 { return false }
  for work in choices {
    invariant @log.follows(plan, old @log, old plan) and plan.hung == old plan.hung

    if @try_carry_on(edit plan, slot, work) { return true }
  }

  for work in choices {
    invariant @log.follows(plan, old @log, old plan) and plan.hung == old plan.hung

    start = @log.size()
    if @move_work(edit plan, work, slot, moves) { return true }

    // The log still records the plan from before the attempt.
    prove @log.hung_after(plan, start) == old plan.hung
    @log.undo_to(edit plan, start)
  }

  false
}

// Takes the work down from as many slots as it needs to hang in this one, and refills those. If
// that fails, the caller has to undo it.
fn Pass.move_work(edit self, edit plan: Plan, work: Size, slot: Size, moves: Size) -> Bool {
  require moves > 0
  proved require slot < plan.slots.size and plan.slots[slot].choices.has(work)
  proved require @log.leads_to(plan)
  decreases (moves, 2)
  claim @log.follows(plan, old @log, old plan)
  claim if result {
    keeps_filled(old plan.hung, plan.hung) and plan.hung[slot] is not none
  }

  if not @leaves_room_for(plan, work, slot) { return false }
  clashing = clashing_slots(plan, slot, work)
  if @has_visited_any(clashing) or not @log.take_down_all(edit plan, clashing) { return false }
  emptied = clashing.reversed()
  if not emptied.is_empty() and @try_carry_on(edit plan, slot, work) {
    return @refill_all(edit plan, emptied, moves)
  }

  @take_from_donors(edit plan, work, slot, emptied, moves)
}

// The work stays in the slots that have been visited, so no move can help if those use it up.
fn Pass.leaves_room_for(self, plan: Plan, work: Size, slot: Size) -> Bool {
  kept = plan.slots_with(work).filter(holder => @is_visited[holder])
  displays = kept.map(holder => plan.slots[holder].display)
  plan.works[work].can_take(displays, plan.slots[slot].display)
}

fn Pass.has_visited_any(self, slots: [Size]) -> Bool { slots.any(slot => @is_visited[slot]) }

// Returns the work's slots that share a day with this one, or are elsewhere and too near it to
// rest. A work that needs rest can only come down from one end of a stay, so each takes what
// follows it too.
fn clashing_slots(plan: Plan, slot: Size, work: Size) -> List<Size> {
  goal = plan.slots[slot].spell()
  rest_days = plan.works[work].rest_days
  var clashing = List<Size>()
  for holder in plan.slots_with(work) {
    held = plan.slots[holder].spell()
    needed = if held.place == goal.place { 0 } else { rest_days }
    follows_on = clashing.last() is some(previous)
      and plan.slots[previous].display.days.days_between(held.days) < rest_days
    if held.days.days_between(goal.days) < needed or follows_on { clashing.push(holder) }
  }

  clashing
}

// Slots that don't clash may have to give the work up too, for its light or its handling. Hangs it
// at the cost of such donors, and refills them and those that are already `emptied`. The latest go
// first, so that a substitute takes over partway through, and each try that fails spares more.
fn Pass.take_from_donors(
  edit self,
  edit plan: Plan,
  work: Size,
  slot: Size,
  emptied: [Size],
  moves: Size,
) -> Bool {
  require moves > 0
  proved require slot < plan.slots.size and plan.slots[slot].choices.has(work)
  proved require @log.leads_to(plan)
  decreases (moves, 1)
  claim @log.follows(plan, old @log, old plan)
  claim if result {
    keeps_filled(old plan.hung, plan.hung)
      and plan.hung[slot] is not none
      and every other in emptied { plan.hung.get(other) is some(some(_)) }
  }

  holders = plan.slots_with(work).filter(holder => not @is_visited[holder]).reversed()
  var spared = 0
  while spared < holders.size and not @has_visited_any(emptied) {
    decreases holders.size - spared
    invariant @log.follows(plan, old @log, old plan) and plan.hung == old plan.hung

    start = @log.size()
    (donors, is_up) = @make_room(edit plan, work, slot, holders[spared..])
    if is_up and @refill_all(edit plan, emptied + donors, moves) { return true }

    // The log still records the plan from before the attempt.
    prove @log.hung_after(plan, start) == old plan.hung
    @log.undo_to(edit plan, start)
    spared += if is_up { 1 } else { max(1, futile_tries(plan, donors, slot, work)) }
  }

  false
}

// If all of these donors didn't make room, sparing the first few can only make less. The exception
// is one so near the slot that the work might stay up from it. Returns how many come before that.
fn futile_tries(plan: Plan, donors: [Size], slot: Size, work: Size) -> Size {
  days = plan.slots[slot].display.days
  rest_days = plan.works[work].rest_days
  donors.find_where(donor => plan.slots[donor].display.days.days_between(days) < rest_days)
    else donors.size
}

// Takes the work down from each of `holders` in turn, until it can hang in the slot. Returns those
// that it emptied, and whether the work is up.
fn Pass.make_room(
  edit self,
  edit plan: Plan,
  work: Size,
  slot: Size,
  holders: [Size],
) -> (List<Size>, Bool) {
  proved require slot < plan.slots.size and plan.slots[slot].choices.has(work)
  proved require @log.leads_to(plan)
  claim @log.follows(plan, old @log, old plan)
  claim if result is (donors, true) {
    keeps_filled_except(old plan.hung, plan.hung, donors) and plan.hung[slot] is not none
  }

  var donors = List<Size>()
  for holder in holders {
    // Only the donors so far have been emptied.
    invariant keeps_filled_except(old plan.hung, plan.hung, donors)

    if @is_visited[holder] or not @log.try_take_down(edit plan, holder) { break }
    donors.push(holder)
    if @try_carry_on(edit plan, slot, work) { return (donors, true) }
  }

  (donors, false)
}

fn Pass.refill_all(edit self, edit plan: Plan, slots: [Size], moves: Size) -> Bool {
  require moves > 0
  proved require @log.leads_to(plan)
  decreases (moves, 0)
  claim @log.follows(plan, old @log, old plan)
  claim if result {
    keeps_filled(old plan.hung, plan.hung)
      and every slot in slots { plan.hung.get(slot) is some(some(_)) }
  }

  for slot in slots {
    if not @refill(edit plan, slot, moves - 1) { return false }
  }

  true
}

// Hangs the work in the slot, and in place of any others between there and a stay that's too near
// for it to rest. Otherwise it leaves the plan as it was.
fn Pass.try_carry_on(edit self, edit plan: Plan, slot: Size, work: Size) -> Bool {
  proved require slot < plan.slots.size and plan.slots[slot].choices.has(work)
  proved require @log.leads_to(plan)
  claim @log.follows(plan, old @log, old plan)
  claim if result {
    keeps_filled(old plan.hung, plan.hung) and plan.hung[slot] is not none
  } else {
    plan.hung == old plan.hung
  }

  if plan.is_planned_during(work, plan.slots[slot].display.days) { return false }
  way = way_to(plan, slot, work)
  if not way.is_empty() and not might_stay_up(plan, way, slot, work) { return false }

  start = @log.size()
  for step in way {
    if not @log.try_hang(edit plan, step, work) { break }
  }

  if @log.try_hang(edit plan, slot, work) { return true }
  @log.undo_to(edit plan, start)
  false
}
