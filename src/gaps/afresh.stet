// Fills a gap by planning its whole position afresh. Stays that can't be split or made longer may
// all have to shift, which a chain of moves seldom finds.
import ../plan { Plan, keeps_filled }
import ./undo { UndoLog }

// An attempt gives up after this many tries, since it could take exponentially many.
const most_tries = 1000

type Attempt { log: UndoLog = UndoLog(), tries: Int = 0 }

// Returns whether it filled any gap.
pub fn fill(edit plan: Plan) -> Bool {
  claim plan.has_same_works_and_slots(old plan)
  claim keeps_filled(old plan.hung, plan.hung)
  claim if result { plan.gap_count() < (old plan).gap_count() } else { plan.hung == old plan.hung }

  var has_filled = false
  for slot in 0..plan.slots.size {
    has_limits = plan.slots[slot].choices.any(work => plan.works[work].limits_its_stays())
    if has_limits and plan.hung[slot] is none and replan_position(edit plan, slot) {
      has_filled = true
    }
  }

  has_filled
}

// Plans the gap's position afresh, so that the gap is filled too, or else leaves the plan as it
// was.
fn replan_position(edit plan: Plan, gap: Size) -> Bool {
  require gap < plan.slots.size and plan.hung[gap] is none
  claim plan.has_same_works_and_slots(old plan)
  claim keeps_filled(old plan.hung, plan.hung)
  claim if result { plan.gap_count() < (old plan).gap_count() } else { plan.hung == old plan.hung }

  place = plan.slots[gap].place
  var slots = List<Size>()
  for at, slot in plan.slots {
    invariant at <= gap or slots.has(gap)

    if at == gap or (plan.hung[at] is not none and slot.place == place) { slots.push(at) }
  }

  var attempt = Attempt {}
  if attempt.log.take_down_all(edit plan, slots) and attempt.hang_in_turn(edit plan, slots) {
    return true
  }

  attempt.log.undo_to(edit plan, 0)
  false
}

// Gives each of the slots the best choice that leaves one for all of those after it.
fn Attempt.hang_in_turn(edit self, edit plan: Plan, slots: [Size]) -> Bool {
  proved require @log.leads_to(plan)
  decreases slots.size
  claim @log.follows(plan, old @log, old plan)
  claim if result {
    keeps_filled(old plan.hung, plan.hung)
      and every slot in slots { plan.hung.get(slot) is some(some(_)) }
  }

  slot = slots.first() else return true
  choices = copy plan.slots[slot].choices
  for work in choices {
    invariant @log.follows(plan, old @log, old plan) and plan.hung == old plan.hung

    if @tries == most_tries { return false }
    @tries += 1
    start = @log.size()
    if @log.try_hang(edit plan, slot, work) and @hang_in_turn(edit plan, slots[1..]) { return true }

    // The log still records the plan from before this try.
    prove @log.hung_after(plan, start) == old plan.hung
    @log.undo_to(edit plan, start)
  }

  false
}
