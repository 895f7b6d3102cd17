// A hanging plan that can't break the rules, so the planner may try anything. It changes in only
// four ways. `try_hang`, `try_take_down` and `try_hand_over` refuse whatever would break a rule,
// and `go_back` returns to a plan that kept them all.
part handover, proofs/handover, proofs/plan

import ./days { Span }
import ./handling {
  Objection, Spell, all_spells, allows, is_at, is_interrupted, is_on_show, is_stay, is_well_handled,
  went_up_before,
}
import ./light { Display }
import ./place { Place }
import ./work { Work }

// One wall position, from one changeover to the next. `choices` index the works, best first.
// An announced work is its slot's only choice, so whatever keeps the slot filled keeps it there.
pub data Slot {
  exhibition: Text,
  place: Place,
  display: Display,
  choices: List<Size>,
  is_announced: Bool = false,
  is_dark: Bool = false,  // The gallery never opens. One that opens at 0 lux isn't dark.
} where not is_announced or choices.size == 1, not is_dark or display.is_unlit()

pub fn Slot.spell(self) -> Spell { Spell { days: @display.days, place: @place } }

// `hung` has the work in each slot, or none if it's empty.
pub type Plan {
  pub readonly works: List<Work>,
  pub readonly slots: List<Slot>,
  pub readonly hung: List<Size?>,
  wanted_in: List<List<Size>>,  // For each work, the few slots that it could be in.
  held_in: List<List<Size>>,    // For each work, the slots that it's in.
}
  claim @hung.size == @slots.size
  claim @wanted_in.size == @works.size
  claim every work, wanted in @wanted_in { wanted == slots_wanting(@slots, work) }
  claim @held_in.size == @works.size and are_holders(@held_in, @hung)
  // A position only gets one of its own choices.
  claim every slot, chosen in @hung {
    if chosen is some(work) { work < @works.size and @slots[slot].choices.has(work) }
  }
  // A work is never in two places at once.
  claim every slot, chosen in @hung {
    if chosen is some(work) {
      @works[work].is_uncommitted(@slots[slot].display.days) and every other in 0..@slots.size {
        if other != slot and @hung[other] == chosen {
          not @slots[other].display.days.overlaps(@slots[slot].display.days)
        }
      }
    }
  }
  // No window that includes a planned day is over the work's allowance.
  claim every slot, chosen in @hung {
    if chosen is some(work) {
      @works[work].windows.reach.contains(@slots[slot].display.days)
        and every window in @works[work].windows.spans {
          if window.overlaps(@slots[slot].display.days) {
            @works[work].committed_exposure(window) + planned_exposure(@slots, @hung, work, window)
              <= @works[work].allowance
          }
        }
    }
  }
  // No planned day cuts a work's rest short, keeps it on show too long, or falls while it travels.
  claim handles_works_well(@works, @slots, @hung)

pub spec fn handles_works_well(works: [Work], slots: [Slot], hung: [Size?]) -> Bool {
  opaque
  every work in 0..works.size {
    is_well_handled(works[work], planned_spells(slots, hung, work))
  }
}

// The slots are in order of their first days, and begin after the entries in `hung` do.
pub spec fn is_in_date_order(works: [Work], slots: [Slot]) -> Bool {
  opaque
  every at, slot in slots {
    every earlier in 0..at { slots[earlier].display.days.first <= slot.display.days.first }
      and every work in works { went_up_before(work, slot.display.days.first) }
  }
}

pub spec fn planned_spells(slots: [Slot], hung: [Size?], work: Int) -> [Spell] {
  opaque

  claim every slot in 0..slots.size {
    if holds(hung, slot, work) { result.has(slots[slot].spell()) }
  }

  claim every spell in result {
    any slot in 0..slots.size { holds(hung, slot, work) and slots[slot].spell() == spell }
  }

  range_list(0, slots.size).filter(slot => holds(hung, slot, work)).map(slot => slots[slot].spell())
}

spec fn holds(hung: [Size?], slot: Int, work: Int) -> Bool {
  0 <= slot < hung.size and hung[slot] is some(chosen) and chosen == work
}

spec fn are_holders(held_in: [List<Size>], hung: [Size?]) -> Bool {
  opaque
  every work, held in held_in {
    held.strictly_sorted((a, b) => a < b)
      and every slot: Size { held.has(slot) == holds(hung, slot, work) }
  }
}

fn put(edit hung: List<Size?>, edit held_in: List<List<Size>>, slot: Size, chosen: Size?) {
  proved require are_holders(held_in, hung)
  claim hung == (old hung).with_item_at(slot, chosen)
  claim held_in.size == old held_in.size and are_holders(held_in, hung)

  if hung[slot] is some(work) {
    edit held = held_in[work]
    _ = held.remove(held.partition_point(other => other < slot))
  }

  hung[slot] = chosen
  if chosen is some(work) {
    edit held = held_in[work]
    held.insert(held.partition_point(other => other < slot), slot)
  }
}

spec fn exposure_from(slots: [Slot], hung: [Size?], slot: Int, work: Int, window: Span) -> Int {
  claim result >= 0

  if 0 <= slot < min(slots.size, hung.size) and hung[slot] is some(chosen) and chosen == work {
    slots[slot].display.exposure_in(window)
  } else {
    0
  }
}

pub spec fn planned_exposure(slots: [Slot], hung: [Size?], work: Int, window: Span) -> Int {
  range_list(0, slots.size).sum(slot => exposure_from(slots, hung, slot, work, window))
}

pub fn Plan.empty(take works: List<Work>, take slots: List<Slot>) -> Plan {
  hung = List.filled<Size?>(slots.size, none)
  wanted_in = List.filled_by(works.size, work => slots_listing(slots, work))
  held_in = List.filled(works.size, List<Size>())
  Plan { works, slots, hung, wanted_in, held_in }
}

spec fn slots_wanting(slots: [Slot], work: Size) -> [Int] {
  range_list(0, slots.size).filter(slot => lists(slots, slot, work))
}

spec fn lists(slots: [Slot], slot: Int, work: Size) -> Bool {
  0 <= slot < slots.size and slots[slot].choices.has(work)
}

fn slots_listing(slots: [Slot], work: Size) -> List<Size> {
  claim result == slots_wanting(slots, work)

  var found = List<Size>()
  for at, slot in slots {
    invariant found == range_list(0, at).filter(done => lists(slots, done, work))

    if slot.choices.has(work) { found.push(at) }
  }

  found
}

pub fn Plan.wanting(self, work: Size) -> [Size] {
  claim every slot in result { slot < @slots.size and @slots[slot].choices.has(work) }
  claim every slot in 0..@slots.size {
    if @slots[slot].choices.has(work) { result.has(slot) }
  }

  claim result.strictly_sorted((a, b) => a < b)

  @wanted_in[work]
}

// How many of the slot's choices were passed over, which is all of them if it's empty.
pub spec fn Plan.rank_of(self, slot: Int) -> Int {
  claim result >= 0

  if not (0 <= slot < @slots.size) { return 0 }
  choices = @slots[slot].choices
  choices.find_where(work => @hung[slot] == work) else choices.size
}

pub fn Plan.rank(self, slot: Size) -> Size {
  require slot < @slots.size
  claim result == @rank_of(slot)

  choices = @slots[slot].choices
  choices.find_where(work => @hung[slot] == work) else choices.size
}

// Every slot that has a work in `before` has one in `after`, though it may be another.
pub spec fn keeps_filled(before: [Size?], after: [Size?]) -> Bool {
  before.size == after.size
    and every slot, chosen in before { chosen is none or after[slot] is not none }
}

pub spec fn keeps_filled_except(before: [Size?], after: [Size?], emptied: [Size]) -> Bool {
  every slot, chosen in before {
    chosen is none or after.get(slot) is some(some(_)) or emptied.has(slot)
  }
}

pub spec fn Plan.gap_count(self) -> Int { @hung.count(chosen => chosen is none) }

// Only what hangs where may differ. Like any plan, `other` keeps every rule.
pub spec fn Plan.has_same_works_and_slots(self, other: Plan) -> Bool {
  identical(other.works, @works) and identical(other.slots, @slots)
}

// The slot is empty, though some plan fills it along with all those that are filled.
pub spec fn Plan.is_needless_gap(self, slot: Size) -> Bool {
  slot < @slots.size and @hung[slot] is none and any other: Plan {
    @has_same_works_and_slots(other)
      and keeps_filled(@hung, other.hung)
      and other.hung[slot] is not none
  }
}

// The whole plan would keep every rule, with just this slot's work replaced.
pub spec fn Plan.is_free(self, work: Size, slot: Int) -> Bool {
  0 <= slot < @slots.size
    and @has_room(work, @slots[slot].display)
    and handles_works_well(@works, @slots, @hung.with_item_at(slot, work))
}

pub spec fn Plan.could_empty(self, slot: Int) -> Bool {
  0 <= slot < @slots.size and handles_works_well(@works, @slots, @hung.with_item_at(slot, none))
}

// The work is nowhere else during the slot, and has light to spare for it.
spec fn Plan.has_room(self, work: Size, display: Display) -> Bool {
  days = display.days
  work < @works.size
    and @works[work].is_uncommitted(days)
    and every slot in 0..@slots.size {
      if @hung[slot] == work { not @slots[slot].display.days.overlaps(days) }
    }
    and every window in @works[work].windows.spans {
      if window.overlaps(days) {
        @works[work].committed_exposure(window)
            + planned_exposure(@slots, @hung, work, window)
            + display.exposure_in(window)
          <= @works[work].allowance
      }
    }
}

pub fn Plan.slots_with(self, work: Size) -> [Size] {
  require work < @works.size
  claim result == range_list(0, @slots.size).filter(slot => holds(@hung, slot, work))

  spec holders = range_list(0, @slots.size).filter(slot => holds(@hung, slot, work))
  prove every slot in @held_in[work] { holds(@hung, slot, work) }
  prove every slot in 0..@slots.size {
    if holds(@hung, slot, work) { holders.has(slot) and @held_in[work].has(slot) }
  }

  proof same_members_sorted<Int>(@held_in[work], holders, (a, b) => a < b)
  @held_in[work]
}

pub spec fn Plan.has_during(self, slot: Int, work: Size, days: Span) -> Bool {
  0 <= slot < @slots.size and @hung[slot] == work and @slots[slot].display.days.overlaps(days)
}

pub fn Plan.slots_during(self, work: Size, days: Span) -> List<Size> {
  require work < @works.size
  claim every slot: Size { result.has(slot) == @has_during(slot, work, days) }

  @slots_with(work).filter(slot => @slots[slot].display.days.overlaps(days))
}

pub fn Plan.is_planned_during(self, work: Size, days: Span) -> Bool {
  require work < @works.size
  claim result == any slot in 0..@slots.size { @has_during(slot, work, days) }

  @slots_with(work).any(slot => @slots[slot].display.days.overlaps(days))
}

pub fn Plan.displays_of(self, work: Size) -> List<Display> {
  require work < @works.size
  claim every window: Span {
    result.sum(display => display.exposure_in(window))
      == planned_exposure(@slots, @hung, work, window)
  }

  claim every slot in 0..@slots.size {
    if @hung[slot] == work { result.has(@slots[slot].display) }
  }

  claim every display in result {
    any slot in 0..@slots.size { @hung[slot] == work and @slots[slot].display == display }
  }

  holders = @slots_with(work)
  prove every slot in holders { slot < @slots.size and @hung[slot] == work }
  prove every slot in 0..@slots.size {
    if holds(@hung, slot, work) { holders.has(slot) }
  }

  prove every window: Span {
    holders.sum(slot => exposure_from(@slots, @hung, slot, work, window))
      == planned_exposure(@slots, @hung, work, window)
  } by {
    only_holders_give_light(@slots, @hung, work, window, @slots.size)
  }

  holders.map(slot => @slots[slot].display)
}

pub fn Plan.spells_of(self, work: Size) -> List<Spell> {
  require work < @works.size
  claim result == all_spells(@works[work], planned_spells(@slots, @hung, work))

  handling.spells_of(@works[work], @slots_with(work).map(slot => @slots[slot].spell()))
}

spec fn Plan.would_allow(self, slot: Size, work: Size) -> Bool {
  slot < @slots.size
    and work < @works.size
    and allows(
      @works[work],
      all_spells(@works[work], planned_spells(@slots, @hung, work)),
      @slots[slot].spell(),
    )
}

pub fn Plan.objection(self, slot: Size, work: Size) -> Objection? {
  require slot < @slots.size and work < @works.size
  claim (result is none) == @would_allow(slot, work)

  handling.objection(@works[work], @spells_of(work), @slots[slot].spell())
}

pub spec fn Plan.spells(self, work: Size) -> [Spell] {
  if work < @works.size {
    all_spells(@works[work], planned_spells(@slots, @hung, work))
  } else {
    []
  }
}

spec fn Plan.is_needed_for_stay(self, slot: Size) -> Bool {
  some(some(work)) = @hung.get(slot) else return false
  left = planned_spells(@slots, @hung.with_item_at(slot, none), work)
  is_interrupted(@works[work], left, @slots[slot].display.days)
}

// Whether the slot's work would return without its rest, if it came down for just this slot.
pub fn Plan.would_interrupt(self, slot: Size) -> Bool {
  require slot < @slots.size
  claim result == @is_needed_for_stay(slot)

  work = @hung[slot] else return false
  days = @slots[slot].display.days
  rest_days = @works[work].rest_days
  if rest_days <= days.size() { return false }
  comes_down = @shows(work, days.first - 1)
  goes_up = @shows(work, days.last + 1)
  @slots_with(work).any(holder => {
    other = @slots[holder].display.days
    (comes_down and days.last < other.first < days.first + rest_days)
      or (goes_up and days.last - rest_days < other.last < days.first)
  })
}

fn Plan.shows(self, work: Size, day: Int) -> Bool {
  require work < @works.size
  claim result == is_on_show(@spells(work), day)

  @works[work].commitments.any(commitment => commitment.display.days.has(day))
    or @slots_with(work).any(slot => @slots[slot].display.days.has(day))
}

// Hangs the work in place of whatever is in the slot, if it's free. Returns whether it did.
pub fn Plan.try_hang(edit self, slot: Size, work: Size) -> Bool {
  require slot < @slots.size and work < @works.size
  proved require @slots[slot].choices.has(work)
  claim @has_same_works_and_slots(old self)
  claim result == old @is_free(work, slot)
  claim @hung == if result { (old @hung).with_item_at(slot, work) } else { old @hung }

  if @is_planned_during(work, @slots[slot].display.days) { return false }  // This is quickest.
  if not @works[work].can_take(@displays_of(work), @slots[slot].display) { return false }
  proof only_two_works_are_affected(self, slot, work)
  if @objection(slot, work) is not none or @would_interrupt(slot) { return false }
  proof hanging_moves_the_light(@slots, @hung, slot, work)
  put(edit @hung, edit @held_in, slot, work)
  true
}

// Empties the slot, unless that would interrupt its work. Returns whether it did.
pub fn Plan.try_take_down(edit self, slot: Size) -> Bool {
  require slot < @slots.size
  claim @has_same_works_and_slots(old self)
  claim result == old @could_empty(slot)
  claim @hung == if result { (old @hung).with_item_at(slot, none) } else { old @hung }

  proof only_two_works_are_affected(self, slot, none)
  if @would_interrupt(slot) { return false }
  proof hanging_moves_the_light(@slots, @hung, slot, none)
  put(edit @hung, edit @held_in, slot, none)
  true
}

// Undoes a change to the slot. There's nothing to check, since `before` kept the rules.
pub fn Plan.go_back(edit self, slot: Size, was: Size?, before: ProofOnly<Plan>) {
  proved require slot < @slots.size and @has_same_works_and_slots(before)
  proved require before.hung == @hung.with_item_at(slot, was)
  claim @has_same_works_and_slots(old self) and @hung == before.hung

  put(edit @hung, edit @held_in, slot, was)
}
