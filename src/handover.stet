// The one change to a plan that takes several slots at once: a whole dark stay goes to another
// work, its heir. dark_stays.stet decides when, and to which.
part of plan

// A stay opens with the slot and lasts for these days, all of which are planned and dark.
pub spec fn Plan.is_dark_stay(self, opening: Size, days: Span) -> Bool {
  some(some(work)) = @hung.get(opening) else return false
  days.first == @slots[opening].display.days.first
    and is_stay(@spells(work), @slots[opening].spell().place, days)
    and @works[work].is_uncommitted(days)
    and every slot in 0..@slots.size {
      if @has_during(slot, work, days) { @slots[slot].is_dark }
    }
}

// `after` has the heir in place of the opening slot's work on these days, and no other change.
pub spec fn Plan.is_handed_over(
  self,
  after: [Size?],
  opening: Size,
  days: Span,
  heir: Size,
) -> Bool {
  some(some(work)) = @hung.get(opening) else return false
  after.size == @hung.size and every slot, chosen in after {
    if @has_during(slot, work, days) { chosen == heir } else { chosen == @hung[slot] }
  }
}

pub spec fn Plan.could_hand_over(self, opening: Size, days: Span, heir: Size) -> Bool {
  any other: Plan {
    @has_same_works_and_slots(other) and @is_handed_over(other.hung, opening, days, heir)
  }
}

// Gives the heir all of a dark stay, if that keeps every rule. Returns whether it did. It can't go
// a slot at a time, since a work that has the days on both sides would be short of rest on the way.
pub fn Plan.try_hand_over(edit self, opening: Size, days: Span, heir: Size) -> Bool {
  require heir < @works.size
  proved require @is_dark_stay(opening, days) and @hung[opening] != heir
  claim @has_same_works_and_slots(old self)
  claim result == old @could_hand_over(opening, days, heir)
  claim if result {
    (old self).is_handed_over(@hung, opening, days, heir)
  } else {
    identical(self, old self)
  }

  work = @hung[opening] else panic("a stay has a work")
  taken = @slots_during(work, days)
  stay = Spell { days, place: @slots[opening].place }
  is_free = @has_room_in_each(heir, taken)
    and handling.objection(@works[heir], @spells_of(heir), stay) is none

  prove every other: Plan {
    if @has_same_works_and_slots(other) and @is_handed_over(other.hung, opening, days, heir) {
      is_free
    }
  } by {
    the_heir_has_room(self, other, opening, days, work, heir)
    only_the_heir_can_object(self, other.hung, opening, days, work, heir)
  }

  if not is_free { return false }
  put_all(edit @hung, edit @held_in, taken, heir)
  proof a_handover_moves_no_light(old self, @hung, opening, days, work, heir)
  proof only_the_heir_can_object(old self, @hung, opening, days, work, heir)
  proof is_a_possible_handover(old self, self, opening, days, heir)
  true
}

fn Plan.has_room_in_each(self, work: Size, slots: [Size]) -> Bool {
  proved require work < @works.size and every slot in slots { slot < @slots.size }
  claim result == every slot in slots {
    @slots[slot].choices.has(work) and @has_room(work, @slots[slot].display)
  }

  claim if result {
    every slot in slots {
      @works[work].windows.reach.contains(@slots[slot].display.days)
    }
  }

  displays = @displays_of(work)
  for at, slot in slots {
    invariant every done in slots[..at] {
      @slots[done].choices.has(work)
        and @has_room(work, @slots[done].display)
        and @works[work].windows.reach.contains(@slots[done].display.days)
    }

    if not @slots[slot].choices.has(work) { return false }
    if not @works[work].can_take(displays, @slots[slot].display) { return false }
  }

  true
}

fn put_all(edit hung: List<Size?>, edit held_in: List<List<Size>>, slots: [Size], work: Size) {
  proved require are_holders(held_in, hung)
  claim hung.size == old hung.size and every slot, chosen in hung {
    if slots.has(slot) { chosen == work } else { chosen == old hung[slot] }
  }

  claim held_in.size == old held_in.size and are_holders(held_in, hung)

  for slot in slots { put(edit hung, edit held_in, slot, work) }
}
