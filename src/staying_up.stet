// A work that's wanted at a position too soon after its stay there can't rest in between, but it
// can stay up. This finds the slots that it would take on the way.
import ./days { Span }
import ./handling { Spell, is_at }
import ./place { Place }
import ./plan { Plan, is_in_date_order }

// The work is never at the slot's position, from the day that `start` begins.
pub spec fn has_no_stay_from(plan: Plan, start: Size, slot: Size, work: Size) -> Bool {
  start < plan.slots.size and slot < plan.slots.size and every day: Int {
    if is_at(plan.spells(work), plan.slots[slot].spell().place, day) {
      day < plan.slots[start].display.days.first
    }
  }
}

// `step` lies between the work's last stay at this position and the slot, too near for it to rest.
pub spec fn is_on_the_way(plan: Plan, step: Size, slot: Size, work: Size) -> Bool {
  if step >= plan.slots.size or slot >= plan.slots.size or work >= plan.works.size { return false }
  goal = plan.slots[slot].spell()
  between = plan.slots[step].spell()
  plan.slots[step].choices.has(work)
    and between.place == goal.place
    and between.days.first < goal.days.first
    and has_no_stay_from(plan, step, slot, work)
    and any day in goal.days.first - plan.works[work].rest_days..goal.days.first {
      is_at(plan.spells(work), goal.place, day)
    }
}

// Returns the slots between this one and any stay at its position that's too near for the work to
// rest, working outward from the stay.
pub fn way_to(plan: Plan, slot: Size, work: Size) -> List<Size> {
  claim every step in result {
    step < plan.slots.size and plan.slots[step].choices.has(work)
  }

  claim if is_in_date_order(plan.works, plan.slots) and has_no_stay_from(plan, slot, slot, work) {
    result.strictly_sorted((a, b) => a < b)
      and every step: Size { result.has(step) == is_on_the_way(plan, step, slot, work) }
  }

  if plan.works[work].rest_days == 0 { return [] }
  goal = plan.slots[slot].spell()
  near = plan.spells_of(work).filter(spell => {
    spell.days.days_between(goal.days) < plan.works[work].rest_days and spell.place == goal.place
  })

  from = near.map(spell => spell.days.last).filter(day => day < goal.days.first).max()
  to = near.map(spell => spell.days.first).filter(day => day > goal.days.last).min()
  prove every spell in near {
    if has_no_stay_from(plan, slot, slot, work) { spell.days.last < goal.days.first }
  } by {
    prove is_at(plan.spells(work), goal.place, spell.days.last)
  }

  prove if has_no_stay_from(plan, slot, slot, work) { to is none }
  prove if from is some(day) {
    is_at(plan.spells(work), goal.place, day)
      and goal.days.first - plan.works[work].rest_days <= day < goal.days.first
  }

  prove every day in goal.days.first - plan.works[work].rest_days..goal.days.first {
    if has_no_stay_from(plan, slot, slot, work) and is_at(plan.spells(work), goal.place, day) {
      from is some(last) and day <= last
    }
  }

  place = plan.slots[slot].place
  wanted_between(plan, work, place, from else goal.days.first, goal.days.first)
    + wanted_between(plan, work, place, goal.days.last, to else goal.days.last).reversed()
}

// This is false if the work lacks the light or the handling for the way and the slot together.
// Judging them at once is far quicker than hanging each step, and failing on the last.
pub fn might_stay_up(plan: Plan, way: [Size], slot: Size, work: Size) -> Bool {
  goal = plan.slots[slot]
  var days = goal.display.days
  for step in way {
    more = plan.slots[step].display.days
    days = Span { first: min(days.first, more.first), last: max(days.last, more.last) }
  }

  stay = Spell { days, place: goal.place }
  if handling.objection(plan.works[work], plan.spells_of(work), stay) is not none { return false }
  displays = plan.displays_of(work) + way.map(step => plan.slots[step].display)
  plan.works[work].can_take(displays, goal.display)
}

fn wanted_between(plan: Plan, work: Size, place: Place, after: Int, before: Int) -> List<Size> {
  claim every slot in result {
    slot < plan.slots.size and plan.slots[slot].choices.has(work)
  }

  claim result.strictly_sorted((a, b) => a < b)
  claim if is_in_date_order(plan.works, plan.slots) {
    every at, slot in plan.slots {
      result.has(at)
        == (slot.choices.has(work)
          and after < slot.display.days.first < before
          and slot.place == place)
    }
  }

  wanted = plan.wanting(work)
  later = wanted[wanted.partition_point(slot => plan.slots[slot].display.days.first <= after)..]

  // The second search needs its slots in order of date too.
  prove if is_in_date_order(plan.works, plan.slots) {
    every at, slot in later {
      every earlier in 0..at {
        plan.slots[later[earlier]].display.days.first <= plan.slots[slot].display.days.first
      }
    }
  }

  between = later[..later.partition_point(slot => plan.slots[slot].display.days.first < before)]
  between.filter(slot => plan.slots[slot].place == place)
}
