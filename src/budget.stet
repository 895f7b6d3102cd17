// Plans a museum's file. The claims here state the rules in the file's own terms, so a slip in any
// step between reading and printing would break them.
part proofs/budget

import time { Date }
import ./announcements { has_all_announced }
import ./availability { has_recovered_by, has_time_to_rest }
import ./collection {
  history_and_loan_light, is_over_by, is_work_for, latest_end_of_file, recovery_days,
}
import ./dark_stays { has_no_needless_dark_stay }
import ./days { Span }
import ./exhibitions {
  are_slots_for, has_id, has_no_double_booking, has_valid_announcements, is_in_period,
}
import ./handling { Spell, all_spells }
import ./hangings { has_hung_at, is_on_a_wall, light_while_hung, says_what_hung }
import ./museum { Exhibition, Museum, Position, WorkRecord }
import ./place { Place }
import ./plan { Plan, Slot, is_in_date_order, planned_exposure, planned_spells }
import ./planner { fills_small_groups, is_settled }
import ./windows { every_window_is_listed, is_rolling_window }
import ./work { Work, last_week_begins }

// The plan has the file's works, in order, and the file's positions and periods.
pub spec fn is_plan_for(museum: Museum, plan: Plan) -> Bool {
  plan.works.size == museum.works.size
    and every at, work in plan.works { is_work_for(museum, museum.works[at], work) }
    and are_slots_for(museum, plan.slots)
    and has_no_double_booking(plan.slots)
}

pub spec fn keeps_the_rules(museum: Museum, plan: Plan) -> Bool {
  says_what_hung(museum)
    and is_plan_for(museum, plan)
    and keeps_announcements(museum, plan)
    and is_settled(plan)
    and fills_small_groups(plan)
    and has_no_needless_dark_stay(plan)
    and every slot, chosen in plan.hung {
      if chosen is some(work) {
        is_within_allowance(museum, plan, work, plan.slots[slot].display.days)
          and has_no_showing_during(museum, museum.works[work], plan.slots[slot].display.days)
          and is_handled_with_care(museum, plan, work, plan.slots[slot])
      }
    }
}

spec fn keeps_announcements(museum: Museum, plan: Plan) -> Bool {
  opaque
  every exhibition in museum.exhibitions {
    every position in exhibition.positions { is_as_announced(museum, plan, exhibition, position) }
  }
}

spec fn is_as_announced(
  museum: Museum,
  plan: Plan,
  exhibition: Exhibition,
  position: Position,
) -> Bool {
  opaque
  has_valid_announcements(exhibition, position) and every key, id in position.announced {
    time.parsed_date(key) is some(first) and every day: Int {
      if first >= museum.as_of and is_in_period(exhibition, first, day) {
        shows_only(museum, plan, position, id, day)
      }
    }
  }
}

// The position has that work on that day, and no other.
spec fn shows_only(museum: Museum, plan: Plan, position: Position, id: Str, day: Int) -> Bool {
  any slot in plan.slots { is_slot_on(slot, position, day) } and every at, slot in plan.slots {
    if is_slot_on(slot, position, day) { plan.hung[at] is some(work) and has_id(museum, work, id) }
  }
}

spec fn is_slot_on(slot: Slot, position: Position, day: Int) -> Bool {
  slot.place.gallery == position.gallery
    and slot.place.name == position.name
    and slot.display.days.first <= day <= slot.display.days.last
}

// This is about every rolling window in the calendar, and not just those that the planner listed.
spec fn is_within_allowance(museum: Museum, plan: Plan, work: Size, days: Span) -> Bool {
  work < museum.works.size and every window: Span {
    if is_rolling_window(window, museum.works[work].window_months) and window.overlaps(days) {
      history_and_loan_light(museum, museum.works[work], window)
          + light_while_hung(museum, museum.works[work].id, window)
          + planned_exposure(plan.slots, plan.hung, work, window)
        <= museum.works[work].allowance
    }
  }
}

// No history entry, loan or begun period has the work anywhere else on those days.
spec fn has_no_showing_during(museum: Museum, record: WorkRecord, days: Span) -> Bool {
  every showing in record.history + record.loans.map(loan => loan.showing()) {
    time.epoch_day(showing.to) < days.first or days.last < time.epoch_day(showing.from)
  } and every day in days.first..=days.last { not is_on_a_wall(museum, record.id, day) }
}

spec fn is_handled_with_care(museum: Museum, plan: Plan, work: Size, slot: Slot) -> Bool {
  opaque
  work < museum.works.size and every day in slot.display.days.first..=slot.display.days.last {
    is_home_on(museum.works[work], day)
      and has_its_rest(museum, plan, work, slot.place, day)
      and is_not_up_too_long(museum, plan, work, day)
  }
}

spec fn is_home_on(record: WorkRecord, day: Int) -> Bool {
  every loan in record.loans {
    day < time.epoch_day(loan.from) - loan.travel_days
      or time.epoch_day(loan.to) + loan.travel_days < day
  }
}

// Between this day and any other on show, the work either has its rest or never leaves the place.
spec fn has_its_rest(museum: Museum, plan: Plan, work: Size, place: Place, day: Int) -> Bool {
  work < museum.works.size and every other: Int, between: Int {
    first = min(day, other)
    last = max(day, other)
    if is_shown_on(museum, plan, work, other) and first <= between <= last {
      last - first - 1 >= museum.works[work].rest_days
        or hangs_at(museum, plan, work, place, between)
    }
  }
}

spec fn is_not_up_too_long(museum: Museum, plan: Plan, work: Size, day: Int) -> Bool {
  work < museum.works.size and every run: Span {
    if run.has(day)
        and every other in run.first..=run.last { is_shown_on(museum, plan, work, other) } {
      if museum.works[work].longest_days is some(longest) { run.size() <= longest }
    }
  }
}

spec fn is_shown_on(museum: Museum, plan: Plan, work: Size, day: Int) -> Bool {
  opaque
  record = museum.works.get(work) else return false
  any showing in record.history {
    time.epoch_day(showing.from) <= day <= time.epoch_day(showing.to)
  }
    or any loan in record.loans { time.epoch_day(loan.from) <= day <= time.epoch_day(loan.to) }
    or any place: Place { hangs_at(museum, plan, work, place, day) }
}

spec fn hangs_at(museum: Museum, plan: Plan, work: Size, place: Place, day: Int) -> Bool {
  opaque
  record = museum.works.get(work) else return false
  has_hung_at(museum, record.id, place, day) or any at, slot in plan.slots {
    plan.hung[at] == work
      and slot.place == place
      and slot.display.days.first <= day <= slot.display.days.last
  }
}

// `spare_days` is the length of the display that availability will be asked about.
pub fn plan_for(museum: Museum, spare_days: Size) -> Plan {
  claim if succeeds { keeps_the_rules(museum, result) }
  claim if succeeds {
    every index, work in result.works {
      has_time_to_rest(work, result.displays_of(index), time.epoch_day(museum.as_of), spare_days)
        and every gallery in museum.galleries {
          gallery.is_regular_after(last_week_begins(work.last_start) - 1)
        }
    }
  }

  works = collection.works_of(museum, spare_days)
  exhibitions.check_announcements(museum)
  slots = exhibitions.slots_of(museum)
  proof slots_follow_what_hung(museum, works, slots)
  plan = planner.arrange(works, slots)
  proof announcements_are_kept(museum, plan)
  prove every slot, chosen in plan.hung {
    if chosen is some(work) {
      is_within_allowance(museum, plan, work, plan.slots[slot].display.days)
        and has_no_showing_during(museum, museum.works[work], plan.slots[slot].display.days)
        and is_handled_with_care(museum, plan, work, plan.slots[slot])
    }
  } by {
    if chosen is some(work) {
      hung_work_is_safe(museum, plan, slot, work)
      hung_work_is_handled_with_care(museum, plan, slot, work)
    }
  }

  // The work has recovered from every booking before the search's last week.
  prove every index, work in plan.works {
    has_recovered_by(work, plan.displays_of(index), last_week_begins(work.last_start) - 1)
  } by {
    bookings_end_with_the_file(museum, plan, index, latest_end_of_file(museum.works[index], work))
  }

  plan
}
