part of budget

proof fn bookings_end_with_the_file(museum: Museum, plan: Plan, work: Size, day: Int) {
  require is_plan_for(museum, plan) and work < plan.works.size and is_over_by(museum, day)
  claim has_recovered_by(
    plan.works[work],
    plan.displays_of(work),
    day + recovery_days(museum.works[work]),
  )

  spec recovery = recovery_days(museum.works[work])
  prove every commitment in plan.works[work].commitments {
    commitment.display.days.last <= day and commitment.last_booked() <= day + recovery
  } by {
    prove collection.is_in_the_file(museum, museum.works[work], commitment)
  }

  prove every slot in plan.slots { slot.display.days.last <= day }
}

proof fn slots_follow_what_hung(museum: Museum, works: [Work], slots: [Slot]) {
  require says_what_hung(museum) and are_slots_for(museum, slots)
  require works.size == museum.works.size
    and every at, work in works { is_work_for(museum, museum.works[at], work) }
  require every at in 1..slots.size {
    slots[at - 1].display.days.first <= slots[at].display.days.first
  }

  claim is_in_date_order(works, slots)

  prove every at, work in works { handling.went_up_before(work, time.epoch_day(museum.as_of)) } by {
    entries_have_begun(museum, museum.works[at], work)
  }
}

proof fn entries_have_begun(museum: Museum, record: WorkRecord, work: Work) {
  require says_what_hung(museum) and is_work_for(museum, record, work)

  spec spells = all_spells(work, [])
  claim every place: Place, day: Int, earlier: Int {
    if handling.is_at(spells, place, day) and time.epoch_day(museum.as_of) - 1 <= earlier <= day {
      handling.is_at(spells, place, earlier)
    }
  } by {
    hangings.has_hung_since_as_of(museum, record.id, place, day, earlier)
  }
}

proof fn hung_work_is_safe(museum: Museum, plan: Plan, slot: Size, work: Size) {
  require slot < plan.slots.size and plan.hung[slot] == work and work < museum.works.size
  require is_work_for(museum, museum.works[work], plan.works[work])
  claim has_no_showing_during(museum, museum.works[work], plan.slots[slot].display.days)
  claim is_within_allowance(museum, plan, work, plan.slots[slot].display.days)

  prove every window: Span {
    if is_rolling_window(window, museum.works[work].window_months)
        and window.overlaps(plan.slots[slot].display.days) {
      plan.works[work].windows.spans.has(window)
    }
  } by {
    every_window_is_listed(plan.works[work].windows.value, window)
  }
}

proof fn hung_work_is_handled_with_care(museum: Museum, plan: Plan, slot: Size, work: Size) {
  require slot < plan.slots.size and plan.hung[slot] == work and work < museum.works.size
  require is_work_for(museum, museum.works[work], plan.works[work])
  claim is_handled_with_care(museum, plan, work, plan.slots[slot])

  spec planned = planned_spells(plan.slots, plan.hung, work)
  spec spells = all_spells(plan.works[work], planned)
  spec days = plan.slots[slot].display.days
  spec place = plan.slots[slot].place
  prove spells.has(Spell { days, place })
    and handling.allows(plan.works[work], spells, Spell { days, place })
  spells_are_the_files(museum, plan, work)
  prove every day in days.first..=days.last {
    is_home_on(museum.works[work], day)
      and has_its_rest(museum, plan, work, place, day)
      and is_not_up_too_long(museum, plan, work, day)
  } by {
    stays_are_the_files(museum, plan, work, spells, place, days, day)
  }
}

spec fn are_spells_for(museum: Museum, plan: Plan, work: Size, spells: [Spell]) -> Bool {
  every day: Int {
    handling.is_on_show(spells, day) == is_shown_on(museum, plan, work, day)
  }
    and every place: Place, day: Int {
      handling.is_at(spells, place, day) == hangs_at(museum, plan, work, place, day)
    }
}

proof fn spells_are_the_files(museum: Museum, plan: Plan, work: Size) {
  require work < museum.works.size and work < plan.works.size
  require is_work_for(museum, museum.works[work], plan.works[work])

  spec planned = planned_spells(plan.slots, plan.hung, work)
  spec spells = all_spells(plan.works[work], planned)
  claim are_spells_for(museum, plan, work, spells)

  prove every place: Place, day: Int {
    handling.is_at(spells, place, day) == hangs_at(museum, plan, work, place, day)
  }

  prove every day: Int {
    handling.is_on_show(spells, day) == is_shown_on(museum, plan, work, day)
  }
}

proof fn stays_are_the_files(
  museum: Museum,
  plan: Plan,
  work: Size,
  spells: [Spell],
  place: Place,
  days: Span,
  day: Int,
) {
  require work < museum.works.size and are_spells_for(museum, plan, work, spells)
  require spells.has(Spell { days, place }) and days.has(day)
  require handling.is_rested(spells, Spell { days, place }, museum.works[work].rest_days)
  require if museum.works[work].longest_days is some(longest) {
    handling.is_short_enough(spells, days, longest)
  }

  claim has_its_rest(museum, plan, work, place, day) and is_not_up_too_long(museum, plan, work, day)

  prove every run: Span {
    if run.has(day)
        and every other in run.first..=run.last { is_shown_on(museum, plan, work, other) } {
      handling.is_run(spells, days, Span {
        first: min(run.first, days.first),
        last: max(run.last, days.last),
      })
    }
  }
}

proof fn announcements_are_kept(museum: Museum, plan: Plan) {
  require is_plan_for(museum, plan) and has_all_announced(plan)
  require every exhibition in museum.exhibitions {
    every position in exhibition.positions { has_valid_announcements(exhibition, position) }
  }

  claim keeps_announcements(museum, plan)

  prove every exhibition in museum.exhibitions {
    every position in exhibition.positions { is_as_announced(museum, plan, exhibition, position) }
  } by {
    position_is_as_announced(museum, plan, exhibition, position)
  }
}

proof fn position_is_as_announced(
  museum: Museum,
  plan: Plan,
  exhibition: Exhibition,
  position: Position,
) {
  require has_all_announced(plan) and has_no_double_booking(plan.slots)
  require exhibitions.has_every_period(museum, exhibition, position, plan.slots)
  require has_valid_announcements(exhibition, position)
  claim is_as_announced(museum, plan, exhibition, position)

  prove every period: Span, day: Int {
    if exhibitions.is_to_plan(museum, exhibition, period)
        and position.announced_for(period.first_date()) is some(id)
        and period.first <= day <= period.last {
      shows_only(museum, plan, position, id, day)
    }
  }

  prove every key, id in position.announced {
    if time.parsed_date(key) is some(first) { position.announced_for(first) == id }
  }

  prove every period: Span, day: Int {
    if exhibitions.is_period_of(exhibition, period)
        and is_in_period(exhibition, period.first_date(), day) {
      period.first <= day <= period.last
    }
  }
}
