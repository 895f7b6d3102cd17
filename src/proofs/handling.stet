part of handling

// `more` is `fewer` with one more spell, on days that it had free.
pub spec fn is_one_more(fewer: [Spell], more: [Spell], extra: Spell) -> Bool {
  every spell in fewer { more.has(spell) and not spell.days.overlaps(extra.days) }
    and every spell in more { fewer.has(spell) or spell == extra }
    and more.has(extra)
}

pub spec fn has_its_days(spells: [Spell], spell: Spell) -> Bool {
  every other in spells { other == spell or not other.days.overlaps(spell.days) }
}

// The rules are symmetric, so a new spell that keeps them can't make an old one break them.
pub proof fn only_the_new_spell_matters(work: Work, fewer: [Spell], more: [Spell], extra: Spell) {
  require is_one_more(fewer, more, extra) and work.is_uncommitted(extra.days)
  require every spell in fewer {
    has_its_days(fewer, spell) and work.is_uncommitted(spell.days)
  }

  require is_well_handled(work, fewer)
  claim is_well_handled(work, more) == allows(work, all_spells(work, fewer), extra)

  spec before = all_spells(work, fewer)
  spec after = all_spells(work, more)
  own_days_make_no_difference(work, before, after, extra)
  if allows(work, before, extra) {
    prove every spell in fewer { allows(work, after, spell) } by {
      rest_is_mutual(before, after, extra, spell, work.rest_days)
      if work.longest_days is some(longest) {
        runs_are_shared(before, after, extra, spell, longest)
      }
    }
  }
}

// Taking a spell out can break no rule but rest, and only by splitting a stay.
pub proof fn only_an_interruption_matters(work: Work, fewer: [Spell], more: [Spell], extra: Spell) {
  require is_one_more(fewer, more, extra) and work.is_uncommitted(extra.days)
  require is_well_handled(work, more)
  claim is_well_handled(work, fewer) == not is_interrupted(work, fewer, extra.days)

  spec before = all_spells(work, more)
  spec after = all_spells(work, fewer)
  prove every spell in fewer {
    allows(work, after, spell) == not is_interruption(after, extra.days, spell, work.rest_days)
  } by {
    rest_without(after, before, extra, spell, work.rest_days)
    if work.longest_days is some(longest) { runs_only_shrink(after, before, extra, spell, longest) }
  }
}

// A spell keeps the rules without the later ones, since they can't be joining it to an entry in
// `hung`.
pub proof fn later_spells_are_not_needed(
  work: Work,
  planned: [Spell],
  earlier: [Spell],
  spell: Spell,
) {
  require is_well_handled(work, planned) and planned.has(spell)
  require went_up_before(work, spell.days.first)
  require every other in earlier { planned.has(other) and other.days.last < spell.days.first }
  require every other in planned {
    work.is_uncommitted(other.days) and (earlier.has(other) or other.days.first >= spell.days.first)
  }

  claim allows(work, all_spells(work, earlier), spell)

  spec fewer = all_spells(work, earlier)
  spec more = all_spells(work, planned)
  prove allows(work, more, spell)

  prove every day: Int {
    if is_on_show(fewer, day) { is_on_show(more, day) }
  }

  prove every day: Int {
    if day < spell.days.first and is_at(more, spell.place, day) { is_at(fewer, spell.place, day) }
  }
}

// The work came down before this day, and hasn't had all of its rest.
pub spec fn is_resting(spells: [Spell], day: Int, rest_days: Int) -> Bool {
  not is_on_show(spells, day - 1)
    and any shown in day - rest_days..day { is_on_show(spells, shown) }
}

// It keeps them with only some of the earlier ones too, unless those leave the work resting.
pub proof fn earlier_spells_are_not_needed(
  work: Work,
  planned: [Spell],
  kept: [Spell],
  spell: Spell,
) {
  require is_well_handled(work, planned) and is_well_handled(work, kept) and planned.has(spell)
  require every other in kept { planned.has(other) and other.days.last < spell.days.first }
  require every other in planned {
    work.is_uncommitted(other.days)
      and went_up_before(work, other.days.first)
      and has_its_days(planned, other)
  }

  spec fewer = all_spells(work, kept)

  require not is_resting(fewer, spell.days.first, work.rest_days)

  claim allows(work, fewer, spell)

  spec more = all_spells(work, planned)
  spec eve = spell.days.first - 1
  prove allows(work, more, spell)
  days_are_fixed_or_planned(work, planned, spell.place)
  days_are_fixed_or_planned(work, kept, spell.place)
  prove every day: Int {
    if is_on_show(fewer, day) { is_on_show(more, day) }
  }

  prove every shown: Int, between: Int {
    if is_on_show(fewer, shown) and spell.days.first - work.rest_days <= shown <= between <= eve {
      is_at(fewer, spell.place, between)
    }
  } by {
    prove is_on_show(fewer, eve)
      and is_at(more, spell.place, eve)
      and is_at(more, spell.place, between)
    if kept.first_where(other => other.days.has(eve)) is some(last) {
      prove last.place == spell.place and allows(work, fewer, last)
    } else {
      prove is_at(all_spells(work, []), spell.place, eve)
    }
  }
}

// It keeps them with no others at all, unless the work was at its place before the plan began.
pub proof fn no_spells_are_needed(work: Work, planned: [Spell], spell: Spell, start: DayNumber) {
  require is_well_handled(work, planned) and planned.has(spell)
  require went_up_before(work, start) and not is_at(all_spells(work, []), spell.place, start - 1)
  require every other in planned {
    work.is_uncommitted(other.days) and other.days.first >= start
  }

  claim allows(work, all_spells(work, []), spell)

  days_are_fixed_or_planned(work, planned, spell.place)
}

proof fn days_are_fixed_or_planned(work: Work, planned: [Spell], place: Place?) {
  require every spell in planned { work.is_uncommitted(spell.days) }

  spec fixed = all_spells(work, [])
  spec spells = all_spells(work, planned)
  claim every day: Int {
    is_on_show(spells, day) == (is_on_show(fixed, day) or is_on_show(planned, day))
  }

  claim every day: Int {
    is_at(spells, place, day) == (is_at(fixed, place, day) or is_at(planned, place, day))
  }

  claim every day: Int { not (is_on_show(fixed, day) and is_on_show(planned, day)) }
}

proof fn own_days_make_no_difference(work: Work, fewer: [Spell], more: [Spell], extra: Spell) {
  require is_one_more(fewer, more, extra)
  claim allows(work, fewer, extra) == allows(work, more, extra)
}

proof fn rest_is_mutual(fewer: [Spell], more: [Spell], extra: Spell, spell: Spell, rest_days: Int) {
  require is_one_more(fewer, more, extra) and fewer.has(spell) and has_its_days(fewer, spell)
  require is_rested(fewer, spell, rest_days) and is_rested(fewer, extra, rest_days)
  claim is_rested(more, spell, rest_days)

  prove is_on_show(fewer, spell.days.first) and is_on_show(fewer, spell.days.last)

  if spell.days.days_between(extra.days) < rest_days {
    prove is_at(fewer, extra.place, spell.days.first) or is_at(fewer, extra.place, spell.days.last)

    // Spells that are this near are in one stay.
    prove spell.place == extra.place and spell.place is not none
  }
}

proof fn runs_are_shared(fewer: [Spell], more: [Spell], extra: Spell, spell: Spell, longest: Int) {
  require is_one_more(fewer, more, extra) and fewer.has(spell)
  require is_short_enough(fewer, spell.days, longest)
    and is_short_enough(fewer, extra.days, longest)
  claim is_short_enough(more, spell.days, longest)

  prove every run: Span {
    if is_run(more, spell.days, run) { run.size() <= longest }
  } by {
    if run.overlaps(extra.days) {
      prove is_run(fewer, extra.days, Span {
        first: min(run.first, extra.days.first),
        last: max(run.last, extra.days.last),
      })
    }
  }
}

proof fn rest_without(fewer: [Spell], more: [Spell], extra: Spell, spell: Spell, rest_days: Int) {
  require is_one_more(fewer, more, extra) and fewer.has(spell) and is_rested(more, spell, rest_days)
  claim is_rested(fewer, spell, rest_days)
    == not is_interruption(fewer, extra.days, spell, rest_days)

  prove not is_at(fewer, spell.place, extra.days.first)
  prove if is_at(more, spell.place, extra.days.first - 1) {
    is_on_show(fewer, extra.days.first - 1)
  }

  prove if is_at(more, spell.place, extra.days.last + 1) { is_on_show(fewer, extra.days.last + 1) }
}

proof fn runs_only_shrink(fewer: [Spell], more: [Spell], extra: Spell, spell: Spell, longest: Int) {
  require is_one_more(fewer, more, extra) and is_short_enough(more, spell.days, longest)
  claim is_short_enough(fewer, spell.days, longest)
}

// `more` is `fewer` with some periods added, which together make up `whole`.
pub spec fn has_periods_of(fewer: [Spell], more: [Spell], whole: Spell) -> Bool {
  whole.place is not none
    and every spell in fewer { more.has(spell) and not spell.days.overlaps(whole.days) }
    and every spell in more {
      fewer.has(spell) or (spell.place == whole.place and whole.days.contains(spell.days))
    }
    and every day in whole.days.first..=whole.days.last { is_on_show(more, day) }
}

// Periods that follow on at one place can be judged as one spell.
pub proof fn only_the_whole_matters(work: Work, fewer: [Spell], more: [Spell], whole: Spell) {
  require has_periods_of(fewer, more, whole) and work.is_uncommitted(whole.days)
  require every spell in fewer {
    has_its_days(fewer, spell) and work.is_uncommitted(spell.days)
  }

  require is_well_handled(work, fewer)
  claim is_well_handled(work, more) == allows(work, all_spells(work, fewer), whole)

  periods_count_as_one(work, fewer, more, whole)
  only_the_new_spell_matters(work, fewer, fewer + [whole], whole)
}

// Taking out a whole stay splits none.
pub proof fn a_stay_can_be_dropped(work: Work, fewer: [Spell], more: [Spell], whole: Spell) {
  require has_periods_of(fewer, more, whole) and work.is_uncommitted(whole.days)
  require is_stay(all_spells(work, more), whole.place, whole.days) and is_well_handled(work, more)
  claim is_well_handled(work, fewer)

  periods_count_as_one(work, fewer, more, whole)
  periods_have_its_days(work, fewer, more, whole)
  only_an_interruption_matters(work, fewer, fewer + [whole], whole)
  spec joined = all_spells(work, fewer + [whole])
  prove work.rest_days == 0
    or not (is_on_show(joined, whole.days.first - 1) or is_on_show(joined, whole.days.last + 1))
}

spec fn have_same_days(one: [Spell], other: [Spell]) -> Bool {
  every day: Int { is_on_show(one, day) == is_on_show(other, day) }
    and every place: Place?, day: Int { is_at(one, place, day) == is_at(other, place, day) }
}

proof fn periods_have_its_days(work: Work, fewer: [Spell], more: [Spell], whole: Spell) {
  require has_periods_of(fewer, more, whole)
  claim have_same_days(all_spells(work, more), all_spells(work, fewer + [whole]))
}

proof fn periods_count_as_one(work: Work, fewer: [Spell], more: [Spell], whole: Spell) {
  require has_periods_of(fewer, more, whole)
  claim is_well_handled(work, more) == is_well_handled(work, fewer + [whole])

  spec cut = all_spells(work, more)
  spec joined = all_spells(work, fewer + [whole])
  periods_have_its_days(work, fewer, more, whole)
  prove every spell in more { allows(work, cut, spell) == allows(work, joined, spell) }

  if is_well_handled(work, more) {
    the_whole_is_allowed(work, joined, more, whole)
  } else if is_well_handled(work, fewer + [whole]) {
    prove every spell in more { allows(work, joined, spell) } by {
      if not fewer.has(spell) { each_period_is_allowed(work, joined, spell, whole) }
    }
  }
}

proof fn each_period_is_allowed(work: Work, spells: [Spell], period: Spell, whole: Spell) {
  require spells.has(whole) and allows(work, spells, whole)
  require period.place == whole.place
    and whole.place is not none
    and whole.days.contains(period.days)
  claim allows(work, spells, period)

  prove every run: Span {
    if is_run(spells, period.days, run) {
      is_run(spells, whole.days, Span {
        first: min(run.first, whole.days.first),
        last: max(run.last, whole.days.last),
      })
    }
  }
}

proof fn the_whole_is_allowed(work: Work, spells: [Spell], periods: [Spell], whole: Spell) {
  require spells.has(whole)
  require every day in whole.days.first..=whole.days.last { is_on_show(periods, day) }
  require every period in periods {
    if period.days.overlaps(whole.days) {
      period.place == whole.place
        and whole.days.contains(period.days)
        and allows(work, spells, period)
    }
  }

  claim allows(work, spells, whole)
}
