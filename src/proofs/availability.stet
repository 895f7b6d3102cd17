part of availability

spec fn lists_the_days(work: Work, planned: [Display], spells: [Spell]) -> Bool {
  every day: Int {
    handling.is_on_show(spells, day) == is_on_show(work, planned, day)
  }
}

proof fn gentle_if_allowed(
  work: Work,
  planned: [Display],
  spells: [Spell],
  trial: Trial,
  days: Span,
) {
  require lists_the_days(work, planned, spells) and days.size() == trial.days
  require every day in days.first..=days.last { not is_booked(work, planned, day) }
  claim allows(work, spells, Spell { days }) == is_gentle(work, planned, trial, days.first)
}

proof fn fits_if_it_could_hang(
  work: Work,
  planned: [Display],
  spells: [Spell],
  trial: Trial,
  display: Display,
) {
  require display.days.size() == trial.days and trial.gallery.charges(display)
  require work.windows.reach.contains(display.days)
  require lists_the_days(work, planned, spells)
  claim (work.fits(planned, display) and allows(work, spells, Spell { days: display.days }))
    == could_hang(work, planned, trial, display.days.first)

  spec start = display.days.first
  prove every window: Span { display.exposure_in(window) == trial.light_in(start, window) } by {
    light.exposure_adds_up_the_days(display, window)
  }

  prove every window: Span {
    if trial.is_in_window(start, window, work.windows.months) { work.windows.spans.has(window) }
  } by {
    every_window_is_listed(work.windows.value, window)
  }

  prove (work.is_uncommitted(display.days)
      and every other in planned { not other.days.overlaps(display.days) })
    == every day in start..start + trial.days { not is_on_show(work, planned, day) }

  if every day in start..start + trial.days { not is_booked(work, planned, day) } {
    gentle_if_allowed(work, planned, spells, trial, display.days)
  }
}

proof fn only_the_trial_is_left(work: Work, planned: [Display], trial: Trial, start: Int) {
  require has_recovered_by(work, planned, start - 1) and is_allowed_for(work, trial.days)
  require not could_hang(work, planned, trial, start)
  claim is_too_much_alone(work, planned, trial, start)

  prove not is_on_show(work, planned, start - 1)
    and not is_on_show(work, planned, start + trial.days)
  prove every window: Span {
    if trial.is_in_window(start, window, work.windows.months) {
      work.exposure_in(planned, window) == 0
    }
  } by {
    windows.no_window_is_longer(window, work.windows.months)
  }
}

// After a gallery's last exception, its light repeats every week.
proof fn later_weeks_are_too_much(
  work: Work,
  planned: [Display],
  trial: Trial,
  tried: Int,
  later: Int,
) {
  require is_too_much_alone(work, planned, trial, tried)
  require trial.gallery.is_regular_after(tried - 1)
  require tried <= later and (later - tried).floor_mod(7) == 0
  claim trial.total_light(later) > work.allowance

  prove every window: Span { trial.light_in(tried, window) <= trial.total_light(tried) } by {
    no_window_exceeds_the_total(trial, tried, window)
  }

  prove every nth in 0..trial.days {
    trial.gallery.charge_on(later + nth) == trial.gallery.charge_on(tried + nth)
  }
}

proof fn no_window_exceeds_the_total(trial: Trial, start: Int, window: Span) {
  decreases trial.days
  claim trial.light_in(start, window) <= trial.total_light(start)

  spec last = start + trial.days - 1
  if window.first <= last <= window.last {
    sum_differs_at(
      range_list(window.first, window.last + 1),
      last - window.first,
      day => if start <= day < last { trial.gallery.charge_on(day) } else { 0 },
      day => if start <= day < start + trial.days { trial.gallery.charge_on(day) } else { 0 },
    )
  }

  if trial.days > 1 {
    no_window_exceeds_the_total(Trial { ..trial, days: trial.days - 1 }, start, window)
  }
}
