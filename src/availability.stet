// When a work can next be shown, on top of its history, its loans and the plan.
part proofs/availability

import time { DayNumber }
import ./days { Span }
import ./handling { Spell, allows }
import ./light { Display }
import ./museum { Gallery }
import ./plan { Plan }
import ./windows { every_window_is_listed, is_rolling_window, longest_month }
import ./work { Work, last_week_begins }

// The display that a work must have light for, to count as available.
pub data Trial { gallery: Gallery, days: Days }

pub type Days = Int where 1 <= it <= 366 * 9999  // No more fit in the calendar.

// A work that mustn't be on show for so long is asked about the longest display that it may have.
pub fn Trial.shortened_for(self, work: Work) -> Trial {
  claim identical(result.gallery, @gallery)
  claim result.days == min(@days, work.longest_days else @days)

  Trial { gallery: @gallery, days: @days_for(work) }
}

pub fn Trial.days_for(self, work: Work) -> Days {
  if work.longest_days is some(longest) and longest < @days { longest } else { @days }
}

pub type Availability = from(DayNumber) | not_by(DayNumber)

// `last_booking` is none if the work has nothing booked from the plan's date on.
pub data Outlook { next: Availability, last_booking: LastBooking? }
pub data LastBooking { day: DayNumber, then: Availability }

// The light that the trial is charged in a window, if it starts on this day.
spec fn Trial.light_in(self, start: Int, window: Span) -> Int {
  // A work that has room for that really could hang, by the gallery's real hours.
  claim result
    >= range_list(window.first, window.last + 1)
      .sum(day => if start <= day < start + @days { @gallery.light_on(day, none) } else { 0 })

  range_list(window.first, window.last + 1)
    .sum(day => if start <= day < start + @days { @gallery.charge_on(day) } else { 0 })
}

// The light of all of the trial's days.
spec fn Trial.total_light(self, start: Int) -> Int {
  range_list(0, @days).sum(nth => @gallery.charge_on(start + nth))
}

spec fn Trial.is_in_window(self, start: Int, window: Span, months: Int) -> Bool {
  is_rolling_window(window, months) and start <= window.last and window.first < start + @days
}

spec fn is_on_show(work: Work, planned: [Display], day: Int) -> Bool {
  any commitment in work.commitments { commitment.display.days.has(day) }
    or any display in planned { display.days.has(day) }
}

spec fn is_booked(work: Work, planned: [Display], day: Int) -> Bool {
  is_on_show(work, planned, day) or work.travels_on(day)
}

// The trial is a stay of its own, so it needs the work's rest on both sides.
spec fn is_gentle(work: Work, planned: [Display], trial: Trial, start: Int) -> Bool {
  opaque
  end = start + trial.days
  every day in start - work.rest_days..end + work.rest_days { not is_on_show(work, planned, day) }
    and every run: Span {
      is_unbroken = every day in run.first..=run.last {
        start <= day < end or is_on_show(work, planned, day)
      }

      if run.first <= start and end - 1 <= run.last and is_unbroken {
        is_allowed_for(work, run.size())
      }
    }
}

spec fn is_allowed_for(work: Work, days: Int) -> Bool {
  if work.longest_days is some(longest) { days <= longest }
}

// The work is nowhere else for the trial, it's handled within its limits, and no window that
// includes a day of it goes over.
spec fn could_hang(work: Work, planned: [Display], trial: Trial, start: Int) -> Bool {
  opaque
  every day in start..start + trial.days { not is_booked(work, planned, day) }
    and is_gentle(work, planned, trial, start)
    and every window: Span {
      if trial.is_in_window(start, window, work.windows.months) {
        work.exposure_in(planned, window) + trial.light_in(start, window) <= work.allowance
      }
    }
}

// All of the work's other light has left its windows, and the trial is still too much for it.
spec fn is_too_much_alone(work: Work, planned: [Display], trial: Trial, start: Int) -> Bool {
  opaque
  every window: Span {
    if trial.is_in_window(start, window, work.windows.months) {
      work.exposure_in(planned, window) == 0
    }
  }
    and any window: Span {
      trial.is_in_window(start, window, work.windows.months)
        and trial.light_in(start, window) > work.allowance
    }
}

// A search only gives up once it has tried the rested work on each day of the week, and no later
// start would bring the trial's total light within the allowance.
spec fn is_answer(
  work: Work,
  planned: [Display],
  trial: Trial,
  first: Int,
  answer: Availability,
) -> Bool {
  match answer {
    :from(day) => first <= day
      and could_hang(work, planned, trial, day)
      and every start in first..day { not could_hang(work, planned, trial, start) }
    :not_by(day) => first <= last_week_begins(day)
      and every start in first..=day { not could_hang(work, planned, trial, start) }
      and every start in last_week_begins(day)..=day {
        is_too_much_alone(work, planned, trial, start)
      }
      and every start: Int {
        if start > day { trial.total_light(start) > work.allowance }
      }
  }
}

// One search starts on the plan's date, and the other on the day after the last booked one.
pub spec fn is_outlook(
  work: Work,
  planned: [Display],
  trial: Trial,
  today: Int,
  outlook: Outlook,
) -> Bool {
  is_answer(work, planned, trial, today, outlook.next) and match outlook.last_booking {
    none => is_free_after(work, planned, today - 1)
    some(last) => last.day >= today
      and is_booked(work, planned, last.day)
      and is_free_after(work, planned, last.day)
      and is_answer(work, planned, trial, last.day + 1, last.then)
  }
}

spec fn is_free_after(work: Work, planned: [Display], day: Int) -> Bool {
  every commitment in work.commitments { commitment.last_booked() <= day }
    and every display in planned { display.days.last <= day }
}

spec fn is_down_after(work: Work, planned: [Display], day: Int) -> Bool {
  every commitment in work.commitments { commitment.display.days.last <= day }
    and every display in planned { display.days.last <= day }
}

// None of the work's bookings bears on a display that starts after this day.
pub spec fn has_recovered_by(work: Work, planned: [Display], day: Int) -> Bool {
  is_free_after(work, planned, day)
    and is_down_after(work, planned, day - longest_month * work.windows.months)
    and is_down_after(work, planned, day - work.rest_days)
}

// The work's windows start today, and reach far enough for it to recover from all of its bookings.
pub spec fn has_time_to_rest(work: Work, planned: [Display], today: Int, days: Int) -> Bool {
  work.windows.reach.first == today
    and today < last_week_begins(work.last_start)
    and work.last_start + days - 1 <= work.windows.reach.last
    and has_recovered_by(work, planned, last_week_begins(work.last_start) - 1)
}

// Returns an outlook for each of the plan's works.
pub fn outlooks(plan: Plan, trial: Trial, today: DayNumber) -> List<Outlook> {
  proved require every index, work in plan.works {
    has_time_to_rest(work, plan.displays_of(index), today, trial.days)
      and trial.gallery.is_regular_after(last_week_begins(work.last_start) - 1)
  }

  claim if succeeds {
    result.size == plan.works.size and every index, work in plan.works {
      is_outlook(work, plan.displays_of(index), trial.shortened_for(work), today, result[index])
    }
  }

  // Every work's reach starts today, so the longest one covers the others.
  longest = plan.works.max_by(work => work.windows.reach.last) else return []
  lighting = trial.gallery.charged_display(longest.windows.reach)

  var found = List<Outlook>()
  for index, work in plan.works {
    found.push(outlook_of(work, plan.displays_of(index), trial.shortened_for(work), lighting))
  }

  found
}

// `lighting` is what the trial is charged on all of the days that it might take, and those run on
// past the gallery's last exception.
spec fn is_lighting_for(work: Work, trial: Trial, lighting: Display) -> Bool {
  lighting.days.contains(work.windows.reach)
    and trial.gallery.charges(lighting)
    and trial.gallery.is_regular_after(last_week_begins(work.last_start) - 1)
}

fn outlook_of(work: Work, planned: [Display], trial: Trial, lighting: Display) -> Outlook {
  proved require is_lighting_for(work, trial, lighting) and is_allowed_for(work, trial.days)
  proved require has_time_to_rest(work, planned, work.windows.reach.first, trial.days)
  claim is_outlook(work, planned, trial, work.windows.reach.first, result)

  today = work.windows.reach.first
  next = first_available(work, planned, trial, lighting, today)
  if last_booked_day(work, planned) is some(day) and day >= today {
    then = first_available(work, planned, trial, lighting, day + 1)
    return Outlook { next, last_booking: LastBooking { day, then } }
  }

  Outlook { next, last_booking: none }
}

fn last_booked_day(work: Work, planned: [Display]) -> Int? {
  claim match result {
    none => work.commitments.is_empty() and planned.is_empty()
    some(day) => is_booked(work, planned, day) and is_free_after(work, planned, day)
  }

  ends = planned.map(display => Int(display.days.last))
    + work.commitments.map(commitment => commitment.last_booked())
  ends.max()
}

fn first_available(
  work: Work,
  planned: [Display],
  trial: Trial,
  lighting: Display,
  first: Int,
) -> Availability {
  proved require is_lighting_for(work, trial, lighting) and is_allowed_for(work, trial.days)
  proved require has_time_to_rest(work, planned, work.windows.reach.first, trial.days)
  proved require work.windows.reach.first <= first <= last_week_begins(work.last_start)
  claim is_answer(work, planned, trial, first, result)

  spells = handling.spells_of(work, planned.map(display => Spell { days: display.days }))
  last = work.last_start
  for start in first..last + 1 {
    display = lighting.part(Span { first: start, last: start + trial.days - 1 })
    proof fits_if_it_could_hang(work, planned, spells, trial, display)
    spell = Spell { days: display.days }
    if handling.objection(work, spells, spell) is none and work.can_take(planned, display) {
      return :from(start)
    }
  }

  prove every start in last_week_begins(last)..=last {
    is_too_much_alone(work, planned, trial, start)
  } by {
    only_the_trial_is_left(work, planned, trial, start)
  }

  // Any later start is on the same weekday as one in the last week.
  prove every start: Int {
    if start > last { trial.total_light(start) > work.allowance }
  } by {
    later_weeks_are_too_much(work, planned, trial, last - (last - start).floor_mod(7), start)
  }

  :not_by(last)
}
