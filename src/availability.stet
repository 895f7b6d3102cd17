// When a work can next be shown, on top of its history, its loans and the plan.
import ./days { Span }
import ./light { Display }
import ./work { Work }

// The display that a work must have light for, to count as available: a number of days in one
// gallery. `lighting` is that gallery's light on all of the days that it might take.
pub data Trial { lighting: Display, days: Days }

pub type Days = Int where 1 <= it <= 366 * 9999  // No more fit in the calendar.

fn Trial.starting(self, day: Int) -> Display {
  require @lighting.days.has(day) and @lighting.days.has(day + @days - 1)

  @lighting.part(Span { first: day, last: day + @days - 1 })
}

// Returns the first of `starts` on which the work could begin the trial display.
pub fn first_available(work: Work, planned: [Display], trial: Trial, starts: Span) -> Int? {
  require trial.lighting.days.has(starts.first)
  require trial.lighting.days.has(starts.last + trial.days - 1)
  claim if result is some(day) { starts.has(day) and work.fits(planned, trial.starting(day)) }
  claim every day in starts.first..(result else starts.last + 1) {
    not work.fits(planned, trial.starting(day))
  }

  for day in starts.first..starts.last + 1 {
    if work.can_take(planned, trial.starting(day)) { return day }
  }

  none
}
