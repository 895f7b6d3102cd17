// A work on paper, and whether it can take one more display.
import ./days { Span }
import ./light { Display }
import ./place { Place }
import ./windows { Windows, longest_month }

pub type LuxHours = Int where it >= 0
pub type RestDays = Int where 0 <= it <= 3660
pub type LongestDays = Int where 1 <= it <= 3660
pub type TravelDays = Int where 0 <= it <= 366

pub type CommitmentKind = shown | hung(Place) | loan(travel_days: TravelDays)

pub fn CommitmentKind.phrase(self) -> Str {
  if self is :loan(_) { "on loan to" } else { "on display in" }
}

// A display that the plan can't change, because it's in the history or has been promised.
pub data Commitment { kind: CommitmentKind, gallery: Text, display: Display }

fn Commitment.travel_days(self) -> TravelDays {
  if @kind is :loan(travel_days) { travel_days } else { 0 }
}

pub fn Commitment.last_booked(self) -> Int { @display.days.last + @travel_days() }

pub spec fn Commitment.is_travel_day(self, day: Int) -> Bool {
  days = @display.days
  @kind is :loan(travel_days)
    and (days.first - travel_days <= day < days.first or days.last < day <= days.last + travel_days)
}

fn Commitment.travels_during(self, days: Span) -> Bool {
  claim result == any day in days.first..=days.last { @is_travel_day(day) }

  shown = @display.days
  days.has_any_of(shown.first - @travel_days(), shown.first - 1)
    or days.has_any_of(shown.last + 1, shown.last + @travel_days())
}

pub data Work {
  id: Text,
  title: Text,
  allowance: LuxHours,
  windows: Frozen<Windows>,
  rest_days: RestDays = 0,
  longest_days: LongestDays? = none,
  commitments: List<Commitment>,
  last_start: Int,  // The last day that availability tries.
}

// The search for an available date ends with a week in which the work has fully recovered, so that
// it's tried on each day of the week. This is the first day of that week. It has its own figure, so
// that the claims would notice a search that was cut short.
pub spec fn last_week_begins(last_start: Int) -> Int { last_start - 6 }

pub fn Work.label(self) -> Text { "{@id} {without_direction_marks(@title)}" }

pub fn Work.limits_its_stays(self) -> Bool { @rest_days > 0 or @longest_days is not none }

// Pasted titles often have these invisible marks, which could reorder the rest of a printed row.
pub fn without_direction_marks(title: Str) -> Text {
  title.replace("\u{200e}", "").replace("\u{200f}", "").replace("\u{61c}", "")
}

pub spec fn Work.committed_exposure(self, window: Span) -> Int {
  @commitments.sum(commitment => commitment.display.exposure_in(window))
}

// All the light that the work gets in a window, if it also hangs for the `planned` displays.
pub spec fn Work.exposure_in(self, planned: [Display], window: Span) -> Int {
  @committed_exposure(window) + planned.sum(display => display.exposure_in(window))
}

fn Work.exposure(self, planned: [Display], window: Span) -> Int {
  claim result == @exposure_in(planned, window)

  @commitments.sum(commitment => commitment.display.exposure(window))
    + planned.sum(display => display.exposure(window))
}

pub spec fn Work.is_uncommitted(self, days: Span) -> Bool {
  every commitment in @commitments { not commitment.display.days.overlaps(days) }
}

// The work is nowhere else on those days, and no window that includes one of them goes over.
pub spec fn Work.fits(self, planned: [Display], extra: Display) -> Bool {
  @is_uncommitted(extra.days)
    and every display in planned { not display.days.overlaps(extra.days) }
    and every window in @windows.spans {
      if window.overlaps(extra.days) {
        @exposure_in(planned, window) + extra.exposure_in(window) <= @allowance
      }
    }
}

pub fn Work.can_take(self, planned: [Display], extra: Display) -> Bool {
  require @windows.reach.contains(extra.days)
  claim result == @fits(planned, extra)

  // The window that's centered on the display is likeliest to go over, so it's tried first.
  centered = extra.days.first - @windows.reach.first + longest_month * @windows.months / 2
  @commitment_during(extra.days) is none
    and not planned.any(display => display.days.overlaps(extra.days))
    and @has_room(planned, extra, centered, centered + 1)
    and @has_room(planned, extra, 0, @windows.spans.size)
}

pub fn Work.commitment_during(self, days: Span) -> read Commitment? {
  @commitments.first_where(commitment => commitment.display.days.overlaps(days))
}

// Returns the earliest loan that has the work travelling on one of the days.
pub fn Work.journey_during(self, days: Span) -> read Commitment? {
  claim (result is none) == every day in days.first..=days.last { not @travels_on(day) }

  @commitments.first_where(commitment => commitment.travels_during(days))
}

pub spec fn Work.travels_on(self, day: Int) -> Bool {
  any commitment in @commitments { commitment.is_travel_day(day) }
}

// Checks the windows in `from..to`. The planner asks this very often, and thousands of windows
// include each day. So a run of them passes at once if all of its days together are within the
// allowance, and otherwise it's split in two.
fn Work.has_room(self, planned: [Display], extra: Display, from: Int, to: Int) -> Bool {
  require 0 <= from < to <= @windows.spans.size
  decreases to - from
  claim result == every at in from..to {
    if @windows.spans[at].overlaps(extra.days) {
      @exposure_in(planned, @windows.spans[at]) + extra.exposure_in(@windows.spans[at])
        <= @allowance
    }
  }

  run = Span { first: @windows.spans[from].first, last: @windows.spans[to - 1].last }
  if not run.overlaps(extra.days) { return true }
  if @exposure(planned, run) + extra.exposure(run) <= @allowance {
    prove every at in from..to {
      @exposure_in(planned, @windows.spans[at]) + extra.exposure_in(@windows.spans[at])
        <= @allowance
    } by {
      more_days_give_more_light(self, planned, @windows.spans[at], run)
    }

    return true
  }

  if to - from == 1 { return false }
  middle = from + (to - from) / 2
  @has_room(planned, extra, from, middle) and @has_room(planned, extra, middle, to)
}

proof fn more_days_give_more_light(work: Work, planned: [Display], inner: Span, outer: Span) {
  require outer.contains(inner)
  claim work.exposure_in(planned, inner) <= work.exposure_in(planned, outer)
}

pub data Peak { window: Span, lux_hours: Int }

// Returns the window with the most light of those that include one of `days`, or the first to tie.
pub fn Work.peak(self, planned: [Display], days: Span) -> Peak {
  require @windows.reach.contains(days)
  claim @windows.spans.has(result.window) and result.window.overlaps(days)
  claim result.lux_hours == @exposure_in(planned, result.window)
  claim every window in @windows.spans {
    if window.overlaps(days) { @exposure_in(planned, window) <= result.lux_hours }
  }

  @peak_among(planned, days, 0, @windows.spans.size, 0)
    else panic("a window opens on each of the days")
}

// Looks at the windows in `from..to`, for one with at least this much light. As in `has_room`, none
// in a run has more than all of the run's days together.
fn Work.peak_among(self, planned: [Display], days: Span, from: Int, to: Int, least: Int) -> Peak? {
  require 0 <= from < to <= @windows.spans.size
  decreases to - from
  claim if result is some(peak) {
    @windows.spans.has(peak.window)
      and peak.window.overlaps(days)
      and least <= peak.lux_hours == @exposure_in(planned, peak.window)
  }

  claim every at in from..to {
    if @windows.spans[at].overlaps(days) {
      @exposure_in(planned, @windows.spans[at]) <= (result?.lux_hours else (least - 1))
    }
  }

  first = @windows.spans[from]
  run = Span { first: first.first, last: @windows.spans[to - 1].last }
  if not run.overlaps(days) { return none }
  most = @exposure(planned, run)
  prove every at in from..to { @exposure_in(planned, @windows.spans[at]) <= most } by {
    more_days_give_more_light(self, planned, @windows.spans[at], run)
  }

  if most < least { return none }
  if first.overlaps(days) and (first == run or @exposure(planned, first) == most) {
    return Peak { window: first, lux_hours: most }
  }

  middle = from + (to - from) / 2
  later = @peak_among(planned, days, middle, to, least)
  @peak_among(planned, days, from, middle, later?.lux_hours else least) else later
}
