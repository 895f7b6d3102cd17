// Writes out where each work is, when it's next available, and any that are already overcommitted.
import time { Date }
import unicode
import ./availability { Days, Trial, first_available }
import ./days { Span }
import ./light { Display }
import ./museum { Gallery }
import ./plan { Plan }
import ./work { Work }

pub fn availability_table(plan: Plan, gallery: Gallery, days: Days) -> Text {
  // Every work's reach starts on the plan's date, so the longest one covers the others.
  longest = plan.works.max_by(work => work.windows.reach.last) else return ""
  trial = Trial { lighting: gallery.display(longest.windows.reach), days }
  as_of = longest.windows.reach.first_date()

  var rows: List<List<Text>> = [
    ["Work", "On {as_of}", "Next available", "Last booked day", "Available after that"],
  ]

  for index, work in plan.works { rows.push(work_row(work, plan.displays_of(index), trial)) }

  "\nAvailability for {days.with_noun("day", "days")} in {gallery.name} at {gallery.lux} lux\n"
    + unicode.format_table(rows, []).lines().map(line => "  {line}\n").join("")
}

fn work_row(work: Work, planned: [Display], trial: Trial) -> List<Text> {
  today = work.windows.reach.first
  row: List<Text> = [
    work.label(),
    whereabouts(work, planned, Span { first: today, last: today }),
    available_text(work, planned, trial, today),
  ]

  ends = planned.map(display => display.days.last)
    + work.commitments.map(commitment => commitment.display.days.last)

  last_booked = ends.filter(day => day >= today).max() else return row
  row
    + ["{Date.from_day_number(last_booked)}", available_text(work, planned, trial, last_booked + 1)]
}

fn whereabouts(work: Work, planned: [Display], day: Span) -> Text {
  if work.commitment_during(day) is some(commitment) {
    return "{commitment.kind.phrase} {commitment.gallery}"
  }

  if planned.any(display => display.days.overlaps(day)) { "hanging as planned" } else { "resting" }
}

// The search goes on until all of the work's other light has left its windows. If it isn't
// available by then, the display alone is too much for it.
fn available_text(work: Work, planned: [Display], trial: Trial, from: Int) -> Text {
  starts = Span.of_days(from, work.windows.reach.last - trial.days + 1)
    else panic("a work's windows reach past its last booking")

  day = first_available(work, planned, trial, starts) else return "not by {starts.last_date()}"
  "{Date.from_day_number(day)}"
}

// The plan never adds to a window that's over, but it can't undo the history or break a promise.
pub fn overexposure_warnings(plan: Plan) -> Text {
  var text = ""
  for work in plan.works {
    peak = work.peak([], work.windows.reach)
    if peak.lux_hours > work.allowance {
      text.add("  {work.id} gets {peak.lux_hours.with_commas()} lux-hours in {peak.window}, ")
      text.add("and is allowed {work.allowance.with_commas()}\n")
    }
  }

  if text.is_empty() {
    ""
  } else {
    "\nWarning: over the allowance from history and loans alone\n{text}"
  }
}
