// Writes out where each work is, when it's next available, and any that are already overcommitted.
import time { Date }
import unicode
import ./availability { Availability, Outlook, Trial, is_outlook }
import ./days { Span }
import ./handling
import ./light { Display }
import ./museum { Museum }
import ./plan { Plan }
import ./reasons
import ./report { indented }
import ./work { Work }

pub fn availability_table(museum: Museum, plan: Plan, trial: Trial, outlooks: [Outlook]) -> Text {
  proved require outlooks.size == plan.works.size and every index, work in plan.works {
    is_outlook(
      work,
      plan.displays_of(index),
      trial.shortened_for(work),
      time.epoch_day(museum.as_of),
      outlooks[index],
    )
  }

  if plan.works.is_empty() { return "" }
  var rows: List<List<Text>> = [
    ["Work", "On {museum.as_of}", "Next available", "Last booked day", "Available after that"],
  ]

  today = Span { first: museum.as_of.day_number(), last: museum.as_of.day_number() }
  for index, work in plan.works {
    place = whereabouts(work, plan.displays_of(index), today)
    days = trial.days_for(work)
    note = if days < trial.days { " ({days.with_noun("day")})" } else { "" }
    rows.push([work.label(), place] + outlook_cells(outlooks[index], note))
  }

  length = trial.days.with_noun("day", "days")
  "\nAvailability for {length} in {trial.gallery.name} at {trial.gallery.lux} lux\n"
    + indented(unicode.format_table(rows, []))
}

// `note` follows each of the answers.
fn outlook_cells(outlook: Outlook, note: Str) -> List<Text> {
  next = available_text(outlook.next) + note
  last = outlook.last_booking else return [next]
  [next, "{Date.from_day_number(last.day)}", available_text(last.then) + note]
}

fn whereabouts(work: Work, planned: [Display], day: Span) -> Text {
  if work.commitment_during(day) is some(commitment) {
    return "{commitment.kind.phrase()} {commitment.gallery}"
  }

  if planned.any(display => display.days.overlaps(day)) { return "hanging as planned" }
  if work.journey_during(day) is none { "resting" } else { "travelling" }
}

fn available_text(availability: Availability) -> Text {
  match availability {
    :from(day) => "{Date.from_day_number(day)}"
    :not_by(day) => "not by {Date.from_day_number(day)}"
  }
}

// The plan never adds to a window that's over, but it can't undo the history or break a promise.
pub fn overexposure_warnings(plan: Plan) -> Text {
  var text = ""
  for work in plan.works {
    peak = work.peak([], work.windows.reach)
    if peak.lux_hours > work.allowance {
      text.add("{work.id} gets {reasons.overexposure_text(work, peak)}\n")
    }
  }

  warning("over the allowance from history and loans alone", text)
}

// The plan can't change a period that's under way, but a curator can still take the work down.
pub fn handling_warnings(museum: Museum, plan: Plan) -> Text {
  today = museum.as_of.day_number()
  var text = ""
  for index, work in plan.works {
    objection = handling.objection_if_left_up(work, plan.spells_of(index), today) else continue
    text.add("{work.id} {reasons.objection_text(work, objection)}\n")
  }

  warning("handling limits broken if left up", text)
}

fn warning(title: Str, lines: Str) -> Text {
  if lines.is_empty() { "" } else { "\nWarning: {title}\n{indented(lines)}" }
}
