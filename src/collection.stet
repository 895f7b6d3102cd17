// Turns the curators' records into works, with the light of each past display and promised loan.
part proofs/collection

import time { DayNumber }
import ./almanac { CalendarError }
import ./days { Span }
import ./entry { Entry, all_entries, entries_by_date, entry_for, entry_light }
import ./hangings { are_hung_entries, has_hung_at, hung_count, light_while_hung, says_what_hung }
import ./museum { Mistake, Museum, WorkRecord, exposure_is_the_files, showing_light }
import ./place { Place }
import ./windows { Months, Windows, longest_month }
import ./work { Commitment, Work, last_week_begins }

// The work has the record's limits and windows, and all of its showings.
pub spec fn is_work_for(museum: Museum, record: WorkRecord, work: Work) -> Bool {
  work.id == record.id
    and work.title == record.title
    and work.allowance == record.allowance
    and work.rest_days == record.rest_days
    and work.longest_days == record.longest_days
    and work.windows.months == record.window_months
    and work.windows.reach.first == time.epoch_day(museum.as_of)
    and are_commitments_for(museum, record, work.commitments)
}

spec fn are_commitments_for(museum: Museum, record: WorkRecord, commitments: [Commitment]) -> Bool {
  opaque
  commitments.size == record.history.size + record.loans.size + hung_count(museum, record.id)
    and every showing in record.history {
      any commitment in commitments {
        is_commitment_for(museum, Entry { kind: :shown, showing }, commitment)
      }
    }
    and every loan in record.loans {
      any commitment in commitments { is_commitment_for(museum, entry_for(loan), commitment) }
    }
    and every place: Place, day: Int {
      if has_hung_at(museum, record.id, place, day) {
        any commitment in commitments {
          commitment.kind == :hung(place)
            and commitment.gallery == place.gallery
            and commitment.display.days.has(day)
        }
      }
    }
    and every commitment in commitments { is_in_the_file(museum, record, commitment) }
    and every window: Span {
      commitments.sum(commitment => commitment.display.exposure_in(window))
        == history_and_loan_light(museum, record, window)
          + light_while_hung(museum, record.id, window)
    }
}

pub spec fn is_in_the_file(museum: Museum, record: WorkRecord, commitment: Commitment) -> Bool {
  days = commitment.display.days
  match commitment.kind {
    :shown => any showing in record.history {
      is_commitment_for(museum, Entry { kind: :shown, showing }, commitment)
    }
    :loan(_) => any loan in record.loans { is_commitment_for(museum, entry_for(loan), commitment) }
    :hung(place) => commitment.gallery == place.gallery
      and every day in days.first..=days.last { has_hung_at(museum, record.id, place, day) }
  }
}

spec fn is_commitment_for(museum: Museum, entry: Entry, commitment: Commitment) -> Bool {
  showing = entry.showing
  commitment.kind == entry.kind
    and commitment.gallery == showing.gallery
    and commitment.display.days.first == time.epoch_day(showing.from)
    and commitment.display.days.last == time.epoch_day(showing.to)
    and museum.lights(commitment.display, entry.lit_by(), showing.lux)
}

// The light of a work's history and loans in a window, worked out from the file alone.
pub spec fn history_and_loan_light(museum: Museum, record: WorkRecord, window: Span) -> Int {
  record.history.sum(showing => showing_light(museum, showing, window))
    + record.loans.sum(loan => showing_light(museum, loan.showing(), window))
}

// Each work's windows reach far enough for it to recover from everything in the file, and then
// hang for `spare_days`, starting on any day of the week.
pub fn works_of(museum: Museum, spare_days: Size) -> List<Work> {
  claim if succeeds { says_what_hung(museum) }
  claim if succeeds {
    result.size == museum.works.size
      and every at, work in result { is_work_for(museum, museum.works[at], work) }
  }

  claim if succeeds {
    every at, work in result {
      is_over_by(museum, latest_end_of_file(museum.works[at], work))
        and work.last_start + spare_days - 1 <= work.windows.reach.last
    }
  }

  hangings.check(museum)
  last_day = last_day_in(museum)
  var works = List<Work>(), windows_by_months = Map<Months, Frozen<Windows>>()
  for at, record in museum.works {
    invariant every months, windows in windows_by_months {
      windows.months == months and reach_far_enough(museum, windows.value, last_day, spare_days)
    }

    invariant works.size == at

    months = record.window_months
    if not windows_by_months.has(months) {
      windows_by_months[months] = Frozen.of(shared_windows(museum, months, last_day, spare_days))
    }

    works.push(Work {
      id: record.id,
      title: record.title,
      allowance: record.allowance,
      windows: windows_by_months[months],
      rest_days: record.rest_days,
      longest_days: record.longest_days,
      commitments: commitments_of(museum, record),
      last_start: last_start(record, last_day),
    })
  }

  works
}

// This long after a showing, its light has left the work's windows, and it's back and rested.
pub fn recovery_days(record: WorkRecord) -> Int {
  claim result >= longest_month * record.window_months and result >= record.rest_days
  claim every loan in record.loans { result >= loan.travel_days }

  var days = max(longest_month * record.window_months, record.rest_days)
  for loan in record.loans { days = max(days, loan.travel_days) }
  days
}

// The latest that the file may end. The next day and the work's whole recovery then pass before the
// search's last week begins.
pub spec fn latest_end_of_file(record: WorkRecord, work: Work) -> Int {
  recovered_by = last_week_begins(work.last_start) - 1
  recovered_by - recovery_days(record) - 1
}

const days_in_last_week = 7

// Returns the last day that availability tries, if `last_day` is the file's.
fn last_start(record: WorkRecord, last_day: Int) -> Int {
  recovered_by = last_day + 1 + recovery_days(record)
  recovered_by + days_in_last_week
}

spec fn reach_far_enough(
  museum: Museum,
  windows: Windows,
  last_day: Int,
  spare_days: Size,
) -> Bool {
  windows.reach.first == time.epoch_day(museum.as_of) and every record in museum.works {
    if record.window_months == windows.months {
      last_day + recovery_days(record) + days_in_last_week + spare_days <= windows.reach.last
    }
  }
}

// Returns the windows for all of the works that have this many `months`.
fn shared_windows(museum: Museum, months: Months, last_day: Int, spare_days: Size) -> Windows {
  claim if succeeds {
    result.months == months and reach_far_enough(museum, result, last_day, spare_days)
  }

  var horizon = last_day
  for at, record in museum.works {
    invariant every done in museum.works[..at] {
      if done.window_months == months {
        last_day + recovery_days(done) + days_in_last_week + spare_days <= horizon
      }
    }

    if record.window_months == months {
      horizon = max(horizon, last_start(record, last_day) + spare_days - 1)
    }
  }

  reach = Span.of_days(museum.as_of.day_number(), horizon) else fail CalendarError.out_of_range
  Windows.covering(reach, months)
}

// No date in the file is later than this day.
pub spec fn is_over_by(museum: Museum, day: Int) -> Bool {
  time.epoch_day(museum.as_of) <= day
    and every gallery in museum.galleries { gallery.is_regular_after(day) }
    and every exhibition in museum.exhibitions { time.epoch_day(exhibition.to) <= day }
    and every record in museum.works { has_closed_by(record, day) }
}

spec fn has_closed_by(record: WorkRecord, day: Int) -> Bool {
  every showing in record.history { time.epoch_day(showing.to) <= day }
    and every loan in record.loans { time.epoch_day(loan.to) <= day }
}

fn last_day_in(museum: Museum) -> Int {
  claim is_over_by(museum, result)

  var last = museum.as_of.day_number()
  for at, gallery in museum.galleries {
    invariant time.epoch_day(museum.as_of) <= last
    invariant every done in museum.galleries[..at] { done.is_regular_after(last) }

    spec before = last
    for date, _ in gallery.exceptions {
      invariant before <= last
      invariant every done, _ in gallery.exceptions {
        _rest.has(done) or time.epoch_day(done) <= last
      }

      last = max(last, date.day_number())
    }
  }

  spec regular = last
  for at, exhibition in museum.exhibitions {
    invariant regular <= last
      and every done in museum.exhibitions[..at] { time.epoch_day(done.to) <= last }

    last = max(last, exhibition.to.day_number())
  }

  spec closed = last
  for at, record in museum.works {
    invariant closed <= last and every done in museum.works[..at] { has_closed_by(done, last) }

    last = last_day_of(record, last)
  }

  last
}

fn last_day_of(record: WorkRecord, at_least: DayNumber) -> DayNumber {
  claim result >= at_least and has_closed_by(record, result)

  var last = at_least
  for showing in record.history { last = max(last, showing.to.day_number()) }
  for loan in record.loans { last = max(last, loan.to.day_number()) }
  last
}

// Returns them in order of date.
fn commitments_of(museum: Museum, record: WorkRecord) -> List<Commitment> {
  proved require says_what_hung(museum)
  claim if succeeds { are_commitments_for(museum, record, result) }

  // A file that has the work in two places at once is refused.
  claim if succeeds {
    every at, later in result {
      every earlier in result[..at] { earlier.display.days.last < later.display.days.first }
    }
  }

  hung = hangings.entries_of(museum, record.id)
  entries = entries_by_date(record, hung)
  var commitments = List<Commitment>()
  for at, entry in entries {
    invariant commitments.size == at

    showing = entry.showing
    days = showing.days()
    if commitments.last() is some(previous) and previous.display.days.overlaps(days) {
      fail Mistake {
        message: "{record.id} is in two places at once: {previous.display.days}, and {days}",
      }
    }

    display = museum.gallery(entry.lit_by(), record.id).display(days, showing.lux)
    commitments.push(Commitment { kind: entry.kind, gallery: showing.gallery, display })
  }

  proof commitments_match_the_record(museum, record, hung, entries, commitments)
  commitments
}
