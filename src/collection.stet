// Turns the curators' records into works, with the light of each past display and promised loan.
import ./almanac { CalendarError }
import ./days { Span }
import ./museum { Mistake, Museum, WorkRecord }
import ./windows { Months, Windows, longest_month }
import ./work { Commitment, CommitmentKind, Work }

// Each work's windows reach far enough for it to recover from everything in the file, and then
// hang for `spare_days`, starting on any day of the week.
pub fn works_of(museum: Museum, spare_days: Size) -> List<Work> {
  last_day = last_day_in(museum)
  var works = List<Work>(), windows_by_months = Map<Months, Frozen<Windows>>()
  for record in museum.works {
    months = record.window_months
    if not windows_by_months.has(months) {
      horizon = last_day + longest_month * months + 7 + spare_days
      reach = Span.of_days(museum.as_of.day_number(), horizon) else fail CalendarError.out_of_range
      windows_by_months[months] = Frozen.of(Windows.covering(reach, months))
    }

    works.push(Work {
      id: record.id,
      title: record.title,
      allowance: record.allowance,
      windows: windows_by_months[months],
      commitments: commitments_of(museum, record),
    })
  }

  works
}

fn last_day_in(museum: Museum) -> Int {
  var last = museum.as_of
  for exhibition in museum.exhibitions { last = max(last, exhibition.to) }
  for record in museum.works {
    for showing in record.history + record.loans { last = max(last, showing.to) }
  }

  last.day_number()
}

// Returns them in order of date.
fn commitments_of(museum: Museum, record: WorkRecord) -> List<Commitment> {
  var showings = record.history.map(showing => (CommitmentKind.shown, showing))
    + record.loans.map(showing => (CommitmentKind.loan, showing))
  showings.sort_by(((_, showing)) => showing.from)

  var commitments = List<Commitment>()
  for (kind, showing) in showings {
    days = showing.days()
    if commitments.last() is some(previous) and previous.display.days.overlaps(days) {
      fail Mistake {
        message: "{record.id} is in two places at once: {previous.display.days}, and {days}",
      }
    }

    display = museum.gallery(showing.gallery, record.id).display(days, showing.lux)
    commitments.push(Commitment { kind, gallery: showing.gallery, display })
  }

  commitments
}
