// The file has three ways to say that a work was or will be on show. This gives them one shape.
import time
import ./days { Span }
import ./museum { Loan, Museum, Showing, WorkRecord }
import ./work { CommitmentKind }

// A history entry, a loan or an entry in `hung`.
pub data Entry { kind: CommitmentKind, showing: Showing, hours_of: Text? = none }

// The gallery whose hours count. The work is in the showing's gallery, even if this is another.
pub fn Entry.lit_by(self) -> Text { @hours_of else @showing.gallery }

pub spec fn entry_light(museum: Museum, entry: Entry, window: Span) -> Int {
  museum.light_in(
    window,
    time.epoch_day(entry.showing.from),
    time.epoch_day(entry.showing.to),
    entry.lit_by(),
    entry.showing.lux,
  )
}

pub fn entry_for(loan: Loan) -> Entry {
  Entry { kind: :loan(loan.travel_days), showing: loan.showing() }
}

pub spec fn all_entries(record: WorkRecord, hung: [Entry]) -> [Entry] {
  record.history.map(showing => Entry { kind: :shown, showing })
    + record.loans.map(loan => entry_for(loan))
    + hung
}

pub fn entries_by_date(record: WorkRecord, hung: [Entry]) -> List<Entry> {
  claim is_permutation(result, all_entries(record, hung))
  claim every at in 1..result.size {
    time.epoch_day(result[at - 1].showing.from) <= time.epoch_day(result[at].showing.from)
  }

  var entries = record.history.map(showing => Entry { kind: :shown, showing })
    + record.loans.map(loan => entry_for(loan))
    + hung
  entries.sort_by(entry => entry.showing.from.day_number())
  entries
}
