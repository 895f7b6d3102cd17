part of collection

proof fn commitments_match_the_record(
  museum: Museum,
  record: WorkRecord,
  hung: [Entry],
  entries: [Entry],
  commitments: [Commitment],
) {
  require are_hung_entries(museum, record.id, hung)
  require is_permutation(entries, all_entries(record, hung)) and commitments.size == entries.size
  require every at, commitment in commitments { is_commitment_for(museum, entries[at], commitment) }

  claim are_commitments_for(museum, record, commitments)

  permutation_size(entries, all_entries(record, hung))
  prove every at, showing in record.history {
    any commitment in commitments {
      is_commitment_for(museum, Entry { kind: :shown, showing }, commitment)
    }
  } by {
    prove all_entries(record, hung)[at] == Entry { kind: :shown, showing }
  }

  prove every at, loan in record.loans {
    any commitment in commitments { is_commitment_for(museum, entry_for(loan), commitment) }
  } by {
    spec entry = entry_for(loan)
    prove all_entries(record, hung)[record.history.size + at] == entry
  }

  prove every at, entry in hung {
    any commitment in commitments { is_commitment_for(museum, entry, commitment) }
  } by {
    spec place = record.history.size + record.loans.size + at
    prove all_entries(record, hung)[place] == entry
  }

  prove every window: Span {
    commitments.sum(commitment => commitment.display.exposure_in(window))
      == history_and_loan_light(museum, record, window)
        + light_while_hung(museum, record.id, window)
  } by {
    commitments_have_the_entries_light(museum, entries, commitments, window)
    permutation_sum(entries, all_entries(record, hung), entry => entry_light(museum, entry, window))
    entries_have_the_files_light(museum, record, hung, window)
  }
}

proof fn commitments_have_the_entries_light(
  museum: Museum,
  entries: [Entry],
  commitments: [Commitment],
  window: Span,
) {
  require commitments.size == entries.size
  require every at, commitment in commitments { is_commitment_for(museum, entries[at], commitment) }
  claim commitments.sum(commitment => commitment.display.exposure_in(window))
    == entries.sum(entry => entry_light(museum, entry, window))

  prove every at, commitment in commitments {
    commitment.display.exposure_in(window) == entry_light(museum, entries[at], window)
  } by {
    exposure_is_the_files(
      museum,
      commitment.display,
      entries[at].lit_by(),
      entries[at].showing.lux,
      window,
    )
  }
}

proof fn entries_have_the_files_light(
  museum: Museum,
  record: WorkRecord,
  hung: [Entry],
  window: Span,
) {
  claim all_entries(record, hung).sum(entry => entry_light(museum, entry, window))
    == history_and_loan_light(museum, record, window)
      + hung.sum(entry => entry_light(museum, entry, window))
}
