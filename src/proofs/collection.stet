part of collection

proof fn commitments_match_the_record(
  museum: Museum,
  record: WorkRecord,
  hung: [Entry],
  showings: [Entry],
  commitments: [Commitment],
) {
  require are_hung_showings(museum, record.id, hung)
  require is_permutation(showings, all_showings(record, hung)) and commitments.size == showings.size
  require every at, commitment in commitments {
    is_commitment_for(museum, showings[at], commitment)
  }

  claim are_commitments_for(museum, record, commitments)

  permutation_size(showings, all_showings(record, hung))
  prove every at, showing in record.history {
    any commitment in commitments {
      is_commitment_for(museum, Entry { kind: :shown, showing }, commitment)
    }
  } by {
    prove all_showings(record, hung)[at] == Entry { kind: :shown, showing }
  }

  prove every at, loan in record.loans {
    any commitment in commitments { is_commitment_for(museum, entry_for(loan), commitment) }
  } by {
    spec entry = entry_for(loan)
    prove all_showings(record, hung)[record.history.size + at] == entry
  }

  prove every at, entry in hung {
    any commitment in commitments { is_commitment_for(museum, entry, commitment) }
  } by {
    spec place = record.history.size + record.loans.size + at
    prove all_showings(record, hung)[place] == entry
  }

  prove every window: Span {
    commitments.sum(commitment => commitment.display.exposure_in(window))
      == recorded_light(museum, record, window) + hung_light(museum, record.id, window)
  } by {
    prove every at, commitment in commitments {
      commitment.display.exposure_in(window) == entry_light(museum, showings[at], window)
    } by {
      exposure_is_the_files(
        museum,
        commitment.display,
        showings[at].lit_by(),
        showings[at].showing.lux,
        window,
      )
    }

    prove commitments.sum(commitment => commitment.display.exposure_in(window))
      == showings.sum(entry => entry_light(museum, entry, window))
    permutation_sum(
      showings,
      all_showings(record, hung),
      entry => entry_light(museum, entry, window),
    )
  }
}
