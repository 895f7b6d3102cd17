part of collection

proof fn commitments_match_the_record(
  museum: Museum,
  record: WorkRecord,
  showings: [(CommitmentKind, Showing)],
  commitments: [Commitment],
) {
  require is_permutation(showings, all_showings(record)) and commitments.size == showings.size
  require every at, commitment in commitments {
    is_commitment_for(museum, showings[at].0, showings[at].1, commitment)
  }

  claim are_commitments_for(museum, record, commitments)

  permutation_size(showings, all_showings(record))
  prove every at, showing in record.history {
    any commitment in commitments { is_commitment_for(museum, :shown, showing, commitment) }
  } by {
    prove all_showings(record)[at] == (CommitmentKind.shown, showing)
    prove showings.has((CommitmentKind.shown, showing))
  }

  prove every at, showing in record.loans {
    any commitment in commitments { is_commitment_for(museum, :loan, showing, commitment) }
  } by {
    prove all_showings(record)[record.history.size + at] == (CommitmentKind.loan, showing)
    prove showings.has((CommitmentKind.loan, showing))
  }

  prove every window: Span {
    commitments.sum(commitment => commitment.display.exposure_in(window))
      == recorded_light(museum, record, window)
  } by {
    prove every at, commitment in commitments {
      commitment.display.exposure_in(window) == showing_light(museum, showings[at].1, window)
    } by {
      exposure_is_the_files(
        museum,
        commitment.display,
        showings[at].1.gallery,
        showings[at].1.lux,
        window,
      )
    }

    prove commitments.sum(commitment => commitment.display.exposure_in(window))
      == showings.sum(pair => showing_light(museum, pair.1, window))
    permutation_sum(showings, all_showings(record), pair => showing_light(museum, pair.1, window))
  }
}
