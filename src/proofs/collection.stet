part of collection

proof fn commitments_match_the_record(
  museum: Museum,
  record: WorkRecord,
  hung: [Showing],
  showings: [(CommitmentKind, Showing)],
  commitments: [Commitment],
) {
  require are_hung_showings(museum, record.id, hung)
  require is_permutation(showings, all_showings(record, hung)) and commitments.size == showings.size
  require every at, commitment in commitments {
    is_commitment_for(museum, showings[at].0, showings[at].1, commitment)
  }

  claim are_commitments_for(museum, record, commitments)

  permutation_size(showings, all_showings(record, hung))
  prove every at, showing in record.history {
    any commitment in commitments { is_commitment_for(museum, :shown, showing, commitment) }
  } by {
    prove all_showings(record, hung)[at] == (CommitmentKind.shown, showing)
    prove showings.has((CommitmentKind.shown, showing))
  }

  prove every at, loan in record.loans {
    any commitment in commitments {
      is_commitment_for(museum, :loan(loan.travel_days), loan.showing(), commitment)
    }
  } by {
    spec entry = (CommitmentKind.loan(loan.travel_days), loan.showing())
    prove all_showings(record, hung)[record.history.size + at] == entry
    prove showings.has(entry)
  }

  prove every at, showing in hung {
    any commitment in commitments { is_commitment_for(museum, :shown, showing, commitment) }
  } by {
    spec place = record.history.size + record.loans.size + at
    prove all_showings(record, hung)[place] == (CommitmentKind.shown, showing)
    prove showings.has((CommitmentKind.shown, showing))
  }

  prove every window: Span {
    commitments.sum(commitment => commitment.display.exposure_in(window))
      == recorded_light(museum, record, window) + hung_light(museum, record.id, window)
  } by {
    prove every at, commitment in commitments {
      commitment.display.exposure_in(window) == showing_light(museum, showings[at].1, window)
    } by {
      exposure_is_the_files(
        museum,
        commitment.display,
        showings[at].1.gallery,
        showings[at].1.lux,
        window,
      )
    }

    prove commitments.sum(commitment => commitment.display.exposure_in(window))
      == showings.sum(pair => showing_light(museum, pair.1, window))
    permutation_sum(
      showings,
      all_showings(record, hung),
      pair => showing_light(museum, pair.1, window),
    )
  }
}
