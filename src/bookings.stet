// Refuses a file that uses one wall position twice at once.
import ./days { Span }
import ./museum { Exhibition, Mistake, Position }
import ./place { Place }

spec fn is_same_place(a: Position, b: Position) -> Bool {
  a.gallery == b.gallery and a.name == b.name
}

pub spec fn has_distinct_positions(exhibition: Exhibition) -> Bool {
  every at, later in exhibition.positions {
    every before in 0..at { not is_same_place(exhibition.positions[before], later) }
  }
}

pub spec fn can_run_together(a: Exhibition, b: Exhibition) -> Bool {
  not a.days().overlaps(b.days()) or every one in a.positions {
    every other in b.positions { not is_same_place(one, other) }
  }
}

// The runs for which each position is taken.
type Bookings = Map<Place, List<Span>>

spec fn is_booked(bookings: Bookings, position: Position, run: Span) -> Bool {
  bookings.get(position.place()) is some(runs) and runs.has(run)
}

spec fn is_taken(bookings: Bookings, position: Position, days: Span) -> Bool {
  any run: Span { is_booked(bookings, position, run) and run.overlaps(days) }
}

pub fn refuse_shared_positions(exhibitions: [Exhibition]) {
  claim if succeeds {
    every at, later in exhibitions {
      has_distinct_positions(later)
        and every before in 0..at { can_run_together(exhibitions[before], later) }
    }
  }

  var bookings: Bookings = Map()
  for at, exhibition in exhibitions {
    invariant every done in 0..at {
      every position in exhibitions[done].positions {
        is_booked(bookings, position, exhibitions[done].days())
      }
    }

    book_positions(edit bookings, exhibition)
  }
}

fn book_positions(edit bookings: Bookings, exhibition: Exhibition) {
  claim every position: Position, run: Span {
    if is_booked(old bookings, position, run) { is_booked(bookings, position, run) }
  }

  claim if succeeds {
    has_distinct_positions(exhibition) and every position in exhibition.positions {
      is_booked(bookings, position, exhibition.days())
        and not is_taken(old bookings, position, exhibition.days())
    }
  }

  for at, position in exhibition.positions {
    invariant every other: Position, run: Span {
      if is_booked(old bookings, other, run) { is_booked(bookings, other, run) }
    }

    invariant every index, done in exhibition.positions[..at] {
      is_booked(bookings, done, exhibition.days())
        and not is_taken(old bookings, done, exhibition.days())
        and every before in 0..index { not is_same_place(exhibition.positions[before], done) }
    }

    edit runs = bookings.get_or_insert(position.place(), [])
    if runs.any(run => run.overlaps(exhibition.days())) {
      fail Mistake { message: "{position.place().label_in(exhibition.name)} is used twice at once" }
    }

    runs.push(exhibition.days())
  }
}
