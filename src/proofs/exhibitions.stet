part of exhibitions

proof fn overlapping_periods_are_one(exhibition: Exhibition, a: Span, b: Span) {
  require is_period_of(exhibition, a) and is_period_of(exhibition, b) and a.overlaps(b)
  claim a == b
}

proof fn exhibitions_keep_apart(museum: Museum, at: Size, slots: [Slot], added: [Slot]) {
  require at < museum.exhibitions.size
  require every before in 0..at {
    can_run_together(museum.exhibitions[before], museum.exhibitions[at])
  }

  require every slot in slots {
    any done in 0..at { is_slot_in(museum, museum.exhibitions[done], slot) }
  }

  require every slot in added { is_slot_in(museum, museum.exhibitions[at], slot) }
  claim every earlier in slots {
    every later in added { not is_double_booking(earlier, later) }
  }
}
