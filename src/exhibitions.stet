// Cuts each exhibition's wall positions into slots, at its changeover days.
part proofs/exhibitions

import time { Date, DayNumber }
import ./bookings { can_run_together, has_distinct_positions, refuse_shared_positions }
import ./days { Span }
import ./museum { Exhibition, Mistake, Museum, Position, refuse_repeats }
import ./plan { Slot }

spec fn is_changeover(exhibition: Exhibition, day: Int) -> Bool {
  any date in exhibition.changeover_days { time.epoch_day(date) == day }
}

// A period runs from the opening or a changeover, until the next changeover or the close.
pub spec fn is_period_of(exhibition: Exhibition, days: Span) -> Bool {
  opens = time.epoch_day(exhibition.from)
  closes = time.epoch_day(exhibition.to)
  opens <= days.first
    and days.last <= closes
    and (days.first == opens or is_changeover(exhibition, days.first))
    and (days.last == closes or is_changeover(exhibition, days.last + 1))
    and every day in days.first + 1..days.last + 1 { not is_changeover(exhibition, day) }
}

// The period that starts on `first` is still running on this day.
pub spec fn is_in_period(exhibition: Exhibition, first: Date, day: Int) -> Bool {
  time.epoch_day(first) <= day <= time.epoch_day(exhibition.to)
    and every date in exhibition.changeover_days {
      not (time.epoch_day(first) < time.epoch_day(date) <= day)
    }
}

pub spec fn has_begun(museum: Museum, exhibition: Exhibition, days: Span) -> Bool {
  is_period_of(exhibition, days) and days.first < time.epoch_day(museum.as_of)
}

// A period that began before `as_of` isn't planned, since what hung then is a matter of record.
pub spec fn is_to_plan(museum: Museum, exhibition: Exhibition, days: Span) -> Bool {
  opaque
  is_period_of(exhibition, days) and days.first >= time.epoch_day(museum.as_of)
}

// Each key is the first day of a period, begun or not, and each value is one of the choices.
pub spec fn has_valid_announcements(exhibition: Exhibition, position: Position) -> Bool {
  every key, id in position.announced {
    any period: Span {
      is_period_of(exhibition, period) and time.parsed_date(key) == period.first_date()
    } and any choice in position.choices { choice == id }
  }
}

// The slot has the position's name and light, and its choices in their order. If its period is
// announced, it has just that work.
pub spec fn is_slot_for(
  museum: Museum,
  exhibition: Exhibition,
  position: Position,
  slot: Slot,
) -> Bool {
  opaque
  slot.exhibition == exhibition.name
    and slot.place.gallery == position.gallery
    and slot.place.name == position.name
    and museum.lights(slot.display, position.gallery, position.lux)
    and slot.is_dark == museum.is_closed_for(slot.display.days, position.gallery)
    and if position.announced_for(slot.display.days.first_date()) is some(id) {
      slot.is_announced and has_id(museum, slot.choices[0], id)
    } else {
      not slot.is_announced and are_choices_of(museum, position, slot.choices)
    }
}

pub spec fn has_id(museum: Museum, work: Size, id: Str) -> Bool {
  work < museum.works.size and museum.works[work].id == id
}

spec fn are_choices_of(museum: Museum, position: Position, choices: [Size]) -> Bool {
  choices.size == position.choices.size
    and every rank, work in choices { has_id(museum, work, position.choices[rank]) }
}

// The slot is one of the exhibition's positions, for one of the periods to plan.
pub spec fn is_slot_in(museum: Museum, exhibition: Exhibition, slot: Slot) -> Bool {
  is_to_plan(museum, exhibition, slot.display.days)
    and any position in exhibition.positions { is_slot_for(museum, exhibition, position, slot) }
}

pub spec fn has_every_period(
  museum: Museum,
  exhibition: Exhibition,
  position: Position,
  slots: [Slot],
) -> Bool {
  every days: Span {
    if is_to_plan(museum, exhibition, days) {
      any slot in slots {
        slot.display.days == days and is_slot_for(museum, exhibition, position, slot)
      }
    }
  }
}

// Every position has a slot for each period to plan, and there are no other slots.
pub spec fn are_slots_for(museum: Museum, slots: [Slot]) -> Bool {
  every slot in slots {
    any exhibition in museum.exhibitions { is_slot_in(museum, exhibition, slot) }
  }
    and every exhibition in museum.exhibitions {
      every position in exhibition.positions {
        has_every_period(museum, exhibition, position, slots)
      }
    }
}

// No position has two slots that share a day, so it never gets two works at once.
pub spec fn has_no_double_booking(slots: [Slot]) -> Bool {
  every at, later in slots {
    every before in 0..at { not is_double_booking(slots[before], later) }
  }
}

spec fn is_double_booking(a: Slot, b: Slot) -> Bool {
  a.place.gallery == b.place.gallery
    and a.place.name == b.place.name
    and a.display.days.overlaps(b.display.days)
}

// Returns the slots in order of their first days, and then in the file's order.
pub fn slots_of(museum: Museum) -> List<Slot> {
  claim if succeeds {
    are_slots_for(museum, result) and has_no_double_booking(result)
  }

  claim if succeeds {
    every at in 1..result.size {
      result[at - 1].display.days.first <= result[at].display.days.first
    }
  }

  refuse_repeats(museum.exhibitions.map(exhibition => exhibition.name), "the exhibitions")
  refuse_shared_positions(museum.exhibitions)

  var work_index = Map<Text, Size>()
  for index, record in museum.works { work_index[record.id] = index }

  var slots = List<Slot>()
  for at, exhibition in museum.exhibitions {
    invariant has_no_double_booking(slots)
    invariant every slot in slots {
      any done in 0..at { is_slot_in(museum, museum.exhibitions[done], slot) }
    }

    invariant every done in museum.exhibitions[..at] {
      every position in done.positions { has_every_period(museum, done, position, slots) }
    }

    added = exhibition_slots(museum, exhibition, work_index)
    proof exhibitions_keep_apart(museum, at, slots, added)
    slots.append(added)
  }

  slots.sort_by(slot => slot.display.days.first)
  slots
}

spec fn indexes_works(museum: Museum, work_index: Map<Text, Size>) -> Bool {
  every id, index in work_index { index < museum.works.size and museum.works[index].id == id }
}

fn exhibition_slots(
  museum: Museum,
  exhibition: Exhibition,
  work_index: Map<Text, Size>,
) -> List<Slot> {
  proved require indexes_works(museum, work_index) and has_distinct_positions(exhibition)
  claim if succeeds { has_no_double_booking(result) }
  claim if succeeds {
    every slot in result { is_slot_in(museum, exhibition, slot) }
  }

  claim if succeeds {
    every position in exhibition.positions {
      has_every_period(museum, exhibition, position, result)
    }
  }

  to_plan = periods_to_plan(museum, exhibition)
  var slots = List<Slot>()
  for at, position in exhibition.positions {
    invariant every slot in slots {
      is_to_plan(museum, exhibition, slot.display.days) and any done in 0..at {
        is_slot_for(museum, exhibition, exhibition.positions[done], slot)
      }
    }

    // Adding slots never takes a period from an earlier position.
    invariant every done in exhibition.positions[..at] {
      has_every_period(museum, exhibition, done, slots)
    }

    slots.append(position_slots(museum, exhibition, position, to_plan, work_index))
  }

  slots
}

fn position_slots(
  museum: Museum,
  exhibition: Exhibition,
  position: Position,
  to_plan: [Span],
  work_index: Map<Text, Size>,
) -> List<Slot> {
  proved require indexes_works(museum, work_index)
  claim if succeeds {
    result.size == to_plan.size and every at, slot in result {
      slot.display.days == to_plan[at] and is_slot_for(museum, exhibition, position, slot)
    }
  }

  gallery = museum.gallery(position.gallery, "{exhibition.name}, {position.name}")
  choices = choices_of(position, work_index)
  to_plan.map(period => {
    display = gallery.display(period, position.lux)
    is_dark = not gallery.timetable().opens_during(period)
    slot = Slot { exhibition: exhibition.name, place: position.place(), display, choices, is_dark }
    id = position.announced_for(period.first_date()) else return slot
    work = work_index.get(id) else panic("an announced work is one of the choices")
    Slot { ..slot, choices: [work], is_announced: true }
  })
}

pub fn check_announcements(museum: Museum) {
  claim if succeeds {
    every exhibition in museum.exhibitions {
      every position in exhibition.positions { has_valid_announcements(exhibition, position) }
    }
  }

  for exhibition in museum.exhibitions {
    all = periods_of(exhibition)
    for position in exhibition.positions { check_announced(exhibition, position, all) }
  }
}

fn check_announced(exhibition: Exhibition, position: Position, all: [Span]) {
  proved require every days: Span { all.has(days) == is_period_of(exhibition, days) }
  claim succeeds == has_valid_announcements(exhibition, position)

  label = position.place().label_in(exhibition.name)
  for key, id in position.announced {
    first = Date.parse(key)
    if not all.any(period => first == period.first_date()) {
      fail Mistake {
        message: "{label} has {key} in announced, which isn't the first day of a period",
      }
    }

    if not position.choices.any(choice => choice == id) {
      fail Mistake {
        message: "{label} has {id} announced for {key}, but that isn't one of its choices",
      }
    }
  }
}

fn periods_to_plan(museum: Museum, exhibition: Exhibition) -> List<Span> {
  claim if succeeds { are_in_order(result) }
  claim if succeeds {
    every days: Span { result.has(days) == is_to_plan(museum, exhibition, days) }
  }

  periods_of(exhibition).filter(period => period.first >= museum.as_of.day_number())
}

pub fn begun_periods(museum: Museum, exhibition: Exhibition) -> List<Span> {
  claim if succeeds {
    every days: Span { result.has(days) == has_begun(museum, exhibition, days) }
  }

  periods_of(exhibition).filter(period => period.first < museum.as_of.day_number())
}

// Returns the last day of the period that starts on `first`.
pub fn period_end(exhibition: Exhibition, first: Date) -> Date {
  claim every day: Int {
    is_in_period(exhibition, first, day) == (time.epoch_day(first) <= day <= time.epoch_day(result))
  }

  var last = exhibition.to.day_number()
  for changeover in exhibition.changeover_days {
    next = changeover.day_number()
    if first.day_number() < next <= last { last = next - 1 }
  }

  Date.from_day_number(last)
}

fn periods_of(exhibition: Exhibition) -> List<Span> {
  claim if succeeds { are_in_order(result) }
  claim if succeeds {
    every days: Span { result.has(days) == is_period_of(exhibition, days) }
  }

  changeovers = changeovers_of(exhibition)
  all = periods(exhibition.days(), changeovers)
  prove every days in all { is_period_of(exhibition, days) }
  prove every days: Span {
    if is_period_of(exhibition, days) { all.has(days) }
  } by {
    if all.first_where(period => period.has(days.first)) is some(period) {
      overlapping_periods_are_one(exhibition, days, period)
    }
  }

  all
}

spec fn are_in_order(spans: [Span]) -> Bool {
  every at, later in spans {
    every earlier in spans[..at] { earlier.last < later.first }
  }
}

// Swaps are made before the doors open, so a changeover day is the first of its period.
fn periods(run: Span, changeovers: Set<DayNumber>) -> List<Span> {
  // The periods cover the run, with no gap or overlap.
  claim result.size > 0
    and result[0].first == run.first
    and result[result.size - 1].last == run.last
  claim every at in 1..result.size { result[at].first == result[at - 1].last + 1 }

  claim every period in result { run.contains(period) }
  claim every day in run.first..=run.last { result.any(period => period.has(day)) }
  claim are_in_order(result)

  // Each later period starts on a changeover day.
  claim every at in 1..result.size { changeovers.has(result[at].first) }

  // No changeover day is missed.
  claim every period in result {
    every day in period.first + 1..period.last + 1 { not changeovers.has(day) }
  }

  var ended = List<Span>(), first = run.first
  for day in run.first + 1..run.last + 1 {
    if changeovers.has(day) {
      ended.push(Span { first, last: day - 1 })
      first = day
    }
  }

  ended + [Span { first, last: run.last }]
}

fn changeovers_of(exhibition: Exhibition) -> Set<DayNumber> {
  claim if succeeds {
    every day: DayNumber { result.has(day) == is_changeover(exhibition, day) }
  }

  for day in exhibition.changeover_days {
    if not exhibition.days().has(day.day_number()) {
      fail Mistake { message: "{exhibition.name}: the changeover day {day} is outside its run" }
    }
  }

  Set.of(exhibition.changeover_days.map(day => day.day_number()))
}

fn choices_of(position: Position, work_index: Map<Text, Size>) -> List<Size> {
  claim if succeeds {
    result.size == position.choices.size
      and every rank, work in result { work_index.get(position.choices[rank]) == work }
  }

  place = position.place()
  refuse_repeats(position.choices, "the choices for {place}")
  position.choices.map(id => {
    work_index.get(id) else fail Mistake { message: "{place}: there's no work with the id {id}" }
  })
}
