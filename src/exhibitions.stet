// Cuts each exhibition's wall positions into slots, at its changeover days.
import time { DayNumber }
import ./days { Span }
import ./museum { Exhibition, Mistake, Museum, Position, refuse_repeats }
import ./plan { Slot, Wall }

// Returns the slots in order of their first days, and then in the file's order. A period that began
// before `as_of` gets none, since what hung then is a matter of record.
pub fn slots_of(museum: Museum) -> List<Slot> {
  refuse_repeats(museum.exhibitions.map(exhibition => exhibition.name), "the exhibitions")
  refuse_shared_positions(museum.exhibitions)

  var work_index = Map<Text, Size>()
  for index, record in museum.works { work_index[record.id] = index }

  var slots = List<Slot>()
  for exhibition in museum.exhibitions {
    to_plan = periods(exhibition.days(), changeovers_of(exhibition))
      .filter(period => period.first_date() >= museum.as_of)

    for position in exhibition.positions {
      wall = Wall { exhibition: exhibition.name, gallery: position.gallery, name: position.name }
      gallery = museum.gallery(position.gallery, "{exhibition.name}, {position.name}")
      choices = choices_of(position, wall, work_index)
      for period in to_plan {
        slots.push(Slot { wall, display: gallery.display(period, position.lux), choices })
      }
    }
  }

  slots.sort_by(slot => slot.display.days.first)
  slots
}

// Swaps are made before the doors open, so a changeover day is the first of its period.
fn periods(run: Span, changeovers: Set<DayNumber>) -> List<Span> {
  // The periods cover the run, with no gap or overlap.
  claim result.size > 0
    and result[0].first == run.first
    and result[result.size - 1].last == run.last
  claim every at in 1..result.size { result[at].first == result[at - 1].last + 1 }

  // Each later period starts on a changeover day.
  claim every at in 1..result.size { changeovers.has(result[at].first) }

  var ended = List<Span>(), first = run.first
  for day in run.first + 1..run.last + 1 {
    if changeovers.has(day) {
      ended.push(Span { first, last: day - 1 })
      first = day
    }
  }

  ended + [Span { first, last: run.last }]
}

fn changeovers_of(exhibition: Exhibition) -> Set<DayNumber> {
  for day in exhibition.changeover_days {
    if not exhibition.days().has(day.day_number()) {
      fail Mistake { message: "{exhibition.name}: the changeover day {day} is outside its run" }
    }
  }

  Set.of(exhibition.changeover_days.map(day => day.day_number()))
}

fn choices_of(position: Position, wall: Wall, work_index: Map<Text, Size>) -> List<Size> {
  refuse_repeats(position.choices, "the choices for {wall}")
  position.choices.map(id => {
    work_index.get(id) else fail Mistake { message: "{wall}: there's no work with the id {id}" }
  })
}

fn refuse_shared_positions(exhibitions: [Exhibition]) {
  var bookings = Map<(Text, Text), List<Span>>()
  for exhibition in exhibitions {
    for position in exhibition.positions {
      edit runs = bookings.get_or_insert((position.gallery, position.name), [])
      if runs.any(run => run.overlaps(exhibition.days())) {
        fail Mistake {
          message: "{exhibition.name}: {position.gallery}, {position.name} is used twice at once",
        }
      }

      runs.push(exhibition.days())
    }
  }
}
