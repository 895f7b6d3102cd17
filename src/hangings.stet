// What has hung at each position, in the periods that began before `as_of`.
import time { Date }
import ./days { Span }
import ./exhibitions { has_begun, is_in_period }
import ./museum { Exhibition, Museum, Name, Position }

pub spec fn says_what_hung(museum: Museum) -> Bool {
  every exhibition in museum.exhibitions {
    every position in exhibition.positions { is_on_record(museum, exhibition, position) }
  }
}

// The position has an entry for each period that has begun and no other, and each id is a work's.
spec fn is_on_record(museum: Museum, exhibition: Exhibition, position: Position) -> Bool {
  every period: Span {
    if has_begun(museum, exhibition, period) { position.hung.has(period.first_date()) }
  }
    and every first, work in position.hung {
      any period: Span {
        has_begun(museum, exhibition, period) and period.first_date() == first
      } and (work is none or any record in museum.works { work == record.id })
    }
}

// Some position has the work for the period that this day is in.
pub spec fn is_on_a_wall(museum: Museum, id: Name, day: Int) -> Bool {
  any exhibition in museum.exhibitions {
    any position in exhibition.positions { is_at(exhibition, position, id, day) }
  }
}

spec fn is_at(exhibition: Exhibition, position: Position, id: Name, day: Int) -> Bool {
  any entry in position.hung.entry_list() {
    entry.value == id and is_in_period(exhibition, entry.key, day)
  }
}

// How many entries name the work.
pub spec fn hung_count(museum: Museum, id: Name) -> Int {
  museum.exhibitions.sum(exhibition => exhibition.positions.sum(position => count_at(position, id)))
}

spec fn count_at(position: Position, id: Name) -> Int {
  position.hung.entry_list().count(entry => entry.value == id)
}

// The light that those entries give the work in a window, each for the whole of its period.
pub spec fn hung_light(museum: Museum, id: Name, window: Span) -> Int {
  museum.exhibitions.sum(exhibition => {
    exhibition.positions.sum(position => light_at(museum, exhibition, position, id, window))
  })
}

spec fn light_at(
  museum: Museum,
  exhibition: Exhibition,
  position: Position,
  id: Name,
  window: Span,
) -> Int {
  position.hung.entry_list()
    .filter(entry => entry.value == id)
    .sum(entry => period_light(museum, exhibition, position, entry.key, window))
}

spec fn period_light(
  museum: Museum,
  exhibition: Exhibition,
  position: Position,
  first: Date,
  window: Span,
) -> Int {
  range_list(window.first, window.last + 1).sum(day => {
    if is_in_period(exhibition, first, day) {
      museum.light_on(day, position.gallery, position.lux)
    } else {
      0
    }
  })
}
