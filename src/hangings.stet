// What has hung at each position, in the periods that began before `as_of`.
import time { Date }
import ./days { Span }
import ./entry { Entry, entry_light }
import ./exhibitions { begun_periods, has_begun, is_in_period, period_end }
import ./light { Lux }
import ./museum { Exhibition, Mistake, Museum, Name, Position, Showing }
import ./place { Place }

pub spec fn says_what_hung(museum: Museum) -> Bool {
  every exhibition in museum.exhibitions {
    every position in exhibition.positions { is_on_record(museum, exhibition, position) }
  }
}

// The position has an entry for each period that has begun and no other, and each id is a work's.
spec fn is_on_record(museum: Museum, exhibition: Exhibition, position: Position) -> Bool {
  every period: Span {
    if has_begun(museum, exhibition, period) { position.hung.has(period.first_date()) }
  }
    and every first, work in position.hung {
      any period: Span {
        has_begun(museum, exhibition, period) and period.first_date() == first
      } and (work is none or any record in museum.works { work == record.id })
    }
}

// Some position has the work for the period that this day is in.
pub spec fn is_on_a_wall(museum: Museum, id: Name, day: Int) -> Bool {
  any place: Place { has_hung_at(museum, id, place, day) }
}

// The same, for one position, in any of the exhibitions that use it.
pub spec fn has_hung_at(museum: Museum, id: Name, place: Place, day: Int) -> Bool {
  any exhibition in museum.exhibitions { is_in(exhibition, id, place, day) }
}

spec fn is_in(exhibition: Exhibition, id: Name, place: Place, day: Int) -> Bool {
  any position in exhibition.positions {
    is_place(position, place) and is_at(exhibition, position, id, day)
  }
}

spec fn is_place(position: Position, place: Place) -> Bool {
  position.gallery == place.gallery and position.name == place.name
}

spec fn is_at(exhibition: Exhibition, position: Position, id: Name, day: Int) -> Bool {
  any pair in position.hung.entry_list() {
    pair.value == id and is_in_period(exhibition, pair.key, day)
  }
}

// How many entries name the work.
pub spec fn hung_count(museum: Museum, id: Name) -> Int {
  museum.exhibitions.sum(exhibition => count_in(exhibition, id))
}

spec fn count_in(exhibition: Exhibition, id: Name) -> Int {
  exhibition.positions.sum(position => count_at(position, id))
}

spec fn count_at(position: Position, id: Name) -> Int {
  position.hung.entry_list().count(pair => pair.value == id)
}

// The light that those entries give the work in a window, each for the whole of its period, whether
// or not it's in `hung_light`.
pub spec fn light_while_hung(museum: Museum, id: Name, window: Span) -> Int {
  museum.exhibitions.sum(exhibition => light_in(museum, exhibition, id, window))
}

spec fn light_in(museum: Museum, exhibition: Exhibition, id: Name, window: Span) -> Int {
  exhibition.positions.sum(position => light_at(museum, exhibition, position, id, window))
}

spec fn light_at(
  museum: Museum,
  exhibition: Exhibition,
  position: Position,
  id: Name,
  window: Span,
) -> Int {
  position.hung.entry_list()
    .filter(pair => pair.value == id)
    .sum(pair => period_light(museum, exhibition, position, pair.key, window))
}

spec fn period_light(
  museum: Museum,
  exhibition: Exhibition,
  position: Position,
  first: Date,
  window: Span,
) -> Int {
  range_list(window.first, window.last + 1).sum(day => {
    if is_in_period(exhibition, first, day) { day_light(museum, position, first, day) } else { 0 }
  })
}

// Light that's recorded counts just as recorded, whatever the wall's brightness is now.
spec fn day_light(museum: Museum, position: Position, first: Date, day: Int) -> Int {
  match position.hung_light_for(first) {
    some(recorded) => museum.light_on(day, recorded.hours_of else position.gallery, recorded.lux)
    none => museum.light_on(day, position.gallery, position.lux)
  }
}

pub fn check(museum: Museum) {
  claim if succeeds { says_what_hung(museum) }

  for exhibition in museum.exhibitions {
    begun = begun_periods(museum, exhibition)
    for position in exhibition.positions {
      check_position(museum, exhibition, position, begun)
      check_hung_light(museum, exhibition, position)
    }
  }
}

fn check_position(museum: Museum, exhibition: Exhibition, position: Position, begun: [Span]) {
  proved require every days: Span { begun.has(days) == has_begun(museum, exhibition, days) }
  claim if succeeds { is_on_record(museum, exhibition, position) }

  // An unknown gallery is the position's mistake, and not that of a work that hung there.
  _ = museum.gallery(position.gallery, "{exhibition.name}, {position.name}")
  label = position.place().label_in(exhibition.name)
  for period in begun {
    if not position.hung.has(period.first_date()) {
      fail Mistake { message: "{label} needs an entry in hung for {period.first_date()}" }
    }
  }

  for first, work in position.hung {
    if not begun.any(period => period.first == first.day_number()) {
      fail Mistake {
        message: "{label} has {first} in hung, "
          + "which isn't the first day of a period that began before {museum.as_of}",
      }
    }

    if work is some(id) and not museum.works.any(record => record.id == id) {
      fail Mistake { message: "{label} has {id} in hung, but there's no work with that id" }
    }
  }
}

fn check_hung_light(museum: Museum, exhibition: Exhibition, position: Position) {
  // No recorded light is lost to a mistyped key or gallery.
  claim succeeds == every key, recorded in position.hung_light {
    time.parsed_date(key) is some(first)
      and position.hung.has(first)
      and if recorded.hours_of is some(name) {
        any gallery in museum.galleries { gallery.name == name }
      }
  }

  label = position.place().label_in(exhibition.name)
  for key, recorded in position.hung_light {
    is_in_hung = Date.parse(key) is some(first) and position.hung.has(first)
    if not is_in_hung {
      fail Mistake { message: "{label} has {key} in hung_light, but not in hung" }
    }

    if recorded.hours_of is some(name) { _ = museum.gallery(name, "{label}, hung_light for {key}") }
  }
}

// The entries have just the days and the light that `hung` gives the work.
pub spec fn are_hung_entries(museum: Museum, id: Name, entries: [Entry]) -> Bool {
  entries.size == hung_count(museum, id)
    and every entry in entries { is_from_hung(entry) }
    and every place: Place, day: Int {
      is_shown_on(entries, place, day) == has_hung_at(museum, id, place, day)
    }
    and every window: Span {
      entries.sum(entry => entry_light(museum, entry, window))
        == light_while_hung(museum, id, window)
    }
}

spec fn is_from_hung(entry: Entry) -> Bool {
  entry.kind is :hung(place) and entry.showing.gallery == place.gallery
}

spec fn is_shown_on(entries: [Entry], place: Place, day: Int) -> Bool {
  any entry in entries {
    entry.kind == :hung(place)
      and entry.showing.gallery == place.gallery
      and time.epoch_day(entry.showing.from) <= day <= time.epoch_day(entry.showing.to)
  }
}

// Returns an entry for each period in which `hung` names the work.
pub fn entries_of(museum: Museum, id: Name) -> List<Entry> {
  proved require says_what_hung(museum)
  claim are_hung_entries(museum, id, result)

  var entries = List<Entry>()
  for at, exhibition in museum.exhibitions {
    invariant entries.size == museum.exhibitions[..at].sum(done => count_in(done, id))
    invariant every place: Place, day: Int {
      is_shown_on(entries, place, day)
        == any done in museum.exhibitions[..at] { is_in(done, id, place, day) }
    }

    invariant every window: Span {
      entries.sum(entry => entry_light(museum, entry, window))
        == museum.exhibitions[..at].sum(done => light_in(museum, done, id, window))
    }

    entries.append(entries_in(exhibition, id))
  }

  entries
}

fn entries_in(exhibition: Exhibition, id: Name) -> List<Entry> {
  proved require every position in exhibition.positions {
    every first, _ in position.hung { first <= exhibition.to }
  }

  claim result.size == count_in(exhibition, id)
  claim every entry in result { is_from_hung(entry) }
  claim every place: Place, day: Int {
    is_shown_on(result, place, day) == is_in(exhibition, id, place, day)
  }

  claim every museum: Museum, window: Span {
    result.sum(entry => entry_light(museum, entry, window))
      == light_in(museum, exhibition, id, window)
  }

  var entries = List<Entry>()
  for at, position in exhibition.positions {
    invariant every place: Place, day: Int {
      is_shown_on(entries, place, day) == any done in exhibition.positions[..at] {
        is_place(done, place) and is_at(exhibition, done, id, day)
      }
    }

    invariant every museum: Museum, window: Span {
      entries.sum(entry => entry_light(museum, entry, window))
        == exhibition.positions[..at].sum(done => light_at(museum, exhibition, done, id, window))
    }

    entries.append(entries_at(exhibition, position, id))
  }

  entries
}

fn entries_at(exhibition: Exhibition, position: Position, id: Name) -> List<Entry> {
  proved require every first, _ in position.hung { first <= exhibition.to }
  claim result.size == count_at(position, id)
  claim every entry in result { is_from_hung(entry) }
  claim every place: Place, day: Int {
    is_shown_on(result, place, day)
      == (is_place(position, place) and is_at(exhibition, position, id, day))
  }

  claim every museum: Museum, window: Span {
    result.sum(entry => entry_light(museum, entry, window))
      == light_at(museum, exhibition, position, id, window)
  }

  // Each pair is a period's first day, and this work's id.
  pairs = position.hung.entry_list().filter(pair => pair.value == id)
  var entries = List<Entry>()
  for at, pair in pairs {
    invariant entries.size == at
    invariant every done, entry in entries {
      showing = entry.showing
      entry.kind == :hung(position.place())
        and showing.gallery == position.gallery
        and showing.lux == lux_from(position, pairs[done].key)
        and entry.hours_of == position.hung_light_for(pairs[done].key)?.hours_of
        and showing.from == pairs[done].key
        and every day: Int {
          is_in_period(exhibition, pairs[done].key, day)
            == (time.epoch_day(showing.from) <= day <= time.epoch_day(showing.to))
        }
    }

    to = period_end(exhibition, pair.key)
    lux = lux_from(position, pair.key)
    entries.push(Entry {
      kind: :hung(position.place()),
      showing: Showing { gallery: position.gallery, from: pair.key, to, lux },
      hours_of: position.hung_light_for(pair.key)?.hours_of,
    })
  }

  prove every museum: Museum, window: Span {
    every at, entry in entries {
      entry_light(museum, entry, window)
        == period_light(museum, exhibition, position, pairs[at].key, window)
    }
  }

  entries
}

// Returns the brightness of the entry that starts on `first`, or none if it's the gallery's.
fn lux_from(position: Position, first: Date) -> Lux? {
  position.hung_light_for(first)?.lux else position.lux
}

// Returns the id of the work in the last period to have begun, or none if the wall is empty.
pub fn latest(position: Position) -> Text? {
  first = try position.hung.keys().max_by(date => date.day_number())
  position.hung[first]
}

// Every entry's period began before `as_of`.
pub proof fn has_hung_since_as_of(museum: Museum, id: Name, place: Place, day: Int, earlier: Int) {
  require says_what_hung(museum) and has_hung_at(museum, id, place, day)
  require time.epoch_day(museum.as_of) - 1 <= earlier <= day
  claim has_hung_at(museum, id, place, earlier)
}
