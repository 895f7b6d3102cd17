// What has hung at each position, in the periods that began before `as_of`.
import time { Date }
import ./days { Span }
import ./exhibitions { begun_periods, has_begun, is_in_period, period_end }
import ./handling { Place }
import ./light { Lux }
import ./museum { Exhibition, Mistake, Museum, Name, Position, Showing }
import ./work { CommitmentKind }

// A history entry, a loan or an entry in `hung`.
pub data Entry { kind: CommitmentKind, showing: Showing, hours_of: Text? = none }

// The gallery whose hours count. The work is in the showing's gallery, even if this is another.
pub fn Entry.lit_by(self) -> Text { @hours_of else @showing.gallery }

pub spec fn entry_light(museum: Museum, entry: Entry, window: Span) -> Int {
  museum.light_in(
    window,
    time.epoch_day(entry.showing.from),
    time.epoch_day(entry.showing.to),
    entry.lit_by(),
    entry.showing.lux,
  )
}

pub spec fn says_what_hung(museum: Museum) -> Bool {
  every exhibition in museum.exhibitions {
    every position in exhibition.positions { is_on_record(museum, exhibition, position) }
  }
}

// The position has an entry for each period that has begun and no other, and each id is a work's.
spec fn is_on_record(museum: Museum, exhibition: Exhibition, position: Position) -> Bool {
  every period: Span {
    if has_begun(museum, exhibition, period) { position.hung.has(period.first_date()) }
  }
    and every first, work in position.hung {
      any period: Span {
        has_begun(museum, exhibition, period) and period.first_date() == first
      } and (work is none or any record in museum.works { work == record.id })
    }
}

// Some position has the work for the period that this day is in.
pub spec fn is_on_a_wall(museum: Museum, id: Name, day: Int) -> Bool {
  any place: Place { has_hung_at(museum, id, place, day) }
}

// The same, for one position, in any of the exhibitions that use it.
pub spec fn has_hung_at(museum: Museum, id: Name, place: Place, day: Int) -> Bool {
  any exhibition in museum.exhibitions { is_in(exhibition, id, place, day) }
}

spec fn is_in(exhibition: Exhibition, id: Name, place: Place, day: Int) -> Bool {
  any position in exhibition.positions {
    is_place(position, place) and is_at(exhibition, position, id, day)
  }
}

spec fn is_place(position: Position, place: Place) -> Bool {
  position.gallery == place.gallery and position.name == place.name
}

spec fn is_at(exhibition: Exhibition, position: Position, id: Name, day: Int) -> Bool {
  any entry in position.hung.entry_list() {
    entry.value == id and is_in_period(exhibition, entry.key, day)
  }
}

// How many entries name the work.
pub spec fn hung_count(museum: Museum, id: Name) -> Int {
  museum.exhibitions.sum(exhibition => count_in(exhibition, id))
}

spec fn count_in(exhibition: Exhibition, id: Name) -> Int {
  exhibition.positions.sum(position => count_at(position, id))
}

spec fn count_at(position: Position, id: Name) -> Int {
  position.hung.entry_list().count(entry => entry.value == id)
}

// The light that those entries give the work in a window, each for the whole of its period.
pub spec fn hung_light(museum: Museum, id: Name, window: Span) -> Int {
  museum.exhibitions.sum(exhibition => light_in(museum, exhibition, id, window))
}

spec fn light_in(museum: Museum, exhibition: Exhibition, id: Name, window: Span) -> Int {
  exhibition.positions.sum(position => light_at(museum, exhibition, position, id, window))
}

spec fn light_at(
  museum: Museum,
  exhibition: Exhibition,
  position: Position,
  id: Name,
  window: Span,
) -> Int {
  position.hung.entry_list()
    .filter(entry => entry.value == id)
    .sum(entry => period_light(museum, exhibition, position, entry.key, window))
}

spec fn period_light(
  museum: Museum,
  exhibition: Exhibition,
  position: Position,
  first: Date,
  window: Span,
) -> Int {
  range_list(window.first, window.last + 1).sum(day => {
    if is_in_period(exhibition, first, day) { day_light(museum, position, first, day) } else { 0 }
  })
}

// Light that's recorded counts just as recorded, whatever the wall's brightness is now.
spec fn day_light(museum: Museum, position: Position, first: Date, day: Int) -> Int {
  match position.hung_light_for(first) {
    some(recorded) => museum.light_on(day, recorded.hours_of else position.gallery, recorded.lux)
    none => museum.light_on(day, position.gallery, position.lux)
  }
}

pub fn check(museum: Museum) {
  claim if succeeds { says_what_hung(museum) }

  for exhibition in museum.exhibitions {
    begun = begun_periods(museum, exhibition)
    for position in exhibition.positions {
      check_position(museum, exhibition, position, begun)
      check_hung_light(museum, exhibition, position)
    }
  }
}

fn check_position(museum: Museum, exhibition: Exhibition, position: Position, begun: [Span]) {
  proved require every days: Span { begun.has(days) == has_begun(museum, exhibition, days) }
  claim if succeeds { is_on_record(museum, exhibition, position) }

  // An unknown gallery is the position's mistake, and not that of a work that hung there.
  gallery = museum.gallery(position.gallery, "{exhibition.name}, {position.name}")
  place = "{exhibition.name}: {gallery.name}, {position.name}"
  for period in begun {
    if not position.hung.has(period.first_date()) {
      fail Mistake { message: "{place} needs an entry in hung for {period.first_date()}" }
    }
  }

  for first, work in position.hung {
    if not begun.any(period => period.first == first.day_number()) {
      fail Mistake {
        message: "{place} has {first} in hung, "
          + "which isn't the first day of a period that began before {museum.as_of}",
      }
    }

    if work is some(id) and not museum.works.any(record => record.id == id) {
      fail Mistake { message: "{place} has {id} in hung, but there's no work with that id" }
    }
  }
}

fn check_hung_light(museum: Museum, exhibition: Exhibition, position: Position) {
  // No recorded light is lost to a mistyped key or gallery.
  claim succeeds == every key, recorded in position.hung_light {
    time.parsed_date(key) is some(first)
      and position.hung.has(first)
      and if recorded.hours_of is some(name) {
        any gallery in museum.galleries { gallery.name == name }
      }
  }

  place = "{exhibition.name}: {position.gallery}, {position.name}"
  for key, recorded in position.hung_light {
    is_in_hung = Date.parse(key) is some(first) and position.hung.has(first)
    if not is_in_hung {
      fail Mistake { message: "{place} has {key} in hung_light, but not in hung" }
    }

    if recorded.hours_of is some(name) { _ = museum.gallery(name, "{place}, hung_light for {key}") }
  }
}

// The showings have just the days and the light of the entries that name the work.
pub spec fn are_hung_showings(museum: Museum, id: Name, showings: [Entry]) -> Bool {
  showings.size == hung_count(museum, id)
    and every entry in showings { entry.kind is :hung(_) }
    and every place: Place, day: Int {
      is_shown_on(showings, place, day) == has_hung_at(museum, id, place, day)
    }
    and every window: Span {
      showings.sum(entry => entry_light(museum, entry, window)) == hung_light(museum, id, window)
    }
}

spec fn is_shown_on(showings: [Entry], place: Place, day: Int) -> Bool {
  any entry in showings {
    entry.kind == :hung(place.name)
      and entry.showing.gallery == place.gallery
      and time.epoch_day(entry.showing.from) <= day <= time.epoch_day(entry.showing.to)
  }
}

// Returns a showing for each entry that names the work, as its history would have it.
pub fn showings_of(museum: Museum, id: Name) -> List<Entry> {
  proved require says_what_hung(museum)
  claim are_hung_showings(museum, id, result)

  var showings = List<Entry>()
  for at, exhibition in museum.exhibitions {
    invariant showings.size == museum.exhibitions[..at].sum(done => count_in(done, id))
    invariant every place: Place, day: Int {
      is_shown_on(showings, place, day)
        == any done in museum.exhibitions[..at] { is_in(done, id, place, day) }
    }

    invariant every window: Span {
      showings.sum(entry => entry_light(museum, entry, window))
        == museum.exhibitions[..at].sum(done => light_in(museum, done, id, window))
    }

    showings.append(showings_in(exhibition, id))
  }

  showings
}

fn showings_in(exhibition: Exhibition, id: Name) -> List<Entry> {
  proved require every position in exhibition.positions {
    every first, _ in position.hung { first <= exhibition.to }
  }

  claim result.size == count_in(exhibition, id)
  claim every entry in result { entry.kind is :hung(_) }
  claim every place: Place, day: Int {
    is_shown_on(result, place, day) == is_in(exhibition, id, place, day)
  }

  claim every museum: Museum, window: Span {
    result.sum(entry => entry_light(museum, entry, window))
      == light_in(museum, exhibition, id, window)
  }

  var showings = List<Entry>()
  for at, position in exhibition.positions {
    invariant every place: Place, day: Int {
      is_shown_on(showings, place, day) == any done in exhibition.positions[..at] {
        is_place(done, place) and is_at(exhibition, done, id, day)
      }
    }

    invariant every museum: Museum, window: Span {
      showings.sum(entry => entry_light(museum, entry, window))
        == exhibition.positions[..at].sum(done => light_at(museum, exhibition, done, id, window))
    }

    showings.append(showings_at(exhibition, position, id))
  }

  showings
}

fn showings_at(exhibition: Exhibition, position: Position, id: Name) -> List<Entry> {
  proved require every first, _ in position.hung { first <= exhibition.to }
  claim result.size == count_at(position, id)
  claim every entry in result { entry.kind is :hung(_) }
  claim every place: Place, day: Int {
    is_shown_on(result, place, day)
      == (is_place(position, place) and is_at(exhibition, position, id, day))
  }

  claim every museum: Museum, window: Span {
    result.sum(entry => entry_light(museum, entry, window))
      == light_at(museum, exhibition, position, id, window)
  }

  entries = position.hung.entry_list().filter(entry => entry.value == id)
  var showings = List<Entry>()
  for at, entry in entries {
    invariant showings.size == at
    invariant every done, made in showings {
      showing = made.showing
      made.kind == :hung(position.name)
        and showing.gallery == position.gallery
        and showing.lux == lux_from(position, entries[done].key)
        and made.hours_of == position.hung_light_for(entries[done].key)?.hours_of
        and showing.from == entries[done].key
        and every day: Int {
          is_in_period(exhibition, entries[done].key, day)
            == (time.epoch_day(showing.from) <= day <= time.epoch_day(showing.to))
        }
    }

    to = period_end(exhibition, entry.key)
    lux = lux_from(position, entry.key)
    showings.push(Entry {
      kind: :hung(position.name),
      showing: Showing { gallery: position.gallery, from: entry.key, to, lux },
      hours_of: position.hung_light_for(entry.key)?.hours_of,
    })
  }

  prove every museum: Museum, window: Span {
    every at, made in showings {
      entry_light(museum, made, window)
        == period_light(museum, exhibition, position, entries[at].key, window)
    }
  }

  showings
}

// Returns the brightness of the entry that starts on `first`, or none if it's the gallery's.
fn lux_from(position: Position, first: Date) -> Lux? {
  position.hung_light_for(first)?.lux else position.lux
}

// Returns the id of the work in the last period to have begun, or none if the wall is empty.
pub fn latest(position: Position) -> Text? {
  first = try position.hung.keys().max_by(date => date.day_number())
  position.hung[first]
}

// Every entry's period began before `as_of`.
pub proof fn has_hung_since_as_of(museum: Museum, id: Name, place: Place, day: Int, earlier: Int) {
  require says_what_hung(museum) and has_hung_at(museum, id, place, day)
  require time.epoch_day(museum.as_of) - 1 <= earlier <= day
  claim has_hung_at(museum, id, place, earlier)
}
