// Writes a plan out for the curators.
import unicode
import ./budget { keeps_the_rules }
import ./days { Span }
import ./hangings
import ./light { Display }
import ./museum { Exhibition, Museum }
import ./place { Place }
import ./plan { Plan }
import ./reasons

// An unbroken stay of one work at one position, or a gap if `work` is none.
type Stay { days: Span, work: Size?, lit_days: Int, lux_hours: Int }

type SlotsByPlace = Map<Place, List<Size>>

pub fn hanging_plan(museum: Museum, plan: Plan) -> Text {
  proved require keeps_the_rules(museum, plan)

  var slots_in = Map<Text, SlotsByPlace>()
  for index, slot in plan.slots {
    slots_in.get_or_insert(slot.exhibition, Map()).get_or_insert(slot.place, []).push(index)
  }

  var text = "Hanging plan as of {museum.as_of}\n"
  for exhibition in museum.exhibitions {
    text.add("\n{exhibition.name}, {exhibition.days()}\n")
    if exhibition.from < museum.as_of {
      text.add("  Periods that began before {museum.as_of} aren't planned.\n")
    }

    slots_at = slots_in.get(exhibition.name) else continue  // It has nothing left to plan.
    text.add(exhibition_text(exhibition, plan, slots_at))
  }

  text
}

fn exhibition_text(exhibition: Exhibition, plan: Plan, slots_at: SlotsByPlace) -> Text {
  var rows = List<List<Text>>(), swaps = List<List<Text>>(), passed_over = List<List<Text>>()
  for position in exhibition.positions {
    place = position.place()
    slots = slots_at.get(place) else panic("an exhibition's positions all have the same periods")
    var outgoing = hangings.latest(position)
    for stay in stays_in(plan, slots) {
      rows.push(stay_row(plan, place, stay))
      incoming = stay.work.map(work => plan.works[work].id)
      if incoming != outgoing and stay.days.first > exhibition.days().first {
        swaps.push(["{stay.days.first_date()}", "{place}", swap_jobs(outgoing, incoming)])
      }

      outgoing = incoming
    }

    for slot in slots { passed_over.append(passed_over_rows(plan, slot)) }
  }

  rows.insert(0, ["Position", "From", "To", "Work", "Days lit", "Lux-hours"])
  swaps.sort_by(row => row[0])
  indented(
    unicode.format_table(rows, [:left, :left, :left, :left, :right, :right])
      + section("Swaps", swaps)
      + section("Higher choices passed over", passed_over)
  )
}

// `slots` are one position's, in order.
fn stays_in(plan: Plan, slots: [Size]) -> List<Stay> {
  var stays = List<Stay>()
  for run in slots.chunks_by(slot => plan.hung[slot]) {
    displays = run.map(slot => plan.slots[slot].display)
    stays.push(Stay {
      days: Span { first: displays[0].days.first, last: displays[displays.size - 1].days.last },
      work: plan.hung[run[0]],
      lit_days: displays.sum(display => display.lit_days()),
      lux_hours: displays.sum(display => display.exposure(display.days)),
    })
  }

  stays
}

fn stay_row(plan: Plan, place: Place, stay: Stay) -> List<Text> {
  when: List<Text> = ["{place}", "{stay.days.first_date()}", "{stay.days.last_date()}"]
  work = stay.work else return when + ["EMPTY"]
  when + [plan.works[work].label(), "{stay.lit_days}", stay.lux_hours.with_commas()]
}

// Each is a work's id, or none for an empty wall.
fn swap_jobs(outgoing: Text?, incoming: Text?) -> Text {
  var jobs = List<Text>()
  if outgoing is some(id) { jobs.push("take down {id}") }
  if incoming is some(id) { jobs.push("hang {id}") }
  jobs.join(", ")
}

fn passed_over_rows(plan: Plan, index: Size) -> List<List<Text>> {
  slot = plan.slots[index]
  if slot.is_dark and plan.hung[index] is not none { return [] }
  slot.choices[..plan.rank(index)].map(work => {
    reason = reasons.why_not(plan, work, index)
    ["{slot.place}", "{slot.display.days.first_date()}", "{plan.works[work].id} {reason}"]
  })
}

fn section(title: Str, rows: [List<Text>]) -> Text {
  if rows.is_empty() { "" } else { "\n{title}\n" + indented(unicode.format_table(rows, [])) }
}

pub fn indented(text: Str) -> Text {
  text.lines().map(line => if line.is_empty() { "\n" } else { "  {line}\n" }).join("")
}
