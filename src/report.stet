// Writes a plan out for the curators.
import unicode
import ./days { Span }
import ./museum { Exhibition, Museum }
import ./plan { Plan, Wall }

// An unbroken stay of one work at one position, or a gap if `work` is none.
type Stay { days: Span, work: Size?, lit_days: Int, lux_hours: Int }

pub fn hanging_plan(museum: Museum, plan: Plan) -> Text {
  var slots_at = Map<Wall, List<Size>>()
  for index, slot in plan.slots { slots_at.get_or_insert(slot.wall, []).push(index) }

  var text = "Hanging plan as of {museum.as_of}\n"
  for exhibition in museum.exhibitions {
    text.add("\n{exhibition.name}, {exhibition.days()}\n")
    if exhibition.from < museum.as_of {
      text.add("  Periods that began before {museum.as_of} aren't planned. ")
      text.add("What hung in them must be in the histories.\n")
    }

    text.add(exhibition_text(exhibition, plan, slots_at))
  }

  text
}

fn exhibition_text(exhibition: Exhibition, plan: Plan, slots_at: Map<Wall, List<Size>>) -> Text {
  var rows = List<List<Text>>()
  for position in exhibition.positions {
    wall = Wall { exhibition: exhibition.name, gallery: position.gallery, name: position.name }
    slots = slots_at.get(wall) else continue  // All of its periods have begun.
    for stay in stays_in(plan, slots) { rows.push(stay_row(plan, wall, stay)) }
  }

  if rows.is_empty() { return "" }
  rows.insert(0, ["Position", "From", "To", "Work", "Days lit", "Lux-hours"])
  indented(unicode.format_table(rows, [:left, :left, :left, :left, :right, :right]))
}

// `slots` are one position's, in order.
fn stays_in(plan: Plan, slots: [Size]) -> List<Stay> {
  var stays = List<Stay>()
  for run in slots.chunks_by(slot => plan.hung[slot]) {
    displays = run.map(slot => plan.slots[slot].display)
    stays.push(Stay {
      days: Span { first: displays[0].days.first, last: displays[displays.size - 1].days.last },
      work: plan.hung[run[0]],
      lit_days: displays.sum(display => display.lit_days()),
      lux_hours: displays.sum(display => display.exposure(display.days)),
    })
  }

  stays
}

fn stay_row(plan: Plan, wall: Wall, stay: Stay) -> List<Text> {
  when: List<Text> = ["{wall}", "{stay.days.first_date()}", "{stay.days.last_date()}"]
  work = stay.work else return when + ["EMPTY"]
  when + [plan.works[work].label(), "{stay.lit_days}", stay.lux_hours.with_commas()]
}

fn indented(text: Str) -> Text { text.lines().map(line => "  {line}\n").join("") }
