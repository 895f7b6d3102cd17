import ./helpers { drawing, hung_at, lit, period, slot, sturdy }
import ./plan { Slot }
import ./planner { arrange }
import ./work { Work }

fn open(nth: Int, choices: [Size]) -> Slot { slot(period(nth), choices) }

fn dark(nth: Int, choices: [Size]) -> Slot {
  Slot { ..open(nth, choices), display: lit(period(nth), 0), is_dark: true }
}

fn south(take made: Slot) -> Slot {
  made.place.name = "South"
  made
}

fn spent() -> Work { drawing(0) }

test "a dark stay goes to the work before it, or else to the one after it, or else remains" {
  (before, after, chosen) = each<(Work, Work, Size)>(
    (sturdy(), sturdy(), 1),
    (sturdy(away: [2]), sturdy(), 2),
    (Work { ..sturdy(), longest_days: 29 }, Work { ..sturdy(), longest_days: 30 }, 2),
    (sturdy(away: [2]), sturdy(away: [1]), 0),
  )

  slots = [open(0, [1]), dark(1, [0, 2, 1]), dark(2, [0, 2, 1]), open(3, [2])]
  expect arrange([spent(), before, after], slots).hung == [1, chosen, chosen, 2]
}

test "a dark stay remains if one period is announced, or its neighbour isn't a choice for one" {
  slots = [open(0, [1]), dark(1, [0, 1]), Slot { ..dark(2, [0]), is_announced: each(true, false) }]
  expect arrange([spent(), sturdy()], slots).hung == [1, 0, 0]
}

test "a stay remains if the gallery opens for part of it, even at 0 lux" {
  slots = [open(0, [1]), dark(1, [0, 1]), Slot { ..dark(2, [0, 1]), is_dark: false }]
  expect arrange([spent(), sturdy()], slots).hung == [1, 0, 0]
}

test "a work stays up through a closure, though it couldn't take the periods one at a time" {
  slots = [open(0, [0, 1]), dark(1, [0, 1]), dark(2, [0, 1]), open(3, [0, 1])]
  expect arrange([spent(), Work { ..sturdy(), rest_days: 20 }], slots).hung == [1, 1, 1, 1]
}

test "a work in hung takes a dark stay, and isn't taken down for one" {
  works = [spent(), Work { ..sturdy(), commitments: [hung_at("North")] }, sturdy()]
  choices = each<List<Size>>([0, 1, 2], [1, 2])
  expect arrange(works, [dark(0, choices), open(1, [2])]).hung == [1, 2]
}

test "a work isn't a neighbour if it's on another wall, or there are days between" {
  before = each(south(open(0, [1])), open(-1, [1]))
  expect arrange([spent(), sturdy()], [before, dark(1, [0, 1])]).hung == [1, 0]
}

test "a dark stay waits for a work that has to give way elsewhere first" {
  slots = [open(0, [1]), south(open(0, [2])), dark(1, [0, 1]), south(dark(1, [1, 2]))]
  expect arrange([spent(), sturdy(), sturdy()], slots).hung == [1, 2, 1, 2]
}

test "a work that gave way takes a period that it had to rest for, which ends another stay" {
  works = [Work { ..sturdy(), rest_days: 99 }, sturdy(), sturdy()]
  slots = [dark(0, [0, 1]), open(1, [1]), open(2, [0, 2]), dark(3, [2, 0])]
  expect arrange(works, slots).hung == [1, 1, 0, 0]
}
