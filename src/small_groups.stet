// Fills every gap that can be filled in a small group, by planning the whole group afresh. Each
// rule is about one work, so it lists what each work could have, and leaves it to `Covers` to fit
// those together.
import ./covers { Covers, Share, Subset, includes, only }
import ./groups { small_group_of }
import ./plan { Plan }

pub fn fill(edit plan: Plan) {
  var is_done = List.filled(plan.slots.size, false)
  for slot in 0..plan.slots.size {
    if plan.hung[slot] is not none or is_done[slot] { continue }
    group = small_group_of(plan, slot) else continue
    fill_group(edit plan, group)
    for member in group { is_done[member] = true }
  }
}

// A group that can't be any fuller is left just as it is.
fn fill_group(edit plan: Plan, group: [Size]) {
  covers = covers_of(plan, group)
  filled = filled_in(plan, group)
  fullest = covers.fullest(filled)
  if fullest != filled { rehang(edit plan, group, covers.share_out(fullest)) }
}

fn covers_of(plan: Plan, group: [Size]) -> Covers {
  var covers = Covers(group.size), in_need = copy group
  for work in 0..plan.works.size {
    // A position may have hundreds of choices, but only a few can add to what the others fill.
    if not in_need.any(slot => plan.might_hang(slot, work)) { continue }
    covers.add(work, options_for(plan, group, work))
    in_need = members_of(group, ~covers.well_supplied())
  }

  covers
}

// Returns each subset of the group that the work could have, all together.
fn options_for(plan: Plan, group: [Size], work: Size) -> List<Subset> {
  var options: List<Subset> = [0]
  for at, slot in group {
    if not plan.might_hang(slot, work) { continue }
    with_room = options.filter(earlier => plan.could_follow(members_of(group, earlier), slot, work))
    options.append(with_room.map(earlier => earlier | only(at)))
  }

  options
}

fn members_of(group: [Size], subset: Subset) -> List<Size> {
  var members = List<Size>()
  for at, slot in group {
    if includes(subset, only(at)) { members.push(slot) }
  }

  members
}

fn filled_in(plan: Plan, group: [Size]) -> Subset {
  var filled: Subset = 0
  for at, slot in group {
    if plan.hung[slot] is not none { filled |= only(at) }
  }

  filled
}

// Works come down from the last day and go up from the first, so no stay is split on the way.
fn rehang(edit plan: Plan, group: [Size], shares: [Share]) {
  for slot in reverse group {
    if not plan.try_take_down(slot) { panic("a work's last slot can be emptied") }
  }

  for share in shares {
    for slot in members_of(group, share.slots) {
      is_up = plan.slots[slot].choices.has(share.work) and plan.try_hang(slot, share.work)
      if not is_up { panic("a work can have any of its options") }
    }
  }
}
