type OfFour = u16 where it < 16

fn covers_of(size: Size, works: [List<Subset>]) -> Covers {
  var covers = Covers(size)
  for work, options in works { covers.add(work, options) }
  covers
}

// Tries every combination of the works' options.
fn can_be_filled(slots: Subset, works: [List<Subset>]) -> Bool {
  options = works.first() else return slots == 0
  can_be_filled(slots, works[1..])
    or options.any(option => includes(slots, option) and can_be_filled(slots ^ option, works[1..]))
}

test "slots can be filled if they divide among the works" (drawn: [[OfFour; 3]; 3], slots: OfFour) {
  works = drawn.map(options => options.map(option => u16(option)))
  covers = covers_of(4, works)
  expect covers.can_fill(slots) == can_be_filled(slots, works)
  if not covers.can_fill(slots) { return }

  var left: Subset = slots, used = Set<Size>()
  for share in covers.share_out(slots) {
    expect used.add(share.work) and works[share.work].has(share.slots)
    expect includes(left, share.slots)
    left ^= share.slots
  }

  expect left == 0
}

test "the fullest subset keeps what's filled, even if a larger one doesn't" {
  covers = covers_of(4, [[0b0001, 0b1110], [0b0010, 0b0100]])
  expect covers.fullest(0b0001) == 0b0011
}

test "a slot isn't well supplied while its works may be needed elsewhere" {
  expect covers_of(3, [[0b001, 0b010], [0b100]]).well_supplied() == 0b100
  expect covers_of(3, [[0b001, 0b010], [0b001]]).well_supplied() == 0b011
}

expect covers_of(16, [[0x8001], [0x7ffe]]).fullest(0) == 0xffff
