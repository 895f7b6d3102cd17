// Which subsets of a small group can be filled, if each work takes one of the subsets that it could
// have. Keeping one way to fill each subset takes at most 3^16 steps for a work, however many
// arrangements there are.

// Some of a group's slots, with a bit for each.
pub type Subset = u16

pub const largest_group = 16

pub fn only(at: Size) -> Subset {
  require at < largest_group

  u16(1) << at
}

pub fn includes(whole: Subset, part: Subset) -> Bool { whole & part == part }

// All the slots that one work has.
pub data Share { work: Size, slots: Subset }

// This work has what's left of a subset, once earlier works have filled the rest.
data Step { work: Size, rest: Subset }

pub type Covers {
  pub readonly all: Subset,
  last_step: List<Step?>,  // For each subset, unless it's empty or can't be filled.
}
  claim @last_step.size == @all + 1
  claim every slots: Subset {
    if @last_step.get(slots) is some(some(step)) { includes(@all, slots) and step.rest < slots }
  }

pub fn Covers.new(size: Size) -> Covers {
  require size <= largest_group
  claim result.all == (1 << size) - 1

  Covers { all: u16((1 << size) - 1), last_step: List.filled<Step?>(1 << size, none) }
}

pub fn Covers.can_fill(self, slots: Subset) -> Bool {
  slots == 0 or @last_step.get(slots) is some(some(_))
}

// Whatever could be filled before, apart from `more`, can now be filled along with it.
pub spec fn Covers.builds_on(self, before: Covers, more: Subset) -> Bool {
  every rest: Subset {
    if before.can_fill(rest) and rest & more == 0 { @can_fill(rest | more) }
  }
}

// Adds a work that can have any one of `options`, or stay in store.
pub fn Covers.add(edit self, work: Size, options: [Subset]) {
  proved require every option in options { includes(@all, option) }
  claim @all == old @all and @builds_on(old self, 0)
  claim every option in options { @builds_on(old self, option) }

  before = copy self
  for option in options { @add_share(before, Share { work, slots: option }) }
}

fn Covers.add_share(edit self, before: Covers, share: Share) {
  proved require @all == before.all and includes(@all, share.slots) and @builds_on(before, 0)
  claim @all == old @all and @builds_on(old self, 0) and @builds_on(before, share.slots)

  others = @all & ~share.slots
  var rest = others
  loop {
    decreases rest
    invariant @all == old @all and @builds_on(old self, 0) and includes(others, rest)
    invariant every done: Subset {
      if done > rest and includes(others, done) and before.can_fill(done) {
        @can_fill(done | share.slots)
      }
    }

    if before.can_fill(rest) and not @can_fill(rest | share.slots) {
      @last_step[rest | share.slots] = Step { work: share.work, rest }
    }

    if rest == 0 { return }
    rest = (rest - 1) & others  // This counts down through the subsets of `others`.
  }
}

pub spec fn Covers.can_always_add(self, more: Subset) -> Bool {
  every slots: Subset {
    if @can_fill(slots) { @can_fill(slots | more) }
  }
}

// Returns the slots that need no more works, since each can be filled along with whatever else can.
pub fn Covers.well_supplied(self) -> Subset {
  claim every at in 0..largest_group {
    if includes(result, only(at)) { @can_always_add(only(at)) }
  }

  var found: Subset = 0
  for at in 0..largest_group {
    if @is_well_supplied(only(at)) { found |= only(at) }
  }

  found
}

fn Covers.is_well_supplied(self, more: Subset) -> Bool {
  claim if result { @can_always_add(more) }

  for slots in 0..@last_step.size {
    if @can_fill(u16(slots)) and not @can_fill(u16(slots) | more) { return false }
  }

  true
}

// Adds to `filled` until no larger subset can be filled. Earlier slots are tried first.
pub fn Covers.fullest(self, filled: Subset) -> Subset {
  claim includes(result, filled) and (result == filled or result <= @all)
  claim every more: Subset {
    if @can_fill(more) and includes(more, result) { more == result }
  }

  var best = filled
  for slots in 0..@last_step.size {
    if includes(u16(slots), best) and @can_fill(u16(slots)) { best = u16(slots) }
  }

  best
}

// Divides the slots among the works.
pub fn Covers.share_out(self, slots: Subset) -> List<Share> {
  require @can_fill(slots)
  claim every at in 0..largest_group {
    if includes(slots, only(at)) {
      any share in result { includes(share.slots, only(at)) }
    }
  }

  var shares = List<Share>(), left = slots
  while left != 0 {
    decreases left
    invariant every at in 0..largest_group {
      if includes(slots, only(at)) and not includes(left, only(at)) {
        any share in shares { includes(share.slots, only(at)) }
      }
    }

    step = @last_step[left] else panic("each step builds on slots that can be filled")
    shares.push(Share { work: step.work, slots: left & ~step.rest })
    left = step.rest
  }

  shares
}
