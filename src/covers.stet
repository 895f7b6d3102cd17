// Which subsets of a small group can be filled, if each work takes one of the subsets that it could
// have. Keeping one way to fill each subset takes at most 3^16 steps for a work, however many
// arrangements there are.

// Some of a group's slots, with a bit for each.
pub type Subset = u16

pub const largest_group = 16

pub fn only(at: Size) -> Subset {
  require at < largest_group

  u16(1) << at
}

pub fn includes(whole: Subset, part: Subset) -> Bool { whole & part == part }

// All the slots that one work has.
pub data Share { work: Size, slots: Subset }

// This work has what's left of a subset, once earlier works have filled the rest.
data Step { work: Size, rest: Subset }

pub type Covers {
  pub readonly all: Subset,
  last_step: List<Step?>,  // For each subset, unless it's empty or can't be filled.
}

pub fn Covers.new(size: Size) -> Covers {
  require size <= largest_group

  Covers { all: u16((1 << size) - 1), last_step: List.filled<Step?>(1 << size, none) }
}

pub fn Covers.can_fill(self, slots: Subset) -> Bool {
  slots == 0 or @last_step.get(slots) is some(some(_))
}

// Adds a work that can have any one of `options`, or stay in store.
pub fn Covers.add(edit self, work: Size, options: [Subset]) {
  before = copy self
  for option in options { @add_share(before, Share { work, slots: option }) }
}

fn Covers.add_share(edit self, before: Covers, share: Share) {
  others = @all & ~share.slots
  var rest = others
  loop {
    if before.can_fill(rest) and not @can_fill(rest | share.slots) {
      @last_step[rest | share.slots] = Step { work: share.work, rest }
    }

    if rest == 0 { return }
    rest = (rest - 1) & others  // This counts down through the subsets of `others`.
  }
}

// Returns the slots that need no more works, since they can be filled along with whatever else can.
pub fn Covers.well_supplied(self) -> Subset {
  var found: Subset = 0
  for at in 0..largest_group {
    if @can_always_add(only(at)) { found |= only(at) }
  }

  found
}

fn Covers.can_always_add(self, more: Subset) -> Bool {
  for slots in 0..@last_step.size {
    if @can_fill(u16(slots)) and not @can_fill(u16(slots) | more) { return false }
  }

  true
}

// Adds to `filled` until no larger subset can be filled. Earlier slots are tried first.
pub fn Covers.fullest(self, filled: Subset) -> Subset {
  var best = filled
  for slots in 0..@last_step.size {
    if includes(u16(slots), best) and @can_fill(u16(slots)) { best = u16(slots) }
  }

  best
}

// Divides the slots among the works.
pub fn Covers.share_out(self, slots: Subset) -> List<Share> {
  require @can_fill(slots)

  var shares = List<Share>(), left = slots
  while @last_step[left] is some(step) {
    shares.push(Share { work: step.work, slots: left & ~step.rest })
    left = step.rest
  }

  shares
}
