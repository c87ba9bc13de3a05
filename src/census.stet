// For claims: totals over the blocks that are really in an arena.

import ./arena { Arena, Block, gap_size }

pub type Measure =
  // The padding of one owner's live blocks.
  | padding_of(u32)
  // One owner's held blocks, each with its padding and its gap.
  | held_by(u32)
  // Both of those, for every owner.
  | remedy_space
  // How many live blocks one owner has.
  | live_count(u32)

pub spec fn Measure.of(self, found: Block?) -> Int {
  block = found else return 0
  space = if block.is_held { block.size + block.padding + gap_size } else { block.padding }
  match self {
    :padding_of(owner) => if block.owner == owner and not block.is_held { space } else { 0 }
    :held_by(owner) => if block.owner == owner and block.is_held { space } else { 0 }
    :remedy_space => space
    :live_count(owner) => Int(block.owner == owner and not block.is_held)
  }
}

pub spec fn total(arena: Arena, measure: Measure) -> Int {
  opaque

  total_before(arena, measure, 1 << 32)
}

spec fn total_before(arena: Arena, measure: Measure, end: Int) -> Int {
  if end <= 0 { return 0 }
  total_before(arena, measure, end - 1) + measure.of(arena.block(end - 1))
}

// If one slot's block changes, each total changes by just that block.
pub proof fn one_block_changes(before: Arena, after: Arena, changed: Int) {
  require changed < 1 << 32
  require every index: u32 {
    index == changed or after.block(index) == before.block(index)
  }

  claim every measure: Measure {
    total(after, measure) - measure.of(after.block(changed))
      == total(before, measure) - measure.of(before.block(changed))
  } by {
    changes_before(before, after, changed, measure, 1 << 32)
  }
}

proof fn changes_before(before: Arena, after: Arena, changed: Int, measure: Measure, end: Int) {
  require 0 <= end <= 1 << 32
  require every index: u32 {
    index == changed or after.block(index) == before.block(index)
  }

  claim total_before(after, measure, end) - total_before(before, measure, end)
    == if changed < end {
      measure.of(after.block(changed)) - measure.of(before.block(changed))
    } else {
      0
    }

  if end > 0 { changes_before(before, after, changed, measure, end - 1) }
}

pub proof fn counts_nothing(arena: Arena, measure: Measure) {
  require every index: u32 { measure.of(arena.block(index)) == 0 }
  claim total(arena, measure) == 0
}

// An owner's padding is at most what it would be if each of its live blocks had the whole pad.
pub proof fn padding_at_most(arena: Arena, owner: u32, amount: Int) {
  require amount >= 0,
    every index: u32 {
      if arena.block(index) is some(block) and block.owner == owner { block.padding <= amount }
    }

  claim total(arena, :padding_of(owner)) <= amount * total(arena, :live_count(owner))

  padding_before(arena, owner, amount, 1 << 32)
}

proof fn padding_before(arena: Arena, owner: u32, amount: Int, end: Int) {
  require end <= 1 << 32,
    amount >= 0,
    every index: u32 {
      if arena.block(index) is some(block) and block.owner == owner { block.padding <= amount }
    }

  claim total_before(arena, :padding_of(owner), end)
    <= amount * total_before(arena, :live_count(owner), end)

  if end > 0 { padding_before(arena, owner, amount, end - 1) }
}
