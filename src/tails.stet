// What each block's padding would hold if it were ample, which says where a search would stop.
//
// The memory can't say. What's past a block's end may have been repaired since the program wrote
// it, or be another block's overrun.

import bitset { BitSet }
import ./arena { Arena, Span }

// By slot, the offsets from its block's end at which the program last wrote something other than
// zero.
pub type Tails { nonzero: Map<u32, BitSet> = Map() }

pub fn Tails.new() -> Tails { Tails {} }

// Notes a write that has just been made, and that belongs to the block in this slot, if it has one.
pub fn Tails.add(edit self, arena: Arena, index: u32, written: Span) {
  slot = arena.slots[index]
  if not slot.has_block() or written.end <= slot.block_end() { return }

  start = max(written.start, slot.block_end())
  offset = Int(start - slot.block_end())
  edit nonzero = @nonzero.get_or_insert(index, BitSet())
  _ = nonzero.add_range(offset, written.end - slot.block_end())
  for at, byte in arena.memory[start..written.end] {
    if byte == 0 { nonzero.remove(offset + at) }
  }
}

// Whether ample padding would have a zero this far past the end of a slot's block.
pub fn Tails.has_zero(self, index: u32, offset: u32) -> Bool {
  not (@nonzero.get(index) is some(nonzero) and nonzero.has(offset))
}

// Forgets a block that's being released.
pub inline fn Tails.forget(edit self, index: u32) {
  if not @nonzero.is_empty() { @nonzero.swap_remove(index) }
}
