// Each block's tail, which is what its padding would hold if that were ample. It says where a
// search would stop.
//
// The memory can't say. What's past a block's end may have been repaired since the program wrote
// it, or be another block's overrun.

import bitset { BitSet }
import ./arena { Arena, Span }

type Tail {
  // The offsets from the block's end at which the program last wrote something other than zero.
  nonzero: BitSet = BitSet(),

  // The address at which its last row of writes ended.
  end: u32 = 0,
}
  // No tail is this long, so a search for a zero finds one at an offset that fits.
  claim not @nonzero.has(u32.max_value())

pub type Tails { by_slot: Map<u32, Tail> = Map() }

pub fn Tails.new() -> Tails { Tails {} }

// Notes a write that has just been made, and that belongs to the block in this slot, if it has one.
pub fn Tails.add(edit self, arena: Arena, index: u32, written: Span) {
  slot = arena.slots[index]
  if not slot.has_block() or written.end <= slot.block_end() { return }

  start = max(written.start, slot.block_end())
  offset = Int(start - slot.block_end())
  edit nonzero = @by_slot.get_or_insert(index, Tail {}).nonzero
  _ = nonzero.add_range(offset, written.end - slot.block_end())
  for at, byte in arena.memory[start..written.end] {
    invariant not nonzero.has(u32.max_value())

    if byte == 0 { nonzero.remove(offset + at) }
  }
}

// Whether ample padding would have a zero this far past the end of a slot's block.
pub fn Tails.has_zero(self, index: u32, offset: u32) -> Bool {
  not (@by_slot.get(index) is some(tail) and tail.nonzero.has(offset))
}

// Notes where a row of writes ended, if this slot's block has a tail. Returns where that ended
// before.
pub fn Tails.move_end(edit self, index: u32, end: u32) -> u32? {
  edit tail = @by_slot.get(index) else return none
  replace(edit tail.end, end)
}

// Forgets a block that's being released. Returns where its tail ended, if it had one.
pub inline fn Tails.forget(edit self, index: u32) -> u32? {
  if @by_slot.is_empty() { none } else { @by_slot.swap_remove(index)?.end }
}
