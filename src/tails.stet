// What each block's padding would hold if it were ample, which says where a search would stop.
//
// The memory can't say. What's past a block's end may have been repaired since the program wrote
// it, or be another block's overrun.

import bitset { BitSet }
import ./arena { Arena, Slot, Span }

type Tail {
  // The offsets from the block's end at which the program last wrote something other than zero.
  nonzero: BitSet = BitSet(),

  // The address at which its last row of writes stopped.
  stop: u32 = 0,
}
  // No tail is this long, so a search for a zero finds one at an offset that fits.
  claim not @nonzero.has(u32.max_value())

// Where a block's tail stopped, outside its own slot. `landed_in` is the serial number of the live
// block that was there, and `landed_in_freed` is that of a freed one.
type Stop { index: u32, landed_in: u32?, landed_in_freed: u32? }

pub type Tails {
  by_slot: Map<u32, Tail> = Map(),

  // By address. Text that's appended out there doesn't otherwise show whose it is.
  stops: Map<u32, Stop> = Map(),
}

pub fn Tails.new() -> Tails { Tails {} }

// Notes a write that has just been made, and that belongs to the block in this slot, if it has one.
pub fn Tails.add(edit self, arena: Arena, index: u32, written: Span) {
  slot = arena.slots[index]
  if not slot.has_block() or written.end <= slot.block_end() { return }

  start = max(written.start, slot.block_end())
  offset = Int(start - slot.block_end())
  edit nonzero = @by_slot.get_or_insert(index, Tail {}).nonzero
  _ = nonzero.add_range(offset, written.end - slot.block_end())
  for at, byte in arena.memory[start..written.end] {
    invariant not nonzero.has(u32.max_value())

    if byte == 0 { nonzero.remove(offset + at) }
  }
}

// Whether ample padding would have a zero this far past the end of a slot's block.
pub fn Tails.has_zero(self, index: u32, offset: u32) -> Bool {
  not (@by_slot.get(index) is some(tail) and tail.nonzero.has(offset))
}

// Notes where a row of writes stopped, if it belongs to a block that has a tail.
pub fn Tails.stop_at(edit self, arena: Arena, index: u32, end: u32) {
  edit tail = @by_slot.get(index) else return
  earlier = replace(edit tail.stop, end)
  @forget_stop(index, earlier)
  if end < arena.slots[index].end { return }

  var stop = Stop { index, landed_in: none, landed_in_freed: none }
  if arena.slots.get(arena.slot_around(end)) is some(slot) {
    if slot.state is :live { stop.landed_in = slot.serial }
    if slot.state is :held | :released { stop.landed_in_freed = slot.serial }
  }

  @stops[end] = stop
}

// The slot of the block whose tail stopped at this address in a slot, or just after it, as appended
// text begins on its terminator. A tail isn't carried on inside a later block.
pub inline fn Tails.carried_on_at(self, slot: Slot, address: u32) -> u32? {
  if @stops.is_empty() { return none }
  stop = try @stop_near(address)
  if slot.has_live_byte(address) and stop.landed_in != slot.serial { return none }
  stop.index
}

// Whether a tail stopped there once this slot's block had been freed.
pub fn Tails.is_carried_on_in_freed(self, slot: Slot, address: u32) -> Bool {
  @stop_near(address)?.landed_in_freed == slot.serial
}

fn Tails.stop_near(self, address: u32) -> Stop? { @stops.get(address) else @stops.get(address + 1) }

// Forgets a block that's being released.
pub inline fn Tails.forget(edit self, index: u32) {
  if not @by_slot.is_empty() and @by_slot.swap_remove(index) is some(tail) {
    @forget_stop(index, tail.stop)
  }
}

// Another block's tail may have stopped at the same address since.
fn Tails.forget_stop(edit self, index: u32, end: u32) {
  if @stops.get(end)?.index == index { @stops.swap_remove(end) }
}
