// Follows the program's reads, which leave no damage to find.
//
// A row of reads counts as one read, and where it begins decides whose bug it is. An allocation or
// a free ends the row, so its slot has the same block, or none, from its first read to its last.

import ./arena { Arena, Slot, Span, gap_size }
import ./blame { Kind }
import ./evidence { Damage, DamageLog, Suspect }

// Reads that each began where the one before ended. The default is no row at all.
pub type ReadRow {
  // The slot in which it began.
  pub readonly index: u32 = 0,
  pub readonly start: u32 = 0,
  pub readonly end: u32 = 0,

  // How far it can go without being a bad read.
  limit: u32 = 0,
}

pub fn ReadRow.ended() -> ReadRow { ReadRow {} }

// A row that begins at an address in the heap, and has yet to read anything.
pub inline fn ReadRow.new(arena: Arena, address: u32) -> ReadRow {
  index = arena.slot_around(address)
  slot = arena.slots[index]
  limit = if slot.has_live_byte(address) { slot.block_end() } else { address }
  ReadRow { index, start: address, end: address, limit }
}

pub inline fn ReadRow.extend(edit self, end: u32) { @end = end }

pub fn ReadRow.is_bad(self) -> Bool { @end > @limit }

pub fn ReadRow.is_early_free(self, slot: Slot) -> Bool {
  slot.state is :held | :freed and @start < slot.block_end()
}

// The part of the row that's past its block's end, if it's an overrun.
pub fn ReadRow.overrun(self, slot: Slot) -> Span? {
  is_near = slot.has_block() and @start < slot.block_end() + slot.padding + gap_size
  if not is_near or @end <= slot.block_end() { return none }
  Span { start: max(@start, slot.block_end()), end: @end }
}

// Whether its block has a remedy of this kind, and the row needed it. A delay keeps a block's
// padding too, so it serves a row that begins there.
pub fn ReadRow.strikes(self, slot: Slot, kind: Kind) -> Bool {
  match kind {
    :pad => slot.is_padded() and @overrun(slot) is not none
    :delay => slot.state is :held and @start < slot.block_end() + slot.padding
  }
}

// The bad rows that have ended.
pub type ReadLog { log: DamageLog = DamageLog() }

pub fn ReadLog.new() -> ReadLog { ReadLog {} }

// Logs each of a bad row's bugs. One that has none is stray.
pub fn ReadLog.add(edit self, bugs: [Suspect]) {
  if bugs.is_empty() { @log.add(false, []) }
  for bug in bugs { @log.add(true, [bug]) }
}

pub fn ReadLog.reads(self) -> List<Damage> { @log.damage() }
