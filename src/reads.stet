// Follows the program's reads, which leave no damage to find.
//
// A row of reads counts as one read, and where it begins decides whose bug it is. An allocation or
// a free ends the row, so its slot has the same block, or none, from its first read to its last.

import ./arena { Arena, Slot, gap_size }
import ./blame { Kind, Target }
import ./compare { target_of }
import ./evidence { Amount, Cause, Damage, DamageLog, Suspect }
import ./tails { Tails }

// String routines read this many bytes at a time, from addresses that are multiples of it. So a
// block's last word may reach past its end, which is no bug.
const word_size = 4

// A search reads past its block a byte at a time, and stops at the first zero there or faults.
type Search = going | stopped | faulted | ruled_out

// Reads that each began where the one before ended. The default is no row at all.
pub type ReadRow {
  // The slot in which it began.
  pub readonly index: u32 = 0,
  pub readonly start: u32 = 0,
  pub readonly end: u32 = 0,

  // How far it can go without being a bad read.
  limit: u32 = 0,
  search: Search = :going,

  // How far past its block's end the search would have found a zero, with ample padding.
  ample_zero: u32? = none,

  // Where its block's last word ended, if it read that.
  last_word_end: u32? = none,

  // Whether that word found no terminator in a padded block, so that the pad may have ended it.
  is_served_by_pad: Bool = false,
}

pub fn ReadRow.ended() -> ReadRow { ReadRow {} }

// A row that begins at an address in the heap, and has yet to read anything.
pub inline fn ReadRow.new(arena: Arena, address: u32) -> ReadRow {
  index = arena.slot_around(address)
  slot = arena.slots[index]
  limit = if slot.has_live_byte(address) { slot.block_end() } else { address }
  ReadRow { index, start: address, end: address, limit }
}

// Adds a read from where the row had got to.
pub inline fn ReadRow.extend(edit self, arena: Arena, tails: Tails, end: u32) {
  if end > @limit and @search is not :ruled_out { @follow_past_end(arena, tails, end) }
  @end = end
}

// This is done as each byte is read, since the program may write over them before the row ends.
fn ReadRow.follow_past_end(edit self, arena: Arena, tails: Tails, end: u32) {
  block_end = arena.slots[@index].block_end()
  if end <= block_end { return }
  if end - @end == word_size and @end % word_size == 0 and @end < block_end {
    @note_last_word(arena, end)
  }

  if end - @end > 1 or @search is :stopped { @search = :ruled_out }
  if @search is not :going { return }

  var offset = @end - block_end
  if @end >= arena.memory.size {
    @search = :faulted
  } else if arena.memory[@end] == 0 {
    @search = :stopped
  }

  if @ample_zero is not none { return }

  // A new block's zeros can stop it short of what the program wrote.
  while @search is not :going and not tails.has_zero(@index, offset) { offset += 1 }
  if tails.has_zero(@index, offset) { @ample_zero = offset }
}

fn ReadRow.note_last_word(edit self, arena: Arena, end: u32) {
  slot = arena.slots[@index]
  @last_word_end = end
  if slot.state is :live { @limit = end }
  @is_served_by_pad = slot.is_padded() and not arena.memory[@end..slot.block_end()].has(0)
}

pub fn ReadRow.is_bad(self) -> Bool { @end > @limit }

pub fn ReadRow.may_strike(self) -> Bool { @is_bad() or @is_served_by_pad }

// Whether there's no row, or its slot exists and starts no later than it does.
pub spec fn ReadRow.is_in(self, arena: Arena) -> Bool {
  (@end == 0 and not @is_served_by_pad)
    or (arena.slots.get(@index) is some(slot) and slot.address <= @start)
}

// Whether there's no row, or it's within the block that's in its slot or was there last, or has
// just read that block's last word.
pub spec fn ReadRow.is_good(self, arena: Arena) -> Bool {
  @end == 0
    or (arena.slots.get(@index) is some(slot)
      and slot.address <= @end <= @limit
      and if @limit == slot.address + slot.size {
        @search is :going
      } else {
        slot.address + slot.size < @end < slot.address + slot.size + word_size
      })
}

pub fn ReadRow.is_early_free(self, slot: Slot) -> Bool {
  slot.state is :held | :released and @start < slot.block_end()
}

// How far past its block's end a row starts, and ends.
pub data Overrun { offset: u32, length: Amount }

// A search only goes as far as it would have with ample padding.
pub fn ReadRow.overrun(self, slot: Slot) -> Overrun? {
  is_near = slot.has_block() and @start < slot.block_end() + slot.padding + gap_size
  if not is_near or @end <= slot.block_end() or @last_word_end == @end { return none }
  length = if @search is :stopped | :faulted and @ample_zero is some(offset) {
    Int(offset) + 1
  } else {
    Int(@end) - slot.block_end()
  }

  Overrun { offset: max(@start, slot.block_end()) - slot.block_end(), length }
}

// Whether its block has a remedy of this kind, and the row needed it. A delay keeps a block's
// padding too, so it serves a row that begins there.
pub fn ReadRow.strikes(self, slot: Slot, kind: Kind) -> Bool {
  if not slot.has_block() { return false }
  match kind {
    :pad => slot.is_padded() and (@overrun(slot) is not none or @is_served_by_pad)
    :delay => slot.state is :held and @start < slot.block_end() + slot.padding
  }
}

// How many different offsets are kept for one site and kind of bug. A large block that's read at
// random would otherwise take an entry for each of its bytes.
const sampled_offsets = 64

// Stands for all the rest. No block or overrun is this long.
const other_offset = u32.max_value()

// The bad rows that have ended.
pub type ReadLog { log: DamageLog = DamageLog(), kept: Map<Target, Set<Cause>> = Map() }

pub fn ReadLog.new() -> ReadLog { ReadLog {} }

pub spec fn ReadLog.is_empty(self) -> Bool { @log.found.size == 0 }

// Logs each of a bad row's bugs. One that has none is stray.
pub fn ReadLog.add(edit self, bugs: [Suspect]) {
  if bugs.is_empty() { @log.add([], is_direct: false) }
  for bug in bugs {
    @log.add([Suspect { ..bug, cause: @sample(bug.cause) }], is_direct: true)
  }
}

// Returns the cause as it's to be logged, with its own offset if there's room for that.
fn ReadLog.sample(edit self, cause: Cause) -> Cause {
  target = target_of(cause)
  edit kept = @kept.get_or_insert(target, Set())
  if kept.size < sampled_offsets { kept.add(cause) }
  if kept.has(cause) { return cause }
  Cause {
    ..cause,
    sign: if target.kind is :pad { :overrun(other_offset) } else { :stale_read(other_offset) },
  }
}

pub fn ReadLog.reads(self) -> List<Damage> { @log.damage() }
