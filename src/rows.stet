// Groups the program's writes into rows, and says what kind of write each row is.
//
// A row of writes counts as one write. If it begins inside a live block and runs past its end, it's
// an overrun of that block, and its length is known.
//
// Rows that are evenly spaced make a loop. Once a loop writes outside the live blocks, the rest of
// it is one row, and an overrun of the block in which it began.

import ./arena { Arena, Slot, Span }
import ./stops { CarryOn }

// Writes that each began where the one before ended, with nothing allocated in between. The default
// is no row at all.
pub type WriteRow {
  pub readonly kind: RowKind = :ended,
  pub readonly end: u32 = 0,

  // Where it began, or where its loop's last step did.
  start: u32 = 0,
  stride: Stride? = none,

  // The slot in which it began, or its loop's array once that's overrun.
  pub readonly origin: u32 = 0,
  pub readonly carries_on: CarryOn? = none,

  // The offset in its block at which its first late write began.
  first_late_offset: u32? = none,
}

// The number is the slot of the block in which the row began.
pub type RowKind = inside(u32) | overrun(u32) | stray | ended

// Each of a loop's rows begins `step` bytes after the one before, and the first was in slot
// `array`.
pub type Stride { array: u32, step: u32 }

pub fn WriteRow.ended() -> WriteRow { WriteRow {} }

// Becomes a row that begins at this address in slot `index`, for `extend` to add its first write
// to. It's edited in place, since copying a new one in is measurably slower.
pub inline fn WriteRow.begin(
  edit self,
  arena: Arena,
  index: u32,
  address: u32,
  stride: Stride?,
  carries_on: CarryOn?,
) {
  @start = address
  @origin = index
  @stride = stride
  @carries_on = carries_on
  @first_late_offset = none

  if arena.slots[index].has_live_byte(address) {
    @kind = :inside(index)
  } else if stride is none {
    @kind = :stray
  } else {
    @overrun(index)
  }
}

pub inline fn WriteRow.finish(edit self) {
  @kind = :ended
  @carries_on = none
}

// Adds a write from where the row had got to.
pub inline fn WriteRow.extend(edit self, arena: Arena, written: Span) {
  @end = written.end
  :inside(index) = @kind else return

  // The block may have been freed since the row began.
  slot = arena.slots[index]
  if not (slot.has_live_byte(written.start) or written.start == slot.block_end()) {
    @kind = :stray
  } else if written.end > slot.block_end() {
    @overrun(index)
  }
}

// Makes it an overrun of the block in this slot, or of its loop's array if it has one.
fn WriteRow.overrun(edit self, index: u32) {
  @origin = @stride?.array else index
  @kind = :overrun(@origin)
}

// The loop that a write at this address, in slot `index`, would be the next step of. It takes two
// rows in one live block to begin one, and a step that would keep a third in that block's slot.
pub inline fn WriteRow.stride_to(self, arena: Arena, index: u32, address: u32) -> Stride? {
  if @stride is none and index != @origin { return none }
  if @kind is :stray | :ended or address <= @end { return none }

  step = address - @start
  if @stride is some(stride) and stride.step == step {
    array = arena.slots[stride.array]
    return if array.state is :live or address >= array.block_end() { some(stride) } else { none }
  }

  if @kind != :inside(index) { return none }
  slot = arena.slots[index]
  if not slot.has_live_byte(address) or step >= slot.end - address { return none }
  Stride { array: index, step }
}

// Goes on to its loop's next step, which begins at this address.
pub fn WriteRow.step_to(edit self, address: u32) { @start = address }

// Adds a write that has faulted, if it's part of this row's loop, and returns whether it was. Loops
// can step off the end of the heap, where a row would have extended it.
pub fn WriteRow.add_fault(edit self, arena: Arena, attempted: Span) -> Bool {
  stride = @stride else return false
  if @stride_to(arena, arena.slot_around(attempted.start), attempted.start) == stride {
    @step_to(attempted.start)
  } else if @kind is not :overrun(_) or @end != attempted.start {
    return false
  }

  @end = attempted.end
  @overrun(stride.array)
  true
}

// Whether its last write began in a freed block, and wasn't carrying another block's overrun on.
// `origin` is the row's slot.
pub fn WriteRow.is_late(self, origin: Slot, written: Span) -> Bool {
  @carries_on?.overrun_in != :freed_block
    and (origin.has_held_byte(written.start)
      or (@kind is :stray and origin.has_freed_byte(written.start)))
}

// The offset that a late write counts as being at, which is that of its row's first.
pub fn WriteRow.late_offset(edit self, origin: Slot, written: Span) -> u32 {
  offset = @first_late_offset else (written.start - origin.address)
  @first_late_offset = offset
  offset
}

// Whether its last write leaves it unknown how its damage came about. A late write that stays in
// its block is known as well as an overrun is.
pub fn WriteRow.casts_doubt(self, origin: Slot, written: Span) -> Bool {
  if @carries_on?.overrun_in == :live_block { return true }
  @kind is :stray and not (@is_late(origin, written) and origin.has_freed_byte(written.end - 1))
}
