// Follows the program's writes, since damage alone can't tell one long overrun from several that
// touch.
//
// A row of writes counts as one write. If it begins inside a live block and runs past its end, it's
// an overrun of that block, and its length is known. Damage is in doubt if any other write had a
// part in it, or one that may have been carrying an overrun on.
//
// Rows that are evenly spaced make a loop. Once a loop writes outside the live blocks, the rest of
// it is one row, and an overrun of the block in which it began.
//
// A write is late if it begins in a freed block, and isn't carrying another block's overrun on. If
// it stays in that block it's known as well as an overrun is, and puts no damage in doubt.

import ./arena { Arena, Span, Stretch }
import ./evidence { DamageLog, Suspect }
import ./late { LateLog }
import ./stops { CarryOn, Stops }
import ./tails { Tails }

// Writes that each began where the one before ended, with nothing allocated in between.
type Row {
  kind: RowKind = :ended,
  end: u32 = 0,

  // Where it began, or where its loop's last step did.
  start: u32 = 0,
  stride: Stride? = none,

  // The slot in which it began.
  origin: u32 = 0,
  carries_on: CarryOn = CarryOn {},

  // The offset in its block at which its first late write began.
  late_offset: u32? = none,
}

// The number is the slot of the block in which the row began.
type RowKind = inside(u32) | overrun(u32) | stray | ended

// Each of a loop's rows begins `step` bytes after the one before, and the first was in slot
// `array`.
type Stride { array: u32, step: u32 }

// The loop that a write at this address, in slot `index`, would be the next step of. It takes two
// rows in one live block to begin one, and a step that would keep a third in that block's slot.
inline fn Row.stride_to(self, arena: Arena, index: u32, address: u32) -> Stride? {
  if @stride is none and index != @origin { return none }
  if @kind is :stray | :ended or address <= @end { return none }

  step = address - @start
  if @stride is some(stride) and stride.step == step {
    array = arena.slots[stride.array]
    return if array.state is :live or address >= array.block_end() { some(stride) } else { none }
  }

  if @kind != :inside(index) { return none }
  slot = arena.slots[index]
  if not slot.has_live_byte(address) or step >= slot.end - address { return none }
  Stride { array: index, step }
}

// Makes it an overrun of the block in this slot, or of its loop's array if it has one.
fn Row.overrun(edit self, index: u32) {
  @origin = @stride?.array else index
  @kind = :overrun(@origin)
}

pub type WriteLog {
  row: Row = Row {},
  pub readonly tails: Tails = Tails(),
  stops: Stops = Stops(),

  // The same as a stop's suspect, for a row that hasn't stopped yet.
  row_if_carried_on: Suspect? = none,

  // The rest are by slot. This is where its longest overrun ends, until that has been logged.
  overrun_ends: Map<u32, u32> = Map(),
  in_doubt: Set<u32> = Set(),
}

pub fn WriteLog.new() -> WriteLog { WriteLog {} }

// Whether there's no overrun to log, and none to carry on.
pub spec fn WriteLog.is_quiet(self) -> Bool {
  @overrun_ends.size == 0 and @stops.has_no_overrun() and @row.kind is not :overrun(_)
}

// Notes a write that has just been made. If it may be carrying on an overrun that has already been
// measured, that one is logged again, as damage that's in doubt.
pub inline fn WriteLog.add(
  edit self,
  arena: Arena,
  written: Span,
  edit log: DamageLog,
  edit late: LateLog,
) {
  require written.start < written.end
  claim (old log.found).is_prefix_of(log.found)
  claim if (old self).is_quiet()
      and (old late).is_quiet()
      and arena.is_in_live_block(written.start, written.end - written.start) {
    @is_quiet() and log.found == old log.found and late.is_quiet()
  }

  if @row.kind is :ended or @row.end != written.start { @begin_row(arena, written.start, edit log) }
  @row.end = written.end

  if @row.kind is :inside(index) {
    // The block may have been freed since the row began.
    slot = arena.slots[index]
    if not (slot.has_live_byte(written.start) or written.start == slot.block_end()) {
      @row.kind = :stray
    } else if written.end > slot.block_end() {
      @row.overrun(index)
    }
  }

  if @row.kind is not :inside(_) or @row.carries_on.is_any() { @follow(arena, written, edit late) }
}

// Notes a write that has faulted, if it was part of a loop. Loops can step off the end of the heap,
// where a row would have extended it.
pub fn WriteLog.add_fault(edit self, arena: Arena, attempted: Span) {
  stride = @row.stride else return
  if @row.stride_to(arena, arena.slot_around(attempted.start), attempted.start) == stride {
    @row.start = attempted.start
  } else if @row.kind is not :overrun(_) or @row.end != attempted.start {
    return
  }

  @row.end = attempted.end
  @row.overrun(stride.array)
  @extend_overrun(arena, stride.array, attempted)
}

// This is kept apart from `add`, so that a correct write stays quick.
fn WriteLog.follow(edit self, arena: Arena, written: Span, edit late: LateLog) {
  if @row.kind is :overrun(index) { @extend_overrun(arena, index, written) }

  slot = arena.slots[@row.origin]
  is_late = @row.carries_on.overrun_in != :freed_block
    and (slot.has_held_byte(written.start)
      or (@row.kind is :stray and slot.has_freed_byte(written.start)))
  if is_late {
    offset = @row.late_offset else (written.start - slot.address)
    @row.late_offset = offset
    late.add(arena, @row.origin, offset, written.end)
  }

  is_known = is_late and slot.has_freed_byte(written.end - 1)
  if (@row.kind is :stray and not is_known) or @row.carries_on.overrun_in == :live_block {
    @doubt(arena, written)
  }

  if @row.kind is not :inside(_) { @tails.add(arena, @row.origin, written) }
  if @row.carries_on.tail_of is some(index) { @tails.add(arena, index, written) }
}

// Whether the last write was wholly inside a live block.
pub fn WriteLog.is_inside_block(self) -> Bool { @row.kind is :inside(_) }

// The slot in which the last row began, if it's neither inside a live block nor one's overrun.
pub fn WriteLog.stray_origin(self) -> u32? {
  if @row.kind is :stray { some(@row.origin) } else { none }
}

fn WriteLog.extend_overrun(edit self, arena: Arena, index: u32, written: Span) {
  @row_if_carried_on = none

  // Writing the same part of a block's padding again isn't a new overrun.
  if written.end > arena.watched_from(index) {
    edit end = @overrun_ends.get_or_insert(index, 0)
    end = max(end, written.end)
  }
}

fn WriteLog.begin_row(edit self, arena: Arena, address: u32, edit log: DamageLog) {
  index = arena.slot_around(address)
  @row.stride = @row.stride_to(arena, index, address)
  @row.start = address
  if @row.stride is not none and @row.kind is :overrun(_) { return }

  @end_row(arena)
  is_inside = arena.slots[index].has_live_byte(address)
  @row.origin = index
  @row.late_offset = none
  @row.carries_on = @stops.carry_on(arena.slots[index], address, edit log)
  @row.kind = if is_inside { :inside(index) } else { :stray }
  if @row.stride is not none and not is_inside { @row.overrun(index) }
}

// This has to come before a block is allocated, since an overrun isn't carried on in a later block.
pub inline fn WriteLog.end_row(edit self, arena: Arena) {
  claim if (old self).is_quiet() { @is_quiet() }

  if @row.kind is :overrun(_) | :stray or @row.carries_on.tail_of is not none { @note_stop(arena) }
  @row.kind = :ended
}

fn WriteLog.note_stop(edit self, arena: Arena) {
  if @row.kind is :overrun(_) {
    @stops.add_overrun(arena, @row.end, @row_if_carried_on.take())
  }

  if @row.kind is not :inside(_) { @stop_tail(arena, @row.origin) }
  if @row.carries_on.tail_of.take() is some(index) { @stop_tail(arena, index) }
}

fn WriteLog.stop_tail(edit self, arena: Arena, index: u32) {
  if @tails.has(index) { @stops.move_tail(arena, index, @row.end) }
}

// Puts in doubt the damage that a write did, and any that runs into the block where it began.
fn WriteLog.doubt(edit self, arena: Arena, written: Span) {
  var index = arena.slot_around(written.start)
  if written.start < arena.watched_from(index) and arena.is_entered(index) {
    @in_doubt.add(index - 1)
  }

  while arena.slots.get(index) is some(slot) and slot.address < written.end {
    if arena.watched_from(index) < written.end { @in_doubt.add(index) }
    index += 1
  }
}

pub inline fn WriteLog.has_overrun(self, index: u32) -> Bool {
  not @overrun_ends.is_empty() and @overrun_ends.has(index)
}

// Returns where the longest overrun from a slot ends, for logging.
pub fn WriteLog.take_overrun(edit self, index: u32) -> u32? {
  claim if (old self).is_quiet() { @is_quiet() and result is none }

  @overrun_ends.swap_remove(index)
}

// Returns whether any of the damage that has just been repaired was in doubt.
pub fn WriteLog.take_doubt(edit self, stretch: Stretch) -> Bool {
  var is_in_doubt = false
  for index in stretch.first..=stretch.last {
    if @in_doubt.swap_remove(index) { is_in_doubt = true }
  }

  is_in_doubt
}

// Keeps a suspect to log if the overrun that ends here turns out to be carried on.
pub fn WriteLog.keep_for_later(edit self, end: u32, take suspect: Suspect) {
  if @row.kind is :overrun(_) and @row.end == end {
    @row_if_carried_on = suspect
  } else {
    @stops.keep_for_later(end, suspect)
  }
}

// An overrun isn't carried on in a block once that has been freed.
pub inline fn WriteLog.note_free(edit self, index: u32) {
  claim if (old self).is_quiet() { @is_quiet() }

  @stops.forget_overruns(index)
}

// A block's tail lasts as long as its padding would.
pub inline fn WriteLog.note_release(edit self, index: u32) {
  claim if (old self).is_quiet() { @is_quiet() }

  @tails.forget(index)
  @stops.forget_tail(index)
}
