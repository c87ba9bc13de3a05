// Follows the program's writes, since damage alone can't tell one long overrun from several that
// touch.
//
// rows.stet says what kind of write each one is, and stops.stet whether it carries another on. This
// keeps what they add up to: each block's longest overrun, and which damage is in doubt. That's
// damage in which a stray write had a part, or one that may have been carrying an overrun on.

import ./arena { Arena, Span, Stretch }
import ./evidence { DamageLog, Suspect }
import ./late { LateLog }
import ./rows { WriteRow }
import ./stops { Stops }
import ./tails { Tails }

pub type WriteLog {
  row: WriteRow = WriteRow.ended(),
  pub readonly tails: Tails = Tails(),
  stops: Stops = Stops(),

  // The same as a stop's suspect, for a row that hasn't stopped yet.
  row_if_carried_on: Suspect? = none,

  // The rest are by slot. This is where its longest overrun ends, until that has been logged.
  overrun_ends: Map<u32, u32> = Map(),
  in_doubt: Set<u32> = Set(),
}

pub fn WriteLog.new() -> WriteLog { WriteLog {} }

// Whether there's no overrun to log, and none to carry on.
pub spec fn WriteLog.is_quiet(self) -> Bool {
  @overrun_ends.size == 0 and @stops.has_no_overrun() and @row.kind is not :overrun(_)
}

// Adds a write that has just been made to its row. If it may be carrying on an overrun that has
// already been measured, that one is logged again, as damage that's in doubt.
pub inline fn WriteLog.add(edit self, arena: Arena, written: Span, edit log: DamageLog) {
  require written.start < written.end
  claim (old log.found).is_prefix_of(log.found)
  claim if (old self).is_quiet()
      and arena.is_in_live_block(written.start, written.end - written.start) {
    @is_quiet() and log.found == old log.found
  }

  if @row.kind is :ended or @row.end != written.start { @begin_row(arena, written.start, edit log) }
  @row.extend(arena, written)
}

// Whether the last write was wholly inside a live block, and carried nothing on. Any other has to
// be followed.
pub inline fn WriteLog.is_plain(self) -> Bool {
  @row.kind is :inside(_) and @row.carries_on is none
}

// Notes a write that has faulted, which only counts as part of a loop.
pub fn WriteLog.add_fault(edit self, arena: Arena, attempted: Span) {
  if @row.add_fault(arena, attempted) { @extend_overrun(arena, @row.origin, attempted) }
}

fn WriteLog.begin_row(edit self, arena: Arena, address: u32, edit log: DamageLog) {
  index = arena.slot_around(address)
  stride = @row.stride_to(arena, index, address)
  if stride is not none and @row.kind is :overrun(_) {
    @row.step_to(address)
    return
  }

  @end_row(arena)
  carries_on = @stops.carry_on(arena.slots[index], address, edit log)
  @row.begin(arena, index, address, stride, carries_on)
}

// Notes all that the last write may mean.
pub inline fn WriteLog.follow(edit self, arena: Arena, written: Span, edit late: LateLog) {
  proved require written.start < written.end
  claim if (old self).is_quiet()
      and (old late).is_quiet()
      and arena.is_in_live_block(written.start, written.end - written.start) {
    @is_quiet() and late.is_quiet()
  }

  if @row.kind is :overrun(index) { @extend_overrun(arena, index, written) }

  origin = arena.slots[@row.origin]
  if @row.is_late(origin, written) {
    late.add(arena, @row.origin, @row.late_offset(origin, written), written.end)
  }

  if @row.casts_doubt(origin, written) { @doubt(arena, written) }
  if @row.kind is not :inside(_) { @tails.add(arena, @row.origin, written) }
  if @row.carries_on?.tail_of is some(index) { @tails.add(arena, index, written) }
}

// Whether the last write was wholly inside a live block.
pub fn WriteLog.is_inside_block(self) -> Bool { @row.kind is :inside(_) }

// The slot in which the last row began, if it's neither inside a live block nor one's overrun.
pub fn WriteLog.stray_origin(self) -> u32? {
  if @row.kind is :stray { some(@row.origin) } else { none }
}

fn WriteLog.extend_overrun(edit self, arena: Arena, index: u32, written: Span) {
  @row_if_carried_on = none

  // Writing the same part of a block's padding again isn't a new overrun.
  if written.end > arena.watched_from(index) {
    edit end = @overrun_ends.get_or_insert(index, 0)
    end = max(end, written.end)
  }
}

// This has to come before a block is allocated, since an overrun isn't carried on in a later block.
pub inline fn WriteLog.end_row(edit self, arena: Arena) {
  claim if (old self).is_quiet() { @is_quiet() }

  if @row.kind is :overrun(_) | :stray or @row.carries_on is not none { @note_stop(arena) }
  @row.finish()
}

fn WriteLog.note_stop(edit self, arena: Arena) {
  if @row.kind is :overrun(_) {
    @stops.add_overrun(arena, @row.end, @row_if_carried_on.take())
  }

  if @row.kind is not :inside(_) { @stop_tail(arena, @row.origin) }
  if @row.carries_on?.tail_of is some(index) { @stop_tail(arena, index) }
}

fn WriteLog.stop_tail(edit self, arena: Arena, index: u32) {
  earlier = @tails.move_end(index, @row.end) else return
  @stops.move_tail(arena, index, earlier, @row.end)
}

// Puts in doubt the damage that a write did, and any that runs into the block where it began.
fn WriteLog.doubt(edit self, arena: Arena, written: Span) {
  var index = arena.slot_around(written.start)
  if written.start < arena.watched_from(index) and arena.is_entered(index) {
    @in_doubt.add(index - 1)
  }

  while arena.slots.get(index) is some(slot) and slot.address < written.end {
    if arena.watched_from(index) < written.end { @in_doubt.add(index) }
    index += 1
  }
}

pub inline fn WriteLog.has_overrun(self, index: u32) -> Bool {
  not @overrun_ends.is_empty() and @overrun_ends.has(index)
}

// Returns where the longest overrun from a slot ends, for logging.
pub fn WriteLog.take_overrun(edit self, index: u32) -> u32? {
  claim if (old self).is_quiet() { @is_quiet() and result is none }

  @overrun_ends.swap_remove(index)
}

// Returns whether any of the damage that has just been repaired was in doubt.
pub fn WriteLog.take_doubt(edit self, stretch: Stretch) -> Bool {
  var is_in_doubt = false
  for index in stretch.first..=stretch.last {
    if @in_doubt.swap_remove(index) { is_in_doubt = true }
  }

  is_in_doubt
}

// Keeps a suspect to log if the overrun that ends here turns out to be carried on.
pub fn WriteLog.keep_for_later(edit self, end: u32, take suspect: Suspect) {
  if @row.kind is :overrun(_) and @row.end == end {
    @row_if_carried_on = suspect
  } else {
    @stops.keep_for_later(end, suspect)
  }
}

// An overrun isn't carried on in a block once that has been freed.
pub inline fn WriteLog.note_free(edit self, index: u32) {
  claim if (old self).is_quiet() { @is_quiet() }

  @stops.forget_overruns(index)
}

// A block's tail lasts as long as its padding would.
pub inline fn WriteLog.note_release(edit self, index: u32) {
  claim if (old self).is_quiet() { @is_quiet() }

  if @tails.forget(index) is some(end) { @stops.forget_tail(index, end) }
}
