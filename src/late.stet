// What's known of late writes, which begin in a freed block.
//
// They may change no byte, so they're noted as they're made, and kept until the heap looks at their
// block. All of a block's late writes are then logged as one piece of damage.

import ./arena { Arena, Slot, Stretch, reach }

// A released block is checked again after this many more frees from its site. So that a late
// write's delay hardly depends on when it's found, no more frees than this count after it.
pub const second_look = 16

// The late writes to one block since the heap last looked at it.
pub data LateWrites {
  // Where each row of them began in the block, and the address at which the furthest one ended.
  offsets: Set<u32> = Set(),
  end: u32 = 0,

  // The slots within reach whose blocks were live, and so may have jumped to it, as they were then.
  live_nearby: Map<u32, Slot> = Map(),
}

pub type LateLog {
  // By slot.
  unlogged: Map<u32, LateWrites> = Map(),

  // By slot, its age when a write that may have been late last began in it.
  waits: Map<u32, u32> = Map(),

  // By owner, the offsets in its blocks at which late writes have been logged.
  logged_offsets: Map<u32, Set<u32>> = Map(),
}

pub fn LateLog.new() -> LateLog { LateLog {} }

// Whether there's no late write to log.
pub spec fn LateLog.is_quiet(self) -> Bool { @unlogged.size == 0 }

// Notes a late write that ends at address `end`, in a row that began at this offset in the slot.
pub fn LateLog.add(edit self, arena: Arena, index: u32, offset: u32, end: u32) {
  edit late = @unlogged.get_or_insert(index, LateWrites {})
  late.offsets.add(offset)
  late.end = max(late.end, end)
  for nearby in reverse index.saturating_sub(reach)..index {
    if arena.slots[nearby].state is :live { late.live_nearby[nearby] = arena.slots[nearby] }
  }
}

// Notes a slot's age when a stray write begins in it. Even one that isn't known to be late may be
// taken for late once its damage is found.
pub fn LateLog.note_wait(edit self, index: u32, age: u32) { @waits[index] = age }

// How many frees a write to a slot is taken to have come after, if it's found at this age.
pub fn LateLog.wait(self, index: u32, age: Int) -> Int {
  age_then = @waits.get(index) else return age
  min(age, Int(age_then) + second_look)
}

pub inline fn LateLog.has_writes(self, index: u32) -> Bool {
  not @unlogged.is_empty() and @unlogged.has(index)
}

// Returns the late writes to a slot's block, for logging.
pub fn LateLog.take_writes(edit self, index: u32) -> LateWrites? {
  claim if (old self).is_quiet() { @is_quiet() and result is none }

  @unlogged.swap_remove(index)
}

// Takes the late writes to the released blocks in a stretch of damage that counts as one write. If
// it begins with some, returns those, which then stand for all of it. The rest were only run over.
pub fn LateLog.take_as_one(edit self, arena: Arena, stretch: Stretch) -> LateWrites? {
  var at_start: LateWrites? = none
  for index in stretch.first..=stretch.last {
    if arena.slots[index].state is not :released { continue }
    var late = @take_writes(index) else continue
    late.end = max(late.end, stretch.span.end)
    if index == stretch.first { at_start = late }
  }

  at_start
}

// The offsets to log a block's late writes at. The lowest comes first. Another is only named if
// it's new to the site, or there would be an entry for each mix of them.
pub fn LateLog.offsets_to_log(edit self, owner: u32, late: LateWrites) -> List<u32> {
  edit logged = @logged_offsets.get_or_insert_by(owner, () => Set())
  var offsets: List<u32> = [late.offsets.keys().min() else panic("a late write has an offset")]
  logged.add(offsets[0])
  for offset in late.offsets {
    if logged.add(offset) { offsets.push(offset) }
  }

  offsets
}
