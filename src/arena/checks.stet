// Checks and repairs the pattern that fills all of a slot but its block.

part of arena

fn Arena.pattern(self, index: u32) -> Pattern { Pattern(@key, index) }

// Where the pattern starts within the slot.
fn Slot.pattern_offset(self) -> u32 {
  if @has_block() { @size + max(@padding, @spill.kept) } else { 0 }
}

// Whether every pattern is whole, and no padding is newly written.
pub spec fn Arena.is_clean(self) -> Bool {
  every index, slot in @slots {
    slot.is_clean(@memory[slot.address..slot.end], @pattern(u32(index)))
  }
}

spec fn Slot.is_clean(self, bytes: [u8], pattern: Pattern) -> Bool {
  pattern.fills(bytes, @pattern_offset()) and @spill.unchecked.is_empty()
}

// Whether all that has changed is patterns, and what the slots know of the writes to them.
pub spec fn Arena.is_repair_of(self, before: Arena) -> Bool {
  @keeps_all(before)
    and @pools == before.pools
    and @slots.size == before.slots.size
    and every index, slot in @slots {
      identical(slot, Slot { ..before.slots[index], spill: slot.spill })
    }
}

// The address from which a write to a slot is damage. That's past any block and its kept spill.
pub fn Arena.watched_from(self, index: u32) -> u32 {
  slot = @slots[index]
  if slot.has_block() { slot.block_end() + slot.spill.kept } else { slot.address }
}

pub inline fn Arena.is_intact(self, index: u32) -> Bool {
  claim if @is_clean() { result }

  @slots[index].spill.unchecked.is_empty()
    and @pattern(index).is_intact(@bytes(index), @slots[index].pattern_offset())
}

// Whether damage reaches the end of a slot, and so may go on into the next.
fn Arena.is_breached(self, index: u32) -> Bool {
  @pattern(index).is_breached(@memory, @slots[index].end)
}

// The same as `is_breached(index - 1)`, but it doesn't have to fetch that slot's bookkeeping.
pub inline fn Arena.is_entered(self, index: u32) -> Bool {
  claim if @is_clean() { not result }

  index > 0 and @pattern(index - 1).is_breached(@memory, @slots[index].address)
}

const cache_line = 64

// Fetches what checking a slot reads first. `is_entered` loads the 8 bytes before the slot, and a
// small block's gap is in their cache line or the next.
inline fn prefetch_slot_start(memory: [u8], address: u32) {
  word_before = Int(address) - 8
  memory.prefetch(word_before)
  memory.prefetch(word_before + cache_line)
}

// Finds the part of a slot's padding and pattern that has been overwritten.
fn Arena.damage(self, index: u32) -> Span? {
  claim if @is_clean() { result is none }

  slot = @slots[index]
  in_pattern = @pattern_damage(index)
  in_padding = slot.spill.unchecked
  if in_padding.is_empty() { return in_pattern }
  Span {
    start: slot.block_end() + in_padding.start,
    end: in_pattern?.end else (slot.block_end() + in_padding.end),
  }
}

fn Arena.pattern_damage(self, index: u32) -> Span? {
  claim if @is_clean() { result is none }
  claim if result is some(span) {
    span.end <= @slots[index].end and @memory[span.end - 1] != @pattern(index).byte_at(span.end - 1)
  }

  slot = @slots[index]
  changes = try @pattern(index).changes(@bytes(index), slot.pattern_offset())
  Span { start: u32(slot.address + changes.first), end: u32(slot.address + changes.last + 1) }
}

// How many slots back from some damage to look for a block whose overrun may have jumped its gap.
pub const reach = 4

// One unbroken stretch of damage, which starts in slot `first` and was last seen in slot `last`.
// It's at the edge if it starts at the first byte that was being watched.
pub data Stretch { first: u32, last: u32, span: Span, is_at_edge: Bool }

// Follows any damage that starts in this slot into the slots after it, and repairs it.
pub fn Arena.repair_stretch(edit self, first: u32) -> Stretch? {
  claim @is_repair_of(old self)
  claim if (old self).is_clean() { @is_clean() and result is none }

  span = try @damage(first)
  var stretch = Stretch { first, last: first, span, is_at_edge: span.start == @watched_from(first) }
  loop {
    runs_on = @is_breached(stretch.last) and stretch.last < @slots.size - 1
    @repair(stretch.last)
    if not runs_on { break }

    // A write that vanishes into a block is taken to reach that block's end, since too much
    // padding is safer than too little.
    next = stretch.last + 1
    resumes_at = @watched_from(next)
    if @slots[next].has_block() { stretch.span.end = resumes_at }
    more = @damage(next) else break
    if more.start > resumes_at + 1 { break }
    stretch.span.end = more.end
    stretch.last = next
  }

  stretch
}

// Makes a slot's pattern whole again. A padded block keeps what was written past its end, since
// the program may read it back, and so its pattern gets shorter.
fn Arena.repair(edit self, index: u32) {
  claim @is_repair_of(old self)

  slot = @slots[index]
  if slot.has_block() and slot.is_padded() {
    @pattern(index).fill_all(edit @memory[slot.end - gap_size..slot.end])
    if @damage(index) is some(damage) {
      @slots[index].spill = Spill { kept: damage.end - slot.address - slot.size }
    }
  } else {
    @pattern(index).fill(edit @bytes(index), slot.pattern_offset())
  }
}

// Writes the pattern over all of a slot.
inline fn Arena.wipe(edit self, index: u32) { @pattern(index).fill_all(edit @bytes(index)) }
