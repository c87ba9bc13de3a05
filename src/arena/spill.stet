// What the program writes past a padded block's end.
//
// Padding has no pattern to check, so writes to it are noted as they're made.

part of arena

// Its offsets are from the block's end.
pub data Spill {
  // How far the block is known to have been overrun, short of the slot's last gap. Those bytes are
  // the program's now, so writing them again isn't damage.
  kept: u32 = 0,

  // The padding beyond that which has been written since the slot was last checked.
  unchecked: Span = empty_span,
}

// Notes any padding that the program has just written over.
pub fn Arena.note_padding_writes(edit self, written: Span) {
  claim @is_repair_of(old self) and @memory == old @memory
  claim if (old self).is_clean()
      and (old self).is_in_live_block(written.start, written.end - written.start) {
    @is_clean()
  }

  var index = @slot_around(written.start)
  while index < @slots.size and @slots[index].address < written.end {
    @slots[index].note_padding_write(written)
    index += 1
  }
}

fn Slot.note_padding_write(edit self, written: Span) {
  if not @has_block() { return }
  start = max(Int(written.start) - @block_end(), @spill.kept)
  end = min(Int(written.end) - @block_end(), @padding)
  if start >= end { return }

  edit unchecked = @spill.unchecked
  if unchecked.is_empty() or start < unchecked.start { unchecked.start = u32(start) }
  unchecked.end = max(unchecked.end, u32(end))
}
