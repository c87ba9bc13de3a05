// What the program writes past a padded block's end.
//
// Padding has no pattern to check, so writes to it are noted as they're made.

part of arena

// Notes any padding that the program has just written over.
pub fn Arena.note_padding_writes(edit self, written: Span) {
  claim @is_repair_of(old self) and @memory == old @memory
  claim if (old self).is_clean()
      and (old self).is_in_live_block(written.start, written.end - written.start) {
    @is_clean()
  }

  var index = @slot_around(written.start)
  while index < @slots.size and @slots[index].address < written.end {
    @slots[index].note_padding_write(written)
    index += 1
  }
}

fn Slot.note_padding_write(edit self, written: Span) {
  if not @has_block() { return }
  start = max(Int(written.start) - @block_end(), 0)
  end = min(Int(written.end) - @block_end(), @padding)
  if start >= end or end <= @spill { return }

  new_start = u32(max(start, @spill))
  if @new_spill_end == 0 or new_start < @new_spill_start { @new_spill_start = new_start }
  @new_spill_end = max(@new_spill_end, u32(end))
}
