// The known bytes that fill gaps and freed blocks.
//
// A pattern is one word, repeated. These functions take a whole slot, whose size is a multiple of
// 16, and work on it two words at a time.

pub type Pattern { word: u64 }

// Each slot has its own pattern, so bytes that were copied from another slot's gap still show.
//
// No byte of a pattern is ASCII, 0 or 0xff, which are what programs mostly write. Neighboring bytes
// differ in their low bits, so a run of one value can't match twice in a row.
pub fn Pattern.new(key: u64, slot: u32) -> Pattern {
  mixed = (key +% slot) *% 0x9e37_79b9_7f4a_7c15
  Pattern { word: ((mixed ^ (mixed >> 32)) & 0x7c7c_7c7c_7c7c_7c7c) | 0x8182_8182_8182_8182 }
}

// Writes the pattern over a whole slot.
pub inline fn Pattern.fill_all(self, edit slot: [u8]) {
  var at = slot.size
  while at >= 16 {
    at -= 16
    slot.store_le64(at, @word)
    slot.store_le64(at + 8, @word)
  }
}

// Writes the pattern over slot[from..].
pub fn Pattern.fill(self, edit slot: [u8], from: Size) {
  require from < slot.size
  claim slot[..from] == (old slot)[..from]

  first = from & ~7
  kept = low_bytes(from & 7)
  slot.store_le64(first, (slot.load_le64(first) & kept) | (@word & ~kept))
  for at in first + 8..slot.size by 8 { slot.store_le64(at, @word) }
}

// Whether slot[from..], which is at least 16 bytes, still holds the pattern.
pub inline fn Pattern.is_intact(self, slot: [u8], from: Size) -> Bool {
  require from + 16 <= slot.size

  // The first 16 bytes are read unaligned, against the pattern as it looks from there. The rest are
  // read from the end, and may overlap them. Most gaps then take no branch that depends on a size.
  shifted = @word.rotate_right(8 * (from & 7))
  var changes = (slot.load_le64(from) ^ shifted) | (slot.load_le64(from + 8) ^ shifted)
  var at = slot.size - 16
  loop {
    changes |= (slot.load_le64(at) ^ @word) | (slot.load_le64(at + 8) ^ @word)
    if changes != 0 or at <= from + 16 { return changes == 0 }
    at -= 16
  }
}

// Whether either of the two bytes before `end`, where a slot ends, has changed. One byte could
// match by chance, and so hide a write that ran on into the next slot.
pub fn Pattern.is_breached(self, memory: [u8], end: Size) -> Bool {
  (memory.load_le64(end - 8) ^ @word) >> 48 != 0
}

// The offsets of the first and the last byte that changed.
pub data Changes { first: Size, last: Size }

// Finds the bytes of slot[from..], which is at least 16 bytes, that no longer hold the pattern.
pub fn Pattern.changes(self, slot: [u8], from: Size) -> Changes? {
  if @is_intact(slot, from) { return none }

  expected = @word.le_bytes()
  var first = from, last = slot.size - 1
  while slot[first] == expected[first & 7] { first += 1 }
  while slot[last] == expected[last & 7] { last -= 1 }
  Changes { first, last }
}

fn low_bytes(count: Int) -> u64 {
  require 0 <= count < 8

  (u64(1) << (count * 8)) - 1
}
