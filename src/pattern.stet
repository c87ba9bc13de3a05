// The known bytes that fill gaps and freed blocks.
//
// A pattern is one word, repeated. These functions take a whole slot, whose size is a multiple of
// 16, and work on it two words at a time.

pub type Pattern { word: u64 }

// Each slot has its own pattern, so bytes that were copied from another slot's gap still show.
//
// No byte of a pattern is ASCII, 0 or 0xff, which are what programs mostly write. Neighboring bytes
// differ in their low bits, so a run of one value can't match twice in a row.
pub fn Pattern.new(key: u64, slot: u32) -> Pattern {
  mixed = (key +% slot) *% 0x9e37_79b9_7f4a_7c15
  Pattern { word: ((mixed ^ (mixed >> 32)) & 0x7c7c_7c7c_7c7c_7c7c) | 0x8182_8182_8182_8182 }
}

// Whether each byte of slot[from..] is the pattern's.
pub spec fn Pattern.fills(self, slot: [u8], from: Int) -> Bool {
  every at in max(from, 0)..slot.size { slot[at] == @byte_at(at) }
}

pub spec fn Pattern.byte_at(self, at: Int) -> u8 { byte_of(@word, at.floor_mod(8)) }

// Writes the pattern over a whole slot.
pub inline fn Pattern.fill_all(self, edit slot: [u8]) {
  claim if slot.size % 16 == 0 { @fills(slot, 0) }

  var at = slot.size
  while at >= 16 {
    invariant if slot.size % 16 == 0 { at % 16 == 0 and @fills(slot, at) }

    at -= 16
    slot.store_le64(at, @word)
    slot.store_le64(at + 8, @word)
  }
}

// Writes the pattern over slot[from..].
pub fn Pattern.fill(self, edit slot: [u8], from: Size) {
  require from < slot.size
  claim slot[..from] == (old slot)[..from]

  first = from & ~7
  kept = low_bytes(from & 7)
  slot.store_le64(first, (slot.load_le64(first) & kept) | (@word & ~kept))
  for at in first + 8..slot.size by 8 { slot.store_le64(at, @word) }
}

// Whether slot[from..], which is at least 16 bytes, still holds the pattern.
pub inline fn Pattern.is_intact(self, slot: [u8], from: Size) -> Bool {
  require from + 16 <= slot.size
  claim if slot.size % 16 == 0 { result == @fills(slot, from) }

  // The first 16 bytes are read unaligned, against the pattern as it looks from there. The rest are
  // read from the end, and may overlap them. Most gaps then take no branch that depends on a size.
  shifted = @word.rotate_right(8 * (from & 7))
  var changes = (slot.load_le64(from) ^ shifted) | (slot.load_le64(from + 8) ^ shifted)
  var at = slot.size - 16
  proof word_is_pattern(self, slot, from, shifted)
  proof word_is_pattern(self, slot, from + 8, shifted)
  loop {
    invariant from <= at <= slot.size - 16 and at % 16 == slot.size % 16
    invariant if slot.size % 16 == 0 {
      (changes == 0) == (@fills(slot[..from + 16], from) and @fills(slot, at + 16))
    }

    proof if slot.size % 16 == 0 {
      word_is_pattern(self, slot, at, @word)
      word_is_pattern(self, slot, at + 8, @word)
    }

    changes |= (slot.load_le64(at) ^ @word) | (slot.load_le64(at + 8) ^ @word)
    if changes != 0 or at <= from + 16 { return changes == 0 }
    at -= 16
  }
}

// Whether either of the two bytes before `end`, where a slot ends, has changed. One byte could
// match by chance, and so hide a write that ran on into the next slot.
pub fn Pattern.is_breached(self, memory: [u8], end: Size) -> Bool {
  claim result == (memory[end - 2] != @byte_at(6) or memory[end - 1] != @byte_at(7))

  (memory.load_le64(end - 8) ^ @word) >> 48 != 0
}

// The offsets of the first and the last byte that changed.
pub data Changes { first: Size, last: Size }

// Finds the bytes of slot[from..], which is at least 16 bytes, that no longer hold the pattern.
pub fn Pattern.changes(self, slot: [u8], from: Size) -> Changes? {
  claim if slot.size % 16 == 0 { (result is none) == @fills(slot, from) }

  // The last of them has changed, and no byte outside them has.
  claim if result is some(found) {
    found.last < slot.size and slot[found.last] != @byte_at(found.last)
  }

  claim if result is some(found) {
    every at in from..slot.size { found.first <= at <= found.last or slot[at] == @byte_at(at) }
  }

  if @is_intact(slot, from) { return none }

  expected = @word.le_bytes()
  var first = from, last = slot.size - 1
  while slot[first] == expected[first & 7] { first += 1 }
  while slot[last] == expected[last & 7] { last -= 1 }
  Changes { first, last }
}

fn low_bytes(count: Int) -> u64 {
  require 0 <= count < 8

  (u64(1) << (count * 8)) - 1
}

// A word that's read at any offset shows whether its eight bytes are the pattern's.
proof fn word_is_pattern(pattern: Pattern, slot: [u8], at: Int, shifted: u64) {
  require 0 <= at <= slot.size - 8, shifted == pattern.word.rotate_right(8 * (at % 8))
  claim ((slot.load_le64(at) ^ shifted) == 0)
    == every k in at..at + 8 { slot[k] == pattern.byte_at(k) }

  spec loaded = slot.load_le64(at)
  loaded_word_has_bytes(slot, at)
  prove every k in 0..8 { byte_of(shifted, k) == byte_of(pattern.word, (at + k) % 8) } by bits
  prove if every k in 0..8 { byte_of(loaded, k) == byte_of(shifted, k) } {
    loaded == shifted
  } by bits

  prove ((loaded ^ shifted) == 0) == (loaded == shifted) by bits
  prove every k in at..at + 8 {
    slot[k] == byte_of(loaded, k - at) and pattern.byte_at(k) == byte_of(shifted, k - at)
  }

  prove every k in 0..8 {
    slot[at + k] == byte_of(loaded, k) and pattern.byte_at(at + k) == byte_of(shifted, k)
  }
}
