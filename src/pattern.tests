type Offset = Int where 0 <= it < 48

// A gap is never shorter than 16 bytes.
type GapStart = Int where 0 <= it <= 32

fn filled(pattern: Pattern) -> List<u8> {
  var slot = List.filled(48, u8(0))
  pattern.fill_all(edit slot)
  slot
}

test "a pattern has no text, zeros or 0xff, and no byte twice in a row" (key: u64, index: u32) {
  slot = filled(Pattern(key, index))
  expect slot.all(byte => 0x80 < byte < 0xff)
  for at in 1..slot.size { expect slot[at] != slot[at - 1] }
}

test "filling leaves the bytes before it alone" (key: u64, from: Offset) {
  pattern = Pattern(key, 0)
  var slot = List.filled(48, u8(7))
  pattern.fill(edit slot, from)
  expect slot[..from].all(byte => byte == 7)
  expect slot[from..] == filled(pattern)[from..]
}

test "changes are found as a byte-by-byte search finds them" (
  key: u64,
  from: GapStart,
  writes: List<(Offset, u8)>,
) {
  pattern = Pattern(key, 0)
  original = filled(pattern)
  var slot = copy original
  for (at, byte) in writes { slot[at] = byte }

  var changed = List<Size>()
  for at in from..slot.size {
    if slot[at] != original[at] { changed.push(at) }
  }

  expect pattern.is_intact(slot, from) == changed.is_empty()
  expect pattern.changes(slot, from)?.first == changed.min()
  expect pattern.changes(slot, from)?.last == changed.max()
  expect pattern.is_breached(slot, 48) == (slot[46..] != original[46..])
}
