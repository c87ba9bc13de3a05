// Strings that lack their terminators.

import mendheap { Fault, MendHeap, learn }
import ./helpers { filled, learned, mended, outcomes, watch }

// Reads a byte at a time until it gets a zero. Returns how many came before that, or none if it
// faults.
fn search(edit heap: MendHeap, start: Int) -> Int? {
  var length = 0
  loop {
    byte = heap.read(start + length, 1) catch Fault(_) { return none }
    if byte[0] == 0 { return length }
    length += 1
  }
}

fn fill_and_search(edit heap: MendHeap, count: Size, size: Size, letters: Size) -> List<Int?> {
  List
    .filled_by(count, _ => filled(edit heap, size, letters))
    .map(block => search(edit heap, block))
}

test "searches that run to the end of the heap earn a pad of one byte" {
  table = learned((edit heap) => {
    expect fill_and_search(edit heap, 200, 16, 16).all(length => length is none)
  })

  expect table == "site 0x1 pad 1 space 200\n"

  var heap = mended(table)
  expect fill_and_search(edit heap, 200, 16, 16).all(length => length == 16)
}

test "a string that overruns its block earns a pad with room for its terminator" {
  table = learned((edit heap) => { _ = fill_and_search(edit heap, 1, 16, 23) })
  expect table == "site 0x1 pad 8 space 8\n"

  var heap = mended(table)
  expect fill_and_search(edit heap, 1, 16, 23)[0] == 23
  expect outcomes(edit heap) == ["still in use, struck 2 times in 1 block"]
}

type BlockSize = Int where 1 <= it <= 100
type Extra = Int where 0 <= it <= 100

// Overruns run over their neighbors' gaps, new blocks put zeros in them, and the heap repairs them.
test "each search is measured by its own block's text, whatever has happened to that" (
  size: BlockSize,
  extra: Extra,
  looks: Bool,
) {
  table = each("", "site 0x1 pad 10 space 0")
  runs = watch([1, 2], table, (edit heap) => {
    blocks = List.filled_by(20, _ => filled(edit heap, size, size + extra))
    if looks { _ = heap.report() }
    for block in blocks {
      _ = search(edit heap, block)
      _ = heap.allocate(4, 2)
    }
  })

  expect learn(runs).table.text() == "site 0x1 pad {extra + 1} space {20 * (extra + 1)}\n"
}

// The need of the one read in a block of 16.
fn need_of(work: fn(edit MendHeap, Int) fails Fault) -> Int {
  runs = watch([1, 2], "", (edit heap) => {
    block = filled(edit heap, 16, 16)
    work(edit heap, block)
  })

  expect runs[0].bad_read_count() == 1
  learn(runs).findings.last()?.need else 0
}

test "a terminator that the heap has repaired still ends a search" {
  expect 5 == need_of((edit heap, block) => {
    heap.write(block, concat(["x".repeat(20), [u8(0)], "left over"]))
    _ = heap.report()
    expect search(edit heap, block) is none
  })
}

test "a search would stop in a hole before a field that's past the block" {
  expect 1 == need_of((edit heap, block) => {
    heap.write(block + 20, "abcd")
    _ = search(edit heap, block)
  })
}

test "a search that begins past its block would stop at the first zero from there" {
  expect 9 == need_of((edit heap, block) => {
    heap.write(block + 20, "abcd")
    _ = search(edit heap, block + 20)
  })
}

test "text may be written in any order, or over its terminator" {
  expect 11 == need_of((edit heap, block) => {
    heap.write(block + 21, "later")
    heap.store32(block + 17, 0)
    for at in reverse 16..21 { heap.write(block + at, "x") }
    _ = search(edit heap, block)
  })
}

test "what's written after a search doesn't lengthen it" {
  expect 1 == need_of((edit heap, block) => {
    _ = search(edit heap, block)
    heap.write(block + 16, "appended")
  })
}

test "a word may be read inside the block, just before its text is searched" {
  expect 1 == need_of((edit heap, block) => {
    _ = heap.load32(block)
    _ = search(edit heap, block + 4)
  })
}

test "bytes that stop short of a zero, go past one, or come with a word aren't a search" {
  // The first zero is at 29.
  (bytes, has_word, need) = each((24, false, 8), (30, false, 1), (31, false, 15), (26, true, 14))
  expect need == need_of((edit heap, block) => {
    heap.write(block + 29, [0])
    for at in 0..bytes { _ = heap.read(block + at, 1) }
    if has_word { _ = heap.load32(block + bytes) }
  })
}

test "a block isn't taken to have the text of one that had its slot" {
  runs = watch([1, 2], "", (edit heap) => {
    for _ in 0..100 { heap.free(filled(edit heap, 16, 23)) }
    _ = search(edit heap, filled(edit heap, 16, 16))
  })

  expect learn(runs).table.text() == "site 0x1 pad 7 space 7\n"
}

type PieceSize = Int where 1 <= it <= 70

test "text that's appended past its block earns room for a terminator, wherever its pieces begin" (
  size: BlockSize,
  piece: PieceSize,
  has_terminators: Bool,
) {
  count = size / piece + each(1, 2, 20)
  runs = watch([1, 2], "", (edit heap) => {
    counter = heap.allocate(4, 2)
    text = List.filled_by(60, _ => filled(edit heap, size, size))[30]
    for at in 0..count {
      terminator = List.filled(Int(has_terminators and at < count - 1), u8(0))
      heap.write(text + at * piece, concat(["x".repeat(piece), terminator]))
      heap.store32(counter, u32(at))
    }

    _ = search(edit heap, text)
  })

  // The reads' findings come last.
  expect learn(runs).findings.last_items(2).all(finding => finding.need == count * piece - size + 1)
}

test "text isn't carried on by a later block that starts where it stopped" {
  table = learned((edit heap) => { _ = fill_and_search(edit heap, 200, 16, 32) })
  expect table == "site 0x1 pad 17 space 3400\n"
}
