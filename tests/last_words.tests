// Strings that are read four bytes at a time.

import mendheap { MendHeap, learn }
import ./helpers { filled, heap_with, learned, mended, outcomes, watch }

// Reads by words, until one has a zero.
fn scan(edit heap: MendHeap, start: Int) {
  var at = start
  while not heap.load32(at).le_bytes().has(0) { at += 4 }
}

// Ten of each size from 5 to 24, each with its terminator in its last byte.
fn scan_strings(edit heap: MendHeap) {
  blocks = List.filled_by(200, at => filled(edit heap, 5 + at / 10, 4 + at / 10))
  for block in blocks { scan(edit heap, block) }
}

test "strings that are read by words leave no evidence" {
  runs = watch([1, 2], "", scan_strings)
  expect runs.all(run => run.bad_read_count() == 0)
  expect learn(runs).table.remedies().is_empty() and learn(runs).unexplained == 0
}

fn scan_and_overrun(edit heap: MendHeap) {
  scan_strings(edit heap)
  for _ in 0..100 { heap.write(heap.allocate(16, 2), "x".repeat(23)) }
}

test "last words don't crowd a real remedy out of the budget" {
  table = learned(scan_and_overrun)
  expect table == "site 0x2 pad 7 space 700\n"

  var heap = heap_with(table, 1000, layout: 3)
  scan_and_overrun(edit heap)
  expect heap.report().left_out().is_empty()
}

test "a row that goes on after the last word is measured from the block's end" {
  expect "site 0x1 pad 6 space 6\n" == learned((edit heap) => {
    block = filled(edit heap, 14, 14)
    for at in 0..16 by 4 { _ = heap.load32(block + at) }
    expect heap.evidence().bad_read_count() == 0

    _ = heap.load32(block + 16)
    expect heap.evidence().bad_read_count() == 1
  })
}

test "bytes that follow a last word aren't a search" {
  expect "site 0x1 pad 4 space 4\n" == learned((edit heap) => {
    block = filled(edit heap, 14, 14)
    heap.write(block + 17, [0])
    for (offset, size) in [(12, 4), (16, 1), (17, 1)] { _ = heap.read(block + offset, size) }
  })
}

test "only one read of an aligned word that begins in the block is a last word" {
  (block_size, offset, size, count, table) = each(
    (14, 12, 4, 1, ""),
    (14, 11, 4, 1, "site 0x1 pad 1 space 1\n"),
    (14, 12, 3, 1, "site 0x1 pad 1 space 1\n"),
    (14, 8, 8, 1, "site 0x1 pad 2 space 2\n"),
    (14, 12, 1, 4, "site 0x1 pad 2 space 2\n"),
    (16, 16, 4, 1, "site 0x1 pad 4 space 4\n"),
    (0, 0, 4, 1, "site 0x1 pad 4 space 4\n"),
  )

  expect table == learned((edit heap) => {
    block = filled(edit heap, block_size, block_size)
    for at in 0..count { _ = heap.read(block + offset + at * size, size) }
  })
}

test "a row that ends with another block's last word is its own block's overrun" {
  var heap = MendHeap(1)
  blocks = List.filled_by(2, _ => filled(edit heap, 14, 14)).sorted()
  for at in blocks[0]..blocks[1] + 16 by 4 { _ = heap.load32(at) }
  expect heap.evidence().bad_read_count() == 1
}

test "a last word that's stored is an overrun" {
  table = learned((edit heap) => heap.store32(heap.allocate(14, 1) + 12, 0x7878_7878))
  expect table == "site 0x1 pad 2 space 2\n"
}

test "a held block's last word is only an early free" {
  table = "site 0x1 delay 2 space 30\n"
  runs = watch([1, 2], table, (edit heap) => {
    block = heap.allocate(14, 1)
    heap.free(block)
    _ = heap.load32(block + 12)
    expect outcomes(edit heap) == ["still in use, struck 1 time in 1 block"]
  }, budget: 1000)

  expect learn(runs).table.text() == table and learn(runs).unexplained == 0
}

test "terminated strings don't keep a pad in use" {
  var heap = mended("site 0x1 pad 3 space 600")
  scan_strings(edit heap)
  expect heap.report().in_use().is_empty()
}

test "a released block has no pad for its last word to strike" {
  var heap = mended("site 0x1 pad 2 space 2")
  block = heap.allocate(14, 1)
  heap.free(block)
  _ = heap.load32(block + 12)
  expect heap.report().in_use().is_empty() and heap.evidence().bad_read_count() == 1
}

test "a pad that ends a string in its last word is in use, though it isn't earned again" {
  var heap = mended("site 0x1 pad 1 space 2")
  for block in List.filled_by(2, _ => filled(edit heap, 14, 14)) { scan(edit heap, block) }
  expect outcomes(edit heap) == ["still in use, struck 2 times in 2 blocks"]
  expect heap.evidence().bad_read_count() == 0
}
