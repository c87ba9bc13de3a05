// Later runs, with padding.

import mendheap { MendHeap, OutOfMemory, Table, learn }
import ./helpers { heap_with, layouts_from, watch }
import ./programs { Bug, gather, guilty_site, run_program }

type Length = Int where 1 <= it <= 400

test "a learned pad makes an overrun harmless, within its expected space" (
  first: u64,
  work: u8,
  length: Length,
) {
  bugs = [Bug { slip: :overrun(0, length), every_nth: 10 }]
  table = learn(gather(layouts_from(first, 2), work, bugs)).table
  var heap = MendHeap.with_remedies(first +% 2, table, table.remedies()[0].space)
  expect run_program(edit heap, work, bugs) == 0

  report = heap.report()
  expect report.in_use() == table.remedies() and report.left_out().is_empty()
  expect report.peak_space == report.budget
}

test "padded runs measure an overrun exactly, so learning from them tightens the pad" {
  // These begin past their blocks, so those that touch count as one.
  bugs = [Bug { slip: :overrun(1, 39), every_nth: 1 }]
  table = learn(gather([1, 2], 1, bugs)).table
  expect table.remedies()[0].amount > 40

  runs = watch([3, 4], table.text(), (edit heap) => {
    _ = run_program(edit heap, 1, bugs)
  }, budget: 1 << 20)

  expect learn(runs).table.remedies().map(each => (each.site, each.amount)) == [(guilty_site, 40)]
}

test "a site that isn't in the table is laid out as if there were no table" (layout: u64) {
  var plain = MendHeap(layout), padded = heap_with("site 0x7 pad 500 space 500", 500, layout)
  for _ in 0..50 { expect padded.allocate(24, 8) == plain.allocate(24, 8) }
  expect padded.report().peak_space == 0 and padded.report().usages[0].applied == 0
}

test "a pad whose bug has gone is no longer in use" {
  var heap = heap_with("site 0xbad pad 8 space 800", 800)
  _ = run_program(edit heap, 1, [])
  expect heap.report().in_use().is_empty() and heap.report().usages[0].applied > 0
}

test "a remedy that doesn't fit the budget is left out, and a later one that does is applied" {
  var heap = heap_with("site 0x7 pad 100 space 100\nsite 0x8 pad 99 space 99", 99)
  _ = heap.allocate(24, 7)
  _ = heap.allocate(24, 8)
  report = heap.report()
  expect report.left_out().map(remedy => remedy.site) == [7] and report.peak_space == 99
}

test "blocks beyond the budget go unpadded and are listed, until a free makes room" {
  var heap = heap_with("site 0x7 pad 100 space 100", 250)
  blocks = List.filled_by(3, _ => heap.allocate(24, 7))
  heap.free(blocks[2])
  _ = heap.allocate(24, 7)
  heap.free(blocks[0])
  _ = heap.allocate(24, 7)

  report = heap.report()
  expect report.usages[0].applied == 3 and report.usages[0].skipped == 2
  expect report.left_out().size == 1 and report.peak_space == 200
}

test "a block that's refused takes none of the budget" {
  var heap = heap_with("site 0x7 pad 100 space 100", 100)
  expect heap.allocate(1 << 56, 7) fails OutOfMemory { .. }
  expect heap.report().peak_space == 0
}

test "a pad doesn't give way when the heap is at its capacity" {
  var heap = MendHeap.with_remedies(1, Table.parse("site 0x7 pad 9000 space 9000"), 9000, 8192)
  expect heap.allocate(16, 7) fails OutOfMemory { .. }
  expect heap.allocate(16, 8) succeeds
  expect heap.report().left_out().is_empty()
}

test "padding starts as zeros, but is struck by a write of zeros, and keeps any byte" (
  layout: u64,
) {
  var heap = heap_with("site 0x1 pad 8 space 8", 1_000_000, layout)
  block = heap.allocate(16, 1)
  expect heap.peek(block, 24) == List.filled(24, u8(0))
  expect heap.report().text().ends_with(": never struck in 1 block")

  heap.store32(block + 16, 0)
  expect heap.report().text().ends_with(": still in use, struck 1 time in 1 block")

  for value in 0..256 {
    heap.write(block + 17, [u8(value)])
    expect heap.read(block + 16, 8) == [0, u8(value), 0, 0, 0, 0, 0, 0]
  }
}

test "padding starts as zeros in a slot that's reused, and the gap after it is the pattern" (
  layout: u64,
) {
  var heap = heap_with("site 0x7 pad 7 space 7", 7, layout)
  for _ in 0..100 {
    block = heap.allocate(16, 7)
    expect heap.peek(block + 16, 7) == List.filled(7, u8(0))
      and not heap.peek(block + 23, 16).has(0)
    heap.write(block, "x".repeat(23))
    heap.free(block)
  }
}

test "zeros that are written to a held block's padding strike its delay" (layout: u64) {
  var heap = heap_with("site 0x7 pad 8 space 8\nsite 0x7 delay 1 space 40", 48, layout)
  block = heap.allocate(16, 7)
  if each(true, false) { heap.store32(block + 20, 1) }
  heap.free(block)
  heap.store32(block + 16, 0)
  expect heap.report().usages.map(usage => usage.strikes) == [1, 1]
}

const long_name = "Maria Featherstonehaugh"

test "looking at the heap leaves what a program wrote in its padding" (layout: u64) {
  var heap = heap_with("site 0x7 pad 7 space 7", 7, layout)
  chart = heap.allocate(16, 7)
  heap.write(chart, long_name)
  if each(true, false) { _ = heap.report() } else { _ = heap.evidence() }
  expect heap.read(chart, long_name.size) == long_name.bytes
}

test "a delayed free leaves what a program wrote in its padding" (layout: u64) {
  var heap = heap_with("site 0x7 pad 7 space 7\nsite 0x7 delay 1 space 39", 46, layout)
  chart = heap.allocate(16, 7)
  heap.write(chart, long_name)
  heap.free(chart)
  expect heap.read(chart, long_name.size) == long_name.bytes
}

test "a write to a held block's padding strikes both of its remedies" (layout: u64) {
  var heap = heap_with("site 0x7 pad 7 space 7\nsite 0x7 delay 1 space 39", 46, layout)
  chart = heap.allocate(16, 7)
  if each(true, false) { heap.write(chart, long_name) }
  heap.free(chart)
  heap.store32(chart + 16, 1)
  expect heap.report().in_use().size == 2
}

// Each overrun is longer or shorter than the last, and the heap may look at it before the next.
test "a pad keeps every overrun, and measures the longest, whenever the heap looks" (
  first: u64,
  length: Length,
  later: List<(Bool, Length)>,
) {
  runs = watch(layouts_from(first, 2), "site 0x7 pad 400 space 400", (edit heap) => {
    chart = heap.allocate(16, 7)
    var longest = 16 + length
    heap.write(chart, "x".repeat(longest))
    for (looks, next) in later {
      if looks { expect heap.report().in_use().size == 1 }
      expect heap.read(chart, longest) == "x".repeat(longest).bytes
      heap.write(chart, "x".repeat(16 + next))
      longest = max(longest, 16 + next)
    }

    heap.free(chart)
  }, budget: 400)

  diagnosis = learn(runs)
  need = max(length, later.map(step => step.1).max() else 0)
  expect diagnosis.table.text() == "site 0x7 pad {need} space {need}\n"
  expect diagnosis.unexplained == 0
}

test "a pad that's too short keeps what fits, and grows" (first: u64, length: Length) {
  runs = watch(layouts_from(first, 2), "site 0x7 pad 7 space 7", (edit heap) => {
    chart = heap.allocate(16, 7)
    heap.write(chart, "x".repeat(23 + length))
    expect heap.report().usages[0].strikes == 1
    expect heap.peek(chart, 23) == "x".repeat(23).bytes
    heap.free(chart)
    expect heap.report().usages[0].strikes == 1
  }, budget: 7)

  expect learn(runs).table.remedies().map(remedy => remedy.amount) == [7 + length]
}
