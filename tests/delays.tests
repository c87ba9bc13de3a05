// Later runs, with delayed frees.

import mendheap { learn }
import ./helpers { heap_with, layouts_from, watch }
import ./programs { Bug, Slip, gather, run_program }

test "a block is kept as it was for just as many frees as its delay says" (layout: u64) {
  var heap = heap_with("site 0x7 delay 3 space 999", 999, layout)
  block = heap.allocate(5, 7)
  heap.write(block, "molar")
  heap.free(block)
  for _ in 0..20 { heap.free(heap.allocate(5, 8)) }
  for _ in 0..3 {
    expect heap.peek(block, 5) == "molar".bytes
    heap.free(heap.allocate(5, 7))
  }

  expect heap.peek(block, 5) != "molar".bytes
  expect heap.report().peak_space == 3 * (5 + 16) and heap.report().in_use().is_empty()
}

test "a write to any byte of a held block, or a second free, is a strike" {
  var heap = heap_with("site 0x7 delay 3 space 999", 999)
  block = heap.allocate(21, 7)
  heap.free(block)
  offset = each(0..=21)
  if offset < 21 { heap.write(block + offset, [0x80]) } else { heap.free(block) }
  expect heap.report().usages[0].strikes == 1

  // It isn't counted again when the block is released.
  for _ in 0..5 { heap.free(heap.allocate(21, 7)) }
  expect heap.report().usages[0].strikes == 1
}

test "an overrun into a held block isn't a strike" (layout: u64) {
  var heap = heap_with("site 0x7 delay 99 space 9999", 9999, layout)
  blocks = List.filled_by(20, _ => heap.allocate(20, 7)).sorted()
  for block in blocks[1..] { heap.free(block) }
  heap.write(blocks[0], "x".repeat(blocks[10] + 3 - blocks[0]))
  expect heap.report().in_use().is_empty() and heap.evidence().damage_count() == 1
}

test "a learned delay makes an early free harmless, and is learned again no longer" (
  first: u64,
  work: u8,
) {
  bugs = [Bug { slip: each<Slip>(:stale_write(10), :second_free(3)), every_nth: 3 }]
  table = learn(gather(layouts_from(first, 2), work, bugs)).table
  [remedy] = copy table.remedies() else panic("there should be one remedy")

  runs = watch(layouts_from(first +% 2, 2), table.text(), (edit heap) => {
    expect run_program(edit heap, work, bugs) == 0
    expect heap.report().in_use() == [remedy] and heap.report().left_out().is_empty()
  }, budget: remedy.space)

  [again] = copy learn(runs).table.remedies() else panic("there should be one remedy")
  expect again.target() == remedy.target() and again.amount <= remedy.amount
}

test "a delay that's too short grows" {
  bugs = [Bug { slip: :stale_write(30), every_nth: 3 }]
  runs = watch([1, 2], "site 0xbad delay 25 space 0", (edit heap) => {
    _ = run_program(edit heap, 1, bugs)
  }, budget: 1 << 20)

  expect learn(runs).table.remedies()[0].amount > 30
}

test "a block that the budget can't hold is freed at once, and listed" {
  var heap = heap_with("site 0x7 delay 9 space 0", 100)
  (small, large) = (heap.allocate(5, 7), heap.allocate(70, 7))
  for block in [small, large] {
    heap.write(block, "molar")
    heap.free(block)
  }

  expect heap.read(small, 5) == "molar".bytes and heap.read(large, 5) != "molar".bytes
  expect heap.report().left_out().size == 1 and heap.report().peak_space == 5 + 16
}
