// Loops that set one field of each record, and run past their array.

import mendheap { Fault, MendHeap, learn }
import ./helpers { every_pair, heap_with, layouts_from, learned, outcomes, watch }

fn set_fields(edit heap: MendHeap, last: Int) {
  array = heap.allocate(800, 1)
  for _ in 0..50 { _ = heap.allocate(24, 2) }
  for at in 0..=last by 8 { heap.store32(array + at, 7) }
}

test "a loop that runs far past its array pads that, and not the blocks that it ran over" {
  expect learned((edit heap) => set_fields(edit heap, 8792)) == "site 0x1 pad 7996 space 7996\n"
}

test "any layouts agree on a loop's pad" {
  for layouts in every_pair() + [layouts_from(1, 10)] {
    runs = watch(layouts, "", (edit heap) => set_fields(edit heap, 2392))
    expect learn(runs).table.text() == "site 0x1 pad 1596 space 1596\n"
  }
}

test "a loop's pad reaches its last store, though that faults" {
  runs = [u64(1), 2].map(layout => {
    var heap = MendHeap(layout, capacity: 65_536), faults = 0
    array = heap.allocate(792, 1)
    for at in 4..=39_988 by 24 {
      heap.store32(array + at, 7) catch Fault(_) { faults += 1 }
    }

    expect faults > 0
    heap.evidence()
  })

  expect learn(runs).table.text() == "site 0x1 pad 39200 space 39200\n"
}

test "setting two fields of each block, in the order of their addresses, does no damage" (
  layout: u64,
) {
  var heap = MendHeap(layout)
  for block in List.filled_by(200, _ => heap.allocate(16, 1)).sorted() {
    heap.store32(block, 7)
    heap.store32(block + 8, 7)
  }

  expect heap.evidence().damage_count() == 0
}

type Skip = Int where 1 <= it <= 100
type Words = Int where 1 <= it <= 3
type Records = Int where 3 <= it <= 30
type Extra = Int where 1 <= it <= 200

// An array has room for `records`, and the loop sets a field of `words` words in `extra` more.
data Loop { skip: Skip, words: Words, is_field_last: Bool, records: Records, extra: Extra }

fn Loop.stride(self) -> Int { @skip + 4 * @words }

fn Loop.field(self, record: Int) -> Int {
  record * @stride() + if @is_field_last { @skip } else { 0 }
}

// Runs the loop among live, held and freed blocks, ignoring any fault. Returns the array.
fn Loop.run(self, edit heap: MendHeap) -> Int {
  array = heap.allocate(@records * @stride(), 1)
  for n in 0..30 {
    block = heap.allocate(22, u64(2 + n % 3))
    if n % 2 == 1 { heap.free(block) }
  }

  for record in 0..@records + @extra {
    for word in 0..@words {
      heap.store32(array + @field(record) + 4 * word, 7) catch Fault(_) {}
    }
  }

  array
}

test "a loop's pad reaches the end of its last store, and nothing that it ran over is blamed" (
  first: u64,
  each_record: Loop,
) {
  table = each("", "site 0x2 delay 99 space 0\nsite 0x3 pad 9 space 0")
  runs = watch(layouts_from(first, each(2, 5)), table, (edit heap) => {
    _ = each_record.run(edit heap)
    expect heap.report().in_use().is_empty()
  })

  pad = each_record.field(each_record.extra - 1) + 4 * each_record.words
  learned_table = learn(runs).table.text()
  expect learned_table == "site 0x1 pad {pad} space {pad}\n" and learn(runs).unexplained == 0

  var heap = heap_with(learned_table, pad, first)
  array = each_record.run(edit heap)
  expect outcomes(edit heap) == ["still in use, struck 1 time in 1 block"]
  expect heap.load32(array + each_record.records * each_record.stride() + pad - 4) == 7
}

test "a loop that jumps into a live block is its array's overrun once it's outside them all" {
  (last, table) = each((128, ""), (192, ""), (256, "site 0x1 pad 148 space 2960\n"))
  expect table == learned((edit heap) => {
    blocks = List.filled_by(20, _ => heap.allocate(112, 1))
    array = blocks.first_where(block => blocks.has(block + 128) and not blocks.has(block + 256))
      else panic("some blocks are adjacent")

    for at in 0..=last by 32 { heap.store32(array + at, 7) }
  })
}

type BlockSize = Int where 4 <= it <= 130

test "even strides through live blocks leave no evidence" (layout: u64, size: BlockSize) {
  stride = each(8, 16, 32, 48, 64)
  var heap = MendHeap(layout)
  for block in List.filled_by(60, _ => heap.allocate(size, 1)).sorted() {
    for at in 0..=size - 4 by stride { heap.store32(block + at, 7) }
  }

  expect heap.evidence().damage_count() == 0
}

test "two stores in a block don't make a loop of a late write that's as far again" {
  var heap = heap_with("site 0x1 delay 9 space 0", 999)
  blocks = List.filled_by(20, _ => heap.allocate(48, 1))
  live = blocks.first_where(block => blocks.has(block + 64)) else panic("some blocks are adjacent")
  heap.free(live + 64)
  for at in [0, 32, 64] { heap.store32(live + at, 0) }
  expect heap.report().usages[0].strikes == 1
}
