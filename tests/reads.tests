// What bad reads earn.

import mendheap { Fault, MendHeap, learn }
import random
import ./helpers { filled, heap_with, learned, mended, outcomes, watch, watch_one }

// Returns how many fees were right.
fn bill(edit heap: MendHeap) -> Int {
  var right = 0
  for fee in u32(80)..110 {
    appointment = heap.allocate(12, 1)
    heap.store32(appointment + 4, fee)
    _ = heap.load32(appointment)
    heap.free(appointment)
    right += Int(heap.load32(appointment + 4) == fee)
  }

  right
}

test "a fee that's read after its block is freed earns a delay" {
  table = learned((edit heap) => { expect bill(edit heap) == 0 })
  expect table == "site 0x1 delay 2 space 56\n"

  var heap = mended(table)
  expect bill(edit heap) == 30
  expect outcomes(edit heap) == ["still in use, struck 30 times in 30 blocks"]
}

test "runs with the delay learn it again, alone or beside a run without it" {
  table = "site 0x1 delay 2 space 56\n"
  runs = watch([3], table, (edit heap) => { _ = bill(edit heap) })
    + watch([4], each(table, ""), (edit heap) => { _ = bill(edit heap) })

  expect learn(runs).table.text() == table
}

test "reads in one layout blame nobody" {
  diagnosis = learn(watch([1, 1], "", (edit heap) => { _ = bill(edit heap) }))
  expect diagnosis.table.remedies().is_empty() and diagnosis.unexplained == 60
}

fn read_five_frees_late(edit heap: MendHeap) {
  blocks = List.filled_by(100, _ => heap.allocate(32, 1))
  for at, block in blocks {
    heap.free(block)
    if at >= 5 { _ = heap.load32(blocks[at - 5]) }
  }
}

test "a read's delay is for the frees since its block's" {
  table = learned(read_five_frees_late)
  expect table == "site 0x1 delay 12 space 576\n"

  var heap = mended(table)
  read_five_frees_late(edit heap)
  expect outcomes(edit heap) == ["still in use, struck 95 times in 100 blocks"]
}

// Returns the copies.
fn copy_too_much(edit heap: MendHeap) -> List<Int> {
  List.filled_by(200, _ => filled(edit heap, 16, 16)).map(from => {
    to = heap.allocate(56, 2)
    for at in 0..56 by 4 { heap.store32(to + at, heap.load32(from + at)) }
    to
  })
}

test "words that are read in a row earn a pad, though each is stored before the next" {
  table = learned((edit heap) => { _ = copy_too_much(edit heap) })
  expect table == "site 0x1 pad 40 space 8000\n"

  var heap = mended(table)
  for to in copy_too_much(edit heap) {
    expect heap.peek(to, 56) == concat(["x".repeat(16), List.filled(40, u8(0))])
  }

  expect outcomes(edit heap) == ["still in use, struck 200 times in 200 blocks"]
}

test "a read that runs off the end of the heap faults, and earns a pad" {
  table = learned((edit heap) => {
    expect heap.read(heap.allocate(16, 1), 100_000) fails Fault { .. }
  })

  expect table == "site 0x1 pad 99984 space 99984\n"

  var heap = mended(table)
  expect heap.read(heap.allocate(16, 1), 100_000) == List.filled(100_000, u8(0))
}

test "a read only counts if it begins in the heap and ends within the capacity" {
  var heap = MendHeap(1, capacity: 1 << 16)
  block = heap.allocate(16, 1)
  for (address, size) in [
    (block, (1 << 16) - block + 1),
    (block, 1 << 56),
    (0, 4),
    (-8, 4000),
    (1 << 15, 4),
    (Int.max_value(), 4),
    (Int.min_value(), 4),
  ] {
    expect heap.read(address, size) fails Fault { .. }
  }

  expect heap.evidence().bad_read_count() == 0
  expect heap.read(block, (1 << 16) - block) fails Fault { .. }
  expect heap.evidence().bad_read_count() == 1 and heap.evidence().damage_count() == 0
}

test "reads of any address and size, up to the largest heap's end, get bytes or fault" {
  last = 0xffff_ffff
  var heap = mended(each("", both_remedies))
  block = filled(edit heap, 14, 20)
  if each(false, true) { heap.free(block) }
  for address in [
    Int.min_value(),
    -4,
    0,
    256,
    block,
    block + 12,
    block + 16,
    last,
    Int.max_value(),
  ] {
    for size in [0, 1, 4, last - block - 16, last - block - 12, last - block, last, 1 << 56] {
      got: List<u8>? = heap.read(address, size) catch Fault(_) { none }
      seen: List<u8>? = (copy heap.peek(address, size)) catch Fault(_) { none }
      expect got == seen
    }
  }

  expect heap.evidence().bad_read_count() > 0
}

test "stray reads are unexplained, and don't hold up what a write earns" {
  diagnosis = learn(watch([1, 2], "", (edit heap) => {
    block = filled(edit heap, 16, 23)
    for _ in 0..100 { _ = heap.read(block + 40, 1) }
  }))

  expect diagnosis.table.text() == "site 0x1 pad 7 space 7\n" and diagnosis.unexplained == 200
}

test "a block's gap is the 16 bytes after its padding" {
  (table, gap_end) = each(("", 17 + 16), ("site 0x1 pad 5 space 5", 17 + 5 + 16))
  for offset in [gap_end - 1, gap_end] {
    runs = watch([1, 2], table, (edit heap) => { _ = heap.load32(heap.allocate(17, 1) + offset) })
    pad = learn(runs).table.remedies().first()?.amount else 0
    expect pad == if offset < gap_end { offset + 4 - 17 } else { 0 }
  }
}

type Between =
  | write
  | empty_read
  | peek
  | fault
  | look
  | allocation
  | free
  | second_free
  | other_read

test "only an allocation, a free or another read ends a row of reads" {
  between = each(Between.all)
  var heap = MendHeap(1)
  (block, other, freed) = (heap.allocate(16, 1), heap.allocate(16, 2), heap.allocate(16, 2))
  heap.free(freed)
  _ = heap.read(block, 20)
  match between {
    :write => heap.store32(other, 1)
    :empty_read => _ = heap.read(freed, 0)
    :peek => _ = heap.peek(freed, 4)
    :fault => expect heap.load32(0) fails Fault { .. }
    :look => expect heap.report().in_use().is_empty() and heap.evidence().bad_read_count() == 1
    :allocation => _ = heap.allocate(16, 2)
    :free => heap.free(other)
    :second_free => heap.free(freed)
    :other_read => _ = heap.load32(other)
  }

  _ = heap.load32(block + 20)
  is_ended = between is :allocation | :free | :second_free | :other_read
  expect heap.evidence().bad_read_count() == 1 + Int(is_ended)
}

test "a read of a freed block whose slot has been reused is judged by the new block" {
  (size, table) = each((32, ""), (24, "site 0x1 pad 8 space 8\n"))
  expect table == learned((edit heap) => {
    stale = heap.allocate(32, 1)
    heap.free(stale)
    loop {
      block = heap.allocate(size, 1)
      if block == stale { break }
      heap.free(block)
    }

    _ = heap.read(stale, 32)
  })
}

const both_remedies = "site 0x1 pad 8 space 8\nsite 0x1 delay 2 space 80\n"

test "a read strikes each remedy that it needed, once for its block" {
  (is_freed, offset, size, strikes) = each(
    (false, 0, 16, [0, 0]),
    (false, 15, 2, [1, 0]),
    (false, 39, 1, [1, 0]),
    (false, 40, 1, [0, 0]),
    (true, 15, 1, [0, 1]),
    (true, 15, 2, [1, 1]),
    (true, 23, 1, [1, 1]),
    (true, 24, 1, [1, 0]),
  )

  var heap = mended(both_remedies)
  block = heap.allocate(16, 1)
  if is_freed { heap.free(block) }
  for _ in 0..3 {
    _ = heap.read(block + offset, size)
    expect heap.report().usages.map(usage => Int(usage.strikes)) == strikes
  }
}

test "each block is struck once by reads, on top of its writes, though slots are reused" {
  var heap = mended(both_remedies)
  for _ in 0..100 {
    block = filled(edit heap, 16, 20)
    _ = heap.read(block, 20)
    heap.free(block)
    _ = heap.read(block, 20)
  }

  expect heap.report().usages.map(usage => usage.strikes) == [200, 100]
}

test "a block that went without a remedy isn't struck" {
  var heap = heap_with("site 0x1 pad 8 space 0\nsite 0x1 delay 2 space 0", budget: 0)
  block = heap.allocate(16, 1)
  _ = heap.read(block, 20)
  heap.free(block)
  _ = heap.read(block, 20)
  expect heap.report().in_use().is_empty() and heap.evidence().bad_read_count() == 2
}

test "a peek leaves no evidence or strike" {
  var heap = mended(both_remedies)
  block = heap.allocate(16, 1)
  heap.free(block)
  before = heap.evidence().to_bytes()
  expect heap.peek(block, 24) == List.filled(24, u8(0))
  expect heap.peek(block, 100_000) fails Fault { .. }
  expect heap.report().in_use().is_empty() and heap.evidence().to_bytes() == before
}

test "layouts have to agree on where their reads start" {
  runs = [0, 4].flat_map(offset => watch([u64(offset)], "", (edit heap) => {
    block = heap.allocate(16, 1)
    heap.free(block)
    _ = heap.load32(block + offset)
  }))

  expect learn(runs).table.remedies().is_empty() and learn(runs).unexplained == 2
}

test "reads at any number of offsets leave little evidence, and the greatest need still counts" {
  table = "site 0x2 pad 100000 space 100000"
  runs = [u64(1), 2].map(
    layout => watch_one(layout, table, (edit heap) => {
      var rng = random.new(layout)
      (freed, padded) = (heap.allocate(100_000, 1), heap.allocate(16, 2))
      heap.free(freed)
      for _ in 0..5000 {
        _ = heap.read(freed + rng.below(100_000), 1)
        _ = heap.read(padded + 16 + rng.below(90_000), 1)
      }

      heap.free(heap.allocate(16, 1))
      _ = heap.load32(freed + 99_996)
      _ = heap.load32(padded + 100_012)
    }, budget: 100_000)
  )

  expect runs.all(run => run.bad_read_count() == 10_002 and run.to_bytes().size < 4000)
  diagnosis = learn(runs)
  expect diagnosis.table.remedies().map(remedy => (remedy.site, remedy.amount))
    == [(2, 100_000), (1, 4)]
  expect diagnosis.unexplained == 0
}
