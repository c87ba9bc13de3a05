// What a write inside a freed block earns, and what it strikes.

import mendheap { Evidence, MendHeap, Table, learn }
import random
import ./helpers { every_pair, heap_with, layouts_from, outcomes, targets, turn_over, watch }

const delay_of_34 = "site 0x1 delay 34 space 1088\n"

// Sets a field of each block just after freeing it. Returns how many of 100 other values were lost.
fn set_freed_field(edit heap: MendHeap, words: [u32]) -> Int {
  var lost = 0
  for _ in 0..100 {
    freed = heap.allocate(16, 1)
    heap.free(freed)
    live = heap.allocate(16, 1)
    heap.store32(live + 8, 250)
    for word in words { heap.store32(freed + 8, word) }
    lost += Int(heap.load32(live + 8) != 250)
    heap.free(live)
  }

  lost
}

test "a delay is in use, and is learned again, though its held blocks end up as they were" {
  words = each<List<u32>>([1], [0], [1, 0])
  runs = watch([3, 4], delay_of_34, (edit heap) => {
    expect set_freed_field(edit heap, words) == 0
    expect outcomes(edit heap) == ["still in use, struck 100 times in 200 blocks"]
  })

  expect learn(runs).table.text() == delay_of_34
}

fn learned_with_and_without_delay(without: u64, delayed: u64) -> Table {
  runs = watch([without], "", (edit heap) => { _ = set_freed_field(edit heap, [1]) })
    + watch([delayed], delay_of_34, (edit heap) => { _ = set_freed_field(edit heap, [1]) })

  learn(runs).table
}

test "a run with a delay agrees with a run without it, if their layouts differ" {
  for pair in every_pair() {
    expect targets(learned_with_and_without_delay(pair[0], pair[1])) == [(1, :delay)]
  }

  expect learned_with_and_without_delay(3, 3).remedies().is_empty()
}

test "a million frees after a late write don't lengthen its delay" {
  set_time_limit(120s)
  wait = each(0, 16, 100)
  table = learn(watch([1, 2], "", (edit heap) => {
    block = heap.allocate(200, 1)
    heap.free(block)
    turn_over(edit heap, wait)
    heap.store32(block + 8, 7)
    turn_over(edit heap, 1_000_000)
  })).table

  expect targets(table) == [(1, :delay)]
  expect 2 * wait + 2 <= table.remedies()[0].amount <= 2 * wait + 34
}

// Writes a random word of each of 100 freed blocks, beside a block that's never used.
fn write_random_words(layout: u64) -> Evidence {
  var heap = MendHeap(layout), rng = random.new(1000 + layout)
  _ = heap.allocate(4096, 2)
  for _ in 0..100 {
    block = heap.allocate(4096, 1)
    heap.free(block)
    heap.store32(block + 4 * rng.below(1024), 1)
  }

  heap.evidence()
}

test "late writes at random offsets don't get a block that's never used padded" {
  for layouts in every_pair() + [layouts_from(1, 10)] {
    expect targets(learn(layouts.map(write_random_words)).table) == [(1, :delay)]
  }
}

test "a write that's a thousand frees late earns a delay, and no pad" {
  for pair in every_pair() {
    runs = watch(pair, "", (edit heap) => {
      block = heap.allocate(16, 1)
      heap.free(block)
      turn_over(edit heap, 1000)
      heap.store32(block + 8, 1)
    })

    expect targets(learn(runs).table) == [(1, :delay)]
  }
}

// `freed_at` is how many blocks had been freed once this one was.
data Block { address: Int, size: Int, freed_at: Int? = none }

// Zeros, the bytes that are there already, or any others.
fn any_bytes(heap: MendHeap, edit rng: random.Rng, address: Int, size: Size) -> List<u8> {
  match rng.below(3) {
    0 => List.filled(size, 0)
    1 => copy heap.peek(address, size)
    else => List.filled_by(size, _ => u8(rng.below(256)))
  }
}

test "a held block is struck just if a write began in it, whatever else ran over it" (
  layout: u64,
  work: u16,
) {
  var heap = heap_with("site 0x1 delay 6 space 0", 1 << 20, layout), rng = random.new(work)
  var blocks = List<Block>(), frees = 0, struck = Set<Int>(), strikes = 0, stops = Set<Int>()
  for _ in 0..300 {
    if blocks.size < 12 {
      size = 1 + rng.below(16)
      blocks.push(Block { address: heap.allocate(size, 1), size })
    }

    at = rng.below(blocks.size)
    block = blocks[at]
    start = block.address + rng.below(block.size)
    match rng.below(8) {
      0 | 1 => if block.freed_at is none {
        heap.free(block.address)
        frees += 1
        blocks[at].freed_at = frees
        blocks.retain(each => frees - (each.freed_at else frees) < 6)
        struck.retain(address => blocks.any(each => each.address == address))
      }
      2 => {
        // Each block is struck once until the heap has looked.
        expect heap.report().usages[0].strikes == strikes
        struck.clear()
      }

      // This leaves out a write that could be taken for more of an overrun.
      else => if not stops.has(start) and not stops.has(start + 1) {
        size = 1 + rng.below(if rng.below(3) == 0 { 100 } else { 8 })
        heap.write(start, any_bytes(heap, edit rng, start, size))
        if start + size > block.address + block.size { stops.add(start + size) }
        if block.freed_at is not none and struck.add(block.address) { strikes += 1 }
      }
    }
  }

  expect heap.report().usages[0].strikes == strikes
}

const long_delay = "site 0x1 delay 99 space 0"

test "text that's appended through held blocks doesn't strike them" (layout: u64) {
  (step, looks) = (each(11, 12), each(false, true))
  var heap = heap_with(long_delay, 1 << 20, layout)
  counter = heap.allocate(4, 2)
  blocks = List.filled_by(20, _ => heap.allocate(16, 1)).sorted()
  for block in blocks[1..] { heap.free(block) }
  for at in blocks[0]..blocks[10] by step {
    heap.write(at, "x".repeat(12))
    heap.store32(counter, 1)
    if looks { _ = heap.report() }
  }

  expect heap.report().in_use().is_empty()
}

test "an overrun isn't carried on in a block that's freed after it stopped there" (layout: u64) {
  // The twin shows where the blocks will be.
  var twin = MendHeap(layout), heap = heap_with(long_delay, 1 << 20, layout)
  blocks = List.filled_by(8, _ => twin.allocate(16, 1))
  (culprit, victim) = (blocks[..7].min() else panic("there are blocks"), blocks[7])
  if victim < culprit { return }

  is_allocated_first = each(false, true)
  for _ in 0..7 + Int(is_allocated_first) { _ = heap.allocate(16, 1) }
  heap.write(culprit, "x".repeat(victim + 8 - culprit))
  if is_allocated_first { heap.store32(culprit, 0) } else { expect heap.allocate(16, 1) == victim }
  heap.free(victim)
  heap.store32(victim + 8, 0)
  expect heap.report().usages[0].strikes == 1
}

type Offset = Int where 0 <= it < 12

// Writes a byte at each offset of a freed block, with another write after each so that they aren't
// a row. If `is_same`, the bytes are the ones that were there.
fn write_late(layout: u64, is_held: Bool, offsets: [Offset], is_same: Bool) -> Evidence {
  var heap = heap_with(if is_held { long_delay } else { "" }, 1 << 20, layout)
  (block, counter) = (heap.allocate(12, 1), heap.allocate(4, 2))
  heap.free(block)
  for offset in offsets {
    heap.write(block + offset, [if is_same { heap.peek(block + offset, 1)[0] } else { 7 }])
    heap.store32(counter, 1)
  }

  Evidence.from_bytes(heap.evidence().to_bytes())
}

test "layouts agree if they saw late writes at the same offset, whether or not they held the block" (
  layout: u64,
  first: List<Offset>,
  second: List<Offset>,
  is_same: Bool,
) {
  (holds_first, holds_second) = (each(false, true), each(false, true))
  runs = [
    write_late(layout, holds_first, first, is_same),
    write_late(layout +% 1, holds_second, second, is_same),
  ]

  // Two runs that both held the block agree at any offsets.
  agree = first.any(offset => second.has(offset))
    or (holds_first and holds_second and not first.is_empty() and not second.is_empty())

  expect targets(learn(runs).table).has((1, :delay)) == agree
  expect runs[0].damage_count() == Int(not first.is_empty())
}

type Words = Int where 1 <= it <= 600
type Frees = Int where 0 <= it <= 40

// Frees blocks of up to `words` words, and writes a random word of each `wait` frees later. A few
// blocks from two sites are live throughout. Each layout does its own work.
fn write_anywhere_late(layout: u64, words: Words, wait: Frees) -> Evidence {
  var heap = MendHeap(layout), rng = random.new(layout), freed = List<Block>()
  for site in [u64(2), 2, 1] { _ = heap.allocate(4 * words, site) }
  for _ in 0..60 + wait {
    size = 4 * (words - rng.below(min(words, 4)))
    freed.push(Block { address: heap.allocate(size, 1), size })
    heap.free(freed[freed.size - 1].address)
    block = freed.get(freed.size - 1 - wait) else continue
    heap.store32(block.address + 4 * rng.below(block.size / 4), 1)
  }

  heap.evidence()
}

test "a program whose only bug is late writes gets no pad, from any number of layouts" (
  first: u64,
  words: Words,
  wait: Frees,
) {
  runs = layouts_from(first, each(2, 3, 10)).map(layout => write_anywhere_late(layout, words, wait))
  expect targets(learn(runs).table).all(target => target == (1, :delay))
}

test "jumps that land in freed blocks are still traced back" {
  for pair in every_pair() {
    runs = watch(pair, "", (edit heap) => {
      turn_over(edit heap, 300)
      for _ in 0..100 {
        block = heap.allocate(16, 1)
        heap.store32(block + 40, 1)
        heap.free(block)
      }
    })

    expect learn(runs).table.text() == "site 0x1 pad 28 space 28\n"
  }
}

test "late writes at ever-changing mixes of offsets don't keep adding to the evidence" {
  sizes = [500, 5000].map(count => {
    var heap = MendHeap(1), rng = random.new(1)
    for _ in 0..count {
      block = heap.allocate(400, 1)
      heap.free(block)
      heap.store32(block, 1)
      for _ in 0..5 { heap.store32(block + 8 + 4 * rng.below(98), 1) }
    }

    heap.evidence().to_bytes().size
  })

  expect sizes[1] < sizes[0] + 500
}

const delay_of_5 = "site 0x1 delay 5 space 1000"

fn freed_block(edit heap: MendHeap) -> Int {
  block = heap.allocate(16, 1)
  heap.free(block)
  block
}

test "a late write that runs past its block is only an overrun too if the block is held" {
  (table, next_table) = each(
    ("", "site 0x1 delay 2 space 32\n"),
    (delay_of_5, "site 0x1 pad 4 space 4\nsite 0x1 delay 1 space 36\n"),
  )

  runs = watch([1, 2], table, (edit heap) => heap.write(freed_block(edit heap) + 12, "abcdefgh"))
  expect learn(runs).table.text() == next_table
}

test "a held block's late write needs the delay that held it, or as much of it as had passed" {
  (later_frees, table) =
    each((0, "site 0x1 delay 3 space 96\n"), (10, "site 0x1 delay 5 space 160\n"))

  runs = watch([1, 2], delay_of_5, (edit heap) => {
    block = freed_block(edit heap)
    turn_over(edit heap, 2)
    heap.store32(block + 8, 7)
    turn_over(edit heap, later_frees)
  })

  expect learn(runs).table.text() == table
}

test "a block's late writes count once each time that the heap looks at it" {
  is_held = each(false, true)
  var heap = heap_with(if is_held { delay_of_5 } else { "" }, 1_000_000)
  block = freed_block(edit heap)
  for offset in [0, 8] { heap.store32(block + offset, 7) }
  for _ in 0..2 { expect heap.evidence().damage_count() == 1 }

  heap.store32(block, 7)
  expect heap.evidence().damage_count() == 2
  if is_held { expect heap.report().usages[0].strikes == 2 }
}
