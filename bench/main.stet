// Times the heap on a few loads.

import mendheap { Evidence, MendHeap, Table, learn }
import random

const step_count = 5_000_000
const site_count = 64

// Every block from site 0 is overrun by `overrun` bytes, and written to after it's freed if
// `is_stale`.
data Load { live_count: Int, overrun: Size = 0, is_stale: Bool = false }

// Each step frees a random block and allocates another.
fn churn(title: Str, take heap: MendHeap, load: Load) -> Evidence {
  var rng = random.new(1)
  var blocks = List.filled_by(load.live_count, at => heap.allocate(16, u64(at % site_count)))
  spill = List.filled(load.overrun, u8(0))

  start = Clock.monotonic()
  for _ in 0..step_count {
    at = rng.below(load.live_count)
    site = u64(at % site_count)
    size = 8 + rng.below(120)
    heap.free(blocks[at])
    if site == 0 and load.is_stale { heap.store32(blocks[at], 0) }
    blocks[at] = heap.allocate(size, site)
    if site == 0 { heap.write(blocks[at] + size, spill) }
  }

  nanoseconds = (Clock.monotonic() - start).micros() * 1000 / step_count
  Console.print("{title.pad_end(28)}{nanoseconds} ns a step")
  heap.evidence()
}

// Each step stores words in a row, from the start of a random block of 100 bytes. The time includes
// finding the damage.
fn store(title: Str, live_count: Size, word_count: Size) {
  var heap = MendHeap(1), rng = random.new(1)
  blocks = List.filled_by(live_count, at => heap.allocate(100, u64(at % site_count)))

  start = Clock.monotonic()
  for _ in 0..step_count {
    block = blocks[rng.below(live_count)]
    for word in 0..word_count { heap.store32(block + 4 * word, 0) }
  }

  _ = heap.evidence()
  nanoseconds = (Clock.monotonic() - start).float_seconds() * 1e9 / F64(step_count * word_count)
  Console.print("{title.pad_end(28)}{nanoseconds.to_fixed(1)} ns a write")
}

// Each step loads words in a row, from the start of a random block of 100 bytes.
fn load(title: Str, live_count: Size, word_count: Size, is_freed: Bool = false) {
  var heap = MendHeap(1), rng = random.new(1), sum = u32(0)
  blocks = List.filled_by(live_count, at => heap.allocate(100, u64(at % site_count)))
  if is_freed {
    for block in blocks { heap.free(block) }
  }

  start = Clock.monotonic()
  for _ in 0..step_count {
    block = blocks[rng.below(live_count)]
    for word in 0..word_count { sum +%= heap.load32(block + 4 * word) }
  }

  nanoseconds = (Clock.monotonic() - start).float_seconds() * 1e9 / F64(step_count * word_count)
  Console.print("{title.pad_end(28)}{nanoseconds.to_fixed(1)} ns a read, with a sum of {sum}")
}

fn main() {
  load("a word, 1,000 blocks", 1000, word_count: 1)
  load("a word, 1,000,000 blocks", 1_000_000, word_count: 1)
  load("rows that fit", 1000, word_count: 25)
  load("rows that overrun", 1000, word_count: 35)
  load("a word of a freed block", 1000, word_count: 1, is_freed: true)

  store("a word, 1,000 blocks", 1000, word_count: 1)
  store("a word, 1,000,000 blocks", 1_000_000, word_count: 1)
  store("rows that fit", 1000, word_count: 25)
  store("rows that overrun", 1000, word_count: 35)

  _ = churn("1,000 live blocks", MendHeap(1), Load { live_count: 1000 })
  _ = churn("1,000,000 live blocks", MendHeap(1), Load { live_count: 1_000_000 })

  buggy = Load { live_count: 1000, overrun: 5, is_stale: true }
  runs = [u64(1), 2, 3].map(layout => churn("two bugs, layout {layout}", MendHeap(layout), buggy))
  start = Clock.monotonic()
  table = learn(runs).table
  elapsed = Clock.monotonic() - start
  _ = churn("two bugs, mended", MendHeap.with_remedies(4, table, 1 << 20), buggy)

  damage_count = runs.sum(run => run.damage_count())
  size = runs.sum(run => run.to_bytes().size)
  Console.print(
    "Learned from {damage_count} strikes ({size} bytes of evidence) in {elapsed}:\n{table}"
  )
}
