// How long an overrun is taken to be, when it touches others or stops inside a block.

import mendheap { MendHeap, Site, learn }
import random
import ./helpers { filled, heap_with, layouts_from, learned, mended, watch }

fn fill(edit heap: MendHeap, address: Int, length: Size) { heap.write(address, "x".repeat(length)) }

// Fills each block just after it's allocated.
fn fill_new(edit heap: MendHeap, count: Size, size: Size, length: Size) -> List<Int> {
  List.filled_by(count, _ => filled(edit heap, size, length))
}

test "a record that has outgrown every one of its blocks gets just the pad that it needs" {
  table = learned((edit heap) => { _ = fill_new(edit heap, 10_000, 16, 56) })
  expect table == "site 0x1 pad 40 space 400000\n"

  var heap = mended(table)
  _ = fill_new(edit heap, 10_000, 16, 56)
  report = heap.report()
  expect report.usages[0].applied == 10_000 and report.left_out().is_empty()
}

test "the pad is the same if the blocks are all allocated first" {
  table = learned((edit heap) => {
    blocks = List.filled_by(10_000, _ => heap.allocate(16, 1))
    for block in blocks { fill(edit heap, block, 56) }
  })

  expect table == "site 0x1 pad 40 space 400000\n"
}

test "words that are stored in a row count as one write" {
  table = learned((edit heap) => {
    for _ in 0..200 {
      block = heap.allocate(16, 1)
      for word in 0..14 { heap.store32(block + 4 * word, 0x7878_7878) }
    }
  })

  expect table == "site 0x1 pad 40 space 8000\n"
}

test "an overrun that stops inside another block, or at its start, isn't stretched" {
  (size, length, text) =
    each((100, 140, "site 0x1 pad 40 space 8000\n"), (8, 64, "site 0x1 pad 56 space 11200\n"))

  expect learned((edit heap) => { _ = fill_new(edit heap, 200, size, length) }) == text
}

test "an overrun isn't carried on in a block that takes the place of the one where it stopped" {
  table = learned((edit heap) => {
    var blocks = fill_new(edit heap, 200, 8, 64)
    for edit block in blocks {
      heap.free(block)
      block = fill_new(edit heap, 1, 8, 64)[0]
    }
  })

  expect table == "site 0x1 pad 56 space 11200\n"
}

test "one long overrun among short ones is covered, and can be read back at once" {
  table = learned((edit heap) => {
    blocks = fill_new(edit heap, 200, 16, 56)
    fill(edit heap, blocks[100], 2016)
    expect heap.read(blocks[100], 2016) == "x".repeat(2016).bytes
  })

  expect table == "site 0x1 pad 2000 space 400000\n"
}

data Block { address: Int, size: Int, site: Site }

// Allocates, frees and writes at random. Each write begins inside a live block, may come in pieces,
// and can't be taken for more of an earlier one. Returns each site's longest overrun.
fn overrun_at_random(edit heap: MendHeap, work: Int, most: Int) -> Map<Site, Int> {
  var rng = random.new(work), live = List<Block>(), longest = Map<Site, Int>(), ends = Set<Int>()
  for _ in 0..150 {
    (size, site) = (1 + rng.below(48), u64(1 + rng.below(2)))
    live.push(Block { address: heap.allocate(size, site), size, site })
    block = live[rng.below(live.size)]
    var at = block.address + rng.below(block.size)
    if ends.has(at) or ends.has(at + 1) { continue }

    end = at + 1 + rng.below(most)
    while at < end {
      piece = List.filled_by(1 + rng.below(end - at), _ => u8(rng.below(256)))
      heap.write(at, piece)
      at += piece.size
      if rng.below(40) == 0 { _ = heap.report() }
      other = rng.below(4 * live.size)
      if other < live.size and live[other] != block { heap.free(live.swap_remove(other).address) }
    }

    ends.add(end)
    length = end - block.address - block.size
    if length > 0 {
      longest[block.site] = max(length, longest.get(block.site) else 0)
    }
  }

  longest
}

test "a site's pad is its longest overrun, whatever that touches and wherever it stops" (
  first: u64,
  work: u8,
) {
  (table, most) = each(
    ("", 60),
    ("", 900),
    ("site 0x1 delay 3 space 0", 900),
    ("site 0x1 pad 24 space 0\nsite 0x2 pad 200 space 0", 200),
  )

  var longest = Map<Site, Int>()
  runs = watch(layouts_from(first, 2), table, (edit heap) => {
    for site, length in overrun_at_random(edit heap, work, most) {
      longest[site] = max(length, longest.get(site) else 0)
    }
  }, budget: 2000)

  diagnosis = learn(runs)
  pads = diagnosis.table.remedies().filter(remedy => remedy.kind is :pad)
  expect Map.of(pads, pad => (pad.site, Int(pad.amount))) == longest and diagnosis.unexplained == 0
}

test "an overrun that's written in pieces, with other writes between, is covered" {
  runs = watch([1, 2], "", (edit heap) => {
    counter = heap.allocate(4, 2)
    blocks = fill_new(edit heap, 200, 16, 16)
    for piece in 0..100 {
      fill(edit heap, blocks[100] + 20 * piece, 20)
      heap.store32(counter, u32(piece))
    }
  })

  table = learn(runs).table
  expect table.remedies().map(remedy => remedy.site) == [1] and table.remedies()[0].amount >= 1984
}

type BlockSize = Int where 1 <= it <= 120
type PieceSize = Int where 2 <= it <= 70

test "text that's appended past its block is covered, wherever its pieces begin" (
  size: BlockSize,
  piece: PieceSize,
  has_terminator: Bool,
) {
  step = piece - Int(has_terminator)
  count = size / step + each(2, 3, 20)
  runs = watch([1, 2], "", (edit heap) => {
    counter = heap.allocate(4, 2)
    text = fill_new(edit heap, 60, size, size)[30]
    for at in 0..count {
      fill(edit heap, text + at * step, piece)
      heap.store32(counter, u32(at))
    }
  })

  table = learn(runs).table
  [pad] = copy table.remedies() else panic("there should be one remedy")
  expect pad.site == 1 and pad.amount >= (count - 1) * step + piece - size
}

// Two live blocks of 100 bytes from site 1, the second of which starts 28 bytes after the first
// ends.
fn neighbors(edit heap: MendHeap) -> (Int, Int) {
  blocks = fill_new(edit heap, 30, 100, 100)
  first =
    blocks.first_where(block => blocks.has(block + 128)) else panic("some blocks are adjacent")
  (first, first + 128)
}

test "an overrun that may have been carried on inside a block reaches that block's end" {
  (length, resumes_at) = each((140, 140), (140, 139), (128, 128), (228, 227))
  looks = each(false, true)
  table = learned((edit heap) => {
    (first, _) = neighbors(edit heap)
    fill(edit heap, first, length)
    _ = heap.allocate(4, 2)
    if looks { _ = heap.report() }
    fill(edit heap, first + resumes_at, 1)
  })

  expect table == "site 0x1 pad 128 space {30 * 128}\n"
}

test "overruns that touch count as one if another kind of write has a part in their damage" {
  (offset, is_first) = (each(104, 128 + 104), each(false, true))
  table = learned((edit heap) => {
    (first, second) = neighbors(edit heap)
    if is_first { heap.store32(first + offset, 0) }
    fill(edit heap, first, 140)
    fill(edit heap, second, 110)
    if not is_first { heap.store32(first + offset, 0) }
  })

  expect table == "site 0x1 pad 138 space {30 * 138}\n"
}

test "a row of writes that goes on into a held block isn't that block's early free" {
  var heap = heap_with("site 0x1 delay 3 space 116", 116)
  (first, second) = neighbors(edit heap)
  heap.free(second)
  fill(edit heap, first, 132)
  _ = heap.report()
  fill(edit heap, first + 132, 8)
  expect heap.report().in_use().is_empty()

  heap.store32(second + 50, 0)
  expect heap.report().in_use().size == 1
}

test "an overrun that enters a held block without a mark isn't that block's early free" {
  var heap = heap_with("site 0x1 delay 3 space 116", 116)
  (first, second) = neighbors(edit heap)
  heap.free(second)
  heap.write(first, concat(["x".repeat(126), heap.peek(second - 2, 2), "yyyy"]))
  expect heap.report().in_use().is_empty()
}

test "a row of writes that goes on in a block after it's freed is an early free" {
  length = each(8, 12)
  runs = watch([1, 2], "", (edit heap) => {
    block = heap.allocate(16, 1)
    fill(edit heap, block, 8)
    heap.free(block)
    fill(edit heap, block + 8, length)
  })

  table = learn(runs).table
  expect table.remedies().map(remedy => remedy.kind) == [:delay]
}

test "a row of writes that goes on past a block after it's freed is that block's overrun" {
  expect "site 0x1 pad 8 space 8\n" == learned((edit heap) => {
    block = filled(edit heap, 16, 16)
    heap.free(block)
    fill(edit heap, block + 16, 8)
  })
}
