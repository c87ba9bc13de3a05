// What a single run notices.

import mendheap { MendHeap }

type BlockSize = Int where 0 <= it <= 200
type Length = Int where 1 <= it <= 3000

// The first suspect of each piece of direct damage.
fn accused(edit heap: MendHeap) -> List<Suspect> {
  heap.evidence().damage.filter(damage => damage.is_direct).map(damage => damage.suspects[0])
}

test "an overrun of a lone block is measured exactly" (
  layout: u64,
  size: BlockSize,
  length: Length,
  is_freed: Bool,
  begins_inside: Bool,
) {
  var heap = MendHeap(layout)
  block = heap.allocate(size, 7)
  start = if begins_inside { 0 } else { size }
  heap.write(block + start, "x".repeat(size + length - start))
  if is_freed { heap.free(block) }

  cause = Cause { site: 7, sign: :overrun(0) }
  expect accused(edit heap) == [Suspect { cause, need: length, blocks: [0] }]
  expect heap.evidence().damage_count() == 1
}

test "the blocks that an overrun ran over aren't accused, whichever is freed first" (
  layout: u64,
  length: Length,
  culprit_goes_first: Bool,
  begins_inside: Bool,
) {
  var heap = MendHeap(layout)
  culprit = heap.allocate(24, 7)
  others = List.filled_by(40, n => heap.allocate(24, 7 + u64(n % 2)))
  start = if begins_inside { 0 } else { 24 }
  heap.write(culprit + start, List.filled(24 + length - start, u8(0)))
  if culprit_goes_first { heap.free(culprit) }
  for other in others { heap.free(other) }

  [suspect] = accused(edit heap) else panic("there should be one suspect")
  expect suspect.cause == Cause { site: 7, sign: :overrun(0) } and suspect.blocks == [0]
  expect length <= suspect.need <= if begins_inside { length } else { length + 25 }
  expect heap.evidence().damage_count() == 1
}

test "repairing an overrun leaves what it wrote in a live block" (layout: u64) {
  var heap = MendHeap(layout)
  blocks = List.filled_by(20, _ => heap.allocate(8, 7)).sorted()
  heap.write(blocks[0], "x".repeat(blocks[19] + 8 - blocks[0]))
  expect heap.evidence().damage_count() == 1
  for block in blocks { expect heap.read(block, 8) == "xxxxxxxx".bytes }
}

test "a gap that's copied from another block is noticed" (layout: u64) {
  var heap = MendHeap(layout)
  (from, to) = (heap.allocate(16, 7), heap.allocate(16, 7))
  heap.write(to, copy heap.read(from, 24))
  expect heap.evidence().damage_count() == 1
}

test "an overrun that writes what the pattern was is noticed" (layout: u64, is_freed: Bool) {
  var heap = MendHeap(layout)
  block = heap.allocate(16, 7)
  heap.write(block, copy heap.read(block, 24))
  if is_freed { heap.free(block) }
  expect accused(edit heap).map(suspect => suspect.need) == [8]
}

test "a write to a freed block is noticed" (layout: u64) {
  var heap = MendHeap(layout)
  block = heap.allocate(40, 7)
  heap.free(block)
  heap.store32(block + 12, 0)

  cause = Cause { site: 7, sign: :stale_write(12) }
  expect accused(edit heap) == [Suspect { cause, need: 2, blocks: [0] }]
}

test "a prompt write to a freed block needs a short delay, however large the heap" (layout: u64) {
  var heap = MendHeap(layout)
  blocks = List.filled_by(200, _ => heap.allocate(40, 7))
  for n, block in blocks {
    heap.free(block)
    if n == 3 { heap.store32(block, 0) }
  }

  expect accused(edit heap).map(suspect => suspect.need) == [34]
}

test "a second free is noticed" {
  var heap = MendHeap(1)
  block = heap.allocate(40, 7)
  heap.free(block)
  heap.free(block)
  expect accused(edit heap).map(suspect => suspect.cause) == [Cause { site: 7, sign: :second_free }]
}

test "a bug that keeps striking takes one entry" {
  var heap = MendHeap(1)
  for n in 0..1000 {
    block = heap.allocate(24, 7)
    heap.write(block, "x".repeat(if n == 500 { 29 } else { 25 }))
    heap.free(block)
  }

  [damage] = heap.evidence().damage else panic("there should be one entry")
  expect damage.times == 1000 and damage.suspects[0].need == 5
  expect damage.suspects[0].blocks.size == 64
}

test "an overrun that stops a byte short of its slot's end isn't stretched" {
  var heap = MendHeap(0)
  start = each(0, 121)
  heap.write(heap.allocate(121, 7) + start, "x".repeat(159 - start))
  expect accused(edit heap).map(suspect => suspect.need) == [38]
}

type Frees = Int where 0 <= it <= 150

// What has become of a freed block by the time that it's written.
type Fate = left_alone | overrun | reused_by_smaller | reused_and_freed

test "a late write needs a delay for the frees before it, whatever becomes of its slot" (
  layout: u64,
  before: Frees,
  after: Frees,
) {
  fate = each(Fate.all)
  var heap = MendHeap(layout), wait: Int = before
  blocks = List.filled_by(6, _ => heap.allocate(32, 7)).sorted()
  block = blocks[1]
  heap.free(block)
  while fate is :reused_by_smaller | :reused_and_freed {
    smaller = heap.allocate(17, 7)
    if smaller == block { break }
    heap.free(smaller)
    wait += 1
  }

  if fate is :reused_and_freed {
    heap.free(block)
    wait = before
  }

  for _ in 0..before { heap.free(heap.allocate(200, 7)) }
  heap.store32(block + 24, 0)
  if fate is :overrun { heap.write(blocks[0], "x".repeat(block + 40 - blocks[0])) }
  for _ in 0..after { heap.free(heap.allocate(200, 7)) }

  [late] = heap.evidence().damage
      .flat_map(damage => damage.suspects)
      .filter(suspect => suspect.cause.sign == :stale_write(24))
    else panic("there should be one late write")

  expect 2 * wait + 2 <= late.need <= 2 * wait + 34
}
