// The heap as an ordinary allocator.

import mendheap { Capacity, Fault, MendHeap, NotABlock, OutOfMemory }
import random
import ./helpers { heap_with }

type BlockSize = Int where 0 <= it <= 300
type SiteNumber = u64 where it < 3
type Step = allocate(BlockSize, SiteNumber) | fill(u8, u8) | free(u8) | look
data Block { address: Int, bytes: List<u8> }

const table = "site 0x1 pad 20 space 40\nsite 0x1 delay 2 space 0\nsite 0x2 delay 3 space 60"

test "a correct program's blocks behave like separate lists, and leave no evidence" (
  layout: u64,
  steps: List<Step>,
) {
  var heap = heap_with(each("", table), 500, layout), blocks = List<Block>()
  for step in steps {
    match step {
      :allocate(size, site) => {
        address = heap.allocate(size, site)
        expect address % 16 == 0 and blocks.all(block => block.address != address)
        blocks.push(Block { address, bytes: List.filled(size, 0) })
      }
      :fill(pick, byte) => if not blocks.is_empty() {
        edit block = blocks[Int(pick) % blocks.size]
        block.bytes.fill(byte)
        heap.write(block.address, block.bytes)
      }
      :free(pick) => if not blocks.is_empty() {
        heap.free(blocks.swap_remove(Int(pick) % blocks.size).address)
      }
      :look => expect heap.evidence().damage_count() == 0
    }

    for block in blocks {
      expect heap.read(block.address, block.bytes.size) == block.bytes
    }
  }

  expect heap.evidence().damage_count() == 0 and heap.report().in_use().is_empty()
  expect heap.evidence().bad_read_count() == 0
}

// Generated runs are too short to use a slot again, for a block of another size.
test "a long correct run leaves no evidence, though its slots are reused" (layout: u64) {
  var heap = heap_with(each("", table), 500, layout), rng = random.new(layout)
  var blocks = List.filled_by(9, at => heap.allocate(0, u64(at % 3)))
  for _ in 0..600 {
    at = rng.below(blocks.size)
    size = rng.below(50)
    heap.free(blocks[at])
    blocks[at] = heap.allocate(size, u64(at % 3))
    expect heap.read(blocks[at], size) == List.filled(size, u8(0))
    heap.write(blocks[at], List.filled_by(size, _ => u8(rng.below(256))))
  }

  expect heap.evidence().damage_count() == 0 and heap.report().in_use().is_empty()
  expect heap.evidence().bad_read_count() == 0
}

test "a correct run leaves no evidence, though it reads any bytes by words" (layout: u64) {
  var heap = heap_with(each("", table), 500, layout), rng = random.new(layout)
  for _ in 0..300 {
    size = rng.below(50)
    block = heap.allocate(size, u64(rng.below(3)))
    heap.write(block, List.filled_by(size, _ => u8(rng.below(256))))
    for at in block..block + size by 4 { expect heap.read(at, 4) == heap.peek(at, 4) }
    if rng.below(4) > 0 { heap.free(block) }
  }

  expect heap.evidence().damage_count() == 0 and heap.evidence().bad_read_count() == 0
}

test "a steady turnover of blocks needs no more memory" {
  var heap = MendHeap(1, capacity: 8192)
  for _ in 0..5000 { expect heap.free(heap.allocate(100, 1)) succeeds }
}

test "a word is stored little-endian" {
  var heap = MendHeap(1)
  block = heap.allocate(8, 1)
  heap.store32(block + 1, 0x6463_6261)
  expect heap.read(block + 1, 4) == "abcd".bytes and heap.load32(block + 1) == 0x6463_6261
}

test "only a block's own address can be freed" {
  var heap = MendHeap(1)
  block = heap.allocate(40, 1)
  address = each(block + 1, block + 16, block + 64, block - 64, -1, 1 << 40, Int.min_value())
  expect heap.free(address) fails NotABlock { .. }
  expect heap.free(0) succeeds
}

test "a second free doesn't put a slot in use twice" {
  var heap = MendHeap(1)
  block = heap.allocate(40, 1)
  heap.free(block)
  heap.free(block)
  expect Set.of(List.filled_by(500, _ => heap.allocate(40, 1))).size == 500
}

test "an address outside the heap faults" {
  var heap = MendHeap(1)
  _ = heap.allocate(40, 1)
  address = each(0, 8, -4, 1 << 20, Int.max_value(), Int.min_value())
  expect heap.load32(address) fails Fault { .. }
  expect heap.peek(address, 4) fails Fault { .. }
  expect heap.store32(address, 1) fails Fault { .. }
}

test "a write may run off the end of the heap, up to its capacity" {
  var heap = MendHeap(1, capacity: 1 << 16)
  block = heap.allocate(40, 1)
  heap.write(block, "x".repeat(20_000))
  expect heap.read(block + 19_999, 1) == "x".bytes
  expect heap.write(block, "x".repeat(1 << 16)) fails Fault { .. }
}

test "a write that would pass the capacity changes nothing, and leaves no evidence" {
  var heap = MendHeap(1, capacity: 65_536)
  block = heap.allocate(16, 1)
  heap.write(block, "a".repeat(16))
  expect heap.write(block, "x".repeat(70_000)) fails Fault { .. }
  expect heap.read(block, 16) == "a".repeat(16).bytes and heap.evidence().damage_count() == 0
}

test "a block that doesn't fit is refused, and the heap goes on" {
  var heap = MendHeap(1, capacity: 1 << 16)
  expect heap.allocate(each(1 << 16, 1 << 32, 1 << 56), 1) fails OutOfMemory { .. }
  expect heap.allocate(40_000, 1) succeeds
}

test "freeing the greatest address is refused" {
  var heap = MendHeap(1)
  expect heap.free(Int.max_value()) fails NotABlock { .. }
}

test "the least capacity has room for a byte" {
  least = List.filled_by(2049, size => size).filter_map(size => Capacity.of(size)).first()
    else panic("2,048 is allowed")

  for layout in u64(1)..=100 {
    var heap = MendHeap(layout, least)
    expect heap.allocate(1, 1) succeeds
  }
}

test "any capacity has room for a byte, in any layout" (layout: u64, capacity: Capacity) {
  var heap = MendHeap(layout, capacity)
  block = heap.allocate(1, 1)
  heap.write(block, "x")
  expect heap.read(block, 1) == "x".bytes
}
