// Programs that do anything at all, on a heap with remedies and a short budget.

import mendheap { Fault, MendHeap, learn }
import ./helpers { heap_with, layouts_from, watch }

type BlockSize = Int where 0 <= it <= 60
type Offset = Int where -100 <= it <= 200
type SiteNumber = u64 where it < 3
type Step = allocate(BlockSize, SiteNumber) | free(u8) | scribble(u8, Offset, BlockSize) | look

const table = "site 0x1 pad 20 space 40\nsite 0x1 delay 2 space 0\nsite 0x2 delay 3 space 60"

// The model knows what each live block should hold, by its address.
fn misbehave(edit heap: MendHeap, steps: [Step]) {
  var addresses = List<Int>(), live = Map<Int, List<u8>>()
  for step in steps {
    match step {
      :allocate(size, site) => {
        address = heap.allocate(size, site)
        expect live.all((other, bytes) => address > other + bytes.size or other > address + size)
        addresses.push(address)
        live[address] = List.filled(size, 0)
      }
      :free(pick) => if not addresses.is_empty() {
        address = addresses[Int(pick) % addresses.size]
        heap.free(address)
        _ = live.swap_remove(address)
      }
      :scribble(pick, offset, size) => if not addresses.is_empty() {
        start = addresses[Int(pick) % addresses.size] + offset
        heap.write(start, List.filled(size, pick)) catch Fault(_) { continue }
        for address, edit bytes in live {
          for at in max(start, address)..min(start + size, address + bytes.size) {
            bytes[at - address] = pick
          }
        }
      }
      :look => _ = heap.report()
    }

    for address, bytes in live { expect heap.read(address, bytes.size) == bytes }
  }
}

test "whatever a program does, only its own writes change its live blocks" (
  layout: u64,
  budget: u8,
  steps: List<Step>,
) {
  runs = watch(layouts_from(layout, 2), table, (edit heap) => {
    misbehave(edit heap, steps)
    found = heap.evidence()

    // Everything was repaired, so nothing is found twice.
    expect heap.evidence().damage_count() == found.damage_count()
  }, budget)

  expect learn(runs).unexplained >= 0
}

// The model holds the same blocks as a delay of 3 would, and adds up their space itself.
test "the budget is charged for exactly the blocks that are held" (
  budget: u8,
  sizes: List<BlockSize>,
) {
  var heap = heap_with("site 0x7 delay 3 space 0", budget)
  var costs = List<Int>(), peak = 0, skipped = 0
  for size in sizes {
    heap.free(heap.allocate(size, 7))
    fits = costs.last_items(2).sum() + size + 16 <= budget
    costs.push(if fits { size + 16 } else { 0 })
    skipped += Int(not fits)
    peak = max(peak, costs.last_items(3).sum())
  }

  report = heap.report()
  expect report.peak_space == peak and report.usages[0].skipped == skipped
  expect report.left_out().is_empty() == (skipped == 0)
}

test "a held block's padding is charged to its delay" {
  var heap = heap_with("site 0x7 pad 20 space 20\nsite 0x7 delay 2 space 92", 112)
  for _ in 0..10 { heap.free(heap.allocate(10, 7)) }
  expect heap.report().peak_space == 20 + 2 * (10 + 20 + 16) and heap.report().left_out().is_empty()
}
