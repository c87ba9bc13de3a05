// Programs that do anything at all, on a heap with remedies and a short budget.

import mendheap { Fault, MendHeap, learn }
import ./helpers { layouts_from, watch }

type BlockSize = Int where 0 <= it <= 60
type Offset = Int where -100 <= it <= 200
type SiteNumber = u64 where it < 3
type Step = allocate(BlockSize, SiteNumber) | free(u8) | scribble(u8, Offset, BlockSize) | look

const table = "site 0x1 pad 20 space 40\nsite 0x1 delay 2 space 0\nsite 0x2 delay 3 space 60"

// The model knows what each live block should hold, by its address.
fn misbehave(edit heap: MendHeap, steps: [Step]) {
  var addresses = List<Int>(), live = Map<Int, List<u8>>()
  for step in steps {
    match step {
      :allocate(size, site) => {
        address = heap.allocate(size, site)
        expect live.all((other, bytes) => address > other + bytes.size or other > address + size)
        addresses.push(address)
        live[address] = List.filled(size, 0)
      }
      :free(pick) => if not addresses.is_empty() {
        address = addresses[Int(pick) % addresses.size]
        heap.free(address)
        _ = live.swap_remove(address)
      }
      :scribble(pick, offset, size) => if not addresses.is_empty() {
        start = addresses[Int(pick) % addresses.size] + offset
        heap.write(start, List.filled(size, pick)) catch Fault(_) { continue }
        for address, edit bytes in live {
          for at in max(start, address)..min(start + size, address + bytes.size) {
            bytes[at - address] = pick
          }
        }
      }
      :look => _ = heap.report()
    }

    for address, bytes in live { expect heap.read(address, bytes.size) == bytes }
  }
}

test "whatever a program does, only its own writes change its live blocks" (
  layout: u64,
  budget: u8,
  steps: List<Step>,
) {
  runs = watch(layouts_from(layout, 2), table, (edit heap) => {
    misbehave(edit heap, steps)
    found = heap.evidence()

    // Everything was repaired, so nothing is found twice.
    expect heap.evidence().damage_count() == found.damage_count()
  }, budget)

  expect learn(runs).unexplained >= 0
}
