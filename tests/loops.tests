// Loops that set one field of each record, and run past their array.

import mendheap { MendHeap, learn }
import ./late_writes { every_pair }
import ./programs { layouts_from }
import ./reads { learned, watch }

fn set_fields(edit heap: MendHeap, last: Int) {
  array = heap.allocate(800, 1)
  for _ in 0..50 { _ = heap.allocate(24, 2) }
  for at in 0..=last by 8 { heap.store32(array + at, 7) }
}

test "a loop that runs far past its array pads that, and not the blocks that it ran over" {
  expect learned((edit heap) => set_fields(edit heap, 8792)) == "site 0x1 pad 7996 space 7996\n"
}

test "any layouts agree on a loop's pad" {
  for layouts in every_pair() + [layouts_from(1, 10)] {
    runs = watch(layouts, "", (edit heap) => set_fields(edit heap, 2392))
    expect learn(runs).table.text() == "site 0x1 pad 1596 space 1596\n"
  }
}

test "setting two fields of each block, in the order of their addresses, does no damage" (
  layout: u64,
) {
  var heap = MendHeap(layout)
  for block in List.filled_by(200, _ => heap.allocate(16, 1)).sorted() {
    heap.store32(block, 7)
    heap.store32(block + 8, 7)
  }

  expect heap.evidence().damage_count() == 0
}
