// What a write inside a freed block earns, and what it strikes.

import mendheap { MendHeap, learn }
import ./reads { outcomes, watch }

const delay_of_34 = "site 0x1 delay 34 space 1088\n"

// Sets a field of each block just after freeing it. Returns how many of 100 other values were lost.
fn set_freed_field(edit heap: MendHeap, words: [u32]) -> Int {
  var lost = 0
  for _ in 0..100 {
    freed = heap.allocate(16, 1)
    heap.free(freed)
    live = heap.allocate(16, 1)
    heap.store32(live + 8, 250)
    for word in words { heap.store32(freed + 8, word) }
    lost += Int(heap.load32(live + 8) != 250)
    heap.free(live)
  }

  lost
}

test "a delay is in use, and is learned again, though its held blocks end up as they were" {
  words = each<List<u32>>([1], [0], [1, 0])
  runs = watch([3, 4], delay_of_34, (edit heap) => {
    expect set_freed_field(edit heap, words) == 0
    expect outcomes(edit heap) == ["still in use, struck 100 times in 200 blocks"]
  })

  expect learn(runs).table.text() == delay_of_34
}
