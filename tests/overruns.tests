// How long an overrun is taken to be, when it touches others or stops inside a block.

import mendheap { Evidence, MendHeap, Table, learn }

fn fill(edit heap: MendHeap, address: Int, length: Size) { heap.write(address, "x".repeat(length)) }

// The table from layouts 1 and 2, which do the same work.
fn learned<E>(work: fn(edit MendHeap) fails E) -> Table fails E {
  runs = [u64(1), 2].map(layout => {
    var heap = MendHeap(layout)
    work(edit heap)
    heap.evidence()
  })

  learn(runs).table
}

// Fills each block just after it's allocated.
fn fill_new(edit heap: MendHeap, count: Size, size: Size, length: Size) -> List<Int> {
  List.filled_by(count, _ => {
    block = heap.allocate(size, 1)
    fill(edit heap, block, length)
    block
  })
}

test "an overrun that's written in pieces, with other writes between, is covered" {
  table = learned((edit heap) => {
    counter = heap.allocate(4, 2)
    blocks = fill_new(edit heap, 200, 16, 16)
    for piece in 0..100 {
      fill(edit heap, blocks[100] + 20 * piece, 20)
      heap.store32(counter, u32(piece))
    }
  })

  expect table.remedies().map(remedy => remedy.site) == [1] and table.remedies()[0].amount >= 1984
}

// Runs of 10,000 blocks of 16 bytes, each filled with 56, from when overruns that touched counted
// as one. They can't be made again.
const touching_first: [u8] = embed "touching_evidence/layout_1.bin"
const touching_second: [u8] = embed "touching_evidence/layout_2.bin"

test "saved evidence gives the table that it gave" {
  runs = [Evidence.from_bytes(touching_first), Evidence.from_bytes(touching_second)]
  expect learn(runs).table.text() == "site 0x1 pad 200 space 2000000\n"
}
