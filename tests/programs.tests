// A program to run on the heap, with bugs that a test chooses.

import mendheap { Evidence, MendHeap, Site }
import random
import ./helpers { watch }

pub const guilty_site: Site = 0xbad

// It strikes one in `every_nth` of the guilty site's blocks.
pub data Bug { slip: Slip, every_nth: Int }

pub type Slip =
  // Writes `length` bytes, starting `skip` bytes past the block's end.
  | overrun(Int, Int)
  // Writes to the block after this many more of the site's blocks have been freed.
  | stale_write(Int)
  | second_free(Int)

data Block { address: Int, size: Int, site: Site, serial: Int }

// Allocates and frees blocks of the same sizes from five sites. `work` decides their order. Returns
// how many blocks didn't hold what was written to them.
pub fn run_program(edit heap: MendHeap, work: Int, bugs: [Bug]) -> Int {
  var rng = random.new(work), live = List<Block>(), freed = List<Block>()
  var guilty_count = 0, corrupted = 0
  for _ in 0..400 {
    site = if rng.below(4) == 0 { guilty_site } else { u64(1 + rng.below(4)) }
    size = 24 + 8 * rng.below(2)
    address = heap.allocate(size, site)
    heap.write(address, "o".repeat(size))
    live.push(Block { address, size, site, serial: guilty_count })
    if site == guilty_site {
      for bug in bugs {
        if bug.strikes(guilty_count) and bug.slip is :overrun(skip, length) {
          heap.write(address + size + skip, "x".repeat(length))
        }
      }

      guilty_count += 1
    }

    if live.size < 40 { continue }
    block = live.swap_remove(rng.below(live.size))

    // This is the test's own look. A second free may have given the slot to a smaller block.
    if heap.peek(block.address, block.size) != "o".repeat(block.size).bytes { corrupted += 1 }
    heap.free(block.address)
    if block.site == guilty_site {
      freed.push(block)
      for bug in bugs { use_freed(edit heap, freed, bug) }
    }
  }

  corrupted
}

fn Bug.strikes(self, serial: Int) -> Bool { serial % @every_nth == @every_nth / 2 }

fn use_freed(edit heap: MendHeap, freed: [Block], bug: Bug) {
  age = match bug.slip {
    :overrun(_, _) => return
    :stale_write(n) | :second_free(n) => n
  }

  block = freed.get(freed.size - 1 - age) else return
  if not bug.strikes(block.serial) { return }
  if bug.slip is :stale_write(_) {
    heap.store32(block.address + 8, 0)
  } else {
    heap.free(block.address)
  }
}

// Runs the program once in each of some layouts, with no remedies.
pub fn gather(layouts: [u64], work: Int, bugs: [Bug]) -> List<Evidence> {
  watch(layouts, "", (edit heap) => { _ = run_program(edit heap, work, bugs) })
}
