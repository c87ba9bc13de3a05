// Buggy programs that several files of tests run. The first has the bugs that a test chooses.

import mendheap { Evidence, MendHeap, Site, learn }
import random
import ./helpers { watch, watch_one }

pub const guilty_site: Site = 0xbad

// It strikes one in `every_nth` of the guilty site's blocks.
pub data Bug { slip: Slip, every_nth: Int }

pub type Slip =
  // Writes `length` bytes, starting `skip` bytes past the block's end.
  | overrun(Int, Int)
  // Writes to the block after this many more of the site's blocks have been freed.
  | stale_write(Int)
  | second_free(Int)

data Block { address: Int, size: Int, site: Site, serial: Int }

// Allocates and frees blocks of the same sizes from five sites. `work` decides their order. Returns
// how many blocks didn't hold what was written to them.
pub fn run_program(edit heap: MendHeap, work: Int, bugs: [Bug]) -> Int {
  var rng = random.new(work), live = List<Block>(), freed = List<Block>()
  var guilty_count = 0, corrupted = 0
  for _ in 0..400 {
    site = if rng.below(4) == 0 { guilty_site } else { u64(1 + rng.below(4)) }
    size = 24 + 8 * rng.below(2)
    address = heap.allocate(size, site)
    heap.write(address, "o".repeat(size))
    live.push(Block { address, size, site, serial: guilty_count })
    if site == guilty_site {
      for bug in bugs {
        if bug.strikes(guilty_count) and bug.slip is :overrun(skip, length) {
          heap.write(address + size + skip, "x".repeat(length))
        }
      }

      guilty_count += 1
    }

    if live.size < 40 { continue }
    block = live.swap_remove(rng.below(live.size))

    // This is the test's own look. A second free may have given the slot to a smaller block.
    if heap.peek(block.address, block.size) != "o".repeat(block.size).bytes { corrupted += 1 }
    heap.free(block.address)
    if block.site == guilty_site {
      freed.push(block)
      for bug in bugs { use_freed(edit heap, freed, bug) }
    }
  }

  corrupted
}

fn Bug.strikes(self, serial: Int) -> Bool { serial % @every_nth == @every_nth / 2 }

fn use_freed(edit heap: MendHeap, freed: [Block], bug: Bug) {
  age = match bug.slip {
    :overrun(_, _) => return
    :stale_write(n) | :second_free(n) => n
  }

  block = freed.get(freed.size - 1 - age) else return
  if not bug.strikes(block.serial) { return }
  if bug.slip is :stale_write(_) {
    heap.store32(block.address + 8, 0)
  } else {
    heap.free(block.address)
  }
}

// Runs the program once in each of some layouts, with no remedies.
pub fn gather(layouts: [u64], work: Int, bugs: [Bug]) -> List<Evidence> {
  watch(layouts, "", (edit heap) => { _ = run_program(edit heap, work, bugs) })
}

// Some visits in a row, with blocks of one size.
pub data Visits { count: Int, size: Size }

pub const x_ray_and_notes: List<Visits> = [
  Visits { count: 1, size: 500_000 },
  Visits { count: 199, size: 32 },
]

pub const notes_only: List<Visits> = [Visits { count: 200, size: 32 }]

// Each visit writes to its block just after freeing it.
pub fn visit(edit heap: MendHeap, work: [Visits], overrun: Str = "") {
  for visits in work {
    for _ in 0..visits.count {
      block = heap.allocate(visits.size, 1)
      heap.write(block + visits.size, overrun)
      heap.free(block)
      heap.write(block, [7, 7, 7, 7])
    }
  }
}

pub fn watch_visits(layout: u64, work: [Visits]) -> Evidence {
  watch_one(layout, "", (edit heap) => visit(edit heap, work))
}

// The space that the visits' delay is learned with.
pub fn delay_space(runs: [Evidence]) -> Size {
  [delay] = learn(runs).table.remedies().filter(remedy => remedy.kind is :delay)
    else panic("there should be one delay")

  expect delay.site == 1 and delay.amount == 34
  delay.space
}
