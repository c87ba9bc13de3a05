// From a buggy program's runs to its table.

import mendheap { Fault, Remedy, learn }
import random
import ./helpers { layouts_from, targets, turn_over, watch }
import ./programs { Bug, Slip, gather, guilty_site, run_program }

type Length = Int where 1 <= it <= 400

test "a correct program gets no remedy" (first: u64, work: u8) {
  diagnosis = learn(gather(layouts_from(first, 2), work, []))
  expect diagnosis.table.remedies().is_empty() and diagnosis.unexplained == 0
}

test "runs with one layout blame nobody" {
  diagnosis = learn(gather([5, 5, 5], 1, [Bug { slip: :overrun(0, 3), every_nth: 100 }]))
  expect diagnosis.table.remedies().is_empty() and diagnosis.unexplained == 3
}

test "two layouts find an overrun, and its padding covers it" (
  first: u64,
  work: u8,
  length: Length,
) {
  bug = Bug { slip: :overrun(0, length), every_nth: each(1, 100) }
  diagnosis = learn(gather(layouts_from(first, 2), work, [bug]))
  expect targets(diagnosis.table) == [(guilty_site, :pad)]
  expect diagnosis.table.remedies()[0].amount >= length
}

test "runs that did different work agree, and the longest overrun counts" {
  runs = gather([1], 1, [Bug { slip: :overrun(0, 9), every_nth: 100 }])
    + gather([2], 2, [Bug { slip: :overrun(0, 3), every_nth: 30 }])

  [remedy] = copy learn(runs).table.remedies() else panic("there should be one remedy")
  expect remedy.site == guilty_site and remedy.kind == :pad and remedy.amount == 9
}

test "an early free is found" (first: u64, work: u8) {
  slip = each<Slip>(:stale_write(0), :stale_write(3), :second_free(0))
  diagnosis = learn(gather(layouts_from(first, 3), work, [Bug { slip, every_nth: 5 }]))
  expect targets(diagnosis.table) == [(guilty_site, :delay)]
}

test "a second free needs a delay for the frees before it, and not for those after" {
  table = learn(watch([1, 2], "", (edit heap) => {
    block = heap.allocate(200, 1)
    heap.free(block)
    turn_over(edit heap, 3)
    heap.free(block)
    turn_over(edit heap, 50)
  })).table

  expect targets(table) == [(1, :delay)] and table.remedies()[0].amount == 8
}

test "remedies are priced by their site's use of the heap, and the cheapest comes first" {
  runs = watch([1, 2], "", (edit heap) => {
    blocks = List.filled_by(10, _ => heap.allocate(24, 7))
    heap.write(blocks[0], "x".repeat(29))
    lone = heap.allocate(20, 8)
    heap.free(lone)
    heap.store32(lone, 0)
  })

  expect learn(runs).table.remedies() == [
    Remedy { site: 8, kind: :delay, amount: 2, space: 20 + 16 },
    Remedy { site: 7, kind: :pad, amount: 5, space: 10 * 5 },
  ]
}

test "an overrun that jumps its gap is found by comparing layouts" {
  bug = Bug { slip: :overrun(60, 4), every_nth: 10 }
  table = learn(gather(layouts_from(1, 3), each(0..10), [bug])).table
  expect targets(table) == [(guilty_site, :pad)] and table.remedies()[0].amount >= 64
}

test "writes that land far away blame none of the sites that they hit" {
  bug = Bug { slip: :overrun(600, 4), every_nth: 3 }
  work = each(0..10)
  diagnosis = learn(watch(layouts_from(1, 3), "", (edit heap) => {
    // One that starts outside the heap crashes the program, and what it did till then is evidence.
    _ = run_program(edit heap, work, [bug]) catch Fault(_) { 0 }
  }))

  expect diagnosis.table.remedies().is_empty() and diagnosis.unexplained > 0
}

test "an overrun that jumps its gap is found among thousands of blocks" {
  first = u64(each(1, 11, 21))
  is_freed = each(false, true)
  runs = watch(layouts_from(first, 2), "", (edit heap) => {
    blocks = List.filled_by(5000, _ => heap.allocate(24, guilty_site))
    for block in blocks { heap.store32(block + 24 + 60, 0) }
    if is_freed {
      for block in blocks { heap.free(block) }
    }
  })

  expect learn(runs).table.text() == "site 0xbad pad 64 space {5000 * 64}\n"
}

// Most of these land in a live block, so a run only sees some of them, beside all sorts of
// bystanders.
test "three layouts find an overrun that jumps into other blocks, in a heap of any size" {
  (count, most_live) = each((300, 300), (10_000, 10_000), (10_000, 100))
  runs = watch(layouts_from(1, 3), "", (edit heap) => {
    var rng = random.new(1), live = List<Int>()
    for _ in 0..count {
      block = heap.allocate(24, guilty_site)
      heap.store32(block + 24 + 30, 0)
      live.push(block)
      if live.size > most_live { heap.free(live.swap_remove(rng.below(live.size))) }
    }
  })

  expect learn(runs).table.remedies().map(each => (each.kind, each.amount)) == [(:pad, 34)]
}

test "repeating the layouts that found a bug doesn't lose its remedy" {
  runs = watch(layouts_from(1, 3), "", (edit heap) => {
    heap.write(heap.allocate(16, guilty_site), "x".repeat(20))

    // Five other sites write before their blocks, which nothing explains.
    for site in 1..=5 { heap.store32(heap.allocate(16, u64(site)) - 4, 0) }
  })

  expect learn(runs).table.text() == "site 0xbad pad 4 space 4\n"
  expect learn(runs + runs + runs).table.text() == "site 0xbad pad 4 space 4\n"
}
