// The space that a learned delay asks for.

import mendheap { Evidence, MendHeap, learn }
import ./helpers { watch }
import ./programs { Visits, delay_space, notes_only, visit, watch_visits, x_ray_and_notes }

fn watch_twice(work: [Visits], overrun: Str = "") -> List<Evidence> {
  watch([1, 2], "", (edit heap) => visit(edit heap, work, overrun))
}

test "one large block among small ones doesn't keep a delay out of a budget that it fits" {
  runs = watch_twice(x_ray_and_notes)
  var heap = MendHeap.with_remedies(3, learn(runs).table, 1_100_000)
  visit(edit heap, x_ray_and_notes)

  report = heap.report()
  expect report.usages[0].applied == 200 and report.left_out().is_empty()
  expect report.peak_space == 501_600
  expect 501_600 <= delay_space(runs) <= 1_003_200
}

test "a block that's never freed costs a delay nothing" {
  runs = watch([1, 2], "", (edit heap) => {
    _ = heap.allocate(500_000, 1)
    visit(edit heap, [Visits { count: 199, size: 32 }])
  })

  expect 1632 <= delay_space(runs) <= 3264
}

test "a run with fewer frees than the delay is priced by those alone" {
  runs = watch([1, 2], "", (edit heap) => {
    for _ in 0..50 { _ = heap.allocate(1000, 1) }
    visit(edit heap, [Visits { count: 1, size: 32 }])
  })

  expect learn(runs).table.text() == "site 0x1 delay 2 space 48\n"
}

test "large blocks that are freed far apart aren't added up" {
  round: List<Visits> = [Visits { count: 1, size: 10_000 }, Visits { count: 99, size: 32 }]
  expect 11_600 <= delay_space(watch_twice(List.filled(40, round).join([]))) <= 23_200
}

test "large blocks that are freed together are added up" {
  notes = Visits { count: 1000, size: 32 }
  expect delay_space(watch_twice([notes, Visits { count: 40, size: 10_000 }, notes])) == 340_544
}

test "the run in which a delay would have taken most sets its space" {
  runs = [watch_visits(1, notes_only), watch_visits(2, x_ray_and_notes)]
  expect 501_600 <= delay_space(runs) <= 1_003_200
}

test "a delay's space includes the padding that was learned with it" {
  runs = watch_twice(x_ray_and_notes, overrun: "abcdefgh")
  expect learn(runs).table.text().starts_with("site 0x1 pad 8 space 8\n")
  expect 501_872 <= delay_space(runs) <= 1_003_744
}

test "blocks of one size are priced exactly" { expect delay_space(watch_twice(notes_only)) == 1632 }

test "a run that frees nothing adds nothing, even after it has been saved" {
  var heap = MendHeap(3)
  _ = heap.allocate(500_000, 1)
  runs = watch_twice(notes_only) + [heap.evidence()]
  expect delay_space(runs.map(run => Evidence.from_bytes(run.to_bytes()))) == 1632
}

test "a long run's evidence stays small" {
  var heap = MendHeap(1)
  for n in 0..200_000 { heap.free(heap.allocate(n % 1000, 1)) }
  expect heap.evidence().to_bytes().size < 400
}
