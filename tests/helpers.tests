// What the tests of the whole heap share. programs.tests has the programs that they share.

import mendheap { Evidence, Kind, MendHeap, Site, Table, learn }

const ample_budget = 1_000_000

pub fn heap_with(table: Str, budget: Size, layout: u64 = 1) -> MendHeap {
  MendHeap.with_remedies(layout, Table.parse(table), budget)
}

// A later run, in a layout that `learned` doesn't use.
pub fn mended(table: Str) -> MendHeap { heap_with(table, ample_budget, layout: 3) }

// Different layouts, chosen by a generated number.
pub fn layouts_from(first: u64, count: Size) -> List<u64> {
  List.filled_by(count, n => first +% u64(n))
}

// Layouts 1 and 2, 3 and 4, and so on to 199 and 200.
pub fn every_pair() -> List<List<u64>> { List.filled_by(100, n => layouts_from(u64(2 * n + 1), 2)) }

// Does some work on a new heap. Returns the run's evidence, saved and opened again.
pub fn watch_one<E>(
  layout: u64,
  table: Str,
  work: fn(edit MendHeap) fails E,
  budget: Size = ample_budget,
) -> Evidence {
  var heap = heap_with(table, budget, layout)
  work(edit heap)
  Evidence.from_bytes(heap.evidence().to_bytes())
}

// Does the same work in each layout.
pub fn watch<E>(
  layouts: [u64],
  table: Str,
  work: fn(edit MendHeap) fails E,
  budget: Size = ample_budget,
) -> List<Evidence> {
  layouts.map(layout => watch_one(layout, table, work, budget))
}

// The table from layouts 1 and 2, which do the same work with no remedies.
pub fn learned<E>(work: fn(edit MendHeap) fails E) -> Text {
  learn(watch([1, 2], "", work)).table.text()
}

pub fn targets(table: Table) -> List<(Site, Kind)> {
  table.remedies().map(remedy => (remedy.site, remedy.kind))
}

// What the report says of each remedy.
pub fn outcomes(edit heap: MendHeap) -> List<Text> {
  heap.report().text().lines()[1..].map(line => line.cut_text(": ").1 else "")
}

// A new block from site 1, with some letters written from its start. They may overrun it.
pub fn filled(edit heap: MendHeap, size: Size, letters: Size) -> Int {
  block = heap.allocate(size, 1)
  heap.write(block, "x".repeat(letters))
  block
}

// Allocates blocks of 16 bytes from site 1, and frees each one at once.
pub fn turn_over(edit heap: MendHeap, count: Size) {
  for _ in 0..count { heap.free(heap.allocate(16, 1)) }
}
