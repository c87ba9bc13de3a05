type Count = Int where 1 <= it <= 40

fn frees_of(sizes: [u32]) -> Frees {
  var log = FreeLog()
  for size in sizes { log.add(size) }
  log.frees()
}

// Tries every length, including some that are longer than the run.
fn check_every_row(sizes: [u32]) {
  frees = frees_of(sizes)
  var totals: List<Int> = [0]
  for at, size in sizes { totals.push(totals[at] + size) }
  for length in 0..sizes.size + 3 {
    var most = 0
    for end, total in totals { most = max(most, total - totals[max(end - length, 0)]) }
    expect most <= frees.most_bytes(length) <= 2 * most
  }
}

test "a row's bytes are never underestimated, or more than doubled" (stretches: [(Count, u32)]) {
  check_every_row(stretches.flat_map(((count, size)) => List.filled(count, size)))
}

// Any row that's cut short loses one of the two.
test "two large frees are seen together, wherever they fall among the batches" {
  for second in 0..70 {
    for first in 0..second {
      for count in [second + 1, 70] {
        sizes = List.filled_by(count, at => u32(at == first or at == second))
        expect frees_of(sizes).most_bytes(second - first + 1) == 2
      }
    }
  }
}

// Any span that's more than twice as long as a row can take in three of them.
test "large frees that are evenly spaced count at most twice" {
  spacing = each(1..=40)
  for start in 0..spacing {
    check_every_row(List.filled_by(140, at => u32(at % spacing == start)))
  }
}

test "a million frees of the largest size take 21 scales" {
  frees = frees_of(List.filled(1_000_000, u32.max_value()))
  expect frees.scales.size == 21
  length = each(1, 34, 65_537, 999_999, 1 << 33)
  expect frees.most_bytes(length) == i128(min(length, 1_000_000)) * u32.max_value()
}
