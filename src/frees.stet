// The most bytes that a site freed in any so many frees in a row, which is what a delay would hold.
//
// The delay isn't known until the run is over, and a run can't keep every size. So it groups the
// frees in batches of 1, of 2, of 4 and so on, and for each of those scales keeps just the most
// bytes in three batches in a row, and in four.
//
// Wherever they start, 2b + 1 frees lie within three batches of b, and 3b + 1 within four. The
// shortest such span is at most twice as long as the row of frees that it has to cover. Its halves
// are then no longer than the row, so it has at most twice the bytes of the row that has most.

part proofs/frees

// `scales[n]` is for batches of 2^n frees.
pub data Frees { count: Size, largest: u32, scales: List<Peaks> }

pub data Peaks { of_three: u64 = 0, of_four: u64 = 0 }

// The bytes in the `length` frees before position `end`, or in as many as there were.
pub spec fn row_bytes(sizes: [u32], end: Int, length: Int) -> Int {
  total_at(sizes, end) - total_at(sizes, end - length)
}

// The most bytes in any `length` frees in a row.
pub spec fn most_in_row(sizes: [u32], length: Int) -> Int { most_up_to(sizes, sizes.size, length) }

spec fn total_at(sizes: [u32], end: Int) -> Int { sizes[..max(0, min(end, sizes.size))].sum() }

spec fn most_up_to(sizes: [u32], end: Int, length: Int) -> Int {
  claim result >= 0
  claim every at in 1..=end { row_bytes(sizes, at, length) <= result }

  if end <= 0 {
    0
  } else {
    max(most_up_to(sizes, end - 1, length), row_bytes(sizes, end, length))
  }
}

// Whether this is a true summary of frees of these sizes.
pub spec fn Frees.summarizes(self, sizes: [u32]) -> Bool {
  @count == sizes.size
    and @largest == most_in_row(sizes, 1)
    and @count < 1 << @scales.size
    and every scale, peaks in @scales { peaks.bound(sizes, 1 << scale) }
}

spec fn Peaks.bound(self, sizes: [u32], batch: Int) -> Bool {
  most_in_row(sizes, 2 * batch + 1) <= @of_three <= most_in_row(sizes, 3 * batch)
    and most_in_row(sizes, 3 * batch + 1) <= @of_four <= most_in_row(sizes, 4 * batch)
}

// Returns at least the most bytes in any `length` frees in a row, and at most twice that. With no
// scales to go by, it only knows that none was above the largest.
pub fn Frees.most_bytes(self, length: Size) -> i128 {
  claim every sizes: List<u32> {
    if @summarizes(sizes) {
      most_in_row(sizes, length) <= result <= 2 * most_in_row(sizes, length)
    }
  } by {
    within_twice(self, sizes, length, result)
  }

  claim if @scales.is_empty() { result == min(length, @count) * @largest }
  claim result <= min(length, @count) * @largest

  row = min(length, @count)
  if_all_largest = i128(row) * @largest
  for scale, peaks in @scales {
    invariant scale == 0 or 2 * row > 3 * (1 << scale) + 2

    batch = 1 << scale
    if row <= 2 * batch + 1 { return min(if_all_largest, peaks.of_three) }
    if row <= 3 * batch + 1 { return min(if_all_largest, peaks.of_four) }
  }

  if_all_largest
}

// A row has no more bytes than if each of its frees had been the largest.
pub proof fn at_most_all_largest(sizes: [u32], length: Int, count: Int, largest: u32) {
  require length >= 0, sizes.size <= count, every size in sizes { size <= largest }
  claim most_in_row(sizes, length) <= min(length, count) * largest

  row_with_most(sizes, sizes.size, 1, largest)
  longer_rows(sizes, length, min(length, count))
  all_largest(sizes, min(length, count))
}

// Collects a site's frees as they happen.
pub type FreeLog {
  count: Size = 0,
  largest: u32 = 0,
  total: u64 = 0,
  scales: List<Scale> = [],

  // The size of every block that was freed, in order.
  pub readonly sizes: ProofOnly<List<u32>> = proof_only([]),
}
  claim @count == @sizes.size and @total == @sizes.sum() and @largest == most_in_row(@sizes, 1)
  claim @scales.size <= 58 and 2 * @count < 1 << @scales.size
  claim every level, scale in @scales { scale.follows(@sizes, 1 << level, began(@count, level)) }

// `starts` has the log's total as each of the last four batches began, with the current one first.
type Scale { starts: [u64; 4] = [0; 4], peaks: Peaks = Peaks {} }

pub fn FreeLog.new() -> FreeLog { FreeLog {} }

pub fn FreeLog.add(edit self, size: u32) {
  claim @sizes == old @sizes + [size]

  spec before = @sizes
  @sizes = proof_only(@sizes + [size])
  @count += 1
  proof turns(@count)
  @largest = max(@largest, size)
  @total += size

  // Each free ends a batch of one. The larger scales take turns, so that it ends just one of
  // theirs: batches of 2 end at frees 1, 3, 5 and so on, and batches of 4 at 2, 6, 10.
  turn = @count.trailing_zeros() + 1
  if turn >= @scales.size { @scales.grow_to(turn + 1, Scale {}) }

  // Each scale is still right, short of ending its batch. A new one has had nothing to record.
  spec grown = @scales
  prove every level, scale in grown {
    scale.follows(@sizes, 1 << level, began(@count - 1, level))
  } by {
    if level < (old @scales).size {
      still_follows(scale, before, size, 1 << level, began(@count - 1, level))
    }
  }

  @scales[0].end_batch(@total)
  @scales[turn].end_batch(@total)
  proof batch_ends(grown[0], @scales[0], @sizes, 1, @total)
  proof batch_ends(grown[turn], @scales[turn], @sizes, 1 << turn, @total)
}

// All the frees so far, including those in batches that haven't ended.
pub fn FreeLog.frees(self) -> Frees {
  claim result.summarizes(@sizes)

  prove every level, scale in @scales { scale.peaks_at(@total).bound(@sizes, 1 << level) } by {
    peaks_are_bounds(scale, @sizes, 1 << level, began(@count, level), @total)
  }

  Frees { count: @count, largest: @largest, scales: @scales.map(scale => scale.peaks_at(@total)) }
}

fn Scale.end_batch(edit self, total: u64) {
  @peaks = @peaks_at(total)
  @starts = [total, @starts[0], @starts[1], @starts[2]]
}

// What the peaks would be if the current batch ended at this total.
fn Scale.peaks_at(self, total: u64) -> Peaks {
  Peaks {
    of_three: max(@peaks.of_three, total - @starts[2]),
    of_four: max(@peaks.of_four, total - @starts[3]),
  }
}
