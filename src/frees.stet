// The most bytes that a site freed in any so many frees in a row, which is what a delay would hold.
//
// The delay isn't known until the run is over, and a run can't keep every size. So it groups the
// frees in batches of 1, of 2, of 4 and so on, and for each of those scales keeps just the most
// bytes in three batches in a row, and in four.
//
// Wherever they start, 2b + 1 frees lie within three batches of b, and 3b + 1 within four. The
// shortest such span is at most twice as long as the row of frees that it has to cover. Its halves
// are then no longer than the row, so it has at most twice the bytes of the row that has most.

// `scales[n]` is for batches of 2^n frees.
pub data Frees { count: Size, largest: u32, scales: List<Peaks> }

pub data Peaks { of_three: u64 = 0, of_four: u64 = 0 }

// Returns at least the most bytes in any `length` frees in a row, and at most twice that. With no
// scales to go by, it only knows that none was above the largest.
pub fn Frees.most_bytes(self, length: Size) -> i128 {
  row = min(length, @count)
  if_all_largest = i128(row) * @largest
  for scale, peaks in @scales {
    batch = 1 << scale
    if row <= 2 * batch + 1 { return min(if_all_largest, peaks.of_three) }
    if row <= 3 * batch + 1 { return min(if_all_largest, peaks.of_four) }
  }

  if_all_largest
}

// Collects a site's frees as they happen.
pub type FreeLog { count: Size = 0, largest: u32 = 0, total: u64 = 0, scales: List<Scale> = [] }

// `starts` has the log's total as each of the last four batches began, with the current one first.
type Scale { starts: [u64; 4] = [0; 4], peaks: Peaks = Peaks {} }

pub fn FreeLog.new() -> FreeLog { FreeLog {} }

pub fn FreeLog.add(edit self, size: u32) {
  @count += 1
  @largest = max(@largest, size)
  @total += size

  // Each free ends a batch of one. The larger scales take turns, so that it ends just one of
  // theirs: batches of 2 end at frees 1, 3, 5 and so on, and batches of 4 at 2, 6, 10.
  turn = @count.trailing_zeros() + 1
  if turn >= @scales.size { @scales.grow_to(turn + 1, Scale {}) }
  @scales[0].end_batch(@total)
  @scales[turn].end_batch(@total)
}

// All the frees so far, including those in batches that haven't ended.
pub fn FreeLog.frees(self) -> Frees {
  Frees { count: @count, largest: @largest, scales: @scales.map(scale => scale.peaks_at(@total)) }
}

fn Scale.end_batch(edit self, total: u64) {
  @peaks = @peaks_at(total)
  @starts = [total, @starts[0], @starts[1], @starts[2]]
}

// What the peaks would be if the current batch ended at this total.
fn Scale.peaks_at(self, total: u64) -> Peaks {
  Peaks {
    of_three: max(@peaks.of_three, total - @starts[2]),
    of_four: max(@peaks.of_four, total - @starts[3]),
  }
}
