// The most bytes that a site freed in any so many frees in a row, which is what a delay would hold.
//
// The delay isn't known until the run is over, and a run can't keep every size. So it groups the
// frees in batches of 1, of 2, of 4 and so on, and for each of those scales keeps just the most
// bytes in three batches in a row, and in four.
//
// Wherever they start, 2b + 1 frees lie within three batches of b, and 3b + 1 within four. The
// shortest such span is at most twice as long as the row of frees that it has to cover. Its halves
// are then no longer than the row, so it has at most twice the bytes of the row that has most.

// `scales[n]` is for batches of 2^n frees.
pub data Frees { count: Size, largest: u32, scales: List<Peaks> }

pub data Peaks { of_three: u64 = 0, of_four: u64 = 0 }

// Returns at least the most bytes in any `length` frees in a row, and at most twice that. With no
// scales to go by, it only knows that none was above the largest.
pub fn Frees.most_bytes(self, length: Size) -> i128 {
  row = min(length, @count)
  if_all_largest = i128(row) * @largest
  for scale, peaks in @scales {
    batch = 1 << scale
    if row <= 2 * batch + 1 { return min(if_all_largest, peaks.of_three) }
    if row <= 3 * batch + 1 { return min(if_all_largest, peaks.of_four) }
  }

  if_all_largest
}

// Collects a site's frees as they happen. Each one ends two batches, on average.
pub type FreeLog { count: Size = 0, largest: u32 = 0, total: u64 = 0, scales: List<Scale> = [] }

// `starts` has the log's total as each of the last four batches began, with the current one first.
type Scale { starts: [u64; 4] = [0; 4], peaks: Peaks = Peaks {} }

pub fn FreeLog.new() -> FreeLog { FreeLog {} }

pub fn FreeLog.add(edit self, size: u32) {
  @count += 1
  @largest = max(@largest, size)
  @total += size

  last_ended = @count.trailing_zeros()
  if last_ended == @scales.size { @scales.push(Scale {}) }
  for edit scale in @scales[..=last_ended] {
    scale.peaks = scale.peaks_at(@total)
    scale.starts = [@total, scale.starts[0], scale.starts[1], scale.starts[2]]
  }
}

// All the frees so far, including those in batches that haven't ended.
pub fn FreeLog.frees(self) -> Frees {
  Frees { count: @count, largest: @largest, scales: @scales.map(scale => scale.peaks_at(@total)) }
}

// What the peaks would be if the current batch ended at this total.
fn Scale.peaks_at(self, total: u64) -> Peaks {
  Peaks {
    of_three: max(@peaks.of_three, total - @starts[2]),
    of_four: max(@peaks.of_four, total - @starts[3]),
  }
}
