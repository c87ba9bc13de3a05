// Why a summary of frees bounds every row of them.

part of frees

// The count of frees at which a scale's current batch began. It's negative during the first batch,
// which is a short one.
spec fn began(count: Int, level: Int) -> Int {
  if 0 <= level <= 57 and 0 <= count <= 1 << 56 { count - into_batch(count, level) } else { 0 }
}

fn into_batch(count: Size, level: Int) -> Int {
  require 0 <= level <= 57
  claim 0 <= result < 1 << level

  (count + ((1 << level) >> 1)) & ((1 << level) - 1)
}

// Whether a scale is right for these frees, if its current batch began after `start` of them.
spec fn Scale.follows(self, sizes: [u32], batch: Int, start: Int) -> Bool {
  @starts[0] == total_at(sizes, start)
    and @starts[1] == total_at(sizes, start - batch)
    and @starts[2] == total_at(sizes, start - 2 * batch)
    and @starts[3] == total_at(sizes, start - 3 * batch)
    and most_up_to(sizes, start, 2 * batch + 1) <= @peaks.of_three <= most_in_row(sizes, 3 * batch)
    and most_up_to(sizes, start, 3 * batch + 1) <= @peaks.of_four <= most_in_row(sizes, 4 * batch)
}

// A free fills a batch at just the two scales that `add` picks.
proof fn turns(count: Size) {
  require count > 0
  claim 1 << count.trailing_zeros() <= count
  claim every level in 0..58 {
    if level == 0 or level == count.trailing_zeros() + 1 {
      began(count, level) == count and began(count - 1, level) == count - (1 << level)
    } else {
      began(count, level) == began(count - 1, level)
    }
  }

  prove every level in 0..58 {
    if level == 0 or level == count.trailing_zeros() + 1 {
      into_batch(count, level) == 0 and into_batch(count - 1, level) == (1 << level) - 1
    } else {
      into_batch(count, level) == into_batch(count - 1, level) + 1
    }
  } by bits
}

proof fn totals_rise(sizes: [u32], low: Int, high: Int) {
  require low <= high
  claim 0 <= total_at(sizes, low) <= total_at(sizes, high)
}

// One more free changes none of the rows before it.
proof fn same_up_to(sizes: [u32], size: u32, end: Int, length: Int) {
  require end <= sizes.size, length >= 0
  claim most_up_to(sizes + [size], end, length) == most_up_to(sizes, end, length)

  if end > 0 { same_up_to(sizes, size, end - 1, length) }
}

proof fn still_follows(scale: Scale, sizes: [u32], size: u32, batch: Int, start: Int) {
  require batch > 0, start <= sizes.size, scale.follows(sizes, batch, start)
  claim scale.follows(sizes + [size], batch, start)

  prove every back in 0..4 {
    total_at(sizes + [size], start - back * batch) == total_at(sizes, start - back * batch)
  }

  same_up_to(sizes, size, start, 2 * batch + 1)
}

// Each row that ends after `start` lies between `from` and the last free.
proof fn rows_since(sizes: [u32], start: Int, end: Int, length: Int, from: Int) {
  require start <= end <= sizes.size, length >= 0, from <= start + 1 - length
  claim most_up_to(sizes, end, length)
    <= max(most_up_to(sizes, start, length), sizes.sum() - total_at(sizes, from))

  if end > start and end > 0 { rows_since(sizes, start, end - 1, length, from) }
}

proof fn peaks_are_bounds(scale: Scale, sizes: [u32], batch: Int, start: Int, total: u64) {
  require batch > 0, start <= sizes.size <= start + batch, total == sizes.sum()
  require scale.follows(sizes, batch, start)
  claim scale.peaks_at(total).bound(sizes, batch)

  rows_since(sizes, start, sizes.size, 2 * batch + 1, start - 2 * batch)
  rows_since(sizes, start, sizes.size, 3 * batch + 1, start - 3 * batch)
  totals_rise(sizes, sizes.size - 3 * batch, start - 2 * batch)
  totals_rise(sizes, sizes.size - 4 * batch, start - 3 * batch)
}

proof fn batch_ends(before: Scale, after: Scale, sizes: [u32], batch: Int, total: u64) {
  require batch > 0, total == sizes.sum(), before.follows(sizes, batch, sizes.size - batch)
  require after.peaks == before.peaks_at(total)
  require after.starts == [total, before.starts[0], before.starts[1], before.starts[2]]
  claim after.follows(sizes, batch, sizes.size)

  peaks_are_bounds(before, sizes, batch, sizes.size - batch, total)
}

proof fn row_with_most(sizes: [u32], end: Int, length: Int, limit: Int) {
  require limit >= 0, every at in 1..=end { row_bytes(sizes, at, length) <= limit }
  claim most_up_to(sizes, end, length) <= limit
}

// A row that can be cut in two has no more than the most in each part.
proof fn rows_split(sizes: [u32], length: Int, first: Int, second: Int) {
  require length >= 0, first >= 0, second >= 0, min(length, sizes.size) <= first + second
  claim most_in_row(sizes, length) <= most_in_row(sizes, first) + most_in_row(sizes, second)

  spec limit = most_in_row(sizes, first) + most_in_row(sizes, second)
  prove every at in 1..=sizes.size { row_bytes(sizes, at, length) <= limit } by {
    if length <= first + second { totals_rise(sizes, at - first - second, at - length) }
  }

  row_with_most(sizes, sizes.size, length, limit)
}

proof fn all_largest(sizes: [u32], length: Int) {
  require length >= 0
  claim most_in_row(sizes, length) <= length * most_in_row(sizes, 1)

  if length == 0 {
    row_with_most(sizes, sizes.size, 0, 0)
  } else {
    all_largest(sizes, length - 1)
    rows_split(sizes, length, length - 1, 1)
  }
}

proof fn longer_rows(sizes: [u32], length: Int, longer: Int) {
  require length >= 0, longer >= min(length, sizes.size)
  claim most_in_row(sizes, length) <= most_in_row(sizes, longer)

  all_largest(sizes, 0)
  rows_split(sizes, length, longer, 0)
}

// The peaks that `most_bytes` may pick for a row, at a scale that's the first to cover it.
spec fn is_pick(frees: Frees, row: Int, bytes: Int) -> Bool {
  spec if_all_largest = row * frees.largest
  (bytes == if_all_largest
      and (row == 0 or row >= 1 << frees.scales.size or frees.scales.size == 0))
    or any scale, peaks in frees.scales {
      spec batch = 1 << scale
      if row <= 2 * batch + 1 {
        bytes == min(if_all_largest, peaks.of_three) and (row <= 1 or 3 * batch <= 2 * row)
      } else {
        bytes == min(if_all_largest, peaks.of_four) and row <= 3 * batch + 1
      }
    }
}

// The span that was picked covers the row, and can be cut in two parts that are no longer than it.
proof fn within_twice(frees: Frees, sizes: [u32], length: Int, bytes: Int) {
  require length >= 0, frees.summarizes(sizes), is_pick(frees, min(length, frees.count), bytes)
  claim most_in_row(sizes, length) <= bytes <= 2 * most_in_row(sizes, length)

  spec row = min(length, sizes.size)
  longer_rows(sizes, length, row)
  longer_rows(sizes, row, length)
  all_largest(sizes, row)
  prove every scale, peaks in frees.scales {
    spec batch = 1 << scale
    (row > 2 * batch + 1 or most_in_row(sizes, row) <= peaks.of_three)
      and (row > 3 * batch + 1 or most_in_row(sizes, row) <= peaks.of_four)
      and (3 * batch > 2 * row or peaks.of_three <= 2 * most_in_row(sizes, row))
      and (4 * batch > 2 * row or peaks.of_four <= 2 * most_in_row(sizes, row))
  } by {
    spec b = 1 << scale
    if row <= 2 * b + 1 { longer_rows(sizes, row, 2 * b + 1) }
    if row <= 3 * b + 1 { longer_rows(sizes, row, 3 * b + 1) }
    if 3 * b <= 2 * row { rows_split(sizes, 3 * b, row, row) }
    if 4 * b <= 2 * row { rows_split(sizes, 4 * b, row, row) }
  }
}
