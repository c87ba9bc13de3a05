// For claims: what a delay is holding, set against all that its site has freed.

import ./arena { gap_size }
import ./diagnosis { delay_takes }
import ./frees { row_bytes }

// A held block, which was its site's `nth` free, counting from 1.
pub spec data Held { nth: Int, cost: Int }

// Whether these are some of the frees after the first `start`, in order, and none is overcharged.
pub spec fn are_frees_after(held: [Held], start: Int, sizes: [u32], padding: Int) -> Bool {
  every at, each in held {
    max(start, 0) < each.nth <= sizes.size
      and each.cost <= sizes[each.nth - 1] + padding + gap_size
      and every earlier in 0..at { held[earlier].nth < each.nth }
  }
}

// Blocks from among the last `delay` frees cost no more than the delay was priced at.
pub proof fn costs_at_most(held: [Held], delay: Int, sizes: [u32], padding: Int) {
  require delay >= 0, padding >= 0, are_frees_after(held, sizes.size - delay, sizes, padding)
  claim held.sum(each => each.cost) <= delay_takes(sizes, delay, padding)

  spec length = min(delay, sizes.size)
  costs_up_to(held, sizes.size, length, sizes, padding)
}

proof fn costs_up_to(held: [Held], end: Int, length: Int, sizes: [u32], padding: Int) {
  require 0 <= length <= end <= sizes.size, padding >= 0
  require are_frees_after(held, end - length, sizes, padding),
    every each in held { each.nth <= end }
  claim held.sum(each => each.cost) <= row_bytes(sizes, end, length) + length * (padding + gap_size)
  decreases length

  if length > 0 {
    spec rest = if held.last()?.nth == end { held[..held.size - 1] } else { held }
    costs_up_to(rest, end - 1, length - 1, sizes, padding)
  }
}

pub proof fn takes_no_less(sizes: [u32], size: u32, delay: Int, padding: Int) {
  require delay >= 0, padding >= 0
  claim delay_takes(sizes, delay, padding) <= delay_takes(sizes + [size], delay, padding)
}

// A site's clock wraps, but still tells the time between two frees that aren't too far apart.
pub proof fn clock_is_exact(now: Int, then: Int) {
  require 0 <= then <= now < then + (1 << 32)
  claim (now - then % (1 << 32)).floor_mod(1 << 32) == now - then
}
