// A burst's damage can be read from the gaps between a codeword's places, once those are sorted.

import ../layout { Count, Shape }
import ../meaning { Position }

// Whether each offset is at least `burst` after the one that's `strength` before it.
pub spec fn are_spread(offsets: [Int], burst: Int, strength: Size) -> Bool {
  every last in strength..offsets.size { offsets[last] - offsets[last - strength] >= burst }
}

pub proof fn gaps_decide(
  n: Size,
  shape: Shape,
  offsets: [Int],
  sorted: [Int],
  burst: Size,
  strength: Size,
) {
  require offsets.size == n, every symbol, at in offsets { at == meaning.offset(shape, symbol) }
  require is_permutation(sorted, offsets), is_ordered(sorted)

  claim meaning.survives(n, shape, burst, strength) == are_spread(sorted, burst, strength)

  if are_spread(sorted, burst, strength) {
    prove every from: Position { covered(sorted, from.value, burst) <= strength } by {
      few_covered(sorted, from.value, burst, strength)
    }
  } else {
    prove every last in strength..sorted.size {
      if sorted[last] - sorted[last - strength] < burst {
        not meaning.survives(n, shape, burst, strength)
      }
    } by {
      from = Position { value: sorted[last - strength] }
      many_covered(sorted, from.value, burst, last - strength, last + 1)
    }
  }
}

pub proof fn evenly_spaced(n: Count, shape: Shape, depth: Count, burst: Size, strength: Size) {
  require shape == :rectangular(depth)
    or shape == :helical(depth)
    or (depth == 1 and shape is :staggered(1, _))

  claim meaning.survives(n, shape, burst, strength) == (n <= strength or burst <= strength * depth)

  offsets = range_list(0, n).map(symbol => symbol * depth)
  gaps_decide(n, shape, offsets, offsets, burst, strength)
}

pub proof fn some_damage(n: Count, shape: Shape, burst: Count) {
  claim not meaning.survives(n, shape, burst, 0)
}

spec fn is_ordered(offsets: [Int]) -> Bool {
  every j in 0..offsets.size {
    every i in 0..j { offsets[i] <= offsets[j] }
  }
}

spec fn covered(offsets: [Int], from: Int, burst: Int) -> Int {
  offsets.count(at => from <= at < from + burst)
}

// A burst that covers the last offset misses all but the last `strength`.
proof fn few_covered(sorted: [Int], from: Int, burst: Int, strength: Size) {
  require is_ordered(sorted), are_spread(sorted, burst, strength)
  decreases sorted.size

  claim covered(sorted, from, burst) <= strength

  if sorted.size > strength {
    last = sorted.size - 1
    if sorted[last] < from + burst {
      split = sorted.size - strength
      prove covered(sorted[..split], from, burst) == 0
    } else {
      few_covered(sorted[..last], from, burst, strength)
    }
  }
}

proof fn many_covered(offsets: [Int], from: Int, burst: Int, start: Int, end: Int) {
  require 0 <= start <= end <= offsets.size,
    every i in start..end { from <= offsets[i] < from + burst }
  decreases offsets.size

  claim covered(offsets, from, burst) >= end - start

  if start < end {
    many_covered(offsets[..offsets.size - 1], from, burst, start, min(end, offsets.size - 1))
  }
}
