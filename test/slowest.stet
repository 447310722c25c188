// Asks for the slowest designs that are known, each of which has to come within 10 seconds.

import interleave { Needs }

fn check(needs: Needs, expected: interleave.Shape) {
  start = Clock.monotonic()
  chosen = interleave.compare(needs)[2].shape
  took = Clock.monotonic() - start
  if chosen != expected { panic("{needs} gave {chosen}") }
  if took > 10s { panic("{needs} took {took}") }
}

// This refusal takes two searches, since it has to show that the other needs could be met.
fn check_refused_for_memory(needs: Needs) {
  start = Clock.monotonic()
  chosen = interleave.design(needs) catch :over_memory_limit {
    took = Clock.monotonic() - start
    if took > 10s { panic("{needs} took {took}") }
    return
  }

  panic("{needs} gave {chosen.shape}")
}

fn main() {
  needs = Needs { codeword: 65_536, strength: 1, burst: 158_503, delay_limit: 1 << 56 }
  check(needs, :staggered(65_536, 3))
  check(Needs { ..needs, strength: 65_535, burst: 1 << 40 }, :staggered(2, (1 << 39) - 32_767))

  // Here tens of thousands of numbers of lines are within the limit, and only just fail.
  check(Needs { ..needs, codeword: 64_913, strength: 4, burst: 21_034 }, :staggered(5410, 12))
  check(
    Needs { codeword: 64_800, strength: 1000, burst: 100_000, delay_limit: 100_000_000 },
    :staggered(65, 1536),
  )

  // Nothing fits a small memory, or one that's a byte short of the smallest layout that would do.
  check_refused_for_memory(Needs { ..needs, memory_limit: 1_000_000 })
  smallest = interleave.buffer_size(interleave.design(needs))
  check_refused_for_memory(Needs { ..needs, memory_limit: smallest - 1 })
  check(Needs { ..needs, memory_limit: 1 << 56 }, :staggered(65_536, 3))
}
