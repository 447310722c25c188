// Asks for the slowest designs that are known, each of which has to come within 10 seconds.

import interleave { Needs }

fn check(needs: Needs, expected: interleave.Shape) {
  start = Clock.monotonic()
  chosen = interleave.compare(needs)[2].shape
  took = Clock.monotonic() - start
  if chosen != expected { panic("{needs} gave {chosen}") }
  if took > 10s { panic("{needs} took {took}") }
}

fn main() {
  needs = Needs { codeword: 65_536, strength: 1, burst: 158_503, delay_limit: 1 << 56 }
  check(needs, :staggered(65_536, 3))
  check(Needs { ..needs, strength: 65_535, burst: 1 << 40 }, :staggered(2, (1 << 39) - 32_767))

  // Here tens of thousands of numbers of lines are within the limit, and only just fail.
  check(Needs { ..needs, codeword: 64_913, strength: 4, burst: 21_034 }, :staggered(5410, 12))
  check(
    Needs { codeword: 64_800, strength: 1000, burst: 100_000, delay_limit: 100_000_000 },
    :staggered(65, 1536),
  )
}
