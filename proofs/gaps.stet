// Where a codeword's symbols are evenly spaced, a burst's damage can be read from the gap.

import ../layout { Count, Shape }
import ../meaning { Landing }

pub proof fn evenly_spaced(n: Count, shape: Shape, depth: Count, burst: Size, strength: Size) {
  require is_spaced(shape, depth)

  claim meaning.survives(n, shape, burst, strength) == (n <= strength or burst <= strength * depth)

  if n <= strength or burst <= strength * depth {
    prove every hit: Landing {
      meaning.damage(n, shape, hit.number, hit.from, burst) <= strength
    } by {
      few_covered(n, shape, depth, hit.number, hit.from, burst, n)
    }
  } else {
    many_covered(n, shape, depth, burst, strength, n)
  }
}

pub proof fn some_damage(n: Count, shape: Shape, burst: Count) {
  claim not meaning.survives(n, shape, burst, 0)

  hit = Landing { number: 0, from: meaning.place(n, shape, 0, 0) }
  prove meaning.damage(n, shape, hit.number, hit.from, burst) > 0
}

spec fn is_spaced(shape: Shape, depth: Count) -> Bool {
  shape == :rectangular(depth)
    or shape == :helical(depth)
    or (depth == 1 and shape is :staggered(1, _))
}

// The damage to the first `count` symbols of a codeword.
spec fn covered(n: Int, shape: Shape, number: Int, from: Int, burst: Int, count: Int) -> Int {
  range_list(0, count).count(symbol => {
    from <= meaning.place(n, shape, number, symbol) < from + burst
  })
}

proof fn few_covered(
  n: Count,
  shape: Shape,
  depth: Count,
  number: Int,
  from: Int,
  burst: Int,
  count: Int,
) {
  require is_spaced(shape, depth), count >= 0
  decreases count

  spec found = covered(n, shape, number, from, burst, count)
  claim found == 0
    or from + (found - 1) * depth
      <= min(meaning.place(n, shape, number, count - 1), from + burst - 1)

  if count > 0 { few_covered(n, shape, depth, number, from, burst, count - 1) }
}

proof fn many_covered(
  n: Count,
  shape: Shape,
  depth: Count,
  burst: Int,
  strength: Size,
  count: Int,
) {
  require is_spaced(shape, depth), count >= 0, burst > strength * depth
  decreases count

  claim covered(n, shape, 0, meaning.place(n, shape, 0, 0), burst, count)
    >= min(count, strength + 1)

  if count > 0 { many_covered(n, shape, depth, burst, strength, count - 1) }
}
