// Laws about the layouts. This file is only here for its proofs.
//
// It uses nothing from link.stet, but nothing else imports that file. Without the import, those
// laws wouldn't be proved with the package's modules, or copied by `stet add`.

import ./layout { Layout, Shape }
import ./link
import ./meaning

// No symbol is sent before it has arrived, or after the receiver is due to return it.
pub proof fn is_sent_in_time(running: Layout, index: Size) {
  claim index <= running.place(index) <= index + running.delay
}

// No two symbols are sent in the same place, so none is lost.
pub proof fn has_its_own_place(running: Layout, a: Size, b: Size) {
  require a != b

  claim running.place(a) != running.place(b)

  places_differ(running, a, b)
}

// Wherever a burst begins, it damages no more of any codeword than a layout that survives it
// allows.
pub proof fn protects_every_codeword(
  running: Layout,
  burst: Size,
  strength: Size,
  number: Size,
  from: Int,
) {
  require meaning.survives(running.codeword, running.shape, burst, strength)

  claim range_list(0, running.codeword).count(symbol => {
    from <= meaning.place(running.codeword, running.shape, number, symbol) < from + burst
  }) <= strength

  hit = meaning.Landing { number, from }
  prove meaning.damage(running.codeword, running.shape, hit.number, hit.from, burst) <= strength
}

// The first two laws again, for an index of any size.
pub proof fn is_in_time(running: Layout, index: Int) {
  require index >= 0

  claim index <= meaning.place_of(running, index) <= index + running.delay
}

pub proof fn places_differ(running: Layout, a: Int, b: Int) {
  require a >= 0, b >= 0, a != b

  claim meaning.place_of(running, a) != meaning.place_of(running, b)

  n = running.codeword
  if meaning.place_of(running, a) == meaning.place_of(running, b) {
    same_place(n, running.shape, a / n, a % n, b / n, b % n)
  }
}

proof fn same_place(n: Int, shape: Shape, a: Int, i: Int, b: Int, j: Int) {
  require 0 <= i < n, 0 <= j < n, a >= 0, b >= 0, meaning.suits(n, shape)
  require meaning.place(n, shape, a, i) == meaning.place(n, shape, b, j)

  claim a == b and i == j

  match shape {
    :rectangular(_) => {}
    :helical(depth) => {
      if i > j { no_early_multiple(n, depth, i - j, b - a) }
      if j > i { no_early_multiple(n, depth, j - i, a - b) }
    }
    :staggered(lines, step) => {
      (x, y) = (a * n + i, b * n + j)
      same_digits(
        lines,
        x / lines + x % lines * step,
        x % lines,
        y / lines + y % lines * step,
        y % lines,
      )
    }
  }
}

proof fn same_digits(base: Int, high: Int, low: Int, other_high: Int, other_low: Int) {
  require 0 <= low < base, 0 <= other_low < base
  require high * base + low == other_high * base + other_low

  claim high == other_high and low == other_low
}

// Euclid's lemma: it takes n steps of `depth` to reach a multiple of n.
proof fn no_early_multiple(n: Int, depth: Int, steps: Int, multiple: Int) {
  require 0 < steps < n, depth > 0, meaning.are_coprime(depth, n)
  decreases steps

  claim steps * depth != multiple * n

  if steps * depth == multiple * n {
    if n % steps > 0 {
      no_early_multiple(n, depth, n % steps, depth - n / steps * multiple)
    } else {
      factor = n / steps
      prove depth % factor == 0 and n % factor == 0 and 2 <= factor <= n
    }
  }
}
