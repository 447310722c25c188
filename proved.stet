// Laws about the layouts. This file is only here for its proofs.

import ./layout { Layout, Shape }
import ./meaning

// No symbol is sent before it has arrived, or after the receiver is due to return it.
pub proof fn is_sent_in_time(running: Layout, index: Size) {
  claim index <= running.place(index) <= index + running.delay

  n = running.codeword
  waits_within_delay(n, running.shape, index / n, index % n)
}

// No two symbols are sent in the same place, so none is lost.
pub proof fn has_its_own_place(running: Layout, a: Size, b: Size) {
  require a != b

  claim running.place(a) != running.place(b)

  n = running.codeword
  if meaning.place(n, running.shape, a / n, a % n)
      == meaning.place(n, running.shape, b / n, b % n) {
    same_place(n, running.shape, a / n, a % n, b / n, b % n)
  }
}

// Wherever a burst begins, it damages no more of any codeword than a layout that survives it
// allows.
pub proof fn protects_every_codeword(
  running: Layout,
  burst: Size,
  strength: Size,
  number: Size,
  from: Int,
) {
  require meaning.survives(running.codeword, running.shape, burst, strength)

  claim range_list(0, running.codeword).count(symbol => {
    from <= meaning.place(running.codeword, running.shape, number, symbol) < from + burst
  }) <= strength

  n = running.codeword
  after_first = meaning.Position { value: from - meaning.start(n, running.shape, number) }
  prove meaning.damage(n, running.shape, after_first.value, burst) <= strength
}

proof fn waits_within_delay(n: Int, shape: Shape, number: Int, symbol: Int) {
  require 0 <= symbol < n, number >= 0

  claim 0
    <= meaning.place(n, shape, number, symbol) - (number * n + symbol)
    <= meaning.delay(n, shape)

  match shape {
    :rectangular(depth) => {
      mul_monotonic(symbol, n - 1, depth - 1)
      mul_monotonic(number % depth, depth - 1, n - 1)
      prove number * n == number / depth * depth * n + number % depth * n
    }
    :helical(depth) => mul_monotonic(symbol, n - 1, depth - 1)
    :staggered(lines, step) => mul_monotonic(symbol % lines, lines - 1, step * lines)
  }
}

proof fn same_place(n: Int, shape: Shape, a: Int, i: Int, b: Int, j: Int) {
  require 0 <= i < n, 0 <= j < n, a >= 0, b >= 0, meaning.suits(n, shape)
  require meaning.place(n, shape, a, i) == meaning.place(n, shape, b, j)

  claim a == b and i == j

  match shape {
    :rectangular(depth) => {
      same_digits(depth, a / depth * n + i, a % depth, b / depth * n + j, b % depth)
      same_digits(n, a / depth, i, b / depth, j)
    }
    :helical(depth) => {
      if i > j { no_early_multiple(n, depth, i - j, b - a) }
      if j > i { no_early_multiple(n, depth, j - i, a - b) }
      same_digits(n, a, 0, b, 0)
    }
    :staggered(lines, step) => {
      share = n / lines
      prove a * n == a * share * lines and b * n == b * share * lines
      same_digits(
        lines,
        a * share + i / lines + i % lines * step,
        i % lines,
        b * share + j / lines + j % lines * step,
        j % lines,
      )
      same_digits(n, a, i, b, j)
    }
  }
}

proof fn same_digits(base: Int, high: Int, low: Int, other_high: Int, other_low: Int) {
  require 0 <= low < base, 0 <= other_low < base
  require high * base + low == other_high * base + other_low

  claim high == other_high and low == other_low
}

// Euclid's lemma: it takes n steps of `depth` to reach a multiple of n.
proof fn no_early_multiple(n: Int, depth: Int, steps: Int, multiple: Int) {
  require 0 < steps < n, depth > 0, meaning.are_coprime(depth, n)
  decreases steps

  claim steps * depth != multiple * n

  if steps * depth == multiple * n {
    if n % steps > 0 {
      no_early_multiple(n, depth, n % steps, depth - n / steps * multiple)
    } else {
      factor = n / steps
      prove depth == multiple * factor
      prove depth % factor == 0 and n % factor == 0 and 2 <= factor <= n
    }
  }
}
