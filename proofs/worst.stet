// Why the cases that `dealing.survives` tries are enough, and why each can really happen.

import ../layout { Count }
import ../meaning { Landing, dealt_place }
import ./arithmetic { digits }
import ./shares { Burst }

// What `survives` is asked, with the two numbers that it works out first.
pub spec data Trial {
  n: Count,
  lines: Count,
  step: Count,
  size: Size,
  strength: Size,
  spacing: Count,
  last_round: Int,
} where n % spacing == 0 and lines % spacing == 0 and last_round * lines >= n

pub spec fn Trial.burst(self, from: Int) -> Burst {
  Burst { lines: @lines, step: @step, from, size: @size }
}

// Whether the codeword that starts at index `first` can be mended after a burst.
pub spec fn Trial.mends(self, first: Int, from: Int) -> Bool {
  @burst(from).damage(first, @n) <= @strength
}

pub spec fn Trial.survives(self) -> Bool {
  meaning.survives(@n, :staggered(@lines, @step), @size, @strength)
}

pub spec fn Trial.stride(self) -> Int { @step * @lines + 1 }

// The index of a round's first symbol that's sent at or after a place, if it has enough lines.
pub spec fn Trial.edge(self, round: Int, from: Int) -> Int {
  round * @lines + shares.rounded_up(from - round * @lines, @stride())
}

pub spec fn Trial.passes_round(self, round: Int, from: Int) -> Bool {
  edge = @edge(round, from)
  below = edge - edge % @spacing
  @mends(below, from) and (below == edge or @mends(below + @spacing, from))
}

pub spec fn Trial.passes_line(self, line: Int) -> Bool {
  opaque
  every round in 0..@last_round + 1 {
    @passes_round(round, @last_round * @lines + line * @stride())
  }
}

pub spec fn Trial.passes(self) -> Bool {
  every line in 0..@spacing { @passes_line(line) }
}

pub proof fn cases_are_enough(trial: Trial) {
  require trial.passes()

  claim trial.survives()

  prove every hit: Landing {
    meaning.damage(trial.n, :staggered(trial.lines, trial.step), hit.number, hit.from, trial.size)
      <= trial.strength
  } by {
    from_anywhere(trial, hit.number * trial.n, hit.from)
  }
}

// A burst that doesn't begin on one of the codeword's symbols does as much damage one place later.
proof fn from_anywhere(trial: Trial, first: Int, from: Int) {
  require trial.passes(), first >= 0, first % trial.spacing == 0

  spec beyond = first + trial.n + trial.lines * trial.step * trial.lines

  decreases beyond - from

  claim trial.mends(first, from)

  if any index in first..first + trial.n { dealt_place(trial.lines, trial.step, index) == from } {
    prove every index in first..first + trial.n {
      if dealt_place(trial.lines, trial.step, index) == from { trial.mends(first, from) }
    } by {
      from_symbol(trial, first, index)
    }
  } else {
    one_later(trial, first, trial.n, from)
    if from < beyond { from_anywhere(trial, first, from + 1) }
  }
}

proof fn one_later(trial: Trial, first: Int, count: Int, from: Int) {
  require first >= 0
  require every i in first..first + count { dealt_place(trial.lines, trial.step, i) != from }
  decreases count

  claim trial.burst(from).damage(first, count) <= trial.burst(from + 1).damage(first, count)
  claim if from >= first + count + trial.lines * trial.step * trial.lines {
    trial.burst(from).damage(first, count) == 0
  }

  if count > 0 { one_later(trial, first, count - 1, from) }
}

// If the place before a burst has a symbol of the codeword, the burst may as well begin there. If
// not, it misses the earlier lines' shares, and can be moved toward the first line.
proof fn from_symbol(trial: Trial, first: Int, index: Int) {
  require trial.passes(), first % trial.spacing == 0, 0 <= first <= index < first + trial.n
  decreases index % trial.lines

  spec from = dealt_place(trial.lines, trial.step, index)
  claim trial.mends(first, from)

  (lines, spacing) = (trial.lines, trial.spacing)
  line = index % lines
  before = index + trial.step * lines - 1
  if line > 0 and before < first + trial.n {
    digits(lines, before, index / lines + trial.step, line - 1)
    from_symbol(trial, first, before)
    one_earlier(trial, first, trial.n, before)
  } else {
    back = line - line % spacing
    rounds = trial.last_round - index / lines
    moved_first = first - back + rounds * lines
    moved(trial, first, trial.n, from, back, rounds)
    slides(trial, line % spacing, moved_first)
  }
}

// Multiples that are less than one spacing apart are the same.
proof fn same_multiple(spacing: Count, a: Int, b: Int, times: Int) {
  require a % spacing == 0, b == times * spacing

  claim if a < b + spacing { a <= b }
  claim if a > b - spacing { a >= b }
}

// It gains the symbol at an index, and loses at most the one that's in its last place.
proof fn one_earlier(trial: Trial, first: Int, count: Int, index: Int) {
  require 0 <= first <= index
  decreases count

  spec from = dealt_place(trial.lines, trial.step, index)
  spec last = from + trial.size
  spec lost = last - last % trial.lines * trial.step * trial.lines
  claim trial.burst(from + 1).damage(first, count) + Int(index < first + count)
    <= trial.burst(from).damage(first, count) + Int(first <= lost < first + count)

  if count > 0 {
    one_earlier(trial, first, count - 1, index)
    i = first + count - 1
    place = dealt_place(trial.lines, trial.step, i)
    digits(trial.lines, place, i / trial.lines + i % trial.lines * trial.step, i % trial.lines)
  }
}

// A burst and a codeword can be moved together, on by some rounds and back by lines that it misses.
proof fn moved(trial: Trial, first: Int, count: Int, from: Int, back: Int, rounds: Int) {
  spec moved_first = first - back + rounds * trial.lines
  spec moved_from = from - back * trial.stride() + rounds * trial.lines

  require first >= 0, moved_first >= 0, back >= 0
  require every i in first..first + count {
    if trial.burst(from).covers(i) { i % trial.lines >= back }
  }

  decreases count

  claim trial.burst(from).damage(first, count) <= trial.burst(moved_from).damage(moved_first, count)

  if count > 0 {
    moved(trial, first, count - 1, from, back, rounds)
    i = first + count - 1
    if trial.burst(from).covers(i) {
      digits(trial.lines, moved_first + count - 1, i / trial.lines + rounds, i % trial.lines - back)
    }
  }
}

// Within a round, a burst covers one run of symbols, which begins at the edge. A codeword can start
// later by symbols that it misses, or earlier by ones that it covers, and be damaged no less.
proof fn slides(trial: Trial, line: Int, first: Int) {
  require 0 <= line < trial.spacing, trial.passes_line(line)
  require 0 <= first <= trial.last_round * trial.lines, first % trial.spacing == 0
  decreases trial.last_round * trial.lines - first

  spec from = trial.last_round * trial.lines + line * trial.stride()
  claim trial.mends(first, from)

  (lines, spacing, burst) = (trial.lines, trial.spacing, trial.burst(from))
  round = first / lines
  next = (round + 1) * lines
  edge = trial.edge(round, from)
  below = edge - edge % spacing
  above = if below == edge { edge } else { below + spacing }
  prove edge >= round * lines and trial.passes_round(round, from)
  prove if round == trial.last_round { edge == first + line and spacing <= lines }
  same_multiple(spacing, first, below, edge / spacing)
  same_multiple(spacing, first, below + spacing, edge / spacing + 1)
  if first <= edge < next {
    starts_later(burst, first, below, trial.n)
  } else if first > edge and burst.covers(first - 1) {
    starts_earlier(burst, first, above, trial.n)
  } else {
    prove every i in first..next { not burst.covers(i) } by {
      in_round(trial, round, from, if first > edge { first - 1 } else { i }, i)
    }

    starts_later(burst, first, next, trial.n)
    slides(trial, line, next)
  }
}

proof fn in_round(trial: Trial, round: Int, from: Int, a: Int, b: Int) {
  require round >= 0, round * trial.lines <= a <= b < (round + 1) * trial.lines

  spec place = dealt_place(trial.lines, trial.step, a)
  claim place <= dealt_place(trial.lines, trial.step, b)
  claim (place >= from) == (a >= trial.edge(round, from))

  digits(trial.lines, a, round, a - round * trial.lines)
}

proof fn starts_later(burst: Burst, first: Int, later: Int, n: Count) {
  require first <= later, every i in first..later { not burst.covers(i) }
  decreases later - first

  claim burst.damage(first, n) <= burst.damage(later, n)

  if first < later {
    starts_next(burst, first, n)
    starts_later(burst, first + 1, later, n)
  }
}

proof fn starts_earlier(burst: Burst, first: Int, earlier: Int, n: Count) {
  require earlier <= first, every i in earlier..first { burst.covers(i) }
  decreases first - earlier

  claim burst.damage(first, n) <= burst.damage(earlier, n)

  if earlier < first {
    starts_next(burst, earlier, n)
    starts_earlier(burst, first, earlier + 1, n)
  }
}

proof fn starts_next(burst: Burst, first: Int, count: Int) {
  require count >= 0
  decreases count

  claim burst.damage(first + 1, count) + Int(burst.covers(first))
    == burst.damage(first, count) + Int(burst.covers(first + count))

  if count > 0 { starts_next(burst, first, count - 1) }
}

// Some codeword starts on the same line as any multiple of the spacing does.
pub proof fn case_can_happen(trial: Trial, first: Int, from: Int) {
  require trial.spacing == trial.n.gcd(trial.lines), first >= 0, first % trial.spacing == 0

  claim if trial.survives() { trial.mends(first, from) }

  (n, lines) = (trial.n, trial.lines)
  mix = bezout(n, lines)
  prove trial.spacing % mix.divisor == 0
  times = first / trial.spacing * (trial.spacing / mix.divisor)
  spare = shares.rounded_up(-times * mix.of_a, lines)
  number = times * mix.of_a + spare * lines
  rounds = spare * n - times * mix.of_b

  // This codeword starts a whole number of rounds away from `first`.
  prove number * n == first + rounds * lines
  hit = Landing { number, from: from + rounds * lines }
  moved(trial, first, n, from, 0, rounds)
  shares.damages_codeword(trial.burst(hit.from), n, number, n)
  prove if trial.survives() {
    meaning.damage(n, :staggered(lines, trial.step), hit.number, hit.from, trial.size)
      <= trial.strength
  }
}

// A common divisor of two numbers that's a sum of their multiples, by Euclid's algorithm.
spec data Mix { divisor: Int, of_a: Int, of_b: Int, a_over: Int, b_over: Int }

spec fn bezout(a: Int, b: Int) -> Mix {
  opaque

  require a > 0, b >= 0
  decreases b

  claim 0 < result.divisor <= max(a, b) and result.divisor == result.of_a * a + result.of_b * b
  claim a == result.a_over * result.divisor and b == result.b_over * result.divisor

  if b == 0 {
    return Mix { divisor: a, of_a: 1, of_b: 0, a_over: 1, b_over: 0 }
  }

  rest = bezout(b, a % b)
  Mix {
    divisor: rest.divisor,
    of_a: rest.of_b,
    of_b: rest.of_a - a / b * rest.of_b,
    a_over: a / b * rest.a_over + rest.b_over,
    b_over: rest.a_over,
  }
}
