// A burst's damage to a staggered layout is the sum of its damage to each line's share.

import ../layout { Count }
import ../meaning { dealt_place }

pub spec fn rounded_up(a: Int, b: Int) -> Int {
  opaque

  require b > 0

  claim result * b - b < a <= result * b

  if a > 0 { (a + b - 1) / b } else { -(-a / b) }
}

// How many turns a line has had before an index, or before a place.
pub spec fn turns(lines: Count, line: Int, at: Int) -> Int { rounded_up(at - line, lines) }

// How many of the symbols from an index on are sent before a place, by the first `count` lines.
pub spec fn ahead(count: Int, lines: Count, step: Count, index: Int, place: Int) -> Int {
  if count <= 0 { return 0 }
  line = count - 1
  ahead(line, lines, step, index, place)
    + max(0, turns(lines, line, place) - line * step - turns(lines, line, index))
}

// A run of places on the wire of a staggered layout.
pub spec data Burst { lines: Count, step: Count, from: Int, size: Int } where size >= 0

pub spec fn Burst.covers(self, index: Int) -> Bool {
  @from <= dealt_place(@lines, @step, index) < @from + @size
}

// How many of the `count` symbols from index `first` on it covers.
pub spec fn Burst.damage(self, first: Int, count: Int) -> Int {
  claim 0 <= result <= max(0, count)

  if count <= 0 { 0 } else { @damage(first, count - 1) + Int(@covers(first + count - 1)) }
}

// The same for the symbols first..end, in just the first `count` lines.
pub spec fn Burst.damage_by_lines(self, count: Int, first: Int, end: Int) -> Int {
  (ahead(count, @lines, @step, first, @from + @size) - ahead(count, @lines, @step, first, @from))
    - (ahead(count, @lines, @step, end, @from + @size) - ahead(count, @lines, @step, end, @from))
}

pub proof fn damages_codeword(burst: Burst, n: Count, number: Int, count: Int) {
  require count >= 0
  decreases count

  claim burst.damage(number * n, count) == range_list(0, count).count(symbol => {
    burst.from
      <= meaning.place(n, :staggered(burst.lines, burst.step), number, symbol)
      < burst.from + burst.size
  })

  if count > 0 { damages_codeword(burst, n, number, count - 1) }
}

pub proof fn lines_add_up(burst: Burst, first: Int, count: Int) {
  require first >= 0, count >= 0
  decreases count

  claim burst.damage(first, count) == burst.damage_by_lines(burst.lines, first, first + count)

  if count > 0 {
    lines_add_up(burst, first, count - 1)
    one_more_symbol(burst.lines, burst.lines, burst.step, first + count - 1, burst.from)
  }
}

proof fn one_more_symbol(count: Int, lines: Count, step: Count, index: Int, place: Int) {
  require index >= 0, 0 <= count <= lines
  decreases count

  claim ahead(count, lines, step, index, place) - ahead(count, lines, step, index + 1, place)
    == Int(index % lines < count and dealt_place(lines, step, index) < place)

  if count > 0 {
    line = count - 1
    one_more_symbol(line, lines, step, index, place)
    turns_so_far(lines, line, index / lines, index % lines)
    has_had_turn(lines, line, place, index / lines + line * step)
  }
}

pub proof fn turns_so_far(lines: Count, line: Int, rounds: Int, extra: Int) {
  require 0 <= line < lines, 0 <= extra <= lines

  claim turns(lines, line, rounds * lines + extra) == rounds + Int(line < extra)
}

pub proof fn has_had_turn(lines: Count, line: Int, at: Int, round: Int) {
  claim (round < turns(lines, line, at)) == (round * lines + line < at)
}

pub proof fn turns_keep_order(lines: Count, line: Int, a: Int, b: Int, rounds: Int) {
  claim if a + rounds * lines <= b { turns(lines, line, a) + rounds <= turns(lines, line, b) }
  claim if a + rounds * lines >= b { turns(lines, line, a) + rounds >= turns(lines, line, b) }
}

// The lines that are ahead are the first `short`, and what they're ahead by has a closed form.
pub proof fn sum_of_short_lines(
  count: Int,
  lines: Count,
  step: Count,
  index: Int,
  place: Int,
  short: Int,
) {
  require 0 <= count <= lines, index >= 0, short >= 0
  require short == lines or place - index <= short * step * lines
  require short == 0 or place - index > (short - 1) * step * lines
  decreases count

  spec summed = min(count, short)
  claim 2 * ahead(count, lines, step, index, place)
    == if short == 0 {
      0
    } else {
      2 * (dealt(lines, summed, place) - dealt(lines, summed, index)) - summed * (summed - 1) * step
    }

  if count > 0 {
    line = count - 1
    sum_of_short_lines(line, lines, step, index, place, short)
    turns_keep_order(lines, line, index, place, line * step)
    if line < short {
      prove line * step * lines <= (short - 1) * step * lines
      turns_so_far(lines, line, index / lines, index % lines)
      turns_so_far(lines, line, place / lines, place % lines)
    }
  }
}

spec fn dealt(lines: Count, count: Int, index: Int) -> Int {
  index / lines * count + min(index % lines, count)
}
