// Tells whether a staggered layout survives a burst, without visiting every symbol.
//
// The symbols are dealt in rounds, one to each line. Codewords start on different lines unless the
// number of lines divides their length, and there are too many to try every burst on each.

import ./layout { Count }
import ./meaning
import ./proofs/shares { Burst }
import ./proofs/worst { Trial }

// Whether no run of `burst` places on the wire holds more than `strength` symbols of one codeword.
//
// The worst burst can be moved, along with its codeword, until it begins on a symbol of one chosen
// round, in one of the first few lines. The codeword can then be moved until it starts next to the
// first symbol of some round that's sent in or after that burst. So only those cases are tried.
pub fn survives(codeword: Count, lines: Count, step: Count, burst: Size, strength: Size) -> Bool {
  proved require meaning.delay(codeword, :staggered(lines, step)) <= 1 << 56

  claim never panics
  claim terminates
  claim result == meaning.survives(codeword, :staggered(lines, step), burst, strength)

  // A codeword can start on each line that's a multiple of this.
  spacing = codeword.gcd(lines)

  // A round's symbols are sent this far apart.
  stride = step * lines + 1
  last_round = codeword.ceil_div(lines)
  spec trial = Trial { n: codeword, lines, step, size: burst, strength, spacing, last_round }
  for line in 0..spacing {
    invariant every done in 0..line { trial.passes_line(done) }

    from = last_round * lines + line * stride
    for round in 0..last_round + 1 {
      invariant every done in 0..round { trial.passes_round(done, from) }

      edge = round * lines + (from - round * lines).ceil_div(stride)
      below = edge - edge % spacing
      prove edge == trial.edge(round, from)
      proof worst.case_can_happen(trial, below, from)
      proof worst.case_can_happen(trial, below + spacing, from)
      if damage(codeword, lines, step, below, from, burst) > strength { return false }
      if below < edge and damage(codeword, lines, step, below + spacing, from, burst) > strength {
        return false
      }
    }
  }

  proof worst.cases_are_enough(trial)
  true
}

// Returns how many symbols of the codeword that starts at index `first` are in a burst.
fn damage(codeword: Count, lines: Count, step: Count, first: Int, from: Int, burst: Size) -> Int {
  proved require lines * (lines - 1) * step <= 1 << 56, 0 <= first <= 1 << 60, 0 <= from <= 1 << 60

  claim never panics
  claim result == Burst { lines, step, from, size: burst }.damage(first, codeword)

  proof shares.lines_add_up(Burst { lines, step, from, size: burst }, first, codeword)
  end = first + codeword
  (overtaking(lines, step, first, from + burst) - overtaking(lines, step, first, from))
    - (overtaking(lines, step, end, from + burst) - overtaking(lines, step, end, from))
}

// Returns how many of the symbols from an index on are sent before a place.
fn overtaking(lines: Count, step: Count, index: Int, place: Int) -> Int {
  proved require lines * (lines - 1) * step <= 1 << 56, index >= 0, 0 <= place <= 1 << 61

  claim never panics
  claim result == shares.ahead(lines, lines, step, index, place) and 0 <= result <= place

  proof if place <= index {
    shares.sum_of_short_lines(lines, lines, step, index, place, 0)
  }

  if place <= index { return 0 }

  // Only this many lines are short enough. They still hold what was last dealt to them.
  short = min((place - index).ceil_div(step * lines), lines)
  proof shares.sum_of_short_lines(lines, lines, step, index, place, short)
  prove short * (short - 1) % 2 == 0 by { cases short % 2 }
  held = short * (short - 1) / 2 * step
  dealt(lines, short, place) - dealt(lines, short, index) - held
}

// Returns how many of the symbols before an index are dealt to the first `count` lines.
fn dealt(lines: Count, count: Int, index: Int) -> Int {
  index / lines * count + min(index % lines, count)
}
