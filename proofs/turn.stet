// Which symbol comes out of a ring of blocks at each time, and why that's the layout's order.

import ../layout { Count, End, Layout }
import ../meaning
import ./arithmetic { digits }

// Blocks go in by rows and come out by columns. The first one starts to go in at time `first`.
pub spec data Turn { rows: Int, columns: Int, first: Int }
  where rows >= 1 and columns >= 1 and 0 <= first <= (rows - 1) * (columns - 1)

pub spec fn Turn.of(codeword: Count, depth: Count, end: End) -> Turn {
  match end {
    :sending => Turn { rows: depth, columns: codeword, first: 0 }
    :receiving => Turn { rows: codeword, columns: depth, first: (depth - 1) * (codeword - 1) }
  }
}

pub spec fn Turn.size(self) -> Int {
  claim result >= 1

  @rows * @columns
}

// How long after a block starts to go in it starts to come out.
pub spec fn Turn.lag(self) -> Int {
  claim 0 <= result < @size()

  (@rows - 1) * (@columns - 1)
}

// How many symbols of a block have come out at this time.
pub spec fn Turn.phase(self, time: Int) -> Int {
  opaque

  claim if time >= 0 { 0 <= result < @size() }

  (time + 2 * @size() - @first - @lag()) % @size()
}

// Where in a block the symbol is that comes out at this phase.
pub spec fn Turn.index(self, phase: Int) -> Int {
  opaque

  claim if 0 <= phase < @size() { 0 <= result < @size() and result <= phase + @lag() }

  phase % @rows * @columns + phase / @rows
}

// When the symbol went in that comes out at this time.
pub spec fn Turn.source(self, time: Int) -> Int {
  claim if time >= 0 { result <= time }

  time - @lag() - @phase(time) + @index(@phase(time))
}

pub proof fn phase_moves_on(turn: Turn, time: Int, more: Int) {
  require time >= 0, more >= 0, turn.phase(time) + more <= turn.size()

  claim turn.phase(time + more)
    == if turn.phase(time) + more == turn.size() { 0 } else { turn.phase(time) + more }
}

pub proof fn phase_after(turn: Turn, time: Int) {
  require time >= 0

  claim turn.phase(time) == (turn.phase(0) + time) % turn.size()
}

// Moving round a ring of two blocks moves round each block too.
pub proof fn wraps_twice(size: Int, at: Int, more: Int) {
  require 0 <= at < 2 * size, more >= 0

  spec moved = (at + more) % (2 * size)
  claim ((if at < size { at } else { at - size }) + more) % size
    == if moved < size { moved } else { moved - size }
}

proof fn turns_block(turn: Turn, block: Int, row: Int, column: Int) {
  require block >= 0, 0 <= row < turn.rows, 0 <= column < turn.columns

  spec start = turn.first + block * turn.size()
  claim turn.source(start + turn.lag() + column * turn.rows + row)
    == start + row * turn.columns + column

  phase = column * turn.rows + row
  digits(turn.size(), (block + 2) * turn.size() + phase, block + 2, phase)
}

pub proof fn follows_layout(running: Layout, depth: Count, end: End, index: Int) {
  require running.shape == :rectangular(depth), index >= 0

  claim Turn.of(running.codeword, depth, end).source(meaning.leaves(running, end, index))
    == meaning.enters(running, end, index)

  n = running.codeword
  (block, row, column) = (index / n / depth, index / n % depth, index % n)
  match end {
    :sending => turns_block(Turn.of(n, depth, end), block, row, column)
    :receiving => turns_block(Turn.of(n, depth, end), block, column, row)
  }
}
