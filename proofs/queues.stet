// How the queues of a set of delay lines lie in their cells, and what a piece does to them.

import ../grid { cell_size, holds_symbol, offset_for }
import ../layout { End, Layout }
import ../meaning
import ../proved
import ../symbol { Symbol, symbol_at, symbols }
import ./arithmetic { digits }

// A symbol goes in at one column of the grid, and comes out at another `lag` rows later. The one
// that comes out in row 0 is in the cell `back`.
pub spec data Queue { into: Int, out_of: Int, lag: Int, back: Int }

pub spec fn Queue.wait(self, width: Int) -> Int { @lag * width + @out_of - @into }

// The most rows that a piece can reach into.
const reach = 25

// Whether the queues lie in order in `queued` cells, each with room for a piece.
pub spec fn are_in_order(queues: [Queue], width: Int, queued: Int) -> Bool {
  (every queue in queues {
    0 <= queue.into < width
      and 0 <= queue.out_of < width
      and queue.lag >= Int(queue.into > queue.out_of)
      and 0 <= queue.back <= queued - queue.lag - reach
  })
    and every b in 0..queues.size {
      every a in 0..b {
        queues[a].back + queues[a].lag + reach <= queues[b].back
          and queues[a].into != queues[b].into
          and queues[a].out_of != queues[b].out_of
      }
    }
}

pub spec fn are_listed(queues: [Queue], width: Int, fronts: [u8], backs: [u8]) -> Bool {
  fronts.size == 16 * width and backs.size == 16 * width and every queue in queues {
    grid.starts_at(fronts, width, queue.into, queue.back + queue.lag)
      and grid.starts_at(backs, width, queue.out_of, queue.back)
  }
}

pub spec fn are_wired(queues: [Queue], queued: Int, fronts: [u8], backs: [u8]) -> Bool {
  queues.size >= 1
    and are_in_order(queues, queues.size, queued)
    and are_listed(queues, queues.size, fronts, backs)
}

// How many symbols have passed through a column before a position.
spec fn passed(width: Int, position: Int, column: Int) -> Int {
  require width >= 1

  position / width + Int(column < position % width)
}

// Whether the cell that a queue gives in some row has the symbol that went in `lag` rows before.
spec fn has_row(
  queue: Queue,
  width: Int,
  cells: [u8],
  taken: [Symbol],
  origin: Int,
  row: Int,
) -> Bool {
  opaque
  source = origin + (row - queue.lag) * width + queue.into
  source < 0 or (source < taken.size and holds_symbol(cells, queue.back + row, taken[source]))
}

// Whether the cells have each symbol that went in before position `stored`, and comes out from
// position `loaded` on.
pub spec fn hold(queues: [Queue], cells: [u8], taken: [Symbol], loaded: Int, stored: Int) -> Bool {
  width = queues.size
  every queue in queues {
    every row in passed(width, loaded, queue.out_of)
        ..passed(width, stored, queue.into) + queue.lag {
      has_row(queue, width, cells, taken, taken.size - stored, row)
    }
  }
}

// Whether these are the symbols that were due to come out from this time on.
pub spec fn gave(queues: [Queue], taken: [Symbol], from: Int, bytes: [u8], flags: [Bool]) -> Bool {
  bytes.size == flags.size and every at in 0..bytes.size {
    is_due(queues, taken, from + at, Symbol { byte: bytes[at], is_doubted: flags[at] })
  }
}

pub spec fn is_due(queues: [Queue], taken: [Symbol], time: Int, given: Symbol) -> Bool {
  every queue in queues {
    source = time - queue.wait(queues.size)
    if time % queues.size == queue.out_of and source >= 0 {
      source < taken.size and given == taken[source]
    }
  }
}

// There are as many queues as columns, so each column has one going in and one coming out.
pub proof fn cover_columns(queues: [Queue], queued: Int, fronts: [u8], backs: [u8]) {
  require are_wired(queues, queued, fronts, backs)

  claim every column in 0..queues.size {
    any queue in queues { queue.into == column }
  }

  claim every column in 0..queues.size {
    any queue in queues { queue.out_of == column }
  }

  claim grid.is_table(fronts) and grid.is_table(backs)

  pigeonhole_in_range(queues, queue => queue.into, 0, queues.size)
  pigeonhole_in_range(queues, queue => queue.out_of, 0, queues.size)
}

pub proof fn start_empty(queues: [Queue], cells: [u8], queued: Int) {
  require are_in_order(queues, queues.size, queued)

  claim hold(queues, cells, [], 0, 0)
}

// Returns which queue the symbol at a position goes into.
spec fn entered(queues: [Queue], position: Int) -> Int {
  opaque

  claim if queues.any(queue => queue.into == position % queues.size) {
    0 <= result < queues.size and queues[result].into == position % queues.size
  }

  queues.find_where(queue => queue.into == position % queues.size) else 0
}

// A symbol of a piece is stored just ahead of what its queue held, and within that queue's room.
proof fn is_stored_ahead(
  queues: [Queue],
  queued: Int,
  fronts: [u8],
  backs: [u8],
  from: Int,
  at: Int,
) {
  require are_wired(queues, queued, fronts, backs),
    0 <= from <= at < from + (reach - 1) * queues.size

  spec width = queues.size
  spec number = entered(queues, at)
  claim 0 <= number < width and queues[number].into == at % width
  claim offset_for(fronts, at)
    == (queues[number].back + queues[number].lag + at / width) * cell_size
  claim passed(width, from, at % width) <= at / width < from / width + reach

  cover_columns(queues, queued, fronts, backs)
}

pub proof fn piece_is_apart(
  queues: [Queue],
  queued: Int,
  fronts: [u8],
  backs: [u8],
  from: Int,
  to: Int,
) {
  require are_wired(queues, queued, fronts, backs),
    0 <= from <= to <= from + (reach - 1) * queues.size

  claim grid.cells_are_apart(fronts, from, to)

  prove every a in from..to, b in from..to {
    a == b or (offset_for(fronts, a) - offset_for(fronts, b)).abs() >= cell_size
  } by {
    is_stored_ahead(queues, queued, fronts, backs, from, a)
    is_stored_ahead(queues, queued, fronts, backs, from, b)
  }
}

// The cells that a piece uses are within the queues, which have crept on by a cell for each row.
pub proof fn piece_fits(
  queues: [Queue],
  queued: Int,
  fronts: [u8],
  backs: [u8],
  from: Int,
  to: Int,
  room: Int,
) {
  require are_wired(queues, queued, fronts, backs), 0 <= from <= to
  require (queued + to / queues.size) * cell_size <= room

  claim grid.cells_fit(fronts, from, to, room) and grid.cells_fit(backs, from, to, room)

  cover_columns(queues, queued, fronts, backs)
  prove every at in from..to {
    0 <= offset_for(fronts, at) <= room - cell_size
      and 0 <= offset_for(backs, at) <= room - cell_size
  } by {
    prove at / queues.size <= to / queues.size
  }
}

proof fn row_is_before(width: Int, position: Int, row: Int, column: Int) {
  require 0 <= column < width, position >= 0

  claim (row < passed(width, position, column)) == (row * width + column < position)
}

pub proof fn piece_is_stored(
  queues: [Queue],
  queued: Int,
  fronts: [u8],
  backs: [u8],
  before: [u8],
  cells: [u8],
  taken: [Symbol],
  from: Int,
  bytes: [u8],
  flags: [Bool],
) {
  spec to = from + bytes.size

  require are_wired(queues, queued, fronts, backs),
    from >= 0,
    bytes.size == flags.size,
    bytes.size <= (reach - 1) * queues.size
  require hold(queues, before, taken, from, from)
  require grid.holds_piece(cells, fronts, from, bytes, flags, bytes.size)
  require grid.only_cells_changed(cells, before, fronts, from, to)

  claim hold(queues, cells, taken + symbols(bytes, flags), from, to)

  width = queues.size
  longer = taken + symbols(bytes, flags)
  prove every number, queue in queues {
    every row in passed(width, from, queue.out_of)..passed(width, to, queue.into) + queue.lag {
      has_row(queue, width, cells, longer, taken.size - from, row)
    }
  } by {
    position = (row - queue.lag) * width + queue.into
    row_is_before(width, to, row - queue.lag, queue.into)
    if position < from {
      prove has_row(queue, width, before, taken, taken.size - from, row)
      prove every at in from..to {
        (offset_for(fronts, at) - (queue.back + row) * cell_size).abs() >= cell_size
      } by {
        is_stored_ahead(queues, queued, fronts, backs, from, at)
        cases entered(queues, at) == number
      }
    } else {
      digits(width, position, row - queue.lag, queue.into)
      prove grid.holds(
        cells,
        offset_for(fronts, from + (position - from)),
        bytes[position - from],
        flags[position - from],
      )
    }
  }
}

pub proof fn piece_is_loaded(
  queues: [Queue],
  queued: Int,
  fronts: [u8],
  backs: [u8],
  cells: [u8],
  taken: [Symbol],
  from: Int,
  bytes: [u8],
  flags: [Bool],
) {
  spec to = from + bytes.size

  require are_wired(queues, queued, fronts, backs), from >= 0, bytes.size == flags.size
  require taken.size >= to, (taken.size - to) % queues.size == 0
  require hold(queues, cells, taken, from, to),
    grid.gives_piece(cells, backs, from, bytes, flags, bytes.size)

  claim hold(queues, cells, taken, to, to)
    and gave(queues, taken, taken.size - bytes.size, bytes, flags)

  width = queues.size
  origin = taken.size - to

  prove every at in 0..bytes.size, queue in queues {
    source = origin + from + at - queue.wait(width)
    if (origin + from + at) % width == queue.out_of and source >= 0 {
      source < taken.size and Symbol { byte: bytes[at], is_doubted: flags[at] } == taken[source]
    }
  } by {
    row = (from + at) / width
    digits(width, origin + from + at, origin / width + row, (from + at) % width)
    prove has_row(queue, width, cells, taken, origin, row)
  }
}

pub proof fn are_moved_back(
  queues: [Queue],
  queued: Int,
  before: [u8],
  cells: [u8],
  taken: [Symbol],
  position: Int,
) {
  spec width = queues.size

  require width >= 1,
    are_in_order(queues, width, queued),
    position >= 0,
    hold(queues, before, taken, position, position)

  spec moved = position / width * cell_size

  require queued * cell_size <= cells.size, moved + queued * cell_size <= before.size
  require every i in 0..queued * cell_size { cells[i] == before[moved + i] }

  claim hold(queues, cells, taken, position % width, position % width)

  left = position % width
  prove every queue in queues {
    every row in passed(width, left, queue.out_of)..passed(width, left, queue.into) + queue.lag {
      has_row(queue, width, cells, taken, taken.size - left, row)
    }
  } by {
    prove has_row(queue, width, before, taken, taken.size - position, row + position / width)
  }
}

// Whether a layout's waits are the same in each row of a grid this wide.
pub spec fn repeats_after(running: Layout, width: Int) -> Bool {
  width >= 1 and match running.shape {
    :rectangular(_) => false
    :helical(_) => width % running.codeword == 0
    :staggered(lines, _) => width % lines == 0
  }
}

// Whether each queue carries the symbols of one column of a layout through one end.
pub spec fn carry(queues: [Queue], width: Int, running: Layout, end: End) -> Bool {
  repeats_after(running, width) and every column, queue in queues {
    queue.into == meaning.enters(running, end, column) % width
      and queue.out_of == meaning.leaves(running, end, column) % width
      and queue.lag
        == meaning.leaves(running, end, column) / width
          - meaning.enters(running, end, column) / width
  }
}

proof fn rows_are_alike(running: Layout, width: Int, row: Int, column: Int) {
  require repeats_after(running, width), row >= 0, column >= 0

  claim meaning.place_of(running, row * width + column)
    == row * width + meaning.place_of(running, column)

  period = if running.shape is :staggered(lines, _) { lines } else { running.codeword }
  digits(period, row * width + column, row * (width / period) + column / period, column % period)
}

// No two symbols of a row share a column, going in or coming out.
pub proof fn columns_differ(running: Layout, end: End, width: Int, a: Int, b: Int) {
  require repeats_after(running, width), 0 <= a < b < width

  claim meaning.enters(running, end, a) % width != meaning.enters(running, end, b) % width
  claim meaning.leaves(running, end, a) % width != meaning.leaves(running, end, b) % width

  (row_of_a, row_of_b) =
    (meaning.place_of(running, a) / width, meaning.place_of(running, b) / width)
  rows_are_alike(running, width, row_of_b, a)
  rows_are_alike(running, width, row_of_a, b)
  proved.places_differ(running, row_of_b * width + a, row_of_a * width + b)
}

pub proof fn follow_layout(queues: [Queue], running: Layout, end: End, index: Int) {
  spec width = queues.size

  require carry(queues, width, running, end), index >= 0

  spec queue = queues[index % width]
  claim meaning.leaves(running, end, index) % width == queue.out_of
  claim meaning.leaves(running, end, index) - queue.wait(width)
    == meaning.enters(running, end, index)

  (row, column) = (index / width, index % width)
  rows_are_alike(running, width, row, column)
}
