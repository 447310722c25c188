// What the parts of scatter and gather have done, and how those parts make up a piece.

part of grid

spec fn has_cell(cells: [u8], offset: Int, cell: u16) -> Bool {
  0 <= offset <= cells.size - cell_size and cell == cells[offset] + 256 * cells[offset + 1]
}

// Whether a row of a tile is the cells of one column of a band, and then of the column 8 after it.
spec fn has_runs(cells: [u8], entries: [u8], column: Int, row: TileRow) -> Bool {
  every k in 0..tile_width {
    if k < 8 {
      has_cell(cells, named(entries, column) + k * cell_size, row[k])
    } else {
      has_cell(cells, named(entries, column + 8) + (k - 8) * cell_size, row[k])
    }
  }
}

// Whether the first `count` symbols of one row of a band have been loaded.
spec fn gives_row(
  cells: [u8],
  entries: [u8],
  bytes: [u8],
  flags: [Bool],
  row: Int,
  count: Int,
) -> Bool {
  require flags.size == bytes.size, 0 <= row < band_rows, count <= bytes.size / band_rows

  first = row * (bytes.size / band_rows)
  every at in first..first + count {
    gives(cells, named(entries, at - first) + row * cell_size, bytes[at], flags[at])
  }
}

// Whether a part's entries, counted from its first row, name the same cells as the table does.
spec fn names_part(table: [u8], from: Int, count: Int, row_at: Int, entries: [u8]) -> Bool {
  width = entries.size / entry_size
  width >= 1 and every at in from..from + count {
    offset_for(table, at)
      == row_at + named(entries, (at - from) % width) + (at - from) / width * cell_size
  }
}

proof fn entries_name_part(table: [u8], from: Int, count: Int) {
  require is_table(table), from >= 0, count >= 1

  spec width = table.size / (2 * entry_size)
  spec column = from % width
  spec entries = table[column * entry_size..(column + min(width, count)) * entry_size]
  claim names_part(table, from, count, from / width * cell_size, entries)

  prove every at in from..from + count {
    offset_for(table, at)
      == from / width * cell_size
        + named(table, column + (at - from) % width)
        + (at - from) / width * cell_size
  } by {
    further_on(table, width, from, at - from)
  }
}

proof fn further_on(table: [u8], width: Int, from: Int, more: Int) {
  require is_table(table), table.size == 2 * width * entry_size, from >= 0, more >= 0

  spec column = from % width + more % width
  spec row = from / width + more / width
  claim offset_for(table, from + more) == named(table, column) + row * cell_size
}

spec fn is_joined(row: TileRow, bytes: [u8], flags: [Bool], at: Int) -> Bool {
  0 <= at
    and at + tile_width <= bytes.size
    and flags.size == bytes.size
    and every k in 0..tile_width { row[k] == bytes[at + k] + 256 * Int(flags[at + k]) }
}

// Whether one column of a band has been stored.
spec fn holds_column(cells: [u8], entries: [u8], bytes: [u8], flags: [Bool], column: Int) -> Bool {
  require flags.size == bytes.size, 0 <= column < bytes.size / band_rows

  every row in 0..band_rows {
    at = row * (bytes.size / band_rows) + column
    holds(cells, named(entries, column) + row * cell_size, bytes[at], flags[at])
  }
}

// Whether none of the runs of `size` bytes that begin at the entries overlap.
spec fn runs_are_apart(entries: [u8], size: Int) -> Bool {
  every a in 0..entries.size / entry_size {
    every b in 0..entries.size / entry_size {
      a == b or (named(entries, a) - named(entries, b)).abs() >= size
    }
  }
}

// Whether all of the runs of `size` bytes that begin at the entries are within `room`.
spec fn runs_fit(entries: [u8], size: Int, room: Int) -> Bool {
  every column in 0..entries.size / entry_size { named(entries, column) + size <= room }
}

spec fn only_runs_changed(cells: [u8], before: [u8], entries: [u8], size: Int) -> Bool {
  cells.size == before.size and every i in 0..cells.size {
    cells[i] == before[i]
      or any column in 0..entries.size / entry_size { 0 <= i - named(entries, column) < size }
  }
}

proof fn cell_of_part(
  table: [u8],
  from: Int,
  rows: Int,
  row_at: Int,
  entries: [u8],
  row: Int,
  column: Int,
) {
  require names_part(table, from, rows * (entries.size / entry_size), row_at, entries)
  require 0 <= row < rows, 0 <= column < entries.size / entry_size

  spec width = entries.size / entry_size
  claim 0 <= row * width + column < rows * width
  claim offset_for(table, from + row * width + column)
    == row_at + named(entries, column) + row * cell_size
}

proof fn part_fits(table: [u8], from: Int, rows: Int, row_at: Int, entries: [u8], room: Int) {
  require rows >= 1, names_part(table, from, rows * (entries.size / entry_size), row_at, entries)
  require cells_fit(table, from, from + rows * (entries.size / entry_size), room)

  claim runs_fit(entries, rows * cell_size, room - row_at) and row_at + rows * cell_size <= room

  prove every column in 0..entries.size / entry_size {
    named(entries, column) + rows * cell_size <= room - row_at
  } by {
    cell_of_part(table, from, rows, row_at, entries, rows - 1, column)
  }
}

proof fn part_is_apart(table: [u8], from: Int, rows: Int, row_at: Int, entries: [u8]) {
  require rows >= 1, names_part(table, from, rows * (entries.size / entry_size), row_at, entries)
  require cells_are_apart(table, from, from + rows * (entries.size / entry_size))

  claim runs_are_apart(entries, rows * cell_size)

  width = entries.size / entry_size
  prove every a in 0..width, b in 0..width {
    a == b or not 0 <= named(entries, a) - named(entries, b) < rows * cell_size
  } by {
    row = (named(entries, a) - named(entries, b)) / cell_size
    cell_of_part(table, from, rows, row_at, entries, 0, a)
    cell_of_part(table, from, rows, row_at, entries, row, b)
  }
}

proof fn part_changed(
  cells: [u8],
  before: [u8],
  table: [u8],
  from: Int,
  rows: Int,
  row_at: Int,
  entries: [u8],
) {
  require rows >= 1, names_part(table, from, rows * (entries.size / entry_size), row_at, entries)
  require cells.size == before.size, 0 <= row_at <= cells.size, cells[..row_at] == before[..row_at]
  require only_runs_changed(cells[row_at..], before[row_at..], entries, rows * cell_size)

  spec width = entries.size / entry_size
  claim only_cells_changed(cells, before, table, from, from + rows * width)

  prove every i in row_at..cells.size, column in 0..width {
    if 0 <= i - row_at - named(entries, column) < rows * cell_size {
      any at in from..from + rows * width { 0 <= i - offset_for(table, at) < cell_size }
    }
  } by {
    cell_of_part(
      table,
      from,
      rows,
      row_at,
      entries,
      (i - row_at - named(entries, column)) / cell_size,
      column,
    )
  }
}

proof fn band_is_held(
  cells: [u8],
  table: [u8],
  from: Int,
  row_at: Int,
  entries: [u8],
  bytes: [u8],
  flags: [Bool],
) {
  require flags.size == bytes.size,
    bytes.size == band_rows * (entries.size / entry_size),
    0 <= row_at <= cells.size
  require names_part(table, from, bytes.size, row_at, entries)
  require every column in 0..bytes.size / band_rows {
    holds_column(cells[row_at..], entries, bytes, flags, column)
  }

  claim holds_piece(cells, table, from, bytes, flags, bytes.size)
}

// Storing a part leaves the earlier ones in their cells.
proof fn one_more_part(
  cells: [u8],
  before: [u8],
  table: [u8],
  from: Int,
  bytes: [u8],
  flags: [Bool],
  start: Int,
  end: Int,
) {
  require flags.size == bytes.size, 0 <= start <= end <= bytes.size
  require cells_are_apart(table, from, from + bytes.size),
    holds_piece(before, table, from, bytes, flags, start)
  require only_cells_changed(cells, before, table, from + start, from + end)
  require holds_piece(cells, table, from + start, bytes[start..end], flags[start..end], end - start)

  claim holds_piece(cells, table, from, bytes, flags, end)
}
