// What the parts of scatter and gather have done, and how those parts make up a piece.

part of grid

spec fn has_cell(cells: [u8], offset: Int, cell: u16) -> Bool {
  0 <= offset <= cells.size - cell_size and cell == cells[offset] + 256 * cells[offset + 1]
}

// Whether a row of a tile is the cells of one column of a band, and then of the column 8 after it.
spec fn has_runs(cells: [u8], entries: [u8], column: Int, row: TileRow) -> Bool {
  every k in 0..tile_width {
    if k < 8 {
      has_cell(cells, named(entries, column) + k * cell_size, row[k])
    } else {
      has_cell(cells, named(entries, column + 8) + (k - 8) * cell_size, row[k])
    }
  }
}

// Whether the first `count` symbols of one row of a band have been loaded.
spec fn gives_row(
  cells: [u8],
  entries: [u8],
  bytes: [u8],
  flags: [Bool],
  row: Int,
  count: Int,
) -> Bool {
  require flags.size == bytes.size, 0 <= row < band_rows, count <= bytes.size / band_rows

  first = row * (bytes.size / band_rows)
  every at in first..first + count {
    gives(cells, named(entries, at - first) + row * cell_size, bytes[at], flags[at])
  }
}

// Whether a part's entries, counted from its first row, name the same cells as the table does.
spec fn names_part(table: [u8], from: Int, count: Int, row_at: Int, entries: [u8]) -> Bool {
  width = entries.size / entry_size
  width >= 1 and every at in from..from + count {
    offset_for(table, at)
      == row_at + named(entries, (at - from) % width) + (at - from) / width * cell_size
  }
}

proof fn entries_name_part(table: [u8], from: Int, count: Int) {
  require is_table(table), from >= 0, count >= 1

  spec width = table.size / (2 * entry_size)
  spec column = from % width
  spec entries = table[column * entry_size..(column + min(width, count)) * entry_size]
  claim names_part(table, from, count, from / width * cell_size, entries)

  prove every at in from..from + count {
    offset_for(table, at)
      == from / width * cell_size
        + named(table, column + (at - from) % width)
        + (at - from) / width * cell_size
  } by {
    further_on(table, width, from, at - from)
  }
}

proof fn further_on(table: [u8], width: Int, from: Int, more: Int) {
  require is_table(table), table.size == 2 * width * entry_size, from >= 0, more >= 0

  spec column = from % width + more % width
  spec row = from / width + more / width
  claim offset_for(table, from + more) == named(table, column) + row * cell_size

  unfold offset_for(table, from + more)
  if column < width {
    digits(width, from + more, row, column)
  } else {
    digits(width, from + more, row + 1, column - width)
  }
}

pub proof fn digits(width: Int, position: Int, row: Int, column: Int) {
  require 0 <= column < width, row >= 0, position == row * width + column

  claim position / width == row and position % width == column
}
