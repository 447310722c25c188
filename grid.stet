// Moves symbols between a stream and the cells of a buffer.
//
// The stream is cut into rows of equal width, and each column of that grid is a run of adjacent
// cells. A table says where each column starts. A cell is a symbol's byte followed by its flag.
//
// A long piece of the stream is moved in bands of 8 rows, and a band in tiles of 16 columns, which
// are transposed in vector registers. The table has entries for two rows, so that a band can start
// in any column and still find its entries side by side.

part proofs/grid

import ./symbol { Symbol }

pub const cell_size = 2
pub const band_rows = 8
const tile_width = 16
const entry_size = 8

// The size in bytes of one column of a band.
const run_size = band_rows * cell_size

// Returns the size in bytes of the table for a grid with this many columns.
pub fn table_size(width: Int) -> Int { 2 * width * entry_size }

fn width_of(table: [u8]) -> Int { table.size / (2 * entry_size) }

// The offset in bytes that an entry of a table names.
pub spec fn named(table: [u8], number: Int) -> Int {
  if 0 <= number < table.size / entry_size { table.load_le64(number * entry_size) } else { -1 }
}

// Whether both of a column's entries say that it starts at this cell.
pub spec fn starts_at(table: [u8], width: Int, column: Int, cell: Int) -> Bool {
  named(table, column) == cell * cell_size
    and named(table, width + column) == (cell + 1) * cell_size
}

// Whether a table's second row is one cell on from its first.
pub spec fn is_table(table: [u8]) -> Bool {
  width = table.size / (2 * entry_size)
  width >= 1 and table.size == 2 * width * entry_size and every column in 0..width {
    named(table, width + column) == named(table, column) + cell_size
  }
}

// The offset in bytes of the cell for a position in the grid.
pub spec fn offset_for(table: [u8], position: Int) -> Int {
  opaque
  width = table.size / (2 * entry_size)
  if width == 0 {
    -1
  } else {
    named(table, position % width) + position / width * cell_size
  }
}

// Whether the cell at this offset in bytes holds this symbol.
pub spec fn holds(cells: [u8], offset: Int, byte: u8, flag: Bool) -> Bool {
  0 <= offset <= cells.size - cell_size and cells[offset] == byte and cells[offset + 1] == u8(flag)
}

pub spec fn holds_symbol(cells: [u8], cell: Int, held: Symbol) -> Bool {
  holds(cells, cell * cell_size, held.byte, held.is_doubted)
}

// Whether loading that cell may give this symbol. If the cell's flag isn't 0 or 1, either will do.
pub spec fn gives(cells: [u8], offset: Int, byte: u8, flag: Bool) -> Bool {
  0 <= offset <= cells.size - cell_size
    and cells[offset] == byte
    and (cells[offset + 1] > 1 or cells[offset + 1] == u8(flag))
}

// Whether the first `count` symbols of a piece are what their cells give.
pub spec fn gives_piece(
  cells: [u8],
  table: [u8],
  from: Int,
  bytes: [u8],
  flags: [Bool],
  count: Int,
) -> Bool {
  require count <= bytes.size, count <= flags.size

  every at in 0..count {
    gives(cells, offset_for(table, from + at), bytes[at], flags[at])
  }
}

// Whether the first `count` symbols of a piece are in their cells.
pub spec fn holds_piece(
  cells: [u8],
  table: [u8],
  from: Int,
  bytes: [u8],
  flags: [Bool],
  count: Int,
) -> Bool {
  require count <= bytes.size, count <= flags.size

  every at in 0..count {
    holds(cells, offset_for(table, from + at), bytes[at], flags[at])
  }
}

// Whether no two of the positions from..to have cells that overlap.
pub spec fn cells_are_apart(table: [u8], from: Int, to: Int) -> Bool {
  every a in from..to {
    every b in from..to {
      a == b or (offset_for(table, a) - offset_for(table, b)).abs() >= cell_size
    }
  }
}

// Whether each of the positions from..to has a cell that's within `size` bytes.
pub spec fn cells_fit(table: [u8], from: Int, to: Int, size: Int) -> Bool {
  is_table(table) and every at in from..to { 0 <= offset_for(table, at) <= size - cell_size }
}

// Whether each byte is as it was, unless it's in the cell for one of the positions from..to.
pub spec fn only_cells_changed(cells: [u8], before: [u8], table: [u8], from: Int, to: Int) -> Bool {
  cells.size == before.size and every i in 0..cells.size {
    cells[i] == before[i] or any at in from..to { 0 <= i - offset_for(table, at) < cell_size }
  }
}

pub fn set_start(edit table: [u8], column: Size, cell: Size) {
  spec width = (old table).size / (2 * entry_size)
  claim if column < width { starts_at(table, width, column, cell) }
  claim every other in 0..2 * width {
    other == column or other == width + column or named(table, other) == named(old table, other)
  }

  table.store_le64(column * entry_size, u64(cell * cell_size))
  table.store_le64((width_of(table) + column) * entry_size, u64((cell + 1) * cell_size))
}

// Returns the offset in bytes of the cell that an entry names. This one test stands for the several
// guards that using the offset would otherwise need.
inline fn entry(table: [u8], number: Int, greatest: Size) -> Size {
  claim result <= greatest and result == named(table, number)

  offset = table.load_le64(number * entry_size)
  if offset > u64(greatest) { panic("a table names a cell that's outside the buffer") }
  Int(offset)
}

inline fn to_cell(byte: u8, flag: Bool) -> u16 {
  claim result == byte + 256 * Int(flag)

  u16(byte) | (u16(flag) << 8)
}

// Stores a piece of the stream in adjacent cells.
pub simd fn store_in_order(edit cells: [u8], bytes: [u8], flags: [Bool]) {
  require flags.size == bytes.size, cells.size == bytes.size * cell_size

  claim every at in 0..bytes.size { holds(cells, at * cell_size, bytes[at], flags[at]) }

  for symbol, byte in bytes {
    cells.store_le16(symbol * cell_size, to_cell(byte, flags[symbol]))
  }
}

// Stores a piece of the stream, whose first symbol is at position `from` in the grid.
pub fn scatter(edit cells: [u8], table: [u8], from: Size, bytes: [u8], flags: [Bool]) {
  require flags.size == bytes.size, has_rows_for(cells, table, from + bytes.size)
  proved require cells_fit(table, from, from + bytes.size, cells.size)

  spec is_sound = cells_are_apart(table, from, from + bytes.size)
  claim never panics
  claim terminates
  claim if is_sound {
    holds_piece(cells, table, from, bytes, flags, bytes.size)
      and only_cells_changed(cells, old cells, table, from, from + bytes.size)
  }

  each_part(table, from, bytes.size, (done, start, end, row_at, entries) => {
    invariant if is_sound {
      holds_piece(cells, table, from, bytes, flags, min(done, bytes.size))
        and only_cells_changed(cells, old cells, table, from, from + bytes.size)
    }

    spec before = cells
    if end - start > entries.size / entry_size {
      proof if is_sound {
        part_is_apart(table, from + start, band_rows, row_at, entries)
      }

      proof part_fits(table, from + start, band_rows, row_at, entries, cells.size)
      scatter_band(edit cells[row_at..], entries, bytes[start..end], flags[start..end])
      proof if is_sound {
        band_is_held(
          cells,
          table,
          from + start,
          row_at,
          entries,
          bytes[start..end],
          flags[start..end],
        )
        part_changed(cells, before, table, from + start, band_rows, row_at, entries)
      }
    } else {
      proof if is_sound { part_is_apart(table, from + start, 1, row_at, entries) }
      proof part_fits(table, from + start, 1, row_at, entries, cells.size)
      scatter_row(edit cells[row_at..], entries, bytes[start..end], flags[start..end])
      proof if is_sound {
        part_changed(cells, before, table, from + start, 1, row_at, entries)
      }
    }

    proof if is_sound {
      one_more_part(cells, before, table, from, bytes, flags, start, end)
    }
  })
}

// Loads a piece of the stream, whose first symbol is at position `from` in the grid.
pub fn gather(cells: [u8], table: [u8], from: Size, edit bytes: [u8], edit flags: [Bool]) {
  require flags.size == bytes.size, has_rows_for(cells, table, from + bytes.size)
  proved require cells_fit(table, from, from + bytes.size, cells.size)

  claim never panics
  claim terminates
  claim gives_piece(cells, table, from, bytes, flags, bytes.size)

  each_part(table, from, bytes.size, (done, start, end, row_at, entries) => {
    invariant gives_piece(cells, table, from, bytes, flags, min(done, bytes.size))

    prove names_part(table, from + start, end - start, row_at, entries)
    if end - start > entries.size / entry_size {
      proof part_fits(table, from + start, band_rows, row_at, entries, cells.size)
      gather_band(cells[row_at..], entries, edit bytes[start..end], edit flags[start..end])
    } else {
      proof part_fits(table, from + start, 1, row_at, entries, cells.size)
      gather_row(cells[row_at..], entries, edit bytes[start..end], edit flags[start..end])
    }
  })
}

// Whether the grid has a column, and there are cells for a column that reaches as far as `end`.
fn has_rows_for(cells: [u8], table: [u8], end: Int) -> Bool {
  width_of(table) >= 1 and end.ceil_div(width_of(table)) <= cells.size / cell_size
}

// Cuts a piece into bands if it's large enough, or else into rows. `visit` gets how many symbols
// are done, the next part's range in the piece, the offset in bytes of its first row, and the
// table's entries for that row.
inline fn each_part(table: [u8], from: Size, count: Size, visit: fn(Int, Int, Int, Int, [u8])) {
  width = width_of(table)
  band = band_rows * width
  is_banded = width >= tile_width and count >= band
  for next in 0..count by if is_banded { band } else { width } {
    // The last band overlaps the one before, since moving a symbol twice does no harm.
    start = if is_banded { min(next, count - band) } else { next }
    end = if is_banded { start + band } else { min(start + width, count) }
    column = (from + start) % width
    entries = table[column * entry_size..(column + min(width, end - start)) * entry_size]
    proof if is_table(table) { entries_name_part(table, from + start, end - start) }
    visit(next, start, end, (from + start) / width * cell_size, entries)
  }
}

fn scatter_row(edit cells: [u8], entries: [u8], bytes: [u8], flags: [Bool]) {
  require flags.size == bytes.size, entries.size == bytes.size * entry_size, cells.size >= cell_size
  proved require runs_fit(entries, cell_size, cells.size)

  claim never panics
  claim only_runs_changed(cells, old cells, entries, cell_size)
  claim if runs_are_apart(entries, cell_size) {
    every at in 0..bytes.size { holds(cells, named(entries, at), bytes[at], flags[at]) }
  }

  for column, byte in bytes {
    cells.store_le16(entry(entries, column, cells.size - cell_size), to_cell(byte, flags[column]))
  }
}

fn gather_row(cells: [u8], entries: [u8], edit bytes: [u8], edit flags: [Bool]) {
  require flags.size == bytes.size, entries.size == bytes.size * entry_size, cells.size >= cell_size
  proved require runs_fit(entries, cell_size, cells.size)

  claim never panics
  claim every at in 0..bytes.size { gives(cells, named(entries, at), bytes[at], flags[at]) }

  for column in 0..bytes.size {
    cell = cells.load_le16(entry(entries, column, cells.size - cell_size))
    bytes[column] = u8.wrap(cell)
    flags[column] = cell > 0xff
  }
}

type TileRow = [u16; tile_width]
type Tile = [TileRow; band_rows]

simd fn scatter_band(edit cells: [u8], entries: [u8], bytes: [u8], flags: [Bool]) {
  require flags.size == bytes.size, bytes.size >= band_rows * tile_width
  require entries.size == bytes.size / band_rows * entry_size, cells.size >= run_size
  proved require runs_fit(entries, run_size, cells.size)

  claim never panics
  claim only_runs_changed(cells, old cells, entries, run_size)
  claim if runs_are_apart(entries, run_size) {
    every done in 0..bytes.size / band_rows { holds_column(cells, entries, bytes, flags, done) }
  }

  width = bytes.size / band_rows
  for next in 0..width by tile_width {
    invariant if runs_are_apart(entries, run_size) {
      every done in 0..min(next, width) { holds_column(cells, entries, bytes, flags, done) }
    }

    column = min(next, width - tile_width)
    turned = transposed(join_rows(bytes, flags, width, column))
    for row in 0..band_rows {
      invariant if runs_are_apart(entries, run_size) {
        every done in 0..column + tile_width {
          if done < column + row or column + 8 <= done < column + 8 + row {
            holds_column(cells, entries, bytes, flags, done)
          }
        }
      }

      left = entry(entries, column + row, cells.size - run_size)
      right = entry(entries, column + row + 8, cells.size - run_size)
      store_run(edit cells, left, turned[row], 0)
      prove holds_column(cells, entries, bytes, flags, column + row)
      store_run(edit cells, right, turned[row], 8)
    }
  }
}

inline fn join_rows(bytes: [u8], flags: [Bool], width: Size, column: Size) -> Tile {
  require flags.size == bytes.size, width == bytes.size / band_rows, column + tile_width <= width

  claim every row in 0..band_rows { is_joined(result[row], bytes, flags, row * width + column) }

  var tile: Tile = [[0; tile_width]; band_rows]
  for row in 0..band_rows {
    at = row * width + column
    for k in 0..tile_width { tile[row][k] = to_cell(bytes[at + k], flags[at + k]) }
  }

  tile
}

// Stores the half of a row that begins at `first` in adjacent cells.
inline fn store_run(edit cells: [u8], at: Size, row: TileRow, first: Size) {
  require at + run_size <= cells.size, first <= 8

  claim every k in 0..8 { has_cell(cells, at + k * cell_size, row[first + k]) }
  claim every i in 0..cells.size { at <= i < at + run_size or cells[i] == (old cells)[i] }

  edit run = cells[at..at + run_size]
  for k in 0..8 { run.store_le16(k * cell_size, row[first + k]) }
}

simd fn gather_band(cells: [u8], entries: [u8], edit bytes: [u8], edit flags: [Bool]) {
  require flags.size == bytes.size, bytes.size >= band_rows * tile_width
  require entries.size == bytes.size / band_rows * entry_size, cells.size >= run_size
  proved require runs_fit(entries, run_size, cells.size)

  claim never panics
  claim every row in 0..band_rows {
    gives_row(cells, entries, bytes, flags, row, bytes.size / band_rows)
  }

  width = bytes.size / band_rows
  for next in 0..width by tile_width {
    invariant every row in 0..band_rows {
      gives_row(cells, entries, bytes, flags, row, min(next, width))
    }

    column = min(next, width - tile_width)
    turned = transposed(load_columns(cells, entries, column))

    for row in 0..band_rows {
      invariant every other in 0..band_rows {
        gives_row(
          cells,
          entries,
          bytes,
          flags,
          other,
          if other < row { column + tile_width } else { next },
        )
      }

      split_row(turned[row], edit bytes, edit flags, row * width + column)
    }
  }
}

// Each row of the result has two columns of a band, which are 8 apart.
inline fn load_columns(cells: [u8], entries: [u8], column: Size) -> Tile {
  require cells.size >= run_size

  claim every row in 0..band_rows { has_runs(cells, entries, column + row, result[row]) }

  var tile: Tile = [[0; tile_width]; band_rows]
  for row in 0..band_rows {
    left = entry(entries, column + row, cells.size - run_size)
    right = entry(entries, column + row + 8, cells.size - run_size)
    left_run = cells[left..left + run_size]
    right_run = cells[right..right + run_size]
    for k in 0..tile_width {
      tile[row][k] = if k < 8 {
        left_run.load_le16(k * cell_size)
      } else {
        right_run.load_le16((k - 8) * cell_size)
      }
    }
  }

  tile
}

inline fn split_row(row: TileRow, edit bytes: [u8], edit flags: [Bool], at: Size) {
  require flags.size == bytes.size, at + tile_width <= bytes.size

  claim every i in 0..bytes.size {
    if at <= i < at + tile_width {
      bytes[i] == row[i - at] % 256 and flags[i] == (row[i - at] / 256 % 2 == 1)
    } else {
      bytes[i] == (old bytes)[i] and flags[i] == (old flags)[i]
    }
  }

  for k in 0..tile_width { bytes[at + k] = u8.wrap(row[k]) }
  for k in 0..tile_width { flags[at + k] = (row[k] >> 8) & 1 == 1 }
}

// Transposes the left and right halves of a tile separately, each as a square of 8 by 8.
inline fn transposed(tile: Tile) -> Tile {
  claim every row in 0..band_rows {
    every k in 0..tile_width {
      result[row][k] == if k < 8 { tile[k][row] } else { tile[k - 8][row + 8] }
    }
  }

  zipped(zipped(zipped(tile)))
}

// Merges each of the top four rows with the one four below it, a cell from each in turn. Each row
// of the result takes one unpack instruction.
inline fn zipped(tile: Tile) -> Tile {
  var merged: Tile = [[0; tile_width]; band_rows]
  for row in 0..band_rows {
    for k in 0..tile_width {
      from = k / 8 * 8 + row % 2 * 4 + k % 8 / 2
      merged[row][k] = if k % 2 == 0 { tile[row / 2][from] } else { tile[row / 2 + 4][from] }
    }
  }

  merged
}
