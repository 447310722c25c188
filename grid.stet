// Moves symbols between a stream and the cells of a buffer.
//
// The stream is cut into rows of equal width, and each column of that grid is a run of adjacent
// cells. A table says where each column starts. A cell is a symbol's byte followed by its flag.
//
// A long piece of the stream is moved in bands of 8 rows, and a band in tiles of 16 columns, which
// are transposed in vector registers. The table has entries for two rows, so that a band can start
// in any column and still find its entries side by side.

pub const cell_size = 2
pub const band_rows = 8
const tile_width = 16
const entry_size = 8

// The size in bytes of one column of a band.
const run_size = band_rows * cell_size

// Returns the size in bytes of the table for a grid with this many columns.
pub fn table_size(width: Int) -> Int { 2 * width * entry_size }

fn width_of(table: [u8]) -> Int { table.size / (2 * entry_size) }

pub fn set_start(edit table: [u8], column: Size, cell: Size) {
  table.store_le64(column * entry_size, u64(cell * cell_size))
  table.store_le64((width_of(table) + column) * entry_size, u64((cell + 1) * cell_size))
}

// Returns the offset in bytes of the cell that an entry names. This one test stands for the several
// guards that using the offset would otherwise need.
inline fn entry(table: [u8], number: Int, greatest: Size) -> Size {
  claim result <= greatest

  offset = table.load_le64(number * entry_size)
  if offset > u64(greatest) { panic("a table names a cell that's outside the buffer") }
  Int(offset)
}

inline fn to_cell(byte: u8, flag: Bool) -> u16 { u16(byte) | (u16(flag) << 8) }

// Stores a piece of the stream in adjacent cells.
pub simd fn store_in_order(edit cells: [u8], bytes: [u8], flags: [Bool]) {
  require flags.size == bytes.size, cells.size == bytes.size * cell_size

  for symbol, byte in bytes {
    cells.store_le16(symbol * cell_size, to_cell(byte, flags[symbol]))
  }
}

// Stores a piece of the stream, whose first symbol is at position `from` in the grid.
pub fn scatter(edit cells: [u8], table: [u8], from: Size, bytes: [u8], flags: [Bool]) {
  require flags.size == bytes.size, has_rows_for(cells, table, from + bytes.size)

  each_part(table, from, bytes.size, (start, end, row_at, entries) => {
    if end - start > entries.size / entry_size {
      scatter_band(edit cells[row_at..], entries, bytes[start..end], flags[start..end])
    } else {
      scatter_row(edit cells[row_at..], entries, bytes[start..end], flags[start..end])
    }
  })
}

// Loads a piece of the stream, whose first symbol is at position `from` in the grid.
pub fn gather(cells: [u8], table: [u8], from: Size, edit bytes: [u8], edit flags: [Bool]) {
  require flags.size == bytes.size, has_rows_for(cells, table, from + bytes.size)

  each_part(table, from, bytes.size, (start, end, row_at, entries) => {
    if end - start > entries.size / entry_size {
      gather_band(cells[row_at..], entries, edit bytes[start..end], edit flags[start..end])
    } else {
      gather_row(cells[row_at..], entries, edit bytes[start..end], edit flags[start..end])
    }
  })
}

// Whether the grid has a column, and there are cells for a column that reaches as far as `end`.
fn has_rows_for(cells: [u8], table: [u8], end: Int) -> Bool {
  width_of(table) >= 1 and end.ceil_div(width_of(table)) <= cells.size / cell_size
}

// Cuts a piece into bands if it's large enough, or else into rows. `visit` gets each part's range
// in the piece, the offset in bytes of its first row, and the table's entries for that row.
inline fn each_part(table: [u8], from: Size, count: Size, visit: fn(Int, Int, Int, [u8])) {
  width = width_of(table)
  band = band_rows * width
  is_banded = width >= tile_width and count >= band
  for next in 0..count by if is_banded { band } else { width } {
    // The last band overlaps the one before, since moving a symbol twice does no harm.
    start = if is_banded { min(next, count - band) } else { next }
    end = if is_banded { start + band } else { min(start + width, count) }
    column = (from + start) % width
    entries = table[column * entry_size..(column + min(width, end - start)) * entry_size]
    visit(start, end, (from + start) / width * cell_size, entries)
  }
}

fn scatter_row(edit cells: [u8], entries: [u8], bytes: [u8], flags: [Bool]) {
  require flags.size == bytes.size, entries.size == bytes.size * entry_size, cells.size >= cell_size

  for column, byte in bytes {
    cells.store_le16(entry(entries, column, cells.size - cell_size), to_cell(byte, flags[column]))
  }
}

fn gather_row(cells: [u8], entries: [u8], edit bytes: [u8], edit flags: [Bool]) {
  require flags.size == bytes.size, entries.size == bytes.size * entry_size, cells.size >= cell_size

  for column in 0..bytes.size {
    cell = cells.load_le16(entry(entries, column, cells.size - cell_size))
    bytes[column] = u8.wrap(cell)
    flags[column] = cell > 0xff
  }
}

type Tile = [[u16; tile_width]; band_rows]

simd fn scatter_band(edit cells: [u8], entries: [u8], bytes: [u8], flags: [Bool]) {
  require flags.size == bytes.size, bytes.size >= band_rows * tile_width
  require entries.size == bytes.size / band_rows * entry_size, cells.size >= run_size

  width = bytes.size / band_rows
  for next in 0..width by tile_width {
    column = min(next, width - tile_width)
    var tile: Tile = [[0; tile_width]; band_rows]
    for row in 0..band_rows {
      at = row * width + column
      for k in 0..tile_width { tile[row][k] = to_cell(bytes[at + k], flags[at + k]) }
    }

    turned = transposed(tile)
    for row in 0..band_rows {
      left = entry(entries, column + row, cells.size - run_size)
      right = entry(entries, column + row + 8, cells.size - run_size)
      edit left_run = cells[left..left + run_size]
      for k in 0..8 { left_run.store_le16(k * cell_size, turned[row][k]) }
      edit right_run = cells[right..right + run_size]
      for k in 0..8 { right_run.store_le16(k * cell_size, turned[row][k + 8]) }
    }
  }
}

simd fn gather_band(cells: [u8], entries: [u8], edit bytes: [u8], edit flags: [Bool]) {
  require flags.size == bytes.size, bytes.size >= band_rows * tile_width
  require entries.size == bytes.size / band_rows * entry_size, cells.size >= run_size

  width = bytes.size / band_rows
  for next in 0..width by tile_width {
    column = min(next, width - tile_width)
    var tile: Tile = [[0; tile_width]; band_rows]
    for row in 0..band_rows {
      left = entry(entries, column + row, cells.size - run_size)
      right = entry(entries, column + row + 8, cells.size - run_size)
      left_run = cells[left..left + run_size]
      right_run = cells[right..right + run_size]
      for k in 0..tile_width {
        tile[row][k] = if k < 8 {
          left_run.load_le16(k * cell_size)
        } else {
          right_run.load_le16((k - 8) * cell_size)
        }
      }
    }

    turned = transposed(tile)
    for row in 0..band_rows {
      at = row * width + column
      for k in 0..tile_width { bytes[at + k] = u8.wrap(turned[row][k]) }
      for k in 0..tile_width { flags[at + k] = (turned[row][k] >> 8) & 1 == 1 }
    }
  }
}

// Transposes the left and right halves of a tile separately, each as a square of 8 by 8.
inline fn transposed(tile: Tile) -> Tile { zipped(zipped(zipped(tile))) }

// Merges each of the top four rows with the one four below it, a cell from each in turn. Each row
// of the result takes one unpack instruction.
inline fn zipped(tile: Tile) -> Tile {
  var merged: Tile = [[0; tile_width]; band_rows]
  for row in 0..band_rows {
    for k in 0..tile_width {
      from = k / 8 * 8 + row % 2 * 4 + k % 8 / 2
      merged[row][k] = if k % 2 == 0 { tile[row / 2][from] } else { tile[row / 2 + 4][from] }
    }
  }

  merged
}
