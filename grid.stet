// Moves symbols between a stream and the cells of a buffer.
//
// The stream is cut into rows of equal width, and each column of that grid is a run of adjacent
// cells. A table says where each column starts. A cell is a symbol's byte followed by its flag.

pub const cell_size = 2
const entry_size = 8

// Returns the size in bytes of the table for a grid with this many columns.
pub fn table_size(width: Int) -> Int { width * entry_size }

fn width_of(table: [u8]) -> Int { table.size / entry_size }

pub fn set_start(edit table: [u8], column: Size, cell: Size) {
  table.store_le64(column * entry_size, u64(cell * cell_size))
}

// Stores a piece of the stream, whose first symbol is at position `from` in the grid.
pub fn scatter(edit cells: [u8], table: [u8], from: Size, bytes: [u8], flags: [Bool]) {
  require flags.size == bytes.size

  each_cell(table, from, bytes.size, (symbol, at) => {
    cells.store_le16(at, u16(bytes[symbol]) | (u16(flags[symbol]) << 8))
  })
}

// Loads a piece of the stream, whose first symbol is at position `from` in the grid.
pub fn gather(cells: [u8], table: [u8], from: Size, edit bytes: [u8], edit flags: [Bool]) {
  require flags.size == bytes.size

  each_cell(table, from, bytes.size, (symbol, at) => {
    cell = cells.load_le16(at)
    bytes[symbol] = u8.wrap(cell)
    flags[symbol] = cell > 0xff
  })
}

// Calls `visit` with the number of each symbol of a piece, and the offset in bytes of its cell.
inline fn each_cell(table: [u8], from: Size, count: Size, visit: fn(Int, Int)) {
  width = width_of(table)
  var row = from / width, column = from % width, done = 0
  while done < count {
    run = min(count - done, width - column)
    for k in 0..run {
      visit(done + k, Int(table.load_le64((column + k) * entry_size)) + row * cell_size)
    }

    done += run
    row += 1
    column = 0
  }
}

// Stores a piece of the stream in adjacent cells.
pub fn store_in_order(edit cells: [u8], bytes: [u8], flags: [Bool]) {
  require flags.size == bytes.size, cells.size == bytes.size * cell_size

  for symbol, byte in bytes {
    cells[symbol * cell_size] = byte
    cells[symbol * cell_size + 1] = u8(flags[symbol])
  }
}
