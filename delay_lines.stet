// Runs helical and staggered layouts, in which the wait of a symbol depends only on its column.
//
// Each column is a queue, which is written at its front and read some rows behind. The queues lie
// end to end, and all creep forward through the buffer by one cell a row. So none of them wraps,
// and one position serves for them all. When they reach the buffer's end, they're moved back.
//
// The buffer holds the table of the queues' fronts, the table of their backs, and then the cells.

import ./grid
import ./layout { Count, End, Layout }

// A layout with fewer lines is repeated across the grid, since short rows are slow.
const least_width = 48

// A piece of the stream is stored whole before any is loaded, so each queue has room for one.
const piece_rows = 16

// The last piece may be up to a band longer, so that it leaves nothing too short to be a band. And
// a piece that starts partway along a row reaches into one more.
const spare_rows = piece_rows + grid.band_rows + 1

pub type DelayLines {
  width: Count,
  // How many cells the queues take up.
  queued: Size,
  // How many symbols have passed since the queues were at the buffer's start.
  position: Size,
}

// `period` is the number of symbols after which the layout's waits repeat.
pub fn buffer_size(layout: Layout, period: Count) -> Int {
  width = width_for(period)
  queued = queued_cells(layout, width)
  2 * grid.table_size(width) + (queued + creep_rows(queued) + spare_rows) * grid.cell_size
}

fn width_for(period: Count) -> Int { least_width.round_up(period) }

// At either end, a symbol waits for half of the delay on average.
fn queued_cells(layout: Layout, width: Int) -> Int { layout.delay / 2 + width * spare_rows }

// Going this far between moves makes them cost at most four cells a row.
fn creep_rows(queued: Int) -> Int { queued / 4 }

// The buffer has to be all zeros.
pub fn DelayLines.new(layout: Layout, period: Count, end: End, edit buffer: [u8]) -> DelayLines {
  width = width_for(period)
  table_size = grid.table_size(width)
  var queued = 0
  for column in 0..width {
    place = layout.place(column)
    (enters, leaves) = match end {
      :sending => (column, place)
      :receiving => (place, column + layout.delay)
    }

    lag = leaves / width - enters / width
    grid.set_start(edit buffer[..table_size], enters % width, queued + lag)
    grid.set_start(edit buffer[table_size..2 * table_size], leaves % width, queued)
    queued += lag + spare_rows
  }

  DelayLines { width, queued, position: 0 }
}

// Puts symbols in, and overwrites them with as many that come out.
pub fn DelayLines.run(edit self, edit buffer: [u8], edit bytes: [u8], edit flags: [Bool]) {
  require flags.size == bytes.size

  cells_at = 2 * grid.table_size(@width)
  var done = 0
  while done < bytes.size {
    if @position / @width >= creep_rows(@queued) { @move_back(edit buffer[cells_at..]) }

    is_last = bytes.size - done < (piece_rows + grid.band_rows) * @width
    end = if is_last { bytes.size } else { done + piece_rows * @width }
    @run_piece(
      buffer[..cells_at],
      edit buffer[cells_at..],
      edit bytes[done..end],
      edit flags[done..end],
    )
    done = end
  }
}

fn DelayLines.run_piece(
  edit self,
  tables: [u8],
  edit cells: [u8],
  edit bytes: [u8],
  edit flags: [Bool],
) {
  grid.scatter(edit cells, tables[..tables.size / 2], @position, bytes, flags)
  grid.gather(cells, tables[tables.size / 2..], @position, edit bytes, edit flags)
  @position += bytes.size
}

fn DelayLines.move_back(edit self, edit cells: [u8]) {
  cells.copy_items(@position / @width * grid.cell_size, 0, @queued * grid.cell_size)
  @position %= @width
}
