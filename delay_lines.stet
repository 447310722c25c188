// Runs helical and staggered layouts, in which the wait of a symbol depends only on its column.
//
// Each column is a queue, which is written at its front and read some rows behind. The queues lie
// end to end, and all creep forward through the buffer by one cell a row. So none of them wraps,
// and one position serves for them all. When they reach the buffer's end, they're moved back.
//
// The buffer holds the table of the queues' fronts, the table of their backs, and then the cells.

import ./grid
import ./layout { Count, Elapsed, End, Layout }
import ./proofs/lags
import ./proofs/queues { Queue }
import ./proved
import ./symbol { Symbol, fillers, symbols }

// A layout with fewer lines is repeated across the grid, since short rows are slow.
const least_width = 48

// A piece of the stream is stored whole before any is loaded, so each queue has room for one.
const piece_rows = 16

// The last piece may be up to a band longer, so that it leaves nothing too short to be a band. And
// a piece that starts partway along a row reaches into one more.
const spare_rows = piece_rows + grid.band_rows + 1

// A very wide grid is moved back early, so that its position still fits a Size after a piece.
const latest_move = 1 << 55

pub type DelayLines {
  width: Count,
  // How many cells the queues take up.
  queued: Size,
  // How many symbols have passed since the queues were at the buffer's start.
  position: Size,
  pub readonly lines: ProofOnly<List<Queue>>,
  // All that has gone in.
  pub readonly taken: ProofOnly<List<Symbol>>,
}
  claim @lines.size == @width
    and @taken.size >= @position
    and (@taken.size - @position) % @width == 0

// Whether a buffer has the tables, and each symbol that has gone in and not come out.
pub spec fn DelayLines.is_kept_in(self, buffer: [u8]) -> Bool {
  cells_at = 32 * @width
  @fits(buffer.size - cells_at)
    and @is_wired_by(buffer[..cells_at])
    and @is_held_in(buffer[cells_at..])
}

// Whether all of the queues' cells are filler.
pub spec fn DelayLines.is_blank_in(self, buffer: [u8]) -> Bool {
  every at in 32 * @width..32 * @width + @queued * grid.cell_size { buffer.get(at) == 0 }
}

spec fn DelayLines.is_wired_by(self, tables: [u8]) -> Bool {
  tables.size == 32 * @width
    and queues.are_wired(@lines, @queued, tables[..16 * @width], tables[16 * @width..])
}

spec fn DelayLines.is_held_in(self, cells: [u8]) -> Bool {
  queues.hold(@lines, cells, @taken, @position, @position)
}

// Whether the queues are within `room` bytes, however far they've crept, and would be after a piece
// that began at the last moment.
spec fn DelayLines.fits(self, room: Int) -> Bool {
  (@queued + max(@position / @width, creep_rows(@queued) + spare_rows)) * grid.cell_size <= room
}

// `period` is the number of symbols after which the layout's waits repeat.
pub fn buffer_size(layout: Layout, period: Count) -> Int {
  width = width_for(period)
  queued = queued_cells(layout, width)
  2 * grid.table_size(width) + (queued + creep_rows(queued) + spare_rows) * grid.cell_size
}

fn width_for(period: Count) -> Int { least_width.round_up(period) }

// At either end, a symbol waits for half of the delay on average.
fn queued_cells(layout: Layout, width: Int) -> Int { layout.delay / 2 + width * spare_rows }

// Going this far between moves makes them cost at most four cells a row.
fn creep_rows(queued: Int) -> Int { queued / 4 }

// The buffer has to be all zeros.
pub fn DelayLines.new(layout: Layout, period: Count, end: End, edit buffer: [u8]) -> DelayLines {
  proved require (layout.shape is :helical(_) and period == layout.codeword)
    or (layout.shape is :staggered(count, _) and period == count)
  proved require buffer_size(layout, period) <= buffer.size

  claim never panics
  claim terminates
  claim result.is_kept_in(buffer) and result.taken.is_empty()
  claim queues.carry(result.lines, result.lines.size, layout, end)
  claim if every at in 0..buffer_size(layout, period) { (old buffer)[at] == 0 } {
    result.is_blank_in(buffer)
  }

  width = width_for(period)
  table_size = grid.table_size(width)
  proof lags.come_to_half_the_delay(layout, end, width)
  var queued = 0
  spec var lines = List<Queue>()
  for column in 0..width {
    invariant lines.size == column and queued >= 0
    invariant buffer[2 * table_size..] == (old buffer)[2 * table_size..]
    invariant queued == lags.total(layout, end, width, column) + column * spare_rows
    invariant queues.carry(lines, width, layout, end) and queues.are_in_order(lines, width, queued)
    invariant if column > 0 {
      queues.are_listed(lines, width, buffer[..table_size], buffer[table_size..2 * table_size])
    }

    place = layout.place(column)
    (enters, leaves) = match end {
      :sending => (column, place)
      :receiving => (place, column + layout.delay)
    }

    lag = leaves / width - enters / width
    spec queue = Queue { into: enters % width, out_of: leaves % width, lag, back: queued }
    proof proved.is_in_time(layout, column)
    proof lags.never_fall(layout, end, width, column + 1, width)
    prove every earlier, other in lines {
      other.into != queue.into and other.out_of != queue.out_of
    } by {
      queues.columns_differ(layout, end, width, earlier, column)
    }

    spec lines = lines + [queue]
    grid.set_start(edit buffer[..table_size], enters % width, queued + lag)
    grid.set_start(edit buffer[table_size..2 * table_size], leaves % width, queued)
    queued += lag + spare_rows
  }

  proof queues.start_empty(lines, buffer[2 * table_size..], queued)
  DelayLines { width, queued, position: 0, lines: proof_only(lines), taken: proof_only([]) }
}

// Moves new delay lines on, as if this much filler had gone through them.
pub fn DelayLines.skip(edit self, buffer: [u8], places: Elapsed) {
  proved require @taken.is_empty(), @is_kept_in(buffer), @is_blank_in(buffer)

  claim never panics
  claim @is_kept_in(buffer) and @taken == fillers(places) and @lines == old @lines

  @position = places % @width
  @taken = proof_only(fillers(places))
}

// Puts symbols in, and overwrites them with as many that come out.
pub fn DelayLines.run(edit self, edit buffer: [u8], edit bytes: [u8], edit flags: [Bool]) {
  require flags.size == bytes.size
  proved require @is_kept_in(buffer)

  claim never panics
  claim terminates
  claim @is_kept_in(buffer) and @lines == old @lines
  claim @taken == old @taken + symbols(old bytes, old flags)
  claim queues.gave(@lines, @taken, old @taken.size, bytes, flags)

  cells_at = 2 * grid.table_size(@width)
  var done = 0
  while done < bytes.size {
    // Each piece leaves the queues ready for the next.
    invariant @is_kept_in(buffer) and @lines == old @lines
    invariant @taken == old @taken + symbols(old bytes, old flags)[..done]

    // What's done has come out as it should, and the rest is untouched.
    invariant queues.gave(@lines, @taken, old @taken.size, bytes[..done], flags[..done])
    invariant bytes[done..] == (old bytes)[done..] and flags[done..] == (old flags)[done..]

    if @position / @width >= creep_rows(@queued) or @position >= latest_move {
      @move_back(edit buffer[cells_at..])
    }

    is_last = bytes.size - done < (piece_rows + grid.band_rows) * @width
    end = if is_last { bytes.size } else { done + piece_rows * @width }
    @run_piece(
      buffer[..cells_at],
      edit buffer[cells_at..],
      edit bytes[done..end],
      edit flags[done..end],
    )
    done = end
  }
}

fn DelayLines.run_piece(
  edit self,
  tables: [u8],
  edit cells: [u8],
  edit bytes: [u8],
  edit flags: [Bool],
) {
  proved require flags.size == bytes.size, bytes.size < spare_rows * @width - @width
  proved require @is_wired_by(tables), @is_held_in(cells)
  proved require (@queued + (@position + bytes.size) / @width) * grid.cell_size <= cells.size
  proved require @position + bytes.size <= 1 << 56

  claim never panics
  claim @position == old @position + bytes.size and @width == old @width
  claim @is_held_in(cells) and @lines == old @lines and @queued == old @queued
  claim @taken == old @taken + symbols(old bytes, old flags)
  claim queues.gave(@lines, @taken, old @taken.size, bytes, flags)

  spec fronts = tables[..tables.size / 2]
  spec backs = tables[tables.size / 2..]
  proof queues.cover_columns(@lines, @queued, fronts, backs)
  proof queues.piece_is_apart(@lines, @queued, fronts, backs, @position, @position + bytes.size)
  proof queues.piece_fits(
    @lines,
    @queued,
    fronts,
    backs,
    @position,
    @position + bytes.size,
    cells.size,
  )
  grid.scatter(edit cells, tables[..tables.size / 2], @position, bytes, flags)
  proof queues.piece_is_stored(
    @lines,
    @queued,
    fronts,
    backs,
    old cells,
    cells,
    @taken,
    @position,
    bytes,
    flags,
  )
  @taken = proof_only(@taken + symbols(bytes, flags))

  grid.gather(cells, tables[tables.size / 2..], @position, edit bytes, edit flags)
  proof queues.piece_is_loaded(
    @lines, @queued, fronts, backs, cells, @taken, @position, bytes, flags,
  )
  @position += bytes.size
}

fn DelayLines.move_back(edit self, edit cells: [u8]) {
  proved require queues.are_in_order(@lines, @width, @queued), @is_held_in(cells), @fits(cells.size)

  claim never panics
  claim @position < @width and @width == old @width
  claim @is_held_in(cells)
    and @lines == old @lines
    and @taken == old @taken
    and @queued == old @queued

  cells.copy_items(@position / @width * grid.cell_size, 0, @queued * grid.cell_size)
  proof queues.are_moved_back(@lines, @queued, old cells, cells, @taken, @position)
  @position %= @width
}
