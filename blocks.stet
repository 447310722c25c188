// Runs rectangular layouts. Each end transposes blocks, and the receiver's are the sender's turned
// on their side.
//
// The buffer holds a table, and then a ring of two blocks. Symbols are stored in order, and loaded
// half the delay later as a grid whose columns are the block's rows.

import ./grid { cell_size }
import ./layout { Count, End, Layout }

// The two positions count cells from the start of the ring.
pub type Blocks { rows: Count, block_size: Count, store_at: Size, load_at: Size }

// This is alike for both ends, so that a layout which fits one fits the other.
pub fn buffer_size(layout: Layout, depth: Count) -> Int {
  grid.table_size(max(depth, layout.codeword)) + 2 * depth * layout.codeword * cell_size
}

// The buffer has to be all zeros.
pub fn Blocks.new(layout: Layout, depth: Count, end: End, edit buffer: [u8]) -> Blocks {
  lag = layout.delay / 2
  (rows, columns, first_block_at) = match end {
    :sending => (depth, layout.codeword, 0)
    :receiving => (layout.codeword, depth, lag)
  }

  for row in 0..rows {
    grid.set_start(edit buffer[..grid.table_size(rows)], row, row * columns)
  }

  block_size = rows * columns
  Blocks {
    rows,
    block_size,
    store_at: (-first_block_at).floor_mod(2 * block_size),
    load_at: (-first_block_at - lag).floor_mod(2 * block_size),
  }
}

// Puts symbols in, and overwrites them with as many that come out.
pub fn Blocks.run(edit self, edit buffer: [u8], edit bytes: [u8], edit flags: [Bool]) {
  require flags.size == bytes.size

  ring_at = grid.table_size(@rows)
  var done = 0
  while done < bytes.size {
    // A piece stays in one block at each position, so it never overwrites what's still to be
    // loaded.
    room = @block_size - max(@store_at % @block_size, @load_at % @block_size)
    end = min(done + room, bytes.size)
    @run_piece(
      buffer[..ring_at],
      edit buffer[ring_at..],
      edit bytes[done..end],
      edit flags[done..end],
    )
    done = end
  }
}

fn Blocks.run_piece(edit self, table: [u8], edit ring: [u8], edit bytes: [u8], edit flags: [Bool]) {
  stored_to = @store_at + bytes.size
  grid.store_in_order(edit ring[@store_at * cell_size..stored_to * cell_size], bytes, flags)
  @store_at = stored_to % (2 * @block_size)

  from = @load_at % @block_size
  grid.gather(ring[(@load_at - from) * cell_size..], table, from, edit bytes, edit flags)
  @load_at = (@load_at + bytes.size) % (2 * @block_size)
}
