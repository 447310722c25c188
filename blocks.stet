// Runs rectangular layouts. Each end transposes blocks, and the receiver's are the sender's turned
// on their side.
//
// The buffer holds a table, and then a ring of two blocks. Symbols are stored in order, and loaded
// half the delay later as a grid whose columns are the block's rows.

import ./grid { cell_size }
import ./layout { Count, Elapsed, End, Layout }
import ./proofs/turn { Turn }
import ./symbol { Symbol, fillers, symbol_at, symbols }

// The two positions count cells from the start of the ring.
pub type Blocks {
  rows: Count,
  block_size: Count,
  store_at: Size,
  load_at: Size,
  pub readonly order: ProofOnly<Turn>,
  // All that has gone in.
  pub readonly taken: ProofOnly<List<Symbol>>,
}
  claim @rows == @order.rows and @block_size == @order.size()
  claim @store_at < 2 * @block_size and @load_at < 2 * @block_size
  claim @store_at - @load_at == @order.lag()
    or @store_at - @load_at == @order.lag() - 2 * @block_size
  claim @order.phase(@taken.size)
    == if @load_at < @block_size { @load_at } else { @load_at - @block_size }

// Whether a buffer has the table, and the last two blocks' worth of what has gone in.
pub spec fn Blocks.is_kept_in(self, buffer: [u8]) -> Bool {
  ring_at = 16 * @rows
  ring_at <= buffer.size and @is_its_table(buffer[..ring_at]) and @is_its_ring(buffer[ring_at..])
}

spec fn Blocks.is_its_table(self, table: [u8]) -> Bool {
  table.size == 16 * @rows
    and every row in 0..@rows { grid.starts_at(table, @rows, row, row * @order.columns) }
}

spec fn Blocks.is_its_ring(self, ring: [u8]) -> Bool {
  2 * @block_size * cell_size <= ring.size and every cell in 0..2 * @block_size {
    age = if cell < @store_at { @store_at - cell } else { @store_at - cell + 2 * @block_size }
    grid.holds_symbol(ring, cell, symbol_at(@taken, @taken.size - age))
  }
}

// Whether these are the symbols that were due to come out from this time on.
pub spec fn Blocks.gave(self, from: Int, bytes: [u8], flags: [Bool]) -> Bool {
  bytes.size == flags.size and every at in 0..bytes.size {
    Symbol { byte: bytes[at], is_doubted: flags[at] } == symbol_at(@taken, @order.source(from + at))
  }
}

// This is alike for both ends, so that a layout which fits one fits the other.
pub fn buffer_size(layout: Layout, depth: Count) -> Int {
  grid.table_size(max(depth, layout.codeword)) + 2 * depth * layout.codeword * cell_size
}

pub fn Blocks.new(layout: Layout, depth: Count, end: End, edit buffer: [u8]) -> Blocks {
  proved require layout.shape == :rectangular(depth)
  proved require buffer_size(layout, depth) <= buffer.size
  proved require every at in 0..buffer_size(layout, depth) { buffer[at] == 0 }

  claim never panics
  claim terminates
  claim result.is_kept_in(buffer) and result.taken.is_empty()
  claim result.order == Turn.of(layout.codeword, depth, end)

  lag = layout.delay / 2
  (rows, columns, first_block_at) = match end {
    :sending => (depth, layout.codeword, 0)
    :receiving => (layout.codeword, depth, lag)
  }

  for row in 0..rows {
    invariant buffer[16 * rows..] == (old buffer)[16 * rows..]
    invariant every done in 0..row {
      grid.starts_at(buffer[..16 * rows], rows, done, done * columns)
    }

    grid.set_start(edit buffer[..grid.table_size(rows)], row, row * columns)
  }

  block_size = rows * columns
  spec order = Turn.of(layout.codeword, depth, end)
  prove order.lag() == lag and order.size() == block_size and order.first == first_block_at
  Blocks {
    rows,
    block_size,
    store_at: (-first_block_at).floor_mod(2 * block_size),
    load_at: (-first_block_at - lag).floor_mod(2 * block_size),
    order: proof_only(order),
    taken: proof_only([]),
  }
}

// Moves a new ring on, as if this much filler had gone through it.
pub fn Blocks.skip(edit self, buffer: [u8], places: Elapsed) {
  proved require @taken.is_empty(), @is_kept_in(buffer)

  claim never panics
  claim @is_kept_in(buffer) and @taken == fillers(places) and @order == old @order

  proof turn.phase_after(@order, places)
  proof turn.wraps_twice(@block_size, @load_at, places)
  @store_at = (@store_at + places) % (2 * @block_size)
  @load_at = (@load_at + places) % (2 * @block_size)
  @taken = proof_only(fillers(places))
}

// Puts symbols in, and overwrites them with as many that come out.
pub fn Blocks.run(edit self, edit buffer: [u8], edit bytes: [u8], edit flags: [Bool]) {
  require flags.size == bytes.size
  proved require @is_kept_in(buffer)

  claim never panics
  claim terminates
  claim @is_kept_in(buffer) and @order == old @order
  claim @taken == old @taken + symbols(old bytes, old flags)
  claim @gave(old @taken.size, bytes, flags)

  ring_at = grid.table_size(@rows)
  var done = 0
  while done < bytes.size {
    // Each piece leaves the ring ready for the next.
    invariant @is_kept_in(buffer) and @order == old @order
    invariant @taken == old @taken + symbols(old bytes, old flags)[..done]
    invariant @gave(old @taken.size, bytes[..done], flags[..done])
    invariant bytes[done..] == (old bytes)[done..] and flags[done..] == (old flags)[done..]

    // A piece stays in one block at each position, so it never overwrites what's still to be
    // loaded.
    room = @block_size - max(@store_at % @block_size, @load_at % @block_size)
    end = min(done + room, bytes.size)
    @run_piece(
      buffer[..ring_at],
      edit buffer[ring_at..],
      edit bytes[done..end],
      edit flags[done..end],
    )
    done = end
  }
}

fn Blocks.run_piece(edit self, table: [u8], edit ring: [u8], edit bytes: [u8], edit flags: [Bool]) {
  proved require flags.size == bytes.size, @is_its_table(table), @is_its_ring(ring)
  proved require bytes.size <= @block_size - max(@store_at % @block_size, @load_at % @block_size)

  claim never panics
  claim @is_its_ring(ring) and @order == old @order
  claim @taken == old @taken + symbols(old bytes, old flags)
  claim @gave(old @taken.size, bytes, flags)

  spec now = @taken.size
  stored_to = @store_at + bytes.size
  grid.store_in_order(edit ring[@store_at * cell_size..stored_to * cell_size], bytes, flags)
  @store_at = stored_to % (2 * @block_size)
  @taken = proof_only(@taken + symbols(bytes, flags))

  from = @load_at % @block_size
  prove every at in 0..bytes.size + 1 {
    @order.phase(now + at) == if from + at == @block_size { 0 } else { from + at }
  } by {
    turn.phase_moves_on(@order, now, at)
  }

  prove every at in 0..bytes.size {
    grid.offset_for(table, from + at) == @order.index(from + at) * cell_size
  }

  prove every at in 0..bytes.size {
    grid.holds_symbol(
      ring,
      @load_at - from + @order.index(from + at),
      symbol_at(@taken, @order.source(now + at)),
    )
  }

  grid.gather(ring[(@load_at - from) * cell_size..], table, from, edit bytes, edit flags)
  @load_at = (@load_at + bytes.size) % (2 * @block_size)
}
