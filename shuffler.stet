// What a sender and a receiver have in common: the one buffer, and the layout that's running in it.

import ./blocks { Blocks }
import ./delay_lines { DelayLines }
import ./layout { Elapsed, End, Layout }
import ./meaning { enters, leaves }
import ./proofs/queues
import ./proofs/turn { Turn }
import ./proved
import ./symbol { Symbol, fillers, symbols }

// A layout with no delay leaves every symbol where it is.
type Route = straight | blocks(Blocks) | delay_lines(DelayLines)

pub type Shuffler {
  pub readonly end: End,
  buffer: List<u8>,
  route: Route,
  pub readonly layout: Layout,
  // All that has gone in since the layout started.
  pub readonly taken: ProofOnly<List<Symbol>> = proof_only([]),
}
  claim runs(@route, @layout, @end, @buffer, @taken)
  claim every method { @room() == (old self).room() }

// Whether a route is the one for this end of a layout, and has reached this point in its stream.
spec fn runs(route: Route, layout: Layout, end: End, buffer: [u8], taken: [Symbol]) -> Bool {
  match route {
    :straight => layout.delay == 0
    :blocks(ring) => layout.shape is :rectangular(depth)
      and ring.order == Turn.of(layout.codeword, depth, end)
      and ring.taken == taken
      and ring.is_kept_in(buffer)
    :delay_lines(set) => queues.carry(set.lines, set.lines.size, layout, end)
      and set.taken == taken
      and set.is_kept_in(buffer)
  }
}

// The size in bytes of the one buffer.
pub spec fn Shuffler.room(self) -> Int { @buffer.size }

// Whether `room` is just enough for the largest of these layouts.
pub spec fn is_room_for_largest(room: Int, layout: Layout, later: [Layout]) -> Bool {
  room >= buffer_size(layout)
    and (every other in later { room >= buffer_size(other) })
    and (room == buffer_size(layout) or any other in later { room == buffer_size(other) })
}

// Returns how many bytes one end needs to run a layout.
pub fn buffer_size(layout: Layout) -> Int {
  claim never panics
  claim result >= 0 and (result == 0) == (layout.delay == 0)

  if layout.delay == 0 { return 0 }
  match layout.shape {
    :rectangular(depth) => blocks.buffer_size(layout, depth)
    :helical(_) => delay_lines.buffer_size(layout, layout.codeword)
    :staggered(lines, _) => delay_lines.buffer_size(layout, lines)
  }
}

// The buffer is made large enough for each of the later layouts too.
pub fn Shuffler.new(layout: Layout, later: [Layout], end: End) -> Shuffler {
  claim never panics
  claim terminates
  claim is_room_for_largest(result.room(), layout, later)
  claim result.layout == layout and result.end == end and result.taken.is_empty()

  var size = buffer_size(layout)
  for other in later { size = max(size, buffer_size(other)) }

  var buffer = List.filled(size, u8(0))
  route = route_for(layout, end, edit buffer)
  Shuffler { end, buffer, route, layout }
}

pub fn Shuffler.has_room_for(self, layout: Layout) -> Bool { buffer_size(layout) <= @buffer.size }

// Forgets what's in the buffer, and starts a layout as if it had already run on `elapsed` places of
// filler. That takes no longer than starting from its beginning.
pub fn Shuffler.restart(edit self, layout: Layout, elapsed: Elapsed = 0) {
  require @has_room_for(layout)

  claim never panics
  claim terminates
  claim @layout == layout and @end == old @end and @taken == fillers(elapsed)

  @buffer[..buffer_size(layout)].fill(0)
  @route = route_for(layout, @end, edit @buffer)
  match edit @route {
    :straight => {}
    :blocks(route) => route.skip(@buffer, elapsed)
    :delay_lines(route) => route.skip(@buffer, elapsed)
  }

  @layout = layout
  @taken = proof_only(fillers(elapsed))
}

fn route_for(layout: Layout, end: End, edit buffer: [u8]) -> Route {
  proved require buffer_size(layout) <= buffer.size
  proved require every at in 0..buffer_size(layout) { buffer[at] == 0 }

  claim never panics
  claim runs(result, layout, end, buffer, [])
  claim if result is :delay_lines(set) { set.is_blank_in(buffer) }

  if layout.delay == 0 { return :straight }
  match layout.shape {
    :rectangular(depth) => :blocks(Blocks(layout, depth, end, edit buffer))
    :helical(_) => :delay_lines(DelayLines(layout, layout.codeword, end, edit buffer))
    :staggered(lines, _) => :delay_lines(DelayLines(layout, lines, end, edit buffer))
  }
}

// Puts symbols in, and overwrites them with as many that come out. Where no symbol is due yet, what
// comes out is filler: a zero that isn't in doubt.
pub fn Shuffler.run(edit self, edit bytes: [u8], edit flags: [Bool]) {
  require flags.size == bytes.size

  spec from = old @taken.size
  claim never panics
  claim terminates
  claim @layout == old @layout and @end == old @end
  claim @taken == old @taken + symbols(old bytes, old flags)
  claim every index in 0..@taken.size {
    if from <= leaves(@layout, @end, index) < @taken.size {
      0 <= enters(@layout, @end, index) < @taken.size
        and symbols(bytes, flags)[leaves(@layout, @end, index) - from]
          == @taken[enters(@layout, @end, index)]
    }
  } by {
    if @route is :blocks(_) and @layout.shape is :rectangular(depth) {
      turn.follows_layout(@layout, depth, @end, index)
    }

    if @route is :delay_lines(route) { queues.follow_layout(route.lines, @layout, @end, index) }
  }

  @taken = proof_only(@taken + symbols(bytes, flags))
  match edit @route {
    :straight => {}
    :blocks(route) => route.run(edit @buffer, edit bytes, edit flags)
    :delay_lines(route) => route.run(edit @buffer, edit bytes, edit flags)
  }
}
