// Slow, plain interleavers for the tests to compare with. They move symbols through a real matrix,
// helix or set of queues, and use none of the package's arithmetic.

import random
import ./layout { Layout, Shape }

// Sends the symbols 0..count, and returns which of them is in each place on the wire, up to the
// last. The other places hold filler.
pub fn wire(codeword: Int, shape: Shape, count: Int) -> List<Int?> {
  var places = match shape {
    :rectangular(depth) => through_blocks(codeword, depth, count)
    :helical(depth) => through_helix(codeword, depth, count)
    :staggered(lines, step) => through_queues(lines, step, count)
  }

  while places.last() is some(last) and last is none { _ = places.pop() }
  places
}

fn through_blocks(columns: Int, rows: Int, count: Int) -> List<Int?> {
  var order = List<Int>()
  for block in 0..count.ceil_div(rows * columns) {
    for column in 0..columns {
      for row in 0..rows { order.push((block * rows + row) * columns + column) }
    }
  }

  // Sending starts as early as it can without sending a symbol before it has arrived.
  var wait = 0
  for place, symbol in order { wait = max(wait, symbol - place) }

  var places = List<Int?>.filled(wait, none)
  for symbol in order {
    places.push(if symbol < count { symbol } else { none })
  }

  places
}

fn through_helix(codeword: Int, depth: Int, count: Int) -> List<Int?> {
  var places = List<Int?>.filled(count + codeword * depth, none)
  for first in 0..count by codeword {
    var place = first
    for symbol in first..min(first + codeword, count) {
      if places[place] is not none { panic("two symbols are in one place") }
      places[place] = symbol
      place += depth
    }
  }

  places
}

fn through_queues(lines: Int, step: Int, count: Int) -> List<Int?> {
  var queues = List.filled_by(lines, line => List<Int?>.filled(line * step, none))
  var places = List<Int?>()
  for turn in 0..count + lines * lines * step {
    edit queue = queues[turn % lines]
    queue.push(if turn < count { turn } else { none })
    places.push(queue.remove(0))
  }

  places
}

// Returns the layouts for a codeword whose depth or step is at most `largest`.
pub fn layouts(codeword: Int, largest: Int) -> List<Layout> {
  var found = List<Layout>()
  for size in 1..=largest {
    found.push(Layout(codeword, :rectangular(size)))
    if size.gcd(codeword) == 1 { found.push(Layout(codeword, :helical(size))) }
    for lines in 1..=codeword { found.push(Layout(codeword, :staggered(lines, size))) }
  }

  found
}

// Slides a burst along a wire, and returns the most symbols of one codeword that it ever covers.
pub fn worst_damage(places: [Int?], codeword: Int, burst: Int) -> Int {
  var damage = Map<Int, Int>(), worst = 0
  for at, sent in places {
    if sent is some(symbol) { damage.get_or_insert(symbol / codeword, 0) += 1 }
    if at >= burst and places[at - burst] is some(symbol) { damage[symbol / codeword] -= 1 }
    if sent is some(symbol) { worst = max(worst, damage[symbol / codeword]) }
  }

  worst
}

// How many places an old stream has run for. The fastest link takes 95 years to reach the most.
pub type Age = Int where 0 <= it <= 9_000_000_000_000_000_000

// Some symbols and their doubt flags.
pub data Symbols { bytes: List<u8> = [], flags: List<Bool> = [] }

pub fn Symbols.size(self) -> Size { @bytes.size }

pub fn Symbols.extend(edit self, more: Symbols) {
  @bytes.extend(more.bytes)
  @flags.extend(more.flags)
}

pub fn Symbols.part(self, from: Int, to: Int) -> Symbols {
  Symbols { bytes: copy @bytes[from..to], flags: copy @flags[from..to] }
}

pub fn filler(count: Int) -> Symbols {
  Symbols { bytes: List.filled(count, u8(0)), flags: List.filled(count, false) }
}

pub fn noise(count: Int, seed: u64 = 1) -> Symbols {
  var rng = random.new(seed)
  bytes = List.filled_by(count, _ => u8(rng.below(256)))
  Symbols { bytes, flags: List.filled_by(count, _ => rng.below(2) == 1) }
}

// Returns what a sender puts on the wire for a message and enough filler to push it all through.
pub fn sent(layout: Layout, message: Symbols) -> Symbols {
  var symbols = filler(message.size() + layout.delay)
  for place, carried in wire(layout.codeword, layout.shape, message.size()) {
    symbol = carried else continue
    symbols.bytes[place] = message.bytes[symbol]
    symbols.flags[place] = message.flags[symbol]
  }

  symbols
}
