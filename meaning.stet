// The terms that the package's claims are written in. None of this is compiled.

import ./layout { Count, End, Layout, Shape }
import ./search { Needs }
import ./shuffler { buffer_size }

// Whether a shape is one of the package's layouts for codewords of this length.
pub spec fn suits(codeword: Int, shape: Shape) -> Bool {
  match shape {
    :rectangular(_) => true
    :helical(depth) => are_coprime(depth, codeword)
    :staggered(lines, _) => lines <= codeword
  }
}

pub spec fn are_coprime(a: Int, b: Int) -> Bool {
  every factor in 2..b + 1 { a % factor != 0 or b % factor != 0 }
}

pub spec fn delay(codeword: Int, shape: Shape) -> Int {
  match shape {
    :rectangular(depth) => 2 * (depth - 1) * (codeword - 1)
    :helical(depth) => (depth - 1) * (codeword - 1)
    :staggered(lines, step) => lines * (lines - 1) * step
  }
}

// The position on the wire of a symbol of the codeword that has this number.
pub spec fn place(codeword: Int, shape: Shape, number: Int, symbol: Int) -> Int {
  match shape {
    :rectangular(depth) => {
      block_start = (depth - 1) * (codeword - 1) + number / depth * depth * codeword
      block_start + number % depth + symbol * depth
    }
    :helical(depth) => number * codeword + symbol * depth
    :staggered(lines, step) => dealt_place(lines, step, number * codeword + symbol)
  }
}

// Dealing takes no notice of where codewords start.
pub spec fn dealt_place(lines: Count, step: Count, index: Int) -> Int {
  index + index % lines * step * lines
}

// The position on the wire of the symbol at an index that counts from the layout's start.
pub spec fn place_of(running: Layout, index: Int) -> Int {
  place(running.codeword, running.shape, index / running.codeword, index % running.codeword)
}

// Whether the codeword that has this number has a place among a layout's first `places`.
pub spec fn has_begun(running: Layout, number: Int, places: Int) -> Bool {
  any symbol in 0..running.codeword {
    place(running.codeword, running.shape, number, symbol) < places
  }
}

// How many codewords have. proofs/begun.stet shows that they're the first ones.
pub spec fn codewords_begun(running: Layout, places: Int) -> Int {
  claim result >= 0

  n = running.codeword
  if places <= 0 { return 0 }
  match running.shape {
    :rectangular(depth) => {
      in_blocks = max(0, places - (depth - 1) * (n - 1))
      in_blocks / (depth * n) * depth + min(in_blocks % (depth * n), depth)
    }
    :helical(_) => (places - 1) / n + 1
    :staggered(lines, _) => (places - 1) / lines * lines / n + 1
  }
}

// When the symbol at an index goes into one end, counted in symbols from the layout's start.
pub spec fn enters(running: Layout, end: End, index: Int) -> Int {
  if end is :sending { index } else { place_of(running, index) }
}

// When it comes out of that end.
pub spec fn leaves(running: Layout, end: End, index: Int) -> Int {
  if end is :sending { place_of(running, index) } else { index + running.delay }
}

// Whether a layout can end after this many places: some whole codewords, and then its delay.
pub spec fn can_end_after(running: Layout, places: Int) -> Bool {
  places >= running.delay and (places - running.delay) % running.codeword == 0
}

// A codeword's number and a burst's first place, which unlike Ints in code have no limit.
pub spec data Landing { number: Int, from: Int } where number >= 0

// How many symbols of the codeword that has this number are in a burst that begins at `from`.
pub spec fn damage(codeword: Int, shape: Shape, number: Int, from: Int, burst: Int) -> Int {
  range_list(0, codeword).count(symbol => {
    from <= place(codeword, shape, number, symbol) < from + burst
  })
}

pub spec fn survives(codeword: Int, shape: Shape, burst: Int, strength: Int) -> Bool {
  every hit: Landing {
    damage(codeword, shape, hit.number, hit.from, burst) <= strength
  }
}

// Whether the buffer that the package reports for a shape is within the memory limit, if any.
pub spec fn fits(needs: Needs, shape: Shape) -> Bool {
  limit = needs.memory_limit else return true
  made = Layout(needs.codeword, shape) catch _ { return false }
  buffer_size(made) <= limit
}

pub spec fn is_within_limits(needs: Needs, shape: Shape) -> Bool {
  suits(needs.codeword, shape)
    and delay(needs.codeword, shape) <= needs.delay_limit
    and fits(needs, shape)
}

pub spec fn qualifies(needs: Needs, shape: Shape) -> Bool {
  is_within_limits(needs, shape) and survives(needs.codeword, shape, needs.burst, needs.strength)
}

pub spec fn is_too_long(needs: Needs) -> Bool { needs.codeword > 65_536 }

// Whether `design` and `compare` have to consider a shape.
pub spec fn is_candidate(needs: Needs, shape: Shape) -> Bool {
  not is_too_long(needs) and qualifies(needs, shape)
}

// The families are numbered in the order that `compare` lists them.
pub spec fn family(shape: Shape) -> Int {
  match shape {
    :rectangular(_) => 0
    :helical(_) => 1
    :staggered(_, _) => 2
  }
}

// Whether a layout may be chosen ahead of a rival. The least delay wins, then the earliest family,
// and then the fewest lines.
pub spec fn comes_first(chosen: Layout, rival: Shape) -> Bool {
  rival_delay = delay(chosen.codeword, rival)
  if chosen.delay != rival_delay { return chosen.delay < rival_delay }
  if chosen.shape is :staggered(lines, _) and rival is :staggered(rival_lines, _) {
    return lines <= rival_lines
  }

  family(chosen.shape) <= family(rival)
}

// Whether a layout that was found, if any, is one that qualifies.
pub spec fn is_sound(found: Layout?, needs: Needs) -> Bool {
  if found is some(chosen) {
    chosen.codeword == needs.codeword and qualifies(needs, chosen.shape)
  }
}

// Whether a search did as well as it would have by choosing the rival.
pub spec fn is_as_good(found: Layout?, needs: Needs, rival: Shape) -> Bool {
  if qualifies(needs, rival) { found is some(chosen) and comes_first(chosen, rival) }
}
