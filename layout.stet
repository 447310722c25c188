// The three families of layouts, and where each one puts a symbol on the wire.

import ./dealing
import ./meaning
import ./proofs/gaps

pub type Count = Size where it >= 1

// A stream can be joined up to here, which leaves it as many places again to run for.
pub const latest_join = 1 << 62

// How many places of a layout have gone by when it's joined.
pub type Elapsed = Int where 0 <= it <= latest_join

pub type Shape =
  // A block of `depth` codewords is written by rows and sent by columns.
  | rectangular(depth: Count)
  // Each codeword winds down the wire with its symbols `depth` apart, and there are no blocks.
  | helical(depth: Count)
  // Symbols are dealt to the delay lines in turn, and each holds `step` more than the one before.
  | staggered(lines: Count, step: Count)

Shape is Shown {
  fn text(self) -> Text {
    match self {
      :rectangular(depth) => "rectangular, depth {depth}"
      :helical(depth) => "helical, depth {depth}"
      :staggered(lines, step) => "staggered, {lines.with_noun("line", "lines")}, step {step}"
    }
  }
}

pub type BadShape = shared_factor | too_many_lines | delay_overflows

BadShape is Shown {
  fn text(self) -> Text {
    match self {
      :shared_factor => "a helix's depth can't have a factor in common with the codeword's length"
      :too_many_lines => "there can't be more delay lines than a codeword has symbols"
      :delay_overflows => "the layout's delay would be more than 2^56 symbols"
    }
  }
}

// A shape that suits codewords of one length. A symbol leaves the receiver `delay` symbols after it
// entered the sender.
pub type Layout {
  pub readonly codeword: Count,
  pub readonly shape: Shape,
  pub readonly delay: Size,
}
  claim meaning.suits(@codeword, @shape) and @delay == meaning.delay(@codeword, @shape)

Layout is Equal

pub fn Layout.new(codeword: Count, shape: Shape) -> Layout fails BadShape {
  claim succeeds == (meaning.suits(codeword, shape) and meaning.delay(codeword, shape) <= 1 << 56)
  claim if succeeds { result.codeword == codeword and result.shape == shape }
  claim (fails :shared_factor) == (shape is :helical(_) and not meaning.suits(codeword, shape))
  claim (fails :too_many_lines)
    == (shape is :staggered(_, _) and not meaning.suits(codeword, shape))

  // With a shared factor, two symbols would be sent in the same place.
  if shape is :helical(depth) and depth.gcd(codeword) != 1 { fail :shared_factor }

  if shape is :staggered(lines, _) and lines > codeword { fail :too_many_lines }

  delay = delay_of(codeword, shape) else fail :delay_overflows
  Layout { codeword, shape, delay }
}

fn delay_of(codeword: Count, shape: Shape) -> Size? {
  claim if result is some(found) {
    found == meaning.delay(codeword, shape)
  } else {
    meaning.delay(codeword, shape) > 1 << 56
  }

  delay = match shape {
    :rectangular(depth) => (2 * (depth - 1)).checked_mul(codeword - 1)
    :helical(depth) => (depth - 1).checked_mul(codeword - 1)
    :staggered(lines, step) => (try lines.checked_mul(lines - 1)).checked_mul(step)
  }

  Size.of(try delay)
}

// Returns the position on the wire of the symbol at `index`. Both count from the layout's start.
pub fn Layout.place(self, index: Size) -> Int {
  claim never panics
  claim result == meaning.place(@codeword, @shape, index / @codeword, index % @codeword)

  match @shape {
    :rectangular(depth) => {
      // A block starts late by half the delay, so that its first column is complete when it's due.
      (number, symbol) = (index / @codeword, index % @codeword)
      row = number % depth
      @delay / 2 + (number - row) * @codeword + row + symbol * depth
    }
    :helical(depth) => index + index % @codeword * (depth - 1)
    :staggered(lines, step) => index + index % lines * step * lines
  }
}

// Returns how many codewords have a place among a layout's first `places`. Codewords reach the wire
// in order, so those are its first ones.
pub fn codewords_begun(running: Layout, places: Elapsed) -> Int {
  claim never panics
  claim result == meaning.codewords_begun(running, places)
  claim 0 <= result * running.codeword < places + running.codeword

  n = running.codeword
  match running.shape {
    :rectangular(depth) => {
      // A block's first column has a symbol of each of its codewords.
      in_blocks = max(0, places - running.delay / 2)
      in_blocks / (depth * n) * depth + min(in_blocks % (depth * n), depth)
    }
    :helical(_) => places.ceil_div(n)
    // A codeword's earliest symbol is its first on the line that holds nothing.
    :staggered(lines, _) => if places == 0 { 0 } else { (places - 1) / lines * lines / n + 1 }
  }
}

// Whether no run of `burst` places on the wire holds more than `strength` symbols of one codeword.
// For a staggered layout, this takes time in proportion to the codeword's length at worst.
pub fn Layout.survives(self, burst: Size, strength: Size) -> Bool {
  claim never panics
  claim never allocates
  claim terminates
  claim result == meaning.survives(@codeword, @shape, burst, strength)

  match @shape {
    :rectangular(depth) | :helical(depth) => {
      proof gaps.evenly_spaced(@codeword, @shape, depth, burst, strength)
      min(burst.ceil_div(depth), @codeword) <= strength
    }
    :staggered(lines, step) => dealing.survives(@codeword, lines, step, burst, strength)
  }
}

// The sender puts symbols in their places, and the receiver puts them back in order.
pub type End = sending | receiving
