// Finds the layout of least delay in each family.

import ./layout { Count, Layout, Shape }
import ./meaning { is_as_good, is_sound, qualifies }
import ./proofs/gaps
import ./proofs/steps
import ./shuffler { buffer_size }

// This isn't a Size, since the buffer for a very long delay is more than one can hold.
pub type ByteCount = Int where it >= 0

// All but the memory limit are counted in symbols.
pub data Needs {
  // The length of a codeword.
  codeword: Count,
  // How many damaged symbols the code can mend in each codeword.
  strength: Size,
  // The longest run of damage on the wire.
  burst: Size,
  // The longest that a symbol may take through the sender and the receiver together.
  delay_limit: Size,
  // The most that the buffer at one end may take, as `buffer_size` measures it.
  memory_limit: ByteCount? = none,
}

pub fn best_rectangular(needs: Needs) -> Layout? {
  claim is_sound(result, needs)
  claim if result is some(found) { found.shape is :rectangular(_) }
  claim every depth: Count { is_as_good(result, needs, :rectangular(depth)) }

  proof deep_enough(needs)
  proof less_still_fits(needs)
  within_limits(needs, :rectangular(try least_depth(needs)))
}

pub fn best_helical(needs: Needs) -> Layout? {
  claim is_sound(result, needs)
  claim if result is some(found) { found.shape is :helical(_) }
  claim every depth: Count { is_as_good(result, needs, :helical(depth)) }

  proof deep_enough(needs)
  proof less_still_fits(needs)
  var depth = try least_depth(needs)
  while depth.gcd(needs.codeword) != 1 {
    invariant every less: Count {
      if less < depth { not qualifies(needs, :helical(less)) }
    }

    decreases (1 << 56) - depth

    depth = try Count.of(depth + 1)
  }

  within_limits(needs, :helical(depth))
}

pub fn best_staggered(needs: Needs) -> Layout? {
  claim is_sound(result, needs)
  claim if result is some(found) { found.shape is :staggered(_, _) }
  claim every lines: Count {
    every step: Count { is_as_good(result, needs, :staggered(lines, step)) }
  }

  proof deep_enough(needs)
  if needs_no_spreading(needs) { return within_limits(needs, :staggered(1, 1)) }

  // The fewest lines that will do are usually near the best, and their delay rules out most others.
  // A buffer rules out no others, since more lines can take less memory for a longer delay.
  var best: Layout? = none
  for lines in 2..needs.codeword + 1 {
    invariant is_sound(best, needs)
      and if best is some(found) { found.shape is :staggered(fewer, _) and 2 <= fewer < lines }
    invariant every tried: Count {
      every step: Count {
        if tried < lines { is_as_good(best, needs, :staggered(tried, step)) }
      }
    }

    limit = if best is some(found) { found.delay - 1 } else { needs.delay_limit }
    if least_step(needs, lines, limit) is some(found) { best = found }
  }

  best
}

// Whether the code can mend a burst that lands wholly in one codeword.
fn needs_no_spreading(needs: Needs) -> Bool { min(needs.burst, needs.codeword) <= needs.strength }

// Returns how far apart a codeword's symbols have to be, if they're evenly spaced.
fn least_depth(needs: Needs) -> Count? {
  claim every depth: Count {
    is_deep_enough(needs, depth) == (result is some(least) and least <= depth)
  }

  if needs_no_spreading(needs) { return 1 }
  if needs.strength == 0 { return none }
  needs.burst.ceil_div(needs.strength)
}

// Returns the best layout that has this many lines. The lines' shares of a codeword may overlap on
// the wire, and then there's no simple formula for the step. But a longer step never does worse, so
// the least can be found by halving.
fn least_step(needs: Needs, lines: Count, limit: Size) -> Layout? {
  require 2 <= lines <= needs.codeword, limit <= needs.delay_limit

  claim is_sound(result, needs)
  claim if result is some(found) {
    found.delay <= limit and found.shape is :staggered(its_lines, _) and its_lines == lines
  }

  claim every step: Count {
    if meaning.delay(needs.codeword, :staggered(lines, step)) <= limit {
      is_as_good(result, needs, :staggered(lines, step))
    }
  }

  proof steps_are_ordered(needs, lines, limit)
  var too_short = 0, enough = try longest_step(needs, lines, limit)
  var best = try surviving(needs, :staggered(lines, enough))
  while too_short + 1 < enough {
    invariant 0 <= too_short < enough <= limit / lines / (lines - 1)
    invariant is_sound(best, needs) and best.shape == :staggered(lines, enough)
    invariant every less: Count {
      if less <= too_short { not qualifies(needs, :staggered(lines, less)) }
    }

    step = (too_short + enough) / 2
    if surviving(needs, :staggered(lines, step)) is some(found) {
      best = found
      enough = step
    } else {
      too_short = step
    }
  }

  best
}

// Returns the longest step that keeps this many lines within a delay, and within the memory limit.
fn longest_step(needs: Needs, lines: Count, limit: Size) -> Count? {
  require 2 <= lines <= needs.codeword, limit <= needs.delay_limit

  claim every step: Count {
    (result is some(found) and step <= found)
      == (step <= limit / lines / (lines - 1) and meaning.fits(needs, :staggered(lines, step)))
  }

  proof less_still_fits(needs)
  longest = limit / lines / (lines - 1)
  if needs.memory_limit is none { return Count.of(longest) }

  // A longer step never takes less memory.
  var fitting = 0, too_long = longest + 1
  while fitting + 1 < too_long {
    invariant 0 <= fitting < too_long <= longest + 1
    invariant every less: Count {
      if less <= fitting { meaning.fits(needs, :staggered(lines, less)) }
    }

    invariant every more: Count {
      if too_long <= more <= longest { not meaning.fits(needs, :staggered(lines, more)) }
    }

    step = (fitting + too_long) / 2
    if within_limits(needs, :staggered(lines, step)) is none {
      too_long = step
    } else {
      fitting = step
    }
  }

  Count.of(fitting)
}

fn surviving(needs: Needs, shape: Shape) -> Layout? {
  claim (result is not none) == qualifies(needs, shape)
  claim if result is some(found) { found.codeword == needs.codeword and found.shape == shape }

  layout = try within_limits(needs, shape)
  if layout.survives(needs.burst, needs.strength) { layout } else { none }
}

// Returns none if there's no such layout, or if its delay or its buffer is over the limit.
fn within_limits(needs: Needs, shape: Shape) -> Layout? {
  claim (result is not none) == meaning.is_within_limits(needs, shape)
  claim if result is some(found) { found.codeword == needs.codeword and found.shape == shape }

  layout = Layout(needs.codeword, shape) catch _ { return none }
  if needs.memory_limit is some(limit) and buffer_size(layout) > limit { return none }
  if layout.delay <= needs.delay_limit { layout } else { none }
}

spec fn is_deep_enough(needs: Needs, depth: Int) -> Bool {
  needs.codeword <= needs.strength or needs.burst <= needs.strength * depth
}

spec fn survives(needs: Needs, shape: Shape) -> Bool {
  meaning.survives(needs.codeword, shape, needs.burst, needs.strength)
}

// Where a codeword's symbols are evenly spaced, the depth alone decides.
proof fn deep_enough(needs: Needs) {
  claim every depth: Count {
    survives(needs, :rectangular(depth)) == is_deep_enough(needs, depth)
  } by {
    gaps.evenly_spaced(needs.codeword, :rectangular(depth), depth, needs.burst, needs.strength)
  }

  claim every depth: Count {
    survives(needs, :helical(depth)) == is_deep_enough(needs, depth)
  } by {
    gaps.evenly_spaced(needs.codeword, :helical(depth), depth, needs.burst, needs.strength)
  }

  claim every step: Count {
    survives(needs, :staggered(1, step)) == is_deep_enough(needs, 1)
  } by {
    gaps.evenly_spaced(needs.codeword, :staggered(1, step), 1, needs.burst, needs.strength)
  }
}

// A smaller depth, or a shorter step on the same lines, never takes more memory.
proof fn less_still_fits(needs: Needs) {
  claim every depth: Count, less: Count {
    if less <= depth and meaning.fits(needs, :rectangular(depth)) {
      meaning.fits(needs, :rectangular(less))
    }
  }

  claim every depth: Count, less: Count {
    if less <= depth
        and meaning.fits(needs, :helical(depth))
        and meaning.suits(needs.codeword, :helical(less)) {
      meaning.fits(needs, :helical(less))
    }
  }

  claim every lines: Count, step: Count, less: Count {
    if less <= step and meaning.fits(needs, :staggered(lines, step)) {
      meaning.fits(needs, :staggered(lines, less))
    }
  }
}

proof fn steps_are_ordered(needs: Needs, lines: Count, limit: Size) {
  require lines >= 2

  claim every step: Count {
    (meaning.delay(needs.codeword, :staggered(lines, step)) <= limit)
      == (step <= limit / lines / (lines - 1))
  }

  claim every step: Count, longer: Count {
    if step <= longer and survives(needs, :staggered(lines, step)) {
      survives(needs, :staggered(lines, longer))
    }
  } by {
    steps.longer_is_no_worse(needs.codeword, lines, step, longer, needs.burst, needs.strength)
  }
}
