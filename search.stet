// Finds the layout of least delay in each family.

import ./layout { Count, Layout, Shape }

// All four are counted in symbols.
pub data Needs {
  // The length of a codeword.
  codeword: Count,
  // How many damaged symbols the code can mend in each codeword.
  strength: Size,
  // The longest run of damage on the wire.
  burst: Size,
  // The longest that a symbol may take through the sender and the receiver together.
  delay_limit: Size,
}

pub fn best_rectangular(needs: Needs) -> Layout? {
  within(needs.delay_limit, needs.codeword, :rectangular(try least_depth(needs)))
}

pub fn best_helical(needs: Needs) -> Layout? {
  var depth = try least_depth(needs)
  while depth.gcd(needs.codeword) != 1 { depth = try Count.of(depth + 1) }
  within(needs.delay_limit, needs.codeword, :helical(depth))
}

pub fn best_staggered(needs: Needs) -> Layout? {
  if needs_no_spreading(needs) {
    return within(needs.delay_limit, needs.codeword, :staggered(1, 1))
  }

  // A line for each symbol is usually near the best, so trying it first rules out most others.
  var best: Layout? = none, limit = needs.delay_limit
  for lines in reverse 2..needs.codeword + 1 {
    if needs.codeword % lines != 0 { continue }
    if least_step(needs, lines, limit) is some(found) {
      best = found
      limit = found.delay
    }
  }

  best
}

// Whether the code can mend a burst that lands wholly in one codeword.
fn needs_no_spreading(needs: Needs) -> Bool { min(needs.burst, needs.codeword) <= needs.strength }

// Returns how far apart a codeword's symbols have to be, if they're evenly spaced.
fn least_depth(needs: Needs) -> Count? {
  if needs_no_spreading(needs) { return 1 }
  if needs.strength == 0 { return none }
  needs.burst.ceil_div(needs.strength)
}

// Returns the best layout that has this many lines. The lines' shares of a codeword may overlap on
// the wire, and then there's no simple formula for the step. But a longer step never does worse, so
// the least can be found by halving.
fn least_step(needs: Needs, lines: Count, limit: Size) -> Layout? {
  require lines >= 2

  var too_short = 0, enough = try Count.of(limit / lines / (lines - 1))
  var best = try surviving(needs, :staggered(lines, enough))
  while too_short + 1 < enough {
    step = (too_short + enough) / 2
    if surviving(needs, :staggered(lines, step)) is some(found) {
      best = found
      enough = step
    } else {
      too_short = step
    }
  }

  best
}

fn surviving(needs: Needs, shape: Shape) -> Layout? {
  layout = try within(needs.delay_limit, needs.codeword, shape)
  if layout.survives(needs.burst, needs.strength) { layout } else { none }
}

// Returns none if there's no such layout, or if its delay is over the limit.
fn within(limit: Size, codeword: Count, shape: Shape) -> Layout? {
  layout = Layout(codeword, shape) catch _ { return none }
  if layout.delay <= limit { layout } else { none }
}
