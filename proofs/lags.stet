// The lags of a set of delay lines' queues add up to half the delay, which is the room they're
// given.

import ../layout { Count, End, Layout }
import ../meaning { enters, leaves }
import ../proved
import ./queues

// The sum of the lags of the first `count` columns.
pub spec fn total(running: Layout, end: End, width: Int, count: Int) -> Int {
  require width >= 1

  if count <= 0 { return 0 }
  column = count - 1
  total(running, end, width, column)
    + leaves(running, end, column) / width
    - enters(running, end, column) / width
}

pub proof fn never_fall(running: Layout, end: End, width: Int, count: Int, more: Int) {
  require width >= 1, 0 <= count <= more
  decreases more

  claim total(running, end, width, count) <= total(running, end, width, more)

  if count < more {
    never_fall(running, end, width, count, more - 1)
    proved.is_in_time(running, more - 1)
  }
}

// A wait is some rows and a change of column. Each column is entered once and left once, so the
// changes cancel.
pub proof fn come_to_half_the_delay(running: Layout, end: End, width: Int) {
  require queues.repeats_after(running, width)

  claim 2 * total(running, end, width, width) == running.delay

  // A symbol is sent late by `unit` times its position in the layout's period.
  (period, unit) = match running.shape {
    :staggered(lines, step) => (lines, step * lines)
    :rectangular(depth) | :helical(depth) => (running.codeword, depth - 1)
  }

  prove every b in 0..width, a in 0..b {
    enters(running, end, a) % width != enters(running, end, b) % width
      and leaves(running, end, a) % width != leaves(running, end, b) % width
  } by {
    queues.columns_differ(running, end, width, a, b)
  }

  waits_add_up(running, end, width, period, unit, width)
  each_column_once(range_list(0, width).map(column => enters(running, end, column) % width))
  each_column_once(range_list(0, width).map(column => leaves(running, end, column) % width))
  phases_add_up(period, width)
  prove running.delay == (period - 1) * unit
  prove 2 * phases(period, width) == width * (period - 1)
  prove 2 * width * total(running, end, width, width) == width * running.delay
}

spec fn phases(period: Count, count: Int) -> Int {
  if count <= 0 { 0 } else { phases(period, count - 1) + (count - 1) % period }
}

proof fn phases_add_up(period: Count, count: Int) {
  require count >= 0
  decreases count

  spec rest = count % period
  claim 2 * phases(period, count) == (count - rest) * (period - 1) + rest * (rest - 1)

  if count > 0 {
    phases_add_up(period, count - 1)
    prove (count - 1) % period == if rest == 0 { period - 1 } else { rest - 1 }
  }
}

proof fn waits_add_up(running: Layout, end: End, width: Int, period: Count, unit: Int, count: Int) {
  require width >= 1, count >= 0
  require every column in 0..count {
    meaning.place_of(running, column) == column + column % period * unit
  }

  decreases count

  spec late = phases(period, count) * unit
  claim width * total(running, end, width, count)
      + range_list(0, count).sum(column => leaves(running, end, column) % width)
      - range_list(0, count).sum(column => enters(running, end, column) % width)
    == if end is :sending { late } else { count * running.delay - late }

  if count > 0 { waits_add_up(running, end, width, period, unit, count - 1) }
}

proof fn each_column_once(columns: [Int]) {
  require columns.all_distinct(column => column)
  require every column in columns { 0 <= column < columns.size }
  decreases columns.size

  claim 2 * columns.sum() == columns.size * (columns.size - 1)

  pigeonhole_in_range(columns, column => column, 0, columns.size)
  if columns.find_where(column => column == columns.size - 1) is some(at) {
    each_column_once(columns.without(at))
  }
}
