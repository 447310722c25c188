// Codewords reach the wire in order, so the ones that have begun by some place are the first ones.

import ../layout { Count, Layout }
import ../meaning
import ./arithmetic { digits }

pub proof fn are_the_first(running: Layout, places: Int, number: Int) {
  require number >= 0

  claim meaning.has_begun(running, number, places)
    == (number < meaning.codewords_begun(running, places))

  n = running.codeword
  symbol = earliest(running, number)
  opens = meaning.place(n, running.shape, number, symbol)
  prove every other in 0..n { opens <= meaning.place(n, running.shape, number, other) }

  is_counted(running, places, number)
}

// Which symbol of a codeword is sent first.
spec fn earliest(running: Layout, number: Int) -> Int {
  :staggered(lines, _) = running.shape else return 0
  past = number * running.codeword % lines
  if past == 0 { 0 } else { lines - past }
}

proof fn is_counted(running: Layout, places: Int, number: Int) {
  spec n = running.codeword

  require number >= 0

  claim (meaning.place(n, running.shape, number, earliest(running, number)) < places)
    == (number < meaning.codewords_begun(running, places))

  match running.shape {
    :rectangular(depth) => in_blocks(n, depth, max(0, places - (depth - 1) * (n - 1)), number)
    :helical(_) => {}
    :staggered(lines, _) => {
      (first, symbol) = (number * n, earliest(running, number))
      digits(lines, first + symbol, first / lines + Int(symbol > 0), 0)
    }
  }
}

proof fn in_blocks(n: Count, depth: Count, places: Int, number: Int) {
  require places >= 0, number >= 0

  claim (number / depth * depth * n + number % depth < places)
    == (number < places / (depth * n) * depth + min(places % (depth * n), depth))
}
