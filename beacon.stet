import ./layout { Layout }
import ./mark { Mark, WirePosition }

// A count from the stream's start. It isn't a Size, so that it can hold a count that was damaged.
pub type Total = Int where it >= 0

// Says where a stream has got to, so that a receiver can join it there. The sender makes it, and
// the caller carries it to the receiver.
pub data Beacon {
  // The position of the next place on the wire.
  position: WirePosition,
  // The layout that's running, and where on the wire it began.
  layout: Layout,
  start: WirePosition,
  // How many marks, and how many of the caller's symbols, came before that layout.
  marks_before: Total,
  symbols_before: Total,
  // The mark of a change that's being drained.
  ahead: Mark?,
}
