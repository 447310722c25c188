// The end that puts symbols back in order.

import ./layout { Layout }
import ./shuffler { Shuffler }

// `position` counts the symbols that have been taken from the wire, including filler.
pub type Receiver { shuffler: Shuffler, pub readonly position: Size = 0 }

pub fn Receiver.new(layout: Layout) -> Receiver {
  Receiver { shuffler: Shuffler(layout, :receiving) }
}

pub fn Receiver.layout(self) -> Layout { @shuffler.layout }

// Takes any number of symbols from the wire, overwrites the first of them with the sender's symbols
// that are now due, and returns how many those are. Filler is never returned.
pub fn Receiver.receive(edit self, edit bytes: [u8], edit flags: [Bool]) -> Size {
  require flags.size == bytes.size

  @shuffler.run(edit bytes, edit flags)
  filler = (@layout().delay - @position).clamp(0, bytes.size)
  @position += bytes.size

  count = bytes.size - filler
  if filler > 0 {
    bytes.copy_items(filler, 0, count)
    flags.copy_items(filler, 0, count)
  }

  count
}
