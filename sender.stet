// The end that puts symbols in their places on the wire.

import ./layout { Layout }
import ./shuffler { Shuffler }

pub type SendError = finished

SendError is Shown {
  fn text(self) -> Text {
    match self {
      :finished => "the stream has been finished"
    }
  }
}

// A phase that has a position lasts until the wire reaches it.
type Phase = open | finishing(at: Size)

// `position` counts the symbols that have been put on the wire, including filler.
pub type Sender { shuffler: Shuffler, phase: Phase = :open, pub readonly position: Size = 0 }

pub fn Sender.new(layout: Layout) -> Sender { Sender { shuffler: Shuffler(layout, :sending) } }

pub fn Sender.layout(self) -> Layout { @shuffler.layout }

// Takes any number of symbols, and overwrites them with as many to put on the wire. Until the
// layout has filled up, some of those are filler, which is a zero that isn't in doubt.
pub fn Sender.send(edit self, edit bytes: [u8], edit flags: [Bool]) fails SendError {
  require flags.size == bytes.size

  @check_open()
  @pass(edit bytes, edit flags)
}

// Ends the stream, even partway through a codeword. `drain` then gives the rest of the wire.
pub fn Sender.finish(edit self) fails SendError {
  @check_open()
  @phase = :finishing(@position + @layout().delay)
}

// Writes the next part of the wire that's still owed, and returns its size. That's less than the
// room given only when there's no more, and it's the layout's delay in all.
pub fn Sender.drain(edit self, edit bytes: [u8], edit flags: [Bool]) -> Size {
  require flags.size == bytes.size

  count = min(@owed(), bytes.size)
  bytes[..count].fill(0)
  flags[..count].fill(false)
  @pass(edit bytes[..count], edit flags[..count])
  count
}

// Returns how many symbols `drain` still has to give.
pub fn Sender.owed(self) -> Size {
  match @phase {
    :open => 0
    :finishing(at) => at - @position
  }
}

fn Sender.check_open(self) fails SendError {
  if @phase is :finishing(_) { fail :finished }
}

fn Sender.pass(edit self, edit bytes: [u8], edit flags: [Bool]) {
  @shuffler.run(edit bytes, edit flags)
  @position += bytes.size
}
