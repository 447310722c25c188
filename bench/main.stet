// Times a few designs, and then each end of a few layouts. It checks every symbol that comes back.

import interleave { Layout, Needs, Receiver, Sender }
import random

const stream_size = 1 << 28

fn time_design(codeword: interleave.Count, strength: Size, burst: Size) {
  start = Clock.monotonic()
  layout = interleave.design(Needs { codeword, strength, burst, delay_limit: 1 << 56 })
  took = Clock.monotonic() - start
  Console.print("design for {codeword}, {strength}, {burst}: {layout.shape} in {took}")
}

// The stream is one chunk of noise, over and over.
fn time_stream(layout: Layout, chunk: Size) {
  var rng = random.new(1)
  noise = List.filled_by(chunk, _ => u8(rng.below(256)))
  doubts = List.filled_by(chunk, _ => rng.below(2) == 1)

  var sender = Sender(layout), receiver = Receiver(layout)
  var bytes = copy noise, flags = copy doubts, sending = 0s, receiving = 0s, returned = 0
  while sender.position < stream_size + layout.delay {
    bytes.copy_from(noise)
    flags.copy_from(doubts)
    start = Clock.monotonic()
    sender.send(edit bytes, edit flags)
    sent = Clock.monotonic()
    count = receiver.receive(edit bytes, edit flags)
    receiving += Clock.monotonic() - sent
    sending += sent - start

    if not repeats(bytes[..count], noise, returned)
        or not repeats(flags[..count], doubts, returned) {
      panic("a symbol came back wrong")
    }

    returned += count
  }

  name = "{layout.codeword} {layout.shape}"
  Console.print(
    "{name.pad_end(36)} buffer {interleave.buffer_size(layout).with_commas().pad_start(11)}"
      + "  chunk {chunk.with_commas().pad_start(6)}"
      + "  send {rate(sender.position, sending)}  receive {rate(receiver.position, receiving)}"
  )
}

// Whether a piece is what's at position `from` when the pattern is repeated.
fn repeats<T: Equal>(piece: [T], pattern: [T], from: Int) -> Bool {
  rest = pattern[from % pattern.size..].first_items(piece.size)
  piece[..rest.size] == rest and piece[rest.size..] == pattern[..piece.size - rest.size]
}

fn rate(symbols: Int, time: Duration) -> Text {
  "{(F64(symbols) / time.float_seconds() / 1e6).to_fixed(0).pad_start(5)} M/s"
}

fn main() {
  time_design(255, 16, 4000)
  time_design(64_800, 1000, 100_000)
  time_design(65_536, 1, 158_503)

  for layout in [
    Layout(204, :staggered(12, 17)),
    Layout(255, :helical(16)),
    Layout(255, :helical(1001)),
    Layout(255, :helical(400_001)),
    Layout(255, :rectangular(4)),
    Layout(255, :rectangular(1000)),
  ] {
    for chunk in [1500, 65_536] { time_stream(layout, chunk) }
  }
}
