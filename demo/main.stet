// Sends two lines of text over a link whose bursts get longer partway through, first as they are
// and then interleaved. The code is the simplest there is: a parity byte, which mends one byte
// that's in doubt in each codeword.

import interleave { Layout, Needs, Receiver, Sender }

const text_size = 5
const codeword = text_size + 1

// The first fills its last codeword, so that no padding comes between them.
const calm_text = "Calm at first, with a short crackle now and then. "
const stormy_text = "Then a storm comes, and wipes out whole words at a time."

data Symbols { bytes: List<u8> = [], flags: List<Bool> = [] }

fn encode(text: Str) -> Symbols {
  var bytes = List<u8>()
  for part in text.pad_end(text.size.round_up(text_size)).bytes.chunks(text_size) {
    bytes.extend(part)
    bytes.push(parity(part))
  }

  flags = List.filled(bytes.size, false)
  Symbols { bytes, flags }
}

// A byte that can't be mended is shown as #.
fn decode(take symbols: Symbols) -> Text {
  var text = List<u8>()
  for start in 0..symbols.bytes.size by codeword {
    edit word = symbols.bytes[start..start + codeword]
    doubts = symbols.flags[start..start + codeword]
    if doubts.count(doubt => doubt) == 1 and doubts.find(true) is some(at) {
      word[at] ^= parity(word)
    }

    text.extend(word[..text_size])
  }

  text.utf8_lossy().trim_end()
}

fn parity(bytes: [u8]) -> u8 {
  var sum = u8(0)
  for byte in bytes { sum ^= byte }
  sum
}

fn damage(edit wire: Symbols, start: Int, burst: Int) {
  wire.bytes[start..start + burst].fill('#')
  wire.flags[start..start + burst].fill(true)
}

fn transmit(edit sender: Sender, text: Str, edit wire: Symbols) {
  var symbols = encode(text)
  sender.send(edit symbols.bytes, edit symbols.flags)
  wire.bytes.extend(symbols.bytes)
  wire.flags.extend(symbols.flags)
}

fn drain(edit sender: Sender, edit wire: Symbols) {
  var bytes = [u8(0); 32], flags = [false; 32]
  while sender.owed() > 0 {
    count = sender.drain(edit bytes, edit flags)
    wire.bytes.extend(bytes[..count])
    wire.flags.extend(flags[..count])
  }
}

fn send_over_link(calm: Layout, stormy: Layout) -> Text {
  var sender = Sender(calm, later: [stormy]), wire = Symbols {}
  transmit(edit sender, calm_text, edit wire)
  mark = sender.change(stormy)
  drain(edit sender, edit wire)
  transmit(edit sender, stormy_text, edit wire)
  sender.finish()
  drain(edit sender, edit wire)

  damage(edit wire, 25, burst: 4)
  damage(edit wire, mark.at + 40, burst: 16)

  // A real link would carry the mark in a frame's header, or over a control channel.
  var receiver = Receiver(calm, later: [stormy])
  receiver.follow(mark)
  count = receiver.receive(edit wire.bytes, edit wire.flags)
  wire.bytes.truncate(count)
  wire.flags.truncate(count)
  decode(wire)
}

fn choose(burst: Size) -> Layout {
  needs = Needs { codeword, strength: 1, burst, delay_limit: 200 }
  chosen = interleave.design(needs)
  Console.print("For bursts of {burst}:")
  for layout in interleave.compare(needs) {
    note = if layout == chosen { "  <- chosen" } else { "" }
    Console.print("  {"{layout.shape}".pad_end(27)} delay {layout.delay}{note}")
  }

  chosen
}

fn main() {
  calm = choose(burst: 4)
  stormy = choose(burst: 16)
  straight = Layout(codeword, :rectangular(1))
  Console.print("Straight:    {send_over_link(straight, straight)}")
  Console.print("Interleaved: {send_over_link(calm, stormy)}")
}
