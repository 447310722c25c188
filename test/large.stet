// Streams far more than the tests can, through deep layouts and the changes between them.

import interleave { Layout, Needs, Receiver, Sender }
import ./numbered { symbol }

const chunk = 60_000

fn receive(edit receiver: Receiver, edit returned: Int, edit bytes: [u8], edit flags: [Bool]) {
  for at in 0..receiver.receive(edit bytes, edit flags) {
    if (bytes[at], flags[at]) != symbol(returned) { panic("symbol {returned} came back wrong") }
    returned += 1
  }
}

fn main() {
  layouts = [
    interleave.design(Needs { codeword: 255, strength: 16, burst: 500_000, delay_limit: 1 << 24 }),
    Layout(204, :staggered(12, 17)),
    Layout(255, :rectangular(10_000)),
    interleave.design(Needs { codeword: 64_800, strength: 12, burst: 1000, delay_limit: 1 << 24 }),
    Layout(207, :staggered(52, 4)),
    Layout(255, :rectangular(40)),
  ]

  var sender = Sender(layouts[0], layouts), receiver = Receiver(layouts[0], layouts)
  var bytes = List.filled(chunk, u8(0)), flags = List.filled(chunk, false), sent = 0, returned = 0
  for turn, layout in layouts {
    end = sent + 20_000_000.round_up(layout.codeword)
    while sent < end {
      count = min(chunk, end - sent)
      for at in 0..count { (bytes[at], flags[at]) = symbol(sent + at) }
      sender.send(edit bytes[..count], edit flags[..count])
      receive(edit receiver, edit returned, edit bytes[..count], edit flags[..count])
      sent += count
    }

    if layouts.get(turn + 1) is some(next) {
      receiver.follow(sender.change(next))
    } else {
      sender.finish()
    }

    while sender.owed() > 0 {
      count = sender.drain(edit bytes, edit flags)
      receive(edit receiver, edit returned, edit bytes[..count], edit flags[..count])
    }
  }

  if returned != sent { panic("{returned} of {sent} symbols came back") }
}
