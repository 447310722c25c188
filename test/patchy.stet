// Streams through deep layouts and their changes, over a link that loses and repeats whole frames.
// The receiver is given no marks, only each frame's beacon.

import interleave { Beacon, Joined, Layout, Receiver, Sender }
import ./numbered { symbol }

const frame_size = 60_000
const frames_per_loss = 250

// `next` is the number of the symbol that has to come next, once any has come since a loss.
type Link { receiver: Receiver, frames: Int = 0, next: Int? = none, returned: Int = 0 }

fn Link.carry(edit self, beacon: Beacon, edit bytes: [u8], edit flags: [Bool]) {
  turn = @frames % frames_per_loss
  @frames += 1
  if turn == 0 {
    @next = none
    return
  }

  expected: Joined = if turn == 1 { :afresh } else { :in_step }
  if @receiver.join(beacon) != expected { panic("the join at {beacon.position} wasn't {expected}") }

  count = @receiver.receive(edit bytes, edit flags)
  first = @receiver.progress() - count
  if @next is some(next) and next != first { panic("symbol {next} was lost") }
  for at in 0..count {
    if (bytes[at], flags[at]) != symbol(first + at) { panic("symbol {first + at} came back wrong") }
  }

  if count > 0 { @next = first + count }
  @returned += count

  // The frame then arrives again.
  _ = @receiver.join(beacon) catch :out_of_date { return }
  panic("the frame at {beacon.position} was accepted twice")
}

fn main() {
  layouts = [
    Layout(255, :helical(10_001)),
    Layout(204, :staggered(12, 17)),
    Layout(255, :rectangular(10_000)),
    Layout(64_800, :staggered(65, 1536)),
    Layout(207, :staggered(52, 4)),
    Layout(255, :rectangular(40)),
  ]

  var sender = Sender(layouts[0], layouts), link = Link { receiver: Receiver(layouts[0], layouts) }
  var bytes = List.filled(frame_size, u8(0)), flags = List.filled(frame_size, false), sent = 0
  for turn, layout in layouts {
    end = sent + 20_000_000.round_up(layout.codeword)
    while sent < end {
      (beacon, count) = (sender.beacon(), min(frame_size, end - sent))
      for at in 0..count { (bytes[at], flags[at]) = symbol(sent + at) }
      sender.send(edit bytes[..count], edit flags[..count])
      link.carry(beacon, edit bytes[..count], edit flags[..count])
      sent += count
    }

    if layouts.get(turn + 1) is some(next) { _ = sender.change(next) } else { sender.finish() }
    while sender.owed() > 0 {
      beacon = sender.beacon()
      count = sender.drain(edit bytes, edit flags)
      link.carry(beacon, edit bytes[..count], edit flags[..count])
    }
  }

  if link.next != sent { panic("the stream's end didn't come back") }
  if link.returned < sent / 2 { panic("only {link.returned} of {sent} symbols came back") }
}
