// Tests a sender and a receiver together, as a caller sees them.

import interleave { Layout, Receiver, Sender }
import ../model { Symbols }

fn send(edit sender: Sender, take message: Symbols) -> Symbols {
  sender.send(edit message.bytes, edit message.flags)
  message
}

fn drain(edit sender: Sender, chunk: Int) -> Symbols {
  var wire = Symbols {}
  loop {
    // What's in the room beforehand mustn't reach the wire.
    var room = model.noise(chunk)
    count = sender.drain(edit room.bytes, edit room.flags)
    wire.extend(room.part(0, count))
    if count < chunk { return wire }
  }
}

fn receive(edit receiver: Receiver, wire: Symbols, chunk: Int) -> Symbols {
  var message = Symbols {}
  for from in 0..wire.size() by chunk {
    var piece = wire.part(from, min(from + chunk, wire.size()))
    count = receiver.receive(edit piece.bytes, edit piece.flags)
    message.extend(piece.part(0, count))
  }

  message
}

test "a message of any length comes back whole, with no filler" {
  size = each(0, 1, 5, 6, 7, 100)
  chunk = each(1, 4, 300)
  for layout in model.layouts(6, 5) {
    var sender = Sender(layout), receiver = Receiver(layout)
    message = model.noise(size)
    var wire = send(edit sender, message)
    sender.finish()
    expect sender.owed() == layout.delay
    wire.extend(drain(edit sender, chunk))

    expect wire == model.sent(layout, message)
    expect receive(edit receiver, wire, chunk) == message
    expect sender.position == wire.size() and receiver.position == wire.size()
  }
}

test "a symbol comes back after exactly the layout's delay" {
  for layout in model.layouts(6, 5) {
    var sender = Sender(layout), receiver = Receiver(layout)
    message = model.noise(layout.delay + 40)
    for now in 0..message.size() {
      due = now - layout.delay
      expect receive(edit receiver, send(edit sender, message.part(now, now + 1)), 1)
        == if due < 0 { Symbols {} } else { message.part(due, due + 1) }
    }
  }
}

test "a finished sender takes nothing more, and an open one has nothing to drain" {
  var sender = Sender(Layout(3, :helical(2))), message = model.noise(3)
  expect drain(edit sender, 9) == Symbols {}
  sender.finish()
  expect sender.send(edit message.bytes, edit message.flags) fails :finished
  expect message == model.noise(3)
  expect drain(edit sender, 9).size() == 2
  expect sender.finish() fails :finished
}
