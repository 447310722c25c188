// Helpers that drive a sender and a receiver, as a caller would.

import interleave { BadBeacon, Beacon, Layout, Mark, Receiver, Sender }
import ../model { Symbols }

pub fn send(edit sender: Sender, take message: Symbols) -> Symbols {
  sender.send(edit message.bytes, edit message.flags)
  message
}

pub fn drain(edit sender: Sender, chunk: Int) -> Symbols {
  var wire = Symbols {}
  loop {
    // What's in the room beforehand mustn't reach the wire.
    var room = model.noise(chunk)
    count = sender.drain(edit room.bytes, edit room.flags)
    wire.extend(room.part(0, count))
    if count < chunk { return wire }
  }
}

pub fn receive(edit receiver: Receiver, wire: Symbols, chunk: Int) -> Symbols {
  var message = Symbols {}
  for from in 0..wire.size() by chunk {
    var piece = wire.part(from, min(from + chunk, wire.size()))
    count = receiver.receive(edit piece.bytes, edit piece.flags)
    message.extend(piece.part(0, count))
  }

  message
}

// Receivers keep histories for their proofs, so they're compared by what they go on to do.
pub data Future { received: Symbols, position: Int, progress: Int, layout: Layout }

pub fn future(take receiver: Receiver) -> Future {
  received = receive(edit receiver, model.noise(40), 7)
  Future {
    received,
    position: receiver.position,
    progress: receiver.progress(),
    layout: receiver.layout(),
  }
}

// A dot stands for filler.
pub fn letters(text: Str) -> Symbols {
  bytes = text.bytes.map(letter => if letter == '.' { u8(0) } else { letter })
  Symbols { bytes, flags: List.filled(text.size, false) }
}

pub type Small = Int where 1 <= it <= 12

// A stretch of the stream that's sent in one layout.
pub data Stretch { codeword: Small, pick: u16, codewords: Int } where 0 <= codewords <= 20

pub fn Stretch.layout(self) -> Layout {
  choices = model.layouts(@codeword, 5)
  choices[Int(@pick) % choices.size]
}

// All that a sender gave. It has a beacon for each place on the wire, and one for the end.
pub data Recording {
  wire: Symbols = Symbols {},
  beacons: List<Beacon> = [],
  marks: List<Mark> = [],
}

// Sends each message in its layout, a symbol at a time, and then finishes.
pub fn record(parts: [(Layout, Symbols)]) -> Recording {
  var sender = Sender(parts[0].0, parts.map(part => part.0)), recording = Recording {}
  for turn, (_, message) in parts {
    for at in 0..message.size() {
      recording.beacons.push(sender.beacon())
      recording.wire.extend(send(edit sender, message.part(at, at + 1)))
    }

    if parts.get(turn + 1) is some((next, _)) {
      recording.marks.push(sender.change(next))
    } else {
      sender.finish()
    }

    while sender.owed() > 0 {
      recording.beacons.push(sender.beacon())
      var room = model.noise(1)
      _ = sender.drain(edit room.bytes, edit room.flags)
      recording.wire.extend(room)
    }
  }

  recording.beacons.push(sender.beacon())
  recording
}

// Has a receiver hear the wire from its own position up to another.
pub fn Recording.play(self, edit receiver: Receiver, to: Int) -> Symbols {
  receive(edit receiver, @wire.part(receiver.position, to), 1000)
}

pub fn Recording.play_rest(self, edit receiver: Receiver) -> Symbols {
  @play(edit receiver, @wire.size())
}

// A piece of the wire, which travels with the beacon for its first place.
pub data Frame { from: Int, to: Int }

// Cuts the wire into frames. One begins at 0, at each cut and at each multiple of `size`, so a
// place that comes up twice makes an empty one.
pub fn Recording.frames(self, cuts: [Int] = [], size: Int? = none) -> List<Frame> {
  var starts = [0] + cuts
  if size is some(step) {
    for at in step..@wire.size() by step { starts.push(at) }
  }

  starts.sort()
  List.filled_by(starts.size, at => Frame {
    from: starts[at],
    to: starts.get(at + 1) else @wire.size(),
  })
}

pub fn refusal_to_join(
  edit receiver: Receiver,
  beacon: Beacon,
  insists: Bool = false,
) -> BadBeacon? {
  if insists {
    receiver.join_afresh(beacon) catch reason { return reason }
  } else {
    _ = receiver.join(beacon) catch reason { return reason }
  }

  none
}

// Where the joins were that started afresh or were out of date, and each run of symbols that came
// back, as the numbers of its first and last.
pub data Outcome { afresh: List<Int> = [], dropped: List<Int> = [], runs: List<(Int, Int)> = [] }

// Joins before each frame, and expects each symbol that comes back to be the message's.
pub fn listen(
  edit receiver: Receiver,
  stream: Recording,
  message: Symbols,
  frames: [Frame],
) -> Outcome {
  var outcome = Outcome {}
  for frame in frames {
    joined = receiver.join(stream.beacons[frame.from]) catch reason {
      expect reason == :out_of_date
      outcome.dropped.push(frame.from)
      continue
    }

    if joined == :afresh { outcome.afresh.push(frame.from) }

    received = stream.play(edit receiver, frame.to)
    if received.size() == 0 { continue }
    (first, end) = (receiver.progress() - received.size(), receiver.progress())
    expect received == message.part(first, end)
    if edit outcome.runs.last() is some(run) and run.1 == first - 1 {
      run.1 = end - 1
    } else {
      outcome.runs.push((first, end - 1))
    }
  }

  outcome
}
