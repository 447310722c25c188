// Tests a sender and a receiver together, as a caller sees them.

import interleave { Layout, Mark, Needs, Receiver, Sender }
import ../model { Symbols }
import ./ends { Small, Stretch, drain, future, letters, receive, record, send }
import ./samples { helix, three_lines, twelve_lines }

test "a message of any length comes back whole, with no filler" {
  size = each(0, 1, 5, 6, 7, 100)
  chunk = each(1, 4, 300)
  for layout in model.layouts(6, 5) {
    var sender = Sender(layout), receiver = Receiver(layout)
    message = model.noise(size)
    var wire = send(edit sender, message)
    sender.finish()
    expect sender.owed() == layout.delay
    wire.extend(drain(edit sender, chunk))

    expect wire == model.sent(layout, message)
    expect receive(edit receiver, wire, chunk) == message
    expect sender.position == wire.size() and receiver.position == wire.size()
  }
}

test "a symbol comes back after exactly the layout's delay" {
  for layout in model.layouts(6, 5) {
    var sender = Sender(layout), receiver = Receiver(layout)
    message = model.noise(layout.delay + 40)
    for now in 0..message.size() {
      due = now - layout.delay
      expect receive(edit receiver, send(edit sender, message.part(now, now + 1)), 1)
        == if due < 0 { Symbols {} } else { message.part(due, due + 1) }
      expect receiver.progress() == max(0, due + 1)
    }
  }
}

test "a finished sender takes nothing more, and an open one has nothing to drain" {
  var sender = Sender(helix()), message = model.noise(3)
  expect drain(edit sender, 9) == Symbols {}
  sender.finish()
  expect sender.send(edit message.bytes, edit message.flags) fails :finished
  expect message == model.noise(3)
  expect drain(edit sender, 9).size() == 2
  expect sender.finish() fails :finished
}

// The second chunk is the longest that's run as one piece, and comes just after the delay lines
// have crept as far as they may.
test "a long chunk at the buffer's end doesn't run off it" {
  layout = Layout(48, :helical(5))
  var sender = Sender(layout), receiver = Receiver(layout), wire = Symbols {}, received = Symbols {}
  message = model.noise(16_753)
  for chunk in [15_601, 1151, 1] {
    piece = send(edit sender, message.part(wire.size(), wire.size() + chunk))
    received.extend(receive(edit receiver, piece, chunk))
    wire.extend(piece)
  }

  sender.finish()
  received.extend(receive(edit receiver, drain(edit sender, 64), 64))
  expect received == message
}

test "the dealing to uneven lines doesn't restart at a codeword" {
  layout = three_lines()
  var sender = Sender(layout), receiver = Receiver(layout)
  var wire = send(edit sender, letters("ABCDEFGHIJ"))
  sender.finish()
  wire.extend(drain(edit sender, 4))

  expect layout.delay == 6 and wire == letters("A..DB.GECJHF..I.")
  expect receive(edit receiver, wire, 4) == letters("ABCDEFGHIJ")
}

test "idle places after a stream's end come back as symbols" {
  layout = three_lines()
  stream = record([(layout, letters("ABCDEFGHIJ"))])
  var receiver = Receiver(layout)
  expect stream.wire.size() == 16 and stream.play_rest(edit receiver) == letters("ABCDEFGHIJ")
  expect receive(edit receiver, letters("xyz"), 3) == letters(".y.") and receiver.progress() == 13
}

test "the dealing to uneven lines starts afresh after a change" {
  layout = three_lines()
  var sender = Sender(layout), receiver = Receiver(layout)
  var wire = send(edit sender, letters("ABCDE"))
  mark = sender.change(layout)
  wire.extend(drain(edit sender, 4))
  wire.extend(send(edit sender, letters("FGHIJ")))
  sender.finish()
  wire.extend(drain(edit sender, 4))

  expect mark.at == 11 and wire == letters("A..DB..EC..F..IG..JH..")
  receiver.follow(mark)
  expect receive(edit receiver, wire, 4) == letters("ABCDEFGHIJ")
}

test "changes with nothing sent between them are followed one at a time" {
  stream = record([
    (three_lines(), letters("ABCDE")),
    (helix(), Symbols {}),
    (Layout(3, :rectangular(1)), Symbols {}),
    (helix(), letters("FGH")),
  ])

  expect stream.marks.map(mark => mark.at) == [11, 13, 13]
  expect stream.wire == letters("A..DB..EC....F.G.H")

  var receiver = Receiver(three_lines(), [helix()])
  receiver.follow(stream.marks[0])
  expect stream.play(edit receiver, 11) == letters("ABCDE")
  receiver.follow(stream.marks[1])
  expect receiver.follow(stream.marks[2]) fails :too_soon
  expect stream.play(edit receiver, 13) == Symbols {}
  receiver.follow(stream.marks[2])
  expect stream.play_rest(edit receiver) == letters("FGH") and receiver.progress() == 8
}

test "every symbol comes back once and in order across changes" (
  stretches: List<Stretch>,
  chunk: Small,
  overrun: u8,
) {
  first = Layout(4, :helical(3))
  later = stretches.map(stretch => stretch.layout())
  var sender = Sender(first, later), receiver = Receiver(first, later)
  var message = model.noise(8), wire = send(edit sender, message)
  var expected_wire = model.sent(first, message), marks = List<Mark>()
  for at, stretch in stretches {
    marks.push(sender.change(later[at]))
    wire.extend(drain(edit sender, chunk))
    expect marks[at].at == wire.size() and sender.layout() == later[at]

    more = model.noise(stretch.codewords * stretch.codeword, seed: u64(at))
    wire.extend(send(edit sender, more))
    message.extend(more)
    expected_wire.extend(model.sent(later[at], more))
  }

  sender.finish()
  wire.extend(drain(edit sender, chunk))
  expect wire == expected_wire

  // The receiver reads some way past each mark, as far as the next, before it's told of that one.
  var received = Symbols {}
  for at, mark in marks {
    receiver.follow(mark)
    to = min(mark.at + overrun, marks.get(at + 1)?.at else wire.size())
    received.extend(receive(edit receiver, wire.part(receiver.position, to), chunk * chunk))
    expect receiver.progress() == received.size()
  }

  received.extend(receive(edit receiver, wire.part(receiver.position, wire.size()), chunk))
  expect received == message
}

test "no burst beats the code, wherever it lands, even on a change" {
  (codeword, strength, burst) = each((6, 1, 4), (12, 2, 9), (12, 5, 13), (7, 2, 5), (7, 3, 7))
  choices = interleave.compare(Needs { codeword, strength, burst, delay_limit: 200 })
  expect choices.size == 3
  before = choices[each(0..3)]
  after = choices[each(0..3)]

  half = model.filler(5 * codeword)
  var sender = Sender(before, [after]), wire = send(edit sender, half)
  mark = sender.change(after)
  wire.extend(drain(edit sender, 64))
  wire.extend(send(edit sender, half))
  sender.finish()
  wire.extend(drain(edit sender, 64))

  for start in 0..=wire.size() - burst {
    var damaged = copy wire, receiver = Receiver(before, [after])
    damaged.bytes[start..start + burst].fill(0xff)
    damaged.flags[start..start + burst].fill(true)
    receiver.follow(mark)

    received = receive(edit receiver, damaged, 1000)
    expect received.size() == 2 * half.size()
    expect received.flags == received.bytes.map(byte => byte != 0)
    expect received.flags.chunks(codeword).all(word => word.count(flag => flag) <= strength)
  }
}

// Returns the codeword of each symbol that comes back damaged, if these places are.
fn codewords_hit(layout: Layout, codewords: Int, damaged: [Int]) -> List<Int> {
  var receiver = Receiver(layout), wire = model.filler(codewords * layout.codeword + layout.delay)
  for at in damaged { wire.flags[at] = true }

  var hit = List<Int>()
  for index, is_doubted in receive(edit receiver, wire, 1000).flags {
    if is_doubted { hit.push(index / layout.codeword) }
  }

  hit
}

test "DVB's codewords need 2,447 clean places between bursts, and no more" {
  dvb = twelve_lines()
  expect dvb.delay + dvb.codeword - 1 == 2447
  expect codewords_hit(dvb, 1, [0, 2447]) == [0, 0]

  // The layout repeats with each codeword, and is full of them from its delay on.
  for at in 2244..2244 + 204 {
    hit = codewords_hit(dvb, 24, [at, at + 2448])
    expect hit.size == 2 and hit[0] != hit[1]
  }
}

// Senders keep histories for their proofs, so they're compared by what they go on to do.
fn rest_of_wire(take sender: Sender) -> (Symbols, Int) {
  var wire = drain(edit sender, 4)
  wire.extend(send(edit sender, model.noise(20)))
  (wire, sender.position)
}

test "a change that the sender refuses leaves it as it was" {
  small = Layout(3, :helical(2))
  var sender = Sender(small), message = model.noise(3)
  _ = send(edit sender, model.noise(4))
  var before = copy sender
  expect sender.change(small) fails :mid_codeword
  expect rest_of_wire(sender) == rest_of_wire(before)

  _ = send(edit sender, model.noise(2))
  before = copy sender
  expect sender.change(Layout(3, :helical(1000))) fails :no_room
  expect rest_of_wire(sender) == rest_of_wire(before)

  expect sender.change(small) == Mark { number: 0, at: 8, next: small }
  before = copy sender
  expect sender.change(small) fails :undrained
  expect sender.finish() fails :undrained
  expect sender.send(edit message.bytes, edit message.flags) fails :undrained
  expect rest_of_wire(sender) == rest_of_wire(before) and message == model.noise(3)
}

test "a mark that the receiver refuses leaves it as it was" {
  small = Layout(3, :helical(4))
  good = Mark { number: 0, at: 9, next: small }
  var receiver = Receiver(small)
  _ = receive(edit receiver, model.noise(2), 9)
  var before = copy receiver
  expect receiver.follow(Mark { ..good, number: 1 }) fails :out_of_turn
  expect receiver.follow(Mark { ..good, at: 1 }) fails :too_late
  expect receiver.follow(Mark { ..good, at: 3 }) fails :misplaced
  expect receiver.follow(Mark { ..good, at: 10 }) fails :misplaced
  expect receiver.follow(Mark { ..good, next: Layout(3, :helical(1 << 50)) }) fails :no_room
  expect future(receiver) == future(before)

  receiver.follow(good)
  before = copy receiver
  expect receiver.follow(good) fails :out_of_turn
  expect receiver.follow(Mark { ..good, number: 1, at: 15 }) fails :too_soon
  expect future(receiver) == future(before)
}

test "an end has room for its largest layout, and for nothing larger" {
  (small, largest, too_large) =
    (Layout(3, :helical(2)), Layout(3, :helical(4)), Layout(3, :helical(5)))
  (first, later) =
    each((largest, [small, small]), (small, [largest, small]), (small, [largest, largest]))

  var sender = Sender(first, later), receiver = Receiver(first, later)
  expect sender.change(too_large) fails :no_room
  expect receiver.follow(Mark { number: 0, at: first.delay, next: too_large }) fails :no_room
  expect receiver.follow(sender.change(largest)) succeeds
}

test "a memory limit reserves no room for a later layout" {
  needs = Needs { codeword: 255, strength: 16, burst: 32, delay_limit: 3000, memory_limit: 8192 }
  (calm, stormy) = (interleave.design(needs), interleave.design(Needs { ..needs, burst: 48 }))
  expect calm.shape == :staggered(2, 128) and interleave.buffer_size(calm) == 4906
  expect stormy.shape == :staggered(3, 85) and interleave.buffer_size(stormy) == 5222

  var cramped = Sender(calm), roomy = Sender(calm, later: [stormy])
  expect cramped.change(stormy) fails :no_room
  expect roomy.change(stormy).at == 256
}
