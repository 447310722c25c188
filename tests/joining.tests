// Worked examples of joining a stream at a beacon.

import interleave { Beacon, Joined, Layout, Mark, Receiver, Sender }
import ../model { Symbols }
import ./ends { letters, receive, record, send }
import ./samples {
  changed, dealt, first_beacon, helix, in_blocks, three_lines, twelve_lines, two_rows,
}

test "a late joiner of delay lines gets the codewords that it heard whole" {
  stream = dealt()
  expect stream.wire == letters("A..DB.GECJHFMKI.NL..O")

  (at, expected) = each(
    (0, "ABCDEFGHIJKLMNO"),
    (1, "FGHIJKLMNO"),
    (6, "FGHIJKLMNO"),
    (7, "KLMNO"),
    (12, "KLMNO"),
    (13, ""),
  )

  var receiver = Receiver(three_lines())
  expect receiver.join(stream.beacons[at]) == if at == 0 { :in_step } else { :afresh }
  expect stream.play_rest(edit receiver) == letters(expected) and receiver.progress() == 15
}

test "a late joiner's first symbol comes when it's due" {
  stream = dealt()
  var receiver = Receiver(three_lines())
  expect receiver.join(stream.beacons[12]) == :afresh and receiver.progress() == 6
  expect stream.play(edit receiver, 16) == Symbols {}
  expect stream.play(edit receiver, 17) == letters("K")
}

test "a late joiner of blocks gets the codewords that it heard whole" {
  stream = in_blocks()
  expect stream.wire == letters("..ADBECFGJHKIL..")

  (at, expected) =
    each((2, "ABCDEFGHIJKL"), (3, "DEFGHIJKL"), (4, "GHIJKL"), (8, "GHIJKL"), (9, "JKL"), (10, ""))
  var receiver = Receiver(two_rows())
  expect receiver.join(stream.beacons[at]) == :afresh
  expect stream.play_rest(edit receiver) == letters(expected)
}

test "a short last codeword is missed if an unused place of it was" {
  stream = record([(three_lines(), letters("ABCDEFGHIJK"))])
  expect stream.wire == letters("A..DB.GECJHF.KI..")

  (at, expected) = each((12, "K"), (13, ""))
  var receiver = Receiver(three_lines())
  expect receiver.join(stream.beacons[at]) == :afresh
  expect stream.play_rest(edit receiver) == letters(expected)
}

test "a joiner follows a change, whether its mark comes in the beacon or by itself" {
  stream = changed()
  mark = Mark { number: 0, at: 16, next: helix() }
  expect stream.wire == letters("A..DB.GECJHF..I.K.LNMO.P") and stream.marks == [mark]
  expect stream.beacons[13] == Beacon { ..first_beacon(three_lines()), position: 13, ahead: mark }

  at = each(13, 7)
  var receiver = Receiver(three_lines(), [helix()])
  expect receiver.join(stream.beacons[at]) == :afresh
  if at == 13 { expect receiver.follow(mark) fails :out_of_turn } else { receiver.follow(mark) }
  expect stream.play_rest(edit receiver) == letters("KLMNOP") and receiver.progress() == 16
}

fn holding_the_mark() -> Receiver {
  var receiver = Receiver(three_lines(), [helix()])
  receiver.follow(changed().marks[0])
  receiver
}

test "a fresh start keeps a mark that's still to come, and forgets one that isn't" {
  stream = changed()
  (beacon, layout, expected) = each(
    (stream.beacons[7], three_lines(), "KLMNOP"),
    (stream.beacons[17], helix(), "NOP"),
    (Beacon { ..first_beacon(three_lines()), position: 16 }, helix(), "KLMNOP"),
    (Beacon { ..first_beacon(three_lines()), position: 17 }, three_lines(), ""),
  )

  var receiver = holding_the_mark()
  expect receiver.join(beacon) == :afresh and receiver.layout() == layout
  if beacon.position == 7 { expect receiver.follow(stream.marks[0]) fails :out_of_turn }
  expect stream.play_rest(edit receiver) == letters(expected)
  expect receiver.layout() == if expected.is_empty() { three_lines() } else { helix() }
}

test "insisting on a fresh start keeps no mark but the beacon's" {
  stream = changed()
  at = each(7, 13)
  var receiver = holding_the_mark()
  receiver.join_afresh(stream.beacons[at])
  if at == 7 {
    receiver.follow(stream.marks[0])
  } else {
    expect receiver.follow(stream.marks[0]) fails :out_of_turn
  }

  expect stream.play_rest(edit receiver) == letters("KLMNOP")
}

test "a receiver that missed a mark gets it from a beacon, and loses nothing" {
  stream = changed()
  var receiver = Receiver(three_lines(), [helix()]), received = stream.play(edit receiver, 13)
  expect receiver.join(stream.beacons[13]) == :in_step
  received.extend(stream.play_rest(edit receiver))
  expect received == letters("ABCDEFGHIJKLMNOP")
}

test "a receiver that has read past a missed mark starts afresh in the next layout" {
  stream = changed()
  var receiver = Receiver(three_lines(), [helix()])
  received = stream.play(edit receiver, 17)
  expect received.part(0, 10) == letters("ABCDEFGHIJ")
  expect received.size() == 11 and received.bytes[10] != 'K' and receiver.progress() == 11

  beacon = stream.beacons[17]
  expect beacon == Beacon {
    position: 17,
    layout: helix(),
    start: 16,
    marks_before: 1,
    symbols_before: 10,
    ahead: none,
  }

  expect receiver.join(beacon) == :afresh and receiver.progress() == 10
  expect stream.play_rest(edit receiver) == letters("NOP")
}

test "a join before each frame costs nothing on a clean link, and mends a slip" {
  message = model.noise(20_400)
  stream = record([(twelve_lines(), message)])
  times_heard = each(1, 0, 2)
  var receiver = Receiver(twelve_lines()), received = Symbols {}
  for from in 0..stream.wire.size() by 1000 {
    has_slipped = from == 6000 and times_heard != 1
    expect receiver.join(stream.beacons[from]) == if has_slipped { :afresh } else { :in_step }
    if has_slipped { received = Symbols {} }

    for place in from..min(from + 1000, stream.wire.size()) {
      for _ in 0..if place == 5500 { times_heard } else { 1 } {
        received.extend(receive(edit receiver, stream.wire.part(place, place + 1), 1))
      }

      if times_heard != 1 and place >= 6000 { expect (received.size() > 0) == (place >= 8364) }
    }
  }

  expect received == message.part(if times_heard == 1 { 0 } else { 6120 }, 20_400)
}

test "a burst just after a join is spread as any other is" {
  var stream = record([(twelve_lines(), model.filler(20_400))]), receiver = Receiver(twelve_lines())
  stream.wire.flags[6100..6196].fill(true)
  var received = Symbols {}
  for from in 6000..stream.wire.size() by 1000 {
    expect receiver.join(stream.beacons[from]) == if from == 6000 { :afresh } else { :in_step }
    received.extend(stream.play(edit receiver, min(from + 1000, stream.wire.size())))
  }

  var flagged = List<Int>()
  for at, is_doubted in received.flags {
    if is_doubted { flagged.push(receiver.progress() - received.size() + at) }
  }

  expect flagged == [6120, 6132, 6144, 6156, 6168, 6180, 6192]
}

test "a very old stream is joined at once" {
  var receiver = Receiver(twelve_lines())
  expect receiver.join(Beacon { ..first_beacon(twelve_lines()), position: 1 << 60 }) == :afresh
  expect receiver.progress() == (1 << 60) - 2244

  var wire = model.filler(2433)
  wire.bytes[188] = 'A'
  expect receive(edit receiver, wire.part(0, 2432), 1000) == Symbols {}
  expect receive(edit receiver, wire.part(2432, 2433), 1) == letters("A")
  expect receiver.progress() == (1 << 60) + 189
}

test "a beacon from just before a change with no delay undoes it, if its mark came early" {
  straight = Layout(3, :rectangular(1))
  stream = record([(straight, letters("ABC")), (helix(), letters("DEF"))])
  expect stream.wire == letters("ABCD.E.F") and stream.marks[0].at == 3

  var sender = Sender(straight, [helix()])
  _ = send(edit sender, letters("ABC"))
  (before, after) = (sender.beacon(), stream.beacons[3])
  (is_early, beacon, joined, layout, expected) = each(
    (true, after, Joined.in_step, helix(), "DEF"),
    (true, before, Joined.afresh, straight, "D.E.F"),
    (false, before, Joined.in_step, straight, "DEF"),
  )

  var receiver = Receiver(straight, [helix()])
  if is_early { receiver.follow(stream.marks[0]) }
  expect stream.play(edit receiver, 3) == letters("ABC")
  expect receiver.join(beacon) == joined and receiver.layout() == layout
  if not is_early { receiver.follow(stream.marks[0]) }
  expect stream.play_rest(edit receiver) == letters(expected)
}
