// Worked examples of joining a stream at a beacon.

import interleave { BadBeacon, Beacon, Joined, Layout, Mark, Receiver, Sender }
import ../model { Symbols }
import ./ends { drain, letters, receive, record, send }
import ./samples { changed, dealt, first_beacon, helix, three_lines, twelve_lines }

test "a late joiner of delay lines gets the codewords that it heard whole" {
  stream = dealt()
  expect stream.wire == letters("A..DB.GECJHFMKI.NL..O")

  (at, expected) = each(
    (0, "ABCDEFGHIJKLMNO"),
    (1, "FGHIJKLMNO"),
    (6, "FGHIJKLMNO"),
    (7, "KLMNO"),
    (12, "KLMNO"),
    (13, ""),
  )

  var receiver = Receiver(three_lines())
  expect receiver.join(stream.beacons[at]) == if at == 0 { :in_step } else { :afresh }
  expect stream.play_rest(edit receiver) == letters(expected) and receiver.progress() == 15
}

test "a late joiner's first symbol comes when it's due" {
  stream = dealt()
  var receiver = Receiver(three_lines())
  expect receiver.join(stream.beacons[12]) == :afresh and receiver.progress() == 6
  expect stream.play(edit receiver, 16) == Symbols {}
  expect stream.play(edit receiver, 17) == letters("K")
}

test "a late joiner of blocks gets the codewords that it heard whole" {
  layout = Layout(3, :rectangular(2))
  stream = record([(layout, letters("ABCDEFGHIJKL"))])
  expect stream.wire == letters("..ADBECFGJHKIL..")

  (at, expected) =
    each((2, "ABCDEFGHIJKL"), (3, "DEFGHIJKL"), (4, "GHIJKL"), (8, "GHIJKL"), (9, "JKL"), (10, ""))
  var receiver = Receiver(layout)
  expect receiver.join(stream.beacons[at]) == :afresh
  expect stream.play_rest(edit receiver) == letters(expected)

  // It has now reached the end of the wire, and goes back.
  if at < 3 {
    expect receiver.join(stream.beacons[3]) == :afresh
  } else {
    expect receiver.join(stream.beacons[3]) fails :out_of_date
    receiver.join_afresh(stream.beacons[3])
  }

  expect stream.play_rest(edit receiver) == letters("DEFGHIJKL")
}

test "a short last codeword is missed if an unused place of it was" {
  stream = record([(three_lines(), letters("ABCDEFGHIJK"))])
  expect stream.wire == letters("A..DB.GECJHF.KI..")

  (at, expected) = each((12, "K"), (13, ""))
  var receiver = Receiver(three_lines())
  expect receiver.join(stream.beacons[at]) == :afresh
  expect stream.play_rest(edit receiver) == letters(expected)
}

test "a joiner follows a change, whether its mark comes in the beacon or by itself" {
  stream = changed()
  mark = Mark { number: 0, at: 16, next: helix() }
  expect stream.wire == letters("A..DB.GECJHF..I.K.LNMO.P") and stream.marks == [mark]
  expect stream.beacons[13] == Beacon { ..first_beacon(three_lines()), position: 13, ahead: mark }

  at = each(13, 7)
  var receiver = Receiver(three_lines(), [helix()])
  expect receiver.join(stream.beacons[at]) == :afresh
  if at == 13 { expect receiver.follow(mark) fails :out_of_turn } else { receiver.follow(mark) }
  expect stream.play_rest(edit receiver) == letters("KLMNOP") and receiver.progress() == 16
}

fn holding_the_mark() -> Receiver {
  var receiver = Receiver(three_lines(), [helix()])
  receiver.follow(changed().marks[0])
  receiver
}

test "a fresh start keeps a mark that's still to come, and forgets one that isn't" {
  stream = changed()
  (beacon, layout, expected) = each(
    (stream.beacons[7], three_lines(), "KLMNOP"),
    (stream.beacons[17], helix(), "NOP"),
    (Beacon { ..first_beacon(three_lines()), position: 16 }, helix(), "KLMNOP"),
    (Beacon { ..first_beacon(three_lines()), position: 17 }, three_lines(), ""),
  )

  var receiver = holding_the_mark()
  expect receiver.join(beacon) == :afresh and receiver.layout() == layout
  if beacon.position == 7 { expect receiver.follow(stream.marks[0]) fails :out_of_turn }
  expect stream.play_rest(edit receiver) == letters(expected)
  expect receiver.layout() == if expected.is_empty() { three_lines() } else { helix() }
}

test "insisting on a fresh start keeps no mark but the beacon's" {
  stream = changed()
  at = each(7, 13)
  var receiver = holding_the_mark()
  receiver.join_afresh(stream.beacons[at])
  if at == 7 {
    receiver.follow(stream.marks[0])
  } else {
    expect receiver.follow(stream.marks[0]) fails :out_of_turn
  }

  expect stream.play_rest(edit receiver) == letters("KLMNOP")
}

test "a receiver that missed a mark gets it from a beacon, and loses nothing" {
  stream = changed()
  var receiver = Receiver(three_lines(), [helix()]), received = stream.play(edit receiver, 13)
  expect receiver.join(stream.beacons[13]) == :in_step
  received.extend(stream.play_rest(edit receiver))
  expect received == letters("ABCDEFGHIJKLMNOP")
}

test "a receiver that has read past a missed mark starts afresh in the next layout" {
  stream = changed()
  var receiver = Receiver(three_lines(), [helix()])
  received = stream.play(edit receiver, 17)
  expect received.part(0, 10) == letters("ABCDEFGHIJ")
  expect received.size() == 11 and received.bytes[10] != 'K' and receiver.progress() == 11

  beacon = stream.beacons[17]
  expect beacon == Beacon {
    position: 17,
    layout: helix(),
    start: 16,
    marks_before: 1,
    symbols_before: 10,
    ahead: none,
  }

  expect receiver.join(beacon) == :afresh and receiver.progress() == 10
  expect stream.play_rest(edit receiver) == letters("NOP")
}

test "a receiver's first beacon isn't out of date, however much it has heard" {
  stream = dealt()
  var receiver = Receiver(three_lines())
  _ = stream.play(edit receiver, 8)
  expect receiver.join(stream.beacons[0]) == :afresh
  expect stream.play_rest(edit receiver) == letters("ABCDEFGHIJKLMNO")
}

test "beacons at one position aren't out of date until a place is heard" {
  straight = Layout(3, :rectangular(1))
  var sender = Sender(straight, [helix()]), wire = send(edit sender, letters("ABC"))
  before = sender.beacon()
  _ = sender.change(helix())
  after = sender.beacon()
  wire.extend(send(edit sender, letters("DEF")))
  sender.finish()
  wire.extend(drain(edit sender, 9))
  expect wire == letters("ABCD.E.F") and before.position == 3 and after.position == 3

  var receiver = Receiver(straight, [helix()])
  expect receive(edit receiver, wire.part(0, 3), 9) == letters("ABC")
  expect receiver.join(before) == :in_step
  expect receiver.receive(edit wire.bytes[..0], edit wire.flags[..0]) == 0
  expect receiver.join(before) == :in_step
  expect receiver.join(after) == :afresh
  expect receive(edit receiver, wire.part(3, 8), 9) == letters("DEF")
  expect receiver.join(after) fails :out_of_date
}

test "a join before each frame costs nothing on a clean link, and mends a slip" {
  message = model.noise(20_400)
  stream = record([(twelve_lines(), message)])
  times_heard = each(1, 0, 2)
  var receiver = Receiver(twelve_lines()), received = Symbols {}
  for from in 0..stream.wire.size() by 1000 {
    has_slipped = from == 6000 and times_heard != 1
    expect receiver.join(stream.beacons[from]) == if has_slipped { :afresh } else { :in_step }
    if has_slipped { received = Symbols {} }

    for place in from..min(from + 1000, stream.wire.size()) {
      for _ in 0..if place == 5500 { times_heard } else { 1 } {
        received.extend(receive(edit receiver, stream.wire.part(place, place + 1), 1))
      }

      if times_heard != 1 and place >= 6000 { expect (received.size() > 0) == (place >= 8364) }
    }
  }

  expect received == message.part(if times_heard == 1 { 0 } else { 6120 }, 20_400)
}

test "a burst just after a join is spread as any other is" {
  var stream = record([(twelve_lines(), model.filler(20_400))]), receiver = Receiver(twelve_lines())
  stream.wire.flags[6100..6196].fill(true)
  var received = Symbols {}
  for from in 6000..stream.wire.size() by 1000 {
    expect receiver.join(stream.beacons[from]) == if from == 6000 { :afresh } else { :in_step }
    received.extend(stream.play(edit receiver, min(from + 1000, stream.wire.size())))
  }

  var flagged = List<Int>()
  for at, is_doubted in received.flags {
    if is_doubted { flagged.push(receiver.progress() - received.size() + at) }
  }

  expect flagged == [6120, 6132, 6144, 6156, 6168, 6180, 6192]
}

test "a very old stream is joined at once" {
  var receiver = Receiver(twelve_lines())
  expect receiver.join(Beacon { ..first_beacon(twelve_lines()), position: 1 << 60 }) == :afresh
  expect receiver.progress() == (1 << 60) - 2244

  var wire = model.filler(2433)
  wire.bytes[188] = 'A'
  expect receive(edit receiver, wire.part(0, 2432), 1000) == Symbols {}
  expect receive(edit receiver, wire.part(2432, 2433), 1) == letters("A")
  expect receiver.progress() == (1 << 60) + 189
}

test "a damaged beacon is refused with its reason, and changes nothing" {
  stream = dealt()
  var receiver = Receiver(three_lines()), received = stream.play(edit receiver, 8)
  good = stream.beacons[8]
  late = Beacon { ..good, position: 20, start: 16, marks_before: 1 }
  misplaced = Mark { number: 0, at: 15, next: three_lines() }
  expect receiver.join(Beacon { ..good, layout: twelve_lines() }) fails :no_room
  expect receiver.join(Beacon { ..good, position: 3, start: 4 }) fails :before_start
  expect receiver.join(Beacon { ..late, symbols_before: 17 }) fails :too_many_symbols
  expect receiver.join(Beacon { ..good, position: (1 << 62) + 1 }) fails :too_far
  expect receiver.join(Beacon { ..late, marks_before: (1 << 55) + 1 }) fails :too_many_marks
  expect receiver.join(Beacon { ..good, ahead: misplaced }) fails :bad_mark(:misplaced)
  expect receiver.join_afresh(Beacon { ..good, layout: twelve_lines() }) fails :no_room
  expect receiver.join_afresh(Beacon { ..good, ahead: misplaced }) fails :bad_mark(:misplaced)

  received.extend(stream.play_rest(edit receiver))
  expect received == letters("ABCDEFGHIJKLMNO")
}

test "a beacon from just before a change with no delay undoes it, if its mark came early" {
  straight = Layout(3, :rectangular(1))
  stream = record([(straight, letters("ABC")), (helix(), letters("DEF"))])
  expect stream.wire == letters("ABCD.E.F") and stream.marks[0].at == 3

  var sender = Sender(straight, [helix()])
  _ = send(edit sender, letters("ABC"))
  (before, after) = (sender.beacon(), stream.beacons[3])
  (is_early, beacon, joined, layout, expected) = each(
    (true, after, Joined.in_step, helix(), "DEF"),
    (true, before, Joined.afresh, straight, "D.E.F"),
    (false, before, Joined.in_step, straight, "DEF"),
  )

  var receiver = Receiver(straight, [helix()])
  if is_early { receiver.follow(stream.marks[0]) }
  expect stream.play(edit receiver, 3) == letters("ABC")
  expect receiver.join(beacon) == joined and receiver.layout() == layout
  if not is_early { receiver.follow(stream.marks[0]) }
  expect stream.play_rest(edit receiver) == letters(expected)
}

test "a beacon's refusal reads as a sentence, with the reason for a bad mark" {
  expect "{BadBeacon.out_of_date}" == "the beacon's frame is a repeat, or came after a later one"
  expect "{BadBeacon.bad_mark(:misplaced)}"
    == "the beacon's mark can't be followed: "
      + "the mark isn't at a place where the current layout can end"
}
