// Beacons that are refused because they're damaged or out of date.

import interleave { BadBeacon, BadMark, Beacon, Layout, Mark, Receiver, Sender }
import ../ends { drain, future, letters, receive, refusal_to_join, send }
import ../samples {
  dealt, helix, in_blocks, midway, receiver_midway, three_lines, twelve_lines, two_rows,
}

test "a damaged beacon is refused with its reason, and changes nothing" {
  stream = dealt()
  var receiver = Receiver(three_lines()), received = stream.play(edit receiver, 8)
  good = stream.beacons[8]
  late = Beacon { ..good, position: 20, start: 16, marks_before: 1 }
  misplaced = Mark { number: 0, at: 15, next: three_lines() }
  expect receiver.join(Beacon { ..good, layout: twelve_lines() }) fails :no_room
  expect receiver.join(Beacon { ..good, position: 3, start: 4 }) fails :before_start
  expect receiver.join(Beacon { ..late, symbols_before: 17 }) fails :too_many_symbols
  expect receiver.join(Beacon { ..good, position: (1 << 62) + 1 }) fails :too_far
  expect receiver.join(Beacon { ..late, marks_before: (1 << 55) + 1 }) fails :too_many_marks
  expect receiver.join(Beacon { ..good, ahead: misplaced }) fails :bad_mark(:misplaced)
  expect receiver.join_afresh(Beacon { ..good, layout: twelve_lines() }) fails :no_room
  expect receiver.join_afresh(Beacon { ..good, ahead: misplaced }) fails :bad_mark(:misplaced)

  received.extend(stream.play_rest(edit receiver))
  expect received == letters("ABCDEFGHIJKLMNO")
}

test "a beacon's mark is judged as by a receiver at the beacon that holds none" {
  var receiver = each(receiver_midway(), Receiver(helix(), [three_lines()]))
  before = copy receiver
  good = Mark { number: 2, at: 21, next: helix() }
  for (mark, reason) in [
    (Mark { ..good, number: 1 }, BadMark.out_of_turn),
    (Mark { ..good, number: 3 }, BadMark.out_of_turn),
    (Mark { ..good, at: 12 }, BadMark.too_late),
    (Mark { ..good, at: 20 }, BadMark.misplaced),
    (Mark { ..good, next: Layout(3, :helical(1000)) }, BadMark.no_room),
  ] {
    expect refusal_to_join(edit receiver, Beacon { ..midway(), ahead: mark }) == :bad_mark(reason)
    expect future(receiver) == future(before)
  }
}

test "a beacon is refused just past each limit, and the oldest that's allowed can be run" {
  (places, marks, most) = (1 << 62, 1 << 55, Int.max_value())
  layout = each(helix(), three_lines(), Layout(2, :rectangular(3)), Layout(2, :rectangular(1)))
  (position, start, symbols_before, marks_before) = (
    each(0, places, places + 1, most),
    each(0, places, places + 1, most),
    each(0, 1, places, most),
    each(0, marks, marks + 1, most),
  )

  var broken = List<BadBeacon>()
  if position < start { broken.push(:before_start) }
  if symbols_before > start { broken.push(:too_many_symbols) }
  if position > places { broken.push(:too_far) }
  if marks_before > marks { broken.push(:too_many_marks) }

  var receiver = Receiver(layout)
  beacon = Beacon { position, layout, start, marks_before, symbols_before, ahead: none }
  expect refusal_to_join(edit receiver, beacon, insists: each(false, true)) == broken.first()
  if not broken.is_empty() {
    expect future(receiver) == future(Receiver(layout))
  } else if position == start {
    expect future(receiver).received == future(Receiver(layout)).received
  } else {
    expect future(receiver).progress == symbols_before + position + 40 - start - layout.delay
  }
}

test "a beacon is only out of date if nothing else is wrong with it, and changes nothing" {
  var receiver = receiver_midway()
  stale = Beacon { ..midway(), position: each(10, 11, 12) }
  for (beacon, reason) in [
    (stale, BadBeacon.out_of_date),
    (Beacon { ..stale, layout: three_lines(), marks_before: 9 }, BadBeacon.out_of_date),
    (Beacon { ..stale, ahead: Mark { number: 2, at: 21, next: helix() } }, BadBeacon.out_of_date),
    (Beacon { ..stale, layout: Layout(3, :helical(1000)) }, BadBeacon.no_room),
    (Beacon { ..stale, start: 13 }, BadBeacon.before_start),
    (Beacon { ..stale, symbols_before: 11 }, BadBeacon.too_many_symbols),
    (Beacon { ..stale, marks_before: 1 << 56 }, BadBeacon.too_many_marks),
    (
      Beacon { ..stale, ahead: Mark { number: 2, at: 20, next: helix() } },
      BadBeacon.bad_mark(:misplaced),
    ),
    (Beacon { ..stale, position: 1 << 62, symbols_before: 11 }, BadBeacon.too_many_symbols),
  ] {
    expect refusal_to_join(edit receiver, beacon) == reason
  }

  // None of those has become the last beacon that was accepted.
  expect receiver.join(Beacon { ..midway(), position: 12 }) fails :out_of_date
  expect receiver.join(midway()) == :in_step and future(receiver) == future(receiver_midway())
}

test "a receiver's first beacon isn't out of date, however much it has heard" {
  stream = dealt()
  var receiver = Receiver(three_lines())
  _ = stream.play(edit receiver, 8)
  expect receiver.join(stream.beacons[0]) == :afresh
  expect stream.play_rest(edit receiver) == letters("ABCDEFGHIJKLMNO")
}

test "beacons at one position aren't out of date until a place is heard" {
  straight = Layout(3, :rectangular(1))
  var sender = Sender(straight, [helix()]), wire = send(edit sender, letters("ABC"))
  before = sender.beacon()
  _ = sender.change(helix())
  after = sender.beacon()
  wire.extend(send(edit sender, letters("DEF")))
  sender.finish()
  wire.extend(drain(edit sender, 9))
  expect wire == letters("ABCD.E.F") and before.position == 3 and after.position == 3

  var receiver = Receiver(straight, [helix()])
  expect receive(edit receiver, wire.part(0, 3), 9) == letters("ABC")
  expect receiver.join(before) == :in_step
  expect receiver.receive(edit wire.bytes[..0], edit wire.flags[..0]) == 0
  expect receiver.join(before) == :in_step
  expect receiver.join(after) == :afresh
  expect receive(edit receiver, wire.part(3, 8), 9) == letters("DEF")
  expect receiver.join(after) fails :out_of_date
}

test "going back is only out of date if it's to the last beacon, or before it" {
  (stream, at) = (in_blocks(), each(2, 3, 4, 8, 9, 10))
  var receiver = Receiver(two_rows())
  expect receiver.join(stream.beacons[at]) == :afresh
  _ = stream.play_rest(edit receiver)

  if at < 3 {
    expect receiver.join(stream.beacons[3]) == :afresh
  } else {
    expect receiver.join(stream.beacons[3]) fails :out_of_date
    receiver.join_afresh(stream.beacons[3])
  }

  expect stream.play_rest(edit receiver) == letters("DEFGHIJKL")
}

test "a beacon's refusal reads as a sentence, with the reason for a bad mark" {
  expect "{BadBeacon.out_of_date}" == "the beacon's frame is a repeat, or came after a later one"
  expect "{BadBeacon.bad_mark(:misplaced)}"
    == "the beacon's mark can't be followed: "
      + "the mark isn't at a place where the current layout can end"
}
