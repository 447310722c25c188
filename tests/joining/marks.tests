// Which mark a receiver goes by after a join: the beacon's, its own, or none.

import interleave { Beacon, Joined, Layout, Mark, Receiver, Sender }
import ../../model
import ../ends { future, letters, receive, record, send }
import ../samples { changed, first_beacon, helix, midway, receiver_midway, three_lines }

test "a joiner follows a change, whether its mark comes in the beacon or by itself" {
  stream = changed()
  mark = Mark { number: 0, at: 16, next: helix() }
  expect stream.wire == letters("A..DB.GECJHF..I.K.LNMO.P") and stream.marks == [mark]
  expect stream.beacons[13] == Beacon { ..first_beacon(three_lines()), position: 13, ahead: mark }

  at = each(13, 7)
  var receiver = Receiver(three_lines(), [helix()])
  expect receiver.join(stream.beacons[at]) == :afresh
  if at == 13 { expect receiver.follow(mark) fails :out_of_turn } else { receiver.follow(mark) }
  expect stream.play_rest(edit receiver) == letters("KLMNOP") and receiver.progress() == 16
}

test "a receiver that missed a mark gets it from a beacon, and loses nothing" {
  stream = changed()
  var receiver = Receiver(three_lines(), [helix()]), received = stream.play(edit receiver, 13)
  expect receiver.join(stream.beacons[13]) == :in_step
  received.extend(stream.play_rest(edit receiver))
  expect received == letters("ABCDEFGHIJKLMNOP")
}

test "a receiver that has read past a missed mark starts afresh in the next layout" {
  stream = changed()
  var receiver = Receiver(three_lines(), [helix()])
  received = stream.play(edit receiver, 17)
  expect received.part(0, 10) == letters("ABCDEFGHIJ")
  expect received.size() == 11 and received.bytes[10] != 'K' and receiver.progress() == 11

  beacon = stream.beacons[17]
  expect beacon == Beacon {
    position: 17,
    layout: helix(),
    start: 16,
    marks_before: 1,
    symbols_before: 10,
    ahead: none,
  }

  expect receiver.join(beacon) == :afresh and receiver.progress() == 10
  expect stream.play_rest(edit receiver) == letters("NOP")
}

fn holding_the_mark() -> Receiver {
  var receiver = Receiver(three_lines(), [helix()])
  receiver.follow(changed().marks[0])
  receiver
}

test "a fresh start keeps a mark that's still to come, and forgets one that isn't" {
  stream = changed()
  (beacon, layout, expected) = each(
    (stream.beacons[7], three_lines(), "KLMNOP"),
    (stream.beacons[17], helix(), "NOP"),
    (Beacon { ..first_beacon(three_lines()), position: 16 }, helix(), "KLMNOP"),
    (Beacon { ..first_beacon(three_lines()), position: 17 }, three_lines(), ""),
  )

  var receiver = holding_the_mark()
  expect receiver.join(beacon) == :afresh and receiver.layout() == layout
  if beacon.position == 7 { expect receiver.follow(stream.marks[0]) fails :out_of_turn }
  expect stream.play_rest(edit receiver) == letters(expected)
  expect receiver.layout() == if expected.is_empty() { three_lines() } else { helix() }
}

test "insisting on a fresh start keeps no mark but the beacon's" {
  stream = changed()
  at = each(7, 13)
  var receiver = holding_the_mark()
  receiver.join_afresh(stream.beacons[at])
  if at == 7 {
    receiver.follow(stream.marks[0])
  } else {
    expect receiver.follow(stream.marks[0]) fails :out_of_turn
  }

  expect stream.play_rest(edit receiver) == letters("KLMNOP")
}

test "a beacon that's past the mark, or of another stretch, starts a receiver afresh without it" {
  beacon = each(
    Beacon { ..midway(), position: 19 },
    Beacon { ..midway(), layout: Layout(3, :staggered(2, 1)) },
    Beacon { ..midway(), start: 7 },
    Beacon { ..midway(), marks_before: 1 },
    Beacon { ..midway(), symbols_before: 3 },
  )

  var used = receiver_midway(), unused = Receiver(three_lines(), [helix()])
  expect used.join(beacon) == :afresh and unused.join(beacon) == :afresh
  expect future(used) == future(unused) and future(used).layout == beacon.layout
}

test "a receiver that starts afresh by its mark keeps it, unless the beacon has one" {
  ahead = each(List<Mark?>.filled(1, none) + [Mark { number: 2, at: 21, next: helix() }])
  beacon = Beacon { ..midway(), position: each(13, 14, 16, 17, 18), ahead }
  var used = receiver_midway(), unused = Receiver(three_lines(), [helix()])
  expect used.join(beacon) == :afresh and unused.join(beacon) == :afresh
  if ahead is none {
    unused.follow(Mark { number: 2, at: 18, next: three_lines() })
  }

  expect future(used) == future(unused)
}

test "a receiver that's in step keeps its mark, unless the beacon has one" {
  var receiver = receiver_midway()
  expect receiver.join(midway()) == :in_step and future(receiver) == future(receiver_midway())

  mark = Mark { number: 2, at: each(15, 18, 21), next: each(helix(), three_lines()) }
  var told = Receiver(helix(), [three_lines()])
  _ = told.join(Beacon { ..midway(), position: 12 })
  _ = receive(edit told, model.noise(3), 3)
  told.follow(mark)

  expect receiver.join(Beacon { ..midway(), ahead: mark }) == :in_step
  expect future(receiver) == future(told)
  expect receiver.follow(mark) fails :out_of_turn
}

test "a beacon from just before a change with no delay undoes it, if its mark came early" {
  straight = Layout(3, :rectangular(1))
  stream = record([(straight, letters("ABC")), (helix(), letters("DEF"))])
  expect stream.wire == letters("ABCD.E.F") and stream.marks[0].at == 3

  var sender = Sender(straight, [helix()])
  _ = send(edit sender, letters("ABC"))
  (before, after) = (sender.beacon(), stream.beacons[3])
  (is_early, beacon, joined, layout, expected) = each(
    (true, after, Joined.in_step, helix(), "DEF"),
    (true, before, Joined.afresh, straight, "D.E.F"),
    (false, before, Joined.in_step, straight, "DEF"),
  )

  var receiver = Receiver(straight, [helix()])
  if is_early { receiver.follow(stream.marks[0]) }
  expect stream.play(edit receiver, 3) == letters("ABC")
  expect receiver.join(beacon) == joined and receiver.layout() == layout
  if not is_early { receiver.follow(stream.marks[0]) }
  expect stream.play_rest(edit receiver) == letters(expected)
}
