// Worked examples of joining a stream at a beacon.

import interleave { Beacon, Receiver }
import ../model { Symbols }
import ./ends { letters, receive, record }
import ./samples { dealt, first_beacon, in_blocks, three_lines, twelve_lines, two_rows }

test "a late joiner of delay lines gets the codewords that it heard whole" {
  stream = dealt()
  expect stream.wire == letters("A..DB.GECJHFMKI.NL..O")

  (at, expected) = each(
    (0, "ABCDEFGHIJKLMNO"),
    (1, "FGHIJKLMNO"),
    (6, "FGHIJKLMNO"),
    (7, "KLMNO"),
    (12, "KLMNO"),
    (13, ""),
  )

  var receiver = Receiver(three_lines())
  expect receiver.join(stream.beacons[at]) == if at == 0 { :in_step } else { :afresh }
  expect stream.play_rest(edit receiver) == letters(expected) and receiver.progress() == 15
}

test "a late joiner's first symbol comes when it's due" {
  stream = dealt()
  var receiver = Receiver(three_lines())
  expect receiver.join(stream.beacons[12]) == :afresh and receiver.progress() == 6
  expect stream.play(edit receiver, 16) == Symbols {}
  expect stream.play(edit receiver, 17) == letters("K")
}

test "a late joiner of blocks gets the codewords that it heard whole" {
  stream = in_blocks()
  expect stream.wire == letters("..ADBECFGJHKIL..")

  (at, expected) =
    each((2, "ABCDEFGHIJKL"), (3, "DEFGHIJKL"), (4, "GHIJKL"), (8, "GHIJKL"), (9, "JKL"), (10, ""))
  var receiver = Receiver(two_rows())
  expect receiver.join(stream.beacons[at]) == :afresh
  expect stream.play_rest(edit receiver) == letters(expected)
}

test "a short last codeword is missed if an unused place of it was" {
  stream = record([(three_lines(), letters("ABCDEFGHIJK"))])
  expect stream.wire == letters("A..DB.GECJHF.KI..")

  (at, expected) = each((12, "K"), (13, ""))
  var receiver = Receiver(three_lines())
  expect receiver.join(stream.beacons[at]) == :afresh
  expect stream.play_rest(edit receiver) == letters(expected)
}

test "a burst just after a join is spread as any other is" {
  var stream = record([(twelve_lines(), model.filler(20_400))]), receiver = Receiver(twelve_lines())
  stream.wire.flags[6100..6196].fill(true)
  var received = Symbols {}
  for from in 6000..stream.wire.size() by 1000 {
    expect receiver.join(stream.beacons[from]) == if from == 6000 { :afresh } else { :in_step }
    received.extend(stream.play(edit receiver, min(from + 1000, stream.wire.size())))
  }

  var flagged = List<Int>()
  for at, is_doubted in received.flags {
    if is_doubted { flagged.push(receiver.progress() - received.size() + at) }
  }

  expect flagged == [6120, 6132, 6144, 6156, 6168, 6180, 6192]
}

test "a very old stream is joined at once" {
  var receiver = Receiver(twelve_lines())
  expect receiver.join(Beacon { ..first_beacon(twelve_lines()), position: 1 << 60 }) == :afresh
  expect receiver.progress() == (1 << 60) - 2244

  var wire = model.filler(2433)
  wire.bytes[188] = 'A'
  expect receive(edit receiver, wire.part(0, 2432), 1000) == Symbols {}
  expect receive(edit receiver, wire.part(2432, 2433), 1) == letters("A")
  expect receiver.progress() == (1 << 60) + 189
}
