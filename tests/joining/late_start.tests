// Which symbols come back after a receiver starts partway through a stream. Worked examples come
// first, and then generated ones that are compared with the plain account.

import interleave { Beacon, Layout, Mark, Receiver }
import ../../model { Symbols }
import ../account { account_of }
import ../ends { Small, Stretch, letters, receive, record }
import ../samples { dealt, first_beacon, in_blocks, parts_of, three_lines, twelve_lines, two_rows }

test "a late joiner of delay lines gets the codewords that it heard whole" {
  stream = dealt()
  expect stream.wire == letters("A..DB.GECJHFMKI.NL..O")

  (at, expected) = each(
    (0, "ABCDEFGHIJKLMNO"),
    (1, "FGHIJKLMNO"),
    (6, "FGHIJKLMNO"),
    (7, "KLMNO"),
    (12, "KLMNO"),
    (13, ""),
  )

  var receiver = Receiver(three_lines())
  expect receiver.join(stream.beacons[at]) == if at == 0 { :in_step } else { :afresh }
  expect stream.play_rest(edit receiver) == letters(expected) and receiver.progress() == 15
}

test "a late joiner's first symbol comes when it's due" {
  stream = dealt()
  var receiver = Receiver(three_lines())
  expect receiver.join(stream.beacons[12]) == :afresh and receiver.progress() == 6
  expect stream.play(edit receiver, 16) == Symbols {}
  expect stream.play(edit receiver, 17) == letters("K")
}

test "a late joiner of blocks gets the codewords that it heard whole" {
  stream = in_blocks()
  expect stream.wire == letters("..ADBECFGJHKIL..")

  (at, expected) =
    each((2, "ABCDEFGHIJKL"), (3, "DEFGHIJKL"), (4, "GHIJKL"), (8, "GHIJKL"), (9, "JKL"), (10, ""))
  var receiver = Receiver(two_rows())
  expect receiver.join(stream.beacons[at]) == :afresh
  expect stream.play_rest(edit receiver) == letters(expected)
}

test "a short last codeword is missed if an unused place of it was" {
  stream = record([(three_lines(), letters("ABCDEFGHIJK"))])
  expect stream.wire == letters("A..DB.GECJHF.KI..")

  (at, expected) = each((12, "K"), (13, ""))
  var receiver = Receiver(three_lines())
  expect receiver.join(stream.beacons[at]) == :afresh
  expect stream.play_rest(edit receiver) == letters(expected)
}

test "a burst just after a join is spread as any other is" {
  var stream = record([(twelve_lines(), model.filler(20_400))]), receiver = Receiver(twelve_lines())
  stream.wire.flags[6100..6196].fill(true)
  var received = Symbols {}
  for from in 6000..stream.wire.size() by 1000 {
    expect receiver.join(stream.beacons[from]) == if from == 6000 { :afresh } else { :in_step }
    received.extend(stream.play(edit receiver, min(from + 1000, stream.wire.size())))
  }

  var flagged = List<Int>()
  for at, is_doubted in received.flags {
    if is_doubted { flagged.push(receiver.progress() - received.size() + at) }
  }

  expect flagged == [6120, 6132, 6144, 6156, 6168, 6180, 6192]
}

test "a very old stream is joined at once" {
  var receiver = Receiver(twelve_lines())
  expect receiver.join(Beacon { ..first_beacon(twelve_lines()), position: 1 << 60 }) == :afresh
  expect receiver.progress() == (1 << 60) - 2244

  var wire = model.filler(2433)
  wire.bytes[188] = 'A'
  expect receive(edit receiver, wire.part(0, 2432), 1000) == Symbols {}
  expect receive(edit receiver, wire.part(2432, 2433), 1) == letters("A")
  expect receiver.progress() == (1 << 60) + 189
}

// The receiver jumps to a place, or stays where it is, and then hears some of the wire.
data Visit { jump: u16?, places: u8, insists: Bool = false }

fn check_visits(parts: [(Layout, Symbols)], visits: [Visit], chunk: Int) {
  (stream, account) = (record(parts), account_of(parts))
  var receiver = Receiver(parts[0].0, parts.map(part => part.0)), afresh_at = 0
  var last_beacon: Int? = none, has_heard_since = false
  for visit in visits {
    at = if visit.jump is some(jump) { Int(jump) % stream.beacons.size } else { receiver.position }
    beacon = stream.beacons[at]

    // Marks only come in time for the next place that's heard, so some may be due right here.
    given = stream.marks.count(mark => mark.at < receiver.position)
    is_out_of_date = last_beacon is some(last) and (at < last or (at == last and has_heard_since))
    if is_out_of_date { expect receiver.join(beacon) fails :out_of_date }
    if visit.insists or is_out_of_date {
      receiver.join_afresh(beacon)
      afresh_at = at
    } else if at == receiver.position {
      for mark in stream.marks[given..beacon.marks_before] { offer(edit receiver, mark) }
      expect receiver.join(beacon) == :in_step
    } else {
      expect receiver.join(beacon) == :afresh
      afresh_at = at
    }

    end = min(at + visit.places, stream.wire.size())
    last_beacon = at
    has_heard_since = end > at
    while receiver.position < end {
      from = receiver.position
      for mark in stream.marks { offer(edit receiver, mark) }
      next = stream.marks.filter(mark => mark.at > from).first()?.at else end
      account.check(stream, edit receiver, min(from + chunk, min(end, next)), afresh_at)
    }
  }
}

// A mark that has been given already, or that it's too soon for, is refused and does no harm.
fn offer(edit receiver: Receiver, mark: Mark) {
  receiver.follow(mark) catch reason { expect reason is :out_of_turn | :too_soon }
}

test "a join at any place of any small layout gives just the codewords that were heard whole" {
  n = each(1, 2, 5, 6)
  for layout in model.layouts(n, 3) {
    parts = [(layout, model.noise(4 * n)), (layout, model.noise(2 * n + 1, seed: 2))]
    for at in 0..=5 * n + layout.delay {
      check_visits(parts, [Visit { jump: u16(at), places: 255 }], chunk: 7)
    }
  }
}

test "any joins, across any changes, give just the codewords that were heard whole" (
  stretches: List<Stretch>,
  last: Stretch,
  extra: Small,
  visits: List<Visit>,
  chunk: Small,
) {
  check_visits(parts_of(stretches, last, extra), visits, chunk * chunk)
}
