// Joins streams anywhere, with true and damaged beacons, and compares each answer with a plain
// account of the rules.

import interleave { Layout, Mark, Receiver }
import ../model { Symbols }
import ./account { account_of }
import ./ends { Frame, Recording, Small, Stretch, record, refusal_to_join }
import ./samples { helix, parts_of, three_lines }

// The receiver jumps to a place, or stays where it is, and then hears some of the wire.
data Visit { jump: u16?, places: u8, insists: Bool = false }

fn check_visits(parts: [(Layout, Symbols)], visits: [Visit], chunk: Int) {
  (stream, account) = (record(parts), account_of(parts))
  var receiver = Receiver(parts[0].0, parts.map(part => part.0)), afresh_at = 0
  var last_beacon: Int? = none, has_heard_since = false
  for visit in visits {
    at = if visit.jump is some(jump) { Int(jump) % stream.beacons.size } else { receiver.position }
    beacon = stream.beacons[at]

    // Marks only come in time for the next place that's heard, so some may be due right here.
    given = stream.marks.count(mark => mark.at < receiver.position)
    is_out_of_date = last_beacon is some(last) and (at < last or (at == last and has_heard_since))
    if is_out_of_date { expect receiver.join(beacon) fails :out_of_date }
    if visit.insists or is_out_of_date {
      receiver.join_afresh(beacon)
      afresh_at = at
    } else if at == receiver.position {
      for mark in stream.marks[given..beacon.marks_before] { offer(edit receiver, mark) }
      expect receiver.join(beacon) == :in_step
    } else {
      expect receiver.join(beacon) == :afresh
      afresh_at = at
    }

    end = min(at + visit.places, stream.wire.size())
    last_beacon = at
    has_heard_since = end > at
    while receiver.position < end {
      from = receiver.position
      for mark in stream.marks { offer(edit receiver, mark) }
      next = stream.marks.filter(mark => mark.at > from).first()?.at else end
      account.check(stream, edit receiver, min(from + chunk, min(end, next)), afresh_at)
    }
  }
}

// A mark that has been given already, or that it's too soon for, is refused and does no harm.
fn offer(edit receiver: Receiver, mark: Mark) {
  receiver.follow(mark) catch reason { expect reason is :out_of_turn | :too_soon }
}

test "a join at any place of any small layout gives just the codewords that were heard whole" {
  n = each(1, 2, 5, 6)
  for layout in model.layouts(n, 3) {
    parts = [(layout, model.noise(4 * n)), (layout, model.noise(2 * n + 1, seed: 2))]
    for at in 0..=5 * n + layout.delay {
      check_visits(parts, [Visit { jump: u16(at), places: 255 }], chunk: 7)
    }
  }
}

test "any joins, across any changes, give just the codewords that were heard whole" (
  stretches: List<Stretch>,
  last: Stretch,
  extra: Small,
  visits: List<Visit>,
  chunk: Small,
) {
  check_visits(parts_of(stretches, last, extra), visits, chunk * chunk)
}

// Joins before each frame that arrives, and drops it if it's refused. A control channel gives each
// of the `early` marks once, as soon as the receiver will take it.
fn check_frames(parts: [(Layout, Symbols)], stream: Recording, arrivals: [Frame], early: [Mark]) {
  account = account_of(parts)
  var receiver = Receiver(parts[0].0, parts.map(part => part.0)), afresh_at = 0, given = 0
  give_marks(edit receiver, early, edit given)
  for frame in arrivals {
    // No place is heard twice or out of order, and no other frame is wasted.
    (beacon, heard_to) = (stream.beacons[frame.from], receiver.position)
    refusal = refusal_to_join(edit receiver, beacon)
    if frame.from < heard_to {
      expect refusal == :out_of_date
      continue
    }

    expect refusal is none
    if frame.from != heard_to { afresh_at = frame.from }
    given = max(given, beacon.marks_before + Int(beacon.ahead is not none))
    loop {
      give_marks(edit receiver, early, edit given)
      if receiver.position == frame.to { break }
      next = early.first_where(mark => mark.at > receiver.position)?.at else frame.to
      account.check(stream, edit receiver, min(frame.to, next), afresh_at)
    }
  }
}

fn give_marks(edit receiver: Receiver, marks: [Mark], edit given: Int) {
  while marks.get(given) is some(mark) {
    receiver.follow(mark) catch reason {
      expect reason == :too_soon
      return
    }

    given += 1
  }
}

// Spreads small numbers over the whole wire.
fn scattered(stream: Recording, cuts: [u16]) -> List<Int> {
  cuts.map(cut => Int(cut) * 37 % stream.beacons.size)
}

test "whichever frames are lost, a mark only has to be given once" (
  stretches: List<Stretch>,
  last: Stretch,
  extra: Small,
  cuts: List<u16>,
  losses: u64,
) {
  parts = parts_of(stretches, last, extra)
  stream = record(parts)
  var arrivals = List<Frame>()
  for at, frame in stream.frames(scattered(stream, cuts)) {
    if (losses >> (at % 64)) & 1 == 0 { arrivals.push(frame) }
  }

  check_frames(parts, stream, arrivals, early: stream.marks)
}

test "no one loss, of any length and anywhere, undoes a mark" {
  choices = [helix(), three_lines(), Layout(2, :rectangular(3)), Layout(2, :rectangular(1))]
  (first, second) = (each(choices), each(choices))
  parts = [
    (first, model.noise(2 * first.codeword)),
    (second, model.noise(2 * second.codeword, seed: 2)),
    (first, model.noise(first.codeword, seed: 3)),
  ]

  stream = record(parts)
  for to in 0..=stream.wire.size() {
    for from in 0..to {
      frames = stream.frames([from, to])
      check_frames(parts, stream, [frames[0], frames[2]], early: stream.marks)
    }
  }
}

// Where the sender was when it made each mark.
fn changes(parts: [(Layout, Symbols)], stream: Recording) -> List<Int> {
  stream.marks.map(mark => mark.at - parts[mark.number].0.delay)
}

// How many frames on from the last to arrive the next one is. A step of 1 is a perfect link.
type Step = Int where -3 <= it <= 3

test "however frames are lost, repeated or reordered, symbols come back right, once and in order" (
  stretches: List<Stretch>,
  last: Stretch,
  extra: Small,
  cuts: List<u16>,
  steps: List<Step>,
  has_control_channel: Bool,
) {
  parts = parts_of(stretches, last, extra)
  stream = record(parts)
  frames = stream.frames(changes(parts, stream) + scattered(stream, cuts))
  var arrivals = List<Frame>(), at = -1
  for step in steps {
    at = (at + step).clamp(0, frames.size - 1)
    arrivals.push(frames[at])
  }

  // The link then behaves.
  arrivals.extend(frames[at + 1..])
  check_frames(parts, stream, arrivals, early: if has_control_channel { stream.marks } else { [] })
}
