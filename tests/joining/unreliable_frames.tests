// A receiver that joins before each frame, on a link that loses, repeats and reorders frames.
// Worked examples come first, and then generated ones that are compared with the plain account.

import interleave { Layout, Mark, Receiver }
import ../../model { Symbols }
import ../account { account_of }
import ../ends {
  Frame, Outcome, Recording, Small, Stretch, listen, receive, record, refusal_to_join,
}
import ../samples { helix, parts_of, three_lines, twelve_lines }

fn shallow() -> Layout { Layout(255, :helical(2)) }

fn deep() -> Layout { Layout(255, :helical(4)) }

fn deepened(message: Symbols) -> Recording {
  record([(shallow(), message.part(0, 2040)), (deep(), message.part(2040, 6120))])
}

test "a lost frame doesn't undo a mark that was followed early" {
  message = model.noise(6120)
  stream = deepened(message)
  expect stream.marks[0].at == 2294 and stream.wire.size() == 7136

  var receiver = Receiver(shallow(), [deep()])
  receiver.follow(stream.marks[0])
  frames = stream.frames([1500, 3000, 4500, 6000])
  expect listen(edit receiver, stream, message, frames[1..])
    == Outcome { afresh: [1500], runs: [(1530, 6119)] }
}

test "beacons carry the mark if a frame begins straight after the change" {
  message = model.noise(6120)
  stream = deepened(message)
  var frames = stream.frames([1500, 2040, 3540, 5040, 6540])
  var receiver = Receiver(shallow(), [deep()])
  expect listen(edit receiver, stream, message, frames) == Outcome { runs: [(0, 6119)] }

  // If that frame is lost, so is the mark, but the next beacon is past it.
  _ = frames.remove(2)
  receiver = Receiver(shallow(), [deep()])
  expect listen(edit receiver, stream, message, frames)
    == Outcome { afresh: [3540], runs: [(0, 1785), (3315, 6119)] }
}

test "a repeated frame is dropped, and each symbol comes back once" {
  message = model.noise(20_400)
  stream = record([(twelve_lines(), message)])
  (size, after, repeated) = each((1000, 5, 5), (1000, 5, 4), (4080, 1, 1))
  var receiver = Receiver(twelve_lines()), frames = stream.frames(size: size)
  frames.insert(after + 1, frames[repeated])
  expect listen(edit receiver, stream, message, frames)
    == Outcome { dropped: [repeated * size], runs: [(0, 20_399)] }
}

test "a frame that's overtaken is dropped, as if it were lost" {
  message = model.noise(20_400)
  stream = record([(twelve_lines(), message)])
  var receiver = Receiver(twelve_lines()), frames = stream.frames(size: 1000)
  frames.swap(5, 6)
  expect listen(edit receiver, stream, message, frames)
    == Outcome { afresh: [6000], dropped: [5000], runs: [(0, 2755), (6120, 20_399)] }
}

test "a lost frame that's filled with doubted symbols is spread as a burst is" {
  message = Symbols { ..model.noise(20_400), flags: List.filled(20_400, false) }
  stream = record([(twelve_lines(), message)])
  var receiver = Receiver(twelve_lines())
  expect receiver.join(stream.beacons[0]) == :in_step

  var received = stream.play(edit receiver, 5000)
  doubted = Symbols { ..model.filler(96), flags: List.filled(96, true) }
  received.extend(receive(edit receiver, doubted, 96))
  expect receiver.join(stream.beacons[5096]) == :in_step
  expect receiver.join(stream.beacons[5000]) fails :out_of_date
  received.extend(stream.play_rest(edit receiver))

  expect received.size() == 20_400 and received.flags.count(flag => flag) == 96
  expect received.flags.chunks(204).all(word => word.count(flag => flag) <= 8)
  for at, byte in received.bytes { expect received.flags[at] or byte == message.bytes[at] }

  // Without the filling, the same loss costs every codeword that was on its way.
  receiver = Receiver(twelve_lines())
  frames = stream.frames([5000, 5096])
  expect listen(edit receiver, stream, message, [frames[0], frames[2]])
    == Outcome { afresh: [5096], runs: [(0, 2755), (5100, 20_399)] }
}

test "frames that are lost regularly can leave little, or nothing at all" {
  message = model.noise(20_400)
  stream = record([(twelve_lines(), message)])
  for (period, runs) in [
    (3, List<(Int, Int)>()),
    (
      4,
      [(0, 755), (4080, 4755), (8160, 8755), (12_036, 12_755), (16_116, 16_755), (20_196, 20_399)],
    ),
  ] {
    var receiver = Receiver(twelve_lines())
    arrivals = stream.frames(size: 1000).filter(frame => (frame.from / 1000 + 1) % period != 0)
    expect listen(edit receiver, stream, message, arrivals).runs == runs
    expect receiver.progress() == 20_400
  }
}

test "a join before each frame costs nothing on a clean link, and mends a slip" {
  message = model.noise(20_400)
  stream = record([(twelve_lines(), message)])
  times_heard = each(1, 0, 2)
  var receiver = Receiver(twelve_lines()), received = Symbols {}
  for from in 0..stream.wire.size() by 1000 {
    has_slipped = from == 6000 and times_heard != 1
    expect receiver.join(stream.beacons[from]) == if has_slipped { :afresh } else { :in_step }
    if has_slipped { received = Symbols {} }

    for place in from..min(from + 1000, stream.wire.size()) {
      for _ in 0..if place == 5500 { times_heard } else { 1 } {
        received.extend(receive(edit receiver, stream.wire.part(place, place + 1), 1))
      }

      if times_heard != 1 and place >= 6000 { expect (received.size() > 0) == (place >= 8364) }
    }
  }

  expect received == message.part(if times_heard == 1 { 0 } else { 6120 }, 20_400)
}

// Joins before each frame that arrives, and drops it if it's refused. A control channel gives each
// of the `early` marks once, as soon as the receiver will take it.
fn check_frames(parts: [(Layout, Symbols)], stream: Recording, arrivals: [Frame], early: [Mark]) {
  account = account_of(parts)
  var receiver = Receiver(parts[0].0, parts.map(part => part.0)), afresh_at = 0, given = 0
  give_marks(edit receiver, early, edit given)
  for frame in arrivals {
    // No place is heard twice or out of order, and no other frame is wasted.
    (beacon, heard_to) = (stream.beacons[frame.from], receiver.position)
    refusal = refusal_to_join(edit receiver, beacon)
    if frame.from < heard_to {
      expect refusal == :out_of_date
      continue
    }

    expect refusal is none
    if frame.from != heard_to { afresh_at = frame.from }
    given = max(given, beacon.marks_before + Int(beacon.ahead is not none))
    loop {
      give_marks(edit receiver, early, edit given)
      if receiver.position == frame.to { break }
      next = early.first_where(mark => mark.at > receiver.position)?.at else frame.to
      account.check(stream, edit receiver, min(frame.to, next), afresh_at)
    }
  }
}

fn give_marks(edit receiver: Receiver, marks: [Mark], edit given: Int) {
  while marks.get(given) is some(mark) {
    receiver.follow(mark) catch reason {
      expect reason == :too_soon
      return
    }

    given += 1
  }
}

// Spreads small numbers over the whole wire.
fn scattered(stream: Recording, cuts: [u16]) -> List<Int> {
  cuts.map(cut => Int(cut) * 37 % stream.beacons.size)
}

test "whichever frames are lost, a mark only has to be given once" (
  stretches: List<Stretch>,
  last: Stretch,
  extra: Small,
  cuts: List<u16>,
  losses: u64,
) {
  parts = parts_of(stretches, last, extra)
  stream = record(parts)
  var arrivals = List<Frame>()
  for at, frame in stream.frames(scattered(stream, cuts)) {
    if (losses >> (at % 64)) & 1 == 0 { arrivals.push(frame) }
  }

  check_frames(parts, stream, arrivals, early: stream.marks)
}

test "no one loss, of any length and anywhere, undoes a mark" {
  choices = [helix(), three_lines(), Layout(2, :rectangular(3)), Layout(2, :rectangular(1))]
  (first, second) = (each(choices), each(choices))
  parts = [
    (first, model.noise(2 * first.codeword)),
    (second, model.noise(2 * second.codeword, seed: 2)),
    (first, model.noise(first.codeword, seed: 3)),
  ]

  stream = record(parts)
  for to in 0..=stream.wire.size() {
    for from in 0..to {
      frames = stream.frames([from, to])
      check_frames(parts, stream, [frames[0], frames[2]], early: stream.marks)
    }
  }
}

// Where the sender was when it made each mark.
fn changes(parts: [(Layout, Symbols)], stream: Recording) -> List<Int> {
  stream.marks.map(mark => mark.at - parts[mark.number].0.delay)
}

// How many frames on from the last to arrive the next one is. A step of 1 is a perfect link.
type Step = Int where -3 <= it <= 3

test "however frames are lost, repeated or reordered, symbols come back right, once and in order" (
  stretches: List<Stretch>,
  last: Stretch,
  extra: Small,
  cuts: List<u16>,
  steps: List<Step>,
  has_control_channel: Bool,
) {
  parts = parts_of(stretches, last, extra)
  stream = record(parts)
  frames = stream.frames(changes(parts, stream) + scattered(stream, cuts))
  var arrivals = List<Frame>(), at = -1
  for step in steps {
    at = (at + step).clamp(0, frames.size - 1)
    arrivals.push(frames[at])
  }

  // The link then behaves.
  arrivals.extend(frames[at + 1..])
  check_frames(parts, stream, arrivals, early: if has_control_channel { stream.marks } else { [] })
}
