// Worked examples of a receiver that joins before each frame, on a link that mistreats frames.

import interleave { Beacon, Layout, Receiver }
import ../model { Symbols }
import ./ends { Outcome, Recording, listen, receive, record }
import ./samples { twelve_lines }

fn shallow() -> Layout { Layout(255, :helical(2)) }

fn deep() -> Layout { Layout(255, :helical(4)) }

fn deepened(message: Symbols) -> Recording {
  record([(shallow(), message.part(0, 2040)), (deep(), message.part(2040, 6120))])
}

test "a lost frame doesn't undo a mark that was followed early" {
  message = model.noise(6120)
  stream = deepened(message)
  expect stream.marks[0].at == 2294 and stream.wire.size() == 7136

  var receiver = Receiver(shallow(), [deep()])
  receiver.follow(stream.marks[0])
  frames = stream.frames([1500, 3000, 4500, 6000])
  expect listen(edit receiver, stream, message, frames[1..])
    == Outcome { afresh: [1500], runs: [(1530, 6119)] }
}

test "beacons carry the mark if a frame begins straight after the change" {
  message = model.noise(6120)
  stream = deepened(message)
  var frames = stream.frames([1500, 2040, 3540, 5040, 6540])
  var receiver = Receiver(shallow(), [deep()])
  expect listen(edit receiver, stream, message, frames) == Outcome { runs: [(0, 6119)] }

  // If that frame is lost, so is the mark, but the next beacon is past it.
  _ = frames.remove(2)
  receiver = Receiver(shallow(), [deep()])
  expect listen(edit receiver, stream, message, frames)
    == Outcome { afresh: [3540], runs: [(0, 1785), (3315, 6119)] }
}

test "a repeated frame is dropped, and each symbol comes back once" {
  message = model.noise(20_400)
  stream = record([(twelve_lines(), message)])
  (size, after, repeated) = each((1000, 5, 5), (1000, 5, 4), (4080, 1, 1))
  var receiver = Receiver(twelve_lines()), frames = stream.frames(size: size)
  frames.insert(after + 1, frames[repeated])
  expect listen(edit receiver, stream, message, frames)
    == Outcome { dropped: [repeated * size], runs: [(0, 20_399)] }
}

test "a frame that's overtaken is dropped, as if it were lost" {
  message = model.noise(20_400)
  stream = record([(twelve_lines(), message)])
  var receiver = Receiver(twelve_lines()), frames = stream.frames(size: 1000)
  frames.swap(5, 6)
  expect listen(edit receiver, stream, message, frames)
    == Outcome { afresh: [6000], dropped: [5000], runs: [(0, 2755), (6120, 20_399)] }
}

test "insisting on a fresh start keeps two senders' symbols apart" {
  (first, second) = (model.noise(20_400), model.noise(20_400, seed: 2))
  (usual, standby) = (record([(twelve_lines(), first)]), record([(twelve_lines(), second)]))
  frames = usual.frames(size: 1000)
  var receiver = Receiver(twelve_lines())
  expect listen(edit receiver, usual, first, frames[..5]) == Outcome { runs: [(0, 2755)] }

  expect standby.beacons[5000] == usual.beacons[5000]
  receiver.join_afresh(standby.beacons[5000])
  expect listen(edit receiver, standby, second, frames[5..]) == Outcome { runs: [(5100, 20_399)] }
}

test "a sender that restarts is out of date until the caller insists" {
  (first, second) = (model.noise(20_400), model.noise(20_400, seed: 2))
  (before, after) = (record([(twelve_lines(), first)]), record([(twelve_lines(), second)]))
  frames = before.frames(size: 1000)
  var receiver = Receiver(twelve_lines())
  expect listen(edit receiver, before, first, frames[..7]) == Outcome { runs: [(0, 4755)] }
  expect receiver.join(after.beacons[0]) fails :out_of_date

  receiver.join_afresh(after.beacons[0])
  expect after.play(edit receiver, 1000) == Symbols {}
  expect receiver.join(after.beacons[0]) fails :out_of_date
  expect receiver.join_afresh(Beacon { ..after.beacons[0], position: (1 << 62) + 1 }) fails :too_far
  expect listen(edit receiver, after, second, frames[1..]) == Outcome { runs: [(0, 20_399)] }
}

test "a damaged beacon that was believed puts true ones out of date, until the caller insists" {
  message = model.noise(20_400)
  stream = record([(twelve_lines(), message)])
  frames = stream.frames(size: 1000)
  var receiver = Receiver(twelve_lines())
  expect receiver.join(Beacon { ..stream.beacons[3000], position: 3000 + (1 << 40) }) == :afresh
  expect listen(edit receiver, stream, message, frames[4..6]) == Outcome { dropped: [4000, 5000] }

  receiver.join_afresh(stream.beacons[6000])
  expect listen(edit receiver, stream, message, frames[6..]) == Outcome { runs: [(6120, 20_399)] }
}

test "a lost frame that's filled with doubted symbols is spread as a burst is" {
  message = Symbols { ..model.noise(20_400), flags: List.filled(20_400, false) }
  stream = record([(twelve_lines(), message)])
  var receiver = Receiver(twelve_lines())
  expect receiver.join(stream.beacons[0]) == :in_step

  var received = stream.play(edit receiver, 5000)
  doubted = Symbols { ..model.filler(96), flags: List.filled(96, true) }
  received.extend(receive(edit receiver, doubted, 96))
  expect receiver.join(stream.beacons[5096]) == :in_step
  expect receiver.join(stream.beacons[5000]) fails :out_of_date
  received.extend(stream.play_rest(edit receiver))

  expect received.size() == 20_400 and received.flags.count(flag => flag) == 96
  expect received.flags.chunks(204).all(word => word.count(flag => flag) <= 8)
  for at, byte in received.bytes { expect received.flags[at] or byte == message.bytes[at] }

  // Without the filling, the same loss costs every codeword that was on its way.
  receiver = Receiver(twelve_lines())
  frames = stream.frames([5000, 5096])
  expect listen(edit receiver, stream, message, [frames[0], frames[2]])
    == Outcome { afresh: [5096], runs: [(0, 2755), (5100, 20_399)] }
}

test "frames that are lost regularly can leave little, or nothing at all" {
  message = model.noise(20_400)
  stream = record([(twelve_lines(), message)])
  for (period, runs) in [
    (3, List<(Int, Int)>()),
    (
      4,
      [(0, 755), (4080, 4755), (8160, 8755), (12_036, 12_755), (16_116, 16_755), (20_196, 20_399)],
    ),
  ] {
    var receiver = Receiver(twelve_lines())
    arrivals = stream.frames(size: 1000).filter(frame => (frame.from / 1000 + 1) % period != 0)
    expect listen(edit receiver, stream, message, arrivals).runs == runs
    expect receiver.progress() == 20_400
  }
}
