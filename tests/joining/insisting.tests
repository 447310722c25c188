// The times when a caller has to insist on a fresh start, since the receiver can't tell.

import interleave { Beacon, Receiver }
import ../../model { Symbols }
import ../ends { Outcome, listen, record }
import ../samples { twelve_lines }

test "insisting on a fresh start keeps two senders' symbols apart" {
  (first, second) = (model.noise(20_400), model.noise(20_400, seed: 2))
  (usual, standby) = (record([(twelve_lines(), first)]), record([(twelve_lines(), second)]))
  frames = usual.frames(size: 1000)
  var receiver = Receiver(twelve_lines())
  expect listen(edit receiver, usual, first, frames[..5]) == Outcome { runs: [(0, 2755)] }

  expect standby.beacons[5000] == usual.beacons[5000]
  receiver.join_afresh(standby.beacons[5000])
  expect listen(edit receiver, standby, second, frames[5..]) == Outcome { runs: [(5100, 20_399)] }
}

test "a sender that restarts is out of date until the caller insists" {
  (first, second) = (model.noise(20_400), model.noise(20_400, seed: 2))
  (before, after) = (record([(twelve_lines(), first)]), record([(twelve_lines(), second)]))
  frames = before.frames(size: 1000)
  var receiver = Receiver(twelve_lines())
  expect listen(edit receiver, before, first, frames[..7]) == Outcome { runs: [(0, 4755)] }
  expect receiver.join(after.beacons[0]) fails :out_of_date

  receiver.join_afresh(after.beacons[0])
  expect after.play(edit receiver, 1000) == Symbols {}
  expect receiver.join(after.beacons[0]) fails :out_of_date
  expect receiver.join_afresh(Beacon { ..after.beacons[0], position: (1 << 62) + 1 }) fails :too_far
  expect listen(edit receiver, after, second, frames[1..]) == Outcome { runs: [(0, 20_399)] }
}

test "a damaged beacon that was believed puts true ones out of date, until the caller insists" {
  message = model.noise(20_400)
  stream = record([(twelve_lines(), message)])
  frames = stream.frames(size: 1000)
  var receiver = Receiver(twelve_lines())
  expect receiver.join(Beacon { ..stream.beacons[3000], position: 3000 + (1 << 40) }) == :afresh
  expect listen(edit receiver, stream, message, frames[4..6]) == Outcome { dropped: [4000, 5000] }

  receiver.join_afresh(stream.beacons[6000])
  expect listen(edit receiver, stream, message, frames[6..]) == Outcome { runs: [(6120, 20_399)] }
}
