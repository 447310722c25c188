// The layouts, streams and beacons that several files of tests use.

import interleave { Beacon, Layout, Mark, Receiver }
import ../model { Symbols }
import ./ends { Recording, Small, Stretch, letters, receive, record }

pub fn helix() -> Layout { Layout(3, :helical(2)) }

pub fn three_lines() -> Layout { Layout(5, :staggered(3, 1)) }

pub fn two_rows() -> Layout { Layout(3, :rectangular(2)) }

// This is DVB's.
pub fn twelve_lines() -> Layout { Layout(204, :staggered(12, 17)) }

pub fn dealt() -> Recording { record([(three_lines(), letters("ABCDEFGHIJKLMNO"))]) }

pub fn in_blocks() -> Recording { record([(two_rows(), letters("ABCDEFGHIJKL"))]) }

pub fn changed() -> Recording {
  record([(three_lines(), letters("ABCDEFGHIJ")), (helix(), letters("KLMNOP"))])
}

pub fn first_beacon(layout: Layout) -> Beacon {
  Beacon { position: 0, layout, start: 0, marks_before: 0, symbols_before: 0, ahead: none }
}

// The helix can end at 15, 18 and so on.
pub fn midway() -> Beacon {
  Beacon {
    position: 15,
    layout: helix(),
    start: 10,
    marks_before: 2,
    symbols_before: 4,
    ahead: none,
  }
}

// It has heard from 12 to 15, and holds a mark at 18.
pub fn receiver_midway() -> Receiver {
  var receiver = Receiver(helix(), [three_lines()])
  _ = receiver.join(Beacon { ..midway(), position: 12 })
  _ = receive(edit receiver, model.noise(3), 3)
  receiver.follow(Mark { number: 2, at: 18, next: three_lines() })
  receiver
}

// The last stretch has some extra symbols, so it may end partway through a codeword.
pub fn parts_of(stretches: [Stretch], last: Stretch, extra: Small) -> List<(Layout, Symbols)> {
  var parts = List<(Layout, Symbols)>()
  for at, stretch in stretches {
    parts.push((stretch.layout(), model.noise(stretch.codewords * stretch.codeword, seed: u64(at))))
  }

  parts.push((last.layout(), model.noise(last.codewords * last.codeword + extra)))
  parts
}
