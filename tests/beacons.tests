// Joins streams anywhere, with true and damaged beacons, and compares each answer with a plain
// account of the rules.

import interleave { Layout, Mark, Receiver }
import ../model { Symbols }
import ./account { account_of }
import ./ends { Small, Stretch, record }
import ./samples { parts_of }

// The receiver jumps to a place, or stays where it is, and then hears some of the wire.
data Visit { jump: u16?, places: u8, insists: Bool = false }

fn check_visits(parts: [(Layout, Symbols)], visits: [Visit], chunk: Int) {
  (stream, account) = (record(parts), account_of(parts))
  var receiver = Receiver(parts[0].0, parts.map(part => part.0)), afresh_at = 0
  var last_beacon: Int? = none, has_heard_since = false
  for visit in visits {
    at = if visit.jump is some(jump) { Int(jump) % stream.beacons.size } else { receiver.position }
    beacon = stream.beacons[at]

    // Marks only come in time for the next place that's heard, so some may be due right here.
    given = stream.marks.count(mark => mark.at < receiver.position)
    is_out_of_date = last_beacon is some(last) and (at < last or (at == last and has_heard_since))
    if is_out_of_date { expect receiver.join(beacon) fails :out_of_date }
    if visit.insists or is_out_of_date {
      receiver.join_afresh(beacon)
      afresh_at = at
    } else if at == receiver.position {
      for mark in stream.marks[given..beacon.marks_before] { offer(edit receiver, mark) }
      expect receiver.join(beacon) == :in_step
    } else {
      expect receiver.join(beacon) == :afresh
      afresh_at = at
    }

    end = min(at + visit.places, stream.wire.size())
    last_beacon = at
    has_heard_since = end > at
    while receiver.position < end {
      from = receiver.position
      for mark in stream.marks { offer(edit receiver, mark) }
      next = stream.marks.filter(mark => mark.at > from).first()?.at else end
      account.check(stream, edit receiver, min(from + chunk, min(end, next)), afresh_at)
    }
  }
}

// A mark that has been given already, or that it's too soon for, is refused and does no harm.
fn offer(edit receiver: Receiver, mark: Mark) {
  receiver.follow(mark) catch reason { expect reason is :out_of_turn | :too_soon }
}

test "a join at any place of any small layout gives just the codewords that were heard whole" {
  n = each(1, 2, 5, 6)
  for layout in model.layouts(n, 3) {
    parts = [(layout, model.noise(4 * n)), (layout, model.noise(2 * n + 1, seed: 2))]
    for at in 0..=5 * n + layout.delay {
      check_visits(parts, [Visit { jump: u16(at), places: 255 }], chunk: 7)
    }
  }
}

test "any joins, across any changes, give just the codewords that were heard whole" (
  stretches: List<Stretch>,
  last: Stretch,
  extra: Small,
  visits: List<Visit>,
  chunk: Small,
) {
  check_visits(parts_of(stretches, last, extra), visits, chunk * chunk)
}
