// Laws about a sender and a receiver together. This file is only here for its proofs.
//
// They hold for any two ends, and so after any calls in any order, with chunks of any size.
//
// A claim can't make a call that edits its argument, so the three laws about such calls are plain
// functions that make them: `loses_no_mark`, `survives_any_frame` and `listens_after_a_mark`.
// Nothing has to call them, since their claims are proved for every argument.

part proofs/link

import ./beacon { Beacon }
import ./mark { Mark, WirePosition }
import ./meaning
import ./plan { Plan }
import ./proofs/arithmetic
import ./proofs/joins
import ./proved
import ./receiver { Receiver }
import ./sender { Sender }
import ./symbol { symbols }

// What's asked of the caller: both ends began with one layout, or the receiver last started afresh
// at one of the sender's beacons. It has been given the sender's marks since then in time, and it
// hasn't read more than was sent. This holds after a join that says `:afresh`, as well as
// `:in_step`.
pub spec fn share_a_plan(from: Sender, to: Receiver) -> Bool {
  is_true_until(from, to.plan, to.position)
}

// Whether what's known of a stream is part of the sender's plan, and lacks no mark from there up to
// a position that the sender has reached.
pub spec fn is_true_until(from: Sender, known: Plan, position: Int) -> Bool {
  followed = known.mark_count()
  followed <= from.plan.marks.size
    and known == from.plan.up_to(followed).since(known.marks_before)
    and position <= from.position
    and (followed == from.plan.marks.size or position <= from.plan.marks[followed].at)
}

// Each symbol comes back exactly when it's due, and is right unless its own place was damaged.
pub proof fn comes_back_when_due(from: Sender, to: Receiver) {
  require share_a_plan(from, to)

  spec first = to.first_index()
  claim to.progress() == from.plan.due(to.position) <= from.message.size
  claim first >= 0 and to.message.size == max(0, to.progress() - first)
  claim every index, returned in to.message {
    at = from.plan.place(first + index)
    to.joined_at <= at < to.position
      and (to.wire[at] != from.wire[at] or returned == from.message[first + index])
  } by {
    joins.has_the_same_place(
      from.plan.up_to(to.plan.mark_count()),
      to.plan.marks_before,
      first + index,
    )
    returns_what_was_heard_whole(from, to, first + index)
    joins.begins_by_its_place(from.plan, to.joined_at, first + index)
  }

  // A receiver that has heard the wire from its start loses nothing.
  claim if to.joined_at == 0 { first == 0 }

  if to.joined_at == 0 { nothing_begins_early(to.running()) }

  // The sender's whole message is due by its last place, which the receiver hasn't passed.
  sender.all_is_due(from)
  plan.due_never_falls(from.plan, to.position, from.last_place())
  agree_on_what_is_due(from, to)
}

// Of the symbols that have fallen due, it has returned just those whose codewords have no place
// before where it started afresh.
pub proof fn returns_what_was_heard_whole(from: Sender, to: Receiver, index: Int) {
  require share_a_plan(from, to), 0 <= index < to.progress()

  claim (index >= to.first_index()) == not from.plan.has_begun(index, to.joined_at)

  known = from.plan.up_to(to.plan.mark_count())
  agree_on_what_is_due(from, to)
  joins.misses_what_had_begun(known, to.plan.marks_before, to.joined_at, index)
  later_marks_begin_nothing(from.plan, to.plan.mark_count(), to.position, index, to.joined_at)
}

// On a link that does no damage, the symbols come back once each and in order. They've all come
// back when the receiver has read all that a finished sender had to give.
pub proof fn comes_back_in_order(from: Sender, to: Receiver) {
  require share_a_plan(from, to)
  require every at in to.joined_at..to.position { to.wire[at] == from.wire[at] }

  spec lost = to.progress() - to.message.size
  claim 0 <= lost <= from.message.size and to.message.is_prefix_of(from.message[lost..])
  claim if from.closure() == :finished and to.position == from.position + from.owed() {
    to.message == from.message[lost..]
  }

  claim if to.joined_at == 0 { lost == 0 }

  comes_back_when_due(from, to)
}

// The sender's next mark is only refused if the last one is still ahead, or there's no room.
pub proof fn accepts_next_mark(from: Sender, to: Receiver) {
  require share_a_plan(from, to), to.plan.mark_count() < from.plan.marks.size

  claim if to.objection_to(from.plan.marks[to.plan.mark_count()]) is some(reason) {
    reason == :no_room or (reason == :too_soon and to.position < to.plan.start())
  }

  was_valid(from.plan, to.plan.mark_count() + 1)
}

// A sender's beacon is only refused for want of room, for the stream's age, or by a receiver that
// has got further than the sender and isn't made to start afresh.
pub proof fn accepts_beacon(from: Sender, to: Receiver) {
  spec objection = to.objection_to_joining_afresh(from.beacon())
  claim if objection is some(reason) {
    reason is :no_room | :bad_mark(:no_room) | :too_far | :too_many_marks
  }

  claim if to.position <= from.position { to.objection_to_joining(from.beacon()) == objection }
}

// A receiver that has started afresh with just a beacon's word shares the sender's plan.
pub proof fn starting_afresh_shares_the_plan(from: Sender, to: Receiver) {
  require to.plan == Plan.of(from.beacon()), to.position == from.beacon().position

  claim share_a_plan(from, to)
}

// After a loss, a receiver joins further on, at a beacon that the sender gave at any time. It
// then still shares the plan, and has passed or still holds every mark that it had been given.
pub fn loses_no_mark(from: Sender, edit to: Receiver, beacon: Beacon) {
  proved require share_a_plan(from, to), to.position < beacon.position
  proved require is_true_until(from, Plan.of(beacon), beacon.position)

  claim share_a_plan(from, to) and to.plan.mark_count() >= old to.plan.mark_count()

  proof fresh_start_has_a_true_plan(from, to, beacon, beacon.position)
  proof skipping_ahead_drops_no_mark(from, to, beacon)
  _ = to.join(beacon)
}

// A receiver that has heard all that was sent, and passed as many marks, agrees with the beacon,
// so `join` says `:in_step`.
pub proof fn stays_in_step(from: Sender, to: Receiver) {
  require share_a_plan(from, to), to.position == from.position
  require to.running().mark_count() == from.beacon().marks_before

  claim to.agrees_with(from.beacon())

  // The beacon's mark leaves it knowing all of the sender's plan since it joined.
  claim if from.beacon().ahead is some(mark) {
    to.running().then(mark) == from.plan.since(to.plan.marks_before)
  }

  passed = to.running().mark_count()
  prove from.plan.up_to(passed).up_to(to.plan.marks_before) == from.plan.up_to(to.plan.marks_before)
  joins.the_rest_agrees(from.plan.up_to(passed), to.plan.marks_before)
}

// The state of a receiver that has joined before each undamaged frame. Frames begin at `starts`,
// and each of those that it has gone beyond is out of date.
pub spec fn is_listening(from: Sender, to: Receiver, starts: [WirePosition]) -> Bool {
  share_a_plan(from, to)
    and (every at in to.joined_at..to.position { to.wire[at] == from.wire[at] })
    and every start in starts { start >= to.position or to.is_past(start) }
}

pub proof fn listens_from_the_start(from: Sender, to: Receiver, starts: [WirePosition]) {
  require to.plan == Plan { first: from.plan.first }, to.position == 0

  claim is_listening(from, to, starts)
}

// A beacon lacks no mark up to the end of its frame, if the sender makes no change before there.
pub proof fn covers_its_frame(opening: Sender, from: Sender, end: Int) {
  spec made = opening.plan.marks.size

  require made <= from.plan.marks.size, opening.plan == from.plan.up_to(made), end <= from.position
  require made == from.plan.marks.size
    or end + opening.plan.layout().delay <= from.plan.marks[made].at

  claim is_true_until(from, Plan.of(opening.beacon()), end)
}

// Whichever frame comes next, the symbols that it brings back are right, and come after all those
// that came back before. So it goes on, through any losses, repeats and reordering.
pub fn survives_any_frame(
  from: Sender,
  edit to: Receiver,
  starts: [WirePosition],
  beacon: Beacon,
  edit bytes: [u8],
  edit flags: [Bool],
) -> Size {
  spec end = beacon.position + bytes.size

  proved require is_listening(from, to, starts), is_true_until(from, Plan.of(beacon), end)
  proved require flags.size == bytes.size, symbols(bytes, flags) == from.wire[beacon.position..end]
  proved require starts.has(beacon.position)
  proved require every start in starts { start <= beacon.position or start >= end }

  claim succeeds and is_listening(from, to, starts) and result <= bytes.size
  claim (old to).progress() <= to.progress() - result and to.progress() <= from.message.size
  claim symbols(bytes[..result], flags[..result])
    == from.message[to.progress() - result..to.progress()]

  // No frame is wasted, unless the receiver couldn't join it even by insisting.
  claim if beacon.position >= old to.position
      and (old to).objection_to_joining_afresh(beacon) is none {
    to.position == end
  }

  spec heard_to = to.position
  proof comes_back_when_due(from, to)
  proof fresh_start_has_a_true_plan(from, to, beacon, end)
  proof join_in_step_has_a_true_plan(from, to, beacon, end)
  _ = to.join(beacon) catch _ { return 0 }
  proof agree_on_what_is_due(from, to)
  proof plan.due_never_falls(from.plan, heard_to, to.position)
  count = to.receive(edit bytes, edit flags)
  proof comes_back_when_due(from, to)
  count
}

// Marks may also be given between frames.
pub fn listens_after_a_mark(from: Sender, edit to: Receiver, starts: [WirePosition], mark: Mark) {
  proved require is_listening(from, to, starts), from.plan.marks.get(mark.number) == mark

  claim is_listening(from, to, starts) and to.progress() == (old to).progress()

  prove if mark.number == to.plan.mark_count() {
    is_true_until(from, to.plan.then(mark), to.position)
  } by {
    learns_a_mark(from, to.plan, to.position)
  }

  to.follow(mark)
}

// If all the damage is in one burst, a codeword whose layout survives such a burst comes back with
// no more wrong symbols than the code can mend. The codeword begins at index `first` of the stream.
pub proof fn burst_can_be_mended(
  from: Sender,
  to: Receiver,
  start: Int,
  burst: Size,
  strength: Size,
  first: Int,
) {
  spec carrier = from.plan.carrying(first)
  spec n = carrier.layout().codeword

  require share_a_plan(from, to), first >= 0, (first - carrier.before()) % n == 0
  require meaning.survives(n, carrier.layout().shape, burst, strength)
  require every at in to.joined_at..to.position {
    start <= at < start + burst or to.wire[at] == from.wire[at]
  }

  claim range_list(0, n).count(symbol => is_wrong(from, to, first + symbol)) <= strength

  comes_back_when_due(from, to)
  codeword_is_whole(from.plan, first)
  shape = carrier.layout().shape
  hit = meaning.Landing { number: (first - carrier.before()) / n, from: start - carrier.start() }
  prove every symbol in 0..n {
    if is_wrong(from, to, first + symbol) {
      hit.from <= meaning.place(n, shape, hit.number, symbol) < hit.from + burst
    }
  } by {
    arithmetic.digits(n, first - carrier.before() + symbol, hit.number, symbol)
  }

  prove meaning.damage(n, shape, hit.number, hit.from, burst) <= strength
}

// No codeword is touched by two bursts that have its layout's delay plus its length, less one, of
// clean places between them. The codeword begins at index `first`, and the bursts hit `a` and `b`.
pub proof fn far_bursts_never_add_up(from: Sender, first: Int, a: Int, b: Int) {
  spec carrier = from.plan.carrying(first)
  spec n = carrier.layout().codeword

  require first >= 0, (first - carrier.before()) % n == 0
  require first <= a < first + n, first <= b < first + n

  spec between = from.plan.place(b) - from.plan.place(a) - 1
  claim between < carrier.layout().delay + n - 1

  codeword_is_whole(from.plan, first)

  // Each symbol waits for between nothing and the delay, and the two arrive less than n apart.
  proved.is_in_time(carrier.layout(), a - carrier.before())
  proved.is_in_time(carrier.layout(), b - carrier.before())
}

// Whether the symbol at an index has come back, and isn't the one that was sent.
pub spec fn is_wrong(from: Sender, to: Receiver, index: Int) -> Bool {
  to.message.get(index - to.first_index()) is some(returned) and from.message.get(index) != returned
}
