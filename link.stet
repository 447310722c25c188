// Laws about a sender and a receiver together. This file is only here for its proofs.
//
// They hold for any two ends, and so after any calls in any order, with chunks of any size.

import ./meaning
import ./plan { Plan }
import ./grid
import ./receiver { Receiver }
import ./sender { Sender }

// What's asked of the caller: both ends began with one layout, the receiver has been given the
// sender's marks in time, and it hasn't read more than was sent.
pub spec fn are_in_step(from: Sender, to: Receiver) -> Bool {
  followed = to.plan.marks.size
  followed <= from.plan.marks.size
    and to.plan == from.plan.up_to(followed)
    and to.position <= from.position
    and (followed == from.plan.marks.size or to.position <= from.plan.marks[followed].at)
}

// Each symbol comes back exactly when it's due, and is right unless its own place was damaged.
pub proof fn comes_back_when_due(from: Sender, to: Receiver) {
  require are_in_step(from, to)

  claim to.message.size == from.plan.due(to.position) <= from.message.size
  claim every index, returned in to.message {
    at = from.plan.place(index)
    0 <= at < to.position and (to.wire[at] != from.wire[at] or returned == from.message[index])
  }

  // The sender's whole message is due by its last place, which the receiver hasn't passed.
  sender.all_is_due(from)
  plan.due_never_falls(from.plan, to.position, from.last_place())
  later_marks_wait(from.plan, to.plan.marks.size, to.position)
}

// On a link that does no damage, the symbols come back once each and in order. They've all come
// back when the receiver has read all that a finished sender had to give.
pub proof fn comes_back_in_order(from: Sender, to: Receiver) {
  require are_in_step(from, to), to.wire.is_prefix_of(from.wire)

  claim to.message.is_prefix_of(from.message)
  claim if from.closure() == :finished and to.position == from.position + from.owed() {
    to.message == from.message
  }

  comes_back_when_due(from, to)
}

// The sender's next mark is only refused if the last one is still ahead, or there's no room.
pub proof fn accepts_next_mark(from: Sender, to: Receiver) {
  require are_in_step(from, to), to.plan.marks.size < from.plan.marks.size

  claim if to.objection_to(from.plan.marks[to.plan.marks.size]) is some(reason) {
    reason == :no_room or (reason == :too_soon and to.position < to.plan.start())
  }

  was_valid(from.plan, to.plan.marks.size + 1)
}

// If all the damage is in one burst, a codeword whose layout survives such a burst comes back with
// no more wrong symbols than the code can mend. The codeword begins at index `first` of the stream.
pub proof fn burst_can_be_mended(
  from: Sender,
  to: Receiver,
  start: Int,
  burst: Size,
  strength: Size,
  first: Int,
) {
  spec carrier = from.plan.carrying(first)
  spec n = carrier.layout().codeword

  require are_in_step(from, to), first >= 0, (first - carrier.before()) % n == 0
  require meaning.survives(n, carrier.layout().shape, burst, strength)
  require every at, heard in to.wire { start <= at < start + burst or heard == from.wire[at] }

  claim range_list(0, n).count(symbol => is_wrong(from, to, first + symbol)) <= strength

  comes_back_when_due(from, to)
  codeword_is_whole(from.plan, first)
  shape = carrier.layout().shape
  hit = meaning.Landing { number: (first - carrier.before()) / n, from: start - carrier.start() }
  prove every symbol in 0..n {
    if is_wrong(from, to, first + symbol) {
      hit.from <= meaning.place(n, shape, hit.number, symbol) < hit.from + burst
    }
  } by {
    grid.digits(n, first - carrier.before() + symbol, hit.number, symbol)
  }

  prove meaning.damage(n, shape, hit.number, hit.from, burst) <= strength
}

// Whether the symbol at an index has come back, and isn't the one that was sent.
pub spec fn is_wrong(from: Sender, to: Receiver, index: Int) -> Bool {
  to.message.get(index) is some(returned) and from.message.get(index) != returned
}

proof fn was_valid(whole: Plan, count: Int) {
  require whole.is_valid(), 0 <= count <= whole.marks.size
  decreases whole.marks.size

  claim whole.up_to(count).is_valid() and whole.up_to(count).start() <= whole.start()

  if count < whole.marks.size { was_valid(whole.earlier(), count) }
}

// Marks that the wire hasn't passed make no difference to what's due.
proof fn later_marks_wait(whole: Plan, count: Int, position: Int) {
  require whole.is_valid(), 0 <= count <= whole.marks.size, position >= 0
  require count == whole.marks.size or position <= whole.marks[count].at
  decreases whole.marks.size

  claim whole.up_to(count).due(position) == whole.due(position)
  claim every index in 0..whole.due(position) {
    whole.up_to(count).place(index) == whole.place(index)
  }

  if count < whole.marks.size {
    was_valid(whole, count + 1)
    later_marks_wait(whole.earlier(), count, position)
    prove whole.earlier().up_to(count) == whole.up_to(count)
    plan.due_never_falls(whole.earlier(), position, whole.start())
  }
}

// No codeword is split between two layouts.
proof fn codeword_is_whole(whole: Plan, first: Int) {
  spec carrier = whole.carrying(first)
  spec n = carrier.layout().codeword

  require whole.is_valid(), first >= 0, (first - carrier.before()) % n == 0
  decreases whole.marks.size

  claim first >= carrier.before()
  claim first >= whole.before() or first + n <= whole.before()
  claim every index in first..first + n {
    whole.place(index)
      == carrier.start() + meaning.place_of(carrier.layout(), index - carrier.before())
  }

  if not whole.marks.is_empty() and first < whole.before() {
    codeword_is_whole(whole.earlier(), first)
  }
}
