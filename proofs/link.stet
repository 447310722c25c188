// The lemmas behind link.stet's laws.

part of link

proof fn was_valid(whole: Plan, count: Int) {
  require whole.is_valid(), 0 <= count <= whole.marks.size
  decreases whole.marks.size

  claim whole.up_to(count).is_valid() and whole.up_to(count).start() <= whole.start()

  if count < whole.marks.size { was_valid(whole.earlier(), count) }
}

proof fn marks_are_in_order(whole: Plan, earlier: Int, later: Int) {
  require whole.is_valid(), 0 <= earlier <= later < whole.marks.size

  claim whole.marks[earlier].at <= whole.marks[later].at

  was_valid(whole.up_to(later + 1), earlier + 1)
}

// A receiver's layout, counts and mark ahead are the sender's, after as many marks as it has
// passed.
proof fn runs_a_true_stretch(from: Sender, to: Receiver) {
  require share_a_plan(from, to)

  spec passed = to.running().mark_count()
  spec known = from.plan.up_to(passed)
  claim to.running() == known.since(to.plan.marks_before)
  claim to.running().layout() == known.layout() and to.running().start() == known.start()
  claim to.running().before() == known.before()
  claim if passed < to.plan.mark_count() { to.plan.marks.last() == from.plan.marks[passed] }

  prove known.up_to(to.plan.marks_before)
    == from.plan.up_to(to.plan.mark_count()).up_to(to.plan.marks_before)
  was_valid(from.plan, passed)
  joins.the_rest_agrees(known, to.plan.marks_before)
}

// The sender's next mark adds to what's known, and takes nothing away.
proof fn learns_a_mark(from: Sender, known: Plan, position: Int) {
  spec count = known.mark_count()

  require is_true_until(from, known, position), count < from.plan.marks.size

  claim is_true_until(from, known.then(from.plan.marks[count]), position)

  prove from.plan.up_to(count + 1).up_to(known.marks_before)
    == from.plan.up_to(count).up_to(known.marks_before)
  if count + 1 < from.plan.marks.size { marks_are_in_order(from.plan, count, count + 1) }
}

// A fresh start at a true beacon leaves a true plan, even if the receiver keeps its own mark.
proof fn fresh_start_has_a_true_plan(from: Sender, to: Receiver, beacon: Beacon, until: Int) {
  require share_a_plan(from, to), is_true_until(from, Plan.of(beacon), until)

  claim is_true_until(from, Plan.of(Beacon { ..beacon, ahead: to.mark_after(beacon) }), until)

  if beacon.ahead is none and to.mark_after(beacon) is some(held) {
    learns_a_mark(from, Plan.of(beacon), until)
  }
}

// So does a join that's in step, whether the receiver takes the beacon's mark or keeps its own.
proof fn join_in_step_has_a_true_plan(from: Sender, to: Receiver, beacon: Beacon, until: Int) {
  require share_a_plan(from, to), is_true_until(from, Plan.of(beacon), until)

  claim if to.agrees_with(beacon) {
    is_true_until(
      from,
      if beacon.ahead is some(mark) { to.running().then(mark) } else { to.plan },
      until,
    )
  }

  runs_a_true_stretch(from, to)
  passed = to.running().mark_count()
  if to.agrees_with(beacon) and passed < from.plan.marks.size {
    learns_a_mark(from, to.running(), to.position)
    if passed + 1 < from.plan.marks.size { marks_are_in_order(from.plan, passed, passed + 1) }
  }
}

// After a join at a true beacon further on, the receiver knows of no fewer marks than before.
proof fn skipping_ahead_drops_no_mark(from: Sender, to: Receiver, beacon: Beacon) {
  require share_a_plan(from, to), to.position < beacon.position
  require is_true_until(from, Plan.of(beacon), beacon.position)

  claim if to.objection_to_joining(beacon) is none {
    beacon.marks_before + Int(to.mark_after(beacon) is not none) >= to.plan.mark_count()
  }

  passed = to.running().mark_count()
  runs_a_true_stretch(from, to)
  if beacon.marks_before < passed {
    marks_are_in_order(from.plan, beacon.marks_before, passed - 1)
  }

  prove from.plan.up_to(Plan.of(beacon).mark_count()).up_to(beacon.marks_before)
    == from.plan.up_to(beacon.marks_before)
}

proof fn agree_on_what_is_due(from: Sender, to: Receiver) {
  require share_a_plan(from, to)

  spec known = from.plan.up_to(to.plan.mark_count())
  claim known.is_valid() and to.progress() == from.plan.due(to.position)
  claim every index in 0..to.progress() { known.place(index) == from.plan.place(index) }

  was_valid(from.plan, to.plan.mark_count())
  later_marks_wait(from.plan, to.plan.mark_count(), to.position)
  joins.the_same_is_due(known, to.plan.marks_before, to.position)
}

proof fn nothing_begins_early(known: Plan) {
  require known.is_valid(), known.first_at == 0
  decreases known.marks.size

  claim known.first_after(0) == 0

  if not known.marks.is_empty() { nothing_begins_early(known.earlier()) }
}

proof fn later_marks_begin_nothing(
  whole: Plan,
  count: Int,
  position: Int,
  index: Int,
  by_then: Int,
) {
  require whole.is_valid(), 0 <= count <= whole.marks.size, index < whole.due(position)
  require count == whole.marks.size or position <= whole.marks[count].at
  decreases whole.marks.size

  claim whole.up_to(count).has_begun(index, by_then) == whole.has_begun(index, by_then)

  if count < whole.marks.size {
    was_valid(whole, count + 1)
    plan.due_never_falls(whole.earlier(), position, whole.start())
    later_marks_begin_nothing(whole.earlier(), count, position, index, by_then)
  }
}

// Marks that the wire hasn't passed make no difference to what's due.
proof fn later_marks_wait(whole: Plan, count: Int, position: Int) {
  require whole.is_valid(), 0 <= count <= whole.marks.size, position >= 0
  require count == whole.marks.size or position <= whole.marks[count].at
  decreases whole.marks.size

  claim whole.up_to(count).due(position) == whole.due(position)
  claim every index in 0..whole.due(position) {
    whole.up_to(count).place(index) == whole.place(index)
  }

  if count < whole.marks.size {
    was_valid(whole, count + 1)
    later_marks_wait(whole.earlier(), count, position)
    prove whole.earlier().up_to(count) == whole.up_to(count)
    plan.due_never_falls(whole.earlier(), position, whole.start())
  }
}

// No codeword is split between two layouts.
proof fn codeword_is_whole(whole: Plan, first: Int) {
  spec carrier = whole.carrying(first)
  spec n = carrier.layout().codeword

  require whole.is_valid(), first >= whole.symbols_before, (first - carrier.before()) % n == 0
  decreases whole.marks.size

  claim first >= carrier.before()
  claim first >= whole.before() or first + n <= whole.before()
  claim every index in first..first + n {
    whole.place(index)
      == carrier.start() + meaning.place_of(carrier.layout(), index - carrier.before())
  }

  if not whole.marks.is_empty() and first < whole.before() {
    codeword_is_whole(whole.earlier(), first)
  }
}
