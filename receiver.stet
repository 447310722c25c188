// The end that puts symbols back in order.

import ./beacon { Beacon, Total }
import ./layout { Layout, codewords_begun, latest_join }
import ./mark { Mark, WirePosition, further, next_number }
import ./meaning
import ./plan { Plan }
import ./proved
import ./shuffler { Shuffler }
import ./symbol { Symbol, symbols }

pub type BadMark = too_soon | out_of_turn | too_late | misplaced | no_room

BadMark is Shown {
  fn text(self) -> Text {
    match self {
      :too_soon => "the receiver hasn't reached the mark that it was last given"
      :out_of_turn => "a mark was lost, repeated or reordered"
      :too_late => "the receiver has already passed the mark"
      :misplaced => "the mark isn't at a place where the current layout can end"
      :no_room => "the next layout needs a larger buffer than the receiver was made with"
    }
  }
}

// A stream can be joined after this many marks, which leaves it as many again.
const most_marks_to_join = 1 << 55

pub type Joined = in_step | afresh

pub type BadBeacon =
  | no_room
  | before_start
  | too_many_symbols
  | too_far
  | too_many_marks
  | bad_mark(BadMark)

BadBeacon is Shown {
  fn text(self) -> Text {
    match self {
      :no_room => "the beacon's layout needs a larger buffer than the receiver was made with"
      :before_start => "the beacon's position is before its layout began"
      :too_many_symbols => "the beacon counts more symbols than places before its layout"
      :too_far => "the beacon's position is over 2^62"
      :too_many_marks => "the beacon counts over 2^55 marks"
      :bad_mark(reason) => "the beacon's mark can't be followed: {reason}"
    }
  }
}

pub type Receiver {
  shuffler: Shuffler,
  // A mark that the wire hasn't reached yet.
  ahead: Mark? = none,
  marks_passed: Size = 0,
  // Where on the wire the current layout began, and how many symbols had fallen due by then.
  start: WirePosition = 0,
  symbols_before: Total = 0,
  // How many of the current layout's first symbols aren't returned, as it was joined too late for
  // their codewords.
  missed: Total = 0,
  // The position of the next place on the wire.
  pub readonly position: WirePosition = 0,
  // Its first layout and the marks that it has accepted, all that it has taken, and all that it has
  // returned.
  pub readonly plan: ProofOnly<Plan>,
  pub readonly wire: ProofOnly<List<Symbol>> = proof_only([]),
  pub readonly message: ProofOnly<List<Symbol>> = proof_only([]),
}
  // It has returned just the symbols that are due, each from its place.
  claim @plan.is_valid() and @wire.size == @position and @message.size == @plan.due(@position)
  claim is_read_from(@message, @wire, @plan)

  claim @shuffler.end is :receiving and @plan.marks.size == @marks_passed + Int(@ahead is not none)
  claim @running().layout() == @shuffler.layout and @running().start() == @start
  claim @running().before() == @symbols_before <= @start
  claim @start <= @position and @shuffler.taken == @wire[@start..]
  // A change never cuts a codeword short, or leads to a layout that there's no room for.
  claim if @ahead is some(mark) {
    mark.at > @position
      and @plan.marks.last() == mark
      and mark.number == @marks_passed
      and meaning.can_end_after(@shuffler.layout, mark.at - @start)
      and @shuffler.has_room_for(mark.next)
  }

  claim every pub method { @room() == (old self).room() }
  claim every pub method except [follow] { @plan == old @plan }
  claim every pub method except [receive] { @wire == old @wire and @message == old @message }

spec fn is_read_from(message: [Symbol], wire: [Symbol], route: Plan) -> Bool {
  every index, returned in message { wire.get(route.place(index)) == returned }
}

// The plan without a mark that the wire hasn't reached.
spec fn Receiver.running(self) -> Plan {
  if @ahead is none { @plan } else { @plan.earlier() }
}

// The size in bytes of the one buffer.
pub spec fn Receiver.room(self) -> Int { @shuffler.room() }

// Why the receiver can't follow this mark now, if it can't.
pub spec fn Receiver.objection_to(self, mark: Mark) -> BadMark? {
  due = if @ahead is some(held) { held.number + 1 } else { @marks_passed }
  if mark.number != due { return :out_of_turn }
  if @ahead is not none { return :too_soon }
  if mark.at < @position { return :too_late }
  if not meaning.can_end_after(@shuffler.layout, mark.at - @start) { return :misplaced }
  if shuffler.buffer_size(mark.next) > @room() { :no_room } else { none }
}

// Allocates the one buffer, with room for the first layout and for each of the later ones.
pub fn Receiver.new(layout: Layout, later: [Layout] = []) -> Receiver {
  claim never panics
  claim terminates
  claim shuffler.is_room_for_largest(result.room(), layout, later)
  claim result.plan == Plan { first: layout } and result.position == 0

  Receiver {
    shuffler: Shuffler(layout, later, :receiving),
    plan: proof_only(Plan { first: layout }),
  }
}

pub fn Receiver.layout(self) -> Layout { @shuffler.layout }

// Returns how many of the sender's symbols have fallen due since the stream's start. Those that
// `receive` returns are the ones just before this count.
pub fn Receiver.progress(self) -> Total {
  claim never panics
  claim never allocates
  claim result == @plan.due(@position)

  @symbols_before + max(0, @position - @start - @layout().delay)
}

// Has the receiver change layouts when the wire reaches the mark. It has to be given each mark in
// turn, once it has reached the one before, and before it goes past this one.
pub fn Receiver.follow(edit self, mark: Mark) fails BadMark {
  claim never panics except [next_number]
  claim terminates
  claim never allocates
  claim succeeds == ((old self).objection_to(mark) is none)
  claim if fails reason {
    reason == (old self).objection_to(mark) and identical(self, old self)
  }

  claim if succeeds { @plan == (old @plan).then(mark) }

  @check_mark(@point(), mark)
  @accept(mark)
}

// Has the receiver take the next symbol that it's given to be from the beacon's position. If it
// agrees with the beacon on all but the mark ahead, it's in step and loses nothing. Otherwise it
// starts afresh, and returns only the codewords that have no place before that position.
pub fn Receiver.join(edit self, beacon: Beacon) -> Joined fails BadBeacon {
  claim never panics
  claim terminates
  claim never allocates

  if not @shuffler.has_room_for(beacon.layout) { fail :no_room }
  if beacon.position < beacon.start { fail :before_start }
  if beacon.symbols_before > beacon.start { fail :too_many_symbols }
  if beacon.position > latest_join { fail :too_far }
  if beacon.marks_before > most_marks_to_join { fail :too_many_marks }

  point = Beacon { ..beacon, ahead: none }
  if beacon.ahead is some(mark) {
    @check_mark(point, mark) catch reason { fail :bad_mark(reason) }
  }

  is_in_step = point == Beacon { ..@point(), ahead: none }
  if not is_in_step { @start_afresh(point) }
  if beacon.ahead is some(mark) {
    @ahead = none
    @accept(mark)
  }

  if is_in_step { :in_step } else { :afresh }
}

// Where the receiver takes the stream to have got to.
fn Receiver.point(self) -> Beacon {
  Beacon {
    position: @position,
    layout: @layout(),
    start: @start,
    marks_before: @marks_passed,
    symbols_before: @symbols_before,
    ahead: @ahead,
  }
}

// Fails if the receiver couldn't follow the mark from this point in a stream.
fn Receiver.check_mark(self, point: Beacon, mark: Mark) fails BadMark {
  if mark.number != point.marks_before + Int(point.ahead is not none) { fail :out_of_turn }
  if point.ahead is not none { fail :too_soon }
  if mark.at < point.position { fail :too_late }

  carried = mark.at - point.start - point.layout.delay
  if carried < 0 or carried % point.layout.codeword != 0 { fail :misplaced }
  if not @shuffler.has_room_for(mark.next) { fail :no_room }
}

fn Receiver.start_afresh(edit self, point: Beacon) {
  elapsed = point.position - point.start
  @shuffler.restart(point.layout, elapsed)
  @ahead = none
  @marks_passed = point.marks_before
  @start = point.start
  @symbols_before = point.symbols_before
  @missed = codewords_begun(point.layout, elapsed) * point.layout.codeword
  @position = point.position
}

// Holds a mark that has been checked, or changes layouts now if the wire has reached it.
fn Receiver.accept(edit self, mark: Mark) {
  proof plan.one_more_mark(@plan, mark)
  @plan = proof_only(@plan.then(mark))
  if mark.at == @position {
    @symbols_before += @position - @start - @layout().delay
    @missed = 0
    @shuffler.restart(mark.next)
    @marks_passed = next_number(@marks_passed)
    @start = @position
  } else {
    @ahead = mark
  }
}

// Takes any number of symbols from the wire, overwrites the first of them with the sender's symbols
// that are now due, and returns how many those are. Filler is never returned.
pub fn Receiver.receive(edit self, edit bytes: [u8], edit flags: [Bool]) -> Size {
  require flags.size == bytes.size

  claim never panics except [further, next_number]
  claim terminates
  claim never allocates
  claim result <= bytes.size and @position == old @position + bytes.size
  claim @wire == old @wire + symbols(old bytes, old flags)
  claim @message == old @message + symbols(bytes[..result], flags[..result])

  var count = 0, done = 0
  while done < bytes.size {
    invariant 0 <= count <= done <= bytes.size and @plan == old @plan
    invariant @wire == old @wire + symbols(old bytes, old flags)[..done]

    // What's been returned is packed at the front, and what's still to be read is untouched.
    invariant @message == old @message + symbols(bytes[..count], flags[..count])
    invariant bytes[done..] == (old bytes)[done..] and flags[done..] == (old flags)[done..]
    decreases bytes.size - done

    left = bytes.size - done
    end = done + if @ahead is some(mark) { min(left, mark.at - @position) } else { left }
    first = done + @pass(edit bytes[done..end], edit flags[done..end])
    if first != count {
      bytes.copy_items(first, count, end - first)
      flags.copy_items(first, count, end - first)
    }

    count += end - first
    done = end
  }

  count
}

// Runs a piece of the wire that's all in one layout, and returns how many of the symbols that come
// out first are to be dropped.
fn Receiver.pass(edit self, edit bytes: [u8], edit flags: [Bool]) -> Size {
  proved require flags.size == bytes.size
  proved require if @ahead is some(mark) { @position + bytes.size <= mark.at }

  claim never panics except [further, next_number]
  claim result <= bytes.size and @plan == old @plan and @room() == (old self).room()
  claim @wire == old @wire + symbols(old bytes, old flags)
  claim @message == old @message + symbols(bytes[result..], flags[result..])

  // For as long as its delay, a new layout has only filler to give. Then come any symbols that
  // were missed.
  dropped = (@layout().delay + @missed - (@position - @start)).clamp(0, bytes.size)
  spec running = @running()
  @wire = proof_only(@wire + symbols(bytes, flags))
  @shuffler.run(edit bytes, edit flags)
  @message = proof_only(@message + symbols(bytes[dropped..], flags[dropped..]))
  @position = further(@position, bytes.size)
  prove @message.size == running.before() + max(0, @position - @start - @shuffler.layout.delay)
  prove every index in old @message.size..@message.size {
    @wire.get(@plan.place(index)) == @message[index]
  } by {
    since = index - running.before()
    prove @plan.place(index) == @start + meaning.enters(@shuffler.layout, :receiving, since)
  }

  if @ahead is some(mark) and mark.at == @position {
    @symbols_before += @position - @start - @layout().delay
    @missed = 0
    @shuffler.restart(mark.next)
    @ahead = none
    @marks_passed = next_number(@marks_passed)
    @start = @position
  }

  dropped
}
