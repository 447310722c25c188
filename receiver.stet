// The end that puts symbols back in order.

import ./beacon { Beacon, Total }
import ./layout { Layout, codewords_begun, latest_join }
import ./mark { Mark, WirePosition, further, next_number }
import ./meaning
import ./plan { Plan }
import ./proved
import ./shuffler { Shuffler }
import ./symbol { Symbol, fillers, symbols }

pub type BadMark = too_soon | out_of_turn | too_late | misplaced | no_room

BadMark is Shown {
  fn text(self) -> Text {
    match self {
      :too_soon => "the receiver hasn't reached the mark that it was last given"
      :out_of_turn => "a mark was lost, repeated or reordered"
      :too_late => "the receiver has already passed the mark"
      :misplaced => "the mark isn't at a place where the current layout can end"
      :no_room => "the next layout needs a larger buffer than the receiver was made with"
    }
  }
}

// A stream can be joined after this many marks, which leaves it as many again.
const most_marks_to_join = 1 << 55

pub type Joined = in_step | afresh

pub type BadBeacon =
  | no_room
  | before_start
  | too_many_symbols
  | too_far
  | too_many_marks
  | bad_mark(BadMark)
  | out_of_date

BadBeacon is Shown {
  fn text(self) -> Text {
    match self {
      :no_room => "the beacon's layout needs a larger buffer than the receiver was made with"
      :before_start => "the beacon's position is before its layout began"
      :too_many_symbols => "the beacon counts more symbols than places before its layout"
      :too_far => "the beacon's position is over 2^62"
      :too_many_marks => "the beacon counts over 2^55 marks"
      :bad_mark(reason) => "the beacon's mark can't be followed: {reason}"
      :out_of_date => "the beacon's frame is a repeat, or came after a later one"
    }
  }
}

pub type Receiver {
  shuffler: Shuffler,
  // A mark that the wire hasn't reached yet.
  ahead: Mark? = none,
  marks_passed: Size = 0,
  // Where on the wire the current layout began, and how many symbols had fallen due by then.
  start: WirePosition = 0,
  symbols_before: Total = 0,
  // How many of the current layout's first symbols aren't returned, as it was joined too late for
  // their codewords.
  missed: Total = 0,
  // The position of the last beacon that it accepted, whether it was in step or started afresh.
  last_beacon_at: WirePosition? = none,
  // The position of the next place on the wire.
  pub readonly position: WirePosition = 0,

  // The rest is its history, which only claims can read. That begins where it last started afresh,
  // or at 0. A join that's in step doesn't move `joined_at`, whose name callers' claims rely on.
  pub readonly joined_at: ProofOnly<WirePosition> = proof_only(0),
  // Its first layout since then and the marks that it has accepted, all that it has taken, after
  // filler for the places before, and all that it has returned.
  pub readonly plan: ProofOnly<Plan>,
  pub readonly wire: ProofOnly<List<Symbol>> = proof_only([]),
  pub readonly message: ProofOnly<List<Symbol>> = proof_only([]),
}
  // From its first symbol on, it has returned just those that are due, each from its place.
  claim @plan.is_valid() and @wire.size == @position
  claim @message.size == max(0, @plan.due(@position) - @first_index())
  claim is_read_from(@message, @first_index(), @wire, @plan)
  claim @plan.first_at <= @joined_at <= @position
  claim if @last_beacon_at is some(last) { last <= @position }
  claim if @plan.marks.first() is some(mark) { @joined_at <= mark.at }
  claim @missed == max(0, @first_index() - @symbols_before) and @missed <= latest_join + (1 << 56)

  claim @shuffler.end is :receiving
    and @plan.mark_count() == @marks_passed + Int(@ahead is not none)
  claim @running().layout() == @shuffler.layout and @running().start() == @start
  claim @running().before() == @symbols_before <= @start
  claim @start <= @position and @shuffler.taken == @wire[@start..]
  // A change never cuts a codeword short, or leads to a layout that there's no room for.
  claim if @ahead is some(mark) {
    mark.at > @position
      and @plan.marks.last() == mark
      and mark.number == @marks_passed
      and meaning.can_end_after(@shuffler.layout, mark.at - @start)
      and @shuffler.has_room_for(mark.next)
  }

  claim every pub method { @room() == (old self).room() }
  claim every pub method except [follow, join, join_afresh] { @plan == old @plan }
  claim every pub method except [join, join_afresh] {
    @joined_at == old @joined_at and @last_beacon_at == old @last_beacon_at
  }
  claim every pub method except [receive, join, join_afresh] {
    @wire == old @wire and @message == old @message
  }

spec fn is_read_from(message: [Symbol], first: Int, wire: [Symbol], route: Plan) -> Bool {
  every index, returned in message { wire.get(route.place(first + index)) == returned }
}

// The index in the stream of the first symbol of `message`.
pub spec fn Receiver.first_index(self) -> Int { @running().first_after(@joined_at) }

// The plan without a mark that the wire hasn't reached.
pub spec fn Receiver.running(self) -> Plan {
  if @ahead is none { @plan } else { @plan.earlier() }
}

// The size in bytes of the one buffer.
pub spec fn Receiver.room(self) -> Int { @shuffler.room() }

// Why the receiver can't follow this mark now, if it can't.
pub spec fn Receiver.objection_to(self, mark: Mark) -> BadMark? {
  due = if @ahead is some(held) { held.number + 1 } else { @marks_passed }
  if mark.number != due { return :out_of_turn }
  if @ahead is not none { return :too_soon }
  if mark.at < @position { return :too_late }
  if not meaning.can_end_after(@shuffler.layout, mark.at - @start) { return :misplaced }
  if shuffler.buffer_size(mark.next) > @room() { :no_room } else { none }
}

// Why the receiver can't join at this beacon, if it can't.
pub spec fn Receiver.objection_to_joining(self, beacon: Beacon) -> BadBeacon? {
  if @objection_to_joining_afresh(beacon) is some(reason) { return reason }
  if @is_past(beacon.position) { :out_of_date } else { none }
}

// Whether it has accepted a later beacon than one at this position, or has heard places since it
// accepted one there.
pub spec fn Receiver.is_past(self, position: Int) -> Bool {
  @last_beacon_at is some(last) and (position < last or (position == last and @position > last))
}

// Why it can't, even if the caller insists on a fresh start.
pub spec fn Receiver.objection_to_joining_afresh(self, beacon: Beacon) -> BadBeacon? {
  if shuffler.buffer_size(beacon.layout) > @room() { return :no_room }
  if beacon.position < beacon.start { return :before_start }
  if beacon.symbols_before > beacon.start { return :too_many_symbols }
  if beacon.position > 1 << 62 { return :too_far }
  if beacon.marks_before > 1 << 55 { return :too_many_marks }

  mark = try beacon.ahead
  if mark.number != beacon.marks_before { return :bad_mark(:out_of_turn) }
  if mark.at < beacon.position { return :bad_mark(:too_late) }
  if not meaning.can_end_after(beacon.layout, mark.at - beacon.start) {
    return :bad_mark(:misplaced)
  }

  if shuffler.buffer_size(mark.next) > @room() { :bad_mark(:no_room) } else { none }
}

// Whether a beacon agrees with the receiver on everything but the mark ahead.
pub spec fn Receiver.agrees_with(self, beacon: Beacon) -> Bool {
  beacon.position == @position and @shares_stretch_with(beacon)
}

// Whether it agrees on the layout, where that began, and what came before it.
pub spec fn Receiver.shares_stretch_with(self, beacon: Beacon) -> Bool {
  beacon.layout == @running().layout()
    and beacon.start == @running().start()
    and beacon.marks_before == @running().mark_count()
    and beacon.symbols_before == @running().before()
}

// The mark that the receiver goes by after it joins at a beacon.
pub spec fn Receiver.mark_after(self, beacon: Beacon) -> Mark? {
  if beacon.ahead is not none { return beacon.ahead }
  held = try @ahead
  if @shares_stretch_with(beacon) and beacon.position <= held.at { held } else { none }
}

// Allocates the one buffer, with room for the first layout and for each of the later ones.
pub fn Receiver.new(layout: Layout, later: [Layout] = []) -> Receiver {
  claim never panics
  claim terminates
  claim shuffler.is_room_for_largest(result.room(), layout, later)
  claim result.plan == Plan { first: layout } and result.position == 0 and result.joined_at == 0
  claim result.last_beacon_at is none

  Receiver {
    shuffler: Shuffler(layout, later, :receiving),
    plan: proof_only(Plan { first: layout }),
  }
}

pub fn Receiver.layout(self) -> Layout { @shuffler.layout }

// Returns how many of the sender's symbols have fallen due since the stream's start. Those that
// `receive` returns are the ones just before this count.
pub fn Receiver.progress(self) -> Total {
  claim never panics
  claim never allocates
  claim result == @plan.due(@position)

  @symbols_before + max(0, @position - @start - @layout().delay)
}

// Has the receiver change layouts when the wire reaches the mark. It has to be given each mark in
// turn, once it has reached the one before, and before it goes past this one.
pub fn Receiver.follow(edit self, mark: Mark) fails BadMark {
  claim never panics except [next_number]
  claim terminates
  claim never allocates
  claim succeeds == ((old self).objection_to(mark) is none)
  claim if fails reason {
    reason == (old self).objection_to(mark) and identical(self, old self)
  }

  claim if succeeds { @plan == (old @plan).then(mark) }

  @check_mark(@point(), mark)
  @accept(mark)
}

// Has the receiver take the next symbol that it's given to be from the beacon's position. If it
// agrees with the beacon on all but the mark ahead, it's in step and loses nothing. Otherwise it
// starts afresh, and returns only the codewords that have no place before that position. Either
// way, it keeps a mark that's still to come, unless the beacon has one. A frame whose beacon is
// refused is to be dropped.
pub fn Receiver.join(edit self, beacon: Beacon) -> Joined fails BadBeacon {
  claim never panics
  claim terminates
  claim never allocates
  claim succeeds == ((old self).objection_to_joining(beacon) is none)
  claim if fails reason {
    reason == (old self).objection_to_joining(beacon) and identical(self, old self)
  }

  claim if succeeds {
    (result == :in_step) == (old self).agrees_with(beacon) and @position == beacon.position
  }

  claim if succeeds { @last_beacon_at == beacon.position }

  // In step, it's otherwise only the mark ahead that can change.
  claim if succeeds and result == :in_step {
    @joined_at == old @joined_at
      and @wire == old @wire
      and @message == old @message
      and @progress() == (old self).progress()
      and if beacon.ahead is some(mark) {
        @plan == (old self).running().then(mark)
      } else {
        identical(self, Receiver { ..old self, last_beacon_at: beacon.position })
      }
  }

  claim if succeeds and result == :afresh {
    @plan == Plan.of(Beacon { ..beacon, ahead: (old self).mark_after(beacon) })
      and @joined_at == beacon.position
      and @message.is_empty()
  }

  @check_beacon(beacon)
  if @is_out_of_date(beacon) { fail :out_of_date }

  if beacon.position == @position and @is_same_stretch(beacon) {
    @stay_in_step(beacon)
    :in_step
  } else {
    @start_afresh(Beacon { ..beacon, ahead: @mark_for_fresh_start(beacon) })
    :afresh
  }
}

// Starts afresh at a beacon even if it's in step or out of date, and keeps no mark but the
// beacon's. It's for when what the receiver holds is of another stream, which a beacon can't show.
pub fn Receiver.join_afresh(edit self, beacon: Beacon) fails BadBeacon {
  claim never panics
  claim terminates
  claim never allocates
  claim succeeds == ((old self).objection_to_joining_afresh(beacon) is none)
  claim if fails reason {
    reason == (old self).objection_to_joining_afresh(beacon) and identical(self, old self)
  }

  claim if succeeds {
    @plan == Plan.of(beacon)
      and @last_beacon_at == beacon.position
      and @position == beacon.position
      and @joined_at == beacon.position
      and @message.is_empty()
  }

  @check_beacon(beacon)
  @start_afresh(beacon)
}

// Fails if no receiver with this much room could start from the beacon.
fn Receiver.check_beacon(self, beacon: Beacon) fails BadBeacon {
  if not @shuffler.has_room_for(beacon.layout) { fail :no_room }
  if beacon.position < beacon.start { fail :before_start }
  if beacon.symbols_before > beacon.start { fail :too_many_symbols }
  if beacon.position > latest_join { fail :too_far }
  if beacon.marks_before > most_marks_to_join { fail :too_many_marks }
  if beacon.ahead is some(mark) {
    @check_mark(Beacon { ..beacon, ahead: none }, mark) catch reason { fail :bad_mark(reason) }
  }
}

// Whether the beacon's frame is a repeat, or has been overtaken. It isn't enough that a beacon is
// behind the receiver, which may have heard a place twice.
fn Receiver.is_out_of_date(self, beacon: Beacon) -> Bool {
  @last_beacon_at is some(last) and beacon.position <= last and beacon.position < @position
}

// Whether a beacon is from the stretch of the stream that the receiver is in, which is one layout's
// run from its start to the next mark. The position and the mark ahead don't count, since they
// change within a stretch.
fn Receiver.is_same_stretch(self, beacon: Beacon) -> Bool {
  beacon.layout == @layout()
    and beacon.start == @start
    and beacon.marks_before == @marks_passed
    and beacon.symbols_before == @symbols_before
}

// A mark can come before the sender's beacons have it, so a beacon without one doesn't cancel it.
fn Receiver.mark_for_fresh_start(self, beacon: Beacon) -> Mark? {
  if beacon.ahead is not none { return beacon.ahead }
  held = try @ahead
  if @is_same_stretch(beacon) and beacon.position <= held.at { held } else { none }
}

// Where the receiver takes the stream to have got to.
fn Receiver.point(self) -> Beacon {
  Beacon {
    position: @position,
    layout: @layout(),
    start: @start,
    marks_before: @marks_passed,
    symbols_before: @symbols_before,
    ahead: @ahead,
  }
}

// Fails if the receiver couldn't follow the mark from this point in a stream.
fn Receiver.check_mark(self, point: Beacon, mark: Mark) fails BadMark {
  proved require point.start <= point.position, point.marks_before <= 1 << 56

  if mark.number != point.marks_before + Int(point.ahead is not none) { fail :out_of_turn }
  if point.ahead is not none { fail :too_soon }
  if mark.at < point.position { fail :too_late }

  carried = mark.at - point.start - point.layout.delay
  if carried < 0 or carried % point.layout.codeword != 0 { fail :misplaced }
  if not @shuffler.has_room_for(mark.next) { fail :no_room }
}

// Notes a beacon that has been checked and agrees with it. The beacon's mark replaces any that's
// held.
inline fn Receiver.stay_in_step(edit self, beacon: Beacon) {
  proved require @objection_to_joining_afresh(beacon) is none, @agrees_with(beacon)

  @last_beacon_at = beacon.position
  if beacon.ahead is some(mark) {
    @plan = proof_only(@running())
    @ahead = none
    @accept(mark)
  }
}

// Forgets all that it knows, and takes the word of a beacon that has been checked.
fn Receiver.start_afresh(edit self, beacon: Beacon) {
  proved require @objection_to_joining_afresh(beacon) is none

  claim never panics
  claim @position == beacon.position and @last_beacon_at == beacon.position
  claim @room() == (old self).room()
  claim @plan == Plan.of(beacon) and @joined_at == beacon.position and @message.is_empty()

  elapsed = beacon.position - beacon.start
  @shuffler.restart(beacon.layout, elapsed)
  @ahead = none
  @marks_passed = beacon.marks_before
  @start = beacon.start
  @symbols_before = beacon.symbols_before
  @missed = codewords_begun(beacon.layout, elapsed) * beacon.layout.codeword
  @position = beacon.position
  @last_beacon_at = beacon.position
  @joined_at = proof_only(beacon.position)
  @plan = proof_only(Plan.of(Beacon { ..beacon, ahead: none }))
  @wire = proof_only(fillers(beacon.position))
  @message = proof_only([])
  if beacon.ahead is some(mark) { @accept(mark) }
}

// Holds a mark that has been checked, or changes layouts now if the wire has reached it.
inline fn Receiver.accept(edit self, mark: Mark) {
  proved require @objection_to(mark) is none

  claim @plan == (old @plan).then(mark) and @position == old @position
  claim @progress() == (old self).progress() and @room() == (old self).room()
  claim @joined_at == old @joined_at and @wire == old @wire and @message == old @message
  claim @last_beacon_at == old @last_beacon_at

  if mark.at == @position {
    @change_layouts(mark)
  } else {
    proof plan.one_more_mark(@plan, mark)
    @plan = proof_only(@plan.then(mark))
    @ahead = mark
  }
}

// Begins the next layout, at a mark that the wire has just reached. A receiver never holds such a
// mark, so it's passed in.
inline fn Receiver.change_layouts(edit self, mark: Mark) {
  proved require @objection_to(mark) is none, mark.at == @position

  proof plan.one_more_mark(@plan, mark)
  @plan = proof_only(@plan.then(mark))
  @symbols_before += @position - @start - @shuffler.layout.delay
  @missed = 0
  @shuffler.restart(mark.next)
  @marks_passed = next_number(@marks_passed)
  @start = @position
}

// Takes any number of symbols from the wire, overwrites the first of them with the sender's symbols
// that are now due, and returns how many those are. Filler is never returned.
pub fn Receiver.receive(edit self, edit bytes: [u8], edit flags: [Bool]) -> Size {
  require flags.size == bytes.size

  claim never panics except [further, next_number]
  claim terminates
  claim never allocates
  claim result <= bytes.size and @position == old @position + bytes.size
  claim @wire == old @wire + symbols(old bytes, old flags)
  claim @message == old @message + symbols(bytes[..result], flags[..result])
  claim (old self).progress() <= @progress() - result

  var count = 0, done = 0
  while done < bytes.size {
    invariant 0 <= count <= done <= bytes.size
      and @plan == old @plan
      and @joined_at == old @joined_at
      and @last_beacon_at == old @last_beacon_at
    invariant @wire == old @wire + symbols(old bytes, old flags)[..done]

    // What's been returned is packed at the front, and what's still to be read is untouched.
    invariant @message == old @message + symbols(bytes[..count], flags[..count])
    invariant bytes[done..] == (old bytes)[done..] and flags[done..] == (old flags)[done..]
    decreases bytes.size - done

    left = bytes.size - done
    end = done + if @ahead is some(mark) { min(left, mark.at - @position) } else { left }
    first = done + @pass(edit bytes[done..end], edit flags[done..end])
    if first != count {
      bytes.copy_items(first, count, end - first)
      flags.copy_items(first, count, end - first)
    }

    count += end - first
    done = end
  }

  count
}

// Runs a piece of the wire that's all in one layout, and returns how many of the symbols that come
// out first are to be dropped.
fn Receiver.pass(edit self, edit bytes: [u8], edit flags: [Bool]) -> Size {
  proved require flags.size == bytes.size
  proved require if @ahead is some(mark) { @position + bytes.size <= mark.at }

  claim never panics except [further, next_number]
  claim result <= bytes.size and @plan == old @plan and @room() == (old self).room()
  claim @joined_at == old @joined_at and @wire == old @wire + symbols(old bytes, old flags)
  claim @message == old @message + symbols(bytes[result..], flags[result..])
  claim @last_beacon_at == old @last_beacon_at
  claim (old self).progress() <= @progress() - (bytes.size - result)

  // For as long as its delay, a new layout has only filler to give. Then come any symbols that
  // were missed.
  dropped = (@layout().delay + @missed - (@position - @start)).clamp(0, bytes.size)
  spec running = @running()
  spec first = @first_index()
  @wire = proof_only(@wire + symbols(bytes, flags))
  @shuffler.run(edit bytes, edit flags)
  @message = proof_only(@message + symbols(bytes[dropped..], flags[dropped..]))
  @position = further(@position, bytes.size)
  prove @message.size
    == max(0, running.before() + max(0, @position - @start - @shuffler.layout.delay) - first)
  prove every index in old @message.size..@message.size {
    @wire.get(@plan.place(first + index)) == @message[index]
  } by {
    since = first + index - running.before()
    prove @plan.place(first + index) == @start + meaning.enters(@shuffler.layout, :receiving, since)
  }

  if @ahead is some(mark) and mark.at == @position {
    @plan = proof_only(running)
    @ahead = none
    @change_layouts(mark)
  }

  dropped
}
