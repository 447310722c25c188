// The end that puts symbols in their places on the wire.

import ./beacon { Beacon, Total }
import ./layout { Layout }
import ./mark { Mark, WirePosition, further, next_number }
import ./meaning
import ./plan { Plan }
import ./proved
import ./shuffler { Shuffler }
import ./symbol { Symbol, symbols }

pub type SendError = finished | undrained | mid_codeword | no_room

SendError is Shown {
  fn text(self) -> Text {
    match self {
      :finished => "the stream has been finished"
      :undrained => "the last layout has to be drained first"
      :mid_codeword => "a layout can only be changed between codewords"
      :no_room => "the next layout needs a larger buffer than the sender was made with"
    }
  }
}

type Phase = open | changing(Mark) | finishing(at: WirePosition)

pub type Sender {
  shuffler: Shuffler,
  phase: Phase = :open,
  marks_made: Size = 0,
  // Where on the wire the current layout began, and how many symbols it had taken by then.
  start: WirePosition = 0,
  symbols_before: Total = 0,
  // How many symbols have been put on the wire, including filler.
  pub readonly position: WirePosition = 0,
  // Its first layout and the marks that it has made, all that it has taken, and all that it has
  // given.
  pub readonly plan: ProofOnly<Plan>,
  pub readonly message: ProofOnly<List<Symbol>> = proof_only([]),
  pub readonly wire: ProofOnly<List<Symbol>> = proof_only([]),
}
  // Each symbol is in its place, if the wire has got that far.
  claim @plan.is_valid() and @plan.is_whole() and @wire.size == @position
  claim every index, sent in @message {
    if 0 <= @plan.place(index) < @wire.size { @wire[@plan.place(index)] == sent }
  }

  claim @shuffler.end is :sending and @marks_made == @plan.marks.size
  claim @running().layout() == @shuffler.layout and @running().start() == @start
  claim @running().before() == @symbols_before <= @start
  claim @shuffler.taken.size == @position - @start
  claim 0 <= @running().before() <= @message.size
    and @message[@running().before()..].is_prefix_of(@shuffler.taken)
  // The layout's places run out exactly its delay after the last symbol that it took.
  claim @last_place() - @start - @shuffler.layout.delay == @message.size - @running().before()
  claim if @phase is :finishing(at) { at >= @position }
  // A change never cuts a codeword short, or leads to a layout that there's no room for.
  claim if @phase is :changing(mark) {
    mark.at >= @position
      and @plan.marks.last() == mark
      and meaning.can_end_after(@shuffler.layout, mark.at - @start)
      and @shuffler.has_room_for(mark.next)
  }

  claim every pub method { @room() == (old self).room() }
  claim every pub method except [change] { @plan == old @plan }
  claim every pub method except [send] { @message == old @message }
  claim every pub method except [send, drain] { @wire == old @wire }

// The plan without a mark that the wire hasn't reached.
spec fn Sender.running(self) -> Plan {
  if @phase is :changing(_) { @plan.earlier() } else { @plan }
}

// The position on the wire by which all that it has taken is due back.
pub spec fn Sender.last_place(self) -> Int {
  match @phase {
    :open => @position + @shuffler.layout.delay
    :changing(mark) => mark.at
    :finishing(at) => at
  }
}

// The size in bytes of the one buffer.
pub spec fn Sender.room(self) -> Int { @shuffler.room() }

// Why the sender can't take more symbols, if it can't.
pub spec fn Sender.closure(self) -> SendError? {
  match @phase {
    :open => none
    :changing(_) => :undrained
    :finishing(_) => :finished
  }
}

// Why it can't change to this layout now, if it can't.
pub spec fn Sender.objection_to(self, next: Layout) -> SendError? {
  if @closure() is some(reason) { return reason }
  if (@position - @start) % @shuffler.layout.codeword != 0 { return :mid_codeword }
  if shuffler.buffer_size(next) > @room() { :no_room } else { none }
}

// Allocates the one buffer, with room for the first layout and for each of the later ones.
pub fn Sender.new(layout: Layout, later: [Layout] = []) -> Sender {
  claim never panics
  claim terminates
  claim shuffler.is_room_for_largest(result.room(), layout, later)
  claim result.plan == Plan { first: layout } and result.message.is_empty() and result.position == 0
  claim result.closure() is none

  Sender { shuffler: Shuffler(layout, later, :sending), plan: proof_only(Plan { first: layout }) }
}

pub fn Sender.layout(self) -> Layout { @shuffler.layout }

// Takes any number of symbols, and overwrites them with as many to put on the wire. Until the
// layout has filled up, some of those are filler, which is a zero that isn't in doubt.
pub fn Sender.send(edit self, edit bytes: [u8], edit flags: [Bool]) fails SendError {
  require flags.size == bytes.size

  claim never panics except [further]
  claim terminates
  claim never allocates
  claim succeeds == ((old self).closure() is none)
  claim if fails reason { reason == (old self).closure() }
  claim if fails {
    identical(self, old self) and bytes == old bytes and flags == old flags
  }

  claim if succeeds {
    @message == old @message + symbols(old bytes, old flags)
      and @wire == old @wire + symbols(bytes, flags)
      and @closure() is none
  }

  @check_open()
  @pass(edit bytes, edit flags)
}

// Ends the current layout, and returns the mark that the receiver has to follow. The next layout
// starts once `drain` has given all that's owed, so no codeword is split between the two. Changing
// to the same layout pushes out what's held, as before a pause.
pub fn Sender.change(edit self, next: Layout) -> Mark fails SendError {
  claim never panics except [further, next_number]
  claim terminates
  claim never allocates
  claim succeeds == ((old self).objection_to(next) is none)
  claim if fails reason {
    reason == (old self).objection_to(next) and identical(self, old self)
  }

  claim if succeeds {
    result.number == old @marks_made
      and result.at == @position + (old self).layout().delay
      and result.next == next
      and @plan == (old @plan).then(result)
  }

  // A caller that drains all that's owed can send again, even if nothing was owed.
  claim if succeeds {
    @owed() == (old self).layout().delay
      and if @owed() > 0 {
        @closure() == :undrained
      } else {
        @closure() is none and @layout() == next
      }
  }

  @check_open()
  if (@position - @start) % @layout().codeword != 0 { fail :mid_codeword }
  if not @shuffler.has_room_for(next) { fail :no_room }

  mark = Mark { number: @marks_made, at: further(@position, @layout().delay), next }
  @plan = proof_only(@plan.then(mark))
  @marks_made = next_number(@marks_made)
  @phase = :changing(mark)
  @change_if_due()
  mark
}

// Ends the stream, even partway through a codeword. `drain` then gives the rest of the wire.
pub fn Sender.finish(edit self) fails SendError {
  claim never panics except [further]
  claim never allocates
  claim succeeds == ((old self).closure() is none)
  claim if fails reason { reason == (old self).closure() and identical(self, old self) }
  claim if succeeds { @closure() == :finished and @owed() == @layout().delay }

  @check_open()
  @phase = :finishing(further(@position, @layout().delay))
}

// Writes the next part of the wire that's still owed, and returns its size. That's less than the
// room given only when there's no more, and it's the layout's delay in all.
pub fn Sender.drain(edit self, edit bytes: [u8], edit flags: [Bool]) -> Size {
  require flags.size == bytes.size

  claim never panics except [further]
  claim terminates
  claim never allocates
  claim result == min((old self).owed(), bytes.size) and @owed() == (old self).owed() - result
  claim @wire == old @wire + symbols(bytes[..result], flags[..result])
  claim bytes[result..] == (old bytes)[result..] and flags[result..] == (old flags)[result..]

  // A change is over once nothing is owed, but a finished sender stays finished.
  claim if (old self).closure() != :undrained or @owed() > 0 { @closure() == (old self).closure() }
  claim if (old self).closure() == :undrained and @owed() == 0 {
    @closure() is none and @layout() == @plan.layout()
  }

  count = min(@owed(), bytes.size)
  bytes[..count].fill(0)
  flags[..count].fill(false)
  @pass(edit bytes[..count], edit flags[..count])
  @change_if_due()
  count
}

// Returns how many symbols `drain` still has to give.
pub fn Sender.owed(self) -> Size {
  claim never panics

  match @phase {
    :open => 0
    :changing(mark) => mark.at - @position
    :finishing(at) => at - @position
  }
}

// Says where the stream has got to, so that a receiver can join it at the next place on the wire.
pub fn Sender.beacon(self) -> Beacon {
  claim never panics
  claim terminates
  claim never allocates
  claim result.position == @position and result.marks_before <= @plan.marks.size
  claim Plan.of(result) == @plan.since(result.marks_before)
  claim (result.ahead is not none) == (@closure() == :undrained)

  ahead: Mark? = if @phase is :changing(mark) { mark } else { none }
  Beacon {
    position: @position,
    layout: @layout(),
    start: @start,
    marks_before: @marks_made - Int(ahead is not none),
    symbols_before: @symbols_before,
    ahead,
  }
}

fn Sender.check_open(self) fails SendError {
  match @phase {
    :open => {}
    :changing(_) => fail :undrained
    :finishing(_) => fail :finished
  }
}

fn Sender.change_if_due(edit self) {
  if @phase is :changing(mark) and mark.at == @position {
    @symbols_before += @position - @start - @layout().delay
    @shuffler.restart(mark.next)
    @start = @position
    @phase = :open
  }
}

fn Sender.pass(edit self, edit bytes: [u8], edit flags: [Bool]) {
  proved require flags.size == bytes.size, @phase is :open or bytes.size <= @owed()

  claim never panics except [further]
  claim @phase == old @phase and @plan == old @plan and @room() == (old self).room()
  claim @wire == old @wire + symbols(bytes, flags)
  claim @message == old @message + if @phase is :open { symbols(old bytes, old flags) } else { [] }

  spec running = @running()
  @message = proof_only(@message + if @phase is :open { symbols(bytes, flags) } else { [] })
  @shuffler.run(edit bytes, edit flags)
  @wire = proof_only(@wire + symbols(bytes, flags))
  @position = further(@position, bytes.size)
  prove every index, sent in @message {
    if 0 <= @plan.place(index) < @wire.size { @wire[@plan.place(index)] == sent }
  } by {
    if index < running.before() {
      plan.is_sent_when_due(running, @start, index)
    } else {
      proved.is_in_time(@shuffler.layout, index - running.before())
    }
  }
}

// All that a sender has taken is due back by its last place, and no more is due before that.
pub proof fn all_is_due(sender: Sender) {
  claim sender.position <= sender.last_place()
  claim sender.plan.due(sender.last_place()) == sender.message.size
  claim sender.last_place()
    == sender.position
      + if sender.closure() is none { sender.plan.layout().delay } else { sender.owed() }
}
