// Where the symbols of a whole stream go, across its changes of layout. None of this is compiled.

import ./beacon { Beacon }
import ./layout { Layout }
import ./mark { Mark }
import ./meaning
import ./proved

// The layout that a stream began with or was joined in, and each change since.
pub spec data Plan {
  first: Layout,
  marks: List<Mark> = [],
  // Where on the wire the first layout began, and what came before it.
  first_at: Int = 0,
  marks_before: Int = 0,
  symbols_before: Int = 0,
} where marks_before >= 0

// Whether it goes back to the stream's start.
pub spec fn Plan.is_whole(self) -> Bool {
  @first_at == 0 and @marks_before == 0 and @symbols_before == 0
}

// All that a beacon tells of a stream.
pub spec fn Plan.of(told: Beacon) -> Plan {
  Plan {
    first: told.layout,
    marks: if told.ahead is some(mark) { [mark] } else { [] },
    first_at: told.start,
    marks_before: told.marks_before,
    symbols_before: told.symbols_before,
  }
}

pub spec fn Plan.then(self, mark: Mark) -> Plan { Plan { ..self, marks: @marks + [mark] } }

// The plan as it's known to one who joined after this many of its marks.
pub spec fn Plan.since(self, count: Int) -> Plan {
  require 0 <= count <= @marks.size

  Plan {
    first: @up_to(count).layout(),
    marks: @marks[count..],
    first_at: @up_to(count).start(),
    marks_before: @marks_before + count,
    symbols_before: @up_to(count).before(),
  }
}

// The plan as it was when it had this many marks.
pub spec fn Plan.up_to(self, count: Int) -> Plan {
  require 0 <= count <= @marks.size

  Plan { ..self, marks: @marks[..count] }
}

// The plan without its last mark.
pub spec fn Plan.earlier(self) -> Plan { @up_to(max(0, @marks.size - 1)) }

// Its last layout, and where on the wire that begins.
pub spec fn Plan.layout(self) -> Layout { @marks.last()?.next else @first }

pub spec fn Plan.start(self) -> Int { @marks.last()?.at else @first_at }

// How many marks came before its last layout.
pub spec fn Plan.mark_count(self) -> Int { @marks_before + @marks.size }

// How many symbols were sent before its last layout.
pub spec fn Plan.before(self) -> Int {
  decreases @marks.size

  if @marks.is_empty() { return @symbols_before }
  @earlier().before() + @start() - @earlier().start() - @earlier().layout().delay
}

// Whether the marks are numbered in turn, and each layout ends after whole codewords and its delay.
pub spec fn Plan.is_valid(self) -> Bool {
  decreases @marks.size

  mark = @marks.last() else return 0 <= @symbols_before <= @first_at
  @earlier().is_valid()
    and mark.number == @mark_count() - 1
    and meaning.can_end_after(@earlier().layout(), mark.at - @earlier().start())
}

// The plan as it was when the symbol at this index of the stream was sent.
pub spec fn Plan.carrying(self, index: Int) -> Plan {
  decreases @marks.size

  if @marks.is_empty() or index >= @before() { self } else { @earlier().carrying(index) }
}

// The position on the wire of the symbol at this index of the stream.
pub spec fn Plan.place(self, index: Int) -> Int {
  decreases @marks.size

  if not @marks.is_empty() and index < @before() { return @earlier().place(index) }
  @start() + meaning.place_of(@layout(), index - @before())
}

// Whether the codeword of the symbol at this index has a place, used or not, before a position.
pub spec fn Plan.has_begun(self, index: Int, position: Int) -> Bool {
  decreases @marks.size

  if not @marks.is_empty() and index < @before() { return @earlier().has_begun(index, position) }
  meaning.has_begun(@layout(), (index - @before()) / @layout().codeword, position - @start())
}

// How many symbols are due back once the wire has reached a position. Each is due its layout's
// delay after it was sent.
pub spec fn Plan.due(self, position: Int) -> Int {
  decreases @marks.size

  if not @marks.is_empty() and position < @start() { return @earlier().due(position) }
  @before() + max(0, position - @start() - @layout().delay)
}

// The index of the first symbol for a receiver that starts afresh at a position in the first
// layout. It follows the codewords that had begun, or is the first of the next layout.
pub spec fn Plan.first_after(self, position: Int) -> Int {
  decreases @marks.size

  claim if @is_valid() { 0 <= @symbols_before <= min(result, @before()) }

  if not @marks.is_empty() { return min(@earlier().first_after(position), @before()) }
  @symbols_before + meaning.codewords_begun(@first, position - @first_at) * @first.codeword
}

// A symbol is on the wire by the time that it's due.
pub proof fn is_sent_when_due(plan: Plan, position: Int, index: Int) {
  require plan.is_valid(), plan.symbols_before <= index < plan.due(position)
  decreases plan.marks.size

  claim 0 <= plan.place(index) < position

  if plan.marks.is_empty() or (index >= plan.before() and position >= plan.start()) {
    proved.is_in_time(plan.layout(), index - plan.before())
  } else {
    is_sent_when_due(plan.earlier(), min(position, plan.start()), index)
  }
}

pub proof fn due_never_falls(plan: Plan, position: Int, later: Int) {
  require plan.is_valid(), position <= later
  decreases plan.marks.size

  claim 0 <= plan.due(position) <= plan.due(later) and plan.before() >= 0

  if not plan.marks.is_empty() {
    due_never_falls(plan.earlier(), position, later)
    due_never_falls(plan.earlier(), min(position, plan.start()), plan.start())
  }
}

// A mark changes nothing about the symbols before it.
pub proof fn one_more_mark(plan: Plan, mark: Mark) {
  require plan.is_valid(), mark.number == plan.mark_count()
  require meaning.can_end_after(plan.layout(), mark.at - plan.start())

  spec longer = plan.then(mark)
  claim longer.earlier() == plan and longer.is_valid() and longer.before() == plan.due(mark.at)
  claim every index in 0..longer.before() { longer.place(index) == plan.place(index) }
  claim every position in 0..mark.at + 1 { longer.due(position) == plan.due(position) }
}
