// The end that puts symbols back in order.

import ./layout { Layout }
import ./mark { Mark }
import ./meaning
import ./shuffler { Shuffler }

pub type BadMark = too_soon | out_of_turn | too_late | misplaced | no_room

BadMark is Shown {
  fn text(self) -> Text {
    match self {
      :too_soon => "the receiver hasn't reached the mark that it was last given"
      :out_of_turn => "a mark was lost, repeated or reordered"
      :too_late => "the receiver has already passed the mark"
      :misplaced => "the mark isn't at a place where the current layout can end"
      :no_room => "the next layout needs a larger buffer than the receiver was made with"
    }
  }
}

pub type Receiver {
  shuffler: Shuffler,
  // A mark that the wire hasn't reached yet.
  ahead: Mark? = none,
  marks_passed: Size = 0,
  // Where on the wire the current layout began.
  start: Size = 0,
  // How many symbols have been taken from the wire, including filler.
  pub readonly position: Size = 0,
}
  // A change never cuts a codeword short, or leads to a layout that there's no room for.
  claim if @ahead is some(mark) {
    mark.at > @position
      and mark.number == @marks_passed
      and meaning.can_end_after(@shuffler.layout, mark.at - @start)
      and @shuffler.has_room_for(mark.next)
  }

  claim every pub method { @room() == (old self).room() }

// The size in bytes of the one buffer.
pub spec fn Receiver.room(self) -> Int { @shuffler.room() }

// Why the receiver can't follow this mark now, if it can't.
pub spec fn Receiver.objection_to(self, mark: Mark) -> BadMark? {
  due = if @ahead is some(held) { held.number + 1 } else { @marks_passed }
  if mark.number != due { return :out_of_turn }
  if @ahead is not none { return :too_soon }
  if mark.at < @position { return :too_late }
  if not meaning.can_end_after(@shuffler.layout, mark.at - @start) { return :misplaced }
  if shuffler.buffer_size(mark.next) > @room() { :no_room } else { none }
}

// Allocates the one buffer, with room for the first layout and for each of the later ones.
pub fn Receiver.new(layout: Layout, later: [Layout] = []) -> Receiver {
  claim shuffler.is_room_for_largest(result.room(), layout, later)

  Receiver { shuffler: Shuffler(layout, later, :receiving) }
}

pub fn Receiver.layout(self) -> Layout { @shuffler.layout }

// Has the receiver change layouts when the wire reaches the mark. It has to be given each mark in
// turn, once it has reached the one before, and before it goes past this one.
pub fn Receiver.follow(edit self, mark: Mark) fails BadMark {
  claim never allocates
  claim succeeds == ((old self).objection_to(mark) is none)
  claim if fails reason {
    reason == (old self).objection_to(mark) and identical(self, old self)
  }

  if mark.number != @marks_passed + Int(@ahead is not none) { fail :out_of_turn }
  if @ahead is not none { fail :too_soon }
  if mark.at < @position { fail :too_late }

  carried = mark.at - @start - @layout().delay
  if carried < 0 or carried % @layout().codeword != 0 { fail :misplaced }
  if not @shuffler.has_room_for(mark.next) { fail :no_room }

  if mark.at == @position { @change(mark) } else { @ahead = mark }
}

// Takes any number of symbols from the wire, overwrites the first of them with the sender's symbols
// that are now due, and returns how many those are. Filler is never returned.
pub fn Receiver.receive(edit self, edit bytes: [u8], edit flags: [Bool]) -> Size {
  require flags.size == bytes.size

  claim never allocates
  claim result <= bytes.size and @position == old @position + bytes.size

  var count = 0, done = 0
  while done < bytes.size {
    decreases bytes.size - done

    left = bytes.size - done
    size = if @ahead is some(mark) { min(left, mark.at - @position) } else { left }
    end = done + size
    @shuffler.run(edit bytes[done..end], edit flags[done..end])

    // For as long as its delay, a new layout has only filler to give.
    first = done + (@start + @layout().delay - @position).clamp(0, size)
    if first != count {
      bytes.copy_items(first, count, end - first)
      flags.copy_items(first, count, end - first)
    }

    count += end - first
    done = end
    if @ahead is some(mark) and mark.at == @position + size {
      @change(mark)
    } else {
      @position += size
    }
  }

  count
}

// Moves to a mark, and starts its layout.
fn Receiver.change(edit self, mark: Mark) {
  @shuffler.restart(mark.next)
  @ahead = none
  @marks_passed += 1
  @start = mark.at
  @position = mark.at
}
