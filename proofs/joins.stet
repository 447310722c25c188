// What a receiver that joins late knows of a stream agrees with the sender's whole plan.

import ../meaning
import ../plan { Plan }
import ./begun

pub proof fn the_rest_agrees(whole: Plan, count: Int) {
  require whole.is_valid(), 0 <= count <= whole.marks.size
  decreases whole.marks.size

  spec rest = whole.since(count)
  claim rest.layout() == whole.layout() and rest.start() == whole.start()
  claim rest.before() == whole.before() and rest.symbols_before <= whole.before()
  claim rest.first_at <= whole.start()

  if count < whole.marks.size {
    one_mark_less(whole, count)
    the_rest_agrees(whole.earlier(), count)
  }
}

pub proof fn the_same_is_due(whole: Plan, count: Int, position: Int) {
  require whole.is_valid(), 0 <= count <= whole.marks.size
  require position >= whole.since(count).first_at
  decreases whole.marks.size

  claim whole.since(count).due(position) == whole.due(position)

  if count < whole.marks.size { the_same_is_due(whole.earlier(), count, position) }
}

pub proof fn has_the_same_place(whole: Plan, count: Int, index: Int) {
  require whole.is_valid(), 0 <= count <= whole.marks.size
  require index >= whole.since(count).symbols_before
  decreases whole.marks.size

  claim whole.since(count).place(index) == whole.place(index)

  the_rest_agrees(whole, count)
  if count < whole.marks.size {
    one_mark_less(whole, count)
    has_the_same_place(whole.earlier(), count, index)
  }
}

// The symbols before a joiner's first are just those whose codewords had begun.
pub proof fn misses_what_had_begun(whole: Plan, count: Int, position: Int, index: Int) {
  require whole.is_valid(), 0 <= count <= whole.marks.size, index >= whole.symbols_before
  require whole.since(count).first_at <= position
  require count == whole.marks.size or position <= whole.marks[count].at
  decreases whole.marks.size

  claim whole.has_begun(index, position) == (index < whole.since(count).first_after(position))

  the_rest_agrees(whole, count)
  if index >= whole.before() {
    n = whole.layout().codeword
    number = (index - whole.before()) / n
    begun.are_the_first(whole.layout(), position - whole.start(), number)
    if count < whole.marks.size { the_rest_agrees(whole, count + 1) }
  } else if count < whole.marks.size {
    one_mark_less(whole, count)
    misses_what_had_begun(whole.earlier(), count, position, index)
  } else {
    plan.is_sent_when_due(whole, position, index)
    begins_by_its_place(whole, position, index)
  }
}

pub proof fn begins_by_its_place(whole: Plan, position: Int, index: Int) {
  require index >= whole.symbols_before
  decreases whole.marks.size

  claim if whole.place(index) < position { whole.has_begun(index, position) }

  if not whole.marks.is_empty() and index < whole.before() {
    begins_by_its_place(whole.earlier(), position, index)
  }
}

proof fn one_mark_less(whole: Plan, count: Int) {
  require 0 <= count < whole.marks.size

  claim whole.since(count).earlier() == whole.earlier().since(count)
}
