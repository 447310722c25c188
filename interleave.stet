// Designs and runs interleavers, which reorder symbols before they're sent so that a burst of
// damage lands thinly across many codewords.

pub module

import ./beacon
import ./layout
import ./mark
import ./meaning
import ./plan
import ./proofs/gaps
import ./receiver
import ./search
import ./sender
import ./shuffler
import ./symbol

pub type Count = layout.Count
pub type Shape = layout.Shape
pub type BadShape = layout.BadShape
pub type Layout = layout.Layout
pub type Needs = search.Needs
pub type ByteCount = search.ByteCount
pub type Sender = sender.Sender
pub type SendError = sender.SendError
pub type Receiver = receiver.Receiver
pub type Mark = mark.Mark
pub type WirePosition = mark.WirePosition
pub type BadMark = receiver.BadMark
pub type Beacon = beacon.Beacon
pub type Total = beacon.Total
pub type Joined = receiver.Joined
pub type BadBeacon = receiver.BadBeacon

// Only claims can use these two.
pub type Plan = plan.Plan
pub type Symbol = symbol.Symbol

// The search takes time in proportion to the codeword's length, or a little more.
const longest_codeword = 65_536

pub type Refusal = codeword_too_long | no_strength | over_delay_limit | over_memory_limit

Refusal is Shown {
  fn text(self) -> Text {
    match self {
      :codeword_too_long => "a layout for codewords of over 65,536 symbols has to be made by hand"
      :no_strength => "a code that mends nothing can't survive a burst, whatever the layout"
      :over_delay_limit => "no layout spreads such a burst thinly enough within the delay limit"
      :over_memory_limit => "every layout that meets the other needs is over the memory limit"
    }
  }
}

// Returns the layout of least delay that meets the needs. A tie goes to the family that `compare`
// lists first.
pub fn design(needs: Needs) -> Layout fails Refusal {
  claim never panics
  claim terminates

  // What's chosen meets the needs, and that includes any memory limit.
  claim if succeeds {
    result.codeword == needs.codeword and meaning.qualifies(needs, result.shape)
  }

  claim if succeeds and needs.memory_limit is some(limit) { buffer_size(result) <= limit }

  // If any layout would do, one is chosen, and none has less delay. The next claim covers this one,
  // but only through `comes_first`. This one would still catch a slip in that function.
  claim every rival: Shape {
    if meaning.is_candidate(needs, rival) {
      succeeds and result.delay <= meaning.delay(needs.codeword, rival)
    }
  }

  // A tie goes to the earliest family, and then to the fewest lines.
  claim every rival: Shape {
    if meaning.is_candidate(needs, rival) { succeeds and meaning.comes_first(result, rival) }
  }

  // A code that needs no help gets no delay and no buffer.
  claim if not meaning.is_too_long(needs) and min(needs.burst, needs.codeword) <= needs.strength {
    succeeds and result.shape == :rectangular(1)
  }

  // The rest say when each refusal is given. :codeword_too_long comes first, before any search.
  claim (fails :codeword_too_long) == meaning.is_too_long(needs)
  claim if meaning.is_too_long(needs) {
    search.best_helical never called and search.best_staggered never called
  }

  // :no_strength is for a burst and a code that mends nothing.
  claim (fails :no_strength)
    == (not meaning.is_too_long(needs) and needs.strength == 0 and needs.burst > 0)

  // A refusal is :over_memory_limit exactly when the other needs could be met. That leaves
  // :over_delay_limit for every other refusal.
  spec other_needs = Needs { ..needs, memory_limit: none }
  claim every rival: Shape {
    if meaning.is_candidate(other_needs, rival) { succeeds or fails :over_memory_limit }
  }

  claim if fails :over_memory_limit {
    any rival: Shape { meaning.is_candidate(other_needs, rival) }
  }

  prove every rival: Shape {
    if needs.strength == 0 and needs.burst > 0 {
      not meaning.survives(needs.codeword, rival, needs.burst, needs.strength)
    }
  } by {
    gaps.some_damage(needs.codeword, rival, needs.burst)
  }

  // This comes first, so that a codeword that's too long is always refused as such.
  candidates = compare(needs)
  if needs.strength == 0 and needs.burst > 0 { fail :no_strength }
  if candidates.min_by(candidate => candidate.delay) is some(best) { return best }

  // Memory is only to blame if the request would be met without that limit.
  if needs.memory_limit is none or compare(Needs { ..needs, memory_limit: none }).is_empty() {
    fail :over_delay_limit
  }

  fail :over_memory_limit
}

// Returns the best rectangular, helical and staggered layouts, in that order. A family is left out
// if none of its layouts meets the needs. It only fails if the codeword is too long.
pub fn compare(needs: Needs) -> List<Layout> fails Refusal {
  claim never panics
  claim terminates
  claim if meaning.is_too_long(needs) { fails :codeword_too_long } else { succeeds }
  claim if meaning.is_too_long(needs) {
    search.best_helical never called and search.best_staggered never called
  }

  claim if succeeds {
    every found in result { meaning.is_sound(found, needs) }
  }

  claim if succeeds and needs.memory_limit is some(limit) {
    every found in result { buffer_size(found) <= limit }
  }

  claim if succeeds {
    every later in 0..result.size {
      every earlier in 0..later {
        meaning.family(result[earlier].shape) < meaning.family(result[later].shape)
      }
    }
  }

  claim every rival: Shape {
    if meaning.is_candidate(needs, rival) {
      succeeds and any found in result {
        meaning.family(found.shape) == meaning.family(rival) and meaning.comes_first(found, rival)
      }
    }
  }

  if needs.codeword > longest_codeword { fail :codeword_too_long }

  var candidates = List<Layout>()
  if search.best_rectangular(needs) is some(found) { candidates.push(found) }
  if search.best_helical(needs) is some(found) { candidates.push(found) }
  if search.best_staggered(needs) is some(found) { candidates.push(found) }
  candidates
}

// Returns how many bytes a sender or a receiver allocates for a layout. It can later change to
// any layout that needs no more.
pub fn buffer_size(running: Layout) -> Int {
  claim never panics

  // The ends' claims about their room are in these terms.
  claim result == shuffler.buffer_size(running)

  shuffler.buffer_size(running)
}
